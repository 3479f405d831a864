fn edge(from: Str, to: Str) -> Pattern {
  Pattern { relation: "edge", terms: [:variable(from), :variable(to)] }
}

test "a head may be empty, repeat a variable or hold a constant" {
  expect Query.new("q", [], [edge("x", "y")]).head.is_empty()

  head: List<Term> = [:variable("x"), :variable("x"), :constant(:number(7))]
  expect Query.new("q", head, [edge("x", "y")]).head == head
}

test "a query needs a pattern" { expect Query.new("q", [], []) fails QueryError.no_patterns }

test "each variable of the head has to be in a pattern" {
  expect Query.new("q", [:variable("z")], [edge("x", "y")]) fails QueryError.unbound_variable("z")
}

test "a relation has one number of columns" {
  short = Pattern { relation: "edge", terms: [:variable("x")] }
  expect Query.new("q", [], [short, edge("x", "y")]) fails ColumnMismatch {
    relation: "edge",
    first: 1,
    second: 2,
  }
}

expect "{QueryError.no_patterns}" == "a query needs at least one pattern"

expect "{ColumnMismatch { relation: "edge", first: 1, second: 2 }}"
  == "edge has 1 column in one pattern and 2 in another"

fn reprinted(text: Str) -> Text { "{Query.parse(text)}" }

fn refusal(text: Str) -> Text {
  _ = Query.parse(text) catch error { return "{error}" }
  "accepted"
}

test "text is read into patterns" {
  query = Query.parse("q(x) :- shop.orders(x, -7, 'it''s', \"7\")")
  terms: List<Term> = [
    :variable("x"),
    :constant(:number(-7)),
    :constant(:text("it's")),
    :constant(:text("7")),
  ]

  expect query == Query.new("q", [:variable("x")], [Pattern { relation: "shop.orders", terms }])
}

expect reprinted(" q( )\n:- r( x ,y ),\n  open() . ") == "q() :- r(x, y), open()"
expect reprinted("`my query`(`å`) :- r(`å`, `_`, '')") == "`my query`(`å`) :- r(`å`, `_`, '')"

test "each wildcard is a variable of its own, even beside a name like the ones it's given" {
  expect reprinted("q(x) :- r(x, _, _), s(_2)") == "q(x) :- r(x, _1, _3), s(_2)"
}

test "a mistake is reported with its place" {
  expect refusal("") == "line 1, column 1: expected a name"
  expect refusal("q(x) :-\n  r(x,)")
    == "line 2, column 7: expected a variable, a whole number or a text in quotes"
  expect refusal("q(x) :- r(x, 'a)") == "line 1, column 14: this quote is never closed"
  expect refusal("q() :- r(9223372036854775808)")
    == "line 1, column 10: expected a whole number that fits in 64 bits"
  expect Query.parse("q(x) :- r(x) s(x)") fails SyntaxError { column: 14, .. }
  expect Query.parse("q(x) :- r(x, 1.5)") fails SyntaxError { column: 15, .. }
  expect refusal("q(_) :- r(_)") == "the head has the variable _1, which is in no pattern"
}

test "a bare flag is refused, and isn't taken for a variable" {
  word = each("true", "False", "NULL")
  expect Query.parse("q(u) :- users(u, {word})") fails SyntaxError { line: 1, column: 18, .. }
}

test "a flag's name is a variable in backticks, and a text in quotes" {
  text = "q(`true`) :- users(`true`, 'true', truer)"
  terms: List<Term> = [:variable("true"), :constant(:text("true")), :variable("truer")]
  expect Query.parse(text).body[0].terms == terms
  expect reprinted(text) == text
}

// Each bit of `capitals` stands for one letter.
fn with_capitals(word: Str, capitals: Int) -> Text {
  var mixed = ""
  for i in 0..word.size {
    mixed.add(if (capitals >> i) & 1 == 1 { word[i..i + 1].upper_ascii() } else { word[i..i + 1] })
  }

  mixed
}

test "no spelling of a flag is a variable in any place, unless it's in backticks" {
  word = with_capitals(each("true", "false", "null"), each(0..32))
  text = each("q(?) :- r(?)", "q() :- r(?, 1)", "q(x) :- r(x), s(x,  ? ).")
  column = (try text.find('?')) + 1
  expect refusal(text.replace("?", word))
    == "line 1, column {column}: {word} needs quotes: '{word}' for a text, or `{word}` for a variable"

  query = Query.parse(text.replace("?", "`{word}`"))
  expect variables_in(query.body).has(word) and Query.parse("{query}") == query
}

test "a longer name, or the name of a query or a relation, isn't a flag" {
  text = each("q(nullable) :- r(nullable, true_, _false, null.id, true1)", "true(x) :- null(x)")
  expect reprinted(text) == text
}

test "any query reads back as it was printed" (name: Text, relation: Text, terms: List<Term>) {
  query = Query.new(name, terms, [Pattern { relation, terms }])
  expect Query.parse("{query}") == query
}

test "damaged text is read or refused, and never panics" (at: u8, noise: Text) {
  text = "q(x, 1) :- r(x, 'a''b', _), `s t`(x, -2)."
  cut = Int(at) % text.size
  query = Query.parse("{text[..cut]}{noise}{text[cut + 1..]}") catch _ { return }
  expect Query.parse("{query}") == query
}
