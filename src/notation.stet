// Writes and reads queries as text, such as `big(id) :- orders(id, city, _), cities(city, 'NO')`.

part of query

import scan

pub data SyntaxError { message: Text, line: Int, column: Int }

const digits = ascii_set("0123456789")
const name_characters = ascii_set_where(c => c is 'a'..='z' | 'A'..='Z' | '0'..='9' | '_' | '.')

// Stands for a variable that appears nowhere else.
const wildcard = "_"

// These look like constants, so reading one as a variable would drop a filter without a word.
fn is_flag(name: Str) -> Bool {
  ["true", "false", "null"].any(flag => name.equals_no_case_ascii(flag))
}

Value is Shown {
  fn text(self) -> Text {
    match self {
      :number(number) => "{number}"
      :text(text) => quoted(text, "'")
    }
  }
}

Term is Shown {
  fn text(self) -> Text {
    match self {
      :variable(name) => if is_flag(name) { quoted(name, "`") } else { name_text(name) }
      :constant(value) => "{value}"
    }
  }
}

Pattern is Shown {
  fn text(self) -> Text { pattern_text(@relation, @terms) }
}

pub Query is Shown {
  fn text(self) -> Text {
    "{pattern_text(@name, @head)} :- {@body.map(pattern => "{pattern}").join(", ")}"
  }
}

SyntaxError is Shown {
  fn text(self) -> Text { "line {@line}, column {@column}: {@message}" }
}

internal fn pattern_text(name: Str, terms: [Term]) -> Text {
  "{name_text(name)}({terms.map(term => "{term}").join(", ")})"
}

internal fn name_text(name: Str) -> Text {
  is_plain =
    name.get(0) is some(first) and starts_name(first) and name.skip(0, name_characters) == name.size

  if is_plain and name != wildcard { name } else { quoted(name, "`") }
}

fn starts_name(byte: u8) -> Bool { byte.is_letter() or byte == '_' }

// A quote inside the text is doubled, as in SQL.
fn quoted(text: Str, quote: Str) -> Text { "{quote}{text.replace(quote, quote.repeat(2))}{quote}" }

// Reads one query. Each `_` becomes a variable of its own, with a name such as _1.
pub fn Query.parse(text: Str) -> Query fails SyntaxError | QueryError | ColumnMismatch {
  (head, body) = read_rule(text) catch scan.ParseError(error) {
    fail SyntaxError { message: error.message, line: error.line, column: error.column }
  }

  var names = FreshNames {}
  for term in head.terms + body.flat_map(pattern => pattern.terms) {
    if term is some(:variable(name)) { names.taken.add(name) }
  }

  head_terms = names.fill(head.terms)
  patterns =
    body.map(written => Pattern { relation: written.name, terms: names.fill(written.terms) })
  Query.new(head.name, head_terms, patterns)
}

// A pattern as it was written, with none for each wildcard.
type WrittenPattern { name: Text, terms: List<Term?> }

fn read_rule(text: Str) -> (WrittenPattern, List<WrittenPattern>) {
  var input = scan.new(text)
  head = read_pattern(edit input)
  input.expect_token(":-")

  var body: List<WrittenPattern> = [read_pattern(edit input)]
  while input.eat_token(",") { body.push(read_pattern(edit input)) }

  _ = input.eat_token(".")  // Datalog ends a rule with a period.
  input.expect_end()
  (head, body)
}

fn read_pattern(edit input: scan.Scanner) -> WrittenPattern {
  name = match input.skip_to_token() {
    some('`') => read_quoted(edit input, "`")
    some(first) if starts_name(first) => Text(input.eat_while(name_characters))
    else => fail input.error("expected a name")
  }

  input.expect_token("(")
  if input.eat_token(")") { return WrittenPattern { name, terms: [] } }

  var terms: List<Term?> = [read_term(edit input)]
  while input.eat_token(",") { terms.push(read_term(edit input)) }
  input.expect_token(")")
  WrittenPattern { name, terms }
}

fn read_term(edit input: scan.Scanner) -> Term? {
  match input.skip_to_token() {
    some('\'') => :constant(:text(read_quoted(edit input, "'")))
    some('"') => :constant(:text(read_quoted(edit input, "\"")))
    some('-' | '0'..='9') => :constant(:number(read_number(edit input)))
    some('`') => :variable(read_quoted(edit input, "`"))
    some(first) if starts_name(first) => read_bare_term(edit input)
    else => fail input.error("expected a variable, a whole number or a text in quotes")
  }
}

fn read_bare_term(edit input: scan.Scanner) -> Term? {
  start = input.offset()
  name = input.eat_while(name_characters)
  if is_flag(name) {
    advice = "{name} needs quotes: '{name}' for a text, or `{name}` for a variable"
    fail input.error_at(start, advice)
  }

  if name == wildcard { none } else { :variable(name) }
}

fn read_number(edit input: scan.Scanner) -> Int {
  start = input.offset()
  _ = input.eat("-")
  input.skip_while(digits)
  input.text_since(start).to_int()
    else fail input.error_at(start, "expected a whole number that fits in 64 bits")
}

fn read_quoted(edit input: scan.Scanner, quote: Str) -> Text {
  start = input.offset()
  var pieces = List<Str>()
  while input.eat(quote) {
    pieces.push(input.eat_until_text(quote))
    if not input.eat(quote) { fail input.error_at(start, "this quote is never closed") }
  }

  pieces.join(quote)
}
