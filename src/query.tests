fn edge(from: Str, to: Str) -> Pattern {
  Pattern { relation: "edge", terms: [:variable(from), :variable(to)] }
}

test "a head may be empty, repeat a variable or hold a constant" {
  expect Query.new("q", [], [edge("x", "y")]).head.is_empty()

  head: List<Term> = [:variable("x"), :variable("x"), :constant(:number(7))]
  expect Query.new("q", head, [edge("x", "y")]).head == head
}

test "a query needs a pattern" { expect Query.new("q", [], []) fails QueryError.no_patterns }

test "each variable of the head has to be in a pattern" {
  expect Query.new("q", [:variable("z")], [edge("x", "y")]) fails QueryError.unbound_variable("z")
}

test "a relation has one number of columns" {
  short = Pattern { relation: "edge", terms: [:variable("x")] }
  expect Query.new("q", [], [short, edge("x", "y")]) fails ColumnMismatch {
    relation: "edge",
    first: 1,
    second: 2,
  }
}

expect "{ColumnMismatch { relation: "edge", first: 1, second: 2 }}"
  == "edge has 1 column in one pattern and 2 in another"
