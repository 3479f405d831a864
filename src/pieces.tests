import ./search { shape_of }

// Describes each piece as its patterns' positions, its columns and its equalities.
fn pieces(query: Str, view: Str) -> List<Text> {
  views = [Frozen.of(View { definition: Query.parse(view) })]
  var effort = Effort.of_units(none)
  find_pieces(shape_of(Query.parse(query)), views, edit effort).map(piece => {
    columns = piece.columns.map(column => if column is some(term) { "{term}" } else { "_" })
    equalities = piece.equalities.map(((first, second)) => " {first}={second}")
    "{piece.patterns} ({columns.join(", ")}){equalities.join("")}"
  })
}

const two_steps = "q(x, z) :- r(x, y), s(y, z)"

test "a view that shows a join's column answers each pattern separately" {
  expect pieces(two_steps, "v(a, b, c) :- r(a, b), s(b, c)") == ["[0] (x, y, _)", "[1] (_, y, z)"]
}

test "a view that hides a join's column answers all of the join or none of it" {
  expect pieces(two_steps, "v(a, c) :- r(a, b), s(b, c)") == ["[0, 1] (x, z)"]
  expect pieces(two_steps, "v(a) :- r(a, b)").is_empty()
  expect pieces(two_steps, "v(a, c) :- r(a, b), s(other, c)").is_empty()
  expect pieces(two_steps, "v(a, c, d) :- r(a, b), s(d, c)") == ["[1] (_, z, y)"]
}

test "a hidden column can't be returned or tested" {
  expect pieces("q(x, y) :- r(x, y)", "v(a) :- r(a, b)").is_empty()
  expect pieces("q(x) :- r(x, 1)", "v(a) :- r(a, b)").is_empty()
  expect pieces("q(x) :- r(x, x)", "v(a) :- r(a, b)").is_empty()
  expect pieces("q() :- r(x, x)", "v() :- r(a, b)").is_empty()
}

test "a view's constants and repeated variables narrow the query" {
  expect pieces("q(x, y) :- r(x, y)", "v(a) :- r(a, 1)") == ["[0] (x) 1=y"]
  expect pieces("q(x, y) :- r(x, y)", "v(a, a, 7) :- r(a, a)") == ["[0] (x, x, 7) x=y"]
  expect pieces("q(x) :- r(x, 1)", "v(a) :- r(a, 1)") == ["[0] (x)"]
  expect pieces("q(x) :- r(x, 2)", "v(a) :- r(a, 1)").is_empty()
  expect pieces("q() :- r(1, 2)", "v(a) :- r(a, a)").is_empty()
}

test "a pattern with another number of columns is no match" {
  expect pieces("q(x) :- r(x, y)", each("v() :- r()", "v(a) :- r(a, b, c)")).is_empty()
}
