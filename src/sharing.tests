import ./plan { Plan }
import ./query { Query }
import ./rewriting { View }
import ./search { shape_of }

// Reads a plan such as `q(x) :- v(x, y), v(y, z)`, and counts the scans that can't be merged. The
// variables of its head are the fixed ones.
fn count_apart(plan: Str, view: Str) -> Size {
  written = Query.parse(plan)
  saved = Frozen.of(View { definition: Query.parse(view) })
  scans = written.body.map(pattern => Scan { view: saved, terms: pattern.terms })
  expect scans.all(scan => scan.terms.size == saved.definition.head.size)

  var effort = Effort.of_units(none)
  scans_apart(
    scans,
    Set.of(written.head),
    Plan { head: written.head, scans }.unfold().body,
    edit effort,
  ).size
}

test "steps of a path may share a scan only if they're as far apart as the view's" {
  view = "v(a, b, c, d) :- e(a, b), e(b, c), e(c, d)"
  ends = "q(w, x, y, z) :- v(w, x, _, _), v(_, _, y, z)"
  expect count_apart(ends, view) == 2
  expect count_apart("{ends}, v(_, x, y, _)", view) == 1
}

test "a term that isn't fixed doesn't keep two scans apart" {
  view = "v(a, b, c) :- r(a, b), s(b, c), t(a, c)"
  expect count_apart("q(x, z) :- v(x, y, _), v(_, y, z)", view) == 2
  expect count_apart("q(x) :- v(x, y, _), v(_, y, z)", view) == 1
  expect count_apart("q(x) :- v(_, y, z), v(x, y, _)", view) == 1
}

test "a variable is fixed only if it has nowhere else to go" {
  query = Query.parse("q(x) :- r(x, y), s(y, z)")
  body = Query.parse("q(x) :- r(x, y), s(y, z), s(y, other)").body
  var effort = Effort.of_units(none)
  expect "{fixed_variables(shape_of(query), body, edit effort).keys()}" == "[x, y]"
}
