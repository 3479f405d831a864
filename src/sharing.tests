import ./plan { Plan }
import ./query { Query }
import ./rewriting { View }
import ./search { shape_of }

// Whether the first scan of a plan such as `q(x) :- v(x, y), v(y, z)` may take the second. The
// variables of its head are the fixed ones.
fn may_merge(plan: Str, view: Str) -> Bool {
  written = Query.parse(plan)
  saved = Frozen.of(View { definition: Query.parse(view) })
  scans = written.body.map(pattern => Scan { view: saved, terms: pattern.terms })
  expect scans.size >= 2 and scans.all(scan => scan.terms.size == saved.definition.head.size)

  fixed = Set.of(written.head)
  Room.of(scans[0], fixed, Plan { head: written.head, scans }.unfold().body).may_take(scans[1])
}

test "steps of a path may share a scan only if they're as far apart as the view's" {
  view = "v(a, b, c, d) :- e(a, b), e(b, c), e(c, d)"
  ends = "q(w, x, y, z) :- v(w, x, _, _), v(_, _, y, z)"
  expect not may_merge(ends, view)
  expect may_merge("{ends}, v(_, x, y, _)", view)
}

test "a term that isn't fixed doesn't keep two scans apart" {
  view = "v(a, b, c) :- r(a, b), s(b, c), t(a, c)"
  expect not may_merge("q(x, z) :- v(x, y, _), v(_, y, z)", view)
  expect may_merge("q(x) :- v(x, y, _), v(_, y, z)", view)
}

test "a variable is fixed only if it has nowhere else to go" {
  query = Query.parse("q(x) :- r(x, y), s(y, z)")
  body = Query.parse("q(x) :- r(x, y), s(y, z), s(y, other)").body
  expect "{fixed_variables(shape_of(query), body).keys()}" == "[x, y]"
}
