import ./rewriting { View }

// Reads a plan such as `q(x) :- v(x, y)`, all of whose scans are of this one view.
fn plan_of(text: Str, view: Str) -> Plan {
  written = Query.parse(text)
  saved = Frozen.of(View { definition: Query.parse(view) })
  Plan {
    head: written.head,
    scans: written.body.map(pattern => Scan { view: saved, terms: pattern.terms }),
  }
}

test "each scan has hidden variables of its own, which clash with no other name" {
  plan = plan_of("q(b) :- v(b, _1), v(_1, 7)", "v(a, c) :- r(a, b), s(b, c)")
  expect "{plan.unfold().body}" == "[r(b, _2), s(_2, _1), r(_1, _3), s(_3, 7)]"
}

test "the evidence says where each variable and pattern is found" {
  query = Query.parse("q(x, z) :- s(y, z), r(x, y)")
  plan = plan_of("q(x, z) :- v(x, z)", "v(a, c) :- r(a, b), s(b, c)")
  evidence = plan.certify(query, is_exact: true).evidence

  expect evidence.sources["x"] == :shown(:variable("x"))
    and evidence.sources["y"] == :hidden(0, "b")
  expect evidence.matches == [Match { scan: 0, pattern: 1 }, Match { scan: 0, pattern: 0 }]
  expect evidence.view_mappings[0]["b"] == :variable("y")
}

test "a plan has no evidence for more than it does" {
  query = Query.parse("q(x) :- r(x, y)")
  narrow = plan_of("q(x) :- v(x)", "v(a) :- r(a, 1)")
  expect narrow.evidence(query, is_exact: true) is none
  expect narrow.certify(query, is_exact: false).evidence.sources["y"]
    == :shown(:constant(:number(1)))
  expect plan_of("q(x) :- v(x)", "v(b) :- r(a, b)").evidence(query, is_exact: false) is none
}
