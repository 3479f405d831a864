import /tests/helpers { renaming }

fn scan_of(definition: Str, names: [Str], cost: Size = 1) -> Scan {
  Scan {
    view: Frozen.of(View { definition: Query.parse(definition), cost }),
    terms: names.map(name => :variable(name)),
  }
}

fn shown(name: Str) -> Source { :shown(:variable(name)) }

fn two_steps() -> Query { Query.parse("q(x, z) :- r(x, y), s(y, z)") }

fn joined() -> Rewriting {
  Rewriting {
    name: "q",
    head: two_steps().head,
    scans: [
      scan_of("v(a, b) :- r(a, b)", ["x", "y"], 3),
      scan_of("w(a, b) :- s(a, b)", ["y", "z"], 4),
    ],
    is_exact: true,
    evidence: Evidence {
      sources: Map.of_pairs([("x", shown("x")), ("y", shown("y")), ("z", shown("z"))]),
      matches: [Match { scan: 0, pattern: 0 }, Match { scan: 1, pattern: 0 }],
      view_mappings: [renaming([("a", "x"), ("b", "y")]), renaming([("a", "y"), ("b", "z")])],
    },
  }
}

test "a join of two views is printed, costed and accepted" {
  expect "{joined()}" == "q(x, z) :- v(x, y), w(y, z)"
  expect joined().cost() == 7
  expect joined().is_proved_for(two_steps())
}

test "a view with a filter of its own is accepted only as partial" {
  var rewriting = joined()
  rewriting.scans[1] = scan_of("w(a, b) :- s(a, b), red(b)", ["y", "z"])
  expect not rewriting.is_proved_for(two_steps())
  rewriting.is_exact = false
  expect rewriting.is_proved_for(two_steps())
}

test "a rewriting that leaves out a join isn't even partial" {
  var rewriting = Rewriting { ..joined(), is_exact: false }
  rewriting.scans[1].terms[0] = :variable("other")
  expect not rewriting.is_proved_for(two_steps())
}

test "no source lets two views be joined on a column that they hide" {
  var rewriting = Rewriting { ..joined(), is_exact: false }
  rewriting.scans = [scan_of("v(a) :- r(a, b)", ["x"]), scan_of("w(a) :- s(b, a)", ["z"])]
  rewriting.evidence.sources["y"] = each(shown("y"), shown("b"), :hidden(0, "b"), :hidden(1, "b"))
  expect not rewriting.is_proved_for(two_steps())
}

test "a join that a view has already made may be hidden, but only within one scan" {
  scan = scan_of("v(a, c) :- r(a, b), s(b, c)", ["x", "z"])
  var rewriting = Rewriting { ..joined(), scans: [scan, scan], is_exact: false }
  rewriting.evidence.sources["y"] = :hidden(0, "b")
  rewriting.evidence.matches[1] = Match { scan: 0, pattern: 1 }
  expect rewriting.is_proved_for(two_steps())
  rewriting.evidence.matches[1] = Match { scan: 1, pattern: 1 }
  expect not rewriting.is_proved_for(two_steps())
}

test "damaged evidence is refused, and never panics" {
  var rewriting = joined()
  match each(0..9) {
    0 => rewriting.head.reverse()
    1 => rewriting.head.truncate(1)
    2 => rewriting.scans.truncate(1)
    3 => rewriting.scans[0].terms.truncate(1)
    4 => rewriting.evidence.sources.clear()
    5 => rewriting.evidence.matches.truncate(1)
    6 => rewriting.evidence.matches[0].pattern = 1
    7 => rewriting.scans[0] = scan_of("v(a, b) :- other(a, b)", ["x", "y"])
    else => rewriting.evidence.view_mappings.truncate(1)
  }

  expect not rewriting.is_proved_for(two_steps())
}

test "a view that's made up, redefined or given another cost isn't one of the caller's" {
  views = joined().scans.map(scan => scan.view.value)
  var rewriting = joined()
  expect rewriting.reads_only(views) and not rewriting.reads_only(views[1..])

  rewriting.scans[1] = each(
    scan_of("other(a, b) :- s(a, b)", ["y", "z"], 4),
    scan_of("w(a, b) :- s(a, b), s(a, c)", ["y", "z"], 4),
    scan_of("w(a, b) :- s(a, b)", ["y", "z"], 0),
  )
  expect not rewriting.reads_only(views)
}

test "the largest costs add up" {
  scans = List.filled(1024, scan_of("v(a) :- r(a)", ["x"], 1 << 56))
  expect Rewriting { ..joined(), scans }.cost() == i128(1) << 66
}
