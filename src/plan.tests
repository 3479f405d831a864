import /tests/helpers { customer_key, line_order, order_customer, order_key, shop }
import ./containment { Containment }
import ./rewriting { View }

// Reads a plan such as `q(x) :- v(x, y)`, all of whose scans are of this one view.
fn plan_of(text: Str, view: Str) -> Plan {
  written = Query.parse(text)
  saved = Frozen.of(View { definition: Query.parse(view) })
  Plan {
    head: written.head,
    scans: written.body.map(pattern => Scan { view: saved, terms: pattern.terms }),
  }
}

test "each scan has hidden variables of its own, which clash with no other name" {
  plan = plan_of("q(b) :- v(b, _1), v(_1, 7)", "v(a, c) :- r(a, b), s(b, c)")
  expect "{plan.unfold().body}" == "[r(b, _2), s(_2, _1), r(_1, _3), s(_3, 7)]"
}

test "the evidence says where each variable and pattern is found" {
  query = Query.parse("q(x, z) :- s(y, z), r(x, y)")
  plan = plan_of("q(x, z) :- v(x, z)", "v(a, c) :- r(a, b), s(b, c)")
  evidence = plan.certify(query, is_exact: true).evidence

  expect evidence.sources["x"] == :shown(:variable("x"))
    and evidence.sources["y"] == :hidden(0, "b")
  expect evidence.matches == [Match { scan: 0, pattern: 1 }, Match { scan: 0, pattern: 0 }]
  expect evidence.view_mappings[0]["b"] == :variable("y")
}

test "a plan has no evidence for more than it does" {
  query = Query.parse("q(x) :- r(x, y)")
  narrow = plan_of("q(x) :- v(x)", "v(a) :- r(a, 1)")
  expect narrow.evidence(query, is_exact: true) is none
  expect narrow.certify(query, is_exact: false).evidence.sources["y"]
    == :shown(:constant(:number(1)))
  expect plan_of("q(x) :- v(x)", "v(b) :- r(a, b)").evidence(query, is_exact: false) is none
}

fn certified(plan: Plan, query: Query, is_exact: Bool) -> Rewriting {
  plan.certify_under(shop(), Rules.of(shop(), query.body + plan.unfold().body), query, is_exact)
}

test "a plan that needs no declaration gets the evidence that it would without them" {
  query = Query.parse("q(c) :- customers(c, n, _)")
  plan = plan_of("q(c) :- v(c, n)", "v(c, n) :- customers(c, n, _)")
  expect certified(plan, query, is_exact: true) == plan.certify(query, is_exact: true)
  expect certified(plan, query, is_exact: true).rests_on().is_empty()
}

fn twice_asked() -> Query { Query.parse("q(a, b) :- orders(o, _, a), orders(o, _, b)") }

// It takes both a key and a reference to show that this misses no row.
fn by_key_and_reference() -> Rewriting {
  plan = plan_of("q(a, a) :- v(o, a)", "v(o, day) :- orders(o, c, day), customers(c, _, _)")
  certified(plan, twice_asked(), is_exact: true)
}

test "the check fails without a declaration that the evidence rests on, and needs no other" {
  rewriting = by_key_and_reference()
  expect Set.of(rewriting.rests_on()) == Set.of([order_key, order_customer])
  expect rewriting.is_proved_under(shop(without: [line_order]), twice_asked())
  expect not rewriting.is_proved_under(shop(without: [order_customer]), twice_asked())
  expect not rewriting.is_proved_under(shop(without: [order_key, line_order]), twice_asked())
  expect not rewriting.is_proved_for(twice_asked())
}

test "damaged evidence that uses declarations is refused, and never panics" {
  var rewriting = by_key_and_reference()
  edit unfolded = try rewriting.evidence.unfolded
  edit covers = try unfolded.covers_asked
  match each(0..10) {
    0 => covers.steps.truncate(1)
    1 => covers.steps[0].replaced.clear()
    2 => covers.steps[0].other.terms.truncate(1)
    3 => covers.steps[1].other.terms.clear()
    4 => covers.steps[0].declaration = customer_key
    5 => covers.steps[1].declaration = :reference("orders", [9, 1], "customers", [0])
    6 => unfolded.covers_asked = none
    7 => unfolded.within_asked = Containment { mapping: Map() }
    8 => unfolded.query = twice_asked()
    else => rewriting.evidence.unfolded = none
  }

  expect not rewriting.is_proved_under(shop(), twice_asked())
}
