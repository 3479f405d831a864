import rewriter {
  BadScan, ColumnMismatch, DuplicateView, Misfit, Query, QueryError, Rewriting, Scan, View,
}
import /test/support/shapes { below, keyed_row, view, wide_row }
import ./helpers { customer_key, listed, order_customer, shop, small_shop, summary, views_of }

const sales = "q(item, city) :- orders(_, who, item), customers(who, city)"
const oslo_sales = "q(item) :- orders(_, who, item), customers(who, 'Oslo')"

fn bought_and_homes() -> List<View> {
  views_of([
    ("bought(who, item) :- orders(_, who, item)", 900),
    ("homes(who, city) :- customers(who, city)", 80),
  ])
}

fn only_rewriting(query: Str, views: [View]) -> Rewriting {
  [only] = rewriter.rewrite(Query.parse(query), views).rewritings else panic("there isn't just one")
  only
}

fn is_equivalent(view: View, query: Str) -> Bool {
  rewriter.equivalent(view.definition, Query.parse(query)) is not none
}

fn sold() -> View {
  rewriter.keep_as_view(only_rewriting(sales, bought_and_homes()), "sold", 25)
}

test "a kept view answers its query, with or without the views that it was made from" {
  joined = "exact 980: q(item, city) :- bought(who, item), homes(who, city)"
  expect listed(sales, bought_and_homes()) == [joined]
  expect sold().definition.body.size == 2 and is_equivalent(sold(), sales)

  saved = "exact 25: q(item, city) :- sold(item, city)"
  expect listed(sales, [sold()]) == [saved]
  expect listed(sales, bought_and_homes() + [sold()]) == [saved, joined]
}

test "a kept view can be filtered, and hides what its rewriting didn't return" {
  expect listed(oslo_sales, [sold()]) == ["exact 25: q(item) :- sold(item, 'Oslo')"]
  expect listed("q(who, city) :- orders(_, who, _), customers(who, city)", [sold()]).is_empty()
}

test "a rewriting that reads a kept view can be kept, and costs 1 unless a cost is given" {
  oslo = rewriter.keep_as_view(only_rewriting(oslo_sales, [sold()]), "oslo")
  expect oslo.definition.head.size == 1
  expect oslo.definition.body.map(pattern => pattern.relation).sorted() == ["customers", "orders"]
  expect listed(oslo_sales, [oslo]) == ["exact 1: q(item) :- oslo(item)"]
}

test "a join that two of the views have is kept once" {
  query = "q(o) :- orders(o, who, item), customers(who, 'Oslo'), stock(item)"
  views = views_of([
    ("near(o, who, item) :- orders(o, who, item), customers(who, 'Oslo')", 4),
    ("ready(o, who, item) :- orders(o, who, item), stock(item)", 6),
  ])

  rewriting = only_rewriting(query, views)
  expect rewriting.is_exact and rewriting.cost() == 10

  kept = rewriter.keep_as_view(rewriting, "kept")
  expect kept.definition.body.size == 3 and is_equivalent(kept, query)
}

test "the columns may repeat a variable or hold a constant" {
  rewriting = only_rewriting("q(who, who, 'vip') :- customers(who, 'Oslo')", bought_and_homes())
  marked = rewriter.keep_as_view(rewriting, "marked", cost: 0)
  expect marked.definition.head.size == 3 and marked.definition.head == rewriting.head
  expect listed("q(w) :- customers(w, 'Oslo')", [marked])
    == ["exact 0: q(w) :- marked(w, w, 'vip')"]
}

test "there may be no columns" {
  query = "q() :- customers(_, 'Oslo')"
  kept = rewriter.keep_as_view(only_rewriting(query, bought_and_homes()), "anyone")
  expect kept.definition.head.is_empty()
  expect listed(query, [kept]) == ["exact 1: q() :- anyone()"]
}

test "a name that's taken is only refused when both views are offered" {
  homes = rewriter.keep_as_view(only_rewriting(sales, bought_and_homes()), "homes")
  expect listed(sales, [homes]) == ["exact 1: q(item, city) :- homes(item, city)"]
  expect listed(sales, bought_and_homes() + [homes]) fails DuplicateView { name: "homes" }
}

test "the definition reads back as it was printed" {
  name = each("last week", "", "_", "null", "it`s", "7\n", "orders")
  kept = rewriter.keep_as_view(only_rewriting(sales, bought_and_homes()), name)
  expect kept.definition.name == name and Query.parse("{kept.definition}") == kept.definition
}

test "a kept partial rewriting doesn't pass for the whole query" {
  query = "q(item) :- orders(_, _, item)"
  kept = rewriter.keep_as_view(only_rewriting(query, [sold()]), "known")
  expect is_equivalent(kept, "q(item) :- orders(_, who, item), customers(who, _)")
  expect listed(query, [kept]) == ["partial 1: q(item) :- known(item)"]
}

test "what each reading hides stays apart, from the other's and from the rewriting's variables" {
  query = "q(_1, b) :- e(_1, x), e(x, _2), e(_2, y), e(y, b)"
  views = views_of([("skip(a, c) :- e(a, b), e(b, c)", 1)])
  expect is_equivalent(rewriter.keep_as_view(only_rewriting(query, views), "far"), query)
}

test "an answer from a kept view rests on the declarations that its rewriting did" {
  views = views_of([
    ("names(c, n) :- customers(c, n, _)", 1),
    ("cities(c, city) :- customers(c, _, city)", 1),
    ("known(o) :- orders(o, c, _), customers(c, _, _)", 1),
  ])

  (text, relied_on) = each(
    ("q(n, city) :- customers(c, n, city)", customer_key),
    ("q(o) :- orders(o, _, _)", order_customer),
  )

  query = Query.parse(text)
  rewriting = try rewriter.rewrite_under(shop(), query, views).cheapest_exact
  kept = rewriter.keep_as_view(rewriting, "kept")
  expect kept.definition.body.size == 2

  later = try rewriter.rewrite_under(shop(), query, [kept]).cheapest_exact
  expect later.rests_on() == [relied_on]
  expect rewriter.rewrite(query, [kept]).cheapest_exact is none
}

test "a kept view gets a later call refused, if that call's declarations leave it always empty" {
  query = Query.parse("q(o, city) :- orders(o, c), customers(c, city)")
  views = views_of([
    ("oslo(c) :- customers(c, 'Oslo')", 1),
    ("bergen(o, c) :- orders(o, c), customers(c, 'Bergen')", 1),
  ])

  found = rewriter.rewrite(query, views).rewritings
  expect found.map(summary) == [
    "partial 1: q(o, 'Bergen') :- bergen(o, c)",
    "partial 2: q(o, 'Oslo') :- bergen(o, c), oslo(c)",
  ]

  both = rewriter.keep_as_view(found[1], "both")
  expect rewriter.rewrite(query, [both]).rewritings.map(each => (each.is_exact, each.cost()))
    == [(false, 1), (false, 1)]

  _ = rewriter.rewrite_under(small_shop(), query, [both]) catch Misfit(error) {
    expect error.culprit.name == "both" and error.reason == :always_empty
    return
  }

  panic("it was accepted")
}

// A rewriting with these views and terms, and another's evidence. The text names each view.
fn built(text: Str, views: [View]) -> Rewriting {
  rule = Query.parse(text)
  scans = rule.body.map(pattern => {
    view =
      views.first_where(each => each.definition.name == pattern.relation) else panic("no such view")
    Scan { view: Frozen.of(view), terms: pattern.terms }
  })

  Rewriting { ..only_rewriting(sales, bought_and_homes()), head: rule.head, scans }
}

test "a rewriting that was built by hand is kept as it reads, whatever its evidence says" {
  rewriting = built("q(x) :- homes(x, 'Oslo'), homes(x, _), bought(x, x)", bought_and_homes())
  expect "{rewriter.keep_as_view(rewriting, "v").definition}"
    == "v(x) :- customers(x, 'Oslo'), orders(_2, x, x)"
}

test "a scan that doesn't follow its view's head is refused" {
  scan = each("m(x, x)", "m(x, x, 1, x)", "m(x, y, 1)", "m(x, x, 2)", "m(x, x, x)")
  rewriting = built("q(x) :- {scan}", views_of([("m(a, a, 1) :- r(a)", 1)]))
  _ = rewriter.keep_as_view(rewriting, "v") catch BadScan(error) {
    expect "{error}" == "{scan} doesn't fit the head of m(a, a, 1) :- r(a)"
    return
  }

  panic("it was accepted")
}

test "a rewriting is refused if its views, written out, aren't a query" {
  views = views_of([("narrow(a) :- r(a)", 1), ("wide(a) :- r(a, b)", 1)])
  expect rewriter.keep_as_view(
    built("q(x) :- narrow(x), wide(x)", views),
    "v",
  ) fails ColumnMismatch { relation: "r", .. }

  rewriting = built("q(x) :- wide(x)", views)
  expect rewriter.keep_as_view(
    Rewriting { ..rewriting, scans: [] },
    "v",
  ) fails QueryError.no_patterns

  hidden = each("b", "_1")
  expect rewriter.keep_as_view(
    Rewriting { ..rewriting, head: [:variable(hidden)] },
    "v",
  ) fails QueryError.unbound_variable(hidden)
}

test "a partial answer that's kept doesn't get the same query cut short" {
  kept = view(wide_row("kept", 16, below(16)) + ", red(id)", 5)
  views = [kept] + below(32).map(i => view(wide_row("v{i}", 16, [i / 2]), 10))
  query = Query.parse(wide_row("q", 16, below(16)))
  answer = rewriter.rewrite_under(keyed_row(16), query, views, 2, 10)
  expect answer.rewritings.map(each => each.cost()) == [5, 160] and not answer.is_cut_short
}
