// Examples of what `rewrite_under` lists. keyed_routes.tests and keyed_shortened.tests have more.

import rewriter { Misfit, Query, Schema }
import ./helpers { answer_under, line_order, listed_under, order_customer, shop, summary, views_of }

test "a view with joins that the references imply is exact" {
  views: List<(Str, Size)> = [
    ("wide(l, item, city) :- lines(l, o, item), orders(o, c, _), customers(c, _, city)", 40),
    ("plain(l, o, item) :- lines(l, o, item)", 90),
    ("local(l, item) :- lines(l, o, item), orders(o, c, _), customers(c, _, 'Oslo')", 5),
  ]

  query = "q(l, item) :- lines(l, _, item)"
  expect listed_under(query, views) == [
    "partial 5: q(l, item) :- local(l, item)",
    "exact 40: q(l, item) :- wide(l, item, _2)",
    "exact 90: q(l, item) :- plain(l, _1, item)",
  ]

  starved = rewriter.rewrite_under(shop(), Query.parse(query), views_of(views), limit: 0, effort: 0)
  exact = try starved.cheapest_exact
  expect exact == try answer_under(query, views).cheapest_exact
  expect exact.cost() == 40 and Set.of(exact.rests_on()) == Set.of([line_order, order_customer])

  fewer = answer_under(query, views, shop(without: [order_customer]))
  expect summary(fewer.rewritings[1]) == "partial 40: q(l, item) :- wide(l, item, _2)"
  expect fewer.cheapest_exact.map(summary) == "exact 90: q(l, item) :- plain(l, _1, item)"
}

test "a view answers in part for the rows that it refers to" {
  found = answer_under("q(c) :- customers(c, _, _)", [("buyers(c) :- orders(_, c, _)", 4)])
  expect found.rewritings.map(summary) == ["partial 4: q(c) :- buyers(c)"]
  expect found.rewritings[0].rests_on() == [order_customer] and found.cheapest_exact is none
}

test "a rewriting that a key leaves always empty isn't listed" {
  views: List<(Str, Size)> = [
    ("north(c) :- red(c), customers(c, _, 'Oslo')", 1),
    ("west(c) :- big(c), customers(c, _, 'Bergen')", 1),
    ("paid(c) :- big(c), orders(_, c, _)", 5),
  ]

  query = "q(c) :- red(c), big(c)"
  expect listed_under(query, views, Schema.new([])).size == 2
  expect listed_under(query, views) == ["partial 6: q(c) :- north(c), paid(c)"]
}

test "what doesn't fit the declarations is refused, as the query or as a view" {
  misfit =
    each("q(c) :- customers(c, _)", "q(c) :- customers(c, _, 'Oslo'), customers(c, _, 'Bergen')")

  (query, view) = each((misfit, "v(c) :- r(c)"), ("q(c) :- r(c)", misfit))
  expect answer_under(query, [(view, 1)]) fails Misfit { .. }
  expect listed_under(query, [(view, 1)], Schema.new([])).is_empty()
}

test "a plan that replaces several leaves room for those that an earlier form stopped short of" {
  views = views_of([
    ("red(c, n, t) :- customers(c, n, t), vip(c), red(c)", 2),
    ("big(c, n, t) :- customers(c, n, t), vip(c), big(c)", 2),
    ("old(c, n, t) :- customers(c, n, t), old(c)", 3),
    ("names(c, n) :- customers(c, n, _), vip(c)", 1),
    ("cities(c, t) :- customers(c, _, t), vip(c)", 1),
  ])

  query = Query.parse("q(n, t) :- customers(c, n, t)")
  expect rewriter.rewrite_under(shop(), query, views, limit: 2).rewritings.map(summary)
    == ["partial 2: q(n, t) :- names(c, n), cities(c, t)", "partial 3: q(n, t) :- old(c, n, t)"]
}
