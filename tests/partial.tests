import random
import rewriter { Answer, Fact, Query, Rewriting, View }
import /test/support/shapes { path, star }
import ./helpers { summary, views_of }
import ./model { Row, gives_row, patterns_of, rows_of }

fn rewritings(query: Str, views: [(Str, Size)], limit: Size? = none) -> List<Text> {
  rewriter.rewrite(Query.parse(query), views_of(views), limit).rewritings.map(summary)
}

test "a partial rewriting is offered only if it's cheaper than an exact one" {
  views: List<(Str, Size)> = [
    ("all(a) :- r(a)", 5),
    ("red(a) :- r(a), red(a)", 2),
    ("big(a) :- r(a), big(a)", 5),
  ]

  expect rewritings("q(x) :- r(x)", views)
    == ["partial 2: q(x) :- red(x)", "exact 5: q(x) :- all(x)"]
  expect rewritings("q(x) :- r(x)", views, limit: 1) == ["partial 2: q(x) :- red(x)"]
  expect rewritings("q(x) :- r(x)", views, limit: 0).is_empty()
}

test "a narrower rewriting is kept only if it's cheaper, whichever view comes first" {
  cost = each(1, 2, 3)
  var views: List<(Str, Size)> = [
    ("few(a) :- r(a), red(a), big(a)", cost),
    ("more(a) :- r(a), red(a)", 2),
  ]
  if each(false, true) { views.reverse() }

  narrower: List<Text> = if cost == 1 { ["partial 1: q(x) :- few(x)"] } else { [] }
  expect rewritings("q(x) :- r(x)", views) == narrower + ["partial 2: q(x) :- more(x)"]
}

test "a limit doesn't let a narrow rewriting in ahead of a wider one of the same cost" {
  views: List<(Str, Size)> = [
    ("few(a) :- r(a), red(a), big(a)", 1),
    ("old(a) :- r(a), red(a), old(a)", 1),
    ("blue(a) :- r(a), blue(a)", 1),
    ("more(a) :- r(a), red(a)", 1),
  ]

  expect rewritings("q(x) :- r(x)", views, limit: 1) == ["partial 1: q(x) :- more(x)"]
  expect rewritings("q(x) :- r(x)", views, limit: 2).sorted()
    == ["partial 1: q(x) :- blue(x)", "partial 1: q(x) :- more(x)"]
}

test "a view's constants and repeated columns show in the head" {
  views: List<(Str, Size)> = [("ones(a) :- r(a, 1)", 1), ("loops(a) :- r(a, a)", 2)]
  expect rewritings("q(x, y) :- r(x, y)", views)
    == ["partial 1: q(x, 1) :- ones(x)", "partial 2: q(x, x) :- loops(x)"]
}

test "a column that a view has fixed filters the other views, unless they disagree" {
  views: List<(Str, Size)> = [
    ("ones(a) :- r(a, 1)", 1),
    ("twos(a) :- s(2, a)", 1),
    ("right(a, b) :- s(a, b)", 3),
  ]

  expect rewritings("q(x, z) :- r(x, y), s(y, z)", views)
    == ["partial 4: q(x, z) :- ones(x), right(1, z)"]
}

test "a view that has the whole join is read once, and its spare columns get new names" {
  views: List<(Str, Size)> = [("v(a, b, c, d) :- r(a, b), s(b, c), t(c, d)", 5)]
  expect rewritings("q(x, _1) :- r(x, y), s(y, _1)", views)
    == ["partial 5: q(x, _1) :- v(x, y, _1, _2)"]
}

test "a view is offered read once, and also twice if that gives more rows" {
  query = Query.parse("q(x, z) :- r(x, y), s(y, z)")
  views = views_of([("v(a, b, c) :- r(a, b), s(b, c), t(a, c)", 5)])
  alone = rewriter.rewrite(query, views)
  expect alone.rewritings.map(summary)
    == ["partial 5: q(x, z) :- v(x, y, z)", "partial 10: q(x, z) :- v(x, y, _1), v(_2, y, z)"]
  expect alone.cheapest_exact is none and not alone.is_cut_short

  beside = rewriter.rewrite(query, views + views_of([("w(a, c) :- r(a, b), s(b, c)", 8)]))
  expect beside.rewritings.map(summary)
    == ["partial 5: q(x, z) :- v(x, y, z)", "exact 8: q(x, z) :- w(x, z)"]
  expect not beside.is_cut_short
}

test "no variables are made equal or fixed just to save a reading" {
  expect rewritings("q(x, z) :- e(x, y), e(y, z)", [("v(a, b) :- e(a, b)", 1)])
    == ["exact 2: q(x, z) :- v(x, y), v(y, z)"]
  expect rewritings("q(x) :- r(x), s(1)", [("v(a) :- r(a), s(a)", 1)])
    == ["partial 2: q(x) :- v(x), v(1)"]

  // One reading would make y and w equal, though the view hides them.
  expect rewritings("q(x, z) :- r(x, y), s(z, w)", [("v(a, b) :- r(a, h), s(b, h)", 1)])
    == ["partial 2: q(x, z) :- v(x, _1), v(_2, z)"]
}

test "readings are made one where another view has already made the variables equal" {
  views: List<(Str, Size)> = [
    ("v(a, b, c) :- r(a, b), s(b, c), t(a, c)", 5),
    ("w(a) :- e(a, a)", 1),
  ]
  expect rewritings("q(x, u) :- r(x, y), s(z, u), e(y, z)", views) == [
    "partial 6: q(x, u) :- v(x, y, u), w(y)",
    "partial 11: q(x, u) :- v(x, y, _1), v(_2, y, u), w(y)",
  ]
}

test "readings are made one beside two that fold" {
  views: List<(Str, Size)> = [
    ("v(a, b, c) :- r(a, b), s(b, c), t(a, c)", 5),
    ("both(a, b) :- e(a, b), e(b, a)", 1),
  ]
  query = "q(x, z) :- r(x, y), s(y, z), e(z, u), e(u, w)"
  expect rewritings(query, views, limit: 1) == ["partial 6: q(x, z) :- v(x, y, z), both(z, u)"]
}

test "three readings are made two in each way, and one" {
  views: List<(Str, Size)> = [("v(a, b, c) :- r(a), s(b), t(c), f(a, b, c)", 1)]
  found = rewritings("q(x, y, z) :- r(x), s(y), t(z)", views)
  expect found.sorted() == [
    "partial 1: q(x, y, z) :- v(x, y, z)",
    "partial 2: q(x, y, z) :- v(x, _1, _2), v(_3, y, z)",
    "partial 2: q(x, y, z) :- v(x, _1, z), v(_2, y, _3)",
    "partial 2: q(x, y, z) :- v(x, y, _1), v(_2, _3, z)",
    "partial 3: q(x, y, z) :- v(x, _1, _2), v(_3, y, _4), v(_5, _6, z)",
  ]
}

test "two readings that lose no rows can be made one that does" {
  views: List<(Str, Size)> = [("v(a, b, c, d) :- e(a, b), e(b, c), e(c, d)", 1)]
  expect rewritings("q(x, y) :- e(x, x), e(y, y)", views).has("partial 1: q(x, y) :- v(x, x, y, y)")
}

test "a view is read once if the column that a second reading would free isn't returned" {
  views: List<(Str, Size)> = [
    ("v(a, b, c) :- r(a, b), s(b, c), t(a, c)", 2),
    ("all(a, b, c) :- r(a, b), s(b, c)", 3),
  ]
  expect rewritings("q(x) :- r(x, y), s(y, z)", views)
    == ["partial 2: q(x) :- v(x, y, z)", "exact 3: q(x) :- all(x, y, z)"]
}

test "not even a partial rewriting joins on a hidden column" {
  views: List<(Str, Size)> = [("left(a) :- r(a, b)", 1), ("right(c) :- s(b, c)", 1)]
  expect rewritings("q(x, z) :- r(x, y), s(y, z)", views).is_empty()
}

test "nothing is found if the pieces only overlap" {
  views: List<(Str, Size)> = [
    ("v0(y, x) :- r(y, w), t(x, z, w)", 1),
    ("v1(y, x) :- r(y, w), s(y, x), f(x, x)", 1),
    ("v2(x) :- t(y, y, x)", 1),
    ("v3(y, w) :- s(y, x), t(x, z, w), t(y, y, x)", 1),
  ]
  expect rewritings("q() :- r(y, w), t(y, y, x), s(y, x), t(x, z, w)", views).is_empty()
}

test "a limit doesn't skip a rewriting whose two scans fold into one" {
  views: List<(Str, Size)> = [
    ("v(u, 1) :- d(1, u), g(1)", 2),
    ("w(x, u, a) :- d(z, u), d(a, x), g(x)", 1),
  ]
  query = "q(u, a) :- d(z, u), d(a, x)"
  all = rewritings(query, views)
  expect all.size == 3 and all[1] == "partial 2: q(u, 1) :- v(u, 1)"
  expect rewritings(query, views, limit: 2) == all[..2]
}

test "an exact rewriting doesn't hide a cheaper one that folds" {
  views: List<(Str, Size)> = [
    ("both(a, b) :- e(a, b), e(b, a)", 2),
    ("whole(a) :- e(a, b), e(b, c)", 3),
  ]
  expect rewritings("q(x) :- e(x, y), e(y, z)", views)
    == ["partial 2: q(x) :- both(x, y)", "exact 3: q(x) :- whole(x)"]
}

test "a view that a rewriting doesn't read can't make it narrower" {
  views: List<(Str, Size)> = [("v(a, b) :- r(a, b), s(b, a)", 1), ("loop(a) :- s(a, a)", 9)]
  expect rewritings("q(x, y) :- r(x, y), s(x, y)", views)
    == ["partial 2: q(x, y) :- v(x, y), v(y, x)"]
}

fn colors() -> List<View> {
  List.filled_by(5, i => View { definition: Query.parse("v{i}(a, b) :- e(a, b), color(a, {i})") })
}

test "a fold that was found is kept when the effort runs out" {
  views = colors() + views_of([("loop(a) :- e(a, a)", 1)])
  expect summary(rewriter.rewrite(Query.parse(path("q", 8)), views, limit: 10).rewritings[0])
    == "partial 1: q(x0, x0) :- loop(x0)"
}

test "a path that can't fold doesn't have its 5^12 covers searched for one that does" {
  found = rewriter.rewrite(Query.parse(path("q", 12)), colors(), limit: 2, effort: none).rewritings
  expect found.map(each => each.cost()) == [12, 12]
}

test "the effort also ends the search for the cheapest form of one large cover" {
  query =
    "q(1) :- e(y, '1'), t(1, 1, 1), e(u, z), e(z, 'x'), e(x, u), e(0, x), r(y), e(x, y), e(1, w)"
  views: List<(Str, Size)> = [
    ("v0(z, 'x', 1, w) :- e(z, 'x'), e(1, w)", 1),
    ("v1(1, w, x, u) :- e(1, w), e(x, u), t(1, 1, 1)", 3),
    ("v2(x, y, '1', u, u) :- e(x, y), e(y, '1'), r(y), e(u, '1')", 2),
  ]

  found = rewriter.rewrite(Query.parse(query), views_of(views), limit: 3).rewritings
  expect found.size == 3 and found.all(each => each.cost() <= 5)
}

// On a small problem, only the first of these runs out. src/effort.tests stops one part way.
fn random_effort(edit rng: random.Rng) -> Size? {
  efforts: List<Size?> = [0, 100, 100, none]
  efforts[rng.below(efforts.size)]
}

fn check_on(facts: [Fact], query: Query, views: [View], answer: Answer) {
  saved = model.saved_rows(views, facts)
  answers = model.answers(query, facts)
  var together = Set<Row>()
  for rewriting in answer.rewritings {
    rows = rows_of(rewriting, saved)
    expect answers.has_all(rows) and (rows == answers or not rewriting.is_exact)
    together.add_all(rows)
  }

  expect answer.is_cut_short or together == model.certain_answers(query, views, saved)
}

test "on data, no row is wrong, and together they give every row that the views vouch for" (
  seed: Int,
) {
  var rng = random.new(seed)
  for _ in 0..10 {
    width = rng.below(3)
    query = model.random_query(edit rng, width, 4)
    views = model.random_views(edit rng, query)
    effort = random_effort(edit rng)
    found = rewriter.rewrite(query, views, effort: effort)
    expect effort == 0 or not found.is_cut_short
    check_on(model.frozen_facts(query.body), query, views, found)
    check_on(model.frozen_facts(views.flat_map(view => view.definition.body)), query, views, found)
    for _ in 0..3 { check_on(model.random_facts(edit rng), query, views, found) }
  }
}

test "none is wrongly called partial, has a needless scan or is outdone by another" (seed: Int) {
  var rng = random.new(seed)
  for _ in 0..10 {
    width = rng.below(3)
    query = model.random_query(edit rng, width, 4)
    views = model.random_views(edit rng, query)
    own_rows = model.saved_rows(views, model.frozen_facts(query.body))
    effort = random_effort(edit rng)
    found = rewriter.rewrite(query, views, effort: effort).rewritings
    for index, rewriting in found {
      expect rewriting.is_exact == rows_of(rewriting, own_rows).has(model.frozen_row(query.head))

      head = model.frozen_row(rewriting.head)
      scans = model.frozen_facts(patterns_of(rewriting))
      for i in 0..scans.size {
        rest = model.implied_data(head, scans[..i] + scans[i + 1..], views)
        expect not gives_row(rewriting, rest, views)
      }

      for other_index, other in found {
        if rewriting.is_exact or other_index == index or other.cost() > rewriting.cost() {
          continue
        }

        expect not gives_row(other, model.implied_data(head, scans, views), views)
      }
    }

    // If the effort runs out, a limit may miss a cheap rewriting, and keep one that it would outdo.
    expect min(2, found.size)
      <= rewriter.rewrite(query, views, limit: 2, effort: effort).rewritings.size
      <= 2
  }
}

// A run of the chain r0(x0, x1), r1(x1, x2), r2(x2, x3), with some filters and hidden columns.
fn random_run(edit rng: random.Rng, name: Str) -> View {
  first = rng.below(3)
  last = rng.between(first, 2)
  var head: List<Text> = ["x{first}", "x{last + 1}"], body = List<Text>()
  for i in first..=last {
    body.push("r{i}(x{i}, x{i + 1})")
    if i > first and rng.chance(0.5) { head.push("x{i}") }
    for filter in ["red", "big"] {
      if rng.chance(0.5) { body.push("{filter}(x{i})") }
    }
  }

  View {
    definition: Query.parse("{name}({head.join(", ")}) :- {body.join(", ")}"),
    cost: 1 + rng.below(3),
  }
}

test "where no scan can absorb another, a limit gives the cheapest of the whole list" (seed: Int) {
  var rng = random.new(seed)
  query = Query.parse("q(x0, x3) :- r0(x0, x1), r1(x1, x2), r2(x2, x3)")
  views = List.filled_by(9, i => random_run(edit rng, "v{i}"))
  all = rewriter.rewrite(query, views).rewritings
  for limit in 1..=3 {
    few = rewriter.rewrite(query, views, limit).rewritings
    expect few.map(each => each.cost()) == all.first_items(limit).map(each => each.cost())
  }
}

// Whether one of those found gives all of this rewriting's rows, for no more than `cost`.
fn is_matched(rewriting: Rewriting, cost: i128, found: [Rewriting], views: [View]) -> Bool {
  head = model.frozen_row(rewriting.head)
  scans = model.frozen_facts(patterns_of(rewriting))
  own = model.implied_data(head, scans, views)
  found.any(other => other.cost() <= cost and gives_row(other, own, views))
}

test "any way to read the views that keeps the variables apart is listed or outdone" (seed: Int) {
  var rng = random.new(seed)
  for _ in 0..10 {
    (asked, drawn) = model.random_problem(edit rng)
    query = rewriter.minimize(asked).query
    views = drawn.map(view => model.with_random_filter(edit rng, view))
    found = rewriter.rewrite(query, views, effort: none).rewritings
    head = model.frozen_row(query.head)
    for _ in 0..30 {
      scans = model.random_readings(edit rng, query, views) else continue

      // One that has a needless scan isn't listed, and what's left may make variables equal.
      others = List.filled_by(scans.size, i => scans[..i] + scans[i + 1..])
      if others.any(rest => model.certain_answers(query, views, rest).has(head)) { continue }

      cost = model.total_cost(views, scans)
      own = model.implied_data(head, scans, views)
      expect found.any(each => each.cost() <= cost and gives_row(each, own, views))
    }
  }
}

// Whether each limit gives the start of the whole list, apart from which of a tie comes first.
fn limits_miss_nothing<E>(
  query: Query,
  views: [View],
  search: fn(Size) -> List<Rewriting> fails E,
) -> Bool {
  all = rewriter.rewrite(query, views, effort: none).rewritings
  for limit in 1..=min(3, all.size) {
    few = search(limit)
    if few.map(each => each.cost()) != all[..limit].map(each => each.cost()) { return false }
    if not few.all(each => all.any(other => is_matched(other, other.cost(), [each], views))) {
      return false
    }
  }

  true
}

test "with no end to the effort, a limit gives the cheapest of the whole list" (seed: Int) {
  var rng = random.new(seed)
  for _ in 0..10 {
    (query, views) = model.random_problem(edit rng)
    expect limits_miss_nothing(
      query,
      views,
      limit => rewriter.rewrite(query, views, limit, effort: none).rewritings,
    )
  }
}

// When views are free, no search can end early because of a cost.
test "with no end to the effort, it matches whatever one or two of the views offer for free" (
  seed: Int,
) {
  var rng = random.new(seed)
  for _ in 0..10 {
    (query, views) = model.random_problem(edit rng)
    found = rewriter.rewrite(query, views, effort: none).rewritings
    free = views.map(view => View { ..view, cost: 0 })
    for first in 0..free.size {
      for rewriting in rewriter.rewrite(
        query,
        free[first..].first_items(2),
        effort: none,
      ).rewritings {
        cost = model.total_cost(views, model.frozen_facts(patterns_of(rewriting)))
        expect is_matched(rewriting, cost, found, views)
      }
    }
  }
}

test "in 1,000 problems, the usual effort misses nothing and isn't cut short" {
  set_time_limit(120s)
  var rng = random.new(1)
  for _ in 0..1000 {
    (query, views) = model.random_problem(edit rng)
    expect limits_miss_nothing(query, views, limit => {
      answer = rewriter.rewrite(query, views, limit)
      expect not answer.is_cut_short
      answer.rewritings
    })
  }
}

test "the largest costs give the same list as small ones in the same proportions" (seed: Int) {
  var rng = random.new(seed)
  for _ in 0..5 {
    (query, views) = model.random_problem(edit rng)
    dear = views.map(view => View { ..view, cost: view.cost << 54 })
    expect rewriter.rewrite(query, dear, limit: 3, effort: none).rewritings.map(each => each.cost())
      == rewriter.rewrite(query, views, limit: 3, effort: none).rewritings
        .map(each => each.cost() << 54)
  }
}

test "a star's 3^12 covers aren't searched for a partial rewriting, if its view loses no rows" {
  found = rewritings(star("q", 12), [(star("v", 3), 1)], limit: 1)
  expect found.size == 1 and found[0].starts_with("exact 4: ")
}

test "a path's 3^13 covers aren't searched as if steps far apart could be read in one scan" {
  views = views_of([("hops(a, b, c, d) :- e(a, b), e(b, c), e(c, d)", 1)])
  found = rewriter.rewrite(Query.parse(path("q", 13)), views, limit: 2).rewritings
  expect found.map(each => each.cost()) == [5, 5]
}

// Each view is the query's first few patterns, and shows all of their columns.
test "views that are cut from a large star or path give just the exact rewritings" (seed: Int) {
  var rng = random.new(seed)
  query = if rng.chance(0.5) {
    Query.parse(star("q", rng.between(6, 10)))
  } else {
    Query.parse(path("q", rng.between(8, 16)))
  }

  views = List.filled_by(1 + rng.below(3), i => {
    body = query.body.first_items(1 + rng.below(3))
    head = Set.of(body.flat_map(pattern => pattern.terms)).keys()
    View { definition: Query.new("v{i}", head, body), cost: 1 + rng.below(5) }
  })

  effort = random_effort(edit rng)
  expect rewriter.rewrite(query, views, 2, effort).rewritings
    == rewriter.rewrite_exactly(query, views, 2)
}
