// Runs large queries and catalogs through the package, and checks what's found and how soon.

import random
import rewriter { Answer, Query, View }
import ./support/harness { ask, check, longest_wait, no_blowup, timed }
import ./support/shapes { arms, below, chain, joined, path, random_runs, sales, star, view }

fn expect_count(workload: Str, expected: Int, query: Str, views: [View], limit: Size? = none) {
  check(workload, ask(workload, no_blowup, query, views, limit).rewritings.size == expected)
}

// Requires a full list, in good time.
fn answer_soon(workload: Str, query: Str, views: [View], limit: Size) -> Answer {
  answer = ask(workload, longest_wait, query, views, limit)
  check(workload, answer.rewritings.size == limit)
  answer
}

fn catalogs() {
  var rng = random.new(1)
  query = chain("q", 20)
  mixed = random_runs(edit rng, 10_000, 0.5)
  workload = "20 joins, 10,000 views, first 100 exact"
  exact = timed(workload, no_blowup, () => rewriter.rewrite_exactly(Query.parse(query), mixed, 100))
  check(workload, exact.size == 100)
  expect_count("20 joins, 10,000 views, first 100", 100, query, mixed, 100)

  filtered = random_runs(edit rng, 10_000, 1.0)
  expect_count("20 joins, 10,000 filtered views, first 100", 100, query, filtered, 100)
}

fn many_rewritings() {
  copies = below(40).map(i => view("v{i}(a, b) :- r{i / 10}(a, b)"))
  expect_count("all of 10^4 exact", 10_000, chain("q", 4), copies)

  colors = below(5).map(i => view("v{i}(a, b) :- e(a, b), color(a, {i})"))
  expect_count("all of 5^4 partial", 625, path("q", 4), colors)
  expect_count("first 10 of 5^20 partial", 10, path("q", 20), colors, 10)

  // Only the limit on effort ends the search for folds here.
  with_loop = colors + [view("loop(a) :- e(a, a)", 50)]
  expect_count("first 10 of 6^20 that may fold", 10, path("q", 20), with_loop, 10)
}

fn self_joins() {
  hops = [
    view("one(a, b) :- e(a, b)", 2),
    view("two(a, b, c) :- e(a, b), e(b, c)", 3),
    view("skip(a, c) :- e(a, b), e(b, c)", 3),
  ]
  expect_count("a path of 40, first 10", 10, path("q", 40), hops, 10)

  workload = "200 patterns minimized"
  twice = Query.parse("q(x0) :- {joined(below(100), i => "e(x{i}, x{i + 1}), e(x{i}, y{i})")}")
  minimal = timed(workload, no_blowup, () => rewriter.minimize(twice).query)
  check(workload, minimal.body.size == 100)

  alike = "({joined(below(7), i => "y{i}")}) :- {joined(below(7), i => "e(x, y{i})")}"
  expect_count("a star of 7 like arms", 1, "q{alike}", [view("v{alike}")], 1)

  whole = [view(star("v", 20))]
  expect_count("a star of 20 that shows its center, first 10", 10, star("q", 20), whole, 10)
}

// A view of the whole query, and one for each of its patterns. Any mix of them is a cover.
fn wide_view() {
  query = arms("q", 30, shows_center: false)
  singles = below(30).map(i => view("v{i}(x, y) :- r{i}(x, y)"))
  whole = [view(arms("whole", 30), 10), view(arms("red", 30) + ", red(x)", 5)]
  expect_count("30 arms, saved whole and singly", 3, query, singles + whole)
}

fn all_sales(dimension_count: Size) -> Text { sales("q", dimension_count, below(dimension_count)) }

// Every view could answer the facts too, so each seems to cost less for its dimension than it does.
fn warehouse() {
  var rng = random.new(1)
  views = below(48).map(i => view(sales("v{i}", 16, [i % 16]), 1000 + rng.below(1000)))
  expect_count("16 dimensions with 3 views each, first 10", 10, all_sales(16), views, 10)
}

// Half of the views keep only some of the facts, so reading one of those once for several
// dimensions gives fewer rows than reading it for each.
fn filtered_sales(seed: Int, dimension_count: Size, view_count: Size, widest: Size) -> List<View> {
  var rng = random.new(seed)
  dimensions = below(dimension_count)
  List.filled_by(view_count, i => {
    count = 1 + rng.below(widest)
    definition = sales("v{i}", dimension_count, rng.sample(dimensions, count))
    filter = if rng.chance(0.5) { ", f{rng.below(5)}(id)" } else { "" }
    view(definition + filter, 1000 + rng.below(1000))
  })
}

fn filtered_warehouse() {
  views = filtered_sales(13, 12, 100, 3)
  expect_count("12 dimensions, 100 views with filters, first 10", 10, all_sales(12), views, 10)
}

fn rush_orders() {
  views = List.filled_by(16, i => [i, (i + 1) % 16, (i + 2) % 16]).flat_map(dimensions => [
    view(sales("all{dimensions[0]}", 16, dimensions), 100),
    view(sales("rush{dimensions[0]}", 16, dimensions) + ", rush(id)", 60),
  ])

  workload = "16 dimensions in threes, with and without a filter"
  answer = answer_soon(workload, all_sales(16), views, 10)
  first = answer.rewritings[0]
  check(workload, not first.is_exact and first.cost() == 360)
  check(workload, answer.cheapest_exact?.cost() == 600)
}

fn path_with_loop() {
  views = [view("three(a, b, c, d) :- e(a, b), e(b, c), e(c, d)"), view("loop(a) :- e(a, a)")]
  workload = "a path of 13 over three steps and a loop"
  answer = answer_soon(workload, path("q", 13), views, 1)
  is_honest = answer.rewritings[0].cost() == 1 or answer.is_cut_short
  check(workload, is_honest and answer.cheapest_exact?.cost() == 5)
}

// Steps far apart can share a reading of the view, but then it has no room for a third.
fn filtered_path() {
  views = [view("three(a, b, c, d) :- e(a, b), e(b, c), e(c, d), k(a, d)")]
  workload = "a path of 30 over three steps with a filter"
  answer = answer_soon(workload, path("q", 30), views, 10)
  check(workload, answer.rewritings[0].cost() == 10)
}

fn drawn_warehouses() {
  for seed in 0..5 {
    narrow = filtered_sales(seed, 12, 100, 3)
    _ = answer_soon("12 dimensions, draw {seed}", all_sales(12), narrow, 10)

    wide = filtered_sales(seed, 16, 40, 8)
    _ = answer_soon("16 dimensions, draw {seed}", all_sales(16), wide, 10)
  }
}

// Each of these takes exponential time in a different part of the search for partial rewritings.
fn hard_parts() {
  stars = [view(star("v", 3), 3), view(star("red", 1) + ", red(s)")]
  _ = answer_soon("many covers", star("q", 8), stars, 1)

  // A piece can put each of the 24 arms on either color.
  colors = [
    view("v() :- {joined(below(24), i => "r{i}(x, 'red'), r{i}(x, 'blue')")}"),
    view(arms("w", 24, shows_center: false), 9),
  ]
  _ = answer_soon("many pieces", arms("q", 24, shows_center: false), colors, 1)

  // Each view answers three of 60 patterns, so the least cost is that of a set cover.
  var rng = random.new(1)
  numbers = below(60)
  threes = List.filled_by(300, i => {
    body = rng.sample(numbers, 3).map(n => "r{n}(x)").join(", ")
    view("v{i}(x) :- {body}, red(x)", 1000 + rng.below(100))
  })

  tests = "(x) :- {joined(numbers, i => "r{i}(x)")}"
  whole = view("w{tests}", 100_000)
  _ = answer_soon("a hard bound", "q{tests}", threes + [whole], 1)

  // Whether one outdoes the other depends on whether 12 colors fit in 11.
  cliques = [view("v(x) :- r(x), {clique(12)}"), view("w(x) :- r(x), {clique(11)}")]
  plain = view("all(x) :- r(x)", 9)
  _ = answer_soon("a hard mapping", "q(x) :- r(x)", cliques + [plain], 1)
}

fn clique(size: Size) -> Text {
  joined(below(size), i => joined(below(size - 1), j => "e(c{i}, c{(i + j + 1) % size})"))
}

fn main() {
  catalogs()
  many_rewritings()
  self_joins()
  wide_view()
  warehouse()
  filtered_warehouse()
  rush_orders()
  path_with_loop()
  filtered_path()
  drawn_warehouses()
  hard_parts()
}
