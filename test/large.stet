// Runs large queries and catalogs through the package, and checks what's found and how soon.

import random { Rng }
import rewriter { Answer, Query, View }

// This is many times what any workload takes, so a slow machine passes and a blowup doesn't.
const time_limit = 20s

// How long `rewrite` may keep a caller waiting with the usual effort, if the exact search is quick.
const longest_wait = 2s

data WrongAnswer { workload: Text }
data WrongCount { workload: Text, expected: Int, found: Int }
data TooSlow { workload: Text, took: Duration }

fn measure<E>(workload: Str, expected: Int, count: fn() -> Int fails E) {
  start = Clock.monotonic()
  found = count()
  took = Clock.monotonic() - start
  Console.print("{workload}: {found} in {took}")
  if found != expected { fail WrongCount { workload, expected, found } }
  if took > time_limit { fail TooSlow { workload, took } }
}

// Requires a full list, in good time.
fn answer_soon(workload: Str, query: Query, views: [View], limit: Size) -> Answer {
  start = Clock.monotonic()
  answer = rewriter.rewrite(query, views, limit)
  took = Clock.monotonic() - start
  costs = answer.rewritings.map(each => each.cost())
  ending = if answer.is_cut_short { "cut short" } else { "finished" }
  Console.print("{workload}: {costs}, {ending} in {took}")
  if costs.size != limit {
    fail WrongCount { workload, expected: limit, found: costs.size }
  }

  if took > longest_wait { fail TooSlow { workload, took } }
  answer
}

fn listed(query: Query, views: [View], limit: Size? = none) -> Int {
  rewriter.rewrite(query, views, limit).rewritings.size
}

fn joined(count: Size, part: fn(Int) -> Text) -> Text {
  List.filled_by(count, i => part(i)).join(", ")
}

fn view(text: Str, cost: Size = 1) -> View { View { definition: Query.parse(text), cost } }

fn chain(size: Size) -> Query {
  Query.parse("q(x0, x{size}) :- {joined(size, i => "r{i}(x{i}, x{i + 1})")}")
}

fn path(size: Size) -> Query {
  Query.parse("q(x0, x{size}) :- {joined(size, i => "e(x{i}, x{i + 1})")}")
}

// The head and the body of a star that shows its center.
fn attributes(count: Size) -> Text {
  "(s, {joined(count, i => "p{i}, v{i}")}) :- {joined(count, i => "attr(s, p{i}, v{i})")}"
}

// A run of up to four of 200 chained relations, which hides some columns and may have a filter.
fn random_run(edit rng: Rng, index: Int, filter_chance: F64) -> View {
  first = rng.below(200)
  size = 1 + rng.below(4)
  shown = List.filled_by(size + 1, i => i).filter(i => i == 0 or i == size or rng.chance(0.5))
  body = joined(size, i => "r{first + i}(x{i}, x{i + 1})")
  filter = if rng.chance(filter_chance) { ", f{rng.below(20)}(x0)" } else { "" }
  view("v{index}({shown.map(i => "x{i}").join(", ")}) :- {body}{filter}", 1 + rng.below(1000))
}

fn catalogs() {
  var rng = random.new(1)
  mixed = List.filled_by(10_000, i => random_run(edit rng, i, 0.5))
  measure(
    "20 joins, 10,000 views, first 100 exact",
    100,
    () => rewriter.rewrite_exactly(chain(20), mixed, 100).size,
  )
  measure("20 joins, 10,000 views, first 100", 100, () => listed(chain(20), mixed, 100))

  filtered = List.filled_by(10_000, i => random_run(edit rng, i, 1.0))
  measure("20 joins, 10,000 filtered views, first 100", 100, () => listed(chain(20), filtered, 100))
}

fn many_rewritings() {
  copies = List.filled_by(40, i => view("v{i}(a, b) :- r{i / 10}(a, b)"))
  measure("all of 10^4 exact", 10_000, () => listed(chain(4), copies))

  colors = List.filled_by(5, i => view("v{i}(a, b) :- e(a, b), color(a, {i})"))
  measure("all of 5^4 partial", 625, () => listed(path(4), colors))
  measure("first 10 of 5^20 partial", 10, () => listed(path(20), colors, 10))

  // Only the limit on effort ends the search for folds here.
  with_loop = colors + [view("loop(a) :- e(a, a)", 50)]
  measure("first 10 of 6^20 that may fold", 10, () => listed(path(20), with_loop, 10))
}

fn self_joins() {
  hops = [
    view("one(a, b) :- e(a, b)", 2),
    view("two(a, b, c) :- e(a, b), e(b, c)", 3),
    view("skip(a, c) :- e(a, b), e(b, c)", 3),
  ]
  measure("a path of 40, first 10", 10, () => listed(path(40), hops, 10))

  twice = Query.parse("q(x0) :- {joined(100, i => "e(x{i}, x{i + 1}), e(x{i}, y{i})")}")
  measure("200 patterns minimized", 100, () => rewriter.minimize(twice).query.body.size)

  star = "({joined(7, i => "y{i}")}) :- {joined(7, i => "e(x, y{i})")}"
  measure("a star of 7 like arms", 1, () => listed(Query.parse("q{star}"), [view("v{star}")], 1))

  shown = attributes(20)
  measure(
    "a star of 20 that shows its center, first 10",
    10,
    () => listed(Query.parse("q{shown}"), [view("v{shown}")], 10),
  )
}

// A view of the whole query, and one for each of its patterns. Any mix of them is a cover.
fn wide_view() {
  head = joined(30, i => "y{i}")
  body = joined(30, i => "r{i}(x, y{i})")
  query = Query.parse("q({head}) :- {body}")
  singles = List.filled_by(30, i => view("v{i}(x, y) :- r{i}(x, y)"))
  whole = [view("whole(x, {head}) :- {body}", 10), view("red(x, {head}) :- {body}, red(x)", 5)]
  measure("30 arms, saved whole and singly", 3, () => listed(query, singles + whole))
}

// Joins a table of facts with these of its dimensions, and shows every column.
fn sales(name: Str, dimension_count: Size, dimensions: [Int]) -> Text {
  keys = joined(dimension_count, i => "k{i}")
  columns = dimensions.map(i => "a{i}").join(", ")
  joins = dimensions.map(i => "d{i}(k{i}, a{i})").join(", ")
  "{name}(id, {keys}, {columns}) :- facts(id, {keys}), {joins}"
}

fn all_sales(dimension_count: Size) -> Query {
  Query.parse(sales("q", dimension_count, List.filled_by(dimension_count, i => i)))
}

// Every view could answer the facts too, so each seems to cost less for its dimension than it does.
fn warehouse() {
  var rng = random.new(1)
  views = List.filled_by(48, i => view(sales("v{i}", 16, [i % 16]), 1000 + rng.below(1000)))
  measure("16 dimensions with 3 views each, first 10", 10, () => listed(all_sales(16), views, 10))
}

// Half of the views keep only some of the facts, so reading one of those once for several
// dimensions gives fewer rows than reading it for each.
fn filtered_sales(seed: Int, dimension_count: Size, view_count: Size, widest: Size) -> List<View> {
  var rng = random.new(seed)
  dimensions = List.filled_by(dimension_count, i => Int(i))
  List.filled_by(view_count, i => {
    count = 1 + rng.below(widest)
    definition = sales("v{i}", dimension_count, rng.sample(dimensions, count))
    filter = if rng.chance(0.5) { ", f{rng.below(5)}(id)" } else { "" }
    view(definition + filter, 1000 + rng.below(1000))
  })
}

fn filtered_warehouse() {
  views = filtered_sales(13, 12, 100, 3)
  measure(
    "12 dimensions, 100 views with filters, first 10",
    10,
    () => listed(all_sales(12), views, 10),
  )
}

fn rush_orders() {
  views = List.filled_by(16, i => [i, (i + 1) % 16, (i + 2) % 16]).flat_map(dimensions => [
    view(sales("all{dimensions[0]}", 16, dimensions), 100),
    view(sales("rush{dimensions[0]}", 16, dimensions) + ", rush(id)", 60),
  ])

  workload = "16 dimensions in threes, with and without a filter"
  answer = answer_soon(workload, all_sales(16), views, 10)
  first = answer.rewritings[0]
  if first.is_exact or first.cost() != 360 or answer.cheapest_exact?.cost() != 600 {
    fail WrongAnswer { workload }
  }
}

fn path_with_loop() {
  views = [view("three(a, b, c, d) :- e(a, b), e(b, c), e(c, d)"), view("loop(a) :- e(a, a)")]
  workload = "a path of 13 over three steps and a loop"
  answer = answer_soon(workload, path(13), views, 1)
  is_honest = answer.rewritings[0].cost() == 1 or answer.is_cut_short
  if not is_honest or answer.cheapest_exact?.cost() != 5 { fail WrongAnswer { workload } }
}

// Steps far apart can share a reading of the view, but then it has no room for a third.
fn filtered_path() {
  views = [view("three(a, b, c, d) :- e(a, b), e(b, c), e(c, d), k(a, d)")]
  workload = "a path of 30 over three steps with a filter"
  answer = answer_soon(workload, path(30), views, 10)
  if answer.rewritings[0].cost() != 10 { fail WrongAnswer { workload } }
}

fn drawn_warehouses() {
  for seed in 0..5 {
    narrow = filtered_sales(seed, 12, 100, 3)
    _ = answer_soon("12 dimensions, draw {seed}", all_sales(12), narrow, 10)

    wide = filtered_sales(seed, 16, 40, 8)
    _ = answer_soon("16 dimensions, draw {seed}", all_sales(16), wide, 10)
  }
}

// Each of these takes exponential time in a different part of the search for partial rewritings.
fn hard_parts() {
  star = [view("v{attributes(3)}", 3), view("red{attributes(1)}, red(s)")]
  _ = answer_soon("many covers", Query.parse("q{attributes(8)}"), star, 1)

  // A piece can put each of the 24 arms on either color.
  arms = "({joined(24, i => "y{i}")}) :- {joined(24, i => "r{i}(x, y{i})")}"
  colors = [view("v() :- {joined(24, i => "r{i}(x, 'red'), r{i}(x, 'blue')")}"), view("w{arms}", 9)]
  _ = answer_soon("many pieces", Query.parse("q{arms}"), colors, 1)

  // Each view answers three of 60 patterns, so the least cost is that of a set cover.
  var rng = random.new(1)
  numbers = List.filled_by(60, i => i)
  threes = List.filled_by(300, i => {
    body = rng.sample(numbers, 3).map(n => "r{n}(x)").join(", ")
    view("v{i}(x) :- {body}, red(x)", 1000 + rng.below(100))
  })

  tests = "(x) :- {joined(60, i => "r{i}(x)")}"
  whole = view("w{tests}", 100_000)
  _ = answer_soon("a hard bound", Query.parse("q{tests}"), threes + [whole], 1)

  // Whether one outdoes the other depends on whether 12 colors fit in 11.
  cliques = [view("v(x) :- r(x), {clique(12)}"), view("w(x) :- r(x), {clique(11)}")]
  plain = view("all(x) :- r(x)", 9)
  _ = answer_soon("a hard mapping", Query.parse("q(x) :- r(x)"), cliques + [plain], 1)
}

fn clique(size: Size) -> Text {
  joined(size, i => joined(size - 1, j => "e(c{i}, c{(i + j + 1) % size})"))
}

fn main() {
  catalogs()
  many_rewritings()
  self_joins()
  wide_view()
  warehouse()
  filtered_warehouse()
  rush_orders()
  path_with_loop()
  filtered_path()
  drawn_warehouses()
  hard_parts()
}
