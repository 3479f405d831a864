// Runs large queries and catalogs through the package, and checks what's found and how soon.

import random { Rng }
import rewriter { Answer, Query, View }

// This is many times what any workload takes, so a slow machine passes and a blowup doesn't.
const time_limit = 20s

// How long `rewrite` may keep a caller waiting with the usual effort, if the exact search is quick.
const longest_wait = 2s

data WrongAnswer { workload: Text }
data WrongCount { workload: Text, expected: Int, found: Int }
data TooSlow { workload: Text, took: Duration }

fn measure<E>(workload: Str, expected: Int, count: fn() -> Int fails E) {
  start = Clock.monotonic()
  found = count()
  took = Clock.monotonic() - start
  Console.print("{workload}: {found} in {took}")
  if found != expected { fail WrongCount { workload, expected, found } }
  if took > time_limit { fail TooSlow { workload, took } }
}

fn expect_soon(
  workload: Str,
  query: Query,
  views: [View],
  limit: Size,
  is_right: fn(Answer) -> Bool,
) {
  start = Clock.monotonic()
  answer = rewriter.rewrite(query, views, limit)
  took = Clock.monotonic() - start
  ending = if answer.is_cut_short { "cut short" } else { "finished" }
  Console.print("{workload}: {answer.rewritings.map(each => each.cost())}, {ending} in {took}")
  if not is_right(answer) { fail WrongAnswer { workload } }
  if took > longest_wait { fail TooSlow { workload, took } }
}

fn listed(query: Query, views: [View], limit: Size? = none) -> Int {
  rewriter.rewrite(query, views, limit).rewritings.size
}

fn joined(count: Size, part: fn(Int) -> Text) -> Text {
  List.filled_by(count, i => part(i)).join(", ")
}

fn view(text: Str, cost: Size = 1) -> View { View { definition: Query.parse(text), cost } }

fn chain(size: Size) -> Query {
  Query.parse("q(x0, x{size}) :- {joined(size, i => "r{i}(x{i}, x{i + 1})")}")
}

fn path(size: Size) -> Query {
  Query.parse("q(x0, x{size}) :- {joined(size, i => "e(x{i}, x{i + 1})")}")
}

// A run of up to four of 200 chained relations, which hides some columns and may have a filter.
fn random_run(edit rng: Rng, index: Int, filter_chance: F64) -> View {
  first = rng.below(200)
  size = 1 + rng.below(4)
  shown = List.filled_by(size + 1, i => i).filter(i => i == 0 or i == size or rng.chance(0.5))
  body = joined(size, i => "r{first + i}(x{i}, x{i + 1})")
  filter = if rng.chance(filter_chance) { ", f{rng.below(20)}(x0)" } else { "" }
  view("v{index}({shown.map(i => "x{i}").join(", ")}) :- {body}{filter}", 1 + rng.below(1000))
}

fn catalogs() {
  var rng = random.new(1)
  mixed = List.filled_by(10_000, i => random_run(edit rng, i, 0.5))
  measure(
    "20 joins, 10,000 views, first 100 exact",
    100,
    () => rewriter.rewrite_exactly(chain(20), mixed, 100).size,
  )
  measure("20 joins, 10,000 views, first 100", 100, () => listed(chain(20), mixed, 100))

  filtered = List.filled_by(10_000, i => random_run(edit rng, i, 1.0))
  measure("20 joins, 10,000 filtered views, first 100", 100, () => listed(chain(20), filtered, 100))
}

fn many_rewritings() {
  copies = List.filled_by(40, i => view("v{i}(a, b) :- r{i / 10}(a, b)"))
  measure("all of 10^4 exact", 10_000, () => listed(chain(4), copies))

  colors = List.filled_by(5, i => view("v{i}(a, b) :- e(a, b), color(a, {i})"))
  measure("all of 5^4 partial", 625, () => listed(path(4), colors))
  measure("first 10 of 5^20 partial", 10, () => listed(path(20), colors, 10))

  // Only the limit on effort ends the search for folds here.
  with_loop = colors + [view("loop(a) :- e(a, a)", 50)]
  measure("first 10 of 6^20 that may fold", 10, () => listed(path(20), with_loop, 10))
}

fn self_joins() {
  hops = [
    view("one(a, b) :- e(a, b)", 2),
    view("two(a, b, c) :- e(a, b), e(b, c)", 3),
    view("skip(a, c) :- e(a, b), e(b, c)", 3),
  ]
  measure("a path of 40, first 10", 10, () => listed(path(40), hops, 10))

  twice = Query.parse("q(x0) :- {joined(100, i => "e(x{i}, x{i + 1}), e(x{i}, y{i})")}")
  measure("200 patterns minimized", 100, () => rewriter.minimize(twice).query.body.size)

  star = "({joined(7, i => "y{i}")}) :- {joined(7, i => "e(x, y{i})")}"
  measure("a star of 7 like arms", 1, () => listed(Query.parse("q{star}"), [view("v{star}")], 1))

  shown = "(s, {joined(20, i => "p{i}, v{i}")}) :- {joined(20, i => "attr(s, p{i}, v{i})")}"
  measure(
    "a star of 20 that shows its center, first 10",
    10,
    () => listed(Query.parse("q{shown}"), [view("v{shown}")], 10),
  )
}

// A view of the whole query, and one for each of its patterns. Any mix of them is a cover.
fn wide_view() {
  head = joined(30, i => "y{i}")
  body = joined(30, i => "r{i}(x, y{i})")
  query = Query.parse("q({head}) :- {body}")
  singles = List.filled_by(30, i => view("v{i}(x, y) :- r{i}(x, y)"))
  whole = [view("whole(x, {head}) :- {body}", 10), view("red(x, {head}) :- {body}, red(x)", 5)]
  measure("30 arms, saved whole and singly", 3, () => listed(query, singles + whole))
}

// Joins a table of facts with these of its dimensions, and shows every column.
fn sales(name: Str, dimension_count: Size, dimensions: [Int]) -> Text {
  keys = joined(dimension_count, i => "k{i}")
  columns = dimensions.map(i => "a{i}").join(", ")
  joins = dimensions.map(i => "d{i}(k{i}, a{i})").join(", ")
  "{name}(id, {keys}, {columns}) :- facts(id, {keys}), {joins}"
}

fn all_sales(dimension_count: Size) -> Query {
  Query.parse(sales("q", dimension_count, List.filled_by(dimension_count, i => i)))
}

// Every view could answer the facts too, so each seems to cost less for its dimension than it does.
fn warehouse() {
  var rng = random.new(1)
  views = List.filled_by(48, i => view(sales("v{i}", 16, [i % 16]), 1000 + rng.below(1000)))
  measure("16 dimensions with 3 views each, first 10", 10, () => listed(all_sales(16), views, 10))
}

// Half of the views keep only some of the facts. Reading one of those once for several dimensions
// would lose rows, so most covers cost far more than they seem to.
fn filtered_warehouse() {
  var rng = random.new(13)
  dimensions = List.filled_by(12, i => Int(i))
  views = List.filled_by(100, i => {
    count = 1 + rng.below(3)
    definition = sales("v{i}", 12, rng.sample(dimensions, count))
    filter = if rng.chance(0.5) { ", f{rng.below(5)}(id)" } else { "" }
    view(definition + filter, 1000 + rng.below(1000))
  })

  measure(
    "12 dimensions, 100 views with filters, first 10",
    10,
    () => listed(all_sales(12), views, 10),
  )
}

fn rush_orders() {
  views = List.filled_by(16, i => [i, (i + 1) % 16, (i + 2) % 16]).flat_map(dimensions => [
    view(sales("all{dimensions[0]}", 16, dimensions), 100),
    view(sales("rush{dimensions[0]}", 16, dimensions) + ", rush(id)", 60),
  ])

  expect_soon(
    "16 dimensions in threes, with and without a filter",
    all_sales(16),
    views,
    10,
    answer => {
      first = answer.rewritings[0]
      first.cost() == 360 and not first.is_exact and answer.cheapest_exact?.cost() == 600
    },
  )
}

fn path_with_loop() {
  views = [view("three(a, b, c, d) :- e(a, b), e(b, c), e(c, d)"), view("loop(a) :- e(a, a)")]
  expect_soon("a path of 13 over three steps and a loop", path(13), views, 1, answer => {
    answer.cheapest_exact?.cost() == 5 and (answer.rewritings[0].cost() == 1 or answer.is_cut_short)
  })
}

fn main() {
  catalogs()
  many_rewritings()
  self_joins()
  wide_view()
  warehouse()
  filtered_warehouse()
  rush_orders()
  path_with_loop()
}
