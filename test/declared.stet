// Runs large problems that have keys and references, and checks what's found and how soon.

import random { Rng }
import rewriter { Answer, Declaration, Query, Schema, View }

// How long `rewrite_under` may keep a caller waiting with the usual effort.
const longest_wait = 2s

// This is many times what the other workloads take, so a slow machine passes and a blowup doesn't.
const time_limit = 20s

data WrongAnswer { workload: Text }
data TooSlow { workload: Text, took: Duration }

fn first_ten(
  workload: Str,
  schema: Schema,
  query: Str,
  views: [View],
  within: Duration = time_limit,
) -> Answer {
  start = Clock.monotonic()
  answer = rewriter.rewrite_under(schema, Query.parse(query), views, limit: 10)
  took = Clock.monotonic() - start
  ending = if answer.is_cut_short { "cut short" } else { "finished" }
  Console.print("{workload}: {costs(answer)}, {ending} in {took}")
  if took > within { fail TooSlow { workload, took } }
  answer
}

fn costs(answer: Answer) -> List<i128> { answer.rewritings.map(each => each.cost()) }

fn are_all_exact(answer: Answer, expected: [i128]) -> Bool {
  costs(answer) == expected
    and answer.rewritings.all(each => each.is_exact)
    and not answer.is_cut_short
}

fn joined(numbers: [Int], part: fn(Int) -> Text) -> Text { numbers.map(i => part(i)).join(", ") }

fn below(count: Size) -> List<Int> { List.filled_by(count, i => Int(i)) }

fn view(text: Str, cost: Size) -> View { View { definition: Query.parse(text), cost } }

// Each view shows the key and one column, or two that are neighbors.
fn wide_row(width: Size, within: Duration) {
  columns = joined(below(width), i => "a{i}")
  row = "people(id, {columns})"
  views = below(width).map(i => view("one{i}(id, a{i}) :- {row}", 10))
    + below(width - 1).map(i => view("two{i}(id, a{i}, a{i + 1}) :- {row}", 15))

  workload = "a row of {width} columns, in ones and twos"
  schema = Schema.new([:relation("people", width + 1), :key("people", [0])])
  answer = first_ten(workload, schema, "q(id, {columns}) :- {row}", views, within)
  least = i128(width / 2 * 15)
  if not are_all_exact(answer, [least] + List.filled(9, least + 5)) {
    fail WrongAnswer { workload }
  }
}

fn warehouse(dimension_count: Size) -> Schema {
  var declarations: List<Declaration> = [
    :relation("facts", dimension_count + 1),
    :key("facts", [0]),
  ]
  for i in 0..dimension_count {
    declarations.extend([
      :relation("d{i}", 2),
      :key("d{i}", [0]),
      :reference("facts", [i + 1], "d{i}", [0]),
    ])
  }

  Schema.new(declarations)
}

// Joins the facts to these dimensions, and shows only the id and their attributes.
fn attributes(name: Str, dimension_count: Size, dimensions: [Int]) -> Text {
  facts = "facts(id, {joined(below(dimension_count), i => "k{i}")})"
  joins = joined(dimensions, i => "d{i}(k{i}, a{i})")
  "{name}(id, {joined(dimensions, i => "a{i}")}) :- {facts}, {joins}"
}

fn pairs(dimension_count: Size) -> List<View> {
  below(dimension_count).flat_map(j => {
    below(dimension_count)[..j].map(i => view(attributes("v{i}_{j}", dimension_count, [i, j]), 100))
  })
}

fn hidden_keys(dimension_count: Size, asked: Size, within: Duration) {
  workload = "{asked} of {dimension_count} dimensions, saved in pairs"
  query = attributes("q", dimension_count, below(asked))
  answer = first_ten(workload, warehouse(dimension_count), query, pairs(dimension_count), within)
  if not are_all_exact(answer, List.filled(10, i128(asked.ceil_div(2) * 100))) {
    fail WrongAnswer { workload }
  }
}

fn hidden_keys_with_filters() {
  workload = "8 of 12 dimensions, in pairs and singly with a filter"
  rush = below(12).map(i => view(attributes("rush{i}", 12, [i]) + ", rush(id)", 30))
  answer = first_ten(workload, warehouse(12), attributes("q", 12, below(8)), pairs(12) + rush)
  if costs(answer) != [240] + List.filled(9, i128(400)) { fail WrongAnswer { workload } }
}

// Each of 200 relations has a key and refers to the next. A view is a run of up to four of them.
fn chain_of_references() {
  var declarations = List<Declaration>(), rng = random.new(1)
  for i in 0..204 {
    declarations.extend([:relation("r{i}", 2), :key("r{i}", [0])])
  }

  for i in 0..203 { declarations.push(:reference("r{i}", [1], "r{i + 1}", [0])) }

  views = below(2_000).map(index => {
    first = rng.below(200)
    size = 1 + rng.below(4)
    shown = below(size + 1).filter(i => i == 0 or i == size or rng.chance(0.5))
    body = joined(below(size), i => "r{first + i}(x{i}, x{i + 1})")
    filter = if rng.chance(0.5) { ", f{rng.below(20)}(x0)" } else { "" }
    view("v{index}({joined(shown, i => "x{i}")}) :- {body}{filter}", 1 + rng.below(1000))
  })

  workload = "20 references in a chain, 2,000 views"
  query = "q(x0, x20) :- {joined(below(20), i => "r{i}(x{i}, x{i + 1})")}"
  answer = first_ten(workload, Schema.new(declarations), query, views)
  if answer.rewritings.size != 10 or answer.cheapest_exact is none { fail WrongAnswer { workload } }
}

// Each row can be reached by either of two keys, so the query can be split in 2^20 ways.
fn many_routes() {
  declarations = below(20).flat_map(i => {
    [Declaration.relation("r{i}", 6), :key("r{i}", [0, 1]), :key("r{i}", [2, 3])]
  })

  views = below(20).flat_map(i => [
    view("v{i}(a, b, x) :- r{i}(a, b, _, _, x, _), red(a)", 1),
    view("w{i}(a, b, y) :- r{i}(a, b, _, _, _, y)", 1),
  ])

  workload = "20 rows with two keys each"
  body = joined(below(20), i => "r{i}(a{i}, a{i + 1}, _, _, x{i}, y{i})")
  query = "q({joined(below(20), i => "x{i}, y{i}")}) :- {body}"
  answer = first_ten(workload, Schema.new(declarations), query, views, longest_wait)
  if costs(answer) != [40] { fail WrongAnswer { workload } }
}

const shop_rows: List<(Text, List<Text>)> = [
  ("lines", ["l", "o", "item"]),
  ("orders", ["o", "c", "day"]),
  ("customers", ["c", "name", "city"]),
]

// A run of the shop's relations, which shows some of their columns and may be for just one city.
fn shop_report(edit rng: Rng, name: Str) -> Text {
  first = rng.below(3)
  rows = shop_rows[first..=rng.between(first, 2)]
  city = if rng.chance(0.2) { "'city {rng.below(2)}'" } else { "city" }
  shown = Set.of(rows.flat_map(row => row.1)).keys().filter(_ => rng.chance(0.6))
  body = rows.map(((relation, columns)) => "{relation}({columns.join(", ")})")
  "{name}({shown.join(", ")}) :- {body.join(", ")}".replace("city", city)
}

// Declarations never lose an exact rewriting or make it dearer.
fn drawn_shop_reports() {
  var declarations: List<Declaration> = [
    :reference("lines", [1], "orders", [0]),
    :reference("orders", [1], "customers", [0]),
  ]
  for (name, _) in shop_rows { declarations.extend([:relation(name, 3), :key(name, [0])]) }

  workload = "500 shop reports with eight views each"
  shop = Schema.new(declarations)
  var rng = random.new(1), before = 0, after = 0
  start = Clock.monotonic()
  for _ in 0..500 {
    query = Query.parse(shop_report(edit rng, "q"))
    views = below(8).map(i => {
      definition = shop_report(edit rng, "v{i}")
      view(definition, 1 + rng.below(100))
    })

    answer = rewriter.rewrite_under(shop, query, views)
    if answer.is_cut_short { fail WrongAnswer { workload } }
    if answer.cheapest_exact is not none { after += 1 }

    plain = rewriter.rewrite(query, views).cheapest_exact else continue
    before += 1
    is_no_dearer = answer.cheapest_exact is some(exact) and exact.cost() <= plain.cost()
    if not is_no_dearer { fail WrongAnswer { workload } }
  }

  took = Clock.monotonic() - start
  Console.print("{workload}: {after} exact, up from {before}, in {took}")
  if after <= before { fail WrongAnswer { workload } }
  if took > time_limit { fail TooSlow { workload, took } }
}

fn main() {
  wide_row(20, longest_wait)
  hidden_keys(12, 8, longest_wait)
  wide_row(60, time_limit)
  hidden_keys(16, 15, time_limit)
  hidden_keys_with_filters()
  chain_of_references()
  many_routes()
  drawn_shop_reports()
}
