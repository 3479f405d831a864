// Runs large problems that have keys and references, and checks what's found and how soon.

import random { Rng }
import rewriter { Declaration, Query, Schema, View }
import ./support/harness { Limit, are_all_exact, ask, check, costs, longest_wait, no_blowup, timed }
import ./support/shapes {
  below, chain, joined, keyed_row, ones_and_twos, random_runs, sales, view, wide_row,
}

// Each view shows the key and one column, or two that are neighbors.
fn row_in_ones_and_twos(width: Size, limit: Limit) {
  workload = "a row of {width} columns, in ones and twos"
  views = ones_and_twos(width, (name, columns) => wide_row(name, width, columns))
  answer = ask(workload, limit, wide_row("q", width, below(width)), views, 10, keyed_row(width))
  least = i128(width / 2 * 15)
  check(workload, are_all_exact(answer, [least] + List.filled(9, least + 5)))
}

fn warehouse(dimension_count: Size) -> Schema {
  var declarations: List<Declaration> = [
    :relation("facts", dimension_count + 1),
    :key("facts", [0]),
  ]
  for i in 0..dimension_count {
    declarations.extend([
      :relation("d{i}", 2),
      :key("d{i}", [0]),
      :reference("facts", [i + 1], "d{i}", [0]),
    ])
  }

  Schema.new(declarations)
}

fn keyless_sales(name: Str, dimension_count: Size, dimensions: [Int]) -> Text {
  sales(name, dimension_count, dimensions, shows_keys: false)
}

fn pairs(dimension_count: Size) -> List<View> {
  below(dimension_count).flat_map(j => {
    below(j).map(i => view(keyless_sales("v{i}_{j}", dimension_count, [i, j]), 100))
  })
}

fn hidden_keys(dimension_count: Size, asked: Size, limit: Limit) {
  workload = "{asked} of {dimension_count} dimensions, saved in pairs"
  query = keyless_sales("q", dimension_count, below(asked))
  answer = ask(workload, limit, query, pairs(dimension_count), 10, warehouse(dimension_count))
  check(workload, are_all_exact(answer, List.filled(10, i128(asked.ceil_div(2) * 100))))
}

fn hidden_keys_with_filters() {
  workload = "8 of 12 dimensions, in pairs and singly with a filter"
  rush = below(12).map(i => view(keyless_sales("rush{i}", 12, [i]) + ", rush(id)", 30))
  query = keyless_sales("q", 12, below(8))
  answer = ask(workload, no_blowup, query, pairs(12) + rush, 10, warehouse(12))
  check(workload, costs(answer) == [240] + List.filled(9, i128(400)))
}

// Each of 200 relations has a key and refers to the next.
fn chain_of_references() {
  var declarations = List<Declaration>(), rng = random.new(1)
  for i in 0..204 {
    declarations.extend([:relation("r{i}", 2), :key("r{i}", [0])])
  }

  for i in 0..203 { declarations.push(:reference("r{i}", [1], "r{i + 1}", [0])) }

  workload = "20 references in a chain, 2,000 views"
  views = random_runs(edit rng, 2_000, 0.5)
  answer = ask(workload, no_blowup, chain("q", 20), views, 10, Schema.new(declarations))
  check(workload, answer.rewritings.size == 10 and answer.cheapest_exact is not none)
}

// Each row can be reached by either of two keys, so the query can be split in 2^20 ways.
fn many_routes() {
  declarations = below(20).flat_map(i => {
    [Declaration.relation("r{i}", 6), :key("r{i}", [0, 1]), :key("r{i}", [2, 3])]
  })

  views = below(20).flat_map(i => [
    view("v{i}(a, b, x) :- r{i}(a, b, _, _, x, _), red(a)", 1),
    view("w{i}(a, b, y) :- r{i}(a, b, _, _, _, y)", 1),
  ])

  workload = "20 rows with two keys each"
  body = joined(below(20), i => "r{i}(a{i}, a{i + 1}, _, _, x{i}, y{i})")
  query = "q({joined(below(20), i => "x{i}, y{i}")}) :- {body}"
  answer = ask(workload, longest_wait, query, views, 10, Schema.new(declarations))
  check(workload, costs(answer) == [40])
}

const shop_rows: List<(Text, List<Text>)> = [
  ("lines", ["l", "o", "item"]),
  ("orders", ["o", "c", "day"]),
  ("customers", ["c", "name", "city"]),
]

// A run of the shop's relations, which shows some of their columns and may be for just one city.
fn shop_report(edit rng: Rng, name: Str) -> Text {
  first = rng.below(3)
  rows = shop_rows[first..=rng.between(first, 2)]
  city = if rng.chance(0.2) { "'city {rng.below(2)}'" } else { "city" }
  shown = Set.of(rows.flat_map(row => row.1)).keys().filter(_ => rng.chance(0.6))
  body = rows.map(((relation, columns)) => "{relation}({columns.join(", ")})")
  "{name}({shown.join(", ")}) :- {body.join(", ")}".replace("city", city)
}

// Declarations never lose an exact rewriting or make it dearer.
fn drawn_shop_reports() {
  var declarations: List<Declaration> = [
    :reference("lines", [1], "orders", [0]),
    :reference("orders", [1], "customers", [0]),
  ]
  for (name, _) in shop_rows { declarations.extend([:relation(name, 3), :key(name, [0])]) }

  workload = "500 shop reports with eight views each"
  shop = Schema.new(declarations)
  gained = timed(workload, no_blowup, () => {
    var rng = random.new(1), count = 0
    for _ in 0..500 {
      query = Query.parse(shop_report(edit rng, "q"))
      views = below(8).map(i => {
        definition = shop_report(edit rng, "v{i}")
        view(definition, 1 + rng.below(100))
      })

      answer = rewriter.rewrite_under(shop, query, views)
      check(workload, not answer.is_cut_short)
      if rewriter.rewrite(query, views).cheapest_exact is some(plain) {
        check(workload, answer.cheapest_exact is some(exact) and exact.cost() <= plain.cost())
      } else if answer.cheapest_exact is not none {
        count += 1
      }
    }

    count
  })

  Console.print("  {gained} are exact only with the declarations")
  check(workload, gained > 0)
}

fn main() {
  row_in_ones_and_twos(20, longest_wait)
  hidden_keys(12, 8, longest_wait)
  row_in_ones_and_twos(60, no_blowup)
  hidden_keys(16, 15, no_blowup)
  hidden_keys_with_filters()
  chain_of_references()
  many_routes()
  drawn_shop_reports()
}
