// Changes the catalog of views in ways that shouldn't slow a call, and checks what's found.

import rewriter { Schema, View }
import ./support/harness { are_all_exact, ask, check, confined }
import ./support/shapes {
  arms, below, chain_part, joined, keyed_row, ones_and_twos, star, view, wide_row,
}

// The whole list has to be exact ones at these costs.
fn expect_exact(workload: Str, schema: Schema, query: Str, views: [View], costs: [i128]) {
  check(workload, are_all_exact(ask(workload, confined, query, views, costs.size, schema), costs))
}

// A star whose attributes are given by number.
fn attributes(count: Size) -> Text {
  all = below(count)
  "q(s, {joined(all, i => "v{i}")}) :- {joined(all, i => "attr(s, {i}, v{i})")}"
}

const three = "three(s, p, a, q, b, r, c) :- attr(s, p, a), attr(s, q, b), attr(s, r, c)"
const ids = "ids(c) :- customers(c, _)"

fn each_two_arms(count: Size, cost: Size) -> List<View> {
  below(count).flat_map(j => {
    below(j).map(i => view("v{i}_{j}(x, a, b) :- r{i}(x, a), r{j}(x, b)", cost))
  })
}

fn other_units() {
  plain = Schema.new([])
  expect_exact("20 attributes in threes at 10", plain, attributes(20), [view(three, 10)], [70])
  expect_exact(
    "the same beside a view at 7",
    plain,
    attributes(20),
    [view(three, 10), view(ids, 7)],
    [70],
  )
  expect_exact(
    "22 attributes in threes at 1,000",
    plain,
    attributes(22),
    [view(three, 1_000)],
    [8_000],
  )
  expect_exact("29 arms in twos at 100", plain, arms("q", 29), each_two_arms(29, 100), [1_500])

  source = [view(three, 10), view("source(s, p, v) :- attr(s, p, v)", 1_001)]
  expect_exact("20 attributes in threes at 10, or singly at 1,001", plain, attributes(20), source, [
    70,
  ])
}

fn row_beside_a_cheap_view(width: Size, shown: Size, costs: [i128]) {
  small = ones_and_twos(width, (name, columns) => wide_row(name, width, columns))
  views = small + [view(wide_row("cheap", width, below(shown)), 5)]
  query = wide_row("q", width, below(width))
  expect_exact("{width} columns beside a view of {shown}", keyed_row(width), query, views, costs)
}

// A run of a chain that hides nothing.
fn whole_run(name: Str, steps: [Int]) -> Text {
  chain_part(name, steps, [steps[0]] + steps.map(i => i + 1))
}

fn cheap_views() {
  row_beside_a_cheap_view(30, 30, [5, 225])
  row_beside_a_cheap_view(30, 30, [5, 225, 230, 230, 230, 230, 230, 230, 230, 230])
  row_beside_a_cheap_view(30, 28, [20, 25, 30, 225, 230, 230, 230, 230, 230, 230])
  row_beside_a_cheap_view(60, 60, [5, 450, 455, 455, 455, 455, 455, 455, 455, 455])

  plain = Schema.new([])
  chain = whole_run("q", below(30))
  views = ones_and_twos(30, whole_run) + [view(whole_run("cheap", below(30)), 5)]
  costs: List<i128> = [5, 225, 230, 230, 230, 230, 230, 230, 230, 230]
  expect_exact("a chain of 30 beside a view of it", plain, chain, views, costs)

  kept = [view(three, 10), view(attributes(20), 7)]
  expect_exact("20 attributes in threes beside a view of them", plain, attributes(20), kept, [
    7, 70,
  ])
}

fn unrelated_views() {
  keyed = Schema.new([:relation("customers", 2), :key("customers", [0])])
  for count in [8, 20] {
    views = [view(star("v", count)), view(ids)]
    expect_exact("a star of {count} beside customers", keyed, star("q", count), views, [1])
  }

  expect_exact(
    "20 attributes beside customers",
    keyed,
    attributes(20),
    [view(three), view(ids)],
    [7],
  )

  // Every attribute is a customer's, and the other views hide keyed columns or need a reference.
  shop = Schema.new(
    keyed.declarations + [
      :relation("attr", 3),
      :relation("orders", 2),
      :reference("attr", [0], "customers", [0]),
      :reference("orders", [1], "customers", [0]),
    ]
  )

  catalog = [
    view(star("v", 8)),
    view(ids),
    view("sales(o) :- orders(o, c), customers(c, _)"),
    view("local(s, p) :- attr(s, p, _), orders(_, s), customers(s, _)"),
  ]
  expect_exact("a star of 8 in a shop", shop, star("q", 8), catalog, [1])
}

fn main() {
  other_units()
  cheap_views()
  unrelated_views()
}
