// Changes the catalog of views in ways that shouldn't slow a call, and checks what's found.

import rewriter { Query, Schema, View }
import tasks

const limits = tasks.Limits { cpu: :total(5s), memory: 1 << 30 }

data WrongAnswer { workload: Text }

// The whole list has to be exact ones at these costs.
fn check(workload: Str, schema: Schema, query: Query, views: [View], costs: [i128]) {
  Console.print("{workload}:")
  start = Clock.monotonic()
  is_right = tasks.isolated(limits: limits, () => {
    answer = rewriter.rewrite_under(schema, query, views, limit: costs.size)
    answer.rewritings.map(each => each.cost()) == costs
      and answer.rewritings.all(each => each.is_exact)
      and not answer.is_cut_short
  })

  Console.print("  {costs} in {Clock.monotonic() - start}")
  if not is_right { fail WrongAnswer { workload } }
}

fn joined(count: Size, part: fn(Int) -> Text) -> Text {
  List.filled_by(count, i => part(i)).join(", ")
}

fn view(text: Str, cost: Size = 1) -> View { View { definition: Query.parse(text), cost } }

fn attributes(count: Size) -> Query {
  Query.parse("q(s, {joined(count, i => "v{i}")}) :- {joined(count, i => "attr(s, {i}, v{i})")}")
}

const three = "three(s, p, a, q, b, r, c) :- attr(s, p, a), attr(s, q, b), attr(s, r, c)"
const ids = "ids(c) :- customers(c, _)"

fn arms(count: Size) -> Query {
  Query.parse("q(x, {joined(count, i => "y{i}")}) :- {joined(count, i => "r{i}(x, y{i})")}")
}

fn each_two_arms(count: Size, cost: Size) -> List<View> {
  List
    .filled_by(count, j => {
      List.filled_by(j, i => view("v{i}_{j}(x, a, b) :- r{i}(x, a), r{j}(x, b)", cost))
    })
    .flat_map(views => views)
}

fn other_units() {
  plain = Schema.new([])
  check("20 attributes in threes at 10", plain, attributes(20), [view(three, 10)], [70])
  check("the same beside a view at 7", plain, attributes(20), [view(three, 10), view(ids, 7)], [70])
  check("22 attributes in threes at 1,000", plain, attributes(22), [view(three, 1_000)], [8_000])
  check("29 arms in twos at 100", plain, arms(29), each_two_arms(29, 100), [1_500])

  source = [view(three, 10), view("source(s, p, v) :- attr(s, p, v)", 1_001)]
  check("20 attributes in threes at 10, or singly at 1,001", plain, attributes(20), source, [70])
}

// A view of each part at 10, and of each two neighbors at 15.
fn ones_and_twos(count: Size, definition: fn(Str, Size, Size) -> Text) -> List<View> {
  List.filled_by(count, i => view(definition("one{i}", i, 1), 10))
    + List.filled_by(count - 1, i => view(definition("two{i}", i, 2), 15))
}

fn columns(name: Str, width: Size, first: Size, count: Size) -> Text {
  "{name}(id, {joined(count, i => "a{first + i}")}) :- people(id, {joined(width, i => "a{i}")})"
}

fn row_beside_a_cheap_view(width: Size, shown: Size, costs: [i128]) {
  schema = Schema.new([:relation("people", width + 1), :key("people", [0])])
  query = Query.parse(columns("q", width, 0, width))
  small = ones_and_twos(width, (name, first, count) => columns(name, width, first, count))
  cheap = view(columns("cheap", width, 0, shown), 5)
  check("{width} columns beside a view of {shown}", schema, query, small + [cheap], costs)
}

fn steps(name: Str, first: Size, count: Size) -> Text {
  body = joined(count, i => "r{first + i}(x{first + i}, x{first + i + 1})")
  "{name}({joined(count + 1, i => "x{first + i}")}) :- {body}"
}

fn cheap_views() {
  row_beside_a_cheap_view(30, 30, [5, 225])
  row_beside_a_cheap_view(30, 30, [5, 225, 230, 230, 230, 230, 230, 230, 230, 230])
  row_beside_a_cheap_view(30, 28, [20, 25, 30, 225, 230, 230, 230, 230, 230, 230])
  row_beside_a_cheap_view(60, 60, [5, 450, 455, 455, 455, 455, 455, 455, 455, 455])

  plain = Schema.new([])
  chain = Query.parse(steps("q", 0, 30))
  views = ones_and_twos(30, steps) + [view(steps("cheap", 0, 30), 5)]
  costs: List<i128> = [5, 225, 230, 230, 230, 230, 230, 230, 230, 230]
  check("a chain of 30 beside a view of it", plain, chain, views, costs)

  kept = [view(three, 10), View { definition: attributes(20), cost: 7 }]
  check("20 attributes in threes beside a view of them", plain, attributes(20), kept, [7, 70])
}

fn star(name: Str, count: Size) -> Text {
  "{name}(s, {joined(count, i => "p{i}, v{i}")}) :- {joined(count, i => "attr(s, p{i}, v{i})")}"
}

fn unrelated_views() {
  keyed = Schema.new([:relation("customers", 2), :key("customers", [0])])
  for count in [8, 20] {
    views = [view(star("v", count)), view(ids)]
    check("a star of {count} beside customers", keyed, Query.parse(star("q", count)), views, [1])
  }

  check("20 attributes beside customers", keyed, attributes(20), [view(three), view(ids)], [7])

  // Every attribute is a customer's, and the other views hide keyed columns or need a reference.
  shop = Schema.new(
    keyed.declarations + [
      :relation("attr", 3),
      :relation("orders", 2),
      :reference("attr", [0], "customers", [0]),
      :reference("orders", [1], "customers", [0]),
    ]
  )

  catalog = [
    view(star("v", 8)),
    view(ids),
    view("sales(o) :- orders(o, c), customers(c, _)"),
    view("local(s, p) :- attr(s, p, _), orders(_, s), customers(s, _)"),
  ]
  check("a star of 8 in a shop", shop, Query.parse(star("q", 8)), catalog, [1])
}

fn main() {
  other_units()
  cheap_views()
  unrelated_views()
}
