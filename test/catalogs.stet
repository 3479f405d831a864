// Changes the catalog of views in ways that shouldn't slow a call, and checks what's found.

import rewriter { Query, Schema, View }
import tasks

const limits = tasks.Limits { cpu: :total(5s), memory: 1 << 30 }

data WrongAnswer { workload: Text }

// The whole list has to be exact ones at these costs.
fn check(workload: Str, schema: Schema, query: Query, views: [View], costs: [i128]) {
  Console.print("{workload}:")
  start = Clock.monotonic()
  is_right = tasks.isolated(limits: limits, () => {
    answer = rewriter.rewrite_under(schema, query, views, limit: costs.size)
    answer.rewritings.map(each => each.cost()) == costs
      and answer.rewritings.all(each => each.is_exact)
      and not answer.is_cut_short
  })

  Console.print("  {costs} in {Clock.monotonic() - start}")
  if not is_right { fail WrongAnswer { workload } }
}

fn joined(count: Size, part: fn(Int) -> Text) -> Text {
  List.filled_by(count, i => part(i)).join(", ")
}

fn view(text: Str, cost: Size = 1) -> View { View { definition: Query.parse(text), cost } }

fn attributes(count: Size) -> Query {
  Query.parse("q(s, {joined(count, i => "v{i}")}) :- {joined(count, i => "attr(s, {i}, v{i})")}")
}

const three = "three(s, p, a, q, b, r, c) :- attr(s, p, a), attr(s, q, b), attr(s, r, c)"
const ids = "ids(c) :- customers(c, _)"

fn arms(count: Size) -> Query {
  Query.parse("q(x, {joined(count, i => "y{i}")}) :- {joined(count, i => "r{i}(x, y{i})")}")
}

fn each_two_arms(count: Size, cost: Size) -> List<View> {
  List
    .filled_by(count, j => {
      List.filled_by(j, i => view("v{i}_{j}(x, a, b) :- r{i}(x, a), r{j}(x, b)", cost))
    })
    .flat_map(views => views)
}

fn other_units() {
  plain = Schema.new([])
  check("20 attributes in threes at 10", plain, attributes(20), [view(three, 10)], [70])
  check("the same beside a view at 7", plain, attributes(20), [view(three, 10), view(ids, 7)], [70])
  check("22 attributes in threes at 1,000", plain, attributes(22), [view(three, 1_000)], [8_000])
  check("29 arms in twos at 100", plain, arms(29), each_two_arms(29, 100), [1_500])

  source = [view(three, 10), view("source(s, p, v) :- attr(s, p, v)", 1_001)]
  check("20 attributes in threes at 10, or singly at 1,001", plain, attributes(20), source, [70])
}

fn main() { other_units() }
