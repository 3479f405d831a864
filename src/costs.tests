// Tests that the views' costs don't change how much work a search takes, by counting its steps.

import random
import /test/support/shapes { below, chain_part }
import /tests/keyed_model
import ./effort { Effort, OutOfEffort, effort_of_steps, steps_left }
import ./exact { exact_plans_within }
import ./hitting { HittingSets }
import ./minimize { needed_patterns }
import ./partial { partial_plans }
import ./query { Query }
import ./rewriting { View }
import ./rules { Rules }
import ./scope { Scope }
import ./search { Shape, shape_of }

const plenty: i128 = 1 << 60

// The scans that both searches find, and the steps that they have left after that.
fn work(query: Query, views: [View], rules: Rules, limit: Size?) -> (List<Text>, i128) {
  minimal = Shape { head: query.head, body: needed_patterns(shape_of(query)) }
  frozen = views.map(view => Frozen.of(view))
  var effort = effort_of_steps(plenty)
  exact = exact_plans_within(minimal, frozen, limit, edit effort)
  exact_cost = exact.first().map(plan => plan.cost())
  partial =
    partial_plans(minimal, Scope { views: frozen, rules }, exact_cost, limit, edit effort).plans
  ((exact + partial).map(plan => plan.scans.map(scan => "{scan}").join(", ")), steps_left(effort))
}

test "the unit of cost changes neither what's found nor the steps that it takes" (seed: Int) {
  var rng = random.new(seed)
  limits: List<Size?> = [1, 3, none]
  factors: List<Size> = [2, 10, 1 << 50]
  for _ in 0..5 {
    (schema, query, views) = keyed_model.random_problem(edit rng)
    rules = if rng.chance(0.5) { Rules.of(schema, query.body) } else { Rules {} }
    limit = limits[rng.below(limits.size)]
    factor = factors[rng.below(factors.size)]
    dear = views.map(view => View { ..view, cost: view.cost * factor })
    expect work(query, dear, rules, limit) == work(query, views, rules, limit)
  }
}

// Whether the second search ends within ten times the steps that the first one takes.
fn is_about_as_quick(search: fn(Bool, edit Effort) fails OutOfEffort) -> Bool {
  var effort = effort_of_steps(plenty)
  search(false, edit effort) catch _ { panic("the first search never ended") }

  effort = effort_of_steps(10 * (plenty - steps_left(effort)))
  search(true, edit effort) catch _ { return false }
  true
}

const part_count = 24

// Each part of a query at 10, and each two neighbors at 15.
fn small_views() -> List<(List<Int>, Size)> {
  List.filled_by(part_count, i => ([Int(i)], Size(10)))
    + List.filled_by(part_count - 1, i => ([Int(i), i + 1], Size(15)))
}

// One or two views that have all of the parts, or most, for much less.
fn cheap_views(edit rng: random.Rng) -> List<(List<Int>, Size)> {
  List.filled_by(1 + rng.below(2), _ => {
    count = part_count - rng.below(5)
    parts = rng.sample(below(part_count), count)
    (parts.sorted(), Size(rng.below(60)))
  })
}

// These steps of a chain. It hides the variables between two of them, unless they're `shown`.
fn chain_of(name: Str, steps: [Int], shown: [Int]) -> Query {
  ends = steps.flat_map(i => [i, i + 1])
  head = Set.of(ends).keys().filter(i => shown.has(i) or ends.count(each => each == i) == 1)
  Query.parse(chain_part(name, steps, head)) catch error { panic("{error}") }
}

test "cheap views of most of a chain leave the search about as quick, whatever they hide" (
  seed: Int,
) {
  var rng = random.new(seed)
  all = below(part_count)
  chance = rng.float()
  shown = all.filter(_ => rng.chance(chance))
  query = chain_of("q", all, shown)

  var views = List<Frozen<View>>()
  for (steps, cost) in small_views() {
    views.push(Frozen.of(View { definition: chain_of("v{views.size}", steps, all), cost }))
  }

  small_count = views.size
  for (steps, cost) in cheap_views(edit rng) {
    views.push(Frozen.of(View { definition: chain_of("v{views.size}", steps, shown), cost }))
  }

  expect is_about_as_quick((has_cheap, edit effort) => {
    offered = if has_cheap { views[..] } else { views[..small_count] }
    _ = exact_plans_within(shape_of(query), offered, 10, edit effort)
  })
}

test "cheap views of most of a row's columns leave the search about as quick" (seed: Int) {
  var rng = random.new(seed)
  cheap = cheap_views(edit rng)
  expect is_about_as_quick((has_cheap, edit effort) => {
    views = if has_cheap { small_views() + cheap } else { small_views() }
    var groups = List.filled(part_count, List<Size>())
    for index, (columns, _) in views {
      for column in columns { groups[column].push(index) }
    }

    var sets = HittingSets.new(groups, views.map(view => view.1), edit effort)
    for _ in 0..10 { _ = sets.next(edit effort) }
  })
}
