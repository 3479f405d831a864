import random
import /tests/keyed_model
import /tests/model
import ./exact { exact_plans_within }
import ./minimize { needed_patterns }
import ./partial { PartialPlans, partial_plans }
import ./query { Query }
import ./rewriting { View }
import ./rules { Rules }
import ./search { Shape, shape_of }

test "effort runs out just when more is spent than there is" {
  var effort = Effort { steps_left: 5 }
  effort.spend(2)
  effort.spend(3)
  effort.spend(0)
  expect effort.spend(1) fails OutOfEffort {}
}

// Returns what's found with this many steps, and how many of them were spent.
fn search(query: Query, views: [View], limit: Size?, steps: i128) -> (PartialPlans, i128) {
  minimal = Shape { head: query.head, body: needed_patterns(shape_of(query)) }
  var effort = Effort { steps_left: steps }
  found = partial_plans(minimal, views.map(view => Frozen.of(view)), none, limit, edit effort)
  (found, steps - (effort.steps_left else panic("the limit was lost")))
}

test "a search that stops at any step says so, and its plans are right and in order" (seed: Int) {
  var rng = random.new(seed)
  limits: List<Size?> = [1, 3, none]
  for _ in 0..5 {
    (query, views) = model.random_problem(edit rng)
    limit = limits[rng.below(limits.size)]
    (whole, needed) = search(query, views, limit, 1 << 60)
    expect not whole.is_cut_short and search(query, views, limit, needed).0 == whole

    for tenths in 1..=10 {
      (found, _) = search(query, views, limit, needed * tenths / 10 - 1)
      expect found.is_cut_short

      // Certifying a plan that could give a wrong row is a panic.
      expect found.plans.map(plan => plan.certify(query, is_exact: false).cost()).is_sorted()
    }
  }
}

// The scans that both searches find, and the steps that they have left after that.
fn work(query: Query, views: [View], rules: Rules, limit: Size?) -> (List<Text>, i128?) {
  minimal = Shape { head: query.head, body: needed_patterns(shape_of(query)) }
  frozen = views.map(view => Frozen.of(view))
  var effort = Effort { steps_left: 1 << 60 }
  exact = exact_plans_within(minimal, frozen, limit, edit effort)
  exact_cost = exact.first().map(plan => plan.scans.sum(scan => i128(scan.view.cost)))
  partial = partial_plans(minimal, frozen, exact_cost, limit, edit effort, rules).plans
  ((exact + partial).map(plan => plan.scans.map(scan => "{scan}").join(", ")), effort.steps_left)
}

test "the unit of cost changes neither what's found nor the steps that it takes" (seed: Int) {
  var rng = random.new(seed)
  limits: List<Size?> = [1, 3, none]
  factors: List<Size> = [2, 10, 1 << 50]
  for _ in 0..5 {
    (schema, query, views) = keyed_model.random_problem(edit rng)
    rules = if rng.chance(0.5) { Rules.of(schema, query.body) } else { Rules {} }
    limit = limits[rng.below(limits.size)]
    factor = factors[rng.below(factors.size)]
    dear = views.map(view => View { ..view, cost: view.cost * factor })
    expect work(query, dear, rules, limit) == work(query, views, rules, limit)
  }
}
