import random
import /tests/model
import ./minimize { needed_patterns }
import ./partial { PartialPlans, partial_plans }
import ./query { Query }
import ./rewriting { View }
import ./scope { Scope }
import ./search { Shape, shape_of }

test "effort runs out just when more is spent than there is" {
  var effort = effort_of_steps(5)
  effort.spend(2)
  effort.spend(3)
  effort.spend(0)
  expect effort.spend(1) fails OutOfEffort {}
}

// Returns what's found with this many steps, and how many of them were spent.
fn search(query: Query, views: [View], limit: Size?, steps: i128) -> (PartialPlans, i128) {
  minimal = Shape { head: query.head, body: needed_patterns(shape_of(query)) }
  var effort = effort_of_steps(steps)
  found = partial_plans(minimal, Scope.plain(views), none, limit, edit effort)
  (found, steps - steps_left(effort))
}

test "a search that stops at any step says so, and its plans are right and in order" (seed: Int) {
  var rng = random.new(seed)
  limits: List<Size?> = [1, 3, none]
  for _ in 0..5 {
    (query, views) = model.random_problem(edit rng)
    limit = limits[rng.below(limits.size)]
    (whole, needed) = search(query, views, limit, 1 << 60)
    expect not whole.is_cut_short and search(query, views, limit, needed).0 == whole

    for tenths in 1..=10 {
      (found, _) = search(query, views, limit, needed * tenths / 10 - 1)
      expect found.is_cut_short

      // Certifying a plan that could give a wrong row is a panic.
      expect found.plans.map(plan => plan.certify(query, is_exact: false).cost()).is_sorted()
    }
  }
}
