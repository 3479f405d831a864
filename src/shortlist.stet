// Keeps the partial plans that have been found so far, and says which others are worth finding.

part of partial

// A plan that's been shortened, with what's needed to compare it with others.
type Found { plan: Plan, cost: i128, unfolding: Unfolding }

// The plans are in order of cost, and none outdoes another. There may be more than the limit, since
// a later plan can replace several.
type Shortlist { exact_cost: i128?, limit: Size?, found: List<Found> = [] }

spec fn Shortlist.reads_only(self, views: [Frozen<View>]) -> Bool {
  every each in @found { each.plan.reads_only(views) }
}

fn Shortlist.plans(self) -> List<Plan> { @found.map(each => each.plan) }

fn Shortlist.is_full(self) -> Bool { @limit is some(most) and @found.size >= most }

// The plans that are within the limit.
fn Shortlist.best(self) -> [Found] { @found.first_items(@limit else @found.size) }

// Only a plan that costs less than this could still be listed. One that ties with the last of a
// full list could, since it may replace that one.
fn Shortlist.ceiling(self) -> i128? {
  if not @is_full() { return @exact_cost }
  if @best().last() is some(dearest) { dearest.cost + 1 } else { 0 }
}

// Whether some plan here gives all of these rows, for no more than this cost.
fn Shortlist.outdoes(self, unfolding: Unfolding, cost: i128, edit effort: Effort) -> Bool {
  @found.any(each => outdoes(each.unfolding, each.cost, unfolding, cost, edit effort))
}

// A list that's full by this cost only has room for a plan that could replace one.
fn Shortlist.has_room_for(self, unfolding: Unfolding, cost: i128, edit effort: Effort) -> Bool {
  best = @best()
  not @is_full()
    or best.any(each => each.cost > cost)
    or best.any(each => outdoes(unfolding, cost, each.unfolding, each.cost, edit effort))
}

// Returns whether the plan was added. If so, those that it outdoes are dropped.
fn Shortlist.add(edit self, take new: Found, edit effort: Effort) -> Bool {
  if not is_cheaper(new.cost, @exact_cost) or @outdoes(new.unfolding, new.cost, edit effort) {
    return false
  }

  @found.retain(
    each => not outdoes(new.unfolding, new.cost, each.unfolding, each.cost, edit effort)
  )
  @found.insert(@found.partition_point(each => each.cost <= new.cost), new)
  true
}

fn is_cheaper(cost: i128, exact_cost: i128?) -> Bool {
  if exact_cost is some(exact) { cost < exact } else { true }
}

// Whether the first gives all the rows that the other does, and costs no more.
fn outdoes(
  first: Unfolding,
  cost: i128,
  other: Unfolding,
  other_cost: i128,
  edit effort: Effort,
) -> Bool {
  cost <= other_cost
    and find_mapping_within(first.shape(), other.implied(), edit effort) is not none
}
