// Limits a search by counting its work, so that it stops at the same point on every run.
//
// A search can spend effort, but can't ask how much is left. So one that finishes has done just
// what it would have done with no limit.

import ./query { Pattern }

// A step is about the work of comparing two terms. This many take a few milliseconds.
const steps_per_unit = 2_000_000

// Making or copying a list, or looking up a name, takes about this many steps.
pub const allocation = 8

// The steps that it takes to make or copy these patterns.
pub fn copying(patterns: [Pattern]) -> Int {
  patterns.sum(pattern => pattern.terms.size + 2) * allocation
}

pub type Effort { steps_left: i128? }

pub data OutOfEffort {}

pub fn Effort.of_units(units: Size?) -> Effort {
  Effort { steps_left: units.map(count => i128(count) * steps_per_unit) }
}

pub fn Effort.spend(edit self, steps: Int) fails OutOfEffort {
  left = @steps_left else return
  if steps > left { fail OutOfEffort {} }
  @steps_left = left - steps
}

// Runs a search to its end, however long that takes.
pub inline fn without_limit<T>(search: fn(edit Effort) -> T fails OutOfEffort) -> T {
  var effort = Effort.of_units(none)
  search(edit effort) catch _ { panic("a search with no limit ran out of effort") }
}
