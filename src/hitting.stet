// Finds the sets of items that have one from each of some groups, cheapest first.

import ./effort { Effort }
import ./scan_sets { Candidate, ScanSets }

// This is a search for sets of scans, in which each item is a scan and each group is a pattern.
internal type HittingSets { groups: List<List<Size>>, sets: ScanSets }

// An item is a position in `costs`.
internal fn HittingSets.new(
  take groups: List<List<Size>>,
  costs: [Size],
  edit effort: Effort,
) -> HittingSets {
  var items = costs.map(cost => Candidate { cost, parts: [] })
  for index, group in groups {
    for item in group { items[item].parts.push([index]) }
  }

  HittingSets { sets: ScanSets.new(groups.size, items, edit effort), groups }
}

// Returns the next set that has no item to spare, in order.
internal fn HittingSets.next(edit self, edit effort: Effort) -> List<Size>? {
  loop {
    set = try @sets.next(edit effort)
    if @has_spare(set.scans) {
      @sets.drop(set, edit effort)
    } else if set.is_complete {
      return set.scans
    } else {
      @sets.extend(set, edit effort)
    }
  }
}

fn HittingSets.has_spare(self, items: [Size]) -> Bool {
  needed = @groups.filter_map(group => {
    [only] = items.filter(item => group.has(item)) else return none
    only
  })

  Set.of(needed).size < items.size
}
