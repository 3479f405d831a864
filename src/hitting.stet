// Finds the sets of items that have one from each of some groups, cheapest first.

import ./covers { Covers }
import ./effort { Effort }
import ./options { Option }

// This is a search for covers, in which each group is a pattern, and an item that's been paid for
// answers the rest of its groups for nothing.
internal type HittingSets { groups: List<List<Size>>, covers: Covers, item_of: List<Size> }

// An item is a position in `costs`.
internal fn HittingSets.new(
  take groups: List<List<Size>>,
  costs: [Size],
  edit effort: Effort,
) -> HittingSets {
  var groups_of = List.filled(costs.size, List<Size>())
  for index, group in groups {
    for item in group { groups_of[item].push(index) }
  }

  var options = List<Option>(), item_of = List<Size>()
  for item, own in groups_of {
    first = options.size
    sharers = List.filled_by(own.size, i => Size(first + i))
    for group in own {
      options.push(Option { patterns: [group], cost: costs[item], sharers })
      item_of.push(item)
    }
  }

  HittingSets { covers: Covers.new(groups.size, options, edit effort, :fixed), groups, item_of }
}

// Returns the next set that has no item to spare, in order.
internal fn HittingSets.next(edit self, edit effort: Effort) -> List<Size>? {
  loop {
    cover = try @covers.next(edit effort)
    items = cover.scans.map(scan => @item_of[scan[0]]).sorted()
    if @has_spare(items) {
      @covers.drop(cover, edit effort)
    } else if @covers.is_complete(cover) {
      return items
    } else {
      @covers.extend(cover, edit effort)
    }
  }
}

fn HittingSets.has_spare(self, items: [Size]) -> Bool {
  needed = @groups.filter_map(group => {
    [only] = items.filter(item => group.has(item)) else return none
    only
  })

  Set.of(needed).size < items.size
}
