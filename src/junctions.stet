// Works out which of a relation's keys the views could be joined on.

import bitset { BitSet }
import ./effort { Effort, allocation }
import ./rewriting { View }
import ./rules { Rules }

// A key that has no other within it, and the views' patterns that show it.
internal data ShownKey { columns: List<Size>, shown_by: BitSet }

// Whether any two views that can be joined on the other key can be joined on this one instead.
internal fn ShownKey.can_replace(self, other: ShownKey) -> Bool {
  @shown_by.has_all(other.shown_by)
}

// Each relation's keys, with the most often shown first.
internal data ShownKeys { by_relation: Map<Text, List<ShownKey>> = Map() }

internal fn ShownKeys.of(views: [Frozen<View>], rules: Rules, edit effort: Effort) -> ShownKeys {
  var by_relation = Map<Text, List<ShownKey>>(), position: Size = 0
  for relation, _ in rules.keys {
    by_relation[relation] =
      rules.smallest_keys_of(relation).map(columns => ShownKey { columns, shown_by: BitSet.new() })
  }

  for view in views {
    for pattern in view.definition.body {
      edit keys = by_relation.get(pattern.relation) else continue
      effort.spend(keys.size * (view.definition.head.size + allocation))
      for edit key in keys {
        if key.columns.all(column => view.definition.shows(pattern.terms[column])) {
          key.shown_by.add(position)
        }
      }

      position += 1
    }
  }

  for _, edit keys in by_relation { keys.sort_by(key => -key.shown_by.count()) }
  ShownKeys { by_relation }
}

internal fn ShownKeys.keys_of(self, relation: Str) -> [ShownKey] {
  @by_relation.get(relation) else []
}

// The keys that no earlier one can replace.
internal fn ShownKeys.junctions_of(self, relation: Str) -> List<ShownKey> {
  var junctions = List<ShownKey>()
  for key in @keys_of(relation) {
    if not junctions.any(earlier => earlier.can_replace(key)) { junctions.push(key) }
  }

  junctions
}

// The keys that a route through a row stops at, apart from those to skip. Views could lead from one
// junction to the next in any order, so it goes round those until each order is among its stops.
internal fn ShownKeys.stops(self, relation: Str, skips: fn([Size]) -> Bool) -> List<List<Size>> {
  var stops = @keys_of(relation).map(key => key.columns).filter(key => not skips(key))
  junctions = @junctions_of(relation).map(key => key.columns).filter(key => not skips(key))
  for _ in 1..junctions.size { stops.extend(junctions) }
  stops
}
