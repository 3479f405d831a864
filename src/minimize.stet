// Finds the joins that a query can do without.

import ./effort { Effort, copying, without_limit }
import ./mapping { mapped }
import ./query { Pattern }
import ./search { Shape, find_mapping_within }

pub fn needed_patterns(query: Shape) -> List<Pattern> {
  without_limit((edit effort) => needed_patterns_within(query, edit effort))
}

// A pattern is needless if the query maps into the rest, and then so is every other pattern that
// the mapping doesn't land on. One pass is enough, since a pattern that's needed is still needed
// once others have gone. It runs backward, so that of two that do the same job, the first is kept.
pub fn needed_patterns_within(query: Shape, edit effort: Effort) -> List<Pattern> {
  var kept = Set.of(query.body).keys()
  for pattern in reverse query.body {
    if not kept.has(pattern) { continue }

    effort.spend(copying(kept))
    rest = kept.filter(other => other != pattern)
    mapping = find_mapping_within(
      Shape { ..query, body: kept },
      Shape { ..query, body: rest },
      edit effort,
    ) else continue
    image = Set.of(kept.map(each => Pattern { ..each, terms: mapped(mapping, each.terms) }))
    kept.retain(each => image.has(each))
  }

  kept
}
