// Finds the joins that a query can do without.

import ./query { Pattern }
import ./search { Shape, find_mapping }

// A pattern is needless if the query maps into the rest. One pass is enough, since a pattern that's
// needed is still needed once others have gone. It runs backward, so that of two patterns that do
// the same job, the first is kept.
pub fn needed_patterns(query: Shape) -> List<Pattern> {
  var kept = copy query.body
  for index in reverse 0..kept.size {
    rest = kept[..index] + kept[index + 1..]
    is_needless =
      find_mapping(Shape { ..query, body: kept }, Shape { ..query, body: rest }) is not none
    if is_needless { kept = rest }
  }

  kept
}
