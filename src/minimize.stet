// Finds the joins that a query can do without.

import ./chase { chase }
import ./effort { Effort, copying, without_limit }
import ./mapping { mapped }
import ./query { Pattern, Term }
import ./rules { Rules }
import ./search { Shape, find_mapping, find_mapping_within }

pub fn needed_patterns(query: Shape) -> List<Pattern> {
  without_limit((edit effort) => needed_patterns_within(query, edit effort))
}

// A pattern is needless if the query maps into the rest, and then so is every other pattern that
// the mapping doesn't land on. One pass is enough, since a pattern that's needed is still needed
// once others have gone. It runs backward, so that of two that do the same job, the first is kept.
pub fn needed_patterns_within(query: Shape, edit effort: Effort) -> List<Pattern> {
  var kept = Set.of(query.body).keys()
  for pattern in reverse query.body {
    if not kept.has(pattern) { continue }

    effort.spend(copying(kept))
    rest = kept.filter(other => other != pattern)
    mapping = find_mapping_within(
      Shape { ..query, body: kept },
      Shape { ..query, body: rest },
      edit effort,
    ) else continue
    image = Set.of(kept.map(each => Pattern { ..each, terms: mapped(mapping, each.terms) }))
    kept.retain(each => image.has(each))
  }

  kept
}

// A query in which the terms that the keys make equal are one, and that has no pattern that the
// rest imply. Unlike a Shape, it owns its head and body.
pub data Minimal { head: List<Term>, body: List<Pattern> }

pub fn Minimal.shape(self) -> Shape { Shape { head: @head, body: @body } }

// The query mustn't be always empty.
pub fn minimal_under(query: Shape, rules: Rules) -> Minimal {
  if rules.is_empty() {
    return Minimal { head: query.head, body: needed_patterns(query) }
  }

  whole = chase(query, rules) else panic("a query that's always empty wasn't refused")
  merged = query.body.map(pattern => whole.unifier.resolve_pattern(pattern))
  needed = needed_patterns(Shape { head: whole.head, body: merged })

  var kept = copy needed
  for pattern in reverse needed {
    rest = kept.filter(other => other != pattern)
    implied = chase(Shape { head: whole.head, body: rest }, rules)
      else panic("part of a query is always empty")
    if find_mapping(Shape { head: whole.head, body: kept }, implied.shape()) is not none {
      kept = rest
    }
  }

  Minimal { head: whole.head, body: kept }
}
