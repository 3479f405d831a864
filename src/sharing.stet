// Tells when two scans of a view can't be merged into one without losing rows.
//
// A merged scan has to map into the patterns that it replaces. That mapping may move any term that
// isn't *fixed*, so only the fixed ones can tell two scans apart.

import ./effort { Effort }
import ./query { Pattern, Term }
import ./rewriting { Scan }
import ./search { Shape, possible_terms }

// What else a scan could hold, if it keeps its own fixed terms.
internal type Room { fixed: read Set<Term>, possible: Map<Text, Set<Term>> }

// The scan's own patterns have to be among those of `body`.
internal fn Room.of(scan: Scan, fixed: Set<Term>, body: [Pattern], edit effort: Effort) -> Room {
  view = scan.view.definition
  var from = List<Term>(), to = List<Term>()
  for i, term in scan.terms {
    if not fixed.has(term) { continue }
    from.push(view.head[i])
    to.push(term)
  }

  possible = possible_terms(
    Shape { head: from, body: view.body },
    Shape { head: to, body },
    edit effort,
  ) else panic("a scan doesn't map into its own patterns")
  Room { fixed, possible }
}

// If this is false, another scan of the same view can't be merged with this one.
internal fn Room.may_take(self, other: Scan) -> Bool {
  for i, column in other.view.definition.head {
    term = other.terms[i]
    if column is :variable(name) and @fixed.has(term) and not @possible[name].has(term) {
      return false
    }
  }

  true
}

// Some of the scans, no two of which can be merged.
internal fn scans_apart(
  scans: [Scan],
  fixed: Set<Term>,
  body: [Pattern],
  edit effort: Effort,
) -> List<Scan> {
  var apart = List<Scan>()
  for _, group in scans.group_by(scan => scan.view.definition.name) {
    var others = copy group
    while others.pop() is some(scan) {
      if not others.is_empty() {
        room = Room.of(scan, fixed, body, edit effort)
        others.retain(other => not room.may_take(other))
      }

      apart.push(scan)
    }
  }

  apart
}

// The variables that every mapping of the query into these patterns leaves as they are.
internal fn fixed_variables(query: Shape, body: [Pattern], edit effort: Effort) -> Set<Term> {
  // There may be no mapping, if the views have every pattern but hide the joins between them.
  possible = possible_terms(query, Shape { ..query, body }, edit effort) else return Set()

  var fixed = Set<Term>()
  for name, terms in possible {
    if terms.size == 1 and terms.has(:variable(name)) { fixed.add(:variable(name)) }
  }

  fixed
}
