// Tells exact plans apart, other than by their order and the numbers of their made-up variables.
//
// A view can map into a query in ways that differ only in a wildcard, or in which of two references
// implied a row. Those are different scans to a search, but the same to the caller.

import ./effort { Effort, copying }
import ./plan { Plan }
import ./query { Pattern, Term, is_made_up, pattern_text }
import ./search { Shape, find_mapping_within }

// The scans of each plan so far, as patterns, by their outline.
internal data Distinct { seen: Map<List<Text>, List<List<Pattern>>> = Map() }

// Returns whether the plan is new. The plans have to share a head, and have no needless scan.
internal fn Distinct.add(edit self, plan: Plan, edit effort: Effort) -> Bool {
  body = plan.scans.map(scan => Pattern { relation: scan.view.definition.name, terms: scan.terms })
  terms = Set.of(body.flat_map(pattern => pattern.terms))
  made_up = terms.filter(term => is_made_up(term) and not plan.head.has(term))
  if made_up.is_empty() { return true }

  // No scan is needless, so a mapping lands on them all. With as many variables, it only renames.
  effort.spend(4 * copying(body))
  named = terms.difference(made_up).keys()
  edit alike = @seen.get_or_insert(outline(body, made_up), [])
  is_new = alike.all(other => {
    find_mapping_within(
      Shape { head: named, body },
      Shape { head: named, body: other },
      edit effort,
    ) is none
  })

  if is_new { alike.push(body) }
  is_new
}

// Each scan with its made-up variables left blank, and the places that each of those is in. Plans
// that are the same have the same outline, and others seldom do.
fn outline(body: [Pattern], made_up: Set<Term>) -> List<Text> {
  var scans = List<Text>(), places = Map<Term, List<Text>>()
  for pattern in body {
    blanked = pattern.terms.map(term => if made_up.has(term) { Term.variable("_") } else { term })
    scan = pattern_text(pattern.relation, blanked)
    for column, term in pattern.terms {
      if made_up.has(term) { places.get_or_insert(term, []).push("{column} of {scan}") }
    }

    scans.push(scan)
  }

  (scans + places.map((_, own) => own.sorted().join(", "))).sorted()
}
