// Searches for exact rewritings.
//
// A scan can only be part of one if its view maps into the query, since otherwise it would filter
// out rows. So this fills in each piece's columns in every way that does, and looks for covers.

import ./distinct { Distinct }
import ./effort { Effort, allocation, copying, without_limit }
import ./mapping { mapped }
import ./pieces { Piece, find_pieces }
import ./plan { Plan }
import ./query { Query, Term }
import ./rewriting { Scan, View }
import ./scan_sets { Candidate, ScanSets }
import ./search { Shape, find_mapping_within, find_mappings, shape_of }

// Returns the plans that have no needless scan, cheapest first. The query mustn't have a needless
// join, or some may be missed.
pub fn exact_plans(query: Shape, views: [Frozen<View>], limit: Size?) -> List<Plan> {
  claim result.all(plan => plan.reads_only(views))

  without_limit((edit effort) => exact_plans_within(query, views, limit, edit effort))
}

pub fn exact_plans_within(
  query: Shape,
  views: [Frozen<View>],
  limit: Size?,
  edit effort: Effort,
) -> List<Plan> {
  claim if succeeds { result.all(plan => plan.reads_only(views)) }

  (scans, candidates) = useful_scans(query, views, limit, edit effort)
  var sets = ScanSets.new(query.body.size, candidates, edit effort)

  var found = List<Plan>(), distinct = Distinct {}

  // Beside a scan that answers the whole query, any other is needless.
  var enough_alone = Set<Size>()
  while found.size != limit and sets.next(edit effort) is some(set) {
    plan = Plan { head: query.head, scans: set.scans.map(index => scans[index]) }
    is_wasteful = set.scans.any(index => enough_alone.has(index))
      or if set.is_complete {
        plan.needless_scan(query, edit effort) is not none
      } else {
        has_implied_scan(plan, edit effort)
      }

    if is_wasteful {
      sets.drop(set, edit effort)
    } else if set.is_complete {
      if distinct.add(plan, edit effort) { found.push(plan) }
      if set.scans is [only] { enough_alone.add(only) }
    } else {
      sets.extend(set, edit effort)
    }
  }

  found
}

// The scans that lose no rows, and for each of them, the parts of the query that it can answer.
fn useful_scans(
  query: Shape,
  views: [Frozen<View>],
  limit: Size?,
  edit effort: Effort,
) -> (List<Scan>, List<Candidate>) {
  claim if succeeds { result.0.all(scan => views.has(scan.view)) }

  // Where in its view a piece lies makes no difference to a scan that loses no rows.
  found = find_pieces(query, views, edit effort, allows_equalities: false)
  pieces = Set.of(found.map(piece => Piece { ..piece, hidden: [], slots: [] })).keys()

  var best_by_view = Map<Size, List<List<Term>>>()
  if limit is some(most) {
    for view, own in pieces.group_by(piece => piece.view) {
      best_by_view[view] =
        best_fillings(own, views[view].definition, query, most, edit effort) else continue
    }
  }

  var parts_by_scan = Map<(Size, List<Term>), Set<List<Size>>>()
  for piece in pieces {
    fillings = best_by_view.get(piece.view)
      else lossless_fillings(piece.columns, views[piece.view].definition, query, none, edit effort)
    for terms in fillings {
      effort.spend((terms.size + 4) * 2 * allocation)
      parts_by_scan.get_or_insert((piece.view, terms), Set()).add(piece.patterns)
    }
  }

  var scans = List<Scan>(), candidates = List<Candidate>()
  for (view, terms), parts in parts_by_scan {
    scans.push(Scan { view: views[view], terms })
    candidates.push(Candidate { cost: views[view].cost, parts: parts.keys() })
  }

  (scans, candidates)
}

// A view that joins a relation to itself n times can have n^n fillings. The best ones answer every
// part of the query that the view can. Each of those does all that any other filling would, for the
// same cost, so if there are enough to reach the limit, the others needn't be made.
//
// This is only a shortcut. It returns none if it has tried as many steps as there are pieces
// without finding another.
fn best_fillings(
  pieces: [Piece],
  view: Query,
  query: Shape,
  limit: Size,
  edit effort: Effort,
) -> List<List<Term>>? {
  by_part = pieces.group_by(piece => piece.patterns).values()
  if by_part.size == pieces.size { return none }  // No part can be matched in two ways.

  var found = Set<List<Term>>(), idle_steps = 0
  var pending: List<(Size, List<Term?>)> = [(0, List.filled(view.head.size, none))]
  while found.size < limit {
    if idle_steps > pieces.size { return none }
    idle_steps += 1

    (part, columns) = try pending.pop()
    if part == by_part.size {
      for terms in lossless_fillings(columns, view, query, limit, edit effort) {
        if found.add(terms) { idle_steps = 0 }
      }
    } else if not lossless_fillings(columns, view, query, 1, edit effort).is_empty() {
      effort.spend(by_part[part].size * (columns.size + 1) * allocation)
      for piece in reverse by_part[part] {
        if merged(copy columns, piece.columns) is some(more) { pending.push((part + 1, more)) }
      }
    }
  }

  found.keys()
}

// The columns of a scan that serves both, unless they want different terms in one.
fn merged(take columns: List<Term?>, other: [Term?]) -> List<Term?>? {
  for i, term in other {
    if term is none { continue }
    if columns[i] is not none and columns[i] != term { return none }
    columns[i] = term
  }

  columns
}

// Each way to give the rest of the view's columns terms that maps the view into the query.
fn lossless_fillings(
  columns: [Term?],
  view: Query,
  query: Shape,
  limit: Size?,
  edit effort: Effort,
) -> List<List<Term>> {
  var from = List<Term>(), to = List<Term>()
  for i, column in columns {
    some(term) = column else continue
    from.push(view.head[i])
    to.push(term)
  }

  find_mappings(
    Shape { head: from, body: view.body },
    Shape { head: to, body: query.body },
    view.head,
    limit,
    edit effort,
  ).map(mapping => mapped(mapping, view.head))
}

// Whether the other scans already imply one of them, so that it'll be needless whatever is added.
fn has_implied_scan(plan: Plan, edit effort: Effort) -> Bool {
  unfolding = plan.unfold()
  for position, scan in plan.scans {
    effort.spend(copying(unfolding.body))
    rest = Shape { head: scan.terms, body: unfolding.body_without(position) }
    if find_mapping_within(shape_of(scan.view.definition), rest, edit effort) is not none {
      return true
    }
  }

  false
}
