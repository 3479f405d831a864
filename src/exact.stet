// Searches for exact rewritings.
//
// A scan can only be part of one if its view maps into the query, since otherwise it would filter
// out rows. So this fills in each piece's columns in every way that does, and looks for covers.

import ./covers { Cover, Covers, Option }
import ./mapping { mapped }
import ./pieces { Piece, find_pieces }
import ./plan { Plan }
import ./query { Query, Term }
import ./rewriting { Scan, View }
import ./search { Shape, find_mapping, find_mappings, shape_of }

// Returns the plans that have no needless scan, cheapest first. The query mustn't have a needless
// join, or some may be missed.
pub fn exact_plans(query: Shape, views: [Frozen<View>], limit: Size?) -> List<Plan> {
  claim result.all(plan => plan.reads_only(views))

  Candidates { scans, options, scan_of } = Candidates.of(query, views)
  var covers = Covers.new(query.body.size, options)
  var found = List<Plan>(), seen = Set<(List<Size>, List<Size>)>()
  while found.size != limit and covers.next() is some(cover) {
    // Where two scans can answer the same pattern, it makes no difference which of them does.
    used = cover.paid.map(option => scan_of[option]).sorted()
    if not seen.add((copy used, cover.covered.list())) { continue }

    plan = Plan { head: query.head, scans: used.map(index => scans[index]) }
    if covers.is_complete(cover) {
      if not has_needless_scan(plan, query) { found.push(plan) }
    } else if not has_implied_scan(plan) {
      covers.extend(cover)
    }
  }

  found
}

// The scans that lose no rows, and the parts of the query that each can answer.
type Candidates { scans: List<Scan> = [], options: List<Option> = [], scan_of: List<Size> = [] }

fn Candidates.of(query: Shape, views: [Frozen<View>]) -> Candidates {
  claim result.scans.all(scan => views.has(scan.view))

  var parts_by_scan = Map<(Size, List<Term>), Set<List<Size>>>()
  for piece in find_pieces(query, views, allows_equalities: false) {
    for terms in lossless_fillings(piece, views[piece.view].definition, query) {
      parts_by_scan.get_or_insert((piece.view, terms), Set()).add(piece.patterns)
    }
  }

  var candidates = Candidates {}
  for (view, terms), parts in parts_by_scan {
    first = candidates.options.size
    sharers = List.filled_by(parts.size, i => Size(first + i))
    for patterns in parts {
      candidates.options.push(Option { patterns, cost: views[view].cost, sharers })
      candidates.scan_of.push(candidates.scans.size)
    }

    candidates.scans.push(Scan { view: views[view], terms })
  }

  candidates
}

// Each way to give all of the view's columns terms, agreeing with the piece, that maps the view
// into the query.
fn lossless_fillings(piece: Piece, view: Query, query: Shape) -> List<List<Term>> {
  var from = List<Term>(), to = List<Term>()
  for i, column in piece.columns {
    some(term) = column else continue
    from.push(view.head[i])
    to.push(term)
  }

  find_mappings(
    Shape { head: from, body: view.body },
    Shape { head: to, body: query.body },
    view.head,
  ).map(mapping => mapped(mapping, view.head))
}

// Whether the other scans answer the query without one of them.
fn has_needless_scan(plan: Plan, query: Shape) -> Bool {
  unfolding = plan.unfold()
  for position in 0..plan.scans.size {
    rest = Shape { head: plan.head, body: unfolding.body_without(position) }
    if find_mapping(query, rest) is not none { return true }
  }

  false
}

// Whether the other scans already imply one of them, so that it'll be needless whatever is added.
fn has_implied_scan(plan: Plan) -> Bool {
  unfolding = plan.unfold()
  for position, scan in plan.scans {
    rest = Shape { head: scan.terms, body: unfolding.body_without(position) }
    if find_mapping(shape_of(scan.view.definition), rest) is not none { return true }
  }

  false
}
