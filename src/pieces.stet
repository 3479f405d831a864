// Finds the parts of a query that each view can answer, as the MiniCon algorithm does.
//
// If one of the query's variables falls on a column that the view hides, nothing outside the view
// can be joined with it. So the same scan has to answer every pattern that has that variable, and
// those patterns make up one piece. Any rewriting splits the query into such pieces.

import bitset { BitSet }
import ./effort { Effort, allocation }
import ./query { Pattern, Query, Term, variables_of }
import ./rewriting { View }
import ./search { Shape }
import ./unifier { Unifier }

internal data Piece {
  // A position in the list of views.
  view: Size,
  // The positions of the query's patterns that the piece answers, in order.
  patterns: List<Size>,
  // The query's term for each column of the view, or none if the piece doesn't need that column.
  columns: List<Term?>,
  // The query's terms that have to be equal for the view to apply. Each pair loses some rows.
  equalities: List<(Term, Term)>,
  // The view's hidden variables that stand for some of the query's, in order.
  hidden: List<Text>,
  // The positions of the view's patterns that the query's are matched with, in order.
  slots: List<Size>,
  // Pieces of a split query have the same number here if their view, columns and equalities are the
  // same.
  reading: Size? = none,
}

// Whether one scan can serve both, without making two of the query's variables equal or fixing one,
// beyond what the unifier already does.
internal fn Piece.can_join(self, other: Piece, unifier: Unifier = Unifier {}) -> Bool {
  if @view != other.view or @hidden.any(name => other.hidden.has(name)) { return false }

  for i, column in @columns {
    if column is some(term)
        and other.columns[i] is some(wanted)
        and unifier.resolve(term) != unifier.resolve(wanted) {
      return false
    }
  }

  true
}

internal fn Piece.reads_the_same_as(self, other: Piece) -> Bool {
  @reading is not none and @reading == other.reading
}

// Has this piece's scan serve the other too. That gives up the rows that only two scans could
// match.
internal fn Piece.join(edit self, other: Piece) {
  @patterns = (@patterns + other.patterns).sorted()
  @hidden = (@hidden + other.hidden).sorted()
  @slots = (@slots + other.slots).sorted()
  @equalities.extend(other.equalities)
  for i, column in other.columns {
    if @columns[i] is none { @columns[i] = column }
  }
}

// Returns the pieces in the order of their first patterns. Those with equalities can far outnumber
// the rest, so a caller that has no use for them can say so.
internal fn find_pieces(
  query: Shape,
  views: [Frozen<View>],
  edit effort: Effort,
  allows_equalities: Bool = true,
) -> List<Piece> {
  var start = Matching { allows_equalities }
  for name in variables_of(query.head) { start.places[name] = :shown }

  var pieces = Set<Piece>()
  for first in 0..query.body.size {
    for index, view in views {
      for matching in start.completions(query, first, view.definition, edit effort) {
        pieces.add(matching.piece(index, view.definition))
      }
    }
  }

  pieces.keys()
}

// Where one of the query's variables fell in the view.
type Place = shown | hidden(Text)

// A piece that's being found, by matching more and more of the query's patterns with a view's.
type Matching {
  allows_equalities: Bool,
  patterns: BitSet = BitSet.new(),
  slots: BitSet = BitSet.new(),
  places: Map<Text, Place> = Map(),
  // The query's term for each variable of the view's head that has been met so far.
  columns: Map<Text, Term> = Map(),
  unifier: Unifier = Unifier {},
}

// The finished matchings whose first pattern is `first`.
fn Matching.completions(
  self,
  query: Shape,
  first: Size,
  view: Query,
  edit effort: Effort,
) -> List<Matching> {
  var finished = List<Matching>(), pending = @extensions(query, first, view, edit effort)
  while pending.pop() is some(matching) {
    effort.spend(query.body.sum(pattern => pattern.terms.size) + view.head.size * allocation)
    forced = matching.forced_patterns(query)
    if forced.any(pattern => pattern < first) { continue }  // It was found from that pattern.

    // Taking the pattern with the fewest matches finds a dead end soonest.
    choices = forced.map(pattern => matching.extensions(query, pattern, view, edit effort))
    match choices.min_by(extensions => extensions.size) {
      some(extensions) => pending.extend(extensions)
      none => finished.push(matching)
    }
  }

  finished.reversed()
}

// The patterns that the matching doesn't have yet, but has to, since it hides one of their
// variables.
fn Matching.forced_patterns(self, query: Shape) -> List<Size> {
  var forced = List<Size>()
  for index, pattern in query.body {
    if not @patterns.has(index) and pattern.terms.any(term => @hides(term)) { forced.push(index) }
  }

  forced
}

fn Matching.hides(self, term: Term) -> Bool {
  term is :variable(name) and @places.get(name) is some(:hidden(_))
}

// Each way to add one of the query's patterns, by matching it with one of the view's.
fn Matching.extensions(
  self,
  query: Shape,
  index: Size,
  view: Query,
  edit effort: Effort,
) -> List<Matching> {
  effort.spend(view.body.size)
  pattern = query.body[index]
  var matchings = List<Matching>()
  for slot, inner in view.body {
    if inner.relation != pattern.relation or inner.terms.size != pattern.terms.size { continue }

    effort.spend((@places.size + @columns.size + pattern.terms.size + 4) * 4 * allocation)
    var matching = copy self
    matching.patterns.add(index)
    matching.slots.add(slot)
    if matching.match_pattern(pattern, inner, view) { matchings.push(matching) }
  }

  matchings
}

fn Matching.match_pattern(edit self, pattern: Pattern, inner: Pattern, view: Query) -> Bool {
  for i, term in pattern.terms {
    if not @match_term(term, inner.terms[i], view) { return false }
  }

  @allows_equalities or @unifier.replacements.is_empty()
}

fn Matching.match_term(edit self, term: Term, inner: Term, view: Query) -> Bool {
  :variable(name) = inner else return @put(term, :shown) and @unifier.unify(term, inner)
  if not view.head.has(inner) { return @put(term, :hidden(name)) }

  column = copy @columns.get_or_insert(name, term)
  @put(term, :shown) and @unifier.unify(column, term)
}

// A variable has one place throughout, and a constant can't be tested against a hidden column.
fn Matching.put(edit self, term: Term, place: Place) -> Bool {
  match term {
    :variable(name) => @places.get_or_insert(name, place) == place
    :constant(_) => place is :shown
  }
}

fn Matching.piece(self, index: Size, view: Query) -> Piece {
  columns: List<Term?> = view.head.map(term => match term {
    :variable(name) => @columns.get(name)
    :constant(_) => term
  })

  hidden = @places.filter_map((_, place) => if place is :hidden(name) { Text(name) } else { none })
  Piece {
    view: index,
    patterns: @patterns.list(),
    columns,
    equalities: @unifier.equalities(),
    hidden: hidden.sorted(),
    slots: @slots.list(),
  }
}
