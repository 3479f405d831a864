// The forms of a query that the search for partial rewritings looks for covers of.
//
// If nothing is declared there's just the query as it was asked. Otherwise there's also the minimal
// query, first whole, then split along each choice of routes, and then with each detour. Those are
// matched with the chased views, so a view also answers for the rows that it only refers to.

import bitset { BitSet }
import ./chase { chased_view }
import ./detours { detours, hidden_sources, twins_in }
import ./effort { Effort, allocation, copying }
import ./junctions { ShownKeys }
import ./minimize { Minimal, minimal_under }
import ./pieces { Piece, find_pieces }
import ./query { FreshNames, Pattern, Term, is_made_up }
import ./rewriting { View }
import ./routes { Routes, Twins }
import ./rules { Rules }
import ./search { Shape, find_mapping_within }
import ./unifier { Unifier }

// Any cover of the body by these pieces gives only right rows, on data that obeys the rules.
internal data Form {
  head: List<Term>,
  body: List<Pattern>,
  pieces: List<Piece>,
  names: FreshNames,
  // Whether its rows are split along their keys. Otherwise it's whole.
  is_split: Bool = false,
}

internal fn Form.shape(self) -> Shape { Shape { head: @head, body: @body } }

// Makes the forms one at a time, since the effort may not last for them all.
internal type Forms {
  asked: Shape,
  views: [Frozen<View>],
  rules: read Rules,
  // The last of these comes next.
  pending: List<Recipe>,
  // These are filled in with the minimal form, which comes first.
  head: List<Term> = [],
  chased_views: List<Frozen<View>> = [],
  keys: ShownKeys = ShownKeys {},
  twins: Twins = Map(),
  // The bodies that have been matched with the chased views.
  matched: List<List<Pattern>> = [],
  made: List<Form> = [],
}

type Recipe = as_asked | minimal | split(Routes) | detours(List<Pattern>)

internal fn Forms.new(asked: Shape, views: [Frozen<View>], rules: Rules) -> Forms {
  Forms { asked, views, rules, pending: [if rules.is_empty() { :as_asked } else { :minimal }] }
}

internal fn Forms.next(edit self, edit effort: Effort) -> Form? {
  loop {
    form = match try @pending.pop() {
      :as_asked => Form.whole(@asked, @views, edit effort)
      :minimal => @minimal(edit effort)
      :split(routes) => @split(routes, edit effort) else continue
      :detours(rows) => {
        for routes in reverse detours(rows, @chased_views, @rules, edit effort) {
          @pending.push(:split(routes))
        }

        continue
      }
    }

    if @made.has(form) { continue }
    @made.push(form)
    return form
  }
}

fn Forms.minimal(edit self, edit effort: Effort) -> Form {
  Minimal { head, body } = minimal_under(@asked, @rules)

  // The views are only chased so that the query's rows can be found in them.
  rules = @rules.toward(body)
  @chased_views = @views.map(view => chased_view(view, rules, edit effort))
  @keys = ShownKeys.of(@chased_views, rules, edit effort)
  @twins = twins_in(@chased_views, rules, edit effort)
  @pending.extend([:detours(body), :split(Routes { rows: body }), :as_asked])
  @matched.push(body)
  @head = head
  Form.whole(Shape { head, body }, @chased_views, edit effort)
}

// Returns none if there are choices left to make, or if an earlier form has all of this one's
// covers.
fn Forms.split(edit self, routes: Routes, edit effort: Effort) -> Form? {
  branches = routes.branches(@head, @rules, @keys, @twins, edit effort)
  for branch in reverse branches { @pending.push(:split(branch)) }
  if not branches.is_empty() { return none }

  split = routes.split(@head, @keys)
  effort.spend(4 * copying(split.body))
  shape = Shape { head: @head, body: split.body }
  if @matched.any(
    body => find_mapping_within(Shape { ..shape, body }, shape, edit effort) is not none
  ) {
    return none
  }

  @matched.push(split.body)
  pieces = find_pieces(shape, @chased_views, edit effort).filter_map(piece => {
    view = @chased_views[piece.view].definition
    effort.spend(2 * copying(view.body))
    restored(piece, split.originals, hidden_sources(view, @rules).keys())
  })

  form = Form {
    head: @head,
    body: split.body.map(pattern => split.originals.resolve_pattern(pattern)),
    pieces: with_readings(Set.of(pieces).into_list(), edit effort),
    names: FreshNames.avoiding(routes.rows),
    is_split: true,
  }

  form.without_implied_patterns(edit effort)
}

fn Form.whole(query: Shape, views: [Frozen<View>], edit effort: Effort) -> Form {
  Form {
    head: query.head,
    body: query.body,
    pieces: find_pieces(query, views, edit effort),
    names: FreshNames.avoiding(query.body),
  }
}

// Puts a piece of a split query back in the query's own terms, unless two constants then clash.
// Pieces can share the hidden terms that the view's keys fix, and any number can share a slot.
fn restored(piece: Piece, originals: Unifier, fixed: [Term]) -> Piece? {
  var unifier = Unifier {}
  for (first, second) in piece.equalities {
    // The first is kept, and a name that the caller chose is better than one from a detour.
    terms = originals.resolve_all([first, second]).sorted_by(term => is_made_up(term))
    if not unifier.unify(terms[0], terms[1]) { return none }
  }

  Piece {
    ..piece,
    columns: piece.columns.map(column => column.map(term => originals.resolve(term))),
    equalities: unifier.equalities(),
    hidden: piece.hidden.filter(name => not fixed.has(:variable(name))),
    slots: [],
  }
}

fn with_readings(take pieces: List<Piece>, edit effort: Effort) -> List<Piece> {
  var readings = Map<Piece, Size>()
  for edit piece in pieces {
    effort.spend((piece.columns.size + 8) * 4 * allocation)
    piece.reading =
      readings.get_or_insert(Piece { ..copy piece, patterns: [], hidden: [] }, readings.size)
  }

  pieces
}

// Leaves out each pattern that's answered, alone, by every reading that answers some other pattern.
// Where views show all of a row, that undoes its splitting.
fn Form.without_implied_patterns(take self, edit effort: Effort) -> Form {
  effort.spend(@pieces.size * (@body.size + allocation) + @body.size * @body.size * allocation)
  var answering = List.filled(@body.size, BitSet.new()), is_alone = List.filled(@body.size, true)
  for piece in @pieces {
    for pattern in piece.patterns {
      answering[pattern].add(piece.reading else panic("a piece has no reading"))
      if piece.patterns.size > 1 { is_alone[pattern] = false }
    }
  }

  var kept = List.filled_by(@body.size, i => Size(i))
  for pattern in reverse 0..@body.size {
    if is_alone[pattern]
        and kept.any(other => other != pattern and answering[pattern].has_all(answering[other])) {
      kept.retain(other => other != pattern)
    }
  }

  pieces = @pieces.filter(piece => kept.has(piece.patterns[0])).map(piece => {
    Piece { ..piece, patterns: piece.patterns.filter_map(pattern => kept.find(pattern)) }
  })

  Form { ..self, body: kept.map(pattern => @body[pattern]), pieces }
}
