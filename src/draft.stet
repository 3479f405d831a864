// Turns the pieces of a cover into a plan.

part of partial

// Some pieces, each with a scan of its own. The unfolding also has the query's patterns that aren't
// covered yet, so it gives every row that any plan with these pieces could.
type Draft {
  pieces: List<Piece>,
  unifier: Unifier,
  views: List<Frozen<View>>,
  scans: List<Scan>,
  unfolding: Unfolding,
}

spec fn Draft.reads_only(self, views: [Frozen<View>]) -> Bool {
  @views.all(view => views.has(view)) and @scans.all(scan => views.has(scan.view))
}

// Returns none if the pieces need one variable to equal two constants, or a key makes it so.
fn Draft.of(
  query: Shape,
  views: [Frozen<View>],
  take pieces: List<Piece>,
  take names: FreshNames,
  rules: Rules,
  edit effort: Effort,
) -> Draft? {
  claim if succeeds and result is some(draft) { draft.reads_only(views) }

  unfolded = pieces.sum(piece => copying(views[piece.view].definition.body))
  effort.spend(3 * (copying(query.body) + unfolded))

  var unifier = Unifier {}
  for (first, second) in pieces.flat_map(piece => piece.equalities) {
    if not unifier.unify(first, second) { return none }
  }

  scans = pieces.map(piece => {
    view = views[piece.view]
    Scan { view, terms: unifier.resolve_all(filled(piece, view.definition.head, edit names)) }
  })

  var unfolding = Plan { head: unifier.resolve_all(query.head), scans }.unfold(names)
  for index, pattern in query.body {
    if pieces.any(piece => piece.patterns.has(index)) { continue }
    unfolding.body.push(Pattern { ..pattern, terms: unifier.resolve_all(pattern.terms) })
  }

  Draft {
    views: Set.of(pieces.map(piece => piece.view)).map(index => views[index]),
    scans,
    unfolding: try unfolding.under(rules, edit effort),
    unifier,
    pieces,
  }
}

// Gives a new variable to each column that the piece doesn't need. Where the view repeats a column,
// so does the result.
fn filled(piece: Piece, head: [Term], edit names: FreshNames) -> List<Term> {
  var made_up = Map<Term, Term>(), terms = List<Term>()
  for i, column in piece.columns {
    terms.push(column else made_up.get_or_insert_by(head[i], () => names.next()))
  }

  terms
}

// What it costs to read each of the views once.
fn Draft.least_cost(self) -> i128 { @views.sum(view => i128(view.cost)) }

// What it costs if each piece joins the first scan that it can. Covers that keep this low are the
// likeliest to fold into a cheap plan.
fn Draft.likely_cost(self) -> i128 {
  var joined = List<Piece>(), cost: i128 = 0
  for i, piece in @pieces {
    if edit joined.first_where(other => other.can_join(piece, @unifier)) is some(other) {
      other.join(piece)
    } else {
      joined.push(piece)
      cost += @scans[i].view.cost
    }
  }

  cost
}

// The plan of a complete cover, without its needless scans.
fn Draft.pruned(self, edit effort: Effort) -> Plan {
  claim if succeeds {
    result.scans.all(kept => @scans.any(scan => scan.view == kept.view))
  }

  var plan = Plan { head: @unfolding.head, scans: @scans }
  while plan.needless_scan(@unfolding.shape(), edit effort) is some(position) {
    _ = plan.scans.remove(position)
  }

  plan
}

// The cheapest plan that gives the same rows from the same views. That merges the scans that can be
// merged, and drops any that's needless.
fn Draft.tidied(self, edit effort: Effort) -> Plan {
  claim if succeeds { result.reads_only(@views) }

  minimal = Shape {
    head: @unfolding.head,
    body: needed_patterns_within(@unfolding.shape(), edit effort),
  }

  [plan] = exact_plans_within(minimal, @views, 1, edit effort)
    else panic("a plan doesn't answer its own unfolding")
  plan
}
