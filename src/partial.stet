// Searches for partial rewritings.
//
// Any cover of the query by pieces gives only right rows, and all of the covers together give every
// row that the views can vouch for. Most add nothing to a cheaper one, and are dropped.
//
// Covers are tried in order of what they seem to cost. But a cover can *fold*: two of the query's
// variables turn out to be able to stand for one value, and two scans become one. So where that can
// happen, a second search supposes that each view is read just once. That misses nothing, but tells
// covers apart so poorly that it often uses up the effort, which is why it comes last.

import ./covers { Cover, Covers, Option }
import ./effort { Effort, OutOfEffort, allocation, copying }
import ./exact { exact_plans_within }
import ./minimize { needed_patterns_within }
import ./pieces { Piece, find_pieces }
import ./plan { Plan, Unfolding }
import ./query { FreshNames, Pattern, Term, variables_in }
import ./rewriting { Scan, View }
import ./search { Shape, find_mapping_within, may_merge_terms }
import ./sharing { Room, fixed_variables, scans_apart }
import ./unifier { Unifier }

// If the search was cut short the plans are right, but they may not be the cheapest.
pub data PartialPlans { plans: List<Plan> = [], is_cut_short: Bool = false }

type Found { plan: Plan, cost: i128, unfolding: Unfolding }

// `exact_cost` is the cost of the cheapest exact rewriting, if there is one. That one gives every
// row, so only plans that cost less are returned, which also means that none of them is exact.
pub fn partial_plans(
  query: Shape,
  views: [Frozen<View>],
  exact_cost: i128?,
  limit: Size?,
  edit effort: Effort,
) -> PartialPlans {
  claim result.plans.all(plan => plan.reads_only(views))

  affordable = views.filter(view => is_cheaper(view.cost, exact_cost))
  if limit == 0 or affordable.is_empty() { return PartialPlans {} }

  var found = List<Found>(), is_cut_short = false
  {
    pieces = find_pieces(query, affordable, edit effort)
    Search { query, views: affordable, pieces, exact_cost, limit }.run_all(edit found, edit effort)
  } catch OutOfEffort(_) {
    is_cut_short = true
  }

  PartialPlans { plans: found.map(each => each.plan), is_cut_short }
}

type Search {
  query: Shape,
  views: [Frozen<View>],
  pieces: [Piece],
  exact_cost: i128?,
  limit: Size?,
}

// What a search supposes about folds. With the first two, no plan is missed. The first holds the
// draft of all the pieces.
type Outlook = no_folds(Draft) | any_fold | estimate

fn Search.run_all(self, edit found: List<Found>, edit effort: Effort) {
  claim if (old found).all(each => each.plan.reads_only(@views)) {
    found.all(each => each.plan.reads_only(@views))
  }

  // Each cover's patterns are among those of all the pieces together. So if those lose no rows then
  // no cover does, and if the query can't be folded into them then no cover folds.
  if @all_pieces(edit effort) is some(all) {
    if find_mapping_within(all.unfolding.shape(), @query, edit effort) is not none { return }
    if not may_merge_terms(@query, all.unfolding.shape(), edit effort) {
      return @run(edit found, :no_folds(all), edit effort)
    }
  }

  @run(edit found, :estimate, edit effort)
  @run(edit found, :any_fold, edit effort)
}

// A draft with every piece at once, or none if any has equalities.
fn Search.all_pieces(self, edit effort: Effort) -> Draft? {
  if @pieces.any(piece => not piece.equalities.is_empty()) { return none }

  names = FreshNames { taken: variables_in(@query.body) }
  Draft.of(@query, @views, @pieces, names, edit effort)
    else panic("pieces with no equalities clash")
}

// Adds to `found` as it goes, so that what's there is kept if the effort runs out.
fn Search.run(self, edit found: List<Found>, outlook: Outlook, edit effort: Effort) {
  claim if (old found).all(each => each.plan.reads_only(@views)) {
    found.all(each => each.plan.reads_only(@views))
  }

  names = FreshNames { taken: variables_in(@query.body) }
  var covers = Covers.new(@query.body.size, @options(outlook, edit effort), edit effort)
  var postponed = List<Cover>()
  while covers.next(edit effort, @ceiling(found)) is some(cover) {
    chosen = cover.chosen.map(index => @pieces[index])
    draft = Draft.of(@query, @views, chosen, copy names, edit effort) else continue
    if found.any(
      each => outdoes(each.unfolding, each.cost, draft.unfolding, cover.bound, edit effort)
    ) {
      continue
    }

    best = found.first_items(@limit else found.size)
    is_full = best.size == @limit and best.all(each => each.cost <= cover.bound)
    if is_full
        and not best.any(
          each => outdoes(draft.unfolding, cover.bound, each.unfolding, each.cost, edit effort)
        ) {
      // There's no room for another plan of this cost, unless it could replace one.
      postponed.push(cover)
    } else if not covers.is_complete(cover) {
      covers.extend(cover, edit effort)
    } else if @closer_bound(draft, outlook, edit effort) is some(bound) and bound > cover.bound {
      // Tidying is slow, and a cover that's this dear may never need it.
      covers.offer(Cover { ..cover, bound }, edit effort)
    } else {
      candidate = draft.tidied(names, edit effort)

      // Keeping a plan that's cheaper than its bound would make the list depend on where the search
      // ends. Another cover gives it or a wider one in good time. The estimate keeps just what the
      // search after it would.
      least = if outlook is :estimate {
        draft.views.sum(view => i128(view.cost))
      } else {
        cover.bound
      }

      if candidate.cost < least { continue }

      if is_cheaper(candidate.cost, @exact_cost)
          and add_unless_outdone(edit found, candidate, edit effort) {
        // It may have replaced several, which makes room again.
        while postponed.pop() is some(waiting) { covers.offer(waiting, edit effort) }
      }
    }
  }
}

// Only a plan that costs less than this could still be listed. One that ties with the last of a
// full list could, since it may replace that one.
fn Search.ceiling(self, found: [Found]) -> i128? {
  best = found.first_items(@limit else found.size)
  if best.size != @limit { return @exact_cost }
  best.last().map(dearest => dearest.cost + 1) else 0
}

// The bound of a complete cover, without the merges that would lose rows. There's none where a
// cover may well fold, since putting it off could then lose a cheap plan.
fn Search.closer_bound(self, draft: Draft, outlook: Outlook, edit effort: Effort) -> i128? {
  if outlook is :any_fold or has_self_join(@query.body) { return none }

  unfolding = draft.unfolding
  scans_apart(draft.scans, Set.of(unfolding.head), unfolding.body, edit effort)
    .sum(scan => i128(scan.view.cost))
}

fn has_self_join(body: [Pattern]) -> Bool {
  Set.of(body.map(pattern => pattern.relation)).size < body.size
}

fn is_cheaper(cost: i128, exact_cost: i128?) -> Bool {
  if exact_cost is some(exact) { cost < exact } else { true }
}

// Whether the first gives all the rows that the other does, and costs no more.
fn outdoes(
  first: Unfolding,
  cost: i128,
  other: Unfolding,
  other_cost: i128,
  edit effort: Effort,
) -> Bool {
  cost <= other_cost and find_mapping_within(first.shape(), other.shape(), edit effort) is not none
}

// Keeps `found` in order of cost, and drops the plans that the new one outdoes.
fn add_unless_outdone(edit found: List<Found>, take new: Found, edit effort: Effort) -> Bool {
  if found.any(each => outdoes(each.unfolding, each.cost, new.unfolding, new.cost, edit effort)) {
    return false
  }

  found.retain(each => not outdoes(new.unfolding, new.cost, each.unfolding, each.cost, edit effort))
  found.insert(found.partition_point(each => each.cost <= new.cost), new)
  true
}

// Whether two pieces really end up in one scan is only known once the plan is tidied. Supposing
// that they do keeps the search's bound from being too high.
fn Search.options(self, outlook: Outlook, edit effort: Effort) -> List<Option> {
  var by_view = List.filled(@views.size, List<Size>())
  for index, piece in @pieces { by_view[piece.view].push(index) }

  effort.spend(@pieces.sum(piece => by_view[piece.view].size * (piece.columns.size + 1)))
  var options = @pieces.map(piece => Option {
    patterns: piece.patterns,
    cost: @views[piece.view].cost,
    sharers: by_view[piece.view].filter(other => may_share_a_scan(piece, @pieces[other], outlook)),
  })

  if outlook is :no_folds(all) { drop_distant_sharers(edit options, @query, all, edit effort) }
  options
}

// A view that joins a relation to itself has pieces all over the query, and most pairs of them have
// no column in common to disagree on. Other views aren't worth the time that this takes.
fn drop_distant_sharers(edit options: List<Option>, query: Shape, all: Draft, edit effort: Effort) {
  fixed = fixed_variables(query, all.unfolding.body, edit effort)
  for index, scan in all.scans {
    if not has_self_join(scan.view.definition.body) { continue }

    room = Room.of(scan, fixed, all.unfolding.body, edit effort)
    options[index].sharers.retain(other => room.may_take(all.scans[other]))
  }
}

fn may_share_a_scan(first: Piece, second: Piece, outlook: Outlook) -> Bool {
  if first.patterns.any(pattern => second.patterns.has(pattern)) { return false }
  if outlook is :any_fold { return true }

  for i, column in first.columns {
    if column is some(term) and second.columns[i] is some(other) and term != other { return false }
  }

  true
}

// Some pieces, each with a scan of its own. The unfolding also has the query's patterns that aren't
// covered yet, so it gives every row that any plan with these pieces could.
type Draft { views: List<Frozen<View>>, scans: List<Scan>, unfolding: Unfolding }

// Returns none if the pieces need one variable to equal two constants.
fn Draft.of(
  query: Shape,
  views: [Frozen<View>],
  pieces: [Piece],
  take names: FreshNames,
  edit effort: Effort,
) -> Draft? {
  claim if succeeds and result is some(draft) { draft.views.all(view => views.has(view)) }

  effort.spend(
    3 * (copying(query.body) + pieces.sum(piece => copying(views[piece.view].definition.body)))
  )
  var unifier = Unifier {}
  for (first, second) in pieces.flat_map(piece => piece.equalities) {
    if not unifier.unify(first, second) { return none }
  }

  scans = pieces.map(piece => {
    view = views[piece.view]
    Scan { view, terms: unifier.resolve_all(filled(piece, view.definition.head, edit names)) }
  })

  var unfolding = Plan { head: unifier.resolve_all(query.head), scans }.unfold(names)
  for index, pattern in query.body {
    if pieces.any(piece => piece.patterns.has(index)) { continue }
    unfolding.body.push(Pattern { ..pattern, terms: unifier.resolve_all(pattern.terms) })
  }

  Draft {
    views: Set.of(pieces.map(piece => piece.view)).map(index => views[index]),
    scans,
    unfolding,
  }
}

// Gives a new variable to each column that the piece doesn't need. Where the view repeats a column,
// so does the result.
fn filled(piece: Piece, head: [Term], edit names: FreshNames) -> List<Term> {
  var made_up = Map<Term, Term>(), terms = List<Term>()
  for i, column in piece.columns {
    terms.push(column else made_up.get_or_insert_by(head[i], () => names.next()))
  }

  terms
}

// The cheapest plan that gives the same rows from the same views. That merges the scans that can be
// merged, and drops any that's needless.
fn Draft.tidied(self, names: FreshNames, edit effort: Effort) -> Found {
  claim if succeeds { result.plan.reads_only(@views) }

  minimal = Shape {
    head: @unfolding.head,
    body: needed_patterns_within(@unfolding.shape(), edit effort),
  }

  [plan] = exact_plans_within(minimal, @views, 1, edit effort)
    else panic("a plan doesn't answer its own unfolding")
  Found {
    plan: renumbered(plan, names),
    cost: plan.scans.sum(scan => i128(scan.view.cost)),
    unfolding: plan.unfold(),
  }
}

// Names the made-up variables in order, without the gaps that tidying left.
fn renumbered(take plan: Plan, take names: FreshNames) -> Plan {
  claim result.scans.size == (old plan).scans.size
  claim every i, scan in result.scans { scan.view == (old plan).scans[i].view }

  var renamed = Map<Text, Term>()
  for edit scan in plan.scans {
    for edit term in scan.terms {
      if term is :variable(name) and not names.taken.has(name) {
        term = copy renamed.get_or_insert_by(name, () => names.next())
      }
    }
  }

  plan
}
