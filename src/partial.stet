// Searches for partial rewritings.
//
// Any cover of the query by pieces gives only right rows, and all of the covers together give every
// row that the views can vouch for. Most add nothing to a cheaper one, and are dropped.
//
// Pieces of one view can be *joined*, so that one scan serves them all. That's cheaper, and may
// give fewer rows. The first search tries each cover with each way to join its pieces, in order of
// cost.
//
// But a cover can *fold*: two of the query's variables turn out to be able to stand for one value,
// and two scans become one. So where that can happen, a second search supposes that each view is
// read just once. That misses nothing, but tells covers apart so poorly that it often uses up the
// effort.
//
// With declarations, all of that is done for each of several forms of the query, into one list.
// The rules can also *shorten* a dear plan into a cheap one. Where a limit may have ended the
// search before it came to such a plan, the whole search is run again with no limit.
//
// draft.stet makes plans from covers, shorten.stet has all that concerns shortening, and
// shortlist.stet keeps the best plans.

part draft, shorten, shortlist

import ./covers { Covers, Sharing }
import ./effort { Effort, OutOfEffort, allocation, copying }
import ./exact { exact_plans_within }
import ./forms { Form, Forms }
import ./minimize { needed_patterns_within }
import ./options { Cover, Option }
import ./pieces { Piece }
import ./plan { Plan, Unfolding }
import ./query { FreshNames, Pattern, Term }
import ./rewriting { Scan, View }
import ./rules { Rules }
import ./scope { Scope }
import ./search { Shape, find_mapping_within, may_merge_terms }
import ./unifier { Unifier }

// If the search was cut short the plans are right, but they may not be the cheapest.
pub data PartialPlans { plans: List<Plan> = [], is_cut_short: Bool = false }

// `exact_cost` is the cost of the cheapest exact rewriting, if there is one. That one gives every
// row, so only plans that cost less are returned, which also means that none of them is exact.
pub fn partial_plans(
  query: Shape,
  offered: Scope,
  exact_cost: i128?,
  limit: Size?,
  edit effort: Effort,
) -> PartialPlans {
  claim result.plans.all(plan => plan.reads_only(offered.views))

  affordable = offered.views.filter(view => is_cheaper(view.cost, exact_cost))
  if limit == 0 or affordable.is_empty() { return PartialPlans {} }

  scope = Scope { ..offered, views: affordable }.for_partial_search(query)
  goal = Goal { query, views: scope.views, rules: scope.rules }
  var list = Shortlist { exact_cost, limit }, is_cut_short = false
  goal.fill(edit list, edit effort) catch OutOfEffort(_) { is_cut_short = true }

  PartialPlans { plans: list.plans(), is_cut_short }
}

// What's the same for each form of the query.
type Goal { query: Shape, views: [Frozen<View>], rules: read Rules }

// One search for the covers of one form.
type Search { goal: read Goal, form: read Form, outlook: Outlook }

// What a search supposes about folds. Only the estimate can miss a plan, and it's there to fill the
// list soon, in case the effort runs out.
type Outlook = no_folds | estimate | any_fold

// Each form has its first search before any has its second, since one of those may well use up the
// effort. Returns the forms that were searched.
fn Goal.search(self, edit list: Shortlist, edit effort: Effort) -> List<Form> {
  claim if (old list).reads_only(@views) { list.reads_only(@views) }

  var source = Forms.new(@query, @views, @rules), forms = List<Form>()
  var pending = Deque<(Size, Outlook)>(), finished = List<(Size, Outlook)>()
  loop {
    if source.next(edit effort) is some(form) {
      outlook = @first_outlook(form, edit effort) else continue
      pending.push_front((forms.size, outlook))
      forms.push(form)
    }

    (index, outlook) = pending.pop_front() else return forms
    before = list.plans()
    Search { goal: self, form: forms[index], outlook }.run(edit list, edit effort)

    // A plan that was replaced may have left room for one that another form stopped short of.
    if list.limit is not none
        and not before.all(plan => list.found.any(each => each.plan == plan)) {
      while finished.pop() is some(again) { pending.push_back(again) }
    }

    if outlook is :estimate {
      pending.push_back((index, :any_fold))
    } else {
      finished.push((index, outlook))
    }
  }
}

// Returns none if no cover of this form could be partial.
fn Goal.first_outlook(self, form: Form, edit effort: Effort) -> Outlook? {
  // Each cover's patterns are among those of all the pieces together. So if the query can't be
  // folded into them then no cover folds, and if they lose no rows then only joining them can.
  // That takes a self-join, since otherwise a view maps into the query in just one way.
  all = @all_pieces(form, edit effort) else return :estimate
  asked = Unfolding { head: @query.head, body: @query.body }.under(@rules, edit effort)
    else panic("a query that's always empty wasn't refused")
  is_lossless = find_mapping_within(all.unfolding.shape(), asked.implied(), edit effort) is not none
  if is_lossless and not has_self_join(asked.implied().body) { return none }

  is_plainly_lossless = is_lossless
    and (@rules.is_empty()
      or find_mapping_within(all.unfolding.shape(), @query, edit effort) is not none)
  if is_plainly_lossless
      or not may_merge_terms(form.shape(), all.unfolding.implied(), edit effort) {
    :no_folds
  } else {
    :estimate
  }
}

// A draft with every piece at once, or none if any has equalities or they clash.
fn Goal.all_pieces(self, form: Form, edit effort: Effort) -> Draft? {
  if form.pieces.any(piece => not piece.equalities.is_empty()) { return none }
  @draft(form, copy form.pieces, edit effort)
}

fn Goal.draft(self, form: Form, take pieces: List<Piece>, edit effort: Effort) -> Draft? {
  Draft.of(form.shape(), @views, pieces, copy form.names, @rules, edit effort)
}

// Adds to the list as it goes, so that what's there is kept if the effort runs out.
fn Search.run(self, edit list: Shortlist, edit effort: Effort) {
  claim if (old list).reads_only(@goal.views) { list.reads_only(@goal.views) }

  options = @options(edit effort)
  sharing: Sharing = if @outlook is :any_fold { :always } else { :optional }
  var covers = Covers.new(@form.body.size, options, edit effort, sharing)
  var postponed = List<Cover>()
  while covers.next(edit effort, list.ceiling()) is some(cover) {
    draft = @goal.draft(@form, @pieces_of(cover), edit effort) else continue
    if list.outdoes(draft.unfolding, cover.bound, edit effort) { continue }

    if not list.has_room_for(draft.unfolding, cover.bound, edit effort) {
      postponed.push(cover)
    } else if not covers.is_complete(cover) {
      covers.extend(Cover { ..cover, tie_break: @tie_break(draft) }, edit effort)
    } else if @finish(cover, draft, edit covers, edit list, edit effort) {
      // The new plan may have replaced several, which makes room again.
      while postponed.pop() is some(waiting) { covers.offer(waiting, edit effort) }
    }
  }
}

// The search for folds gives most covers the same bound, so it takes the likeliest first.
fn Search.tie_break(self, draft: Draft) -> i128 {
  if @outlook is :any_fold { draft.likely_cost() } else { 0 }
}

// Adds the plans of a complete cover, and returns whether the list took any.
fn Search.finish(
  self,
  cover: Cover,
  draft: Draft,
  edit covers: Covers,
  edit list: Shortlist,
  edit effort: Effort,
) -> Bool {
  claim if (old list).reads_only(@goal.views) and draft.reads_only(@goal.views) {
    list.reads_only(@goal.views)
  }

  if cover.is_revisit { return @add_each_joining(edit list, draft, edit effort) }

  (plan, least) = match @outlook {
    :no_folds => (draft.pruned(edit effort), cover.bound)
    :estimate => (draft.pruned(edit effort), draft.least_cost())
    :any_fold => {
      // The cover has very many ways to be joined, so they wait until the others have been tidied.
      covers.revisit(cover, edit effort)
      (draft.tidied(edit effort), cover.bound)
    }
  }

  @propose(plan, least, edit list, edit effort)
}

// Tries each way to join the pieces of a complete cover, and returns whether any plan was added.
fn Search.add_each_joining(self, edit list: Shortlist, whole: Draft, edit effort: Effort) -> Bool {
  claim if (old list).reads_only(@goal.views) { list.reads_only(@goal.views) }

  // The pieces before `settled` won't be joined to an earlier one, so each way is made just once.
  var pending: List<(List<Piece>, Size)> = [(whole.pieces, 1)], has_added = false
  least = whole.least_cost()
  while pending.pop() is some((pieces, settled)) {
    draft = @goal.draft(@form, copy pieces, edit effort) else continue
    if list.outdoes(draft.unfolding, least, edit effort) { continue }
    if @propose(draft.pruned(edit effort), least, edit list, edit effort) { has_added = true }

    for later in settled..pieces.size {
      for earlier in 0..later {
        if not pieces[earlier].can_join(pieces[later], whole.unifier) { continue }

        effort.spend(copying(@form.body))
        var fewer = copy pieces
        fewer[earlier].join(pieces[later])
        _ = fewer.remove(later)
        pending.push((fewer, later))
      }
    }
  }

  has_added
}

// A piece for each of the cover's scans, in the query's order. Where it was only supposed that
// pieces share a scan, they're left apart.
fn Search.pieces_of(self, cover: Cover) -> List<Piece> {
  var pieces = List<Piece>()
  for scan in cover.scans {
    var piece = copy @form.pieces[scan[0]]
    for index in scan[1..] {
      other = @form.pieces[index]
      if @outlook is not :any_fold or piece.reads_the_same_as(other) {
        piece.join(other)
      } else if edit pieces.first_where(each => each.reads_the_same_as(other)) is some(twin) {
        twin.join(other)
      } else {
        pieces.push(other)
      }
    }

    pieces.push(piece)
  }

  pieces.sorted_by(piece => piece.patterns[0])
}

fn has_self_join(body: [Pattern]) -> Bool {
  Set.of(body.map(pattern => pattern.relation)).size < body.size
}

fn Search.options(self, edit effort: Effort) -> List<Option> {
  var by_view = List.filled(@goal.views.size, List<Size>())
  for index, piece in @form.pieces { by_view[piece.view].push(index) }

  effort.spend(@form.pieces.sum(piece => by_view[piece.view].size * (piece.columns.size + 1)))
  @form.pieces.map(piece => {
    own = by_view[piece.view]
    may_fold =
      @outlook is :any_fold or own.any(each => not @form.pieces[each].equalities.is_empty())
    Option {
      patterns: piece.patterns,
      cost: @goal.views[piece.view].cost,
      sharers: own.filter(other => may_share_a_scan(piece, @form.pieces[other], @outlook)),
      // It takes a fold for one of the view's patterns to answer two of the query's.
      slots: if may_fold { [] } else { piece.slots },
      reading: piece.reading,
    }
  })
}

fn may_share_a_scan(first: Piece, second: Piece, outlook: Outlook) -> Bool {
  not first.patterns.any(pattern => second.patterns.has(pattern))
    and (outlook is :any_fold or first.can_join(second))
}
