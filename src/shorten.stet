// Deals with the plans that the rules shorten, by making some of their scans needless.
//
// Most such plans are also found by a cover of their own, at their own cost. One isn't if it reads
// a view once for two pieces that want different terms in a column. That takes something else in
// the dear plan to have made those terms equal, so it's only found at the dear plan's cost.
//
// It mustn't be lost for that, if it would be listed with nothing declared. So `Search.propose`
// keeps it though it comes late, and `Goal.fill` sees that the search goes on for long enough.

part of partial

// Only a whole form has the plans that would be listed with nothing declared.
fn keeps_late_plans(form: Form) -> Bool { not form.is_split }

// Shortens a plan and offers it to the list. Returns whether the list took it.
//
// `least` is the bound that a search that misses nothing has for the plan's cover. A plan that's
// cheaper than that is *late*, and keeping it would make the list depend on where the search ends.
// Another cover gives it or a wider one in good time, unless it makes variables equal just to save
// a scan, or it's only late for having been shortened.
fn Search.propose(
  self,
  take plan: Plan,
  least: i128,
  edit list: Shortlist,
  edit effort: Effort,
) -> Bool {
  claim if (old list).reads_only(@goal.views) and (old plan).reads_only(@goal.views) {
    list.reads_only(@goal.views)
  }

  full_cost = plan.cost()
  new = shortened(plan, @form.names, @goal.rules, edit effort)
  is_in_time = new.cost >= least or (keeps_late_plans(@form) and full_cost >= least)
  is_in_time and list.add(new, edit effort)
}

fn shortened(take proposed: Plan, names: FreshNames, rules: Rules, edit effort: Effort) -> Found {
  plan = proposed.simplified(rules, names, edit effort)
  Found {
    plan: plan.renumbered(names),
    cost: plan.cost(),
    unfolding: plan.unfold().under(rules, edit effort) else panic("a plan is always empty"),
  }
}

// Searches, and then searches again with no limit if a full list may have stopped it before the
// cover of a late plan. If the second search runs out of effort, the first one's list is kept.
fn Goal.fill(self, edit list: Shortlist, edit effort: Effort) {
  claim if (old list).reads_only(@views) { list.reads_only(@views) }

  forms = @search(edit list, edit effort)
  if @rules.is_empty() or not list.is_full() { return }

  if forms.any(form => keeps_late_plans(form) and @may_shorten(form, edit effort)) {
    var all = Shortlist { exact_cost: list.exact_cost, limit: none }
    _ = @search(edit all, edit effort)
    list = all
  }
}

// Whether the rules could shorten some plan of this form into one that no cover gives in time.
// It can be true when there's no such plan, as it supposes that every piece is used at once.
fn Goal.may_shorten(self, form: Form, edit effort: Effort) -> Bool {
  var fullest = List<Piece>(), has_many_joinings = false, clashes = Set<List<(Term, Term)>>()
  for _, own in form.pieces.group_by(piece => piece.view) {
    for piece in own {
      effort.spend(own.size * (piece.columns.size + 1) * allocation)
      var joined = copy piece
      for other in own.filter(each => may_share_a_scan(piece, each, :any_fold)) {
        if piece.can_join(other) {
          if not joined.can_join(other) { has_many_joinings = true }
          joined.join(other)
        } else if equalities_to_join(piece, other) is some(equalities) {
          clashes.add(equalities)
        }
      }

      equalities = joined.equalities.map(((first, second)) => (blurred(first), blurred(second)))
      fullest.push(Piece { ..joined, equalities })
    }
  }

  if clashes.is_empty() { return false }
  if has_many_joinings { return true }

  all = Draft.of(form.shape(), @views, fullest, copy form.names, Rules {}, edit effort)
    else panic("one constant clashed with itself")
  implied = with_terms(all.unfolding.shape(), term => blurred(term)).under(@rules, edit effort)
    else panic("one constant clashed with itself")
  clashes.any(equalities => {
    var unifier = Unifier {}
    for (first, second) in equalities { _ = unifier.unify(first, second) }
    merged = with_terms(form.shape(), term => blurred(unifier.resolve(term)))
    find_mapping_within(merged.shape(), implied.implied(), edit effort) is not none
  })
}

// What has to be equal for one scan to serve both, unless that's two constants.
fn equalities_to_join(first: Piece, second: Piece) -> List<(Term, Term)>? {
  var unifier = Unifier {}
  for i, column in first.columns {
    if column is some(term)
        and second.columns[i] is some(other)
        and not unifier.unify(term, other) {
      return none
    }
  }

  unifier.equalities()
}

// Takes every constant for the same one, so that pieces that rule each other out can be used at
// once.
fn blurred(term: Term) -> Term {
  if term is :constant(_) { :constant(:number(0)) } else { term }
}

fn with_terms(shape: Shape, change: fn(Term) -> Term) -> Unfolding {
  Unfolding {
    head: shape.head.map(term => change(term)),
    body: shape.body.map(pattern => Pattern {
      ..pattern,
      terms: pattern.terms.map(term => change(term)),
    }),
  }
}
