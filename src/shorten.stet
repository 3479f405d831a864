// Decides whether the rules could make a dear plan shorter than any that a search would come to.
//
// Most plans that lose a scan to the rules are also found by a cover of their own, at their own
// cost. One isn't if it reads a view once for two pieces that want different terms in a column.
// That takes something else in the dear plan to have made those terms equal.

part of partial

// Whether the search that filled the list may have stopped before the cover of such a plan.
fn Goal.may_miss_a_shorter_plan(self, list: Shortlist, forms: [Form], edit effort: Effort) -> Bool {
  not @rules.is_empty()
    and list.is_full()
    and forms.any(form => not form.is_split and @may_shorten(form, edit effort))
}

// This can be true when there's no such plan, as it supposes that every piece is used at once.
fn Goal.may_shorten(self, form: Form, edit effort: Effort) -> Bool {
  var fullest = List<Piece>(), has_many_joinings = false, clashes = Set<List<(Term, Term)>>()
  for _, own in form.pieces.group_by(piece => piece.view) {
    for piece in own {
      effort.spend(own.size * (piece.columns.size + 1) * allocation)
      var joined = copy piece
      for other in own.filter(each => may_share_a_scan(piece, each, :any_fold)) {
        if piece.can_join(other) {
          if not joined.can_join(other) { has_many_joinings = true }
          joined.join(other)
        } else if equalities_to_join(piece, other) is some(equalities) {
          clashes.add(equalities)
        }
      }

      equalities = joined.equalities.map(((first, second)) => (blurred(first), blurred(second)))
      fullest.push(Piece { ..joined, equalities })
    }
  }

  if clashes.is_empty() { return false }
  if has_many_joinings { return true }

  all = Draft.of(form.shape(), @views, fullest, copy form.names, Rules {}, edit effort)
    else panic("one constant clashed with itself")
  implied = with_terms(all.unfolding.shape(), term => blurred(term)).under(@rules, edit effort)
    else panic("one constant clashed with itself")
  clashes.any(equalities => {
    var unifier = Unifier {}
    for (first, second) in equalities { _ = unifier.unify(first, second) }
    merged = with_terms(form.shape(), term => blurred(unifier.resolve(term)))
    find_mapping_within(merged.shape(), implied.implied(), edit effort) is not none
  })
}

// What has to be equal for one scan to serve both, unless that's two constants.
fn equalities_to_join(first: Piece, second: Piece) -> List<(Term, Term)>? {
  var unifier = Unifier {}
  for i, column in first.columns {
    if column is some(term)
        and second.columns[i] is some(other)
        and not unifier.unify(term, other) {
      return none
    }
  }

  unifier.equalities()
}

// Takes every constant for the same one, so that pieces that rule each other out can be used at
// once.
fn blurred(term: Term) -> Term {
  if term is :constant(_) { :constant(:number(0)) } else { term }
}

fn with_terms(shape: Shape, change: fn(Term) -> Term) -> Unfolding {
  Unfolding {
    head: shape.head.map(term => change(term)),
    body: shape.body.map(pattern => Pattern {
      ..pattern,
      terms: pattern.terms.map(term => change(term)),
    }),
  }
}
