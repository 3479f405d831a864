// Keeps track of terms that have to be equal.

import ./query { Pattern, Term }

// Each variable here stands for another term, and following those never leads in a circle.
internal data Unifier { replacements: Map<Text, Term> = Map() }

// The one term that stands for all those that are equal to this one.
internal fn Unifier.resolve(self, term: Term) -> Term {
  var current = copy term
  while current is :variable(name) and @replacements.get(name) is some(next) { current = next }
  current
}

internal fn Unifier.resolve_all(self, terms: [Term]) -> List<Term> {
  terms.map(term => @resolve(term))
}

internal fn Unifier.resolve_pattern(self, pattern: Pattern) -> Pattern {
  Pattern { relation: pattern.relation, terms: @resolve_all(pattern.terms) }
}

// Makes two terms equal, or returns false if they stand for different constants.
internal fn Unifier.unify(edit self, first: Term, second: Term) -> Bool {
  match (@resolve(first), @resolve(second)) {
    (kept, other) if kept == other => {}
    (kept, :variable(name)) | (:variable(name), kept) => @replacements[name] = kept
    else => return false
  }

  true
}

internal fn Unifier.equalities(self) -> List<(Term, Term)> {
  @replacements.map((name, term) => (term, Term.variable(name)))
}
