// Evidence that one query's answers lie within another's, on data that obeys some declarations.

part proofs/containment

import ./mapping { Mapping, maps_into, match_is_pulled_back }
import ./meaning { Assignment, Fact, agree, gives, matches_all, obeys, spells, upholds, value_of }
import ./query { Pattern, Query, Term, Value }
import ./schema { Declaration, Schema }

// Start with the inner query, and take the steps in order. The mapping then turns the outer query's
// head into the head that results, and each of its patterns into one of those that result.
pub data Containment { steps: List<Step> = [], mapping: Mapping }

// One use of a key or a reference, on a pattern that the query has by then.
//
// For a key, `other` is another pattern that agrees with it on the key, so the two match the same
// row. Each variable in `replaced` is then replaced, throughout the query, by the term that the
// other of the two has in the same column.
//
// For a reference, `other` is the row that's referred to, and it's added to the query. It has a new
// variable in each column outside the key.
pub data Step {
  declaration: Declaration,
  pattern: Pattern,
  other: Pattern,
  replaced: Mapping = Map(),
}

Step is Shown {
  fn text(self) -> Text {
    if @declaration is not :key(_, _) { return "by {@declaration}, {@pattern} implies {@other}" }

    equalities = @replaced.map((name, term) => "{Term.variable(name)} is {term}")
    "by {@declaration}, {@pattern} is {@other}, so {equalities.join(" and ")}"
  }
}

// The keys and references that the steps use, each once.
pub fn Containment.rests_on(self) -> List<Declaration> {
  claim never panics
  claim every step in @steps { result.has(step.declaration) }
  claim every each in result {
    any step in @steps { step.declaration == each }
  }

  Set.of(@steps.map(step => step.declaration)).keys()
}

pub spec fn Containment.used(self) -> [Declaration] { @steps.map(step => step.declaration) }

// Whether this shows that each answer of `inner` is one of `outer`, from just these declarations.
pub fn Containment.is_proved_under(self, schema: Schema, inner: Query, outer: Query) -> Bool {
  claim never panics
  claim if result {
    every each in @used() { schema.declarations.has(each) }
  }

  claim if result { is_within(inner, outer, schema, @used()) }

  var known = Known { head: inner.head, body: inner.body }
  for at, step in @steps {
    invariant every each in @steps[..at] { schema.declarations.has(each.declaration) }
    invariant every facts: List<Fact> {
      every row: List<Value> {
        if upholds(facts, schema, @used()) and gives(inner, facts, row) { known.holds(facts, row) }
      }
    }

    if not known.take_step(step, schema) { return false }
  }

  proof mapping_finishes(@mapping, known, outer)
  maps_into(@mapping, outer, known.head, known.body)
}

// Each answer of `inner` is one of `outer`, on any data that keeps to these declarations.
pub spec fn is_within(
  inner: Query,
  outer: Query,
  schema: Schema,
  relied_on: [Declaration],
) -> Bool {
  every facts: List<Fact> {
    every row: List<Value> {
      if upholds(facts, schema, relied_on) and gives(inner, facts, row) { gives(outer, facts, row) }
    }
  }
}

// The inner query, after some of the steps.
type Known { head: List<Term>, body: List<Pattern> }

// Returns false if the step doesn't follow.
fn Known.take_step(edit self, step: Step, schema: Schema) -> Bool {
  claim never panics
  claim if result { schema.declarations.has(step.declaration) }
  claim every facts: List<Fact> {
    every row: List<Value> {
      if result
          and upholds(facts, schema, [])
          and obeys(facts, step.declaration)
          and (old self).holds(facts, row) {
        @holds(facts, row)
      }
    }
  }

  spec before = self
  if not schema.declarations.has(step.declaration) or not @body.has(step.pattern) { return false }

  match step.declaration {
    :relation(_, _) => return false
    :key(name, columns) => {
      if not @body.has(step.other) or not is_same_row(step, name, columns) { return false }
      @head = replacing(@head, step.replaced)
      @body = @body.map(each => Pattern { ..each, terms: replacing(each.terms, step.replaced) })
      proof key_step_follows(before, self, step, name, columns)
    }
    :reference(name, columns, target, key) => {
      if step.pattern.relation != name or step.other.relation != target { return false }
      if not schema.declarations.has(:relation(target, step.other.terms.size)) { return false }
      if not @says_no_more(step, columns, key) { return false }
      @body.push(step.other)
      proof reference_step_follows(before, self, step, columns, key)
    }
  }

  true
}

fn is_same_row(step: Step, relation: Str, key: [Size]) -> Bool {
  first = step.pattern.terms
  second = step.other.terms
  step.pattern.relation == relation
    and step.other.relation == relation
    and key.all(column => first.get(column) == second.get(column))
    and step.replaced.all((name, term) => {
      share_a_column(first, :variable(name), second, term)
        or share_a_column(first, term, second, :variable(name))
    })
}

fn share_a_column(terms: [Term], term: Term, others: [Term], other: Term) -> Bool {
  any column, each in terms { each == term and others.get(column) == other }
}

fn replacing(terms: [Term], replaced: Mapping) -> List<Term> {
  terms.map(term => if term is :variable(name) and replaced.get(name) is some(new) {
    new
  } else {
    term
  })
}

// Whether each term of the added pattern is the one that refers to it, or is a new variable.
fn Known.says_no_more(self, step: Step, columns: [Size], key: [Size]) -> Bool {
  added = step.other.terms
  every column, term in added {
    (any i, from in columns {
      key.get(i) == column and step.pattern.terms.get(from) == term
    })
      or (term is :variable(_)
        and not @head.has(term)
        and not @body.any(pattern => pattern.terms.has(term))
        and every i, other in added { i == column or other != term })
  }
}
