// Mappings from one query's variables to another's terms, and why one of those proves containment.

import ./meaning { Assignment, Fact, gives, matches, matches_all, spells, value_of }
import ./query { Pattern, Query, Term, Value }

pub type Mapping = Map<Text, Term>

// Requires the mapping to have each of these variables.
internal fn mapped(mapping: Mapping, terms: [Term]) -> List<Term> {
  terms.map(term => if term is :variable(name) { mapping[name] } else { term })
}

// Whether `mapping` turns outer's head into inner's, and each of outer's patterns into one of
// inner's.
pub fn shows_containment(mapping: Mapping, inner: Query, outer: Query) -> Bool {
  // A mapping that passes is a proof: every answer of inner is an answer of outer, on any data.
  claim every facts: List<Fact> {
    every row: List<Value> {
      if result and gives(inner, facts, row) { gives(outer, facts, row) }
    }
  } by {
    containment_follows(mapping, inner, outer, facts, row)
  }

  maps_into(mapping, outer, inner.head, inner.body)
}

internal fn maps_into(mapping: Mapping, query: Query, head: [Term], body: [Pattern]) -> Bool {
  maps_terms(mapping, query.head, head) and query.body.all(pattern => {
    body.any(target => {
      target.relation == pattern.relation and maps_terms(mapping, pattern.terms, target.terms)
    })
  })
}

fn maps_terms(mapping: Mapping, terms: [Term], targets: [Term]) -> Bool {
  terms.size == targets.size and every i, term in terms { maps_term(mapping, term, targets[i]) }
}

fn maps_term(mapping: Mapping, term: Term, target: Term) -> Bool {
  match term {
    :variable(name) => mapping.get(name) == target
    :constant(_) => term == target
  }
}

// Gives each of these variables the value of the term that it's mapped to.
spec fn pulled_back(names: [Text], mapping: Mapping, assignment: Assignment) -> Assignment {
  claim every name in names {
    if mapping.get(name) is some(term) { result.values.get(name) == value_of(term, assignment) }
  }

  name = names.last() else return Assignment { values: SpecMap() }
  rest = pulled_back(names[..names.size - 1], mapping, assignment)
  term = mapping.get(name) else return rest
  Assignment { values: rest.values.with_entry(name, value_of(term, assignment)) }
}

// Whatever matches the patterns that a query is mapped into also matches that query.
internal proof fn match_is_pulled_back(
  mapping: Mapping,
  query: Query,
  head: [Term],
  body: [Pattern],
  assignment: Assignment,
  facts: [Fact],
  row: [Value],
) {
  require maps_into(mapping, query, head, body)
  require spells(head, assignment, row), matches_all(body, assignment, facts)
  claim gives(query, facts, row)

  pulled = pulled_back(mapping.keys(), mapping, assignment)
  prove spells(query.head, pulled, row)
  prove every pattern in query.body { matches(pattern, pulled, facts) }
  prove matches_all(query.body, pulled, facts)
}

proof fn containment_follows(
  mapping: Mapping,
  inner: Query,
  outer: Query,
  facts: [Fact],
  row: [Value],
) {
  claim if maps_into(mapping, outer, inner.head, inner.body) and gives(inner, facts, row) {
    gives(outer, facts, row)
  }

  prove every assignment: Assignment {
    if maps_into(mapping, outer, inner.head, inner.body)
        and spells(inner.head, assignment, row)
        and matches_all(inner.body, assignment, facts) {
      gives(outer, facts, row)
    }
  } by {
    match_is_pulled_back(mapping, outer, inner.head, inner.body, assignment, facts, row)
  }
}
