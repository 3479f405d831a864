// What a query means. The claims about rows are all written in these terms, and none of it is
// built.

import ./query { Pattern, Query, Term, Value }

// One row of one relation. A database is any list of these.
pub data Fact { relation: Text, values: List<Value> }

// A value for every variable. The ones that aren't listed are 0.
pub spec data Assignment { values: SpecMap<Text, Value> }

pub spec fn value_of(term: Term, assignment: Assignment) -> Value {
  match term {
    :variable(name) => assignment.values.get(name) else :number(0)
    :constant(value) => value
  }
}

pub spec fn values_of(terms: [Term], assignment: Assignment) -> [Value] {
  terms.map(term => value_of(term, assignment))
}

pub spec fn spells(terms: [Term], assignment: Assignment, row: [Value]) -> Bool {
  terms.size == row.size and every i, term in terms { value_of(term, assignment) == row[i] }
}

pub spec fn matches(pattern: Pattern, assignment: Assignment, facts: [Fact]) -> Bool {
  any fact in facts {
    fact.relation == pattern.relation and spells(pattern.terms, assignment, fact.values)
  }
}

pub spec fn matches_all(body: [Pattern], assignment: Assignment, facts: [Fact]) -> Bool {
  every pattern in body { matches(pattern, assignment, facts) }
}

// Whether `row` is one of the query's answers on this database.
pub spec fn gives(query: Query, facts: [Fact], row: [Value]) -> Bool {
  any assignment: Assignment {
    spells(query.head, assignment, row) and matches_all(query.body, assignment, facts)
  }
}
