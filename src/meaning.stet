// What a query means. The claims about rows are all written in these terms, and none of it is
// built.

import ./query { Pattern, Query, Term, Value }
import ./schema { Declaration, Schema }

// One row of one relation. A database is any list of these.
pub data Fact { relation: Text, values: List<Value> }

// A value for every variable. The ones that aren't listed are 0.
pub spec data Assignment { values: SpecMap<Text, Value> }

pub spec fn value_of(term: Term, assignment: Assignment) -> Value {
  match term {
    :variable(name) => assignment.values.get(name) else :number(0)
    :constant(value) => value
  }
}

pub spec fn values_of(terms: [Term], assignment: Assignment) -> [Value] {
  terms.map(term => value_of(term, assignment))
}

pub spec fn spells(terms: [Term], assignment: Assignment, row: [Value]) -> Bool {
  terms.size == row.size and every i, term in terms { value_of(term, assignment) == row[i] }
}

pub spec fn matches(pattern: Pattern, assignment: Assignment, facts: [Fact]) -> Bool {
  any fact in facts {
    fact.relation == pattern.relation and spells(pattern.terms, assignment, fact.values)
  }
}

pub spec fn matches_all(body: [Pattern], assignment: Assignment, facts: [Fact]) -> Bool {
  every pattern in body { matches(pattern, assignment, facts) }
}

// Whether `row` is one of the query's answers on this database.
pub spec fn gives(query: Query, facts: [Fact], row: [Value]) -> Bool {
  any assignment: Assignment {
    spells(query.head, assignment, row) and matches_all(query.body, assignment, facts)
  }
}

// Whether the database keeps to one declaration.
pub spec fn obeys(facts: [Fact], declaration: Declaration) -> Bool {
  match declaration {
    :relation(name, width) => every fact in facts {
      if fact.relation == name { fact.values.size == width }
    }
    :key(name, columns) => every one in facts {
      every other in facts {
        if one.relation == name and other.relation == name and agree(one, columns, other, columns) {
          one.values == other.values
        }
      }
    }
    :reference(name, columns, target, key) => every fact in facts {
      if fact.relation == name {
        any other in facts {
          other.relation == target and agree(fact, columns, other, key)
        }
      }
    }
  }
}

// Whether one fact has the same values in its columns as the other has in its own.
pub spec fn agree(one: Fact, columns: [Size], other: Fact, other_columns: [Size]) -> Bool {
  every i, column in columns {
    i < other_columns.size and one.values.get(column) == other.values.get(other_columns[i])
  }
}

// Whether each declared relation has its number of columns, and these keys and references hold. The
// schema's other keys and references may be false.
pub spec fn upholds(facts: [Fact], schema: Schema, relied_on: [Declaration]) -> Bool {
  (every each in schema.declarations {
    if each is :relation(_, _) { obeys(facts, each) }
  }) and every each in relied_on { obeys(facts, each) }
}
