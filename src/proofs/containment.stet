// Why each step that passes the check keeps every answer of the inner query.

part of containment

// Whether `row` is one of the answers on this database.
spec fn Known.holds(self, facts: [Fact], row: [Value]) -> Bool {
  any assignment: Assignment { @is_met_by(assignment, facts, row) }
}

spec fn Known.is_met_by(self, assignment: Assignment, facts: [Fact], row: [Value]) -> Bool {
  spells(@head, assignment, row) and matches_all(@body, assignment, facts)
}

proof fn mapping_finishes(mapping: Mapping, known: Known, outer: Query) {
  claim every facts: List<Fact> {
    every row: List<Value> {
      every assignment: Assignment {
        if maps_into(mapping, outer, known.head, known.body)
            and known.is_met_by(assignment, facts, row) {
          gives(outer, facts, row)
        }
      }
    }
  } by {
    match_is_pulled_back(mapping, outer, known.head, known.body, assignment, facts, row)
  }
}

spec fn is_replaced(terms: [Term], replaced: Mapping, after: [Term]) -> Bool {
  after.size == terms.size and every i, term in terms {
    after[i] == term or (term is :variable(name) and replaced.get(name) == after[i])
  }
}

spec fn Known.is_replaced_in(self, replaced: Mapping, after: Known) -> Bool {
  is_replaced(@head, replaced, after.head)
    and after.body.size == @body.size
    and every i, pattern in @body {
      after.body[i].relation == pattern.relation
        and is_replaced(pattern.terms, replaced, after.body[i].terms)
    }
}

spec fn changes_no_value(replaced: Mapping, assignment: Assignment) -> Bool {
  every name, term in replaced {
    value_of(:variable(name), assignment) == value_of(term, assignment)
  }
}

// The two patterns match facts that agree on the key, and so on every column.
proof fn same_row_changes_no_value(
  step: Step,
  name: Text,
  columns: List<Size>,
  assignment: Assignment,
  one: Fact,
  other: Fact,
  facts: [Fact],
) {
  require step.declaration == :key(name, columns), obeys(facts, step.declaration)
  require is_same_row(step, name, columns), facts.has(one), facts.has(other)
  require one.relation == name, spells(step.pattern.terms, assignment, one.values)
  require other.relation == name, spells(step.other.terms, assignment, other.values)
  claim changes_no_value(step.replaced, assignment)

  prove one.values == other.values  // This is where the key is used.
}

proof fn replacing_keeps_a_match(
  before: Known,
  after: Known,
  replaced: Mapping,
  assignment: Assignment,
  facts: [Fact],
  row: [Value],
) {
  require before.is_replaced_in(replaced, after), changes_no_value(replaced, assignment)
  require before.is_met_by(assignment, facts, row)
  claim after.is_met_by(assignment, facts, row)
}

proof fn key_step_follows(
  before: Known,
  after: Known,
  step: Step,
  name: Text,
  columns: List<Size>,
) {
  require step.declaration == :key(name, columns), is_same_row(step, name, columns)
  require before.body.has(step.pattern), before.body.has(step.other)
  require before.is_replaced_in(step.replaced, after)
  claim every facts: List<Fact> {
    every row: List<Value> {
      every assignment: Assignment {
        if obeys(facts, step.declaration) and before.is_met_by(assignment, facts, row) {
          after.is_met_by(assignment, facts, row)
        }
      }
    }
  } by {
    prove every one in facts {
      every other in facts {
        if one.relation == name
            and spells(step.pattern.terms, assignment, one.values)
            and other.relation == name
            and spells(step.other.terms, assignment, other.values) {
          changes_no_value(step.replaced, assignment)
        }
      }
    } by {
      same_row_changes_no_value(step, name, columns, assignment, one, other, facts)
    }

    replacing_keeps_a_match(before, after, step.replaced, assignment, facts, row)
  }
}

spec fn Known.has_term(self, term: Term) -> Bool {
  @head.has(term) or any pattern in @body { pattern.terms.has(term) }
}

// Gives each new variable among the terms the value in its column.
spec fn extended(
  assignment: Assignment,
  known: Known,
  terms: [Term],
  values: [Value],
) -> Assignment {
  claim every term: Term {
    if known.has_term(term) { value_of(term, result) == value_of(term, assignment) }
  }

  claim every i, term in terms {
    if i < values.size
        and term is :variable(_)
        and not known.has_term(term)
        and (every j, other in terms { j == i or other != term }) {
      value_of(term, result) == values[i]
    }
  }

  term = terms.last() else return assignment
  rest = extended(assignment, known, terms[..terms.size - 1], values)
  :variable(name) = term else return rest
  value = values.get(terms.size - 1) else return rest
  if known.has_term(term) {
    rest
  } else {
    Assignment { values: rest.values.with_entry(name, value) }
  }
}

// The fact that's referred to gives the new variables their values.
proof fn referred_row_is_matched(
  before: Known,
  after: Known,
  step: Step,
  columns: [Size],
  key: [Size],
  assignment: Assignment,
  fact: Fact,
  referred: Fact,
  facts: [Fact],
  row: [Value],
) {
  require after.head == before.head, after.body == before.body + [step.other]
  require before.body.has(step.pattern), before.says_no_more(step, columns, key)
  require before.is_met_by(assignment, facts, row),
    spells(step.pattern.terms, assignment, fact.values)
  require facts.has(referred), referred.relation == step.other.relation
  require referred.values.size == step.other.terms.size, agree(fact, columns, referred, key)
  claim after.holds(facts, row)

  wider = extended(assignment, before, step.other.terms, referred.values)
  prove spells(step.other.terms, wider, referred.values)
}

proof fn reference_step_follows(
  before: Known,
  after: Known,
  step: Step,
  columns: List<Size>,
  key: List<Size>,
) {
  require step.declaration == :reference(step.pattern.relation, columns, step.other.relation, key)
  require after.head == before.head, after.body == before.body + [step.other]
  require before.body.has(step.pattern), before.says_no_more(step, columns, key)
  claim every facts: List<Fact> {
    every row: List<Value> {
      every assignment: Assignment {
        if obeys(facts, step.declaration)
            and obeys(facts, :relation(step.other.relation, step.other.terms.size))
            and before.is_met_by(assignment, facts, row) {
          after.holds(facts, row)
        }
      }
    }
  } by {
    prove every fact in facts {
      every referred in facts {
        if spells(step.pattern.terms, assignment, fact.values)
            and referred.relation == step.other.relation
            and agree(fact, columns, referred, key) {
          after.holds(facts, row)
        }
      }
    } by {
      referred_row_is_matched(
        before, after, step, columns, key, assignment, fact, referred, facts, row,
      )
    }
  }
}
