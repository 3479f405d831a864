// Why a rewriting whose evidence passes the check keeps its promise.

part of rewriting

// For each scan, the values of its view's variables that produced the row that the scan found.
spec data Witnesses { by_scan: List<Assignment> }

spec fn is_witness(witness: Assignment, scan: Scan, assignment: Assignment, facts: [Fact]) -> Bool {
  spells(scan.view.definition.head, witness, values_of(scan.terms, assignment))
    and matches_all(scan.view.definition.body, witness, facts)
}

spec fn are_witnesses(
  witnesses: Witnesses,
  scans: [Scan],
  assignment: Assignment,
  facts: [Fact],
) -> Bool {
  witnesses.by_scan.size == scans.size
    and every i, scan in scans { is_witness(witnesses.by_scan[i], scan, assignment, facts) }
}

proof fn witnesses_exist(scans: [Scan], assignment: Assignment, facts: [Fact]) {
  require finds_rows(scans, assignment, facts)
  claim any witnesses: Witnesses { are_witnesses(witnesses, scans, assignment, facts) }

  if scans.last() is some(last) {
    earlier = scans[..scans.size - 1]
    witnesses_exist(earlier, assignment, facts)
    prove every known: Witnesses {
      every witness: Assignment {
        if are_witnesses(known, earlier, assignment, facts)
            and is_witness(witness, last, assignment, facts) {
          are_witnesses(Witnesses { by_scan: known.by_scan + [witness] }, scans, assignment, facts)
        }
      }
    }
  } else {
    prove are_witnesses(Witnesses { by_scan: [] }, scans, assignment, facts)
  }
}

spec fn source_value(source: Source, assignment: Assignment, witnesses: Witnesses) -> Value {
  match source {
    :shown(term) => value_of(term, assignment)
    :hidden(scan, name) => if scan < witnesses.by_scan.size {
      value_of(:variable(name), witnesses.by_scan[scan])
    } else {
      :number(0)
    }
  }
}

// Gives each of these variables of the query the value of its source.
spec fn traced(
  names: [Text],
  sources: Map<Text, Source>,
  assignment: Assignment,
  witnesses: Witnesses,
) -> Assignment {
  claim every name in names {
    if sources.get(name) is some(source) {
      result.values.get(name) == source_value(source, assignment, witnesses)
    }
  }

  name = names.last() else return Assignment { values: SpecMap() }
  rest = traced(names[..names.size - 1], sources, assignment, witnesses)
  source = sources.get(name) else return rest
  Assignment { values: rest.values.with_entry(name, source_value(source, assignment, witnesses)) }
}

spec fn follows(
  answer: Assignment,
  sources: Map<Text, Source>,
  assignment: Assignment,
  witnesses: Witnesses,
) -> Bool {
  every name, source in sources {
    answer.values.get(name) == source_value(source, assignment, witnesses)
  }
}

// A pattern of the query matches the same fact as the view's pattern that stands for it.
proof fn pattern_is_matched(
  rewriting: Rewriting,
  pattern: Pattern,
  place: Match,
  answer: Assignment,
  assignment: Assignment,
  witnesses: Witnesses,
  facts: [Fact],
) {
  require is_match(rewriting, pattern, place)
  require are_witnesses(witnesses, rewriting.scans, assignment, facts)
  require follows(answer, rewriting.evidence.sources, assignment, witnesses)
  claim meaning.matches(pattern, answer, facts)
}

proof fn witnessed_row_is_right(
  rewriting: Rewriting,
  query: Query,
  assignment: Assignment,
  witnesses: Witnesses,
  facts: [Fact],
  row: [Value],
) {
  require lies_within(rewriting, query), spells(rewriting.head, assignment, row)
  require are_witnesses(witnesses, rewriting.scans, assignment, facts)
  claim gives(query, facts, row)

  sources = rewriting.evidence.sources
  answer = traced(sources.keys(), sources, assignment, witnesses)
  prove follows(answer, sources, assignment, witnesses)
  prove spells(query.head, answer, row)
  prove every i, pattern in query.body { meaning.matches(pattern, answer, facts) } by {
    pattern_is_matched(
      rewriting,
      pattern,
      rewriting.evidence.matches[i],
      answer,
      assignment,
      witnesses,
      facts,
    )
  }
}

proof fn no_row_is_wrong(rewriting: Rewriting, query: Query, facts: [Fact], row: [Value]) {
  require lies_within(rewriting, query)
  claim if rewriting_gives(rewriting, facts, row) { gives(query, facts, row) }

  prove every assignment: Assignment {
    if spells(rewriting.head, assignment, row) and finds_rows(rewriting.scans, assignment, facts) {
      gives(query, facts, row)
    }
  } by {
    witnesses_exist(rewriting.scans, assignment, facts)
    prove every witnesses: Witnesses {
      if are_witnesses(witnesses, rewriting.scans, assignment, facts) { gives(query, facts, row) }
    } by {
      witnessed_row_is_right(rewriting, query, assignment, witnesses, facts, row)
    }
  }
}

// The values that answer the query also answer the rewriting, since each view maps into the query.
proof fn no_row_is_missed(rewriting: Rewriting, query: Query, facts: [Fact], row: [Value]) {
  require loses_nothing(rewriting, query)
  claim if gives(query, facts, row) { rewriting_gives(rewriting, facts, row) }

  prove every answer: Assignment {
    if matches_all(query.body, answer, facts) { finds_rows(rewriting.scans, answer, facts) }
  } by {
    prove every i, scan in rewriting.scans {
      gives(scan.view.definition, facts, values_of(scan.terms, answer))
    } by {
      match_is_pulled_back(
        rewriting.evidence.view_mappings[i],
        scan.view.definition,
        scan.terms,
        query.body,
        answer,
        facts,
        values_of(scan.terms, answer),
      )
    }
  }
}

proof fn promise_follows(rewriting: Rewriting, query: Query) {
  claim if lies_within(rewriting, query)
      and (not rewriting.is_exact or loses_nothing(rewriting, query)) {
    keeps_its_promise(rewriting, query)
  }

  if lies_within(rewriting, query) {
    prove every facts: List<Fact> {
      every row: List<Value> {
        if rewriting_gives(rewriting, facts, row) { gives(query, facts, row) }
      }
    } by {
      no_row_is_wrong(rewriting, query, facts, row)
    }
  }

  if loses_nothing(rewriting, query) {
    prove every facts: List<Fact> {
      every row: List<Value> {
        if gives(query, facts, row) { rewriting_gives(rewriting, facts, row) }
      }
    } by {
      no_row_is_missed(rewriting, query, facts, row)
    }
  }
}
