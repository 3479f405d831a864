// Rewritings, and the check that each one has to pass before it's returned.

part proofs/rewriting

import ./containment { Containment }
import ./mapping { Mapping, maps_into, match_is_pulled_back }
import ./meaning { Assignment, Fact, gives, matches_all, spells, upholds, value_of, values_of }
import ./query { Pattern, Query, Term, Value, pattern_text }
import ./schema { Declaration, Schema }

// A query whose answers have been saved. `cost` is what it takes to read them once, in any unit.
pub data View { definition: Query, cost: Size = 1 }

// One reading of a view, with a term for each column of its head.
pub data Scan { view: Frozen<View>, terms: List<Term> }

// A query that reads only views. It gives a row for `head` whenever its variables can be given
// values that turn each scan's terms into one of that view's saved rows.
pub data Rewriting {
  name: Text,
  head: List<Term>,
  scans: List<Scan>,
  // If this is false the rewriting is partial: its rows are right, but some may be missing.
  is_exact: Bool,
  evidence: Evidence,
}

pub data Evidence {
  // Where each of the query's variables gets its value.
  sources: Map<Text, Source>,
  // For each of the query's patterns, the pattern inside a view that stands for it.
  matches: List<Match>,
  // If the rewriting is exact, a mapping for each scan, from its view's variables into the query.
  // These show that the views filter out no row that the query wants.
  view_mappings: List<Mapping>,
  // This is there if the rewriting rests on declarations. A call with a schema may also give it to
  // one that rests on nothing. The fields above are then about its query, in place of the one that
  // was asked.
  unfolded: Unfolded? = none,
}

// The rewriting with each scan replaced by its view's patterns, and how that compares with the
// query that was asked. Only an exact rewriting covers it.
pub data Unfolded { query: Query, within_asked: Containment, covers_asked: Containment? }

// Either a term of the rewriting, or a variable that the view of the scan at this position hides.
pub type Source = shown(Term) | hidden(Size, Text)

// Positions in the rewriting's scans, and in the body of that scan's view.
pub data Match { scan: Size, pattern: Size }

Scan is Shown {
  fn text(self) -> Text { pattern_text(@view.definition.name, @terms) }
}

Rewriting is Shown {
  fn text(self) -> Text {
    "{pattern_text(@name, @head)} :- {@scans.map(scan => "{scan}").join(", ")}"
  }
}

// The total is wider than a view's cost, so that it can't overflow.
pub fn Rewriting.cost(self) -> i128 {
  claim result == @scans.sum(scan => scan.view.cost)

  @scans.sum(scan => i128(scan.view.cost))
}

// Whether the evidence shows that this is a rewriting of `query`, and an exact one if it says so.
// It takes the scans' views on trust, so for a rewriting from elsewhere, ask `reads_only` too. It's
// false if the evidence has an unfolded part, so for one from a call with a schema, use
// `is_proved_under`.
pub fn Rewriting.is_proved_for(self, query: Query) -> Bool {
  claim never panics
  claim if result { keeps_its_promise(self, query) }
  claim if result { relies_on_no_hidden_column(self, query) }

  @evidence.unfolded is none and @maps_plainly(query)
}

// Like `is_proved_for`, but the evidence may use these declarations.
pub fn Rewriting.is_proved_under(self, schema: Schema, query: Query) -> Bool {
  claim never panics
  claim if result { keeps_its_promise_under(self, query, schema, @used()) }
  claim if result {
    every each in @used() { schema.declarations.has(each) }
  }

  claim if result { joins_only_on_shown_columns(self, query) }

  unfolded = @evidence.unfolded else return @maps_plainly(query)
  @maps_plainly(unfolded.query)
    and unfolded.within_asked.is_proved_under(schema, unfolded.query, query)
    and (not @is_exact
      or (unfolded.covers_asked is some(covers)
        and covers.is_proved_under(schema, query, unfolded.query)))
}

// The keys and references that the evidence uses, each once. On data that breaks one of them, the
// rewriting may give wrong rows or miss some.
pub fn Rewriting.rests_on(self) -> List<Declaration> {
  claim never panics
  claim every each: Declaration { result.has(each) == @used().has(each) }

  unfolded = @evidence.unfolded else return []
  var all = unfolded.within_asked.rests_on()
  if @is_exact and unfolded.covers_asked is some(covers) { all.append(covers.rests_on()) }
  Set.of(all).keys()
}

pub spec fn Rewriting.used(self) -> [Declaration] {
  unfolded = @evidence.unfolded else return []
  if @is_exact and unfolded.covers_asked is some(covers) {
    unfolded.within_asked.used() + covers.used()
  } else {
    unfolded.within_asked.used()
  }
}

// Whether the mappings alone show that this is a rewriting of `query`.
fn Rewriting.maps_plainly(self, query: Query) -> Bool {
  claim never panics
  claim if result { keeps_its_promise(self, query) } by { promise_follows(self, query) }
  claim if result { relies_on_no_hidden_column(self, query) }

  lies_within(self, query) and (not @is_exact or loses_nothing(self, query))
}

// Whether each view that this reads is one of these, with the same definition and cost.
pub fn Rewriting.reads_only(self, views: [View]) -> Bool {
  claim result == every scan in @scans {
    any view in views { view == scan.view.value }
  }

  @scans.all(scan => views.has(scan.view.value))
}

// Whether `row` is one of the rewriting's answers, when each view holds its answers on `facts`.
pub spec fn rewriting_gives(rewriting: Rewriting, facts: [Fact], row: [Value]) -> Bool {
  any assignment: Assignment {
    spells(rewriting.head, assignment, row) and finds_rows(rewriting.scans, assignment, facts)
  }
}

spec fn finds_rows(scans: [Scan], assignment: Assignment, facts: [Fact]) -> Bool {
  every scan in scans {
    gives(scan.view.definition, facts, values_of(scan.terms, assignment))
  }
}

// On any data, the rewriting gives no wrong row, and if it's marked exact then it misses none.
pub spec fn keeps_its_promise(rewriting: Rewriting, query: Query) -> Bool {
  every facts: List<Fact> {
    every row: List<Value> {
      if rewriting.is_exact {
        rewriting_gives(rewriting, facts, row) == gives(query, facts, row)
      } else {
        not rewriting_gives(rewriting, facts, row) or gives(query, facts, row)
      }
    }
  }
}

// The same, on any data that keeps to these declarations.
pub spec fn keeps_its_promise_under(
  rewriting: Rewriting,
  query: Query,
  schema: Schema,
  relied_on: [Declaration],
) -> Bool {
  every facts: List<Fact> {
    every row: List<Value> {
      if upholds(facts, schema, relied_on) {
        if rewriting.is_exact {
          rewriting_gives(rewriting, facts, row) == gives(query, facts, row)
        } else {
          not rewriting_gives(rewriting, facts, row) or gives(query, facts, row)
        }
      }
    }
  }
}

// It has the query's name and evidence that passes the check, rests only on what's declared, keeps
// its promise on any data that obeys just that, and joins on no hidden column.
pub spec fn is_sound_under(rewriting: Rewriting, query: Query, schema: Schema) -> Bool {
  opaque
  rewriting.name == query.name
    and rewriting.is_proved_under(schema, query)
    and keeps_its_promise_under(rewriting, query, schema, rewriting.used())
    and joins_only_on_shown_columns(rewriting, query)
    and every each in rewriting.used() { schema.declarations.has(each) }
}

// Where there's an unfolded query, only a key's step can make a hidden column equal to another.
pub spec fn joins_only_on_shown_columns(rewriting: Rewriting, query: Query) -> Bool {
  match rewriting.evidence.unfolded {
    some(unfolded) => relies_on_no_hidden_column(rewriting, unfolded.query)
    none => relies_on_no_hidden_column(rewriting, query)
  }
}

// Each of the query's columns is read from a column inside a view. If the view hides that column,
// then the query doesn't return it or compare it with a constant, and any join on it is one that
// the view has already made, within the same scan.
pub spec fn relies_on_no_hidden_column(rewriting: Rewriting, query: Query) -> Bool {
  every i, pattern in query.body {
    every column, term in pattern.terms {
      read_from(rewriting, i, column) is some((scan, view, inner))
        and (inner is :constant(_)
          or view.head.has(inner)
          or (term is :variable(_)
            and not query.head.has(term)
            and is_only_read_from(rewriting, query, term, scan, inner)))
    }
  }
}

spec fn is_only_read_from(
  rewriting: Rewriting,
  query: Query,
  term: Term,
  scan: Size,
  inner: Term,
) -> Bool {
  every i, pattern in query.body {
    every column, other in pattern.terms {
      other != term
        or (read_from(rewriting, i, column) is some(from) and from.0 == scan and from.2 == inner)
    }
  }
}

// The scan, its view and the term in that view, for one column of one of the query's patterns.
spec fn read_from(rewriting: Rewriting, pattern: Int, column: Int) -> (Size, Query, Term)? {
  place = rewriting.evidence.matches.get(pattern) else return none
  scan = rewriting.scans.get(place.scan) else return none
  inner = scan.view.definition.body.get(place.pattern) else return none
  term = inner.terms.get(column) else return none
  (place.scan, scan.view.definition, term)
}

// The sources turn the query's head into the rewriting's, and each of its patterns into a view's.
fn lies_within(rewriting: Rewriting, query: Query) -> Bool {
  Evidence { sources, matches, .. } = rewriting.evidence
  if rewriting.head.size != query.head.size or matches.size != query.body.size { return false }

  (every i, term in query.head { query_source(sources, term) == :shown(rewriting.head[i]) })
    and every i, pattern in query.body { is_match(rewriting, pattern, matches[i]) }
}

fn is_match(rewriting: Rewriting, pattern: Pattern, place: Match) -> Bool {
  scan = rewriting.scans.get(place.scan) else return false
  inner = scan.view.definition.body.get(place.pattern) else return false
  if scan.terms.size != scan.view.definition.head.size { return false }
  if inner.relation != pattern.relation or inner.terms.size != pattern.terms.size { return false }

  every i, term in pattern.terms {
    query_source(rewriting.evidence.sources, term) == view_source(scan, place.scan, inner.terms[i])
  }
}

fn query_source(sources: Map<Text, Source>, term: Term) -> Source? {
  match term {
    :variable(name) => try sources.get(name)
    :constant(_) => :shown(term)
  }
}

// What a term inside a view stands for, in the scan at this position.
internal fn view_source(scan: Scan, position: Size, term: Term) -> Source {
  require scan.terms.size == scan.view.definition.head.size

  :variable(name) = term else return :shown(term)
  column = scan.view.definition.head.find(term) else return :hidden(position, name)
  :shown(scan.terms[column])
}

// An exact rewriting is written in the query's own variables, and each view maps into the query.
fn loses_nothing(rewriting: Rewriting, query: Query) -> Bool {
  mappings = rewriting.evidence.view_mappings
  if rewriting.head != query.head or mappings.size != rewriting.scans.size { return false }

  every i, scan in rewriting.scans {
    maps_into(mappings[i], scan.view.definition, scan.terms, query.body)
  }
}
