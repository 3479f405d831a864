// A plain model to test against. It answers queries by running them on data, with nested loops, and
// uses none of the package's searches or checks.

import random { Rng }
import rewriter { Fact, Pattern, Query, Rewriting, Term, Value, View }

pub type Row = List<Value>

pub fn run(head: [Term], body: [Pattern], facts: [Fact]) -> Set<Row> {
  var matches: List<Map<Text, Value>> = [Map()]
  for i, pattern in body {
    rows = facts.filter(fact => fact.relation == pattern.relation)
    matches = matches.flat_map(known => rows.filter_map(fact => matched(known, pattern, fact)))

    // Forgetting the variables that aren't used again keeps cross products small.
    later = head + body[i + 1..].flat_map(each => each.terms)
    for edit known in matches { known.retain((name, _) => later.has(:variable(name))) }
    matches = Set.of(matches.map(known => known.map((name, value) => (name, value))))
      .map(pairs => Map.of_pairs(pairs))
  }

  Set.of(matches.map(known => head.map(term => match term {
    :variable(name) => known[name]
    :constant(value) => value
  })))
}

fn matched(take known: Map<Text, Value>, pattern: Pattern, fact: Fact) -> Map<Text, Value>? {
  for i, term in pattern.terms {
    expected = match term {
      :variable(name) => known.get_or_insert(name, fact.values[i])
      :constant(value) => value
    }

    if expected != fact.values[i] { return none }
  }

  known
}

pub fn answers(query: Query, facts: [Fact]) -> Set<Row> { run(query.head, query.body, facts) }

// Turns each variable into a value of its own. No test uses a constant that starts with ?.
pub fn frozen_row(terms: [Term]) -> Row {
  terms.map(term => match term {
    :variable(name) => :text("?{name}")
    :constant(value) => value
  })
}

// The data that has just what these patterns ask for. If any data can show that a query's answers
// don't lie within another's, this can.
pub fn frozen_facts(body: [Pattern]) -> List<Fact> {
  body.map(pattern => Fact { relation: pattern.relation, values: frozen_row(pattern.terms) })
}

pub fn is_within(inner: Query, outer: Query) -> Bool {
  answers(outer, frozen_facts(inner.body)).has(frozen_row(inner.head))
}

// What the views hold on this data, as a relation for each.
pub fn saved_rows(views: [View], facts: [Fact]) -> List<Fact> {
  views.flat_map(view => {
    answers(view.definition, facts).map(values => Fact { relation: view.definition.name, values })
  })
}

// The least that the source must hold for the views to have these rows. Each value that a view hid
// becomes a text that starts with #, and is unlike any other.
pub fn implied_facts(views: [View], saved: [Fact]) -> List<Fact> {
  var facts = List<Fact>()
  for number, row in saved {
    view =
      views.first_where(each => each.definition.name == row.relation) else panic("no such view")
    for pattern in view.definition.body {
      values = pattern.terms.map(term => match view.definition.head.find(term) {
        some(column) => row.values[column]
        none => if term is :constant(value) { value } else { :text("#{number} {term}") }
      })

      facts.push(Fact { relation: pattern.relation, values })
    }
  }

  facts
}

// A row, and the least data on which it's given.
pub data Witness { row: Row, facts: List<Fact> }

// The least data on which the views have these rows, if nothing is declared.
pub fn implied_data(row: Row, saved: [Fact], views: [View]) -> Witness {
  Witness { row, facts: implied_facts(views, saved) }
}

// The rewriting's scans, as patterns that the model can run on the views' rows.
pub fn patterns_of(rewriting: Rewriting) -> List<Pattern> {
  rewriting.scans.map(scan => Pattern { relation: scan.view.definition.name, terms: scan.terms })
}

// What the rewriting gives when the views hold these rows.
pub fn rows_of(rewriting: Rewriting, saved: [Fact]) -> Set<Row> {
  run(rewriting.head, patterns_of(rewriting), saved)
}

// If it gives this row on its least data, it gives every row of whatever that data was made for.
pub fn gives_row(rewriting: Rewriting, data: Witness, views: [View]) -> Bool {
  rows_of(rewriting, saved_rows(views, data.facts)).has(data.row)
}

// The answers that follow from the views' rows, whatever else the source holds.
pub fn certain_answers(query: Query, views: [View], saved: [Fact]) -> Set<Row> {
  rows = answers(query, implied_facts(views, saved))
  rows.filter(row => not row.any(value => value is :text(text) and text.starts_with("#")))
}

pub fn total_cost(views: [View], saved: [Fact]) -> Int {
  saved.sum(row => views.sum(view => if view.definition.name == row.relation {
    Int(view.cost)
  } else {
    0
  }))
}

// The same for two lists of rows just if they differ only in their order, and in which values stand
// for the variables that were made up. It tries every order.
pub fn outline(rows: [Fact], head: Row) -> Text {
  var orders: List<List<Fact>> = [[]]
  for row in rows {
    orders =
      orders.flat_map(order => List.filled_by(order.size + 1, i => order[..i] + [row] + order[i..]))
  }

  texts = orders.map(order => {
    var numbers = Map<Value, Int>()
    order
      .map(row => {
        values = row.values.map(value => {
          is_made_up = value is :text(text) and (text.starts_with("?_") or text.starts_with("#"))
          if is_made_up and not head.has(value) {
            "_{numbers.get_or_insert(value, numbers.size)}"
          } else {
            "{value}"
          }
        })

        "{row.relation}{values}"
      })
      .join(" ")
  })

  "{head} {texts.min() else panic("there's no order")}"
}

// There are few relations, variables and constants, so that random queries often overlap. One
// variable has a name like those that the package makes up, and each text could be mistaken for a
// number or a variable.
const relations: List<(Text, Size)> = [
  ("e", 2),
  ("e", 2),
  ("e", 2),
  ("e", 2),
  ("f", 2),
  ("r", 1),
  ("t", 3),
  ("open", 0),
]

const variables: List<Text> = ["x", "y", "z", "w", "_1"]

const constants: List<Value> = [
  :number(0),
  :number(1),
  :number(1),
  :text("1"),
  :text("x"),
  :text("_1"),
]

fn random_value(edit rng: Rng) -> Value { constants[rng.below(constants.size)] }

fn random_term(edit rng: Rng) -> Term {
  if rng.chance(0.15) { return :constant(random_value(edit rng)) }
  :variable(variables[rng.below(variables.size)])
}

fn random_pattern(edit rng: Rng) -> Pattern {
  (relation, width) = relations[rng.below(relations.size)]
  Pattern { relation, terms: List.filled_by(width, _ => random_term(edit rng)) }
}

// It uses only three values, so that its rows often join. One of them is in no query.
pub fn random_facts(edit rng: Rng) -> List<Fact> {
  values: List<Value> = [random_value(edit rng), random_value(edit rng), :number(2)]
  List.filled_by(rng.below(20), _ => {
    (relation, width) = relations[rng.below(relations.size)]
    Fact { relation, values: List.filled_by(width, _ => values[rng.below(3)]) }
  })
}

pub fn random_body(edit rng: Rng, most_patterns: Size) -> List<Pattern> {
  List.filled_by(1 + rng.below(most_patterns), _ => random_pattern(edit rng))
}

pub fn random_head(edit rng: Rng, body: [Pattern], width: Size) -> List<Term> {
  terms = body.flat_map(pattern => pattern.terms)
  List.filled_by(width, _ => if terms.is_empty() or rng.chance(0.05) {
    :constant(random_value(edit rng))
  } else {
    terms[rng.below(terms.size)]
  })
}

pub fn random_query(edit rng: Rng, width: Size, most_patterns: Size) -> Query {
  body = random_body(edit rng, most_patterns)
  Query.new("q", random_head(edit rng, body, width), body)
}

fn random_self_join(edit rng: Rng, width: Size, pattern_count: Size) -> Query {
  body = List.filled_by(pattern_count, _ => {
    Pattern { relation: "e", terms: List.filled_by(2, _ => random_term(edit rng)) }
  })

  Query.new("q", random_head(edit rng, body, width), body)
}

// Views that are mostly cut from the query, so that they often fit it, or nearly do.
pub fn random_views(edit rng: Rng, query: Query) -> List<View> {
  List.filled_by(1 + rng.below(5), index => {
    count = 1 + rng.below(min(3, query.body.size))
    var body = rng.sample(query.body, count)
    if rng.chance(0.25) { body.push(random_pattern(edit rng)) }
    if rng.chance(0.25) { body[0] = with_random_term(edit rng, body[0]) }

    var head = Set.of(body.flat_map(pattern => pattern.terms)).keys().filter(_ => rng.chance(0.8))
    if rng.chance(0.15) { head.append(random_head(edit rng, body, 1)) }
    View { definition: Query.new("v{index}", head, body), cost: rng.below(5) }
  })
}

// A query and its views. Half of the queries only join one relation to itself.
pub fn random_problem(edit rng: Rng) -> (Query, List<View>) {
  width = rng.below(3)
  query = if rng.chance(0.5) {
    random_self_join(edit rng, width, 3)
  } else {
    random_query(edit rng, width, 4)
  }

  views = random_views(edit rng, query)
  (query, views)
}

fn with_random_term(edit rng: Rng, take pattern: Pattern) -> Pattern {
  if pattern.terms.is_empty() { return pattern }

  column = rng.below(pattern.terms.size)
  pattern.terms[column] = random_term(edit rng)
  pattern
}

// Half of the time, adds a filter on two of the view's columns. Reading it once for two patterns
// then often gives fewer rows than reading it twice.
pub fn with_random_filter(edit rng: Rng, view: View) -> View {
  if rng.chance(0.5) { return view }

  plain = view.definition
  filter = Pattern { relation: "filter", terms: random_head(edit rng, plain.body, 2) }
  View { ..view, definition: Query.new(plain.name, plain.head, plain.body + [filter]) }
}

// One reading of a view, and the query's term for each of its variables that has been given one.
type Reading { view: Query, terms: Map<Term, Term> = Map() }

// Matches each of the query's patterns with one in a reading of a view, often one that has others
// already, and returns the rows that those readings ask of the views. It returns none if that would
// make two of the query's variables equal, fix one, or use a hidden column from outside.
pub fn random_readings(edit rng: Rng, query: Query, views: [View]) -> List<Fact>? {
  var readings = List<Reading>()
  for pattern in query.body {
    if readings.is_empty() or rng.chance(0.4) {
      readings.push(Reading { view: views[rng.below(views.size)].definition })
    }

    position = rng.below(readings.size)
    edit reading = readings[position]
    matches = reading.view.body.filter(each => each.relation == pattern.relation)
    for i, inner in (try rng.choice(matches)).terms {
      given = if inner is :constant(_) {
        inner
      } else {
        reading.terms.get_or_insert(inner, pattern.terms[i])
      }

      if given != pattern.terms[i] { return none }
    }
  }

  used = query.head + readings.flat_map(reading => reading.terms.values())
  var rows = List<Fact>()
  for number, reading in readings {
    for inner, term in reading.terms {
      is_private = term is :variable(_) and used.count(each => each == term) == 1
      if not reading.view.head.has(inner) and not is_private { return none }
    }

    terms = reading.view.head.map(inner => match inner {
      :variable(name) => reading.terms.get(inner) else :variable("{number} {name}")
      :constant(_) => inner
    })

    rows.push(Fact { relation: reading.view.name, values: frozen_row(terms) })
  }

  rows
}
