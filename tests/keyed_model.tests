// The plain model of keys and references. It mends data until it obeys them, one fault at a time,
// and uses none of the package's searches or checks.

import random { Rng }
import rewriter { Declaration, Fact, Pattern, Query, Rewriting, Schema, Term, Value, View }
import ./model { Row, Witness, gives_row, patterns_of }

// A frozen variable starts with ?, and a value that's hidden or made up starts with #.
fn starts_with(value: Value, mark: Str) -> Bool { value is :text(text) and text.starts_with(mark) }

fn is_unknown(value: Value) -> Bool { starts_with(value, "?") or starts_with(value, "#") }

fn values_at(fact: Fact, columns: [Size]) -> Row { columns.map(column => fact.values[column]) }

// Two different values that a key says are the same.
fn clash_in(facts: [Fact], declarations: [Declaration]) -> (Value, Value)? {
  for declaration in declarations {
    :key(name, columns) = declaration else continue
    rows = facts.filter(fact => fact.relation == name)
    for one in rows {
      for other in rows {
        if values_at(one, columns) != values_at(other, columns) { continue }
        for i, value in one.values {
          if value != other.values[i] { return (value, other.values[i]) }
        }
      }
    }
  }

  none
}

// A row that a reference calls for, and that isn't there.
fn missing_from(facts: [Fact], declarations: [Declaration]) -> Fact? {
  for declaration in declarations {
    :reference(name, columns, target, key) = declaration else continue
    for fact in facts.filter(each => each.relation == name) {
      wanted = values_at(fact, columns)
      if facts.any(other => other.relation == target and values_at(other, key) == wanted) {
        continue
      }

      number = unused_number(facts)
      var values = List.filled_by(width_of(target, declarations), i => Value.text("#{number}.{i}"))
      for i, column in key { values[column] = wanted[i] }
      return Fact { relation: target, values }
    }
  }

  none
}

// The data may already have values that were made up when other data was mended.
fn unused_number(facts: [Fact]) -> Int {
  var number = Int(facts.size)
  while facts.any(fact => fact.values.any(value => starts_with(value, "#{number}."))) {
    number += 1
  }

  number
}

fn width_of(relation: Str, declarations: [Declaration]) -> Size {
  for each in declarations {
    if each is :relation(name, width) and name == relation { return width }
  }

  panic("{relation} isn't declared")
}

// The least data that obeys the declarations and has these rows, for some choice of the unknown
// values. It's none if there's no such data. Each row keeps its position.
pub fn mended(take facts: List<Fact>, declarations: [Declaration]) -> List<Fact>? {
  loop {
    if clash_in(facts, declarations) is some((one, other)) {
      (lost, kept) = if starts_with(one, "#") or not is_unknown(other) {
        (one, other)
      } else {
        (other, one)
      }

      if not is_unknown(lost) { return none }

      for edit fact in facts {
        for edit value in fact.values {
          if value == lost { value = kept }
        }
      }
    } else {
      facts.push(missing_from(facts, declarations) else return facts)
    }
  }
}

pub fn witness(row: Row, facts: [Fact], schema: Schema) -> Witness? {
  all = try mended([Fact { relation: "the row", values: row }] + facts, schema.declarations)
  Witness { row: all[0].values, facts: Set.of(all[1..]).keys() }
}

// It's none if the query is always empty.
pub fn own_data(query: Query, schema: Schema) -> Witness? {
  witness(model.frozen_row(query.head), model.frozen_facts(query.body), schema)
}

pub fn is_within(inner: Query, outer: Query, schema: Schema) -> Bool {
  own = own_data(inner, schema) else return true
  model.answers(outer, own.facts).has(own.row)
}

// The least data on which the views have these rows, and what `row` is there.
pub fn implied_data(row: Row, saved: [Fact], views: [View], schema: Schema) -> Witness? {
  witness(row, model.implied_facts(views, saved), schema)
}

// Whether the query has `row` among its answers on any data on which the views have these rows.
pub fn vouches_for(row: Row, query: Query, saved: [Fact], views: [View], schema: Schema) -> Bool {
  own = implied_data(row, saved, views, schema) else return false
  model.answers(query, own.facts).has(own.row)
}

// The least data on which the rewriting gives a row, or none if it's always empty.
pub fn least_data(rewriting: Rewriting, views: [View], schema: Schema) -> Witness? {
  scans = model.frozen_facts(patterns_of(rewriting))
  implied_data(model.frozen_row(rewriting.head), scans, views, schema)
}

pub fn has_needless_scan(rewriting: Rewriting, views: [View], schema: Schema) -> Bool {
  head = model.frozen_row(rewriting.head)
  scans = model.frozen_facts(patterns_of(rewriting))
  any i in 0..scans.size {
    implied_data(head, scans[..i] + scans[i + 1..], views, schema) is some(rest)
      and gives_row(rewriting, rest, views)
  }
}

// The query's answers that have no hidden value.
pub fn vouched_rows(query: Query, facts: [Fact]) -> Set<Row> {
  model.answers(query, facts).filter(row => not row.any(value => starts_with(value, "#")))
}

// The last of these is never declared.
const relations: List<(Text, Size)> = [("a", 3), ("b", 3), ("c", 3), ("d", 2), ("e", 2)]

fn random_columns(edit rng: Rng, width: Size, count: Size) -> List<Size> {
  rng.sample(List.filled_by(width, i => Size(i)), count)
}

// A relation has up to two keys, which may overlap, and refers only to those after it.
pub fn random_schema(edit rng: Rng) -> Schema {
  var declarations = List<Declaration>(), keys = List<(Text, List<Size>)>()
  for (name, width) in reverse relations[..4] {
    declarations.push(:relation(name, width))
    for _ in 0..rng.below(3) {
      (target, key) = rng.choice(keys) else continue
      declarations.push(:reference(name, random_columns(edit rng, width, key.size), target, key))
    }

    for chance in [0.85, 0.3] {
      if not rng.chance(chance) { continue }

      count = if rng.chance(0.25) { 2 } else { 1 }
      columns: List<Size> = if chance > 0.5 and count == 1 {
        [0]
      } else {
        random_columns(edit rng, width, count)
      }

      declarations.push(:key(name, columns.reversed()))
      keys.push((name, columns))
    }
  }

  Schema.new(declarations)
}

const variables: List<Text> = ["x", "y", "z", "w", "u", "v", "_1", "_2"]

fn random_term(edit rng: Rng) -> Term {
  if rng.chance(0.1) { return :constant(:number(rng.below(2))) }
  :variable(variables[rng.below(variables.size)])
}

// Most patterns are joined to an earlier one, by a reference or by one of its terms.
fn random_pattern(edit rng: Rng, earlier: [Pattern], schema: Schema) -> Pattern {
  (relation, width) = relations[rng.below(relations.size)]
  var terms = List.filled_by(width, _ => random_term(edit rng))
  other = rng.choice(earlier) else return Pattern { relation, terms }
  if rng.chance(0.4) { terms[0] = other.terms[rng.below(other.terms.size)] }

  for each in schema.declarations {
    :reference(name, columns, target, key) = each else continue
    for i, column in columns {
      if (name, target) == (other.relation, relation) { terms[key[i]] = other.terms[column] }
      if (target, name) == (other.relation, relation) { terms[column] = other.terms[key[i]] }
    }
  }

  Pattern { relation, terms }
}

// It isn't always empty.
pub fn random_query(edit rng: Rng, schema: Schema, width: Size, most_patterns: Size) -> Query {
  loop {
    var body = List<Pattern>()
    for _ in 0..=rng.below(most_patterns) {
      pattern = random_pattern(edit rng, body, schema)
      body.push(pattern)
    }

    query = Query.new("q", model.random_head(edit rng, body, width), body)
    if own_data(query, schema) is not none { return query }
  }
}

// Views that are mostly cut from the query, and often show a key and hide other columns.
pub fn random_views(edit rng: Rng, schema: Schema, query: Query) -> List<View> {
  List.filled_by(2 + rng.below(4), index => {
    definition = random_definition(edit rng, schema, query, "v{index}")
    View { definition, cost: rng.below(6) }
  })
}

fn random_definition(edit rng: Rng, schema: Schema, query: Query, name: Str) -> Query {
  loop {
    count = 1 + rng.below(min(2, query.body.size))
    var body = rng.sample(query.body, count)
    while rng.chance(0.35) {
      pattern = random_pattern(edit rng, body, schema)
      body.push(pattern)
    }

    if body.size > 1 and rng.chance(0.2) { _ = body.remove(0) }
    for i, edit pattern in body {
      for column, edit term in pattern.terms {
        if rng.chance(0.15) { term = :variable("p{i}_{column}") }
        if rng.chance(0.04) { term = random_term(edit rng) }
      }
    }

    firsts = body.map(pattern => pattern.terms[0])
    head = Set.of(body.flat_map(pattern => pattern.terms))
      .keys()
      .filter(term => rng.chance(if firsts.has(term) { 0.8 } else { 0.55 }))
    definition = Query.new(name, head, body)
    if own_data(definition, schema) is not none { return definition }
  }
}

pub fn random_problem(edit rng: Rng) -> (Schema, Query, List<View>) {
  schema = random_schema(edit rng)
  width = rng.below(4)
  query = random_query(edit rng, schema, width, 3)
  views = random_views(edit rng, schema, query)
  (schema, query, views)
}

// Some views' rows, the least data that has them, and the one row there that they're all about.
// `by_key` is as much of that row as follows from the key, with no link through any other row.
pub data Parts { saved: List<Fact>, facts: List<Fact>, whole: Fact, by_key: Fact }

// A row from each of some views, which agree on one key of the relation and on nothing else. It's
// none if no view shows that key, or if they clash.
pub fn random_parts(edit rng: Rng, relation: Str, views: [View], schema: Schema) -> Parts? {
  keys = schema.declarations.filter_map(
    each => if each is :key(name, columns) and name == relation { columns } else { none }
  )
  key = try rng.choice(keys)
  var saved = List<Fact>()
  for number, view in rng.sample(views, min(views.size, 3)) {
    own = view.definition
    pattern = rng.choice(own.body.filter(each => each.relation == relation)) else continue
    shown = key.map(column => pattern.terms[column])
    if not shown.all(term => term is :variable(_) and own.head.has(term)) { continue }

    values = own.head.map(term => match term {
      :variable(name) =>
        Value.text(if shown.find(term) is some(i) { "?key {i}" } else { "?{number} {name}" })
      :constant(value) => value
    })

    saved.push(Fact { relation: own.name, values })
  }

  values = List.filled_by(key.size, i => Value.text("?key {i}"))
  data = try implied_data(values, saved, views, schema)
  whole = try row_with_key(data, relation, key)

  var apart = List<Fact>()
  for number, row in saved {
    own = try row_with_key(try implied_data(values, [row], views, schema), relation, key)
    apart.push(Fact { relation, values: own.values.map(value => hidden_in(number, value)) })
  }

  // A key of no columns makes all of the rows one.
  by_key = (try mended(apart, [:key(relation, [])]))[0]
  Parts { saved, facts: data.facts, whole, by_key }
}

// The relation's row that has the witness's row as its key.
fn row_with_key(data: Witness, relation: Str, key: [Size]) -> Fact? {
  data.facts.first_where(fact => fact.relation == relation and values_at(fact, key) == data.row)
}

// Keeps what one view hides apart from what the others do.
fn hidden_in(view: Size, value: Value) -> Value {
  if starts_with(value, "#") { :text("#{view} {value}") } else { value }
}

// Data that obeys these keys and references, and needn't obey the schema's others.
pub fn random_facts(edit rng: Rng, schema: Schema, relied_on: [Declaration]) -> List<Fact> {
  declarations = schema.declarations.filter(each => each is :relation(_, _)) + relied_on
  var facts = List<Fact>()
  for _ in 0..rng.below(16) {
    (relation, width) = relations[rng.below(relations.size)]
    fact = Fact { relation, values: List.filled_by(width, _ => Value.number(rng.below(3))) }
    facts = mended(facts + [fact], declarations) else continue
  }

  Set.of(facts).keys()
}

// The schema without one key or reference, or any reference that it leaves without a key.
pub fn without(schema: Schema, left_out: Declaration) -> Schema {
  var rest = schema.declarations.filter(each => each != left_out)
  loop {
    return Schema.new(copy rest) catch error {
      rest.retain(each => each != error.culprit)
      continue
    }
  }
}
