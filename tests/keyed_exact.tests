import random
import rewriter { Declaration, Fact, Misfit, Query, Rewriting, Schema, View }
import /test/support/shapes { star }
import ./helpers { ladder, shop, small_shop, summary, views_of }
import ./keyed_model
import ./model { Row, patterns_of }

fn found(query: Str, views: [(Str, Size)], schema: Schema = shop()) -> List<Rewriting> {
  rewriter.rewrite_exactly_under(schema, Query.parse(query), views_of(views))
}

fn exact(query: Str, views: [(Str, Size)], schema: Schema = shop()) -> List<Text> {
  found(query, views, schema).map(summary)
}

test "a row is put together through a chain of keys, some of which the query doesn't mention" {
  views: List<(Str, Size)> = [
    ("names(c, n) :- customers(c, n, _)", 1),
    ("cards(n, card) :- customers(c, n, _), cards(c, card)", 2),
    ("homes(card, city) :- customers(c, _, city), cards(c, card)", 4),
  ]

  schema = shop(adding: [
    :key("customers", [1]),
    :relation("cards", 2),
    :key("cards", [1]),
    :key("cards", [0]),
    :reference("customers", [0], "cards", [0]),
  ])

  expect exact("q(c, city) :- customers(c, _, city)", views, schema)
    == ["exact 7: q(c, city) :- names(c, _1), cards(_1, _2), homes(_2, city)"]
}

test "hidden columns agree if their views are joined on a key" {
  views: List<(Str, Size)> = [
    ("who(o, n) :- orders(o, c, _), customers(c, n, _)", 1),
    ("ships(o, city) :- orders(o, c, _), customers(c, _, city)", 2),
    ("homes(city) :- orders(_, c, _), customers(c, _, city)", 0),
  ]

  expect exact("q(n, city) :- orders(o, c, _), customers(c, n, city)", views)
    == ["exact 3: q(n, city) :- who(o, n), ships(o, city)"]
}

test "two that differ only in what the keys make equal are listed once" {
  views: List<(Str, Size)> = [
    ("left(c, n, city) :- customers(c, n, city)", 1),
    ("right(o, c, n) :- orders(o, c, _), customers(c, n, _)", 1),
  ]

  query = "q(o, a, b, city) :- orders(o, c, _), customers(c, a, _), customers(c, b, city)"
  expect exact(query, views) == ["exact 2: q(o, a, a, city) :- left(c, a, city), right(o, c, a)"]
}

test "a view is listed once, however many references lead to the row that it reads" {
  count = each(2, 3)
  var declarations: List<Declaration> = [
    :relation("users", 3),
    :key("users", [0, 1]),
    :relation("issues", 2 + count),
  ]
  for i in 0..count {
    declarations.push(:reference("issues", [0, 2 + i], "users", [0, 1]))
  }

  people = ", _".repeat(count)
  query = Query.parse("q(id) :- issues(_, id{people})")
  views = views_of([
    ("staffed(id, name) :- issues(t, id{people}), users(t, _, name)", 1),
    ("ids(id) :- issues(_, id{people})", 5),
  ])

  limits: List<Size?> = [2, none]
  limit = each(limits)
  schema = Schema.new(declarations)
  listed = rewriter.rewrite_under(schema, query, views, limit).rewritings
  expect listed.map(summary)
    == ["exact 1: q(id) :- staffed(id, _{count + 2})", "exact 5: q(id) :- ids(id)"]
  expect rewriter.rewrite_exactly_under(schema, query, views, limit) == listed
}

test "two that differ only in variables that the query names are both listed" {
  schema = Schema.new([
    :relation("users", 3),
    :key("users", [0, 1]),
    :relation("issues", 4),
    :reference("issues", [0, 2], "users", [0, 1]),
    :reference("issues", [0, 3], "users", [0, 1]),
  ])

  views = views_of([("staffed(id, u) :- issues(t, id, _, _), users(t, u, _)", 1)])
  named = Query.parse("q(id) :- issues(t, id, author, assignee)")
  expect rewriter.rewrite_under(schema, named, views).rewritings.map(summary)
    == ["exact 1: q(id) :- staffed(id, author)", "exact 1: q(id) :- staffed(id, assignee)"]

  unnamed = Query.parse("q(id) :- issues(t, id, _, _)")
  expect rewriter.rewrite_under(schema, unnamed, views).rewritings.map(summary)
    == ["exact 1: q(id) :- staffed(id, _1)"]
}

test "a rewriting rests on a key as it was written, and the check wants its columns in that order" {
  schema = Schema.new([:relation("stock", 4), :key("stock", [1, 0])])
  query = Query.parse("q(n, p) :- stock(s, i, n, p)")
  views = views_of([
    ("counts(s, i, n) :- stock(s, i, n, _)", 4),
    ("prices(s, i, p) :- stock(s, i, _, p)", 6),
  ])

  [only] =
    rewriter.rewrite_under(schema, query, views).rewritings else panic("there isn't just one")
  expect only.is_exact and only.cost() == 10
  expect only.rests_on().map(each => "{each}") == ["the key stock[1, 0]"]
  expect only.is_proved_under(schema, query)
  expect not only.is_proved_under(Schema.new([:relation("stock", 4), :key("stock", [0, 1])]), query)
}

test "evidence can have an unfolded part, though the rewriting rests on nothing" {
  query = Query.parse("q(o) :- orders(o, c), customers(c, name)")
  views = views_of([("sales(o, c, name) :- orders(o, c), customers(c, name)", 1)])
  listed = rewriter.rewrite_under(small_shop(), query, views).rewritings
  expect listed.map(summary) == ["exact 1: q(o) :- sales(o, c, _1)"]
  expect listed[0].rests_on().is_empty() and listed[0].evidence.unfolded is not none
  expect listed[0].is_proved_under(Schema.new([]), query) and not listed[0].is_proved_for(query)
}

test "a view that doesn't fit the declarations is refused, even if it's of no use" {
  view = each("v(c) :- customers(c, _)", "v(c) :- customers(c, _, 1), customers(c, _, 2)")
  _ = found("q(x) :- r(x)", [(view, 1)]) catch Misfit(error) {
    expect error.culprit == Query.parse(view)
    expect found("q(x) :- r(x)", [(view, 1)], Schema.new([])).is_empty()
    return
  }

  panic("it was accepted")
}

test "a key doesn't have each of a star's 8^8 scans made" {
  schema = Schema.new([:relation("attr", 3), :key("attr", [0, 1])])
  views = views_of([(star("v", 8), 1)])
  expect rewriter.rewrite_exactly_under(schema, Query.parse(star("q", 8)), views, 1).size == 1
}

test "2^40 routes of references aren't followed to relations that no view has" {
  views: List<(Str, Size)> = [("top(x) :- r0(x, y, _), r1(y, _, _)", 1)]
  expect exact("q(x) :- r0(x, _, _)", views, ladder()) == ["exact 1: q(x) :- top(x)"]
}

// Every set of the rows that vouches for this one, and has none to spare.
fn smallest_sets(
  row: Row,
  query: Query,
  rows: [Fact],
  views: [View],
  schema: Schema,
) -> List<List<Fact>> {
  var all: List<List<Fact>> = [[]], smallest = List<List<Fact>>()
  for each in rows { all.append(all.map(set => set + [each])) }

  for set in all {
    if smallest.any(other => other.all(each => set.has(each))) { continue }
    if keyed_model.vouches_for(row, query, set, views, schema) { smallest.push(set) }
  }

  smallest
}

test "it finds just what trying every set of scans does" (seed: Int) {
  var rng = random.new(seed)
  for _ in 0..10 {
    (schema, query, views) = keyed_model.random_problem(edit rng)
    all = rewriter.rewrite_exactly_under(schema, query, views)
    costs = all.map(each => each.cost())
    limit = rng.below(3)
    expect rewriter.rewrite_exactly_under(schema, query, views, limit).map(each => each.cost())
      == costs.first_items(limit)

    own = try keyed_model.own_data(rewriter.minimize_under(schema, query).query, schema)
    rows = model.saved_rows(views, own.facts)
    expect all.is_empty() != keyed_model.vouches_for(own.row, query, rows, views, schema)
    if rows.size > 8 { continue }  // The model tries 2^size sets.

    // Sets that differ only in their made-up values are one rewriting.
    sets = smallest_sets(own.row, query, rows, views, schema)
    expected = Map.of(sets, set => (model.outline(set, own.row), set)).values()
    expect all
        .map(each => (each.cost(), patterns_of(each).map(scan => scan.relation).sorted()))
        .sorted()
      == expected
        .map(set => (i128(model.total_cost(views, set)), set.map(row => row.relation).sorted()))
        .sorted()
  }
}
