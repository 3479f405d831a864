import random
import rewriter { Answer, Query, Rewriting, Schema, View }
import ./helpers { line_order, order_customer, patterns_of, shop, summary, views_of }
import ./keyed_model { Witness }
import ./model

fn answer(query: Str, views: [(Str, Size)], schema: Schema = shop()) -> Answer {
  found = rewriter.rewrite_under(schema, Query.parse(query), views_of(views))
  expect not found.is_cut_short
  found
}

fn rewritings(query: Str, views: [(Str, Size)], schema: Schema = shop()) -> List<Text> {
  answer(query, views, schema).rewritings.map(summary)
}

test "a view with joins that the references imply is exact" {
  views: List<(Str, Size)> = [
    ("wide(l, item, city) :- lines(l, o, item), orders(o, c, _), customers(c, _, city)", 40),
    ("plain(l, o, item) :- lines(l, o, item)", 90),
    ("local(l, item) :- lines(l, o, item), orders(o, c, _), customers(c, _, 'Oslo')", 5),
  ]

  query = "q(l, item) :- lines(l, _, item)"
  expect rewritings(query, views) == [
    "partial 5: q(l, item) :- local(l, item)",
    "exact 40: q(l, item) :- wide(l, item, _2)",
    "exact 90: q(l, item) :- plain(l, _1, item)",
  ]

  starved = rewriter.rewrite_under(shop(), Query.parse(query), views_of(views), limit: 0, effort: 0)
  exact = try starved.cheapest_exact
  expect exact == try answer(query, views).cheapest_exact
  expect exact.cost() == 40 and Set.of(exact.rests_on()) == Set.of([line_order, order_customer])

  fewer = answer(query, views, shop(without: [order_customer]))
  expect summary(fewer.rewritings[1]) == "partial 40: q(l, item) :- wide(l, item, _2)"
  expect fewer.cheapest_exact.map(summary) == "exact 90: q(l, item) :- plain(l, _1, item)"
}

test "a view answers in part for the rows that it refers to" {
  found = answer("q(c) :- customers(c, _, _)", [("buyers(c) :- orders(_, c, _)", 4)])
  expect found.rewritings.map(summary) == ["partial 4: q(c) :- buyers(c)"]
  expect found.rewritings[0].rests_on() == [order_customer] and found.cheapest_exact is none
}

test "a rewriting that a key leaves always empty isn't listed" {
  views: List<(Str, Size)> = [
    ("north(c) :- red(c), customers(c, _, 'Oslo')", 1),
    ("west(c) :- big(c), customers(c, _, 'Bergen')", 1),
    ("paid(c) :- big(c), orders(_, c, _)", 5),
  ]

  query = "q(c) :- red(c), big(c)"
  expect rewritings(query, views, Schema.new([])).size == 2
  expect rewritings(query, views) == ["partial 6: q(c) :- north(c), paid(c)"]
}

// The least data on which the rewriting gives a row, or none if it's always empty.
fn own_data(rewriting: Rewriting, views: [View], schema: Schema) -> Witness? {
  scans = model.frozen_facts(patterns_of(rewriting))
  keyed_model.implied_data(model.frozen_row(rewriting.head), scans, views, schema)
}

fn gives_row(rewriting: Rewriting, data: Witness, views: [View]) -> Bool {
  saved = model.saved_rows(views, data.facts)
  model.run(rewriting.head, patterns_of(rewriting), saved).has(data.row)
}

fn has_needless_scan(rewriting: Rewriting, views: [View], schema: Schema) -> Bool {
  head = model.frozen_row(rewriting.head)
  scans = model.frozen_facts(patterns_of(rewriting))
  any i in 0..scans.size {
    keyed_model.implied_data(head, scans[..i] + scans[i + 1..], views, schema) is some(rest)
      and gives_row(rewriting, rest, views)
  }
}

test "each keeps its promise on data that obeys just what it rests on" (seed: Int) {
  var rng = random.new(seed)
  for _ in 0..5 {
    (schema, query, views) = keyed_model.random_problem(edit rng)
    for rewriting in rewriter.rewrite_under(schema, query, views, limit: 5).rewritings {
      facts = keyed_model.random_facts(edit rng, schema, rewriting.rests_on())
      rows = model.run(rewriting.head, patterns_of(rewriting), model.saved_rows(views, facts))
      answers = model.answers(query, facts)
      expect answers.has_all(rows) and (rows == answers or not rewriting.is_exact)

      for left_out in rewriting.rests_on() {
        expect not rewriting.is_proved_under(keyed_model.without(schema, left_out), query)
      }
    }
  }
}

test "none is always empty, wrongly marked, has a needless scan or is outdone" (seed: Int) {
  var rng = random.new(seed)
  for _ in 0..5 {
    (schema, query, views) = keyed_model.random_problem(edit rng)
    found = rewriter.rewrite_under(schema, query, views, limit: 8).rewritings
    for index, rewriting in found {
      own = try own_data(rewriting, views, schema)
      expect model.answers(query, own.facts).has(own.row)
      expect rewriting.is_exact
        == gives_row(rewriting, try keyed_model.own_data(query, schema), views)
      expect not has_needless_scan(rewriting, views, schema)

      for other_index, other in found {
        if rewriting.is_exact or other_index == index or other.cost() > rewriting.cost() {
          continue
        }

        expect not gives_row(other, own, views)
      }
    }
  }
}

test "what's offered with nothing declared is still offered, unless the rules forbid it" (
  seed: Int,
) {
  var rng = random.new(seed)
  for _ in 0..5 {
    (schema, query, views) = keyed_model.random_problem(edit rng)
    plain = rewriter.rewrite(query, views)
    expect rewriter.rewrite_under(Schema.new([]), query, views) == plain

    found = rewriter.rewrite_under(schema, query, views, effort: none).rewritings
    for earlier in plain.rewritings {
      own = own_data(earlier, views, schema) else continue
      expect has_needless_scan(earlier, views, schema)
        or found.any(each => each.cost() <= earlier.cost() and gives_row(each, own, views))
    }
  }
}

fn costs(found: [Rewriting]) -> List<i128> { found.map(each => each.cost()) }

test "unless the search is cut short, a limit gives the cheapest of the whole list" (seed: Int) {
  var rng = random.new(seed)
  for _ in 0..5 {
    (schema, query, views) = keyed_model.random_problem(edit rng)
    whole = rewriter.rewrite_under(schema, query, views, effort: none)
    expect not whole.is_cut_short

    for limit in 0..=3 {
      few = rewriter.rewrite_under(schema, query, views, limit, effort: rng.below(3))
      expect few.is_cut_short or costs(few.rewritings) == costs(whole.rewritings).first_items(limit)
      expect few.cheapest_exact?.cost() == whole.cheapest_exact?.cost()
    }
  }
}
