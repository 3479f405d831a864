import random
import rewriter { Misfit, Query, Schema }
import ./helpers { shop, stores }
import ./keyed_model
import ./model

fn minimized(text: Str, schema: Schema = shop()) -> Text {
  "{rewriter.minimize_under(schema, Query.parse(text)).query}"
}

test "a join that only a key or a reference makes needless is removed" {
  (asked, expected) = each(
    (
      "q(a, b) :- customers(c, a, _), customers(c, b, 'Oslo')",
      "q(a, a) :- customers(c, a, 'Oslo')",
    ),
    ("q(t) :- customers(c, n, t), customers(c, _, 'Oslo')", "q('Oslo') :- customers(c, n, 'Oslo')"),
    ("q(l) :- lines(l, o, _), orders(o, c, _), customers(c, _, _)", "q(l) :- lines(l, o, _1)"),
  )

  expect minimized(asked) == expected
  expect rewriter.equivalent_under(shop(), Query.parse(asked), Query.parse(expected)) is not none
  expect rewriter.equivalent(Query.parse(asked), Query.parse(expected)) is none
}

test "a join that tests the row that's referred to is kept" {
  query = each(
    "q(o) :- orders(o, c, d), customers(c, n, n)",
    "q(o) :- orders(o, c, d), customers(c, d, t)",
  )
  expect minimized(query) == query
}

test "a join is needless only on the columns that a reference pairs off" {
  expect minimized("q(id) :- sales(id, i, s), stock(s, i, _, _)", stores())
    == "q(id) :- sales(id, i, s)"
  expect minimized("q(id) :- sales(id, i, s), stock(i, s, _, _)", stores())
    == "q(id) :- sales(id, i, s), stock(i, s, _1, _2)"
}

test "a query that doesn't fit the declarations isn't minimized" {
  expect minimized("q(c) :- customers(c, _)") fails Misfit {
    reason: :wrong_width("customers", 3),
    ..,
  }

  expect minimized("q(c) :- customers(c, _, 'Oslo'), customers(c, _, 'Bergen')") fails Misfit {
    reason: :always_empty,
    ..,
  }
}

test "the answers stay the same, and every pattern that's left is needed" (seed: Int) {
  var rng = random.new(seed)
  schema = keyed_model.random_schema(edit rng)
  for _ in 0..20 {
    width = rng.below(3)
    query = keyed_model.random_query(edit rng, schema, width, 8)
    found = rewriter.minimize_under(schema, query)
    minimal = found.query
    facts = keyed_model.random_facts(edit rng, schema, found.evidence.rests_on())
    expect model.answers(minimal, facts) == model.answers(query, facts)
    expect keyed_model.is_within(minimal, query, schema)
      and keyed_model.is_within(query, minimal, schema)

    for index in 0..minimal.body.size {
      rest = model.frozen_facts(minimal.body[..index] + minimal.body[index + 1..])
      own = try keyed_model.witness(model.frozen_row(minimal.head), rest, schema)
      expect not model.answers(query, own.facts).has(own.row)
    }

    expect rewriter.minimize_under(Schema.new([]), query).query == rewriter.minimize(query).query
  }
}
