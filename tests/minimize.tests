import random
import rewriter { Query }
import ./model

fn minimized(text: Str) -> Text { "{rewriter.minimize(Query.parse(text)).query}" }

test "a join that another one implies is removed, and the evidence says which" {
  minimal = rewriter.minimize(Query.parse("q(c) :- orders(any, c, _), orders(id, c, 9), paid(id)"))
  expect "{minimal.query}" == "q(c) :- orders(id, c, 9), paid(id)"
  expect minimal.mapping["any"] == :variable("id")
}

test "a repeated pattern is kept once" {
  expect minimized("q(x) :- r(x), s(x), r(x)") == "q(x) :- r(x), s(x)"
}

test "of two patterns that do the same job, the first is kept" {
  expect minimized("q(x) :- e(x, y), e(x, z)") == "q(x) :- e(x, y)"
}

test "a join that gives a column or tests a constant is kept" {
  expect minimized("q(x, y, z) :- e(x, y), e(x, z)") == "q(x, y, z) :- e(x, y), e(x, z)"
  expect minimized("q(x) :- e(x, 1), e(x, 2), e(x, y)") == "q(x) :- e(x, 1), e(x, 2)"
}

test "joins that can only go together are removed" {
  expect minimized("q() :- e(a, b), e(b, a), e(c, d), e(d, f), e(f, g), e(g, c)")
    == "q() :- e(a, b), e(b, a)"
}

test "equivalent queries come with a mapping each way" {
  first = Query.parse("q(x) :- e(x, y), e(x, z)")
  evidence = try rewriter.equivalent(first, Query.parse("q(a) :- e(a, b)"))
  expect evidence.first_to_second["z"] == :variable("b")
  expect evidence.second_to_first["a"] == :variable("x")

  narrower = Query.parse("q(a) :- e(a, a)")
  expect rewriter.equivalent(first, narrower) is none
    and rewriter.equivalent(narrower, first) is none
}

test "the answers stay the same, and every pattern that's left is needed" (seed: Int) {
  var rng = random.new(seed)
  for _ in 0..20 {
    width = rng.below(3)
    query = model.random_query(edit rng, width, 8)
    minimal = rewriter.minimize(query).query
    expect model.is_within(minimal, query) and model.is_within(query, minimal)
    expect minimal.head == query.head and minimal.body.all(pattern => query.body.has(pattern))
    expect minimal.body.filter_map(pattern => query.body.find(pattern)).is_sorted()

    for index in 0..minimal.body.size {
      facts = model.frozen_facts(minimal.body[..index] + minimal.body[index + 1..])
      expect not model.answers(query, facts).has(model.frozen_row(query.head))
    }
  }
}
