// Tests of what `rewrite` says beside its list.

import random
import rewriter { Answer, Query }
import ./helpers { summary, views_of }
import ./model { rows_of }

test "the exact rewriting is given beside a list that has no room for it" {
  query = Query.parse("q(o, m) :- orders(o, m)")
  views = views_of([
    ("jan(o) :- orders(o, 1)", 1),
    ("feb(o) :- orders(o, 2)", 1),
    ("every(o, m) :- orders(o, m)", 50),
  ])

  two = rewriter.rewrite(query, views, limit: 2)
  expect two.rewritings.map(summary)
    == ["partial 1: q(o, 1) :- jan(o)", "partial 1: q(o, 2) :- feb(o)"]
  expect not two.is_cut_short

  empty = rewriter.rewrite(query, views, limit: 0)
  expect empty.rewritings.is_empty() and not empty.is_cut_short

  for answer in [two, empty, rewriter.rewrite(query, views, limit: 2, effort: 0)] {
    expect answer.cheapest_exact.map(summary) == "exact 50: q(o, m) :- every(o, m)"
  }
}

test "whatever the limit and the effort, there's a cheapest exact rewriting if any exists" (
  seed: Int,
) {
  var rng = random.new(seed)
  limits: List<Size?> = [0, 1, 2, none]
  efforts: List<Size?> = [0, 1, none]
  for _ in 0..10 {
    (query, views) = model.random_problem(edit rng)
    limit = limits[rng.below(limits.size)]
    effort = efforts[rng.below(efforts.size)]
    exact = rewriter.rewrite(query, views, limit, effort).cheapest_exact

    own_rows = model.saved_rows(views, model.frozen_facts(query.body))
    head = model.frozen_row(query.head)
    expect (exact is not none) == model.certain_answers(query, views, own_rows).has(head)

    some(rewriting) = exact else continue
    expect rewriting.is_exact and rewriting.is_proved_for(query)
    expect rows_of(rewriting, own_rows).has(head)
    expect rewriter.rewrite_exactly(query, views).all(other => rewriting.cost() <= other.cost())
  }
}

test "an effort of 0 is cut short only if some view is cheaper than the exact rewriting" {
  (cost, is_cut_short) = each((4, true), (5, false))
  views = views_of([("all(x) :- r(x)", 5), ("red(x) :- r(x), red(x)", cost)])
  answer = rewriter.rewrite(Query.parse("q(x) :- r(x)"), views, effort: 0)
  expect answer.rewritings.map(summary) == ["exact 5: q(x) :- all(x)"]
  expect answer.is_cut_short == is_cut_short
}

fn costs_and_marks(answer: Answer) -> List<(i128, Bool)> {
  answer.rewritings.map(rewriting => (rewriting.cost(), rewriting.is_exact))
}

test "a list that misses a cheap rewriting is said to be cut short" {
  set_time_limit(120s)
  query = Query.parse("q(z, x, u) :- e(1, z), e(y, x), e(u, w)")
  views = views_of([
    ("v0(z, u, y) :- e(z, u), e(y, z)", 4),
    ("v1(y, x) :- e(y, x), e(x, x), e(x, 1)", 2),
    ("v2(w, y) :- e(w, y)", 4),
  ])

  whole = rewriter.rewrite(query, views, limit: 5, effort: none)
  expect not whole.is_cut_short

  usual = rewriter.rewrite(query, views, limit: 5)
  expect usual.is_cut_short or costs_and_marks(usual) == costs_and_marks(whole)
  for effort in 0..=200 {
    answer = rewriter.rewrite(query, views, limit: 5, effort: effort)
    expect answer.is_cut_short or costs_and_marks(answer) == costs_and_marks(whole)
  }
}

test "unless the search is said to be cut short, more effort gives the same list" (seed: Int) {
  var rng = random.new(seed)
  limits: List<Size?> = [0, 1, 3, none]
  for _ in 0..10 {
    (query, views) = model.random_problem(edit rng)
    limit = limits[rng.below(limits.size)]
    whole = rewriter.rewrite(query, views, limit, effort: none)
    expect not whole.is_cut_short
    expect rewriter.rewrite(query, views, limit, effort: 1 << 56) == whole

    for effort in 0..3 {
      answer = rewriter.rewrite(query, views, limit, effort)
      expect answer.is_cut_short or costs_and_marks(answer) == costs_and_marks(whole)
      expect not (answer.is_cut_short and limit == 0)
    }
  }
}
