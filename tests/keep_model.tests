// Compares kept views with the plain model, which runs their rewritings on data.

import random { Rng }
import rewriter { Fact, Query, Rewriting, Scan, Term, View }
import ./keyed_model
import ./model { Witness, gives_row, patterns_of, rows_of }

// Besides `facts`, this tries the least data on which either of the two gives a row.
fn expect_true_to(kept: View, rewriting: Rewriting, views: [View], facts: [Fact]) {
  definition = kept.definition
  head = model.frozen_row(definition.head)
  expect definition.head == rewriting.head and Query.parse("{definition}") == definition
  expect model.answers(definition, facts) == rows_of(rewriting, model.saved_rows(views, facts))
  expect gives_row(
    rewriting,
    Witness { row: head, facts: model.frozen_facts(definition.body) },
    views,
  )

  implied = model.implied_facts(views, model.frozen_facts(patterns_of(rewriting)))
  expect model.answers(definition, implied).has(head)

  for index in 0..definition.body.size {
    rest = model.frozen_facts(definition.body[..index] + definition.body[index + 1..])
    expect not model.answers(definition, rest).has(head)
  }
}

test "a kept view has its rewriting's rows and no needless join, and can be built on" (seed: Int) {
  var rng = random.new(seed)
  for _ in 0..5 {
    (query, views) = model.random_problem(edit rng)
    facts = model.random_facts(edit rng)
    for rewriting in rewriter.rewrite(query, views, limit: 3).rewritings {
      kept = rewriter.keep_as_view(rewriting, "kept", cost: 0)
      expect_true_to(kept, rewriting, views, facts)
      expect rewriter.rewrite_exactly(query, [kept], limit: 1).size == 1 or not rewriting.is_exact

      all = views + [kept]
      for later in rewriter.rewrite(query, all, limit: 2).rewritings {
        expect_true_to(rewriter.keep_as_view(later, "again"), later, all, facts)
      }
    }
  }
}

test "a view that's kept under declarations is true on data that breaks them" (seed: Int) {
  var rng = random.new(seed)
  for _ in 0..5 {
    (schema, query, views) = keyed_model.random_problem(edit rng)
    facts = keyed_model.random_facts(edit rng, schema, [])
    for rewriting in rewriter.rewrite_under(schema, query, views, limit: 3).rewritings {
      kept = rewriter.keep_as_view(rewriting, "kept", cost: 0)
      expect_true_to(kept, rewriting, views, facts)

      later = rewriter.rewrite_under(schema, query, [kept], limit: 2)
      expect later.cheapest_exact is not none or not rewriting.is_exact
      expect not later.rewritings.is_empty()
      for again in later.rewritings {
        expect_true_to(rewriter.keep_as_view(again, "again"), again, [kept], facts)
      }
    }
  }
}

fn random_terms(edit rng: Rng, count: Size) -> List<Term> {
  terms: List<Term> = [:variable("x"), :variable("y"), :variable("_1"), :constant(:number(1))]
  List.filled_by(count, _ => terms[rng.below(terms.size)])
}

// Changes the head, or drops, adds or changes a scan.
fn damage(edit rng: Rng, edit rewriting: Rewriting, views: [View]) {
  view = views[rng.below(views.size)]
  width = if rng.chance(0.8) { view.definition.head.size } else { rng.below(4) }
  terms = random_terms(edit rng, width)
  match rng.below(4) {
    0 => rewriting.head = terms
    1 => _ = rewriting.scans.pop()
    2 => rewriting.scans.push(Scan { view: Frozen.of(view), terms })
    else => if edit rewriting.scans.last() is some(scan) { scan.terms = terms }
  }
}

test "a damaged rewriting is refused or kept as it reads, and never panics" (seed: Int) {
  var rng = random.new(seed)
  for _ in 0..5 {
    (query, views) = model.random_problem(edit rng)
    facts = model.random_facts(edit rng)
    for found in rewriter.rewrite(query, views, limit: 3).rewritings {
      var rewriting = copy found
      for _ in 0..=rng.below(3) { damage(edit rng, edit rewriting, views) }
      kept = rewriter.keep_as_view(rewriting, "kept") catch _ { continue }
      expect_true_to(kept, rewriting, views, facts)
    }
  }
}
