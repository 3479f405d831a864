// Tests that an answer depends on no more than it should.

import random
import rewriter { Declaration, Pattern, Query, Rewriting, Schema, Term, View }
import ./helpers { summary }
import ./keyed_model
import ./model { patterns_of }

fn renamed(declaration: Declaration) -> Declaration {
  match declaration {
    :relation(name, width) => :relation("other {name}", width)
    :key(name, columns) => :key("other {name}", columns)
    :reference(name, columns, target, key) =>
      :reference("other {name}", columns, "other {target}", key)
  }
}

fn renamed_view(view: View) -> View {
  own = view.definition
  body = own.body.map(pattern => Pattern { ..pattern, relation: "other {pattern.relation}" })
  View { ..view, definition: Query.new("other {own.name}", own.head, body) }
}

// Another search would give rewritings of equal cost in another order, or name their variables
// differently.
test "views and declarations of other relations leave the answer just as it was" (seed: Int) {
  var rng = random.new(seed)
  limits: List<Size?> = [1, 3, none]
  for _ in 0..5 {
    (drawn, query, views) = keyed_model.random_problem(edit rng)
    schema = if rng.chance(0.5) { drawn } else { Schema.new([]) }
    (other_schema, _, other_views) = keyed_model.random_problem(edit rng)
    larger = Schema.new(other_schema.declarations.map(renamed) + schema.declarations)
    catalog = other_views.map(renamed_view) + views

    limit = limits[rng.below(limits.size)]
    expect rewriter.rewrite_under(larger, query, catalog, limit)
      == rewriter.rewrite_under(schema, query, views, limit)
  }
}

test "views of other relations use up none of the effort" {
  schema = Schema.new([:relation("customers", 100), :key("customers", [0])])
  columns = List.filled_by(100, i => "c{i}").join(", ")
  others = List.filled_by(200, i => {
    View { definition: Query.parse("v{i}(c0) :- customers({columns})") }
  })

  red = View { definition: Query.parse("red(x) :- r(x), red(x)") }
  answer = rewriter.rewrite_under(schema, Query.parse("q(x) :- r(x)"), others + [red], effort: 1)
  expect answer.rewritings.size == 1 and not answer.is_cut_short
}

// Gives each variable that isn't returned a name like those that the package makes up.
fn unnamed(terms: [Term], head: [Term]) -> List<Term> {
  terms.map(term => if term is :variable(name) and not head.has(term) {
    :variable("_{name}")
  } else {
    term
  })
}

fn outline_of(rewriting: Rewriting) -> Text {
  scans = patterns_of(rewriting)
    .map(scan => Pattern { ..scan, terms: unnamed(scan.terms, rewriting.head) })
  model.outline(model.frozen_facts(scans), model.frozen_row(rewriting.head))
}

test "each rewriting is listed once, however its made-up variables are numbered" (seed: Int) {
  var rng = random.new(seed)
  for _ in 0..10 {
    (drawn, named, views) = keyed_model.random_problem(edit rng)
    schema = if rng.chance(0.5) { drawn } else { Schema.new([]) }
    body =
      named.body.map(pattern => Pattern { ..pattern, terms: unnamed(pattern.terms, named.head) })
    query = Query.new("q", named.head, body)

    limit = 1 + rng.below(5)
    listed = rewriter.rewrite_under(schema, query, views, limit).rewritings.map(outline_of)
    expect Set.of(listed).size == listed.size

    all = Set.of(rewriter.rewrite_exactly_under(schema, named, views).map(outline_of))
    exact = rewriter.rewrite_exactly_under(schema, query, views).map(outline_of)
    expect exact.size == all.size
    expect rewriter.rewrite_exactly_under(schema, query, views, limit).size == min(limit, all.size)
  }
}

test "the order of the declarations doesn't change what's offered" (seed: Int) {
  var rng = random.new(seed)
  for _ in 0..5 {
    (schema, query, views) = keyed_model.random_problem(edit rng)
    var shuffled = copy schema.declarations
    rng.shuffle(edit shuffled)
    expect rewriter.rewrite_under(Schema.new(shuffled), query, views).rewritings.map(summary)
      == rewriter.rewrite_under(schema, query, views).rewritings.map(summary)
  }
}
