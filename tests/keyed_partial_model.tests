// Compares what `rewrite_under` lists with the plain model, on drawn problems.

import random
import rewriter { Declaration, Fact, Pattern, Query, Schema, View }
import ./helpers { costs, order_key, shortened_query, shortened_views, shortening_key, views_of }
import ./keyed_model { has_needless_scan, least_data }
import ./model { Witness, gives_row, rows_of }

test "each keeps its promise on data that obeys just what it rests on" (seed: Int) {
  var rng = random.new(seed)
  for _ in 0..5 {
    (schema, query, views) = keyed_model.random_problem(edit rng)
    for rewriting in rewriter.rewrite_under(schema, query, views, limit: 5).rewritings {
      facts = keyed_model.random_facts(edit rng, schema, rewriting.rests_on())
      rows = rows_of(rewriting, model.saved_rows(views, facts))
      answers = model.answers(query, facts)
      expect answers.has_all(rows) and (rows == answers or not rewriting.is_exact)

      for left_out in rewriting.rests_on() {
        expect not rewriting.is_proved_under(keyed_model.without(schema, left_out), query)
      }
    }
  }
}

test "none is always empty, wrongly marked, has a needless scan or is outdone" (seed: Int) {
  var rng = random.new(seed)
  for _ in 0..5 {
    (schema, query, views) = keyed_model.random_problem(edit rng)
    found = rewriter.rewrite_under(schema, query, views, limit: 8).rewritings
    for index, rewriting in found {
      own = try least_data(rewriting, views, schema)
      expect model.answers(query, own.facts).has(own.row)
      expect rewriting.is_exact
        == gives_row(rewriting, try keyed_model.own_data(query, schema), views)
      expect not has_needless_scan(rewriting, views, schema)

      for other_index, other in found {
        if rewriting.is_exact or other_index == index or other.cost() > rewriting.cost() {
          continue
        }

        expect not gives_row(other, own, views)
      }
    }
  }
}

// Keys seldom make a whole view needless in a random problem. So half of these start from one where
// they do, and change its costs and a few of its terms.
fn random_or_shortened_problem(edit rng: random.Rng) -> (Schema, Query, List<View>) {
  if rng.chance(0.5) { return keyed_model.random_problem(edit rng) }

  schema = shortening_key()
  query = Query.parse(shortened_query)
  rival: (Str, Size) = ("v2(w, s) :- free(u, w), a('1', w, x), a(w, _, s), red(s)", 1)
  views = views_of(shortened_views + [rival]).map(view => {
    own = view.definition
    body = own.body.map(pattern => {
      terms = pattern.terms.map(term => if rng.chance(0.05) {
        rng.choice(own.head) else term
      } else {
        term
      })

      Pattern { ..pattern, terms }
    })

    changed = Query.new(own.name, own.head, body) catch _ { own }
    is_empty = keyed_model.own_data(changed, schema) is none
    View { definition: if is_empty { own } else { changed }, cost: view.cost + rng.below(8) }
  })

  (schema, query, views)
}

test "what's offered with nothing declared is still offered, or a form that's no dearer" (
  seed: Int,
) {
  var rng = random.new(seed)
  for _ in 0..5 {
    (schema, query, views) = random_or_shortened_problem(edit rng)
    plain = rewriter.rewrite(query, views)
    expect rewriter.rewrite_under(Schema.new([]), query, views) == plain

    found = rewriter.rewrite_under(schema, query, views, effort: none).rewritings
    for earlier in plain.rewritings {
      own = least_data(earlier, views, schema) else continue
      expect found.any(each => each.cost() <= earlier.cost() and gives_row(each, own, views))
    }
  }
}

test "unless the search is cut short, a limit gives the cheapest of the whole list" (seed: Int) {
  set_time_limit(120s)
  var rng = random.new(seed)
  for _ in 0..5 {
    (schema, query, views) = random_or_shortened_problem(edit rng)
    whole = rewriter.rewrite_under(schema, query, views, effort: none)
    expect not whole.is_cut_short

    for limit in 0..=3 {
      few = rewriter.rewrite_under(schema, query, views, limit, effort: rng.below(3))
      expect few.is_cut_short or costs(few.rewritings) == costs(whole.rewritings).first_items(limit)
      expect few.cheapest_exact?.cost() == whole.cheapest_exact?.cost()
    }
  }
}

// If this fails on a view that joins the relation to itself, see whether another key shortens the
// missing rewriting. README.md lists that gap among the limits, and one seed in 480,000 has met it.
test "the row that views with the same key put together is given, for no more than they cost" (
  seed: Int,
) {
  var rng = random.new(seed)
  for _ in 0..10 {
    (schema, query, views) = keyed_model.random_problem(edit rng)
    if query.body.size > 1 { continue }

    found = rewriter.rewrite_under(schema, query, views, effort: none).rewritings
    for _ in 0..10 {
      parts =
        keyed_model.random_parts(edit rng, query.body[0].relation, views, schema) else continue

      // Views may also link the row's columns through other rows, but no such chain is promised.
      if keyed_model.vouched_rows(query, [parts.by_key]).is_empty() { continue }

      for row in keyed_model.vouched_rows(query, [parts.whole]) {
        cost = model.total_cost(views, parts.saved)
        expect found.any(
          each => each.cost() <= cost
            and gives_row(each, Witness { row, facts: parts.facts }, views)
        )
      }
    }
  }
}

// Some of a customer's columns, and maybe an order of theirs.
fn random_report(edit rng: random.Rng, name: Str, columns: [Text], has_order: Bool) -> Text {
  shown = (if has_order { columns + ["o"] } else { columns }).filter(_ => rng.chance(0.5))
  order = if has_order { "orders(o, c), " } else { "" }
  "{name}({shown.join(", ")}) :- {order}customers({columns.join(", ")})"
}

test "views of one row are put together by whichever of its keys they show" (seed: Int) {
  var rng = random.new(seed)
  for _ in 0..5 {
    var columns: List<Text> = ["c", "email", "card", "name", "city"]
    rng.shuffle(edit columns)
    keys: List<Text> = ["c", "email", "card"]
    var declarations: List<Declaration> = [:relation("customers", 5), :relation("orders", 2)]
    for key in keys[..2 + rng.below(2)] {
      declarations.push(:key("customers", [try columns.find(key)]))
    }

    if rng.chance(0.5) { declarations.push(order_key) }
    rng.shuffle(edit declarations)
    schema = Schema.new(declarations)

    has_order = rng.chance(0.7)
    query = Query.parse(random_report(edit rng, "q", columns, has_order))
    views = List.filled_by(3, i => {
      is_joined = has_order and rng.chance(0.5)
      View {
        definition: Query.parse(random_report(edit rng, "v{i}", columns, is_joined) + ", f{i}(c)"),
      }
    })

    // Each view has a row, and they're all about the same customer and order.
    saved = views.map(view => Fact {
      relation: view.definition.name,
      values: model.frozen_row(view.definition.head),
    })

    own = try keyed_model.implied_data(model.frozen_row(query.head), saved, views, schema)
    found = rewriter.rewrite_under(schema, query, views, effort: none).rewritings
    expect found.any(each => each.cost() <= 3 and gives_row(each, own, views))
      == model.answers(query, own.facts).has(own.row)
  }
}
