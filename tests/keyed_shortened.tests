// Examples of partial rewritings that a key shortens, by making one of their scans needless.

import rewriter { Query, Rewriting, Schema, View }
import ./helpers {
  answer_under, costs, shortened_query, shortened_views, shortening_key, summary, views_of,
}
import ./keyed_model
import ./model { gives_row }

// Whether a partial rewriting at this cost or less gives every row of the plain one.
fn is_offered(plain: Str, cost: i128, found: [Rewriting], views: [View], schema: Schema) -> Bool {
  scans = Query.parse(plain)
  own = keyed_model.implied_data(
    model.frozen_row(scans.head),
    model.frozen_facts(scans.body),
    views,
    schema,
  ) else panic("it's always empty")
  found.any(each => not each.is_exact and each.cost() <= cost and gives_row(each, own, views))
}

test "a partial rewriting is still offered if a key makes one of its views needless" {
  schema = shortening_key()
  found = answer_under(shortened_query, shortened_views, schema)
  plain = "q('1', s) :- v1(x, '1', '1'), v0(s)"
  expect is_offered(plain, 6, found.rewritings, views_of(shortened_views), schema)
}

test "a partial rewriting that a key shortens is still offered beside an exact one" {
  schema = Schema.new([:relation("a", 4), :key("a", [3])])
  views: List<(Str, Size)> = [
    ("v0(w, s, z) :- a(y, z, z, w), a(s, _, y, y)", 5),
    ("v1(y, w, k) :- a(y, k, k, w)", 5),
  ]

  found = answer_under("q(y, w) :- a(y, z, z, w), a(s, w, w, '1'), a(s, _, y, y)", views, schema)
  plain = "q('1', '1') :- v1('1', '1', z), v0('1', _1, '1')"
  expect is_offered(plain, 10, found.rewritings, views_of(views), schema)
  expect found.rewritings.any(each => each.is_exact and each.cost() == 15)
}

test "a limit doesn't leave out a shortened rewriting for one that costs more" {
  schema = shortening_key()
  red = shortened_query.replace("q(", "red(") + ", red(s)"
  var views = views_of(shortened_views + [(red[..], 6)])
  views[0].cost = 3

  found = rewriter.rewrite_under(schema, Query.parse(shortened_query), views, limit: 1)
  expect found.rewritings.map(summary) == ["partial 5: q('1', s) :- v1(s, '1', '1')"]
  expect not found.is_cut_short
}

test "a limit still ends the search of 6^4 covers, if none of them could be shortened" {
  schema = Schema.new([:relation("legs", 4), :key("legs", [0])])
  legs = List.filled_by(4, i => "legs(_, x{i}, x{i + 1}, _)").join(", ")
  views = List.filled_by(6, i => {
    View { definition: Query.parse("v{i}(a, b) :- legs(_, a, b, 'line {i}')"), cost: 10 + i }
  })

  found = rewriter.rewrite_under(schema, Query.parse("q(x0, x4) :- {legs}"), views, limit: 1)
  expect costs(found.rewritings) == [40] and not found.is_cut_short
}
