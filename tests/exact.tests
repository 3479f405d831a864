import random
import rewriter { ColumnMismatch, DuplicateView, Fact, Query, Rewriting, View }
import /test/support/shapes { chain, star }
import ./helpers { listed, summary, views_of }
import ./model { patterns_of }

fn exact(query: Str, views: [(Str, Size)], limit: Size? = none) -> List<Text> {
  rewriter.rewrite_exactly(Query.parse(query), views_of(views), limit).map(summary)
}

const two_steps = "q(x, z) :- r(x, y), s(y, z)"

test "views are combined, cheapest first, up to the limit" {
  views: List<(Str, Size)> = [
    ("both(a, c) :- r(a, b), s(b, c)", 9),
    ("left(a, b) :- r(a, b)", 3),
    ("right(b, a) :- s(a, b)", 4),
  ]

  all: List<Text> = [
    "exact 7: q(x, z) :- left(x, y), right(z, y)",
    "exact 9: q(x, z) :- both(x, z)",
  ]
  expect exact(two_steps, views) == all
  limit = each(0..=3)
  expect exact(two_steps, views, limit) == all.first_items(limit)
}

test "a view that has the whole join is read once" {
  views: List<(Str, Size)> = [("v(a, b, c) :- r(a, b), s(b, c)", 5), ("left(a, b) :- r(a, b)", 0)]
  expect exact(two_steps, views) == ["exact 5: q(x, z) :- v(x, y, z)"]
}

test "a view that's read twice is paid for twice" {
  expect exact("q(x, z) :- e(x, y), e(y, z)", [("v(a, b) :- e(a, b)", 5)])
    == ["exact 10: q(x, z) :- v(x, y), v(y, z)"]
}

test "views aren't joined on a column that one of them hides" {
  expect exact(two_steps, [("left(a) :- r(a, b)", 1), ("right(a, b) :- s(a, b)", 1)]).is_empty()
}

test "views that overlap don't answer a query just by covering all of its patterns" {
  views: List<(Str, Size)> = [
    ("v(a, c) :- r(a, b), s(b, c)", 1),
    ("w(b, d) :- s(b, c), t(c, d)", 1),
  ]
  expect exact("q(a, d) :- r(a, b), s(b, c), t(c, d)", views).is_empty()
}

test "a needless join needs no view" {
  expect exact("q(x) :- e(x, y), e(z, y)", [("v(a) :- e(a, b)", 1)]) == ["exact 1: q(x) :- v(x)"]
}

test "a constant filters a view's column, or matches the view's own" {
  views: List<(Str, Size)> = [
    ("all(a, b) :- r(a, b)", 3),
    ("ones(a) :- r(a, 1)", 2),
    ("twos(a) :- r(a, 2)", 1),
    ("texts(a) :- r(a, '1')", 1),
  ]

  expect exact("q(x) :- r(x, 1)", views)
    == ["exact 2: q(x) :- ones(x)", "exact 3: q(x) :- all(x, 1)"]
}

test "a symmetric query has a rewriting for each named variable, but one for all made-up ones" {
  views = views_of([("mutual(a) :- follows(a, b), follows(b, a)", 3)])
  expect listed("q() :- follows(x, y), follows(y, x)", views)
    == ["exact 3: q() :- mutual(x)", "exact 3: q() :- mutual(y)"]
  expect listed("q() :- follows(_1, _2), follows(_2, _1)", views) == ["exact 3: q() :- mutual(_1)"]
}

test "a view that's defined over another view isn't expanded" {
  views = views_of([("every(o, c) :- orders(o, c)", 9), ("sevens(o) :- every(o, 7)", 1)])
  expect listed("q(o) :- orders(o, 7)", views) == ["exact 9: q(o) :- every(o, 7)"]
}

test "the source is only read if it's offered as a view of itself" {
  query = "q(o, city) :- orders(o, c), customers(c, city)"
  homes = views_of([("homes(c, city) :- customers(c, city)", 8)])
  expect listed(query, homes).is_empty()
  expect listed(query, homes + views_of([("orders(o, c) :- orders(o, c)", 1_000)]))
    == ["exact 1008: q(o, city) :- orders(o, c), homes(c, city)"]
}

test "the views need names of their own, and the query's columns" {
  expect exact(two_steps, []).is_empty()
  expect exact(two_steps, [("v(a) :- t(a)", 1), ("v(a) :- u(a)", 1)]) fails DuplicateView {
    name: "v",
  }

  expect exact(two_steps, [("v(a) :- r(a)", 1)]) fails ColumnMismatch {
    relation: "r",
    first: 2,
    second: 1,
  }
}

// Whether these rows, which the views hold on the query's own data, are enough to answer it.
fn are_enough(query: Query, views: [View], rows: [Fact]) -> Bool {
  model.certain_answers(query, views, rows).has(model.frozen_row(query.head))
}

// Every set of the rows that's enough, and has none to spare.
fn smallest_sets(query: Query, views: [View], rows: [Fact]) -> List<List<Fact>> {
  var all: List<List<Fact>> = [[]]
  for row in rows { all.append(all.map(set => set + [row])) }

  enough = all.filter(set => are_enough(query, views, set))
  enough.filter(
    set => not enough.any(other => other.size < set.size and other.all(row => set.has(row)))
  )
}

test "it finds just what trying every set of scans does" (seed: Int) {
  var rng = random.new(seed)
  for _ in 0..10 {
    width = rng.below(3)
    query = model.random_query(edit rng, width, 5)
    views = model.random_views(edit rng, query)
    found = rewriter.rewrite_exactly(query, views)
    expect found.map(rewriting => rewriting.cost()).is_sorted()

    own_rows = model.saved_rows(views, model.frozen_facts(query.body))
    expect found.is_empty() != are_enough(query, views, own_rows)

    minimal = rewriter.minimize(query).query
    rows = model.saved_rows(views, model.frozen_facts(minimal.body))
    if rows.size > 9 { continue }  // The model tries 2^size sets.

    expected = smallest_sets(query, views, rows)
    expect found.size == expected.size
    for set in expected {
      same =
        try found.first_where(each => Set.of(model.frozen_facts(patterns_of(each))) == Set.of(set))
      expect same.cost() == model.total_cost(views, set)
    }
  }
}

test "a limit gives the cheapest of the whole list, and none of them twice" (seed: Int) {
  var rng = random.new(seed)
  for _ in 0..10 {
    (query, views) = model.random_problem(edit rng)
    all = rewriter.rewrite_exactly(query, views)
    for limit in 0..=4 {
      few = rewriter.rewrite_exactly(query, views, limit)
      expect few.map(each => each.cost()) == all.first_items(limit).map(each => each.cost())

      scans = few.map(sorted_scans)
      expect Set.of(scans).size == few.size and Set.of(all.map(sorted_scans)).has_all(Set.of(scans))
    }
  }
}

fn sorted_scans(rewriting: Rewriting) -> List<Text> {
  rewriting.scans.map(scan => "{scan}").sorted()
}

test "a limit gives the cheapest for stars too, whichever has more arms" {
  query = Query.parse(star("q", each(1..=3)))
  views = views_of([(star("v", each(2..=3)), 2), (star("one", 1), each(1, 3))])
  costs = rewriter.rewrite_exactly(query, views).map(each => each.cost())
  for limit in 1..=8 {
    few = rewriter.rewrite_exactly(query, views, limit)
    expect few.map(each => each.cost()) == costs.first_items(limit)
  }
}

test "a view of a whole star is found without making each of its 8^8 scans" {
  head = star("", 8).cut_text(" :- ").0
  expect exact(star("q", 8), [(star("v", 8), 1)], limit: 1) == ["exact 1: q{head} :- v{head}"]
  expect Set.of(exact(star("q", 8), [(star("v", 8), 1)], limit: 30)).size == 30
}

test "a view that matches each pattern twice doesn't have 2^30 matches tried" {
  arms = List.filled_by(30, i => "r{i}(x, y{i})").join(", ")
  head = List.filled_by(30, i => "y{i}, z{i}").join(", ")
  view = "v(x, {head}) :- {arms}, {arms.replace("y", "z")}"
  expect exact("q(x) :- {arms}", [(view, 1)], limit: 2).size == 1
}

expect "{DuplicateView { name: "v" }}" == "two views are named v"

test "a query may have more patterns than a word has bits" {
  query = Query.parse(chain("q", 70))
  views = List.filled_by(70, i => View { definition: Query.parse("v{i}(a, b) :- r{i}(a, b)") })
  expect rewriter.rewrite_exactly(query, views).map(each => each.cost()) == [70]
  expect rewriter.rewrite_exactly(query, views[..69]).is_empty()
}

test "a relation with no columns needs a view like any other" {
  query = "q(x) :- r(x), open()"
  expect exact(query, [("v(a) :- r(a)", 1)]).is_empty()
  expect exact(query, [("v(a) :- r(a)", 1), ("w() :- open()", 2)]) == ["exact 3: q(x) :- v(x), w()"]
  expect exact("q(x) :- r(x)", [("v(a) :- r(a), open()", 1)]).is_empty()
}

// Each view joins two steps of a chain and hides the middle, so an odd chain has a step left over.
test "a step that's left over isn't found again for each of 4^15 ways to answer the rest" {
  query = Query.parse(chain("q", 31))
  pairs = List.filled_by(4 * 30, i => {
    View { definition: Query.parse("v{i}(a, c) :- r{i / 4}(a, b), r{i / 4 + 1}(b, c)") }
  })

  expect rewriter.rewrite(query, pairs, limit: 1).rewritings.is_empty()

  last = views_of([("last(a, b) :- r30(a, b)", 100)])
  expect rewriter.rewrite(query, pairs + last, limit: 2).rewritings.map(each => each.cost())
    == [115, 115]
}
