import random
import rewriter { Answer, Declaration, Fact, Misfit, Pattern, Query, Rewriting, Schema, View }
import ./helpers {
  customer_key, line_order, order_customer, order_key, shop, stores, summary, views_of,
}
import ./keyed_model
import ./model { Witness, gives_row, patterns_of, rows_of }

fn answer(query: Str, views: [(Str, Size)], schema: Schema = shop()) -> Answer {
  found = rewriter.rewrite_under(schema, Query.parse(query), views_of(views))
  expect not found.is_cut_short
  found
}

fn rewritings(query: Str, views: [(Str, Size)], schema: Schema = shop()) -> List<Text> {
  answer(query, views, schema).rewritings.map(summary)
}

test "a view with joins that the references imply is exact" {
  views: List<(Str, Size)> = [
    ("wide(l, item, city) :- lines(l, o, item), orders(o, c, _), customers(c, _, city)", 40),
    ("plain(l, o, item) :- lines(l, o, item)", 90),
    ("local(l, item) :- lines(l, o, item), orders(o, c, _), customers(c, _, 'Oslo')", 5),
  ]

  query = "q(l, item) :- lines(l, _, item)"
  expect rewritings(query, views) == [
    "partial 5: q(l, item) :- local(l, item)",
    "exact 40: q(l, item) :- wide(l, item, _2)",
    "exact 90: q(l, item) :- plain(l, _1, item)",
  ]

  starved = rewriter.rewrite_under(shop(), Query.parse(query), views_of(views), limit: 0, effort: 0)
  exact = try starved.cheapest_exact
  expect exact == try answer(query, views).cheapest_exact
  expect exact.cost() == 40 and Set.of(exact.rests_on()) == Set.of([line_order, order_customer])

  fewer = answer(query, views, shop(without: [order_customer]))
  expect summary(fewer.rewritings[1]) == "partial 40: q(l, item) :- wide(l, item, _2)"
  expect fewer.cheapest_exact.map(summary) == "exact 90: q(l, item) :- plain(l, _1, item)"
}

test "a view answers in part for the rows that it refers to" {
  found = answer("q(c) :- customers(c, _, _)", [("buyers(c) :- orders(_, c, _)", 4)])
  expect found.rewritings.map(summary) == ["partial 4: q(c) :- buyers(c)"]
  expect found.rewritings[0].rests_on() == [order_customer] and found.cheapest_exact is none
}

test "a rewriting that a key leaves always empty isn't listed" {
  views: List<(Str, Size)> = [
    ("north(c) :- red(c), customers(c, _, 'Oslo')", 1),
    ("west(c) :- big(c), customers(c, _, 'Bergen')", 1),
    ("paid(c) :- big(c), orders(_, c, _)", 5),
  ]

  query = "q(c) :- red(c), big(c)"
  expect rewritings(query, views, Schema.new([])).size == 2
  expect rewritings(query, views) == ["partial 6: q(c) :- north(c), paid(c)"]
}

const names: (Str, Size) = ("names(c, n) :- customers(c, n, _)", 10)

test "two views that show a key answer for the whole row" {
  query = "q(n, city) :- customers(c, n, city)"
  views = [names, ("cities(c, city) :- customers(c, _, city)", 20)]
  found = answer(query, views).rewritings
  expect found.map(summary) == ["exact 30: q(n, city) :- names(c, n), cities(c, city)"]
  expect found[0].rests_on() == [customer_key]
  expect not found[0].is_proved_for(Query.parse(query))
  expect not found[0].is_proved_under(Schema.new([]), Query.parse(query))
  expect rewritings(query, views, Schema.new([])).is_empty()
}

test "views aren't put together by a column that isn't a key" {
  query = "q(c, city) :- customers(c, n, city)"
  views = [names, ("homes(n, city) :- customers(_, n, city)", 3)]
  expect rewritings(query, views).is_empty()
  expect rewritings(query, views, shop(adding: [:key("customers", [1])]))
    == ["exact 13: q(c, city) :- names(c, n), homes(n, city)"]
}

test "a key says nothing of a column that no view shows" {
  views = [
    ("days(o, day) :- orders(o, _, day)", 5),
    ("ships(o, city) :- orders(o, c, _), customers(c, _, city)", 7),
    names,
  ]

  expect rewritings("q(day, city) :- orders(o, c, day), customers(c, _, city)", views)
    == ["exact 12: q(day, city) :- days(o, day), ships(o, city)"]
  expect rewritings("q(day, n) :- orders(o, c, day), customers(c, n, _)", views).is_empty()
}

test "a key of two columns needs both" {
  views: List<(Str, Size)> = [
    ("counts(s, i, n) :- stock(s, i, n, _)", 4),
    ("prices(s, i, p) :- stock(s, i, _, p)", 6),
    ("offers(i, p) :- stock(_, i, _, p)", 1),
  ]

  expect rewritings("q(n, p) :- stock(s, i, n, p)", views, stores())
    == ["exact 10: q(n, p) :- counts(s, i, n), prices(s, i, p)"]
}

test "a view that fixes a column gives that part of the row" {
  found = answer("q(n, city) :- customers(c, n, city)", [
    names,
    ("oslo(c) :- customers(c, _, 'Oslo')", 1),
    ("bergen(c) :- customers(c, _, 'Bergen')", 2),
  ])

  expect found.rewritings.map(summary) == [
    "partial 11: q(n, 'Oslo') :- names(c, n), oslo(c)",
    "partial 12: q(n, 'Bergen') :- names(c, n), bergen(c)",
  ]
  expect found.cheapest_exact is none
}

test "part of a row can come by a second key, or by a key further up" {
  oslo = ("oslo(n) :- customers(_, n, 'Oslo')", 1)
  expect rewritings("q(c, city) :- customers(c, _, city)", [names, oslo], shop(adding: [
    :key("customers", [1]),
  ])) == ["partial 11: q(c, 'Oslo') :- names(c, _1), oslo(_1)"]

  views: List<(Str, Size)> = [
    ("who(o, n) :- orders(o, c, _), customers(c, n, _)", 1),
    ("rush(o, city) :- orders(o, c, _), customers(c, _, city), rush(o)", 2),
  ]
  expect rewritings("q(o, n, city) :- orders(o, c, _), customers(c, n, city)", views)
    == ["partial 3: q(o, n, city) :- who(o, n), rush(o, city)"]
}

test "views are joined on a row's second key, however the keys are ordered or numbered" {
  (number, email) = each((Size(0), Size(1)), (Size(1), Size(0)))
  var declarations: List<Declaration> = [
    :key("customers", [number]),
    :key("customers", [email]),
    :relation("customers", 3),
  ]
  if each(false, true) { declarations.reverse() }
  if each(false, true) {
    declarations.extend([
      :relation("orders", 2),
      order_key,
      :reference("orders", [1], "customers", [number]),
    ])
  }

  keys = if number == 0 { "c, email" } else { "email, c" }
  views: List<(Text, Size)> = [
    ("sales(o, email, name) :- orders(o, c), customers({keys}, name)", 1),
    ("vips(c, email) :- customers({keys}, _), vip(c)", 1),
  ]

  query = "q(o, c, name) :- orders(o, c), customers({keys}, name)"
  [found] = answer(
    query,
    views.map(((text, cost)) => (text[..], cost)),
    Schema.new(declarations),
  ).rewritings else panic("there isn't just one")
  expect not found.is_exact and found.head == Query.parse(query).head
  expect found.scans.map(scan => "{scan}").sorted() == ["sales(o, email, name)", "vips(c, email)"]
}

test "a key that the views of an order hide is read back through the customer's other key" {
  views: List<(Str, Size)> = [
    ("cities(o, city) :- orders(o, c, _), customers(c, _, city)", 1),
    ("who(o, n) :- orders(o, c, _), customers(c, n, _)", 1),
    ("vips(c, n) :- customers(c, n, _), vip(c)", 1),
  ]

  query = "q(c, city) :- orders(_, c, _), customers(c, _, city)"
  [found] = answer(query, views, shop(adding: [:key("customers", [1])])).rewritings
    else panic("there isn't just one")
  expect found.scans.map(scan => scan.view.definition.name).sorted() == ["cities", "vips", "who"]
}

test "views may be joined on the key of a row that the query doesn't have" {
  views: List<(Str, Size)> = [
    ("who(l, n) :- lines(l, o, _), orders(o, c, _), customers(c, n, _)", 1),
    ("ships(l, city) :- lines(l, o, _), orders(o, c, _), customers(c, _, city)", 2),
  ]
  expect rewritings("q(n, city) :- customers(_, n, city)", views)
    == ["partial 3: q(n, city) :- who(_3, n), ships(_3, city)"]

  sold: List<(Str, Size)> = [
    ("counts(id, n) :- sales(id, i, s), stock(s, i, n, _)", 1),
    ("prices(id, p) :- sales(id, i, s), stock(s, i, _, p)", 2),
  ]
  expect rewritings("q(n, p) :- stock(s, i, n, p)", sold, stores(adding: [:key("sales", [0])]))
    == ["partial 3: q(n, p) :- counts(_1, n), prices(_1, p)"]
  expect rewritings("q(n, p) :- stock(s, i, n, p)", sold, stores()).is_empty()
}

test "a column that a view says is equal to another comes from a view that shows the other" {
  views = [names, ("namesakes(c) :- customers(c, n, n)", 1)]
  expect rewritings("q(c, city) :- customers(c, _, city)", views)
    == ["partial 11: q(c, city) :- namesakes(c), names(c, city)"]
}

test "equal columns may be several, or follow from several views" {
  schema = Schema.new([:relation("r", 5), :key("r", [0])])
  left = ("left(k, a, b) :- r(k, a, b, _, _)", 1)
  expect rewritings(
    "q(c, d) :- r(_, _, _, c, d)",
    [left, ("same(k) :- r(k, a, b, a, b)", 1)],
    schema,
  ) == ["partial 2: q(c, d) :- same(_1), left(_1, c, d)"]

  steps: List<(Str, Size)> = [
    left,
    ("one(k) :- r(k, _, b, b, _)", 1),
    ("two(k) :- r(k, _, _, c, c)", 1),
  ]
  expect answer("q(d) :- r(_, _, _, _, d)", steps, schema).rewritings.map(each => each.cost())
    == [3]

  thrice: List<(Str, Size)> = [
    ("first(k) :- r(k, k, _, _, _)", 1),
    ("pair(k) :- r(k, a, a, _, _)", 1),
  ]
  expect answer("q(k) :- r(k, k, k, _, _)", thrice, schema).rewritings.map(each => each.cost())
    == [2]
}

test "a column may be equal to one key, in views that show another" {
  schema = Schema.new([:relation("r", 3), :key("r", [0]), :key("r", [1])])
  views: List<(Str, Size)> = [("ids(k, n) :- r(k, n, _)", 1), ("same(n) :- r(k, n, k)", 1)]
  expect rewritings("q(n, x) :- r(_, n, x)", views, schema)
    == ["partial 2: q(n, x) :- same(n), ids(x, n)"]
}

test "rows that lead to each other in a circle are reached from either one" {
  schema = Schema.new([:relation("a", 3), :relation("b", 3), :key("a", [0]), :key("b", [0])])
  start = each("x", "y")
  circle = "a(x, y, m), b(y, x, n)"
  views: List<(Str, Size)> = [
    ("v({start}, m) :- {circle}", 1),
    ("w({start}, n) :- {circle}, red(n)", 1),
  ]
  [found] =
    answer("q(m, n) :- {circle}", views, schema).rewritings else panic("there isn't just one")
  expect found.scans.map(scan => "{scan}").sorted() == ["v({start}, m)", "w({start}, n)"]
}

test "a search with no bound ends, though views could be chained for ever" {
  views = views_of([
    ("who(o, n) :- orders(o, c, _), customers(c, n, _), red(o)", 1),
    ("same(o, p) :- orders(o, c, _), orders(p, c, _), next(o, p)", 1),
    ("ships(o, city) :- orders(o, c, _), customers(c, _, city), big(o)", 1),
  ])

  query = Query.parse("q(n, city) :- customers(_, n, city)")
  found = rewriter.rewrite_under(shop(), query, views, effort: none)
  expect found.rewritings.map(summary) == ["partial 2: q(n, city) :- who(_2, n), ships(_2, city)"]
  expect not found.is_cut_short
}

test "what doesn't fit the declarations is refused, as the query or as a view" {
  misfit =
    each("q(c) :- customers(c, _)", "q(c) :- customers(c, _, 'Oslo'), customers(c, _, 'Bergen')")

  (query, view) = each((misfit, "v(c) :- r(c)"), ("q(c) :- r(c)", misfit))
  expect answer(query, [(view, 1)]) fails Misfit { .. }
  expect rewritings(query, [(view, 1)], Schema.new([])).is_empty()
}

test "the ways to share out a row's columns among the same scans aren't each tried" {
  columns = List.filled_by(12, i => "a{i}")
  row = "wide(id, {columns.join(", ")})"
  views = List.filled_by(6, i => {
    shown = columns.filter(name => name != "a{i}" and name != "a{i + 6}").join(", ")
    View { definition: Query.parse("v{i}(id, {shown}) :- {row}, red{i}(id)") }
  })

  schema = Schema.new([:relation("wide", 13), :key("wide", [0])])
  found = rewriter.rewrite_under(
    schema,
    Query.parse("q({columns.join(", ")}) :- {row}"),
    views,
    effort: 10,
  )
  expect not found.is_cut_short and found.rewritings.map(each => each.cost()) == List.filled(15, 2)
}

test "a plan that replaces several leaves room for those that an earlier form stopped short of" {
  views = views_of([
    ("red(c, n, t) :- customers(c, n, t), vip(c), red(c)", 2),
    ("big(c, n, t) :- customers(c, n, t), vip(c), big(c)", 2),
    ("old(c, n, t) :- customers(c, n, t), old(c)", 3),
    ("names(c, n) :- customers(c, n, _), vip(c)", 1),
    ("cities(c, t) :- customers(c, _, t), vip(c)", 1),
  ])

  query = Query.parse("q(n, t) :- customers(c, n, t)")
  expect rewriter.rewrite_under(shop(), query, views, limit: 2).rewritings.map(summary)
    == ["partial 2: q(n, t) :- names(c, n), cities(c, t)", "partial 3: q(n, t) :- old(c, n, t)"]
}

// The least data on which the rewriting gives a row, or none if it's always empty.
fn own_data(rewriting: Rewriting, views: [View], schema: Schema) -> Witness? {
  scans = model.frozen_facts(patterns_of(rewriting))
  keyed_model.implied_data(model.frozen_row(rewriting.head), scans, views, schema)
}

fn has_needless_scan(rewriting: Rewriting, views: [View], schema: Schema) -> Bool {
  head = model.frozen_row(rewriting.head)
  scans = model.frozen_facts(patterns_of(rewriting))
  any i in 0..scans.size {
    keyed_model.implied_data(head, scans[..i] + scans[i + 1..], views, schema) is some(rest)
      and gives_row(rewriting, rest, views)
  }
}

// Whether a partial rewriting at this cost or less gives every row of the plain one.
fn is_offered(plain: Str, cost: i128, found: [Rewriting], views: [View], schema: Schema) -> Bool {
  scans = Query.parse(plain)
  own = keyed_model.implied_data(
    model.frozen_row(scans.head),
    model.frozen_facts(scans.body),
    views,
    schema,
  ) else panic("it's always empty")
  found.any(each => not each.is_exact and each.cost() <= cost and gives_row(each, own, views))
}

const lost_to_a_key: List<(Str, Size)> = [
  ("v0(x) :- a('1', _, x)", 1),
  ("v1(u, w, x) :- a(w, _, _), free(u, w), a(x, w, u)", 5),
]

test "a partial rewriting is still offered if a key makes one of its views needless" {
  schema = Schema.new([:relation("a", 3), :key("a", [0])])
  found = answer("q(w, s) :- free(u, w), a('1', w, x), a(w, _, s)", lost_to_a_key, schema)
  plain = "q('1', s) :- v1(x, '1', '1'), v0(s)"
  expect is_offered(plain, 6, found.rewritings, views_of(lost_to_a_key), schema)
}

test "a limit doesn't leave out its shorter form for a rewriting that costs more" {
  schema = Schema.new([:relation("a", 3), :key("a", [0])])
  body = "free(u, w), a('1', w, x), a(w, _, s)"
  var views = views_of(lost_to_a_key + [("red(w, s) :- {body}, red(s)", 6)])
  views[0].cost = 3

  found = rewriter.rewrite_under(schema, Query.parse("q(w, s) :- {body}"), views, limit: 1)
  expect found.rewritings.map(summary) == ["partial 5: q('1', s) :- v1(s, '1', '1')"]
  expect not found.is_cut_short
}

test "a limit still ends the search of 6^4 covers, if none of them could be shortened" {
  schema = Schema.new([:relation("legs", 4), :key("legs", [0])])
  legs = List.filled_by(4, i => "legs(_, x{i}, x{i + 1}, _)").join(", ")
  views = List.filled_by(6, i => {
    View { definition: Query.parse("v{i}(a, b) :- legs(_, a, b, 'line {i}')"), cost: 10 + i }
  })

  found = rewriter.rewrite_under(schema, Query.parse("q(x0, x4) :- {legs}"), views, limit: 1)
  expect costs(found.rewritings) == [40] and not found.is_cut_short
}

test "the same holds beside an exact rewriting" {
  schema = Schema.new([:relation("a", 4), :key("a", [3])])
  views: List<(Str, Size)> = [
    ("v0(w, s, z) :- a(y, z, z, w), a(s, _, y, y)", 5),
    ("v1(y, w, k) :- a(y, k, k, w)", 5),
  ]

  found = answer("q(y, w) :- a(y, z, z, w), a(s, w, w, '1'), a(s, _, y, y)", views, schema)
  plain = "q('1', '1') :- v1('1', '1', z), v0('1', _1, '1')"
  expect is_offered(plain, 10, found.rewritings, views_of(views), schema)
  expect found.rewritings.any(each => each.is_exact and each.cost() == 15)
}

test "each keeps its promise on data that obeys just what it rests on" (seed: Int) {
  var rng = random.new(seed)
  for _ in 0..5 {
    (schema, query, views) = keyed_model.random_problem(edit rng)
    for rewriting in rewriter.rewrite_under(schema, query, views, limit: 5).rewritings {
      facts = keyed_model.random_facts(edit rng, schema, rewriting.rests_on())
      rows = rows_of(rewriting, model.saved_rows(views, facts))
      answers = model.answers(query, facts)
      expect answers.has_all(rows) and (rows == answers or not rewriting.is_exact)

      for left_out in rewriting.rests_on() {
        expect not rewriting.is_proved_under(keyed_model.without(schema, left_out), query)
      }
    }
  }
}

test "none is always empty, wrongly marked, has a needless scan or is outdone" (seed: Int) {
  var rng = random.new(seed)
  for _ in 0..5 {
    (schema, query, views) = keyed_model.random_problem(edit rng)
    found = rewriter.rewrite_under(schema, query, views, limit: 8).rewritings
    for index, rewriting in found {
      own = try own_data(rewriting, views, schema)
      expect model.answers(query, own.facts).has(own.row)
      expect rewriting.is_exact
        == gives_row(rewriting, try keyed_model.own_data(query, schema), views)
      expect not has_needless_scan(rewriting, views, schema)

      for other_index, other in found {
        if rewriting.is_exact or other_index == index or other.cost() > rewriting.cost() {
          continue
        }

        expect not gives_row(other, own, views)
      }
    }
  }
}

// Keys seldom make a whole view needless in a random problem. So half of these start from one where
// they do, and change its costs and a few of its terms.
fn random_or_folding_problem(edit rng: random.Rng) -> (Schema, Query, List<View>) {
  if rng.chance(0.5) { return keyed_model.random_problem(edit rng) }

  schema = Schema.new([:relation("a", 3), :key("a", [0])])
  query = Query.parse("q(w, s) :- free(u, w), a('1', w, x), a(w, _, s)")
  rival: (Str, Size) = ("v2(w, s) :- free(u, w), a('1', w, x), a(w, _, s), red(s)", 1)
  views = views_of(lost_to_a_key + [rival]).map(view => {
    own = view.definition
    body = own.body.map(pattern => {
      terms = pattern.terms.map(term => if rng.chance(0.05) {
        rng.choice(own.head) else term
      } else {
        term
      })

      Pattern { ..pattern, terms }
    })

    changed = Query.new(own.name, own.head, body) catch _ { own }
    is_empty = keyed_model.own_data(changed, schema) is none
    View { definition: if is_empty { own } else { changed }, cost: view.cost + rng.below(8) }
  })

  (schema, query, views)
}

test "what's offered with nothing declared is still offered, or a form that's no dearer" (
  seed: Int,
) {
  var rng = random.new(seed)
  for _ in 0..5 {
    (schema, query, views) = random_or_folding_problem(edit rng)
    plain = rewriter.rewrite(query, views)
    expect rewriter.rewrite_under(Schema.new([]), query, views) == plain

    found = rewriter.rewrite_under(schema, query, views, effort: none).rewritings
    for earlier in plain.rewritings {
      own = own_data(earlier, views, schema) else continue
      expect found.any(each => each.cost() <= earlier.cost() and gives_row(each, own, views))
    }
  }
}

fn costs(found: [Rewriting]) -> List<i128> { found.map(each => each.cost()) }

test "unless the search is cut short, a limit gives the cheapest of the whole list" (seed: Int) {
  set_time_limit(120s)
  var rng = random.new(seed)
  for _ in 0..5 {
    (schema, query, views) = random_or_folding_problem(edit rng)
    whole = rewriter.rewrite_under(schema, query, views, effort: none)
    expect not whole.is_cut_short

    for limit in 0..=3 {
      few = rewriter.rewrite_under(schema, query, views, limit, effort: rng.below(3))
      expect few.is_cut_short or costs(few.rewritings) == costs(whole.rewritings).first_items(limit)
      expect few.cheapest_exact?.cost() == whole.cheapest_exact?.cost()
    }
  }
}

// About one seed in 100,000 fails here, by drawing views that also link two of the row's columns
// through other rows. That's a longer chain than README.md says is looked for.
test "the row that views with the same key put together is given, for no more than they cost" (
  seed: Int,
) {
  var rng = random.new(seed)
  for _ in 0..10 {
    (schema, query, views) = keyed_model.random_problem(edit rng)
    if query.body.size > 1 { continue }

    found = rewriter.rewrite_under(schema, query, views, effort: none).rewritings
    for _ in 0..10 {
      parts =
        keyed_model.random_parts(edit rng, query.body[0].relation, views, schema) else continue
      for row in keyed_model.vouched_rows(query, [parts.whole]) {
        cost = model.total_cost(views, parts.saved)
        expect found.any(
          each => each.cost() <= cost
            and gives_row(each, Witness { row, facts: parts.facts }, views)
        )
      }
    }
  }
}

// Some of a customer's columns, and maybe an order of theirs.
fn random_report(edit rng: random.Rng, name: Str, columns: [Text], has_order: Bool) -> Text {
  shown = (if has_order { columns + ["o"] } else { columns }).filter(_ => rng.chance(0.5))
  order = if has_order { "orders(o, c), " } else { "" }
  "{name}({shown.join(", ")}) :- {order}customers({columns.join(", ")})"
}

test "views of one row are put together by whichever of its keys they show" (seed: Int) {
  var rng = random.new(seed)
  for _ in 0..5 {
    var columns: List<Text> = ["c", "email", "card", "name", "city"]
    rng.shuffle(edit columns)
    keys: List<Text> = ["c", "email", "card"]
    var declarations: List<Declaration> = [:relation("customers", 5), :relation("orders", 2)]
    for key in keys[..2 + rng.below(2)] {
      declarations.push(:key("customers", [try columns.find(key)]))
    }

    if rng.chance(0.5) { declarations.push(order_key) }
    rng.shuffle(edit declarations)
    schema = Schema.new(declarations)

    has_order = rng.chance(0.7)
    query = Query.parse(random_report(edit rng, "q", columns, has_order))
    views = List.filled_by(3, i => {
      is_joined = has_order and rng.chance(0.5)
      View {
        definition: Query.parse(random_report(edit rng, "v{i}", columns, is_joined) + ", f{i}(c)"),
      }
    })

    // Each view has a row, and they're all about the same customer and order.
    saved = views.map(view => Fact {
      relation: view.definition.name,
      values: model.frozen_row(view.definition.head),
    })

    own = try keyed_model.implied_data(model.frozen_row(query.head), saved, views, schema)
    found = rewriter.rewrite_under(schema, query, views, effort: none).rewritings
    expect found.any(each => each.cost() <= 3 and gives_row(each, own, views))
      == model.answers(query, own.facts).has(own.row)
  }
}

test "20 rows with two keys aren't each entered by both, if that can't help" {
  var declarations: List<Declaration> = [:relation("facts", 21), :key("facts", [0])]
  for i in 0..20 {
    declarations.extend([:relation("d{i}", 3), :key("d{i}", [0]), :key("d{i}", [1])])
  }

  facts = "facts(id, {List.filled_by(20, i => "k{i}").join(", ")})"
  shown = each("k", "code")
  views = List.filled_by(20, i => {
    body = "{facts}, d{i}(k{i}, code{i}, a), red(id)"
    View { definition: Query.parse("v{i}(id, {shown}{i}, a) :- {body}") }
  })

  joins = List.filled_by(20, i => "d{i}(k{i}, _, a{i})").join(", ")
  query = Query.parse("q({List.filled_by(20, i => "a{i}").join(", ")}) :- {facts}, {joins}")
  found = rewriter.rewrite_under(Schema.new(declarations), query, views)
  expect not found.is_cut_short and found.rewritings.map(each => each.cost()) == [20]
}
