// Examples of rows that are put together from several views, by each kind of route and detour.

import rewriter { Declaration, Query, Schema, View }
import ./helpers {
  answer_under, customer_key, listed_under, order_key, shop, stores, summary, views_of,
}

const names: (Str, Size) = ("names(c, n) :- customers(c, n, _)", 10)

test "two views that show a key answer for the whole row" {
  query = "q(n, city) :- customers(c, n, city)"
  views = [names, ("cities(c, city) :- customers(c, _, city)", 20)]
  found = answer_under(query, views).rewritings
  expect found.map(summary) == ["exact 30: q(n, city) :- names(c, n), cities(c, city)"]
  expect found[0].rests_on() == [customer_key]
  expect not found[0].is_proved_for(Query.parse(query))
  expect not found[0].is_proved_under(Schema.new([]), Query.parse(query))
  expect listed_under(query, views, Schema.new([])).is_empty()
}

test "views aren't put together by a column that isn't a key" {
  query = "q(c, city) :- customers(c, n, city)"
  views = [names, ("homes(n, city) :- customers(_, n, city)", 3)]
  expect listed_under(query, views).is_empty()
  expect listed_under(query, views, shop(adding: [:key("customers", [1])]))
    == ["exact 13: q(c, city) :- names(c, n), homes(n, city)"]
}

test "a key says nothing of a column that no view shows" {
  views = [
    ("days(o, day) :- orders(o, _, day)", 5),
    ("ships(o, city) :- orders(o, c, _), customers(c, _, city)", 7),
    names,
  ]

  expect listed_under("q(day, city) :- orders(o, c, day), customers(c, _, city)", views)
    == ["exact 12: q(day, city) :- days(o, day), ships(o, city)"]
  expect listed_under("q(day, n) :- orders(o, c, day), customers(c, n, _)", views).is_empty()
}

test "a key of two columns needs both" {
  views: List<(Str, Size)> = [
    ("counts(s, i, n) :- stock(s, i, n, _)", 4),
    ("prices(s, i, p) :- stock(s, i, _, p)", 6),
    ("offers(i, p) :- stock(_, i, _, p)", 1),
  ]

  expect listed_under("q(n, p) :- stock(s, i, n, p)", views, stores())
    == ["exact 10: q(n, p) :- counts(s, i, n), prices(s, i, p)"]
}

test "a view that fixes a column gives that part of the row" {
  found = answer_under("q(n, city) :- customers(c, n, city)", [
    names,
    ("oslo(c) :- customers(c, _, 'Oslo')", 1),
    ("bergen(c) :- customers(c, _, 'Bergen')", 2),
  ])

  expect found.rewritings.map(summary) == [
    "partial 11: q(n, 'Oslo') :- names(c, n), oslo(c)",
    "partial 12: q(n, 'Bergen') :- names(c, n), bergen(c)",
  ]
  expect found.cheapest_exact is none
}

test "part of a row can come by a second key, or by a key further up" {
  oslo = ("oslo(n) :- customers(_, n, 'Oslo')", 1)
  expect listed_under("q(c, city) :- customers(c, _, city)", [names, oslo], shop(adding: [
    :key("customers", [1]),
  ])) == ["partial 11: q(c, 'Oslo') :- names(c, _1), oslo(_1)"]

  views: List<(Str, Size)> = [
    ("who(o, n) :- orders(o, c, _), customers(c, n, _)", 1),
    ("rush(o, city) :- orders(o, c, _), customers(c, _, city), rush(o)", 2),
  ]
  expect listed_under("q(o, n, city) :- orders(o, c, _), customers(c, n, city)", views)
    == ["partial 3: q(o, n, city) :- who(o, n), rush(o, city)"]
}

test "views are joined on a row's second key, however the keys are ordered or numbered" {
  (number, email) = each((Size(0), Size(1)), (Size(1), Size(0)))
  var declarations: List<Declaration> = [
    :key("customers", [number]),
    :key("customers", [email]),
    :relation("customers", 3),
  ]
  if each(false, true) { declarations.reverse() }
  if each(false, true) {
    declarations.extend([
      :relation("orders", 2),
      order_key,
      :reference("orders", [1], "customers", [number]),
    ])
  }

  keys = if number == 0 { "c, email" } else { "email, c" }
  views: List<(Text, Size)> = [
    ("sales(o, email, name) :- orders(o, c), customers({keys}, name)", 1),
    ("vips(c, email) :- customers({keys}, _), vip(c)", 1),
  ]

  query = "q(o, c, name) :- orders(o, c), customers({keys}, name)"
  [found] = answer_under(
    query,
    views.map(((text, cost)) => (text[..], cost)),
    Schema.new(declarations),
  ).rewritings else panic("there isn't just one")
  expect not found.is_exact and found.head == Query.parse(query).head
  expect found.scans.map(scan => "{scan}").sorted() == ["sales(o, email, name)", "vips(c, email)"]
}

test "a key that the views of an order hide is read back through the customer's other key" {
  views: List<(Str, Size)> = [
    ("cities(o, city) :- orders(o, c, _), customers(c, _, city)", 1),
    ("who(o, n) :- orders(o, c, _), customers(c, n, _)", 1),
    ("vips(c, n) :- customers(c, n, _), vip(c)", 1),
  ]

  query = "q(c, city) :- orders(_, c, _), customers(c, _, city)"
  [found] = answer_under(query, views, shop(adding: [:key("customers", [1])])).rewritings
    else panic("there isn't just one")
  expect found.scans.map(scan => scan.view.definition.name).sorted() == ["cities", "vips", "who"]
}

test "views may be joined on the key of a row that the query doesn't have" {
  views: List<(Str, Size)> = [
    ("who(l, n) :- lines(l, o, _), orders(o, c, _), customers(c, n, _)", 1),
    ("ships(l, city) :- lines(l, o, _), orders(o, c, _), customers(c, _, city)", 2),
  ]
  expect listed_under("q(n, city) :- customers(_, n, city)", views)
    == ["partial 3: q(n, city) :- who(_3, n), ships(_3, city)"]

  sold: List<(Str, Size)> = [
    ("counts(id, n) :- sales(id, i, s), stock(s, i, n, _)", 1),
    ("prices(id, p) :- sales(id, i, s), stock(s, i, _, p)", 2),
  ]
  expect listed_under("q(n, p) :- stock(s, i, n, p)", sold, stores(adding: [:key("sales", [0])]))
    == ["partial 3: q(n, p) :- counts(_1, n), prices(_1, p)"]
  expect listed_under("q(n, p) :- stock(s, i, n, p)", sold, stores()).is_empty()
}

test "a column that a view says is equal to another comes from a view that shows the other" {
  views = [names, ("namesakes(c) :- customers(c, n, n)", 1)]
  expect listed_under("q(c, city) :- customers(c, _, city)", views)
    == ["partial 11: q(c, city) :- namesakes(c), names(c, city)"]
}

test "equal columns may be several, or follow from several views" {
  schema = Schema.new([:relation("r", 5), :key("r", [0])])
  left = ("left(k, a, b) :- r(k, a, b, _, _)", 1)
  expect listed_under(
    "q(c, d) :- r(_, _, _, c, d)",
    [left, ("same(k) :- r(k, a, b, a, b)", 1)],
    schema,
  ) == ["partial 2: q(c, d) :- same(_1), left(_1, c, d)"]

  steps: List<(Str, Size)> = [
    left,
    ("one(k) :- r(k, _, b, b, _)", 1),
    ("two(k) :- r(k, _, _, c, c)", 1),
  ]
  expect answer_under("q(d) :- r(_, _, _, _, d)", steps, schema).rewritings.map(each => each.cost())
    == [3]

  thrice: List<(Str, Size)> = [
    ("first(k) :- r(k, k, _, _, _)", 1),
    ("pair(k) :- r(k, a, a, _, _)", 1),
  ]
  expect answer_under("q(k) :- r(k, k, k, _, _)", thrice, schema).rewritings
      .map(each => each.cost())
    == [2]
}

test "a column may be equal to one key, in views that show another" {
  schema = Schema.new([:relation("r", 3), :key("r", [0]), :key("r", [1])])
  views: List<(Str, Size)> = [("ids(k, n) :- r(k, n, _)", 1), ("same(n) :- r(k, n, k)", 1)]
  expect listed_under("q(n, x) :- r(_, n, x)", views, schema)
    == ["partial 2: q(n, x) :- same(n), ids(x, n)"]
}

test "rows that lead to each other in a circle are reached from either one" {
  schema = Schema.new([:relation("a", 3), :relation("b", 3), :key("a", [0]), :key("b", [0])])
  start = each("x", "y")
  circle = "a(x, y, m), b(y, x, n)"
  views: List<(Str, Size)> = [
    ("v({start}, m) :- {circle}", 1),
    ("w({start}, n) :- {circle}, red(n)", 1),
  ]
  [found] =
    answer_under("q(m, n) :- {circle}", views, schema).rewritings else panic("there isn't just one")
  expect found.scans.map(scan => "{scan}").sorted() == ["v({start}, m)", "w({start}, n)"]
}

test "a search with no bound ends, though views could be chained for ever" {
  views = views_of([
    ("who(o, n) :- orders(o, c, _), customers(c, n, _), red(o)", 1),
    ("same(o, p) :- orders(o, c, _), orders(p, c, _), next(o, p)", 1),
    ("ships(o, city) :- orders(o, c, _), customers(c, _, city), big(o)", 1),
  ])

  query = Query.parse("q(n, city) :- customers(_, n, city)")
  found = rewriter.rewrite_under(shop(), query, views, effort: none)
  expect found.rewritings.map(summary) == ["partial 2: q(n, city) :- who(_2, n), ships(_2, city)"]
  expect not found.is_cut_short
}

test "the ways to share out a row's columns among the same scans aren't each tried" {
  columns = List.filled_by(12, i => "a{i}")
  row = "wide(id, {columns.join(", ")})"
  views = List.filled_by(6, i => {
    shown = columns.filter(name => name != "a{i}" and name != "a{i + 6}").join(", ")
    View { definition: Query.parse("v{i}(id, {shown}) :- {row}, red{i}(id)") }
  })

  schema = Schema.new([:relation("wide", 13), :key("wide", [0])])
  found = rewriter.rewrite_under(
    schema,
    Query.parse("q({columns.join(", ")}) :- {row}"),
    views,
    effort: 10,
  )
  expect not found.is_cut_short and found.rewritings.map(each => each.cost()) == List.filled(15, 2)
}

test "20 rows with two keys aren't each entered by both, if that can't help" {
  var declarations: List<Declaration> = [:relation("facts", 21), :key("facts", [0])]
  for i in 0..20 {
    declarations.extend([:relation("d{i}", 3), :key("d{i}", [0]), :key("d{i}", [1])])
  }

  facts = "facts(id, {List.filled_by(20, i => "k{i}").join(", ")})"
  shown = each("k", "code")
  views = List.filled_by(20, i => {
    body = "{facts}, d{i}(k{i}, code{i}, a), red(id)"
    View { definition: Query.parse("v{i}(id, {shown}{i}, a) :- {body}") }
  })

  joins = List.filled_by(20, i => "d{i}(k{i}, _, a{i})").join(", ")
  query = Query.parse("q({List.filled_by(20, i => "a{i}").join(", ")}) :- {facts}, {joins}")
  found = rewriter.rewrite_under(Schema.new(declarations), query, views)
  expect not found.is_cut_short and found.rewritings.map(each => each.cost()) == [20]
}
