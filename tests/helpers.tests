import rewriter { Answer, Declaration, Mapping, Query, Rewriting, Schema, Term, View }

pub fn views_of(definitions: [(Str, Size)]) -> List<View> {
  definitions.map(((text, cost)) => View { definition: Query.parse(text), cost })
}

pub fn summary(rewriting: Rewriting) -> Text {
  "{if rewriting.is_exact { "exact" } else { "partial" }} {rewriting.cost()}: {rewriting}"
}

pub fn listed(query: Str, views: [View]) -> List<Text> {
  rewriter.rewrite(Query.parse(query), views).rewritings.map(summary)
}

// The whole answer, which mustn't be cut short.
pub fn answer_under(query: Str, views: [(Str, Size)], schema: Schema = shop()) -> Answer {
  found = rewriter.rewrite_under(schema, Query.parse(query), views_of(views))
  expect not found.is_cut_short
  found
}

pub fn listed_under(query: Str, views: [(Str, Size)], schema: Schema = shop()) -> List<Text> {
  answer_under(query, views, schema).rewritings.map(summary)
}

pub fn costs(found: [Rewriting]) -> List<i128> { found.map(each => each.cost()) }

pub fn renaming(pairs: [(Str, Str)]) -> Mapping {
  Map.of(pairs, ((from, to)) => (Text(from), Term.variable(to)))
}

pub const customer_key: Declaration = :key("customers", [0])
pub const order_key: Declaration = :key("orders", [0])
pub const order_customer: Declaration = :reference("orders", [1], "customers", [0])
pub const line_order: Declaration = :reference("lines", [1], "orders", [0])

// customers(c, name, city), orders(o, c, day) and lines(l, o, item).
pub fn shop(adding: [Declaration] = [], without: [Declaration] = []) -> Schema {
  declarations: List<Declaration> = [
    :relation("customers", 3),
    :relation("orders", 3),
    :relation("lines", 3),
    customer_key,
    order_key,
    :key("lines", [0]),
    order_customer,
    line_order,
  ]

  Schema.new(declarations.filter(each => not without.has(each)) + adding)
}

// customers(c, city) and orders(o, c).
pub fn small_shop() -> Schema {
  Schema.new([:relation("customers", 2), :relation("orders", 2), customer_key, order_customer])
}

// stock(store, item, count, price) and sales(id, item, store).
pub fn stores(adding: [Declaration] = []) -> Schema {
  declarations: List<Declaration> = [
    :relation("stock", 4),
    :relation("sales", 3),
    :key("stock", [0, 1]),
    :reference("sales", [2, 1], "stock", [0, 1]),
  ]

  Schema.new(declarations + adding)
}

// Under the key a[0], the query's rewriting that reads both of these views needs only the second.
pub const shortened_query = "q(w, s) :- free(u, w), a('1', w, x), a(w, _, s)"

pub const shortened_views: List<(Str, Size)> = [
  ("v0(x) :- a('1', _, x)", 1),
  ("v1(u, w, x) :- a(w, _, _), free(u, w), a(x, w, u)", 5),
]

pub fn shortening_key() -> Schema { Schema.new([:relation("a", 3), :key("a", [0])]) }

// Each of r0 to r39 refers twice to the next.
pub fn ladder() -> Schema {
  var declarations = List<Declaration>()
  for i in 0..=40 {
    declarations.extend([:relation("r{i}", 3), :key("r{i}", [0])])
  }

  for i in 0..80 {
    declarations.push(:reference("r{i / 2}", [1 + i % 2], "r{i / 2 + 1}", [0]))
  }

  Schema.new(declarations)
}
