import rewriter { Declaration, Pattern, Query, Rewriting, Schema, View }

pub fn views_of(definitions: [(Str, Size)]) -> List<View> {
  definitions.map(((text, cost)) => View { definition: Query.parse(text), cost })
}

// The rewriting's scans, as patterns that the model can run on the views' rows.
pub fn patterns_of(rewriting: Rewriting) -> List<Pattern> {
  rewriting.scans.map(scan => Pattern { relation: scan.view.definition.name, terms: scan.terms })
}

pub fn summary(rewriting: Rewriting) -> Text {
  "{if rewriting.is_exact { "exact" } else { "partial" }} {rewriting.cost()}: {rewriting}"
}

pub fn listed(query: Str, views: [View]) -> List<Text> {
  rewriter.rewrite(Query.parse(query), views).rewritings.map(summary)
}

// A head and a body that return this many attributes of one subject.
pub fn star(size: Size) -> Text {
  head = List.filled_by(size, i => "p{i}, v{i}")
  body = List.filled_by(size, i => "attr(s, p{i}, v{i})")
  "(s, {head.join(", ")}) :- {body.join(", ")}"
}

pub const customer_key: Declaration = :key("customers", [0])
pub const order_key: Declaration = :key("orders", [0])
pub const order_customer: Declaration = :reference("orders", [1], "customers", [0])
pub const line_order: Declaration = :reference("lines", [1], "orders", [0])

// customers(c, name, city), orders(o, c, day) and lines(l, o, item).
pub fn shop(adding: [Declaration] = [], without: [Declaration] = []) -> Schema {
  declarations: List<Declaration> = [
    :relation("customers", 3),
    :relation("orders", 3),
    :relation("lines", 3),
    customer_key,
    order_key,
    :key("lines", [0]),
    order_customer,
    line_order,
  ]

  Schema.new(declarations.filter(each => not without.has(each)) + adding)
}

// customers(c, city) and orders(o, c).
pub fn small_shop() -> Schema {
  Schema.new([:relation("customers", 2), :relation("orders", 2), customer_key, order_customer])
}

// stock(store, item, count, price) and sales(id, item, store).
pub fn stores(adding: [Declaration] = []) -> Schema {
  declarations: List<Declaration> = [
    :relation("stock", 4),
    :relation("sales", 3),
    :key("stock", [0, 1]),
    :reference("sales", [2, 1], "stock", [0, 1]),
  ]

  Schema.new(declarations + adding)
}

// Each of r0 to r39 refers twice to the next.
pub fn ladder() -> Schema {
  var declarations = List<Declaration>()
  for i in 0..=40 {
    declarations.extend([:relation("r{i}", 3), :key("r{i}", [0])])
  }

  for i in 0..80 {
    declarations.push(:reference("r{i / 2}", [1 + i % 2], "r{i / 2 + 1}", [0]))
  }

  Schema.new(declarations)
}
