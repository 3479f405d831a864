import random
import rewriter { ColumnMismatch, Containment, Misfit, Query, Schema }
import ./helpers { customer_key, ladder, line_order, order_customer, shop, stores }
import ./keyed_model
import ./model

fn within(inner: Str, outer: Str, schema: Schema = shop()) -> Containment? {
  rewriter.contained_in_under(schema, Query.parse(inner), Query.parse(outer))
}

test "each buyer is a customer, but not the other way round" {
  buyers = "q(c) :- orders(_, c, _)"
  customers = "q(c) :- customers(c, _, _)"
  evidence = try within(buyers, customers)
  expect evidence.rests_on() == [order_customer]
  expect evidence.steps.map(step => "{step}") == [
    "by the reference from orders[1] to customers[0], orders(_1, c, _2) implies customers(c, _3, _4)",
  ]

  expect within(customers, buyers) is none
  expect within(buyers, customers, shop(without: [order_customer])) is none
}

test "evidence has only the steps that it needs" {
  long = "q(l) :- lines(l, o, _), orders(o, _, a), orders(o, _, b), lines(_, p, _)"
  expect (try within(long, "q(l) :- lines(l, _, _), customers(_, _, _)")).steps.size <= 2
  expect (try within(long, "q(l) :- lines(l, o, _), orders(o, _, _)")).steps.is_empty()

  evidence = try within("q(l) :- lines(l, _, _)", "q(l) :- lines(l, o, _), orders(o, _, _)")
  expect evidence.rests_on() == [line_order]
}

test "queries are equivalent if a key makes them so" {
  first = Query.parse("q(a, b) :- customers(c, a, _), customers(c, b, 'Oslo')")
  second = Query.parse("q(a, a) :- customers(c, a, 'Oslo')")
  evidence = try rewriter.equivalent_under(shop(), first, second)
  expect evidence.rests_on() == [customer_key] and evidence.is_proved_under(shop(), first, second)
  expect not evidence.is_proved_under(Schema.new([]), first, second)
  expect rewriter.equivalent_under(Schema.new([]), first, second) is none
}

test "a reference pairs its columns off as it says" {
  sales = "q(id) :- sales(id, i, s)"
  expect within(sales, "{sales}, stock(s, i, _, _)", stores()) is not none
  expect within(sales, "{sales}, stock(i, s, _, _)", stores()) is none
}

test "a row that's only implied can make terms equal, if part of its key is a key" {
  one_item_each = stores(adding: [:key("stock", [0])])
  two = "q(i, j) :- sales(_, i, s), sales(_, j, s)"
  expect within(two, "q(i, i) :- sales(_, i, _)", one_item_each) is not none
  expect within(two, "q(i, i) :- sales(_, i, _)", stores()) is none
  expect within(
    "q(i) :- sales(_, 1, i), sales(_, 2, i)",
    "q(i) :- r(i)",
    one_item_each,
  ) fails Misfit { reason: :always_empty, .. }
}

fn misfit(inner: Str, outer: Str) -> Text {
  _ = within(inner, outer) catch error { return "{error}" }
  "accepted"
}

test "a query that doesn't fit the declarations is refused and named, on either side" {
  plain = "q(c) :- r(c)"
  narrow = "narrow(c) :- customers(c, n)"
  empty = "both(c) :- customers(c, a, 'Oslo'), customers(c, b, 'Bergen')"
  (culprit, reason) = each(
    (narrow, "doesn't give customers its declared 3 columns"),
    (empty, "is always empty, since a key makes two of its constants equal"),
  )

  expect misfit(culprit, plain) == "{culprit} {reason}"
  expect misfit(plain, culprit) == "{culprit} {reason}"
  expect within(culprit, culprit, Schema.new([])) is not none
  expect within(plain, "q(c) :- r(c, c)") fails ColumnMismatch {
    relation: "r",
    first: 1,
    second: 2,
  }
}

test "2^40 routes of references aren't followed to relations that no query has" {
  outer = "q(x) :- r0(x, _, y), r1(y, z, _), r2(z, _, _)"
  expect (try within("q(x) :- r0(x, _, _)", outer, ladder())).steps.size == 2
}

test "it agrees with running the outer query on the inner one's mended data" (seed: Int) {
  var rng = random.new(seed)
  schema = keyed_model.random_schema(edit rng)
  for _ in 0..40 {
    width = rng.below(3)
    inner = keyed_model.random_query(edit rng, schema, width, 8)
    outer = keyed_model.random_query(edit rng, schema, width, 3)
    found = rewriter.contained_in_under(schema, inner, outer)
    expect (found is not none) == keyed_model.is_within(inner, outer, schema)

    evidence = found else continue
    facts = keyed_model.random_facts(edit rng, schema, evidence.rests_on())
    expect model.answers(outer, facts).has_all(model.answers(inner, facts))
    for left_out in evidence.rests_on() {
      expect not evidence.is_proved_under(keyed_model.without(schema, left_out), inner, outer)
    }
  }
}
