import /tests/helpers { customer_key, order_customer, order_key, renaming, shop }

fn pattern(text: Str) -> Pattern { Query.parse("q() :- {text}").body[0] }

fn same_customer() -> Containment {
  step = Step {
    declaration: customer_key,
    pattern: pattern("customers(c, a, x)"),
    other: pattern("customers(c, b, y)"),
    replaced: renaming([("b", "a")]),
  }

  Containment { steps: [step], mapping: renaming([("k", "c"), ("n", "a"), ("t", "x")]) }
}

fn shows_one_name(evidence: Containment, inner: Str, schema: Schema = shop()) -> Bool {
  evidence.is_proved_under(schema, Query.parse(inner), Query.parse("q(n, n) :- customers(k, n, t)"))
}

const two_names = "q(a, b) :- customers(c, a, x), customers(c, b, y)"

test "a key's step makes two terms one, if the key is declared" {
  expect shows_one_name(same_customer(), two_names)
  expect same_customer().rests_on() == [customer_key]
  expect not shows_one_name(same_customer(), two_names, shop(without: [
    customer_key,
    order_customer,
  ]))
  expect "{same_customer().steps[0]}"
    == "by the key customers[0], customers(c, a, x) is customers(c, b, y), so b is a"
}

test "a key's step is refused unless the patterns are there, agree on it and line the terms up" {
  var evidence = same_customer(), inner = two_names
  edit step = evidence.steps[0]
  match each(0..6) {
    0 => inner = "q(a, b) :- customers(c, a, x), customers(d, b, y)"
    1 => {
      inner = "q(a, b) :- customers(c, a, x), customers(d, b, y)"
      step.other = pattern("customers(d, b, y)")
    }
    2 => {
      inner = "q(a, b) :- customers(c, a, x), customers(c, y, b)"
      step.other = pattern("customers(c, y, b)")
    }
    3 => {
      inner = "q(a, b) :- customers(c, a, x), orders(c, b, y)"
      step.other = pattern("orders(c, b, y)")
    }
    4 => step.declaration = order_key
    else => step.declaration = :relation("customers", 3)
  }

  expect not shows_one_name(evidence, inner)
}

// Whether one step that adds this pattern shows that an order has such a customer.
fn may_add(added: Str, schema: Schema = shop(), from: Str = "orders(o, c, day)") -> Bool {
  step = Step { declaration: order_customer, pattern: pattern(from), other: pattern(added) }
  outer = Query.parse("q(o) :- orders(o, c, day), {added}")
  names = ["o", "c", "day", "n", "city"]
  evidence = Containment { steps: [step], mapping: renaming(names.map(name => (name, name))) }
  evidence.is_proved_under(schema, Query.parse("q(o) :- orders(o, c, day)"), outer)
}

test "a reference's step adds a row, and says nothing of its other columns" {
  expect may_add("customers(c, n, city)")
  expect not may_add("customers(c, n, city)", shop(without: [order_customer]))
  expect not may_add("customers(day, n, city)", from: "orders(o, day, c)")
  expect not may_add(
    each(
      "customers(c, n, n)",
      "customers(c, day, city)",
      "customers(c, c, city)",
      "customers(c, n, 'Oslo')",
      "customers(o, n, city)",
      "customers(c, n)",
      "lines(c, n, city)",
    )
  )
}
