// A shop has saved some results, and wants to know which items were ordered from which cities.

import rewriter { Containment, Query, Rewriting, Schema, View }

// Each view's cost is its number of rows.
const saved: List<(Text, Size)> = [
  ("all_orders(id, customer, item) :- orders(id, customer, item)", 90_000),
  ("addresses(customer, city) :- customers(customer, _, city)", 8_000),
  ("sales(item, city) :- orders(_, customer, item), customers(customer, _, city)", 40_000),
  ("oslo_items(item) :- orders(_, customer, item), customers(customer, _, 'Oslo')", 700),
  // This one is cheap, but it hides the customer, so it can't be joined with the addresses.
  ("items_sold(item) :- orders(_, _, item)", 300),
]

fn print_with_evidence(rewriting: Rewriting, query: Query) {
  kind = if rewriting.is_exact { "exact" } else { "partial" }
  Console.print("\n{kind}, cost {rewriting.cost()}: {rewriting}")

  for index, place in rewriting.evidence.matches {
    view = rewriting.scans[place.scan].view.definition
    Console.print("  {query.body[index]} comes from {view.body[place.pattern]} in {view.name}")
  }

  for name, source in rewriting.evidence.sources {
    Console.print(match source {
      :shown(term) => "  {name} -> {term}"
      :hidden(scan, inner) => "  {name} -> {inner}, hidden in {rewriting.scans[scan]}"
    })
  }
}

fn print_steps(title: Str, evidence: Containment) {
  Console.print("  {title}:")
  for step in evidence.steps { Console.print("    {step}") }
  Console.print("    {evidence.mapping.map((name, term) => "{name} -> {term}").join(", ")}")
}

// No view shows both columns, and the one with the customer has a join that the query lacks.
fn answer_with_declarations() {
  shop = Schema.new([
    :relation("orders", 3),
    :key("orders", [0]),
    :relation("customers", 3),
    :key("customers", [0]),
    :reference("orders", [1], "customers", [0]),
  ])

  views = [
    View { definition: Query.parse("items(id, item) :- orders(id, _, item)"), cost: 30_000 },
    View {
      definition: Query.parse(
        "buyers(id, who, name) :- orders(id, who, _), customers(who, name, _)"
      ),
      cost: 50_000,
    },
  ]

  query = Query.parse("q(who, item) :- orders(id, who, item)")
  Console.print("\nasked: {query}")
  Console.print(
    "With nothing declared, {rewriter.rewrite(query, views).rewritings.size} rewritings."
  )

  exact = rewriter.rewrite_under(shop, query, views).cheapest_exact else return
  Console.print("With keys and references, use {exact}")
  for declaration in exact.rests_on() { Console.print("  It rests on {declaration}.") }

  unfolded = exact.evidence.unfolded else return
  Console.print("  written out: {unfolded.query}")
  print_steps("it gives no wrong row", unfolded.within_asked)
  if unfolded.covers_asked is some(covers) { print_steps("it misses no row", covers) }
}

fn main() {
  views = saved.map(((text, cost)) => View { definition: Query.parse(text), cost })
  asked = Query.parse(
    "q(item, city) :- orders(id, who, item), customers(who, name, city), orders(other, who, any)"
  )
  query = rewriter.minimize(asked).query
  Console.print("asked:     {asked}")
  Console.print("minimized: {query}")

  answer = rewriter.rewrite(query, views, limit: 10)
  for rewriting in answer.rewritings { print_with_evidence(rewriting, query) }
  if answer.is_cut_short {
    Console.print("\nThe search was cut short, so there may be cheaper ones.")
  }

  Console.print(match answer.cheapest_exact {
    some(exact) => "\nFor every row, use {exact}"
    none => "\nThese views can't give every row."
  })

  answer_with_declarations()
}
