// A shop has saved some results, and wants to know which items were ordered from which cities.

import rewriter { Query, Rewriting, View }

// Each view's cost is its number of rows.
const saved: List<(Text, Size)> = [
  ("all_orders(id, customer, item) :- orders(id, customer, item)", 90_000),
  ("addresses(customer, city) :- customers(customer, _, city)", 8_000),
  ("sales(item, city) :- orders(_, customer, item), customers(customer, _, city)", 40_000),
  ("oslo_items(item) :- orders(_, customer, item), customers(customer, _, 'Oslo')", 700),
  // This one is cheap, but it hides the customer, so it can't be joined with the addresses.
  ("items_sold(item) :- orders(_, _, item)", 300),
]

fn print_with_evidence(rewriting: Rewriting, query: Query) {
  kind = if rewriting.is_exact { "exact" } else { "partial" }
  Console.print("\n{kind}, cost {rewriting.cost()}: {rewriting}")

  for index, place in rewriting.evidence.matches {
    view = rewriting.scans[place.scan].view.definition
    Console.print("  {query.body[index]} comes from {view.body[place.pattern]} in {view.name}")
  }

  for name, source in rewriting.evidence.sources {
    Console.print(match source {
      :shown(term) => "  {name} -> {term}"
      :hidden(scan, inner) => "  {name} -> {inner}, hidden in {rewriting.scans[scan]}"
    })
  }
}

fn main() {
  views = saved.map(((text, cost)) => View { definition: Query.parse(text), cost })
  asked = Query.parse(
    "q(item, city) :- orders(id, who, item), customers(who, name, city), orders(other, who, any)"
  )
  query = rewriter.minimize(asked).query
  Console.print("asked:     {asked}")
  Console.print("minimized: {query}")

  answer = rewriter.rewrite(query, views, limit: 10)
  for rewriting in answer.rewritings { print_with_evidence(rewriting, query) }
  if answer.is_cut_short {
    Console.print("\nThe search was cut short, so there may be cheaper ones.")
  }

  Console.print(match answer.cheapest_exact {
    some(exact) => "\nFor every row, use {exact}"
    none => "\nThese views can't give every row."
  })
}
