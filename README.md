# rewriter
Finds ways to answer a join query from saved views, without touching the source. It also decides
whether one query's answers always lie within another's, and removes needless joins. Each answer
comes with the variable mappings that prove it. It works on the queries alone, and never sees data,
but it can use the keys and references that you declare.

Add it to a project with `stet add PATH/TO/THIS/FOLDER local/rewriter`, and then:

```stet
import local/rewriter { Query, View }

fn main() {
  views = [
    View { definition: Query.parse("bought(who, item) :- orders(_, who, item)"), cost: 900 },
    View { definition: Query.parse("homes(who, city) :- customers(who, city)"), cost: 80 },
    View {
      definition: Query.parse("oslo(item) :- orders(_, who, item), customers(who, 'Oslo')"),
      cost: 7,
    },
  ]

  query = Query.parse("q(item, city) :- orders(_, who, item), customers(who, city)")
  answer = rewriter.rewrite(query, views, limit: 10)
  for rewriting in answer.rewritings {
    kind = if rewriting.is_exact { "exact" } else { "partial" }
    Console.print("{kind}, cost {rewriting.cost()}: {rewriting}")
  }

  if answer.is_cut_short { Console.print("there may be cheaper ones") }
  if answer.cheapest_exact is none { Console.print("the views can't give every row") }
}
```
```text
partial, cost 7: q(item, 'Oslo') :- oslo(item)
exact, cost 980: q(item, city) :- bought(who, item), homes(who, city)
```

demo/main.stet is a longer example, which prints the evidence too, with and without declarations.

## Queries
A query is a head, `:-`, and the patterns to join. A view is a query with a cost, and it hides each
variable that isn't in its head. A bare name is a variable, `_` is one that appears nowhere else, and
a constant is a whole number or a text in single or double quotes. Put any unusual name in backticks.
A bare `true`, `false` or `null` is refused, in any mix of capitals, so write a flag as `1` or `'true'`.
To build a query without text, call `Query.new(name, head, patterns)`.

Answers are sets, as with `SELECT DISTINCT`. Joins and constants test only for equality, and there
are no nulls. The guarantees suppose that each view holds all of its query's current answers.

| Call | What it returns |
|-|-|
| `rewrite(query, views, limit, effort)` | An answer, as below. The last two are optional. |
| `rewrite_exactly(query, views, limit)` | A list of just the exact rewritings, cheapest first. It's empty if there are none. |
| `contained_in(inner, outer)` | A mapping from outer's variables to inner's terms, or none. |
| `equivalent(first, second)` | A mapping each way, or none. |
| `minimize(query)` | The query without its needless joins, and a mapping onto what's left. |
| `keep_as_view(rewriting, name, cost)` | A view of the rewriting's rows. The cost is 1 unless it's given. |
| `rewriting.is_proved_for(query)` | Whether its evidence holds, as for one that you built or changed. |
| `rewriting.reads_only(views)` | Whether each view that it reads is one of these. `is_proved_for` takes its views on trust. |

| The answer's field | What it holds |
|-|-|
| `rewritings` | Exact and partial rewritings, cheapest first, up to the limit. |
| `cheapest_exact` | A cheapest exact rewriting, whatever the limit and the effort. It's none only if there isn't one. |
| `is_cut_short` | Whether the search for partial rewritings ran out of effort. |

A rewriting has a `head`, the `scans` of views to join, `is_exact`, `cost()` and `evidence`. The
evidence says where each of the query's variables and patterns is found in the views and, for an
exact one, how each view maps back into the query.

## Keeping an answer
If you save the rows of a rewriting that you ran, `keep_as_view` describes them for later calls.

```stet
import local/rewriter { Query, View }

fn main() {
  views = [
    View { definition: Query.parse("bought(who, item) :- orders(_, who, item)"), cost: 900 },
    View { definition: Query.parse("homes(who, city) :- customers(who, city)"), cost: 80 },
  ]

  query = Query.parse("q(item, city) :- orders(_, who, item), customers(who, city)")
  ran = rewriter.rewrite(query, views).cheapest_exact else return
  sold = rewriter.keep_as_view(ran, "sold", cost: 25)
  stored = "{sold.definition}"
  Console.print(stored)

  // Later, with or without the other views.
  saved = [View { definition: Query.parse(stored), cost: 25 }]
  next = Query.parse("q(item) :- orders(_, who, item), customers(who, 'Oslo')")
  for rewriting in rewriter.rewrite(next, saved).rewritings { Console.print("{rewriting}") }
}
```
```text
sold(item, city) :- orders(_1, who, item), customers(who, city)
q(item) :- sold(item, 'Oslo')
```

The view's columns are the rewriting's head. It's defined over the source's relations, with no needless
join, so you can drop the views that it was made from.

- **It describes the rewriting's rows, and not your query's.** So if you keep a partial rewriting, the
  view has its filters too.
- **It doesn't rest on your declarations,** so it's safe to offer to any call. It keeps a join that only
  a key or a reference makes needless. Pass them to the later call too, which then says what it rests on.
- A rewriting that you built or changed is kept as its head and scans read, whatever its evidence says.
  It's refused with a `BadScan` if a scan's terms don't follow its view's head. If its views, written
  out, aren't a query, it fails as `Query.new` does.

## Keys and references
Declare what you know of your data, and more queries can be answered. Columns count from 0.

```stet
import local/rewriter { Query, Schema, View }

fn main() {
  shop = Schema.new([
    :relation("customers", 3),
    :key("customers", [0]),
    :relation("orders", 3),
    :reference("orders", [1], "customers", [0]),
  ])

  views = [
    View { definition: Query.parse("names(c, name) :- customers(c, name, _)"), cost: 10 },
    View { definition: Query.parse("cities(c, city) :- customers(c, _, city)"), cost: 20 },
  ]

  query = Query.parse("q(name, city) :- customers(c, name, city)")
  for rewriting in rewriter.rewrite_under(shop, query, views).rewritings {
    Console.print("{rewriting}")
    for declaration in rewriting.rests_on() { Console.print("  rests on {declaration}") }
  }
}
```
```text
q(name, city) :- names(c, name), cities(c, city)
  rests on the key customers[0]
```

A key is one or more columns, and rows that agree on them agree on every column. A reference says that
each row's values in some columns appear together in one whole declared key of another relation. Its two
lists of columns are paired off by position. References may not form a cycle. Relations that you don't
declare stay usable.

In these calls, "any data" means any data that obeys the schema. That goes for what's exact, needless
or outdone too.

| Call | What it returns |
|-|-|
| `Schema.new(declarations)` | A schema. It fails with a `BadDeclaration`, which has the culprit and its flaw. |
| `rewrite_under(schema, query, views, limit, effort)` | An answer, as from `rewrite`. |
| `rewrite_exactly_under(schema, query, views, limit)` | A list of just the exact rewritings. |
| `contained_in_under(schema, inner, outer)` | A containment, which has `steps` and a `mapping`, or none. |
| `equivalent_under(schema, first, second)` | A containment each way, or none. |
| `minimize_under(schema, query)` | The smaller `query`, and as `evidence` a containment each way. Its head may repeat a variable or gain a constant. |
| `rewriting.is_proved_under(schema, query)` | Whether its evidence holds with just these declarations. |
| `containment.is_proved_under(schema, inner, outer)` | The same, for one containment or for one each way. |
| `rests_on()`, of a rewriting or a containment | The keys and references that its evidence uses. If one is false, so may the answer be. |

The calls that search fail with a `Misfit`, which has the culprit, if a query or a view gives a declared
relation another number of columns, or if the declarations leave it always empty.

To follow a containment by hand, start with the inner query and take its steps in order. A key's step
names two patterns that have to be the same row, and the variables to replace. A reference's step adds
the row that's referred to. The mapping then takes the outer query into the result. Steps can be
printed.

If a rewriting rests on declarations, its evidence has an `unfolded` part. That holds the rewriting
with its views written out, as a `query`. It's contained in yours by `within_asked` and, if it's exact,
contains yours by `covers_asked`. The rest of the evidence is then about that query, and not yours.

## What the list can leave out
The list is strictly the cheapest, so partial rewritings can fill the limit. If you need an exact one,
look at `cheapest_exact`. No rewriting is listed twice, even with its made-up variables numbered
differently.

**The search for partial rewritings gives up when its `effort` runs out,** and then `is_cut_short` is
true. What's listed is still right and in order, but a cheaper rewriting may be missing, and the list
may be shorter than it could be. If it's false, you have the list that `effort: none` would give.

The effort is 100 unless you give it, and that takes about half a second to use up. It counts work and
not time, so the same call always gives the same answer. With `effort: none` nothing gives up, and the
search can take exponential time. A search is most often cut short when a relation is joined to itself,
when many views overlap and test for constants, or when the list runs to hundreds. It was in one in six
random queries of 6 to 11 patterns that were mostly self-joins.

A view may be read once for several joins, even if that gives fewer rows. For
`q(x, z) :- r(x, y), s(y, z)` and `v(a, b, c) :- r(a, b), s(b, c), t(a, c)`, you get `v(x, y, z)`, and
also `v(x, y, _1), v(_2, y, z)`, which gives more rows for twice the cost. But **no effort looks for a
rewriting that makes the query's variables equal, or fixes one, just to save a reading.** So for
`q(x, z) :- e(x, y), e(y, z)` and `v(a, b) :- e(a, b)`, you aren't offered `q(x, x) :- v(x, x)`.

With declarations, every exact rewriting is looked for, however many keys it goes through. Partial ones
could be chained for ever, so **each of the query's variables is reached by just one route.** That
covers:
- What's looked for with nothing declared, where a view also answers for the rows that it refers to. If
  your declarations make one of its joins needless, you get it without that join, which costs less.
- A row whose columns come from different views, which are joined on any keys of that row. If a view
  hides two columns but says that they're equal, one that shows either gives both.
- The same where a view hides that key, but shows one that leads to it through the query's other rows,
  as an order's leads to its customer's.
- One *detour* for each rewriting. That's a view's own route from a key that it shows to a column or a
  key that it hides, as when two views of orders, joined on the order, answer a query on customers. A
  detour leads only to what none of the query's other rows gives.

Longer chains aren't looked for, such as one that joins two views of orders through a third, of pairs of
orders by the same customer. The effort bounds all of this, and the order of your declarations makes no
difference.

A dear rewriting can become the cheapest by losing a join. So if partial ones fill the limit, and the
views' filters could make two readings of a view one, the search goes on as if there were no limit. That
mostly takes a self-join, and can use up the effort. It did for one in four random trips of two to four
flights, over views that mostly fix an airport or an airline, or have a filter. A limit can still leave
out a rewriting that only loses its join through one of those longer chains.

## Speed
The first 100 rewritings of a 20-pattern chain over 10,000 views take about 0.3 s. Pass a limit, since
there can be millions. Listing all 3,125 partial rewritings of one query took about 10 s with
`effort: none`, and the usual effort is cut short after about 460 of them.

The unit of cost makes no difference to the search. Nor do views and declarations that have nothing to do
with the query, apart from the time to check them, which was under 0.1 s for 10,000 views.

These times are with the usual effort.

| Query | Views | Limit | Time of `rewrite` |
|-|-|-|-|
| A fact table and 12 dimensions | 100, each with up to 3 dimensions, and half with a filter | 10 | 0.02 s to 0.4 s, by the draw |
| A fact table and 16 dimensions | 40, each with up to 8, and half with a filter | 10 | 0.02 s to 0.4 s, by the draw |
| The same | 32, each with 3 in a row, and half with a filter | 10 | 0.5 s, cut short |
| A chain of 60 patterns | 119 of one or two, and a cheap one of all or most | 10 | 0.02 s |
| 22 attributes of one subject | one of any 3 | 1 | 0.07 s |
| A star of 8 arms | a star of 3 | 1 | 0.003 s |
| The same | that, and one arm with a filter | 1 | up to 0.05 s, by the costs |
| A star of 4 arms | a star of 4 | none | stopped after 25 s, in the search for exact ones |
| A path of 13 steps | a path of 3 | 1 | 0.002 s |
| The same | that, and `loop(a) :- e(a, a)` | 1 | 0.5 s, cut short |

A star here is `q(s, p0, v0, …) :- attr(s, p0, v0), …`, and a path is `e(x0, x1), e(x1, x2), …`.

These are the times of `rewrite_under`, with a limit of 10.

| Query | Views | Time |
|-|-|-|
| A keyed row of 20 columns | 39, each with the key and one or two columns | 0.02 s |
| The same with 60 columns, 100 or 200 | 119, 199 or 399 | 0.3 s, 1.5 s or 15 s |
| Any of those | the same, and a cheap one of the whole row | no longer |
| A fact table and 8 of its 12 dimensions | 66, each with the id and two attributes | 0.02 s |
| A fact table and 12 dimensions | 112, which hide keys at random, and some with a filter | 0.5 s to 1.4 s, some cut short |
| A chain of 20 references | 2,000 | about 1 s |

Where a query or a view has a relation, a row is worked out for every route of references that leads to
it. So two references at each of 30 levels are too many, if a call mentions both the top and the
bottom.

The problem is NP-hard, and **the search for exact rewritings never gives up,** so it can be slow even
with a limit. `rewrite` always waits for it. A star that hides its center, `q(y0, …) :- e(x, y0), …`,
took about 1 s for eight arms and 8 s for nine, even for one exact rewriting from a view of the same
query. A keyed row of 28 columns, with a view of each two of them at the same cost, was stopped after
10 s. Minimizing a query that joins every pair of eight variables took 6 s.

Keeping a rewriting takes about as long as minimizing it with its views written out. That's a few
milliseconds for 40 narrow patterns. For a keyed row that's put together two columns at a time, it took
0.2 s for 60 columns, 2 s for 100 and 50 s for 200.

One more cheap view, such as a kept one, leaves the search for exact rewritings about as quick as it was.
If it's a kept partial answer, reading it several times may give many more partial ones, and the search
for those can use up the effort.

`effort` doesn't bound the search for exact rewritings, minimizing the query, looking for a misfit or
checking each answer. If you can't wait, or strangers write the queries or the views, call this inside
`tasks.isolated`, with limits on both.

## What's proved
The searches aren't proved. Instead, **whatever they find is checked on every call,** even if the search
was cut short, and a result that failed its check would be a panic. It's proved that nothing skips the
check, and that these then hold on any data, so long as each view holds just its current answers:
- A rewriting marked exact gives the same rows as the query.
- A rewriting marked partial gives no row that the query doesn't.
- A column that a view hides is never returned, compared with a constant, or joined with anything
  outside that one reading of the view.
- If `contained_in` or `equivalent` returns evidence, the answers are contained or equal.
- A minimized query gives the same rows as the original.
- A kept view's definition gives the same rows as its rewriting, even one that's partial, that you built,
  or that rests on declarations which the data breaks.

src/meaning.stet defines a query's rows. These are proved of the code itself, with no check:
- Every view that a rewriting reads is one that you gave, with the same definition and cost.
- The returned list is in order of cost, and no longer than the limit.
- `rewrite` lists whatever `rewrite_exactly` finds with the same limit, unless the list is full of
  rewritings that cost no more.
- `cheapest_exact` is the first rewriting that `rewrite_exactly` finds with the same limit (or 1, if
  that's 0), whatever the effort. No exact one in the list costs less.
- `minimize` keeps the query's name and head, and adds no pattern.
- A kept view has the name and the cost that you gave, and the rewriting's head.
- `rewrite`, `rewrite_exactly`, `contained_in` and `equivalent` fail just if a relation has two
  numbers of columns, or two views have one name.
- `Query.new` accepts just the queries that have a pattern, give each relation one number of columns
  and have each variable of the head in a pattern. It keeps what it's given, and every Query is one
  that it would accept.

With declarations, whatever is found is checked on every call in the same way. It's proved that:
- The promises above about rows hold on any data that obeys the keys and references that the answer
  rests on, and gives each declared relation its number of columns. Your other declarations may be false.
- A view is still never joined on a column that it hides, though a key may imply that such a column
  equals another column or a constant.
- The first four promises about the code itself, from the views that are read to `cheapest_exact`, hold of
  `rewrite_under` and `rewrite_exactly_under` too.

You can run the checks yourself, by `is_proved_for` and `is_proved_under`. It's proved that:
- They're true only if the promise about rows holds, and the schema has all that the evidence rests on.
  Both take a rewriting's views on trust, so ask `reads_only` too if it came from elsewhere.
- They never panic, however the evidence was damaged.

**Nothing is proved or checked about what isn't found.** A search that always gave an empty list or none,
or a call that refused every schema or every rewriting to keep, would meet all of these promises. So
these are only tested: that a "no" is right, that no cheaper rewriting exists, that no join is needless,
and that `is_cut_short` is right. Nor is it proved that a search ends, or ends without a panic.

## What's only tested
These are compared with a plain model, which runs small random queries on data:
- Containment is found whenever it holds. Harder cases are compared with a plain graph coloring.
- Minimizing leaves no needless join.
- The exact rewritings that are found are just those that there are.
- Rewritings have no needless join, and aren't marked partial if they're exact.
- `cheapest_exact` is there just when the views can answer the query, whatever the limit and the effort.
- With no limit, and unless the search is cut short, the rewritings together give every row that the
  views can vouch for.
- Each way to read the views that keeps the query's variables apart, and has no needless join, is listed
  or outdone.
- Any rewriting that's returned, with or without declarations, can be kept. The view has no needless
  join, and if the rewriting was exact, the view answers the same query exactly.
- A damaged rewriting is kept or refused, and never causes a panic.

With declarations, the model mends its data until it obeys them, on random schemas:
- Containment is found whenever it holds, and minimizing leaves no needless join.
- The exact rewritings that are found have the views and the costs of all those that there are.
- No rewriting is listed twice, with or without declarations.
- No rewriting is always empty, wrongly marked or outdone by another in the list, or has a needless
  join.
- What's offered with nothing declared has its rows given for no more, unless it's always empty.
- For a query of one pattern, the row that views with the same key put together is given. So is one that
  three views put together by two or three keys, alone or joined to a row that leads to it. Longer routes
  and detours are tested only by examples.

These are compared with the package's own answers to other calls:
- A limit on the exact rewritings gives the cheapest of them.
- With `effort: none`, a limit gives the cheapest of the whole list, and the list has a match for
  whatever one or two of the views would offer if they were free.
- No exact rewriting costs less than `cheapest_exact`.
- A search that isn't cut short gives the costs and marks that `effort: none` does, and one that's
  stopped at any step says so. With `effort: none` it's never cut short.
- With the usual effort, none of 1,000 fixed small problems is cut short, and a limit gives the
  cheapest.
- With declarations, a limit gives the cheapest of the whole list unless the search is cut short. With
  an empty schema, `rewrite_under` gives just what `rewrite` does.
- The order of the declarations doesn't change the list, and nor do views and declarations of other
  relations.
- Multiplying every cost changes neither what's found nor the work of finding it. One or two cheap views
  of most of a chain or a row leave the search for exact rewritings under ten times the work.

Which declarations, queries and views are refused as flawed or as misfits is only tested.

Reading and printing queries is only tested too, as are the order of a minimized query's patterns and
the fact that the searches end without a panic. The scripts in test/ run large cases
under a time limit, which is 2 s for those that test the effort, and 5 s and 1 GB for those that change the
catalog.
