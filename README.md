# rewriter
Finds ways to answer a join query from saved views, without touching the source. It also decides
whether one query's answers always lie within another's, and removes needless joins. Each answer
comes with the variable mappings that prove it. It works on the queries alone, and never sees data.

Add it to a project with `stet add PATH/TO/THIS/FOLDER local/rewriter`, and then:

```stet
import local/rewriter { Query, View }

fn main() {
  views = [
    View { definition: Query.parse("bought(who, item) :- orders(_, who, item)"), cost: 900 },
    View { definition: Query.parse("homes(who, city) :- customers(who, city)"), cost: 80 },
    View {
      definition: Query.parse("oslo(item) :- orders(_, who, item), customers(who, 'Oslo')"),
      cost: 7,
    },
  ]

  query = Query.parse("q(item, city) :- orders(_, who, item), customers(who, city)")
  for rewriting in rewriter.rewrite(query, views, limit: 10) {
    kind = if rewriting.is_exact { "exact" } else { "partial" }
    Console.print("{kind}, cost {rewriting.cost()}: {rewriting}")
  }
}
```
```text
partial, cost 7: q(item, 'Oslo') :- oslo(item)
exact, cost 980: q(item, city) :- bought(who, item), homes(who, city)
```

demo/main.stet is a longer example, which prints the evidence too.

## Queries
A query is a head, `:-`, and the patterns to join. A view is a query with a cost, and it hides each
variable that isn't in its head. A bare name is a variable, `_` is one that appears nowhere else, and
a constant is a whole number or a text in single or double quotes. Put any unusual name in backticks.
To build a query without text, call `Query.new(name, head, patterns)`.

Answers are sets, as with `SELECT DISTINCT`. Joins and constants test only for equality, and there
are no nulls. The guarantees suppose that each view holds all of its query's current answers.

| Call | What it returns |
|-|-|
| `rewrite(query, views, limit, effort)` | Exact and partial rewritings, cheapest first. The last two are optional. |
| `rewrite_exactly(query, views, limit)` | Only the exact ones. The list is empty if there are none. |
| `contained_in(inner, outer)` | A mapping from outer's variables to inner's terms, or none. |
| `equivalent(first, second)` | A mapping each way, or none. |
| `minimize(query)` | The query without its needless joins, and a mapping onto what's left. |
| `rewriting.is_proved_for(query)` | Whether its evidence holds, as for one that you built or changed. |
| `rewriting.reads_only(views)` | Whether each view that it reads is one of these. `is_proved_for` takes its views on trust. |

A rewriting has a `head`, the `scans` of views to join, `is_exact`, `cost()` and `evidence`. The
evidence says where each of the query's variables and patterns is found in the views and, for an
exact one, how each view maps back into the query.

## What the list can leave out
Cheap partial rewritings can fill the limit, so if you need an exact one, call `rewrite_exactly`.

**`rewrite` can miss a cheap partial rewriting, if its `effort` runs out.** Some rewritings only
become cheap when two readings of a view fold into one, and those take a slower search to find.
`effort` is how many combinations of views that search may try, and is 100 unless you give it. After
that, one can be skipped in favor of a dearer one, with or without a limit, and you aren't told. What's
returned is still right and in order, and the search for exact ones isn't affected. With
`effort: none` nothing is missed, but a long chain of self-joins can take exponential time.

## Speed
The first 100 rewritings of a 20-pattern query over 10,000 views take about 0.3 s. Pass a limit, since
there can be millions: listing all 3,125 partial rewritings of one query took 10 to 15 s.

The problem is NP-hard, and the worst cases join one relation to itself many times. Even small ones
can be slow, as these stars show. Each is `q(s, p0, v0, …) :- attr(s, p0, v0), …`, with one view of
the same form.

| Query's arms | View's arms | Limit | Time |
|-|-|-|-|
| 20 | 20 | 10 | 0.01 s |
| 8 | 8 | 1 | 0.001 s |
| 5 | 4 | 1 | 19 s |
| 8 | 3 | 1 | stopped after 25 s |
| 4 | 4 | none | stopped after 25 s, at 1.2 GB |

A star that hides its center is slow even if the view is the same as the query. With a limit of 1,
`q(y0, …) :- e(x, y0), …` took 0.5 s for eight arms, and 7 s and 1.7 GB for nine.

Neither `limit` nor `effort` bounds the time or the memory. If strangers write the queries or the
views, call this inside `tasks.isolated`, with limits on both.

## What's proved
The searches aren't proved. Instead, **each answer is checked on every call,** and one that failed
would be a panic. It's proved that every answer goes through its check, and that on any data:
- A rewriting marked exact gives the same rows as the query.
- A rewriting marked partial gives no row that the query doesn't.
- A column that a view hides is never returned, compared with a constant, or joined with anything
  outside that one reading of the view.
- If `contained_in` or `equivalent` returns evidence, the answers are contained or equal.
- A minimized query gives the same rows as the original.

src/meaning.stet defines a query's rows. These are proved of the code itself, with no check:
- Every view that a rewriting reads is one that you gave, with the same definition and cost.
- The returned list is in order of cost, and no longer than the limit.
- If `rewrite_exactly` finds a rewriting, `rewrite` lists it too, unless its limit is full of ones
  that cost no more.
- A minimized query keeps its name and head, and has only patterns of the original.
- `rewrite`, `rewrite_exactly`, `contained_in` and `equivalent` fail just if a relation has two
  numbers of columns, or two views have one name.
- `Query.new` accepts just the queries that have a pattern, give each relation one number of columns
  and have each variable of the head in a pattern. It keeps what it's given, and every Query is one
  that it would accept.
- `is_proved_for` never panics, however the rewriting was damaged.

The proofs stop short of saying that anything is found: a search that always gave an empty list or
none would keep them all. They're also only about calls that return, apart from the last one above.

## What's only tested
These are compared with a plain model, which runs small random queries on data:
- Containment is found whenever it holds. Harder cases are compared with a plain graph coloring.
- Minimizing leaves no needless join.
- The exact rewritings that are found are just those that there are.
- Rewritings have no needless join, and aren't marked partial if they're exact.
- With no limit, the rewritings together give every row that the views can vouch for.

These are compared with the package's own answers to other calls:
- A limit on the exact rewritings gives the cheapest of them.
- With `effort: none`, a limit gives the cheapest of the whole list, and the list has a match for
  whatever one or two of the views would offer if they were free.
- With the usual effort, a limit gives the cheapest in each of 1,000 fixed small problems. With an
  effort of 0, it may miss in no more than 35 of them.

Reading and printing queries is only tested too, as are the order of a minimized query's patterns and
the fact that the searches end without a panic.
