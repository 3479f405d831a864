# rewriter
This package finds ways to answer a join query from results that you've already saved, so that you
needn't touch the source. You describe the query and each saved result, or *view*, and it lists the
*rewritings* of the query that read only views, cheapest first. An *exact* rewriting gives the same
rows as the query. A *partial* one gives no wrong row, but may miss some.

It can also decide whether one query's answers always lie within another's, and remove needless joins.
It never sees your data, and each answer comes with evidence that you can check.

## A first example
In your project's folder, run `stet add PATH/TO/THIS/FOLDER local/rewriter`. Save this as src/main.stet,
and `stet run` prints the two lines below it.

```stet
import local/rewriter { Query, View }

fn main() {
  views = [
    View { definition: Query.parse("bought(who, item) :- orders(_, who, item)"), cost: 900 },
    View { definition: Query.parse("homes(who, city) :- customers(who, city)"), cost: 80 },
    View {
      definition: Query.parse("oslo(item) :- orders(_, who, item), customers(who, 'Oslo')"),
      cost: 7,
    },
  ]

  query = Query.parse("q(item, city) :- orders(_, who, item), customers(who, city)")
  answer = rewriter.rewrite(query, views, limit: 10)
  for rewriting in answer.rewritings {
    kind = if rewriting.is_exact { "exact" } else { "partial" }
    Console.print("{kind}, cost {rewriting.cost()}: {rewriting}")
  }

  if answer.is_cut_short { Console.print("there may be cheaper ones") }
  if answer.cheapest_exact is none { Console.print("the views can't give every row") }
}
```
```text
partial, cost 7: q(item, 'Oslo') :- oslo(item)
exact, cost 980: q(item, city) :- bought(who, item), homes(who, city)
```

Pass a limit, since there can be millions of rewritings. For a longer example that prints the evidence
too, run `stet run demo/main.stet` in this folder.

## What's proved, and what's only tested
The searches aren't proved. Instead, **whatever they find is checked on every call,** even if the search
was cut short, and a result that failed its check would be a panic. It's proved that nothing skips the
check, and that these then hold on any data, so long as each view holds just its current answers:
- An exact rewriting gives the same rows as the query, and a partial one gives no row that the query
  doesn't.
- A column that a view hides is never returned, compared with a constant, or joined with anything
  outside that one reading of the view.
- If you're given evidence that two queries' answers are contained or equal, they are.
- A minimized query gives the same rows as the original.
- A kept view gives the same rows as the rewriting that you kept, even on data that breaks your
  declarations.

If you declare keys and references, the promises about rows hold on any data that obeys those that the
answer rests on, and gives each declared relation its number of columns. A key may then imply that a
hidden column equals another column or a constant.

These are proved of the code itself, with no check:
- A list is in order of cost and no longer than the limit, and it reads only the views that you gave.
- `rewrite` lists whatever `rewrite_exactly` finds with the same limit, unless the list is full of
  rewritings that cost no more. Whatever the effort, `cheapest_exact` is the first that `rewrite_exactly`
  finds with that limit, or with 1 if it's 0. This and the line above hold with declarations too.
- `minimize` keeps the query's name and head, and adds no pattern. A kept view has the name and the cost
  that you gave, and the rewriting's head.
- `rewrite`, `rewrite_exactly`, `contained_in` and `equivalent` fail just if a relation has two numbers
  of columns, or two views have one name.
- `Query.new` keeps what it's given. It accepts just the queries that have a pattern, give each relation
  one number of columns, and have each variable of the head in a pattern.
- `is_proved_for` and `is_proved_under` never panic, however the evidence was damaged. They're true only
  if the promise about rows holds, and the schema has all that the evidence rests on.

**Nothing is proved about what isn't found.** A search that always gave an empty list, or a call that
refused every schema, would meet all of those promises. So the rest is only tested, mostly on small
random problems, against a plain model that runs queries on data or against the package's other answers:
- Containment is found whenever it holds, and so is every exact rewriting.
- The partial rewritings that [Limits](#limits) says are looked for are found. Long routes of keys are
  tested only by examples.
- Nothing that's returned has a needless join. No rewriting is listed twice, always empty, wrongly marked
  partial, or partial and outdone by another.
- A limit gives the cheapest of the whole list, and `is_cut_short` is right.
- The order of the declarations, the unit of cost and unrelated views make no difference.
- Queries are read and printed rightly, and the right declarations, views and rewritings are refused.
- The searches end, without a panic. The scripts in test/ run large cases under limits of time, and some
  under a limit of memory.

## Queries and calls
A query is a head, `:-`, and the patterns to join. A view is a query with a cost, which is 1 unless you
give one, and it hides each variable that isn't in its head. A bare name is a variable, `_` is one that
appears nowhere else, and a constant is a whole number or a text in single or double quotes. Put any
unusual name in backticks. A bare `true`, `false` or `null` is refused, in any mix of capitals, so write
a flag as `1` or `'true'`. To build a query without text, call `Query.new(name, head, patterns)`.

| Call | What it returns |
|-|-|
| `rewrite(query, views, limit, effort)` | An answer, as below. The last two are optional. |
| `rewrite_exactly(query, views, limit)` | A list of just the exact rewritings, cheapest first. |
| `contained_in(inner, outer)` | A mapping from outer's variables to inner's terms, or none. |
| `equivalent(first, second)` | A mapping each way, or none. |
| `minimize(query)` | The query without its needless joins, and a mapping onto what's left. |
| `keep_as_view(rewriting, name, cost)` | A view of the rewriting's rows. The cost is optional. |
| `rewriting.is_proved_for(query)` | Whether its evidence holds, if it came from a call with no schema. |
| `rewriting.reads_only(views)` | Whether it reads only these views. The checks of evidence take its views on trust. |

An answer's `rewritings` are strictly the cheapest, so partial ones can fill the limit. Its
`cheapest_exact` is none only if there's no exact rewriting at all. Its `is_cut_short` says whether the
search for partial ones ran out of effort.

A rewriting has a `head`, the `scans` of views to join, `is_exact`, `cost()` and `evidence`. The
evidence says where each of the query's variables and patterns is found in the views and, for an exact
one, how each view maps back into the query.

## Keys and references
If you declare what you know of your data, more queries can be answered. Columns count from 0.

```stet
import local/rewriter { Query, Schema, View }

fn main() {
  shop = Schema.new([
    :relation("customers", 3),
    :key("customers", [0]),
    :relation("orders", 3),
    :reference("orders", [1], "customers", [0]),
  ])

  views = [
    View { definition: Query.parse("names(c, name) :- customers(c, name, _)"), cost: 10 },
    View { definition: Query.parse("cities(c, city) :- customers(c, _, city)"), cost: 20 },
  ]

  query = Query.parse("q(name, city) :- customers(c, name, city)")
  for rewriting in rewriter.rewrite_under(shop, query, views).rewritings {
    Console.print("{rewriting}")
    for declaration in rewriting.rests_on() { Console.print("  rests on {declaration}") }
  }
}
```
```text
q(name, city) :- names(c, name), cities(c, city)
  rests on the key customers[0]
```

A key is one or more columns, and rows that agree on them agree on every column. A reference says that
each row's values in some columns appear together in one whole declared key of another relation. Its two
lists of columns are paired off by position. References may not form a cycle, and relations that you
don't declare stay usable. `Schema.new` fails with a `BadDeclaration` that names the culprit.

`rewrite_under`, `rewrite_exactly_under`, `contained_in_under`, `equivalent_under` and `minimize_under`
take a schema first. They judge what's exact, needless or outdone on data that obeys it, so a head may
come to repeat a variable or gain a constant. They fail with a `Misfit` that names the culprit if a query
or a view gives a declared relation another number of columns, or if the declarations leave it always
empty.

In place of each mapping, these calls give a *containment*. On that or on a rewriting, `rests_on()` lists
the keys and references that the evidence uses, and `is_proved_under` checks it against a schema. **Use
`is_proved_under` for any rewriting from a call with a schema.** It can fail `is_proved_for` even if it
rests on nothing.

To follow a containment by hand, start with the inner query and take its `steps` in order. Each makes
two patterns one by a key, or adds a row that's referred to. The `mapping` then takes the outer query
into the result. If a rewriting's evidence has an `unfolded` part, that holds the rewriting with its
views written out, and the containments between that query and yours. The rest of the evidence is then
about that query.

## Keeping an answer
If you save the rows of a rewriting that you ran, `keep_as_view` describes them for later calls.

```stet
import local/rewriter { Query, View }

fn main() {
  views = [
    View { definition: Query.parse("bought(who, item) :- orders(_, who, item)"), cost: 900 },
    View { definition: Query.parse("homes(who, city) :- customers(who, city)"), cost: 80 },
  ]

  query = Query.parse("q(item, city) :- orders(_, who, item), customers(who, city)")
  ran = rewriter.rewrite(query, views).cheapest_exact else return
  sold = rewriter.keep_as_view(ran, "sold", cost: 25)
  stored = "{sold.definition}"
  Console.print(stored)

  // Later, with or without the other views.
  saved = [View { definition: Query.parse(stored), cost: 25 }]
  next = Query.parse("q(item) :- orders(_, who, item), customers(who, 'Oslo')")
  for rewriting in rewriter.rewrite(next, saved).rewritings { Console.print("{rewriting}") }
}
```
```text
sold(item, city) :- orders(_1, who, item), customers(who, city)
q(item) :- sold(item, 'Oslo')
```

The view is defined over the source's relations, so you can drop the views that it was made from. It
describes the rewriting's rows and not your query's, so a partial one keeps its filters. It doesn't rest
on your declarations, and keeps any join that only they make needless, so pass them to the later call
too.

## Limits
**Queries are simple.** Answers are sets, as with `SELECT DISTINCT`. Joins and constants test only for
equality, and there are no nulls. A text with its quotes left off is read as a variable.

**A kept view can get a later call refused.** If that call's declarations leave the view always empty,
the whole call fails with a `Misfit`, as it would for any other view.

**The search for partial rewritings gives up when its `effort` runs out,** and then `is_cut_short` is
true. What's listed is still right and in order, but a cheaper rewriting may be missing, and the list may
be too short. The effort is 100 unless you give it, which takes about half a second to use up. It counts
work and not time. With `effort: none` nothing gives up, and the search can take exponential time.

A search is most often cut short by a relation that's joined to itself, by many overlapping views with
filters, by a kept partial answer, or by a list that runs to hundreds. With declarations, a search whose
limit is full may also go on as if it had none, in case a key makes a dear rewriting cheap. That mostly
takes a self-join.

**Some partial rewritings are never looked for,** and `is_cut_short` doesn't warn of them.
- None makes the query's variables equal, or fixes one, just to save a reading. So for
  `q(x, z) :- e(x, y), e(y, z)` and `v(a, b) :- e(a, b)`, you aren't offered `q(x, x) :- v(x, x)`.
- With declarations, views could be chained for ever, so each of the query's variables is reached by just
  one route. A view answers for the rows that it refers to. Views are joined on any key of a row, or on a
  key that leads to it through the query's other rows, and a view that hides two columns can say that
  they're equal. Each rewriting may also take one *detour*, by a view's own route to a column that no
  other row of the query gives, as when two views of orders answer a query on customers.
- Longer chains aren't looked for, such as one that joins two views of orders through a third. A limit
  can also leave out a rewriting that only becomes cheap through such a chain.

**With declarations, some others can be lost,** also with no warning.
- Declaring references to a key of several columns can lose a partial rewriting that you'd get with just
  the keys.
- With self-joins, the order of the views or of the patterns can change which partial rewritings are
  listed.
- With self-joins, a rewriting that one key puts together can be lost if a second key makes one of its
  readings needless.

**Nothing else gives up, and the problem is NP-hard.** `effort` doesn't bound the search for exact
rewritings, minimizing, keeping, looking for a misfit or checking an answer. If you can't wait, or
strangers write the queries or the views, make the call inside `tasks.isolated`, with limits on time and
memory.

With declarations, a row is worked out for each route of references. If each relation refers twice to
the next, those routes double at each level. That's slow if a call mentions both the top and the bottom.
It can blow up even if a call mentions only the top, where the keys that are referred to have smaller
keys within them.

These times are with the usual effort. The rows with keys or references are for `rewrite_under`.

| Problem | Limit | Time |
|-|-|-|
| A chain of 20 patterns, and 10,000 views | 100 | 0.3 s |
| A fact table with 12 or 16 dimensions, and up to 100 views, half with a filter | 10 | up to 0.5 s, and a few are cut short |
| A path of 13 steps, and views of three steps and of a loop | 1 | 0.5 s, cut short |
| All 3,125 partial rewritings of a query | none | cut short at about 460, or 10 s with `effort: none` |
| A star of 4 arms on one relation, and a view of the same | none | stopped after 25 s |
| A star of 8 or 9 arms that hides its center, and a view of the same | 1 | 1 s or 8 s |
| Minimizing a query that joins every pair of 8 variables | | 6 s |
| A keyed row of 20, 60, 100 or 200 columns, and a view of each one and each two neighbors | 10 | 0.02 s, 0.3 s, 1.5 s or 15 s |
| Keeping such an answer of 60, 100 or 200 columns | | 0.2 s, 2 s or 50 s |
| A keyed row of 28 columns, and a view of each two at one cost | 10 | stopped after 10 s |
| A chain of 20 references, and 2,000 views | 10 | 1 s |
| The top of 16 or 18 levels of double references | | 1 s or 6 s |

## Working on the package
rewriter.stet has the public calls, and src/meaning.stet defines what a query's rows are. The searches
start in src/exact.stet, src/keyed_exact.stet and src/partial.stet, and each file's opening comment says
what it does. NOTES.md has the rules that a change has to keep. Before you commit one, run
`stet prove --thorough` and `stet test --thorough --scripts`.
