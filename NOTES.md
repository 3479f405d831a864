# Notes

## Rules that must always hold
Where I pass declarations, "any data" means any data that obeys them, in every rule here.

1. A rewriting marked exact gives the same rows as my query, on any data.
2. A rewriting marked partial never gives me a row that my query wouldn't.
3. A view is never joined on a column that it hides. Joining on a key that it shows may imply that
   hidden columns agree.
4. If I'm told that one query's answers lie within another's, they do on any data. If I'm told that
   they don't, there's data on which they don't.
5. Removing needless joins never changes my query's answers, and leaves no needless join behind.
6. Rewritings come cheapest first. If my views can answer the query exactly, `rewrite` tells me so and
   gives me a cheapest way, whatever the limit or the effort.
7. The evidence that comes with an answer really shows it, with each use of a key or a reference, so I
   can check it myself. The check fails if I leave out a declaration that the answer rests on.
8. If I'm not told that the search was cut short, more effort wouldn't have found me a cheaper or
   longer list. Rules 1 to 3 hold whether it was or not.
9. The same call always gives the same answer.
10. A rewriting costs the sum of its readings, so a view that's read twice is paid for twice.
11. No rewriting is listed that is always empty, has a needless join, or is partial and *outdone*:
    another gives all of its rows and costs no more.
12. A rewriting never reads the source. To allow that, offer a relation as a view of itself.
13. Rules 1 and 2 hold on any data that obeys just the declarations that the answer rests on.
14. A partial rewriting that I get with nothing declared is still offered with declarations, without
    the joins that they make needless, unless it's always empty, outdone or now exact, or the limit or
    the effort leaves it out.
15. A kept view's definition gives just the rows of the rewriting that I kept, even a partial one, and
    even on data that breaks my declarations. It has no join that's needless with nothing declared.
16. A kept view stands alone, so I can drop the views that it was made from.
17. No list has the same rewriting twice, even with its made-up variables numbered differently.
18. With no limit, and unless the search is cut short, the order of my declarations doesn't change
    which rows I'm offered at which cost.

## Other rules
- Where readings of one view can be made one without making two of the query's variables equal or
  fixing one, that's offered too. Variables on hidden columns count, but two that a view's own patterns
  have already made equal may share a column.
- A rewriting that makes variables equal or fixes one just to save a reading isn't looked for, though
  one can turn up when a needless join is removed.
- `effort` bounds the whole search for partial rewritings. It counts steps of work and not time, and
  the search is cut short just when it needs a step that's over the bound. So an effort of 0 finds no
  partial rewriting, but isn't cut short if the limit is 0 or no view is cheaper than an exact one.
- With `effort: none` nothing gives up, and the search for exact rewritings never does.
- If the search is cut short, a listed rewriting may be outdone by one that wasn't found.
- The list is strictly the cheapest, so partial rewritings can fill the limit.
- `true`, `false` and `null`, in any mix of capitals, are refused as bare terms. In backticks they're
  variables, and they're printed so. A relation or a query may still have one as its name.
- An exact rewriting is listed even if another is cheaper. Two that differ only in which of my named
  variables they use are both listed, even if I don't return those variables.
- A view's cost is 1 unless it's given, and may be 0.
- Multiplying every cost by the same whole number above 0 changes only the costs in the answer.
- A variable that the package makes up is named _1, _2 and so on. `_` is a wildcard only in text: to
  `Query.new` it's an ordinary name. For rule 17, any variable that starts with `_` and isn't in the
  head counts as made up.
- A head may be empty, repeat a variable or hold a constant. Each of its variables has to be in a
  pattern, and a query needs at least one pattern.
- It's an error to give one relation two different numbers of columns, or two views one name. Queries
  whose heads differ in width are just not contained in each other.
- Every pattern names a relation of the source, even if a view has the same name. So a view that's
  defined over another view isn't expanded.
- Declarations are refused if a relation is declared twice, if a key or a reference has no columns, a
  repeated one or one that isn't there, if a reference isn't to one whole declared key or its sides
  differ in length, or if references form a cycle. The error names the culprit.
- A query or a view is refused if it gives a declared relation another number of columns, or if the
  declarations leave it always empty. Checking evidence refuses nothing: it gives true or false.
- Declarations may come in any order, and a key or a reference may be declared twice.
- Minimizing with declarations may repeat a variable in the head or put a constant there, and so may
  an exact rewriting.
- Two rewritings that read the same views, and differ only in equalities that the keys force, are listed
  once.
- What an answer rests on needn't be the fewest declarations that would do. It's nothing if the mappings
  alone show it. It lists keys and references as I wrote them, and the check looks for them with their
  columns in that order.
- Keeping a rewriting looks only at its head and its scans, so one that I built or changed is kept as
  it reads, whatever its evidence says. It's refused if a scan has the wrong number of terms, or lacks a
  constant or a repeat that's in its view's head, or if its views written out aren't a query.
