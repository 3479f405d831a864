# Notes

## Rules that must always hold
Where I pass declarations, "any data" means any data that obeys them, in every rule here.

1. A rewriting marked exact gives the same rows as my query, and one marked partial never gives me a row
   that my query wouldn't. That holds on any data that obeys just the declarations that it rests on, and
   whether or not the search was cut short.
2. A view is never joined on a column that it hides. Joining on a key that it shows may imply that
   hidden columns agree.
3. If I'm told that one query's answers lie within another's, they do on any data. If I'm told that
   they don't, there's data on which they don't.
4. Removing needless joins never changes my query's answers, and leaves no needless join behind.
5. The evidence that comes with an answer really shows it, with each use of a key or a reference, so I
   can check it myself. The check fails if I leave out a declaration that the answer rests on.
6. A rewriting never reads the source, unless I offer a relation as a view of itself. It costs the sum
   of its readings, so a view that's read twice is paid for twice.
7. Rewritings come cheapest first. If my views can answer the query exactly, `rewrite` tells me so and
   gives me a cheapest way, whatever the limit or the effort.
8. If I'm not told that the search was cut short, more effort wouldn't have found me a cheaper or
   longer list.
9. No rewriting is listed that is always empty, has a needless join, or is partial and *outdone*:
   another gives all of its rows and costs no more. None is listed twice, even with its made-up
   variables numbered differently, or with other equalities that the keys force.
10. A partial rewriting that I get with nothing declared is still offered with declarations, without
    the joins that they make needless, unless it's always empty, outdone or now exact, or the limit or
    the effort leaves it out.
11. The same call always gives the same answer. Declarations may come in any order, and with no limit,
    that doesn't change which rows I'm offered at which cost, unless the search is cut short.
12. A kept view's definition gives just the rows of the rewriting that I kept, even a partial one, and
    even on data that breaks my declarations. It has no join that's needless with nothing declared, and
    it stands alone, so I can drop the views that it was made from.

## Other rules
- Where readings of one view can be made one without making two of the query's variables equal or
  fixing one, that's offered too, even if it gives fewer rows. Variables on hidden columns count, but two
  that a view's own patterns have already made equal may share a column. A rewriting that does make them
  equal can still turn up when a needless join is removed.
- An exact rewriting is listed even if another is cheaper. Two that differ only in which of my named
  variables they use are both listed, even if I don't return those variables.
- The search is cut short just when it needs a step that's over the effort, and a listed rewriting may
  then be outdone by one that wasn't found. An effort of 0 finds no partial rewriting, but isn't cut
  short if the limit is 0 or no view is cheaper than an exact rewriting.
- A view may cost 0. Multiplying every cost by the same whole number above 0 changes only the costs in
  the answer.
- A variable that the package makes up is named _1, _2 and so on. For rule 9, any variable that starts
  with `_` and isn't in the head counts as made up. `_` is a wildcard only in text: to `Query.new` it's
  an ordinary name.
- In backticks, `true`, `false` and `null` are variables, and they're printed so. A relation or a query
  may have one as its name.
- A head may be empty, repeat a variable or hold a constant. Queries whose heads differ in width are
  just not contained in each other.
- Every pattern names a relation of the source, even if a view has the same name. So a view that's
  defined over another view isn't expanded.
- Declarations are refused if a relation is declared twice, if a key or a reference has no columns, a
  repeated one or one that isn't there, or if a reference's sides differ in length. A key or a reference
  may be declared twice.
- What an answer rests on needn't be the fewest declarations that would do. It's nothing if the mappings
  alone show it. It lists keys and references as I wrote them, and the check looks for them with their
  columns in that order. Checking evidence refuses nothing: it gives true or false.
- Keeping a rewriting looks only at its head and its scans, so one that I built or changed is kept as
  it reads, whatever its evidence says. It's refused with a `BadScan` if a scan has the wrong number of
  terms, or lacks a constant or a repeat that's in its view's head. If its views written out aren't a
  query, it fails as `Query.new` does.
