# Notes

## Open questions about the spec
- **What is a rewriting's cost?** The spec doesn't say. Here the caller gives each view a cost, and
  a rewriting costs the sum of the views that it reads, counting a view once for each time it's read.
- **Which rewritings are worth returning?** There are endlessly many, since a view can always be
  joined in once more. Here none has a needless join, and a partial one is left out if another
  gives all of its rows for no more.
- **May a rewriting read the source too?** Here it may not ("without touching the source"). A caller
  who wants that can offer a relation as a view of itself, with a high cost.
- **May a cheap partial rewriting be missed, to save time?** The spec promises cost order, but not
  that every partial rewriting is found. Finding them all can take exponential time, so here `effort`
  limits the search unless the caller lifts it, and the caller isn't told when it runs out.
  Telling them would change what `rewrite` returns.
- **Should a partial rewriting give up rows to read a view fewer times?** Here those aren't looked for,
  so a view with a filter is often read twice where once would be right and cheaper. If that costs as
  much as an exact rewriting, neither is listed. Offering both would make the list longer.
- **May the search give up?** Here it may not, so `rewrite` can take minutes even with a limit, on the
  shapes that README.md lists. The alternative is a budget for the whole search, and a shorter list.
- **Should a limit keep room for an exact rewriting?** Here it's strictly the cheapest, so partial ones
  can fill it.
- **Should text that says `true`, `false` or `null` be refused?** Here they're variables, like any bare
  name. So a view of `users(u, false)` answers `users(u, true)` exactly. The alternative is to refuse
  them unless they're in backticks.

## Rules that must always hold
1. A rewriting marked exact gives the same rows as my query, whatever the data.
2. A rewriting marked partial never gives me a row that my query wouldn't.
3. A view is never joined on a column that it hides.
4. If I'm told that one query's answers lie within another's, they do on any data. If I'm told that
   they don't, there's data on which they don't.
5. Removing needless joins never changes my query's answers, and leaves no needless join behind.
6. Rewritings come cheapest first. If my views can answer the query exactly, I'm told so, unless my
   limit is full of rewritings that cost no more.
7. The mappings that come with an answer really show it, so I can check it myself.

## Other rules
- A partial rewriting only makes two columns equal, or fixes one, where a view's own patterns call for
  it. One that does so just to read a view fewer times is only found by chance, if the effort runs out.
- `effort` counts the combinations of views that are tried, whether finished or not. It also runs out
  if finding the cheapest form of one takes that many steps. The search then goes on by an estimate of
  cost, and keeps what it has found. No effort is spent where folds can be ruled out beforehand.
- An exact rewriting is listed even if another is cheaper. If the query is symmetric, two may differ
  only in their variables' names.
- A view's cost is 1 unless it's given, and may be 0.
- A variable that the package makes up is named _1, _2 and so on. `_` is a wildcard only in text: to
  `Query.new` it's an ordinary name.
- A head may be empty, repeat a variable or hold a constant. Each of its variables has to be in a
  pattern, and a query needs at least one pattern.
- It's an error to give one relation two different numbers of columns, or two views one name. Queries
  whose heads differ in width are just not contained in each other.
- Every pattern names a relation of the source, even if a view has the same name. So a view that's
  defined over another view isn't expanded.
- Keys and other constraints on the data aren't known, so a join that only a key makes needless is kept.
