# Notes

## Open questions about the spec
- **What is a rewriting's cost?** The spec doesn't say. Here the caller gives each view a cost, and
  a rewriting costs the sum of the views that it reads, counting a view once for each time it's read.
- **Which rewritings are worth returning?** There are endlessly many, since a view can always be
  joined in once more. Here none has a needless join, and a partial one is left out if another
  gives all of its rows for no more.
- **May a rewriting read the source too?** Here it may not ("without touching the source"). A caller
  who wants that can offer a relation as a view of itself, with a high cost.

## Rules that must always hold
1. A rewriting marked exact gives the same rows as my query, whatever the data.
2. A rewriting marked partial never gives me a row that my query wouldn't.
3. A view is never joined on a column that it hides.
4. If I'm told that one query's answers lie within another's, they do on any data. If I'm told that
   they don't, there's data on which they don't.
5. Removing needless joins never changes my query's answers, and leaves no needless join behind.
6. Rewritings come cheapest first, and if my views can answer the query exactly, I'm told so.
7. The mappings that come with an answer really show it, so I can check it myself.
