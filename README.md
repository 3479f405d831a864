# rewriter
Finds ways to answer a join query from saved views.
