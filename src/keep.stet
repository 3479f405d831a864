// Turns a rewriting into a view of its rows.

part of rewriter

// The scan's terms don't follow its view's head. They need one term for each column, with the same
// constants, and the same term wherever the head repeats a variable.
pub data BadScan { scan: Scan }

BadScan is Shown {
  fn text(self) -> Text { "{@scan} doesn't fit the head of {@scan.view.definition}" }
}

// Returns a view that has just the rewriting's rows, and is defined over the source's relations. So
// for a partial rewriting, it has fewer than the query that was asked. It only fails for a
// rewriting that you built or changed.
//
// It uses no declarations, since a later answer that read the view would rest on them without
// saying so. It has no needless join, but keeps those that only a declaration makes needless.
pub fn keep_as_view(rewriting: Rewriting, name: Str, cost: Size = 1) -> View
    fails BadScan | QueryError | ColumnMismatch {
  claim if succeeds { result.definition.name == name and result.cost == cost }
  claim if succeeds { result.definition.head == rewriting.head }
  claim if succeeds { has_the_rows_of(result, rewriting) }

  for scan in rewriting.scans {
    if not fits(scan.view.definition.head, scan.terms) { fail BadScan { scan } }
  }

  plan = Plan { head: rewriting.head, scans: rewriting.scans }
  whole = plan.written_out(name)

  // This checks that writing the views out changed no row.
  _ = plan.certify(whole, is_exact: true)
  View { definition: minimize(whole).query, cost }
}

// On any data, whatever declarations it breaks.
pub spec fn has_the_rows_of(view: View, rewriting: Rewriting) -> Bool {
  every facts: List<Fact> {
    every row: List<Value> {
      gives(view.definition, facts, row) == rewritings.rewriting_gives(rewriting, facts, row)
    }
  }
}
