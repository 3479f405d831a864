// Keeps large rewritings as views, and checks what they then answer and how soon.

import rewriter { Query, Schema, View }
import ./support/harness { check, no_blowup, timed }
import ./support/shapes { below, keyed_row, path, sales, view, wide_row }

// Keeps the cheapest exact rewriting, which then has to answer the query in place of the views.
fn keep(workload: Str, schema: Schema, text: Str, views: [View], pattern_count: Size) -> View {
  query = Query.parse(text)
  (kept, answers) = timed(workload, no_blowup, () => {
    rewriting = rewriter.rewrite_exactly_under(schema, query, views, limit: 1)[0]
    saved = rewriter.keep_as_view(rewriting, "kept{pattern_count}")
    alone = rewriter.rewrite_under(schema, query, [saved], limit: 10)
    beside = rewriter.rewrite_under(schema, query, views + [saved], limit: 1)
    (saved, [alone, beside])
  })

  check(workload, kept.definition.body.size == pattern_count)
  check(workload, Query.parse("{kept.definition}") == kept.definition)
  check(workload, answers.all(answer => answer.cheapest_exact?.cost() == 1))
  kept
}

// Each view shows the key and two columns. Only the key makes their patterns one, so all are kept.
fn row_in_twos(width: Size) {
  views = below(width / 2).map(i => view(wide_row("v{i}", width, [2 * i, 2 * i + 1])))
  query = wide_row("q", width, below(width))
  _ = keep("a row of {width} columns", keyed_row(width), query, views, width / 2)
}

// Every view has the facts, which are kept once.
fn warehouse(count: Size) {
  views = below(count).map(i => view(sales("v{i}", count, [i])))
  query = sales("q", count, below(count), shows_keys: false)
  _ = keep("{count} dimensions", Schema.new([]), query, views, count + 1)
}

// Each path is kept from two readings of the one before.
fn doubling_paths() {
  var half = view(path("step", 1))
  for size in [2, 4, 8, 16, 32, 64] {
    half = keep("a path of {size}", Schema.new([]), path("q", size), [half], size)
  }
}

fn main() {
  row_in_twos(60)
  warehouse(60)
  doubling_paths()
}
