// Keeps large rewritings as views, and checks what they then answer and how soon.

import rewriter { Query, Schema, View }

// This is many times what any workload takes, so a slow machine passes and a blowup doesn't.
const time_limit = 20s

data WrongAnswer { workload: Text }
data TooSlow { workload: Text, took: Duration }

fn joined(count: Size, part: fn(Int) -> Text) -> Text {
  List.filled_by(count, i => part(i)).join(", ")
}

// Keeps the cheapest exact rewriting, which then has to answer the query in place of the views.
fn keep(workload: Str, schema: Schema, query: Query, views: [View], pattern_count: Size) -> View {
  start = Clock.monotonic()
  rewriting = rewriter.rewrite_exactly_under(schema, query, views, limit: 1)[0]
  kept = rewriter.keep_as_view(rewriting, "kept{pattern_count}")
  alone = rewriter.rewrite_under(schema, query, [kept], limit: 10)
  beside = rewriter.rewrite_under(schema, query, views + [kept], limit: 1)
  took = Clock.monotonic() - start
  Console.print("{workload}: {kept.definition.body.size} patterns in {took}")

  is_right = kept.definition.body.size == pattern_count
    and Query.parse("{kept.definition}") == kept.definition
    and [alone, beside].all(answer => answer.cheapest_exact?.cost() == 1)
  if not is_right { fail WrongAnswer { workload } }
  if took > time_limit { fail TooSlow { workload, took } }
  kept
}

// Each view shows the key and two columns. Only the key makes their patterns one, so all are kept.
fn wide_row(width: Size) {
  columns = joined(width, i => "a{i}")
  row = "people(id, {columns})"
  views = List.filled_by(width / 2, i => {
    View { definition: Query.parse("v{i}(id, a{2 * i}, a{2 * i + 1}) :- {row}") }
  })

  schema = Schema.new([:relation("people", width + 1), :key("people", [0])])
  query = Query.parse("q(id, {columns}) :- {row}")
  _ = keep("a row of {width} columns", schema, query, views, width / 2)
}

// Every view has the facts, which are kept once.
fn warehouse(count: Size) {
  keys = joined(count, i => "k{i}")
  views = List.filled_by(count, i => {
    View { definition: Query.parse("v{i}(id, {keys}, a) :- facts(id, {keys}), d{i}(k{i}, a)") }
  })

  joins = joined(count, i => "d{i}(k{i}, a{i})")
  query = Query.parse("q(id, {joined(count, i => "a{i}")}) :- facts(id, {keys}), {joins}")
  _ = keep("{count} dimensions", Schema.new([]), query, views, count + 1)
}

// Each path is kept from two readings of the one before.
fn doubling_paths() {
  var view = View { definition: Query.parse("step(a, b) :- e(a, b)") }
  for size in [2, 4, 8, 16, 32, 64] {
    query = Query.parse("q(x0, x{size}) :- {joined(size, i => "e(x{i}, x{i + 1})")}")
    view = keep("a path of {size}", Schema.new([]), query, [view], size)
  }
}

fn main() {
  wide_row(60)
  warehouse(60)
  doubling_paths()
}
