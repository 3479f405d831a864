// Finds routes to a query's terms that only the views have.
//
// Two views of orders that hide the customer agree on one if they're joined on the order. So they
// can answer a query on customers in part, as if it had asked for those with an order.

import ./effort { Effort, allocation, copying }
import ./query { FreshNames, Pattern, Query, Term }
import ./rewriting { View }
import ./routes { Cell, Routes, Twins, is_given }
import ./rules { Rules }

// Each of these has the query's rows, and before them one view's route to a column or a key of one
// of those rows. Where another of the query's rows gives the term, that's route enough.
internal fn detours(
  rows: [Pattern],
  views: [Frozen<View>],
  rules: Rules,
  edit effort: Effort,
) -> List<Routes> {
  var found = Map<List<Pattern>, Routes>()
  for index, row in rows {
    effort.spend(row.terms.size * copying(rows))
    is_open = row.terms.map(term => not is_given(term, rows, index, rules))
    groups = column_groups(row, rules)
    for view in views {
      effort.spend(view.definition.body.size)
      for slot, inner in view.definition.body {
        if inner.relation != row.relation { continue }

        effort.spend(groups.size * copying(view.definition.body) / 4)
        for columns in groups {
          cells = columns
            .filter(
              column => is_open[column] and is_hidden_join(inner.terms[column], view.definition)
            )
            .map(column => Cell { row: slot, column })
          if detour(rows, row, view.definition, cells, rules, edit effort) is some(routes) {
            found[routes.rows] = routes
          }
        }
      }
    }
  }

  found.values()
}

fn is_hidden_join(term: Term, view: Query) -> Bool {
  not view.shows(term) and view.body.count(pattern => pattern.terms.has(term)) > 1
}

// The columns of one row that a view hides, but that it says are equal and that its keys fix.
internal fn twins_in(views: [Frozen<View>], rules: Rules, edit effort: Effort) -> Twins {
  var twins = Twins()
  for view in views {
    effort.spend(
      view.definition.body.sum(
        pattern => pattern.terms.size * (pattern.terms.size + 4 * allocation)
      )
    )
    fixed = hidden_sources(view.definition, rules)
    for pattern in view.definition.body {
      for column, term in pattern.terms {
        if not fixed.has(term) { continue }
        for other, each in pattern.terms {
          if other != column and each == term {
            twins.get_or_insert((copy pattern.relation, column), Set()).add(other)
          }
        }
      }
    }
  }

  twins
}

// Reaches these columns of the query's row by the view's other routes to them, if it has any.
fn detour(
  rows: [Pattern],
  row: Pattern,
  view: Query,
  cells: [Cell],
  rules: Rules,
  edit effort: Effort,
) -> Routes? {
  if cells.is_empty() { return none }

  effort.spend(4 * (copying(view.body) + copying(rows)))
  sources = hidden_sources(view, rules, cells)
  var made = Detour { view: view.body, sources, names: FreshNames.avoiding(rows) }
  for cell in cells {
    made.lead_to(view.body[cell.row].terms[cell.column], row.terms[cell.column])
  }

  if made.routes.rows.is_empty() {
    none
  } else {
    Routes { ..made.routes, rows: made.routes.rows + rows }
  }
}

// Each column alone, and those of each key together. A row with no key is its own.
fn column_groups(row: Pattern, rules: Rules) -> List<List<Size>> {
  all = List.filled_by(row.terms.size, i => Size(i))
  var groups = Set.of(rules.smallest_keys_of(row.relation))
  if groups.is_empty() { groups.add(all) }
  for column in all { groups.add([column]) }
  groups.into_list()
}

// A cell of a view, and the columns of the key that fixes it.
internal data FixedCell { cell: Cell, key: List<Size> }

// For each term that a view hides, but that follows from the keys that it shows, the first cell
// that gives it.
internal fn hidden_sources(
  view: Query,
  rules: Rules,
  avoided: [Cell] = [],
) -> Map<Term, FixedCell> {
  var sources = Map<Term, FixedCell>()
  loop {
    count = sources.size
    for row, pattern in view.body {
      is_known = pattern.terms.map(term => view.shows(term) or sources.has(term))
      key = rules.smallest_keys_of(pattern.relation)
          .first_where(key => key.all(column => is_known[column]))
        else continue
      for column, term in pattern.terms {
        cell = Cell { row, column }
        if not is_known[column] and not sources.has(term) and not avoided.has(cell) {
          sources[term] = FixedCell { cell, key }
        }
      }
    }

    if sources.size == count { return sources }
  }
}

// A copy of the cells of a view that lead to some of its hidden terms.
type Detour {
  view: [Pattern],
  sources: Map<Term, FixedCell>,
  names: FreshNames,
  routes: Routes = Routes { rows: [] },
  // Where each of the view's rows is among those of the routes, and the variable for each term of a
  // key.
  positions: Map<Size, Size> = Map(),
  keys: Map<Term, Term> = Map(),
}

// Has the route to one of the view's terms lead to this term, unless there's none.
fn Detour.lead_to(edit self, hidden: Term, term: Term) {
  source = copy @sources.get(hidden) else return
  if @routes.sources.has(term) { return }

  // allow(may-not-terminate): Each level goes back to a source that was found earlier.
  cell = Cell { row: @add_row(source), column: source.cell.column }
  if @routes.sources.any((_, other) => other == cell) { return }

  @routes.rows[cell.row].terms[cell.column] = term
  @routes.sources[term] = cell
}

fn Detour.add_row(edit self, source: FixedCell) -> Size {
  if @positions.get(source.cell.row) is some(position) { return position }

  inner = @view[source.cell.row]
  var terms = List<Term?>.filled(inner.terms.size, none)
  for column in source.key {
    hidden = inner.terms[column]
    term = copy @keys.get_or_insert_by(hidden, () => @names.next())
    @lead_to(hidden, term)
    terms[column] = term
  }

  position = @routes.rows.size
  @positions[source.cell.row] = position
  @routes.rows.push(Pattern { relation: inner.relation, terms: @names.fill(terms) })
  @routes.entries.push(source.key)
  position
}
