// Splits a query's rows along their keys, so that different views can answer different columns.
//
// With a key on c, `customers(c, n, city)` says the same as `customers(c, n, _), customers(c, _,
// city)`. Each column that matters gets a pattern of its own. If the key is itself a column of
// another keyed row, the column also gets its own copy of the *route* that leads to it, so a view
// may hide the key if it shows one that's further up.
//
// This file chooses the routes, and split.stet writes them out.

part split

import graph
import ./effort { Effort, copying }
import ./junctions { ShownKey, ShownKeys }
import ./query { FreshNames, Pattern, Term }
import ./rules { Rules }
import ./unifier { Unifier }

internal data Cell { row: Size, column: Size }

// Some or all of the choices that fix one route to each term.
internal data Routes {
  rows: List<Pattern>,
  // The columns of the key by which each row is reached. With no key, that's all of its columns.
  entries: List<List<Size>> = [],
  // The entries whose values are read back from their own rows, by way of the other keys.
  round_trips: List<Cell> = [],
  // Where a cell's value is read from another column of its row, which a view says is equal to it.
  stand_ins: Map<Cell, Size?> = Map(),
  // The cell that gives each term, or none if routes start from it.
  sources: Map<Term, Cell?> = Map(),
}

// For a relation and a column, the other columns that some view hides but says are equal to it.
internal type Twins = Map<(Text, Size), Set<Size>>

// Each way to make the next choice. There are none once all are made.
internal fn Routes.branches(
  self,
  head: [Term],
  rules: Rules,
  keys: ShownKeys,
  twins: Twins,
  edit effort: Effort,
) -> List<Routes> {
  effort.spend(4 * copying(@rows))
  if @entries.size < @rows.size { return @entry_choices(head, rules, keys, twins) }

  if @undecided_cell(head, twins) is some((cell, columns)) {
    return columns.map(column => @with_stand_in(cell, column))
  }

  var routes = copy self
  for term in @rows.flat_map(row => row.terms) {
    if routes.sources.has(term) { continue }

    cells = routes.source_choices(term, edit effort)
    [cell] = cells else return cells.map(each => routes.with_source(term, each))
    routes.sources[term] = cell
  }

  if routes.sources.size == @sources.size { [] } else { [routes] }
}

// The next cell that could be read from another column, and its choices. The first is not to.
fn Routes.undecided_cell(self, head: [Term], twins: Twins) -> (Cell, List<Size?>)? {
  for row, pattern in @rows {
    for column, term in pattern.terms {
      others = twins.get((copy pattern.relation, column)) else continue
      cell = Cell { row, column }
      if @stand_ins.has(cell) or @entries[row].has(column) { continue }

      is_standing_in = @stand_ins.any((other, chosen) => other.row == row and chosen == column)
      if not is_standing_in and not @matters(term, head) { continue }

      var choices: List<Size?> = [none]
      for other in others {
        is_circular = @columns_for(Cell { row, column: other }).has(column)
        if not is_circular and not @entries[row].has(other) { choices.push(other) }
      }

      return (cell, choices)
    }
  }

  none
}

// The cell's own column, and then each that stands in for the one before.
fn Routes.columns_for(self, cell: Cell) -> List<Size> {
  var columns: List<Size> = [cell.column], current = cell
  while @stand_ins.get(current) is some(some(column)) {
    columns.push(column)
    current.column = column
  }

  columns
}

// Whether the query returns the term, tests for it or joins on it.
fn Routes.matters(self, term: Term, head: [Term]) -> Bool {
  term is :constant(_) or head.has(term) or @uses_of(term) > 1
}

fn Routes.uses_of(self, term: Term) -> Int {
  @rows.sum(row => row.terms.count(each => each == term))
}

fn Routes.with_stand_in(take self, cell: Cell, column: Size?) -> Routes {
  @stand_ins[cell] = column
  self
}

fn Routes.with_source(take self, term: Term, cell: Cell?) -> Routes {
  @sources[term] = cell
  self
}

// Each way to enter the next row. Some view has to show the entry, or else another row has to give
// it.
fn Routes.entry_choices(
  self,
  head: [Term],
  rules: Rules,
  shown: ShownKeys,
  twins: Twins,
) -> List<Routes> {
  row = @next_row()
  keys = shown.keys_of(row.relation)
  if keys.is_empty() {
    return [@with_entry(List.filled_by(row.terms.size, i => Size(i)))]
  }

  given = keys.filter(key => @is_given_key(key, rules))
  others = shown.junctions_of(row.relation).filter(junction => {
    not given.any(key => @is_as_good_an_entry(key, junction, head))
  })

  fewest = given + others
  entries = if needs_each_key(row, keys, twins) { keys } else { fewest[..] }
  choices = entries.map(key => @with_entry(key.columns))

  // The views of the row that gives a key may hide it, and show another that leads back to it.
  if others.is_empty() { choices } else { choices + given.map(key => @with_round_trip(key)) }
}

// The first row that has no entry yet.
fn Routes.next_row(self) -> read Pattern { @rows[@entries.size] }

// Whether this key of the next row is one column, which another row gives.
fn Routes.is_given_key(self, key: ShownKey, rules: Rules) -> Bool {
  key.columns is [column] and is_given(@next_row().terms[column], @rows, @entries.size, rules)
}

// Whether entering the next row by a key that's given makes it needless to enter by the junction.
// The key needn't be shown as often if it only joins two rows, and no view needs it to be joined.
fn Routes.is_as_good_an_entry(self, given: ShownKey, junction: ShownKey, head: [Term]) -> Bool {
  given.can_replace(junction)
    or (junction.can_replace(given) and @only_joins(@next_row().terms[given.columns[0]], head))
}

// A route goes on through the row's other keys, so it's usually needless to enter by one that
// another can replace. That doesn't hold if a key has several columns, or another column may stand
// in for it.
fn needs_each_key(row: Pattern, keys: [ShownKey], twins: Twins) -> Bool {
  keys.any(key => key.columns.size > 1 or twins.has((copy row.relation, key.columns[0])))
}

fn Routes.with_round_trip(take self, key: ShownKey) -> Routes {
  @round_trips.push(Cell { row: @entries.size, column: key.columns[0] })
  @with_entry(key.columns)
}

fn Routes.with_entry(take self, columns: [Size]) -> Routes {
  @entries.push(copy columns)
  self
}

fn Routes.only_joins(self, term: Term, head: [Term]) -> Bool {
  term is :variable(_) and not head.has(term) and @uses_of(term) == 2
}

// Whether a key of some row other than this one fixes the term.
internal fn is_given(term: Term, rows: [Pattern], except: Size, rules: Rules) -> Bool {
  any index, row in rows {
    index != except
      and row.terms.has(term)
      and rules.keys_of(row.relation)
        .any(key => key.columns.all(column => row.terms[column] != term))
  }
}

// No route may go through the term that it leads to. So where rows lead to each other in a circle,
// each of its terms is also tried as the start.
fn Routes.source_choices(self, term: Term, edit effort: Effort) -> List<Cell?> {
  effort.spend(copying(@rows))

  // A constant needs a route only if it's the way to another row.
  is_entry = any row in 0..@rows.size { @entry_terms(row).has(term) }
  if term is :constant(_) and not is_entry { return [none] }

  cells =
    @cells_of(term).filter(cell => not @leads_to(term, cell.row, is_settled: true, edit effort))
  var choices: List<Cell?> = cells.map(cell => some(cell))
  if cells.is_empty()
      or cells.any(cell => @leads_to(term, cell.row, is_settled: false, edit effort)) {
    choices.push(none)
  }

  choices
}

// Where the term is, outside the rows' entries.
fn Routes.cells_of(self, term: Term) -> List<Cell> {
  var cells = List<Cell>()
  for row, pattern in @rows {
    for column, each in pattern.terms {
      if each == term and not @entries[row].has(column) { cells.push(Cell { row, column }) }
    }
  }

  cells
}

fn Routes.entry_terms(self, row: Size) -> List<Term> {
  @entries[row].map(column => @rows[row].terms[column])
}

// Whether the route to this row goes through the term, either by the choices that are settled or by
// any at all.
fn Routes.leads_to(self, term: Term, row: Size, is_settled: Bool, edit effort: Effort) -> Bool {
  above = graph.reachable([row], each => @entry_terms(each).flat_map(key => {
    @cells_of(key).filter(cell => not is_settled or @source_of(key) == cell).map(cell => cell.row)
  }))

  effort.spend(above.size * copying(@rows) / 2)
  above.any(each => @entry_terms(each).has(term))
}

fn Routes.term_at(self, cell: Cell) -> Term { @rows[cell.row].terms[cell.column] }

fn Routes.source_of(self, term: Term) -> Cell? { try @sources.get(term) }
