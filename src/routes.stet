// Splits a query's rows along their keys, so that different views can answer different columns.
//
// With a key on c, `customers(c, n, city)` says the same as `customers(c, n, _), customers(c, _,
// city)`. Each column that matters gets a pattern of its own. If the key is itself a column of
// another keyed row, the column also gets its own copy of the *route* that leads to it, so a view
// may hide the key if it shows one that's further up.

import graph
import ./effort { Effort, copying }
import ./junctions { ShownKeys }
import ./query { FreshNames, Pattern, Term }
import ./rules { Rules }
import ./unifier { Unifier }

internal data Cell { row: Size, column: Size }

// Some or all of the choices that fix one route to each term.
internal data Routes {
  rows: List<Pattern>,
  // The columns of the key by which each row is reached. With no key, that's all of its columns.
  entries: List<List<Size>> = [],
  // The entries whose values are read back from their own rows, by way of the other keys.
  round_trips: List<Cell> = [],
  // Where a cell's value is read from another column of its row, which a view says is equal to it.
  stand_ins: Map<Cell, Size?> = Map(),
  // The cell that gives each term, or none if routes start from it.
  sources: Map<Term, Cell?> = Map(),
}

// For a relation and a column, the other columns that some view hides but says are equal to it.
internal type Twins = Map<(Text, Size), Set<Size>>

// Each way to make the next choice. There are none once all are made.
internal fn Routes.branches(
  self,
  head: [Term],
  rules: Rules,
  keys: ShownKeys,
  twins: Twins,
  edit effort: Effort,
) -> List<Routes> {
  effort.spend(4 * copying(@rows))
  if @entries.size < @rows.size { return @entry_choices(head, rules, keys, twins) }

  if @undecided_cell(head, twins) is some((cell, columns)) {
    return columns.map(column => @with_stand_in(cell, column))
  }

  var routes = copy self
  for term in @rows.flat_map(row => row.terms) {
    if routes.sources.has(term) { continue }

    cells = routes.source_choices(term, edit effort)
    [cell] = cells else return cells.map(each => routes.with_source(term, each))
    routes.sources[term] = cell
  }

  if routes.sources.size == @sources.size { [] } else { [routes] }
}

// The next cell that could be read from another column, and its choices. The first is not to.
fn Routes.undecided_cell(self, head: [Term], twins: Twins) -> (Cell, List<Size?>)? {
  for row, pattern in @rows {
    for column, term in pattern.terms {
      others = twins.get((copy pattern.relation, column)) else continue
      cell = Cell { row, column }
      if @stand_ins.has(cell) or @entries[row].has(column) { continue }

      is_standing_in = @stand_ins.any((other, chosen) => other.row == row and chosen == column)
      if not is_standing_in and not @matters(term, head) { continue }

      var choices: List<Size?> = [none]
      for other in others {
        is_circular = @columns_for(Cell { row, column: other }).has(column)
        if not is_circular and not @entries[row].has(other) { choices.push(other) }
      }

      return (cell, choices)
    }
  }

  none
}

// The cell's own column, and then each that stands in for the one before.
fn Routes.columns_for(self, cell: Cell) -> List<Size> {
  var columns: List<Size> = [cell.column], current = cell
  while @stand_ins.get(current) is some(some(column)) {
    columns.push(column)
    current.column = column
  }

  columns
}

// Whether the query returns the term, tests for it or joins on it.
fn Routes.matters(self, term: Term, head: [Term]) -> Bool {
  term is :constant(_) or head.has(term) or @uses_of(term) > 1
}

fn Routes.uses_of(self, term: Term) -> Int {
  @rows.sum(row => row.terms.count(each => each == term))
}

fn Routes.with_stand_in(take self, cell: Cell, column: Size?) -> Routes {
  @stand_ins[cell] = column
  self
}

fn Routes.with_source(take self, term: Term, cell: Cell?) -> Routes {
  @sources[term] = cell
  self
}

// Each way to enter the next row.
//
// Some view has to show the entry, or else another row has to give it. A route goes on through the
// row's other keys. So among keys of one column, it's needless to enter by one that another can
// replace, unless another column may stand in for one.
fn Routes.entry_choices(
  self,
  head: [Term],
  rules: Rules,
  shown: ShownKeys,
  twins: Twins,
) -> List<Routes> {
  index = @entries.size
  row = @rows[index]
  keys = shown.keys_of(row.relation)
  if keys.is_empty() {
    return [@with_entry(List.filled_by(row.terms.size, i => Size(i)))]
  }

  // A key that's given is also enough if it only joins two rows, and no view needs it to be joined.
  given =
    keys.filter(key => key.columns is [column] and is_given(row.terms[column], @rows, index, rules))
  others = shown.junctions_of(row.relation).filter(junction => not given.any(key => {
    key.can_replace(junction)
      or (junction.can_replace(key) and @only_joins(row.terms[key.columns[0]], head))
  }))

  needs_each =
    keys.any(key => key.columns.size > 1 or twins.has((copy row.relation, key.columns[0])))
  var choices =
    (if needs_each { keys } else { given + others }).map(key => @with_entry(key.columns))
  if others.is_empty() { return choices }

  // The views of the row that gives a key may hide it, and show another that leads back to it.
  for key in given {
    var choice = @with_entry(key.columns)
    choice.round_trips.push(Cell { row: index, column: key.columns[0] })
    choices.push(choice)
  }

  choices
}

fn Routes.with_entry(take self, columns: [Size]) -> Routes {
  @entries.push(copy columns)
  self
}

fn Routes.only_joins(self, term: Term, head: [Term]) -> Bool {
  term is :variable(_) and not head.has(term) and @uses_of(term) == 2
}

// Whether a key of some row other than this one fixes the term.
internal fn is_given(term: Term, rows: [Pattern], except: Size, rules: Rules) -> Bool {
  any index, row in rows {
    index != except
      and row.terms.has(term)
      and rules.keys_of(row.relation)
        .any(key => key.columns.all(column => row.terms[column] != term))
  }
}

// No route may go through the term that it leads to. So where rows lead to each other in a circle,
// each of its terms is also tried as the start.
fn Routes.source_choices(self, term: Term, edit effort: Effort) -> List<Cell?> {
  effort.spend(copying(@rows))

  // A constant needs a route only if it's the way to another row.
  is_entry = any row in 0..@rows.size { @entry_terms(row).has(term) }
  if term is :constant(_) and not is_entry { return [none] }

  cells =
    @cells_of(term).filter(cell => not @leads_to(term, cell.row, is_settled: true, edit effort))
  var choices: List<Cell?> = cells.map(cell => some(cell))
  if cells.is_empty()
      or cells.any(cell => @leads_to(term, cell.row, is_settled: false, edit effort)) {
    choices.push(none)
  }

  choices
}

// Where the term is, outside the rows' entries.
fn Routes.cells_of(self, term: Term) -> List<Cell> {
  var cells = List<Cell>()
  for row, pattern in @rows {
    for column, each in pattern.terms {
      if each == term and not @entries[row].has(column) { cells.push(Cell { row, column }) }
    }
  }

  cells
}

fn Routes.entry_terms(self, row: Size) -> List<Term> {
  @entries[row].map(column => @rows[row].terms[column])
}

// Whether the route to this row goes through the term, either by the choices that are settled or by
// any at all.
fn Routes.leads_to(self, term: Term, row: Size, is_settled: Bool, edit effort: Effort) -> Bool {
  above = graph.reachable([row], each => @entry_terms(each).flat_map(key => {
    @cells_of(key).filter(cell => not is_settled or @source_of(key) == cell).map(cell => cell.row)
  }))

  effort.spend(above.size * copying(@rows) / 2)
  above.any(each => @entry_terms(each).has(term))
}

fn Routes.term_at(self, cell: Cell) -> Term { @rows[cell.row].terms[cell.column] }

fn Routes.source_of(self, term: Term) -> Cell? { try @sources.get(term) }

// Patterns that say the same as the rows, on data that obeys the keys. With a stand-in, they say
// more.
internal data Split {
  body: List<Pattern> = [],
  // Leads from each variable that was made up to the term that it has to equal.
  originals: Unifier = Unifier {},
  names: FreshNames,
}

// All of the choices have to be made.
internal fn Routes.split(self, head: [Term], keys: ShownKeys) -> Split {
  var split = Split { names: FreshNames.avoiding(@rows) }
  for row, pattern in @rows {
    var is_used = false
    for column, term in pattern.terms {
      if @entries[row].has(column) or not @matters(term, head) { continue }

      is_used = true
      cell = Cell { row, column }
      var copies = Map<Term, Term>()
      if @source_of(term) != cell {
        value = split.reach(term, self, keys, edit copies)
        split.add_cell(cell, value, self, keys, edit copies)
      } else if term is :constant(_) or head.has(term) {
        split.add_route(cell, term, self, keys, edit copies)
      }
    }

    if not is_used {
      var copies = Map<Term, Term>()
      entry = split.enter(row, self, keys, edit copies)
      split.add_pattern(pattern, entry)
    }
  }

  split
}

// Returns this route's copy of a term, and adds the patterns that lead to it if they're not there.
fn Split.reach(
  edit self,
  term: Term,
  routes: Routes,
  keys: ShownKeys,
  edit copies: Map<Term, Term>,
) -> Term {
  cell = routes.source_of(term) else return term
  if copies.get(term) is some(known) { return known }

  value = @copy_of(term)
  copies[term] = value

  // allow(may-not-terminate): No route goes through the term that it leads to.
  @add_route(cell, value, routes, keys, edit copies)
  value
}

// Adds the patterns that lead from a term's source to this value for it.
fn Split.add_route(
  edit self,
  source: Cell,
  value: Term,
  routes: Routes,
  keys: ShownKeys,
  edit copies: Map<Term, Term>,
) {
  term = routes.term_at(source)
  entry = routes.round_trips.first_where(cell => routes.term_at(cell) == term) else {
    @add_cell(source, value, routes, keys, edit copies)
    return
  }

  outward = @copy_of(term)
  @add_cell(source, outward, routes, keys, edit copies)
  @cross_row(Map.of_pairs([(entry.column, outward)]), entry, value, routes, keys)
}

// The terms of the key by which the row is reached, by their columns.
fn Split.enter(
  edit self,
  row: Size,
  routes: Routes,
  keys: ShownKeys,
  edit copies: Map<Term, Term>,
) -> Map<Size, Term> {
  var entry = Map<Size, Term>()
  for column in routes.entries[row] {
    entry[column] = @reach(routes.rows[row].terms[column], routes, keys, edit copies)
  }

  entry
}

fn Split.add_cell(
  edit self,
  cell: Cell,
  value: Term,
  routes: Routes,
  keys: ShownKeys,
  edit copies: Map<Term, Term>,
) {
  entry = @enter(cell.row, routes, keys, edit copies)
  @cross_row(entry, cell, value, routes, keys)
}

// Leads from the known terms of the row's entry to one of its cells. It goes through each of the
// row's other keys on the way, since views may show any of them.
fn Split.cross_row(
  edit self,
  take known: Map<Size, Term>,
  cell: Cell,
  value: Term,
  routes: Routes,
  keys: ShownKeys,
) {
  row = routes.rows[cell.row]
  columns = routes.columns_for(cell)
  stops = keys.stops(row.relation, key => {
    key == routes.entries[cell.row] or key.any(column => columns.has(column))
  })

  for key in stops {
    for column in key {
      if not known.has(column) { known[column] = @copy_of(row.terms[column]) }
    }

    @add_pattern(row, known)
    known.retain((column, _) => key.has(column))
  }

  for i in 1..columns.size {
    var equal = copy known
    shared = @copy_of(row.terms[cell.column])
    for column in columns[i - 1..=i] { equal[column] = shared }
    @add_pattern(row, equal)
  }

  known[columns[columns.size - 1]] = value
  @add_pattern(row, known)
}

fn Split.add_pattern(edit self, row: Pattern, known: Map<Size, Term>) {
  var terms = List<Term>()
  for column, term in row.terms { terms.push(known.get(column) else @copy_of(term)) }
  @body.push(Pattern { relation: row.relation, terms })
}

fn Split.copy_of(edit self, term: Term) -> Term {
  made_up = @names.next()
  if made_up is :variable(name) { @originals.replacements[name] = term }
  made_up
}
