// Writes out a choice of routes as the patterns of a split query.

part of routes

// Patterns that say the same as the rows, on data that obeys the keys. With a stand-in, they say
// more.
internal data Split {
  body: List<Pattern> = [],
  // Leads from each variable that was made up to the term that it has to equal.
  originals: Unifier = Unifier {},
}

type Splitter {
  routes: read Routes,
  keys: read ShownKeys,
  names: FreshNames,
  split: Split = Split {},
  // The variable for each term that the current route has reached. Each route has its own.
  copies: Map<Term, Term> = Map(),
}

// All of the choices have to be made.
internal fn Routes.split(self, head: [Term], keys: ShownKeys) -> Split {
  var splitter = Splitter { routes: self, keys, names: FreshNames.avoiding(@rows) }
  for row in 0..@rows.size { splitter.add_row(row, head) }
  splitter.split
}

// Adds a route to each of the row's cells that matters, or just to the row if none does.
fn Splitter.add_row(edit self, row: Size, head: [Term]) {
  pattern = @routes.rows[row]
  var is_used = false
  for column, term in pattern.terms {
    if @routes.entries[row].has(column) or not @routes.matters(term, head) { continue }

    is_used = true
    cell = Cell { row, column }
    @copies.clear()
    if @routes.source_of(term) != cell {
      value = @reach(term)
      @add_cell(cell, value)
    } else if term is :constant(_) or head.has(term) {
      @add_route(cell, term)
    }
  }

  if not is_used {
    @copies.clear()
    entry = @enter(row)
    @add_pattern(pattern, entry)
  }
}

// Returns this route's copy of a term, and adds the patterns that lead to it if they're not there.
fn Splitter.reach(edit self, term: Term) -> Term {
  cell = @routes.source_of(term) else return term
  if @copies.get(term) is some(known) { return known }

  value = @copy_of(term)
  @copies[term] = value

  // allow(may-not-terminate): No route goes through the term that it leads to.
  @add_route(cell, value)
  value
}

// Adds the patterns that lead from a term's source to this value for it.
fn Splitter.add_route(edit self, source: Cell, value: Term) {
  term = @routes.term_at(source)
  entry = @routes.round_trips.first_where(cell => @routes.term_at(cell) == term) else {
    @add_cell(source, value)
    return
  }

  outward = @copy_of(term)
  @add_cell(source, outward)
  @cross_row(Map.of_pairs([(entry.column, outward)]), entry, value)
}

// The terms of the key by which the row is reached, by their columns.
fn Splitter.enter(edit self, row: Size) -> Map<Size, Term> {
  var entry = Map<Size, Term>()
  for column in @routes.entries[row] {
    entry[column] = @reach(@routes.term_at(Cell { row, column }))
  }

  entry
}

fn Splitter.add_cell(edit self, cell: Cell, value: Term) {
  entry = @enter(cell.row)
  @cross_row(entry, cell, value)
}

// Leads from the known terms of the row's entry to one of its cells. It goes through each of the
// row's other keys on the way, since views may show any of them.
fn Splitter.cross_row(edit self, take known: Map<Size, Term>, cell: Cell, value: Term) {
  row = @routes.rows[cell.row]
  columns = @routes.columns_for(cell)
  stops = @keys.stops(row.relation, key => {
    key == @routes.entries[cell.row] or key.any(column => columns.has(column))
  })

  for key in stops {
    for column in key {
      if not known.has(column) { known[column] = @copy_of(row.terms[column]) }
    }

    @add_pattern(row, known)
    known.retain((column, _) => key.has(column))
  }

  for i in 1..columns.size {
    var equal = copy known
    shared = @copy_of(row.terms[cell.column])
    for column in columns[i - 1..=i] { equal[column] = shared }
    @add_pattern(row, equal)
  }

  known[columns[columns.size - 1]] = value
  @add_pattern(row, known)
}

fn Splitter.add_pattern(edit self, row: Pattern, known: Map<Size, Term>) {
  var terms = List<Term>()
  for column, term in row.terms { terms.push(known.get(column) else @copy_of(term)) }
  @split.body.push(Pattern { relation: row.relation, terms })
}

fn Splitter.copy_of(edit self, term: Term) -> Term {
  made_up = @names.next()
  if made_up is :variable(name) { @split.originals.replacements[name] = term }
  made_up
}
