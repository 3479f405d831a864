// Searches for a mapping of one query's variables into another's terms.
//
// Each variable starts with all the terms that it could map to. The search picks one, strikes out
// every choice that some pattern now rules out, and backtracks if a variable has none left.
// Striking out is what keeps it quick: if the joins form a tree, it never has to backtrack.

import bitset { BitSet }
import ./effort { Effort, allocation, without_limit }
import ./mapping { Mapping }
import ./query { Pattern, Query, Term, variables_of }

// The parts of a query that a mapping has to preserve.
pub data Shape { head: [Term], body: [Pattern] }

pub fn shape_of(query: Query) -> Shape { Shape { head: query.head, body: query.body } }

// Finds a mapping that turns the source's head into the target's, and each of the source's patterns
// into one of the target's.
pub fn find_mapping(source: Shape, target: Shape) -> Mapping? {
  without_limit((edit effort) => find_mapping_within(source, target, edit effort))
}

pub fn find_mapping_within(source: Shape, target: Shape, edit effort: Effort) -> Mapping? {
  puzzle = try Puzzle.of(source, target, edit effort)
  var choices = try puzzle.first_choices(edit effort)
  if not puzzle.solve(edit choices, puzzle.all_variables(), edit effort) { return none }
  puzzle.mapping(choices)
}

// Finds one such mapping for each thing that the `wanted` terms of the source can be mapped to, up
// to the limit.
internal fn find_mappings(
  source: Shape,
  target: Shape,
  wanted: [Term],
  limit: Size?,
  edit effort: Effort,
) -> List<Mapping> {
  puzzle = Puzzle.of(source, target, edit effort) else return []
  variables = variables_of(wanted).map(name => puzzle.variables[name])

  var found = List<Mapping>()
  var pending: List<Choices> = [puzzle.first_choices(edit effort) else return []]
  while found.size != limit and pending.pop() is some(taken) {
    var choices = taken
    if variables.first_where(each => choices[each].count() > 1) is some(variable) {
      terms = choices[variable].list().reversed()
      pending.append(
        terms.filter_map(term => puzzle.choose(copy choices, variable, term, edit effort))
      )
    } else if puzzle.solve(edit choices, puzzle.all_variables(), edit effort) {
      found.push(puzzle.mapping(choices))
    }
  }

  found
}

// If this is false, no such mapping sends two variables to one term, or one to a constant. It
// doesn't search, so it can be true when there's no such mapping either.
internal fn may_merge_terms(source: Shape, target: Shape, edit effort: Effort) -> Bool {
  puzzle = Puzzle.of(source, target, edit effort) else return false
  choices = puzzle.first_choices(edit effort) else return false

  var taken = BitSet.new()
  for term, position in puzzle.terms {
    if term is :constant(_) { taken.add(position) }
  }

  for terms in choices {
    if taken.has_any(terms) { return true }
    taken.add_all(terms)
  }

  false
}

// The source's variables and the target's terms are known here by their positions in these maps.
type Puzzle {
  variables: Map<Text, Size> = Map(),
  terms: Map<Term, Size> = Map(),
  constraints: List<Constraint> = [],
  constraints_on: List<List<Size>> = [],
}

// What one of the source's patterns demands: its variables have to take the terms in one of the
// rows, which lie end to end. A variable that the pattern repeats is listed each time.
type Constraint { variables: List<Size>, rows: List<Size> }

// For each variable, the terms that it may still map to.
type Choices = List<BitSet>

fn Puzzle.of(source: Shape, target: Shape, edit effort: Effort) -> Puzzle? {
  // Most searches that fail do so here, before anything is allocated.
  effort.spend(source.head.size * source.head.size)
  if not fits(source.head, target.head) { return none }
  for pattern in source.body {
    effort.spend(target.body.size)
    if not target.body.any(other => fits_pattern(pattern, other)) { return none }
  }

  var puzzle = Puzzle {}
  puzzle.add_constraint(source.head, [target.head])
  for pattern in source.body {
    var rows = List<[Term]>()
    for other in target.body {
      if fits_pattern(pattern, other) { rows.push(other.terms) }
    }

    width = pattern.terms.size
    effort.spend(rows.size * width * (width + allocation) + 4 * (width + 1) * allocation)
    puzzle.add_constraint(pattern.terms, rows)
  }

  puzzle
}

fn fits_pattern(pattern: Pattern, target: Pattern) -> Bool {
  pattern.relation == target.relation and fits(pattern.terms, target.terms)
}

// Whether these terms could map to the targets, if nothing else had to.
pub fn fits(terms: [Term], targets: [Term]) -> Bool {
  if terms.size != targets.size { return false }
  for i, term in terms {
    if term is :constant(_) and term != targets[i] { return false }
    if terms[..i].find(term) is some(earlier) and targets[earlier] != targets[i] { return false }
  }

  true
}

fn Puzzle.add_constraint(edit self, terms: [Term], rows: [[Term]]) {
  var variables = List<Size>()
  for term in terms {
    :variable(name) = term else continue
    variable = @variables.get_or_insert(name, @variables.size)
    @constraints_on.grow_to(@variables.size, [])
    @constraints_on[variable].push(@constraints.size)
    variables.push(variable)
  }

  if variables.is_empty() { return }

  var numbered = List<Size>()
  for row in rows {
    for i, term in terms {
      if term is :variable(_) { numbered.push(@terms.get_or_insert(row[i], @terms.size)) }
    }
  }

  @constraints.push(Constraint { variables, rows: numbered })
}

fn Puzzle.all_variables(self) -> List<Size> { List.filled_by(@variables.size, i => i) }

fn Puzzle.first_choices(self, edit effort: Effort) -> Choices? {
  var choices = List.filled(@variables.size, BitSet.new().complement(@terms.size))
  if @narrow(edit choices, List.filled_by(@constraints.size, i => i), edit effort) {
    choices
  } else {
    none
  }
}

// What's left once a variable is mapped to a term, unless that's a dead end.
fn Puzzle.choose(
  self,
  take choices: Choices,
  variable: Size,
  term: Size,
  edit effort: Effort,
) -> Choices? {
  effort.spend(choices.size * allocation)
  choices[variable] = BitSet.of([term])
  if @narrow(edit choices, @constraints_on[variable], edit effort) { choices } else { none }
}

// Strikes out the terms that these constraints have no row for, and follows the consequences.
// Returns false if a variable is left with none.
fn Puzzle.narrow(self, edit choices: Choices, constraints: [Size], edit effort: Effort) -> Bool {
  var pending = Deque<Size>(), is_pending = BitSet.new()
  for index in constraints {
    if is_pending.add(index) { pending.push_back(index) }
  }

  while pending.pop_front() is some(index) {
    constraint = @constraints[index]
    effort.spend(constraint.rows.size + constraint.variables.size * allocation)
    supported = constraint.supported_terms(choices)
    for i, variable in constraint.variables {
      if supported[i].is_empty() { return false }
      if supported[i].has_all(choices[variable]) { continue }

      choices[variable] = supported[i]
      for other in @constraints_on[variable] {
        if is_pending.add(other) { pending.push_back(other) }
      }
    }

    is_pending.remove(index)
  }

  true
}

// For each of the constraint's variables, its terms in the rows that are still possible.
fn Constraint.supported_terms(self, choices: Choices) -> List<BitSet> {
  var supported = List.filled(@variables.size, BitSet.new())
  for row in @rows.chunks(@variables.size) {
    if not @allows(row, choices) { continue }
    for i, term in row { supported[i].add(term) }
  }

  supported
}

fn Constraint.allows(self, row: [Size], choices: Choices) -> Bool {
  for i, variable in @variables {
    if not choices[variable].has(row[i]) { return false }
  }

  true
}

// Leaves one choice for each of these variables, or returns false if there's no way to.
fn Puzzle.solve(self, edit choices: Choices, variables: [Size], edit effort: Effort) -> Bool {
  for group in @independent_groups(choices, variables) {
    // allow(may-not-terminate): Each level decides one more of the query's variables.
    if not @solve_group(edit choices, group, edit effort) { return false }
  }

  true
}

fn Puzzle.solve_group(self, edit choices: Choices, group: [Size], edit effort: Effort) -> Bool {
  variable = group.min_by(each => choices[each].count()) else return true
  for term in choices[variable].list() {
    var attempt = @choose(copy choices, variable, term, edit effort) else continue
    if @solve(edit attempt, group, edit effort) {
      choices = attempt
      return true
    }
  }

  false
}

// Splits the variables that are still undecided into groups that share no pattern. Each is solved
// alone, so that a dead end in one doesn't retry every choice that was made in the others.
fn Puzzle.independent_groups(self, choices: Choices, variables: [Size]) -> List<List<Size>> {
  var ungrouped = BitSet.of(variables.filter(variable => choices[variable].count() > 1))
  var groups = List<List<Size>>()
  for start in variables {
    if not ungrouped.remove(start) { continue }

    var group = List<Size>(), pending: List<Size> = [start]
    while pending.pop() is some(variable) {
      group.push(variable)
      for index in @constraints_on[variable] {
        for neighbor in @constraints[index].variables {
          if ungrouped.remove(neighbor) { pending.push(neighbor) }
        }
      }
    }

    groups.push(group)
  }

  groups
}

fn Puzzle.mapping(self, choices: Choices) -> Mapping {
  terms = @terms.keys()
  var mapping = Mapping()
  for name, variable in @variables {
    mapping[name] = terms[choices[variable].last() else panic("a solved variable has no term")]
  }

  mapping
}
