// Works out all that keys and references say about a query's rows, which is known as the chase.
//
// Patterns that agree on a key are made one, and the row that each reference implies is added. That
// ends, since references form no cycle. One query's answers then lie within another's, on all data
// that obeys the rules, just if the other maps into the result.

import ./containment { Containment, Step }
import ./effort { Effort, allocation, copying, without_limit }
import ./mapping { Mapping, mapped }
import ./query { FreshNames, Pattern, Query, Term, is_made_up, variables_in, variables_of }
import ./rewriting { View }
import ./rules { KeyRule, Link, Rules }
import ./search { Shape, find_mapping, shape_of }
import ./unifier { Unifier }

internal type Chased {
  internal readonly head: List<Term>,
  internal readonly body: List<Pattern> = [],
  // The terms that the keys have made equal.
  internal readonly unifier: Unifier = Unifier {},
  // The query's patterns and then those that were added, each as it first was.
  rows: List<Pattern>,
  uses: List<Use> = [],
}

// A step, and the positions of its two patterns among the rows.
type Use { step: Step, pattern: Size, other: Size }

internal fn Chased.shape(self) -> Shape { Shape { head: @head, body: @body } }

// Returns none if the query is always empty, since a key makes two constants equal. The variables
// that it makes up avoid the query's, and any in `names`.
internal fn chase(query: Shape, rules: Rules, take names: FreshNames = FreshNames {}) -> Chased? {
  without_limit((edit effort) => chase_within(query, rules, edit effort, copy names))
}

internal fn chase_within(
  query: Shape,
  rules: Rules,
  edit effort: Effort,
  take names: FreshNames = FreshNames {},
) -> Chased? {
  effort.spend(3 * copying(query.body))
  names.taken.add_all(variables_in(query.body).union(variables_of(query.head)))

  var chased = Chased { head: query.head, rows: query.body }
  var live = List.filled_by(query.body.size, i => Size(i))
  loop {
    var by_key = RowsByKey(), distinct = List<Size>()
    for row in live {
      if try chased.index_or_merge(row, edit by_key, rules, edit effort) { distinct.push(row) }
    }

    // Merging changes other rows' keys, so references wait until a pass has merged nothing.
    has_merged = distinct.size < live.size
    live = distinct
    if has_merged { continue }

    count = live.size
    var next = 0
    while live.get(next) is some(row) {
      relation = copy chased.rows[row].relation
      for link in rules.links_from(relation) {
        if chased.follow(row, link, edit by_key, edit names, edit effort) is some(added) {
          live.push(added)
        }
      }

      next += 1
    }

    if live.size == count { break }
  }

  chased.head = chased.unifier.resolve_all(query.head)
  chased.body = Set.of(live.map(row => chased.current(row))).into_list()
  chased
}

// A view that has the same rows, and says all that the rules imply of them.
internal fn chased_view(view: View, rules: Rules, edit effort: Effort) -> Frozen<View> {
  chased = chase_within(shape_of(view.definition), rules, edit effort)
    else panic("an empty view wasn't refused")
  effort.spend(3 * copying(chased.body))
  definition = Query.new(view.definition.name, chased.head, chased.body) catch error {
    panic("chasing broke a view: {error}")
  }

  Frozen.of(View { ..view, definition })
}

// A row for each key's id and terms.
type RowsByKey = Map<(Size, List<Term>), Size>

fn Chased.current(self, row: Size) -> Pattern { @unifier.resolve_pattern(@rows[row]) }

fn Chased.terms_at(self, row: Size, columns: [Size]) -> List<Term> {
  columns.map(column => @unifier.resolve(@rows[row].terms[column]))
}

// Returns whether the row is unlike those that were indexed before it, or none if it clashes with
// one.
fn Chased.index_or_merge(
  edit self,
  row: Size,
  edit by_key: RowsByKey,
  rules: Rules,
  edit effort: Effort,
) -> Bool? {
  for key in rules.keys_of(@rows[row].relation) {
    effort.spend((key.columns.size + 4) * allocation)
    first = copy by_key.get_or_insert((key.id, @terms_at(row, key.columns)), row)
    if first != row {
      return if @merge(first, row, key, edit effort) { false } else { none }
    }
  }

  true
}

// Returns false if the two have different constants in a column. A step replaces all of its
// variables at once, so one that's in several columns can take several steps.
fn Chased.merge(edit self, first: Size, second: Size, key: KeyRule, edit effort: Effort) -> Bool {
  loop {
    effort.spend((@rows[first].terms.size + 2) * 8 * allocation)
    pattern = @current(first)
    other = @current(second)
    var replaced = Mapping(), touched = Set<Term>()
    for column, term in pattern.terms {
      twin = other.terms[column]
      if twin == term or touched.has(term) or touched.has(twin) { continue }

      (kept, lost) = if @rank(twin) < @rank(term) { (twin, term) } else { (term, twin) }
      :variable(name) = lost else return false
      replaced[name] = kept
      touched.extend([kept, lost])
    }

    if replaced.is_empty() { return true }

    for name, term in replaced { @unifier.replacements[name] = term }
    step = Step { declaration: key.declaration, pattern, other, replaced }
    @uses.push(Use { step, pattern: first, other: second })
  }
}

// Of two terms that are equal, the one with the lower rank is kept.
fn Chased.rank(self, term: Term) -> Int {
  if term is :constant(_) { return 0 }
  if @head.has(term) { 1 } else if not is_made_up(term) { 2 } else { 3 }
}

// Adds the row that this one refers to and returns its position, unless it's already there.
fn Chased.follow(
  edit self,
  row: Size,
  link: Link,
  edit by_key: RowsByKey,
  edit names: FreshNames,
  edit effort: Effort,
) -> Size? {
  effort.spend((link.columns.size + 4) * allocation)
  values = @terms_at(row, link.columns)
  added = @rows.size
  if by_key.get_or_insert((link.key.id, copy values), added) != added { return none }

  effort.spend((@rows[row].terms.size + 4 * link.width + 8) * allocation)
  known = List.filled_by(link.width, column => link.key.columns.find(column).map(i => values[i]))
  other = Pattern { relation: link.target, terms: names.fill(known) }
  step = Step { declaration: link.declaration, pattern: @current(row), other }
  @uses.push(Use { step, pattern: row, other: added })
  @rows.push(other)
  added
}

// Finds evidence that the inner query's answers lie within the outer one's. It has no steps if none
// are needed. The inner query mustn't be always empty.
pub fn find_containment(inner: Shape, outer: Shape, rules: Rules) -> Containment? {
  if find_mapping(outer, inner) is some(mapping) { return Containment { mapping } }

  chased = chase(inner, rules) else panic("a query that's always empty wasn't refused")
  mapping = try find_mapping(outer, chased.shape())
  image = outer.body.map(pattern => Pattern { ..pattern, terms: mapped(mapping, pattern.terms) })
  Containment { steps: chased.steps_to(inner.head, image), mapping }
}

// The steps that these patterns of the result depend on, or that change the original head.
fn Chased.steps_to(self, head: [Term], patterns: [Pattern]) -> List<Step> {
  var wanted = Set.of(patterns), needed = Needed {}
  needed.add_terms(head, @unifier)
  for row in 0..@rows.size {
    if wanted.swap_remove(@current(row)) { needed.add_row(row, self) }
  }

  var steps = List<Step>()
  for use in reverse @uses {
    is_needed = match use.step.declaration {
      :key(_, _) => use.step.replaced.any((name, _) => needed.variables.has(name))
      else => needed.rows.has(use.other)
    }

    if not is_needed { continue }

    needed.add_row(use.pattern, self)
    needed.add_row(use.other, self)
    steps.push(use.step)
  }

  steps.reversed()
}

// Some rows, and each variable that has been in them at any time.
type Needed { rows: Set<Size> = Set(), variables: Set<Text> = Set() }

fn Needed.add_row(edit self, row: Size, chased: Chased) {
  if @rows.add(row) { @add_terms(chased.rows[row].terms, chased.unifier) }
}

fn Needed.add_terms(edit self, terms: [Term], unifier: Unifier) {
  var pending = variables_of(terms).into_list()
  while pending.pop() is some(name) {
    if @variables.add(name) and unifier.replacements.get(name) is some(:variable(next)) {
      pending.push(next)
    }
  }
}
