// Searches for exact rewritings under keys and references.
//
// A scan loses no rows if its view maps into the chased query, and a set of such scans is *enough*
// if the query maps into what they imply. Keys let any number of scans put a row together, so the
// query can't be split into pieces beforehand.
//
// Instead this collects *needs*: groups of scans, from each of which any rewriting has to read one.
// It tries the cheapest set that meets the needs so far. If that isn't enough, it shows a new need.

import ./chase { chase, chased_view }
import ./distinct { Distinct }
import ./effort { Effort, without_limit }
import ./exact { exact_plans }
import ./hitting { HittingSets }
import ./mapping { mapped }
import ./plan { Plan }
import ./query { FreshNames, Pattern, Term, variables_of }
import ./rewriting { Scan, View }
import ./rules { Rules }
import ./scope { Scope }
import ./search { Shape, find_mapping, find_mappings }

// Returns the plans that have no needless scan, cheapest first. The query has to be minimal under
// the rules.
pub fn exact_plans_under(query: Shape, offered: Scope, limit: Size?) -> List<Plan> {
  claim result.all(plan => plan.reads_only(offered.views))

  implied = chase(query, offered.rules) else panic("a query that's always empty wasn't refused")
  plain = offered.for_plain_exact_search(query, implied.body)
  if gains_nothing(plain) { return exact_plans(query, plain.views, limit) }

  keyed = offered.for_keyed_exact_search(query)
  scans = lossless_scans(implied.body, keyed.views)
  sets = without_limit((edit effort) => {
    Pool.of(query, scans, keyed.rules, edit effort).smallest_sets(limit, edit effort)
  })

  names = FreshNames.avoiding(query.body)
  sets.map(set => {
    Plan { head: query.head, scans: set.map(index => scans[index]) }.renumbered(names)
  })
}

// Whether the rules say nothing new of these views, since there's no reference and they show every
// column of their keyed rows. No other view can then help by making their hidden columns equal. So
// the plain search misses nothing, and it doesn't have to make each of a self-join's scans.
fn gains_nothing(scope: Scope) -> Bool {
  scope.rules.links.is_empty() and scope.views.all(view => {
    view.definition.body.all(pattern => {
      scope.rules.keys_of(pattern.relation).is_empty()
        or pattern.terms.all(term => view.definition.shows(term))
    })
  })
}

fn lossless_scans(implied: [Pattern], views: [Frozen<View>]) -> List<Scan> {
  claim result.all(scan => views.has(scan.view))

  var scans = List<Scan>()
  for view in views {
    source = Shape { head: [], body: view.definition.body }
    target = Shape { head: [], body: implied }
    mappings = without_limit(
      (edit effort) => find_mappings(source, target, view.definition.head, none, edit effort)
    )
    for mapping in mappings {
      scans.push(Scan { view, terms: mapped(mapping, view.definition.head) })
    }
  }

  scans
}

// The scans that lose no rows, which are known by their positions.
type Pool {
  query: Shape,
  scans: [Scan],
  rules: read Rules,
  // What each scan implies. They're chased beforehand, so that no variable is made up later.
  patterns: List<List<Pattern>>,
  // The query's head, and then each variable that a scan shows.
  shown: List<Term>,
}

fn Pool.of(query: Shape, scans: [Scan], rules: Rules, edit effort: Effort) -> Pool {
  chased = scans.map(scan => Scan { ..scan, view: chased_view(scan.view, rules, edit effort) })
  unfolding = Plan { head: query.head, scans: chased }.unfold()
  var patterns = List.filled(scans.size, List<Pattern>())
  for i, pattern in unfolding.body { patterns[unfolding.origins[i].scan].push(pattern) }

  shown = query.head + Set.of(scans.flat_map(scan => scan.terms)).keys()
  Pool { query, scans, rules, patterns, shown }
}

// A set that's enough and has no scan to spare for the needs has none to spare at all.
fn Pool.smallest_sets(self, limit: Size?, edit effort: Effort) -> List<List<Size>> {
  costs = @scans.map(scan => scan.view.cost)
  var needs = @plain_needs(), found = List<List<Size>>()
  var enough = Set<List<Size>>(), distinct = Distinct {}
  var candidates = HittingSets.new(copy needs, costs, edit effort)
  while found.size != limit and candidates.next(edit effort) is some(set) {
    if enough.has(set) { continue }

    if @short_of_enough([], set) is some(known) {
      needs.push(@need_beyond(set, known))
      candidates = HittingSets.new(copy needs, costs, edit effort)
    } else {
      plan = Plan { head: copy @query.head, scans: set.map(index => @scans[index]) }
      if distinct.add(plan, edit effort) { found.push(set) }
      enough.add(set)
    }
  }

  found
}

// Some scan has to show each variable of the head, and some scan has to imply each relation.
fn Pool.plain_needs(self) -> List<List<Size>> {
  all = List.filled_by(@scans.size, i => Size(i))
  shows =
    variables_of(@query.head).map(name => all.filter(i => @scans[i].terms.has(:variable(name))))
  implies = @query.body.map(
    wanted => all.filter(i => @patterns[i].any(each => each.relation == wanted.relation))
  )
  Set.of(implies + shows).into_list()
}

// What's known once these scans are added, or none if that's enough to answer the query.
fn Pool.short_of_enough(self, known: [Pattern], scans: [Size]) -> List<Pattern>? {
  body = known + scans.flat_map(index => @patterns[index])

  // With the shown variables in its head, the chase keeps their names for the scans to come.
  chased = chase(Shape { head: @shown, body }, @rules) else panic("scans that lose no rows clash")
  if find_mapping(@query, Shape { head: @query.head, body: chased.body }) is none {
    chased.body
  } else {
    none
  }
}

// Adds all the scans that it can to a set that isn't enough, without making it enough. Any
// rewriting needs one of those that are left. Cheap ones go in first, to make the need as dear as
// it can be.
fn Pool.need_beyond(self, set: [Size], take known: List<Pattern>) -> List<Size> {
  others = List.filled_by(@scans.size, i => Size(i)).filter(index => not set.has(index))
  var pending: List<List<Size>> = [others.sorted_by(index => @scans[index].view.cost)]
  var need = List<Size>()
  while pending.pop() is some(batch) {
    if @short_of_enough(known, batch) is some(more) {
      known = more
    } else if batch is [only] {
      need.push(only)
    } else {
      pending.push(batch[batch.size / 2..])
      pending.push(batch[..batch.size / 2])
    }
  }

  need
}
