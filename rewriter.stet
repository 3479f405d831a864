// Finds ways to answer a join query from saved views, and gives the mappings that prove each one.

pub module

part src/declared, src/keep

import ./src/chase { find_containment }
import ./src/containment as containments
import ./src/effort { Effort }
import ./src/exact { exact_plans }
import ./src/keyed_exact { exact_plans_under }
import ./src/mapping as mappings
import ./src/meaning { gives, upholds }
import ./src/minimize { minimal_under, needed_patterns }
import ./src/misfit as misfits { check_fit }
import ./src/partial { partial_plans }
import ./src/plan { Plan }
import ./src/query as queries { agree_on_widths }
import ./src/rewriting as rewritings { keeps_its_promise, relies_on_no_hidden_column }
import ./src/rules { Rules }
import ./src/schema as schemas
import ./src/scope { Scope }
import ./src/search { Shape, find_mapping, fits, shape_of }

pub type Value = queries.Value
pub type Term = queries.Term
pub type Pattern = queries.Pattern
pub type Query = queries.Query
pub type QueryError = queries.QueryError
pub type ColumnMismatch = queries.ColumnMismatch
pub type SyntaxError = queries.SyntaxError
pub type Mapping = mappings.Mapping
pub type Fact = meaning.Fact
pub type View = rewritings.View
pub type Rewriting = rewritings.Rewriting
pub type Scan = rewritings.Scan
pub type Evidence = rewritings.Evidence
pub type Unfolded = rewritings.Unfolded
pub type Source = rewritings.Source
pub type Match = rewritings.Match
pub type Declaration = schemas.Declaration
pub type Schema = schemas.Schema
pub type BadDeclaration = schemas.BadDeclaration
pub type Flaw = schemas.Flaw
pub type Misfit = misfits.Misfit
pub type MisfitReason = misfits.MisfitReason
pub type Containment = containments.Containment
pub type Step = containments.Step

// The evidence that two queries always give the same rows.
pub data Equivalence { first_to_second: Mapping, second_to_first: Mapping }

// A query without its needless joins. `mapping` turns each pattern of the original into one that
// was kept.
pub data Minimized { query: Query, mapping: Mapping }

// What `rewrite` found.
pub data Answer {
  // Exact and partial ones, cheapest first.
  rewritings: List<Rewriting>,
  // This is none only if the views can't answer the query exactly. It may be in the list too.
  cheapest_exact: Rewriting?,
  // Whether the effort ran out, so that more of it might give a cheaper or longer list.
  is_cut_short: Bool,
}

// Two views had this name, so a rewriting couldn't say which of them it reads.
pub data DuplicateView { name: Text }

DuplicateView is Shown {
  fn text(self) -> Text { "two views are named {@name}" }
}

// Decides whether every answer of `inner` is an answer of `outer`, on any data. If so, it returns
// the evidence: a mapping that turns outer's head into inner's, and each of outer's patterns into
// one of inner's.
pub fn contained_in(inner: Query, outer: Query) -> Mapping? fails ColumnMismatch {
  claim succeeds == agree_on_widths(inner.body, outer.body)
  claim if succeeds and result is some(mapping) {
    mappings.shows_containment(mapping, inner, outer)
  }

  claim every facts: List<Fact> {
    every row: List<Value> {
      if succeeds and result is not none and gives(inner, facts, row) { gives(outer, facts, row) }
    }
  }

  var widths = queries.Widths {}
  widths.check(inner.body)
  widths.check(outer.body)

  mapping = try find_mapping(shape_of(outer), shape_of(inner))
  if not mappings.shows_containment(mapping, inner, outer) { panic("a wrong mapping was found") }
  mapping
}

// Decides whether two queries give the same rows on any data.
pub fn equivalent(first: Query, second: Query) -> Equivalence? fails ColumnMismatch {
  claim succeeds == agree_on_widths(first.body, second.body)
  claim if succeeds and result is some(evidence) {
    mappings.shows_containment(evidence.first_to_second, second, first)
      and mappings.shows_containment(evidence.second_to_first, first, second)
  }

  claim every facts: List<Fact> {
    every row: List<Value> {
      if succeeds and result is not none { gives(first, facts, row) == gives(second, facts, row) }
    }
  }

  Equivalence {
    second_to_first: try contained_in(first, second),
    first_to_second: try contained_in(second, first),
  }
}

// Removes every join that makes no difference to the answers. No query with fewer patterns gives
// the same rows. The patterns that are kept stay in their order.
pub fn minimize(query: Query) -> Minimized {
  claim result.query.name == query.name and result.query.head == query.head
  claim result.query.body.all(pattern => query.body.has(pattern))
  claim result.query.body.size <= query.body.size
  claim mappings.shows_containment(result.mapping, result.query, query)
  claim every facts: List<Fact> {
    every row: List<Value> { gives(result.query, facts, row) == gives(query, facts, row) }
  }

  smaller = Query.new(query.name, query.head, needed_patterns(shape_of(query))) catch error {
    panic("minimizing broke a query: {error}")
  }

  evidence = equivalent(query, smaller) catch error { panic("minimizing broke a query: {error}") }
  some(both_ways) = evidence else panic("minimizing changed a query's answers")
  Minimized { query: smaller, mapping: both_ways.first_to_second }
}

// Returns ways to answer the query from the views alone, cheapest first. None has a needless join.
// A partial one is left out if another gives all of its rows and costs no more. None is looked for
// that makes the query's variables equal, or fixes one, just to read a view fewer times.
//
// There can be very many, so pass a `limit` unless you need them all. Partial ones come before the
// exact ones and may fill it, so the answer holds a cheapest exact one beside the list.
//
// `effort` bounds the work of the whole search for partial rewritings, and the usual amount takes
// about half a second to use up. The answer says if it ran out. With none, nothing gives up, but
// the search can take exponential time. The search for exact rewritings never gives up.
pub fn rewrite(query: Query, views: [View], limit: Size? = none, effort: Size? = 100) -> Answer
    fails ColumnMismatch | DuplicateView {
  claim succeeds == fit_together(query, views)
  claim if succeeds { are_sound(result.rewritings, query) }
  claim if succeeds { are_cheapest_first(result.rewritings) }
  claim if succeeds {
    result.rewritings.all(rewriting => rewriting.reads_only(views))
  }

  claim if succeeds and limit is some(most) { result.rewritings.size <= most }

  // An exact rewriting that was found is only left out if the limit is full of ones that cost no
  // more.
  claim if succeeds and rewrite_exactly(query, views, limit) returns found {
    every rewriting in found { is_kept_or_outranked(rewriting, result.rewritings, limit) }
  }

  // No limit or effort keeps the first exact rewriting from the caller.
  claim if succeeds and rewrite_exactly(query, views, at_least_one(limit)) returns found {
    result.cheapest_exact == found.first()
  }

  claim if succeeds and result.cheapest_exact is some(rewriting) {
    rewriting.is_exact and are_sound([rewriting], query) and rewriting.reads_only(views)
  }

  claim if succeeds {
    every listed in result.rewritings {
      if listed.is_exact {
        result.cheapest_exact is some(best) and best.cost() <= listed.cost()
      }
    }
  }

  exact = rewrite_exactly(query, views, at_least_one(limit))
  exact_cost = exact.first().map(rewriting => rewriting.cost())

  minimal = Shape { head: query.head, body: needed_patterns(shape_of(query)) }
  var effort_left = Effort.of_units(effort)
  partial = partial_plans(minimal, Scope.plain(views), exact_cost, limit, edit effort_left)
  certified = partial.plans.map(plan => plan.certify(query, is_exact: false))
  prove certified.all(rewriting => rewriting.reads_only(views) and not rewriting.is_exact)
  prove every other in exact { exact[0].cost() <= other.cost() }
  Answer {
    cheapest_exact: exact.first(),
    rewritings: cheapest(certified + exact, limit),
    is_cut_short: partial.is_cut_short,
  }
}

fn at_least_one(limit: Size?) -> Size? {
  claim result != 0

  if limit == 0 { 1 } else { limit }
}

// Like `rewrite`, but returns only a list of the exact rewritings, and is quicker.
pub fn rewrite_exactly(query: Query, views: [View], limit: Size? = none) -> List<Rewriting>
    fails ColumnMismatch | DuplicateView {
  claim succeeds == fit_together(query, views)
  claim if succeeds { are_sound(result, query) and are_cheapest_first(result) }
  claim if succeeds { result.all(rewriting => rewriting.reads_only(views)) }
  claim if succeeds and limit is some(most) { result.size <= most }
  claim if succeeds { result.all(rewriting => rewriting.is_exact) }

  check_views(query, views)
  minimal = Shape { head: query.head, body: needed_patterns(shape_of(query)) }
  plans = exact_plans(minimal, views.map(view => Frozen.of(view)), limit)
  cheapest(plans.map(plan => plan.certify(query, is_exact: true)), limit)
}

fn cheapest(take found: List<Rewriting>, limit: Size?) -> List<Rewriting> {
  claim are_cheapest_first(result)
  claim result.all(rewriting => (old found).has(rewriting))
  claim every rewriting in old found { is_kept_or_outranked(rewriting, result, limit) }

  found.sort_by(rewriting => rewriting.cost())
  if limit is some(most) { found.truncate(most) }
  found
}

fn check_views(query: Query, views: [View]) {
  claim succeeds == fit_together(query, views)

  var widths = queries.Widths {}, names = Set<Str>()
  widths.check(query.body)
  for at, view in views {
    invariant fit_together(query, views[..at])
    invariant every name: Text {
      names.has(name) == views[..at].any(each => each.definition.name == name)
    }

    invariant widths.extends(
      queries.Widths {},
      query.body + views[..at].flat_map(each => each.definition.body),
    )

    widths.check(view.definition.body)
    if not names.add(view.definition.name) { fail DuplicateView { name: view.definition.name } }
  }
}

// No two views have one name, and no relation has two numbers of columns.
pub spec fn fit_together(query: Query, views: [View]) -> Bool {
  every i, view in views {
    agree_on_widths(query.body, view.definition.body) and every j in 0..i {
      views[j].definition.name != view.definition.name
        and agree_on_widths(views[j].definition.body, view.definition.body)
    }
  }
}

// No rewriting gives a wrong row or uses a hidden column, an exact one misses no row, and each has
// the query's name and evidence that passes the check.
pub spec fn are_sound(found: [Rewriting], query: Query) -> Bool {
  every rewriting in found {
    rewriting.name == query.name
      and keeps_its_promise(rewriting, query)
      and relies_on_no_hidden_column(rewriting, query)
      and rewriting.is_proved_for(query)
  }
}

pub spec fn are_cheapest_first(found: [Rewriting]) -> Bool {
  every i in 1..found.size {
    found[i - 1].scans.sum(scan => scan.view.cost) <= found[i].scans.sum(scan => scan.view.cost)
  }
}

pub spec fn is_kept_or_outranked(rewriting: Rewriting, kept: [Rewriting], limit: Size?) -> Bool {
  kept.has(rewriting)
    or (limit is some(most) and kept.size == most and every other in kept {
      other.scans.sum(scan => scan.view.cost) <= rewriting.scans.sum(scan => scan.view.cost)
    })
}
