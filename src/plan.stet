// A rewriting that a search has proposed, and how it gets its evidence.

import ./chase { Chased, chase_within, find_containment }
import ./effort { Effort, copying }
import ./mapping { mapped }
import ./query { ColumnMismatch, FreshNames, Pattern, Query, QueryError, Term, variables_of }
import ./rewriting {
  Evidence, Match, Rewriting, Scan, Source, Unfolded, View, is_sound_under, view_source,
}
import ./rules { Rules }
import ./schema { Schema }
import ./search { Shape, find_mapping, find_mapping_within, shape_of }

pub data Plan { head: List<Term>, scans: List<Scan> }

pub spec fn Plan.reads_only(self, views: [Frozen<View>]) -> Bool {
  every scan in @scans { views.has(scan.view) }
}

internal fn Plan.cost(self) -> i128 { @scans.sum(scan => i128(scan.view.cost)) }

// What a plan asks of the source, with each scan replaced by its view's patterns.
internal data Unfolding {
  head: List<Term>,
  body: List<Pattern> = [],
  // Which view's pattern each one came from.
  origins: List<Match> = [],
  // The variable that was made up for each one that a scan hides.
  hidden: Map<Source, Term> = Map(),
  // What that implies, once it's been chased.
  chased: Chased? = none,
}

internal fn Unfolding.shape(self) -> Shape { Shape { head: @head, body: @body } }

// Another query gives all of these rows just if it maps into this.
internal fn Unfolding.implied(self) -> Shape {
  if @chased is some(chased) { chased.shape() } else { @shape() }
}

// Returns none if the rules leave it always empty.
internal fn Unfolding.under(take self, rules: Rules, edit effort: Effort) -> Unfolding? {
  if not rules.is_empty() { @chased = try chase_within(@shape(), rules, edit effort) }
  self
}

// The patterns of all the scans but the one at this position.
internal fn Unfolding.body_without(self, position: Size) -> List<Pattern> {
  var rest = List<Pattern>()
  for i, pattern in @body {
    if @origins[i].scan != position { rest.push(pattern) }
  }

  rest
}

// Each scan gets new variables for those that its view hides, so nothing else can join with them.
// They avoid the plan's own variables, and any in `names`.
internal fn Plan.unfold(self, take names: FreshNames = FreshNames {}) -> Unfolding {
  names.taken.add_all(variables_of(@head + @scans.flat_map(scan => scan.terms)))

  var unfolding = Unfolding { head: @head }
  for position, scan in @scans {
    for index, pattern in scan.view.definition.body {
      terms = pattern.terms.map(term => match view_source(scan, position, term) {
        :shown(shown) => shown
        source => unfolding.hidden.get_or_insert_by(source, () => names.next())
      })

      unfolding.body.push(Pattern { relation: pattern.relation, terms })
      unfolding.origins.push(Match { scan: position, pattern: index })
    }
  }

  unfolding
}

// The unfolding, as a query. Each scan has to have a term for each column of its view.
pub fn Plan.written_out(self, name: Str) -> Query fails QueryError | ColumnMismatch {
  claim if succeeds { result.name == name and result.head == @head }

  Query.new(name, @head, @unfold().body)
}

// The position of a scan that the others answer the query without, if there is one.
internal fn Plan.needless_scan(
  self,
  query: Shape,
  edit effort: Effort,
  rules: Rules = Rules {},
) -> Size? {
  unfolding = @unfold()
  for position in reverse 0..@scans.size {
    effort.spend(copying(unfolding.body))
    rest = Unfolding { head: @head, body: unfolding.body_without(position) }.under(
      rules,
      edit effort,
    ) else panic("part of a plan is always empty")
    if find_mapping_within(query, rest.implied(), edit effort) is not none { return position }
  }

  none
}

// Makes the terms that the keys make equal one, and drops the scans that the rules make needless.
// The plan mustn't be always empty.
internal fn Plan.simplified(
  take self,
  rules: Rules,
  names: FreshNames,
  edit effort: Effort,
) -> Plan {
  claim if succeeds {
    result.scans.all(kept => (old self).scans.any(scan => scan.view == kept.view))
  }

  if rules.is_empty() { return self }

  chased = chase_within(@unfold(copy names).shape(), rules, edit effort)
    else panic("a plan is always empty")
  var plan = Plan {
    head: chased.head,
    scans: @scans.map(scan => Scan { ..scan, terms: chased.unifier.resolve_all(scan.terms) }),
  }

  whole = plan.unfold()
  while plan.needless_scan(whole.shape(), edit effort, rules) is some(position) {
    _ = plan.scans.remove(position)
  }

  plan
}

// Names the made-up variables in order, without the gaps that a search left.
internal fn Plan.renumbered(take self, take names: FreshNames) -> Plan {
  claim result.scans.size == (old self).scans.size
  claim every i, scan in result.scans { scan.view == (old self).scans[i].view }

  var renamed = Map<Text, Term>()
  for edit scan in @scans {
    for edit term in scan.terms {
      if term is :variable(name) and not names.taken.has(name) {
        term = copy renamed.get_or_insert_by(name, () => names.next())
      }
    }
  }

  self
}

// Finds the evidence for a plan, and checks it. The searches only propose plans that have some, so
// a panic here means a bug in one of them.
pub fn Plan.certify(self, query: Query, is_exact: Bool) -> Rewriting {
  claim result.is_proved_for(query)
  claim result.name == query.name and result.is_exact == is_exact and result.scans == @scans

  evidence = @evidence(query, is_exact) else panic("a rewriting has no evidence")
  rewriting = Rewriting { name: query.name, head: @head, scans: @scans, is_exact, evidence }
  if not rewriting.is_proved_for(query) { panic("a rewriting's evidence is wrong") }
  rewriting
}

// Like `certify`, but uses declarations if the mappings alone aren't enough.
pub fn Plan.certify_under(
  self,
  schema: Schema,
  rules: Rules,
  query: Query,
  is_exact: Bool,
) -> Rewriting {
  claim is_sound_under(result, query, schema)
  claim result.is_exact == is_exact and result.scans == @scans

  plain = if is_exact and @head != query.head { none } else { @evidence(query, is_exact) }
  evidence =
    plain else @evidence_under(rules, query, is_exact) else panic("a rewriting has no evidence")
  rewriting = Rewriting { name: query.name, head: @head, scans: @scans, is_exact, evidence }
  if not rewriting.is_proved_under(schema, query) { panic("a rewriting's evidence is wrong") }
  rewriting
}

fn Plan.evidence_under(self, rules: Rules, asked: Query, is_exact: Bool) -> Evidence? {
  unfolding = @unfold(FreshNames.avoiding(asked.body))
  query = Query.new(asked.name, unfolding.head, unfolding.body) catch _ { return none }
  unfolded = Unfolded {
    query,
    within_asked: try find_containment(shape_of(query), shape_of(asked), rules),
    covers_asked: if is_exact {
      try find_containment(shape_of(asked), shape_of(query), rules)
    } else {
      none
    },
  }

  Evidence { ..try @evidence(query, is_exact), unfolded }
}

fn Plan.evidence(self, query: Query, is_exact: Bool) -> Evidence? {
  unfolding = @unfold()
  mapping = try find_mapping(shape_of(query), unfolding.shape())

  var evidence = Evidence { sources: Map(), matches: [], view_mappings: [] }
  for name, term in mapping { evidence.sources[name] = unfolding.source_of(term) }
  for pattern in query.body {
    image = Pattern { relation: pattern.relation, terms: mapped(mapping, pattern.terms) }
    evidence.matches.push(unfolding.origins[try unfolding.body.find(image)])
  }

  if is_exact {
    for scan in @scans {
      target = Shape { head: scan.terms, body: query.body }
      evidence.view_mappings.push(try find_mapping(shape_of(scan.view.definition), target))
    }
  }

  evidence
}

fn Unfolding.source_of(self, term: Term) -> Source {
  for source, variable in @hidden {
    if variable == term { return source }
  }

  :shown(term)
}
