// The calls that take declarations. In these, "any data" means any data that obeys the schema.

part of rewriter

// The evidence that two queries give the same rows, on data that obeys some declarations.
pub data MutualContainment { first_in_second: Containment, second_in_first: Containment }

pub fn MutualContainment.rests_on(self) -> List<Declaration> {
  claim never panics
  claim every each: Declaration { result.has(each) == @used().has(each) }

  Set.of(@first_in_second.rests_on() + @second_in_first.rests_on()).keys()
}

pub spec fn MutualContainment.used(self) -> [Declaration] {
  @first_in_second.used() + @second_in_first.used()
}

pub fn MutualContainment.is_proved_under(
  self,
  schema: Schema,
  first: Query,
  second: Query,
) -> Bool {
  claim never panics
  claim if result {
    every each in @used() { schema.declarations.has(each) }
  }

  claim if result { give_the_same_rows(first, second, schema, @used()) }

  @first_in_second.is_proved_under(schema, first, second)
    and @second_in_first.is_proved_under(schema, second, first)
}

// A query without its needless joins. In the evidence, the original is first and this is second.
pub data MinimizedUnder { query: Query, evidence: MutualContainment }

// Like `contained_in`, but the evidence also has a step for each use of a key or a reference.
pub fn contained_in_under(schema: Schema, inner: Query, outer: Query) -> Containment?
    fails Misfit | ColumnMismatch {
  claim if succeeds { agree_on_widths(inner.body, outer.body) }
  claim if succeeds and result is some(evidence) {
    evidence.is_proved_under(schema, inner, outer)
      and containments.is_within(inner, outer, schema, evidence.used())
  }

  check_fit(schema, [inner, outer])
  var widths = queries.Widths {}
  widths.check(inner.body + outer.body)

  rules = Rules.of(schema, inner.body + outer.body)
  evidence = try find_containment(shape_of(inner), shape_of(outer), rules)
  if not evidence.is_proved_under(schema, inner, outer) { panic("wrong evidence was found") }
  evidence
}

pub fn equivalent_under(schema: Schema, first: Query, second: Query) -> MutualContainment?
    fails Misfit | ColumnMismatch {
  claim if succeeds and result is some(evidence) {
    evidence.is_proved_under(schema, first, second)
      and give_the_same_rows(first, second, schema, evidence.used())
  }

  MutualContainment {
    first_in_second: try contained_in_under(schema, first, second),
    second_in_first: try contained_in_under(schema, second, first),
  }
}

// Like `minimize`, but also removes the joins that only the declarations make needless. Terms that
// the keys make equal become one, so the head may repeat a variable or gain a constant.
pub fn minimize_under(schema: Schema, query: Query) -> MinimizedUnder fails Misfit {
  claim if succeeds { result.query.name == query.name }
  claim if succeeds {
    result.evidence.is_proved_under(schema, query, result.query)
      and give_the_same_rows(query, result.query, schema, result.evidence.used())
  }

  check_fit(schema, [query])
  minimal = minimal_under(shape_of(query), Rules.of(schema, query.body))
  smaller = Query.new(query.name, minimal.head, minimal.body) catch error {
    panic("minimizing broke a query: {error}")
  }

  evidence = equivalent_under(schema, query, smaller) catch error {
    panic("minimizing broke a query: {error}")
  }

  some(both_ways) = evidence else panic("minimizing changed a query's answers")
  MinimizedUnder { query: smaller, evidence: both_ways }
}

// Like `rewrite`. The declarations also decide what's exact, needless or outdone, and no rewriting
// is listed that they leave always empty. README.md says which partial ones are looked for.
pub fn rewrite_under(
  schema: Schema,
  query: Query,
  views: [View],
  limit: Size? = none,
  effort: Size? = 100,
) -> Answer fails Misfit | ColumnMismatch | DuplicateView {
  claim if succeeds { fit_together(query, views) }
  claim if succeeds { are_sound_under(result.rewritings, query, schema) }
  claim if succeeds { are_cheapest_first(result.rewritings) }
  claim if succeeds {
    result.rewritings.all(rewriting => rewriting.reads_only(views))
  }

  claim if succeeds and limit is some(most) { result.rewritings.size <= most }
  claim if succeeds and rewrite_exactly_under(schema, query, views, limit) returns found {
    every rewriting in found { is_kept_or_outranked(rewriting, result.rewritings, limit) }
  }

  claim if succeeds
      and rewrite_exactly_under(schema, query, views, at_least_one(limit)) returns found {
    result.cheapest_exact == found.first()
  }

  claim if succeeds and result.cheapest_exact is some(rewriting) {
    rewriting.is_exact
      and are_sound_under([rewriting], query, schema)
      and rewriting.reads_only(views)
  }

  claim if succeeds {
    every listed in result.rewritings {
      if listed.is_exact {
        result.cheapest_exact is some(best) and best.cost() <= listed.cost()
      }
    }
  }

  exact = rewrite_exactly_under(schema, query, views, at_least_one(limit))
  exact_cost = exact.first().map(rewriting => rewriting.cost())

  offered = Scope.under(schema, query, views)
  asked = Shape { head: query.head, body: needed_patterns(shape_of(query)) }
  var effort_left = Effort.of_units(effort)
  partial = partial_plans(asked, offered, exact_cost, limit, edit effort_left)
  certified =
    partial.plans.map(plan => plan.certify_under(schema, offered.rules, query, is_exact: false))
  prove certified.all(rewriting => rewriting.reads_only(views) and not rewriting.is_exact)
  prove every other in exact { exact[0].cost() <= other.cost() }
  Answer {
    cheapest_exact: exact.first(),
    rewritings: cheapest(certified + exact, limit),
    is_cut_short: partial.is_cut_short,
  }
}

// Like `rewrite_exactly`. A rewriting may put a row together from several views that show its key,
// or read a view with joins that the query lacks. Its head is that of the minimized query.
pub fn rewrite_exactly_under(
  schema: Schema,
  query: Query,
  views: [View],
  limit: Size? = none,
) -> List<Rewriting> fails Misfit | ColumnMismatch | DuplicateView {
  claim if succeeds { fit_together(query, views) }
  claim if succeeds {
    are_sound_under(result, query, schema) and are_cheapest_first(result)
  }

  claim if succeeds { result.all(rewriting => rewriting.reads_only(views)) }
  claim if succeeds and limit is some(most) { result.size <= most }
  claim if succeeds { result.all(rewriting => rewriting.is_exact) }

  check_fit(schema, [query] + views.map(view => view.definition))
  check_views(query, views)

  offered = Scope.under(schema, query, views)
  minimal = minimal_under(shape_of(query), offered.rules)
  plans = exact_plans_under(minimal.shape(), offered, limit)
  certified = plans.map(plan => plan.certify_under(schema, offered.rules, query, is_exact: true))
  cheapest(certified, limit)
}

pub spec fn give_the_same_rows(
  first: Query,
  second: Query,
  schema: Schema,
  relied_on: [Declaration],
) -> Bool {
  every facts: List<Fact> {
    every row: List<Value> {
      if upholds(facts, schema, relied_on) { gives(first, facts, row) == gives(second, facts, row) }
    }
  }
}

pub spec fn are_sound_under(found: [Rewriting], query: Query, schema: Schema) -> Bool {
  every rewriting in found { rewritings.is_sound_under(rewriting, query, schema) }
}
