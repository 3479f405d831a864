// Says which views and rules each search has.
//
// A caller may offer all of its views and declarations. A call starts with one Scope of them, and
// each search narrows that by the method here that's named for it. The exception is the search for
// exact rewritings in a call with no schema, which just takes every view.

import ./query { Pattern, Query }
import ./rewriting { View }
import ./rules { Rules, relations_in }
import ./schema { Schema }
import ./search { Shape, find_mapping }

pub data Scope { views: List<Frozen<View>>, rules: Rules }

// All of a call's views, with nothing declared.
pub fn Scope.plain(views: [View]) -> Scope {
  claim result.views.all(view => views.has(view.value))

  Scope { views: views.map(view => Frozen.of(view)), rules: Rules {} }
}

// All of a call's views, and the rules that bear on any of them or on the query.
pub fn Scope.under(schema: Schema, query: Query, views: [View]) -> Scope {
  claim result.views.all(view => views.has(view.value))

  rules = Rules.of(schema, query.body + views.flat_map(view => view.definition.body))
  Scope { views: views.map(view => Frozen.of(view)), rules }
}

// The views that have or imply a row of one of the query's relations. A detour goes through the
// other keyed rows of those views, so any view with one of those rows is there too.
internal fn Scope.for_partial_search(self, query: Shape) -> Scope {
  claim result.views.all(view => @views.has(view))

  asked = relations_in(query.body)
  nearest = @narrowed_to(@views_with(asked), query)
  @narrowed_to(@views_with(asked + nearest.rules.keys.keys()), query)
}

// The views that have or imply a row of one of the query's relations. With rules, each also has to
// map into what the query implies, so that it loses no rows.
internal fn Scope.for_plain_exact_search(self, query: Shape, implied: [Pattern]) -> Scope {
  claim result.views.all(view => @views.has(view))

  answering = @views_with(relations_in(query.body))
    .filter(view => { @rules.is_empty() or loses_no_rows(view.definition, implied) })

  @narrowed_to(answering, query)
}

// Every view, since one that has none of the query's rows can still make the hidden columns of
// others equal, through keys. The query is looked for in what they imply, so only the references
// that lead toward it are needed.
internal fn Scope.for_keyed_exact_search(self, query: Shape) -> Scope {
  claim result.views == @views

  Scope { views: @views, rules: @rules.toward(query.body) }
}

// The views that have a row of one of these relations, or imply one.
fn Scope.views_with(self, relations: [Text]) -> List<Frozen<View>> {
  claim result.all(view => @views.has(view))

  sources = @rules.leading_to(relations)
  @views.filter(view => view.definition.body.any(pattern => sources.has(pattern.relation)))
}

// Just these views, and the rules that bear on them or on the query.
fn Scope.narrowed_to(self, take views: List<Frozen<View>>, query: Shape) -> Scope {
  claim result.views == old views

  rules = @rules.among(query.body + views.flat_map(view => view.definition.body))
  Scope { views, rules }
}

fn loses_no_rows(view: Query, implied: [Pattern]) -> Bool {
  find_mapping(Shape { head: [], body: view.body }, Shape { head: [], body: implied }) is not none
}
