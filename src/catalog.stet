// Picks out the views and the rules that have to do with a query, since a caller may offer them
// all.

import ./query { Pattern }
import ./rewriting { View }
import ./rules { Rules }

// The views that have a row of one of these relations, or imply one.
internal fn views_with(
  relations: [Text],
  views: [Frozen<View>],
  rules: Rules,
) -> List<Frozen<View>> {
  claim result.all(view => views.has(view))

  sources = rules.leading_to(relations)
  views.filter(view => view.definition.body.any(pattern => sources.has(pattern.relation)))
}

// The rules that matter to a query with this body, if these are the only views.
internal fn rules_among(body: [Pattern], views: [Frozen<View>], rules: Rules) -> Rules {
  rules.among(body + views.flat_map(view => view.definition.body))
}
