import rewriter { Pattern, Query, Rewriting, View }

pub fn views_of(definitions: [(Str, Size)]) -> List<View> {
  definitions.map(((text, cost)) => View { definition: Query.parse(text), cost })
}

// The rewriting's scans, as patterns that the model can run on the views' rows.
pub fn patterns_of(rewriting: Rewriting) -> List<Pattern> {
  rewriting.scans.map(scan => Pattern { relation: scan.view.definition.name, terms: scan.terms })
}

pub fn summary(rewriting: Rewriting) -> Text {
  "{if rewriting.is_exact { "exact" } else { "partial" }} {rewriting.cost()}: {rewriting}"
}

// A head and a body that return this many attributes of one subject.
pub fn star(size: Size) -> Text {
  head = List.filled_by(size, i => "p{i}, v{i}")
  body = List.filled_by(size, i => "attr(s, p{i}, v{i})")
  "(s, {head.join(", ")}) :- {body.join(", ")}"
}
