// Finds ways to answer a join query from saved views, and gives the mappings that prove each one.

pub module

import ./src/mapping as mappings
import ./src/meaning { gives }
import ./src/query as queries
import ./src/search { find_mapping, shape_of }

pub type Value = queries.Value
pub type Term = queries.Term
pub type Pattern = queries.Pattern
pub type Query = queries.Query
pub type QueryError = queries.QueryError
pub type ColumnMismatch = queries.ColumnMismatch
pub type SyntaxError = queries.SyntaxError
pub type Mapping = mappings.Mapping
pub type Fact = meaning.Fact

// Decides whether every answer of `inner` is an answer of `outer`, on any data. If so, it returns
// the evidence: a mapping that turns outer's head into inner's, and each of outer's patterns into
// one of inner's.
pub fn contained_in(inner: Query, outer: Query) -> Mapping? fails ColumnMismatch {
  claim if succeeds and result is some(mapping) {
    mappings.shows_containment(mapping, inner, outer)
  }

  claim every facts: List<Fact> {
    every row: List<Value> {
      if succeeds and result is not none and gives(inner, facts, row) { gives(outer, facts, row) }
    }
  }

  var widths = queries.Widths {}
  widths.check(inner.body)
  widths.check(outer.body)

  mapping = try find_mapping(shape_of(outer), shape_of(inner))
  if not mappings.shows_containment(mapping, inner, outer) { panic("a wrong mapping was found") }
  mapping
}
