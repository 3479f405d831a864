// Finds ways to answer a join query from saved views, and gives the mappings that prove each one.

pub module

import ./src/mapping
import ./src/query

pub type Value = query.Value
pub type Term = query.Term
pub type Pattern = query.Pattern
pub type Query = query.Query
pub type QueryError = query.QueryError
pub type ColumnMismatch = query.ColumnMismatch
pub type SyntaxError = query.SyntaxError
pub type Mapping = mapping.Mapping
