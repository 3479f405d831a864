// Join queries: lists of relation patterns that share variables and constants.

part notation

// A number never equals a text, so 7 and '7' are different values.
pub type Value = number(Int) | text(Text)

pub type Term = variable(Text) | constant(Value)

// Matches the rows of a relation, with one term for each column.
pub data Pattern { relation: Text, terms: List<Term> }

// Gives a row for `head` whenever its variables can be given values that match all of `body`.
pub type Query {
  pub readonly name: Text,
  pub readonly head: List<Term>,
  pub readonly body: List<Pattern>,
}
  claim is_well_formed(@head, @body)

pub Query is Equal

pub type QueryError = no_patterns | unbound_variable(Text)

// One relation was given two different numbers of columns. That's refused because the patterns
// could never match each other, so the slip would look like a query that no view can answer.
pub data ColumnMismatch { relation: Text, first: Size, second: Size }

QueryError is Shown {
  fn text(self) -> Text {
    match self {
      :no_patterns => "a query needs at least one pattern"
      :unbound_variable(name) => "the head has the variable {name}, which is in no pattern"
    }
  }
}

ColumnMismatch is Shown {
  fn text(self) -> Text {
    "{@relation} has {@first.with_noun("column", "columns")} in one pattern and {@second} in another"
  }
}

pub fn Query.new(name: Str, take head: List<Term>, take body: List<Pattern>) -> Query
    fails QueryError | ColumnMismatch {
  claim succeeds == is_well_formed(old head, old body)
  claim if succeeds {
    result.name == name and result.head == old head and result.body == old body
  }

  if body.is_empty() { fail QueryError.no_patterns }

  var widths = Widths {}
  widths.check(body)

  bound = variables_in(body)
  for variable in variables_of(head) {
    if not bound.has(variable) { fail QueryError.unbound_variable(variable) }
  }

  Query { name, head, body }
}

// Whether a term of the body can be known from the query's rows.
internal fn Query.shows(self, term: Term) -> Bool { term is :constant(_) or @head.has(term) }

pub spec fn is_well_formed(head: [Term], body: [Pattern]) -> Bool {
  body.size > 0 and agree_on_widths(body, body) and every term in head {
    term is :constant(_) or any pattern in body { pattern.terms.has(term) }
  }
}

// No relation has one number of columns in `first` and another in `second`.
pub spec fn agree_on_widths(first: [Pattern], second: [Pattern]) -> Bool {
  every one in first {
    every other in second {
      one.relation != other.relation or one.terms.size == other.terms.size
    }
  }
}

// How many columns each relation had in the patterns that were checked so far.
pub data Widths { by_relation: Map<Text, Size> = Map() }

pub fn Widths.check(edit self, patterns: [Pattern]) fails ColumnMismatch {
  claim succeeds == (agree_on_widths(patterns, patterns) and (old self).allows(patterns))
  claim if succeeds { @extends(old self, patterns) }

  for at, pattern in patterns {
    invariant @extends(old self, patterns[..at])

    second = pattern.terms.size
    first = @by_relation.get_or_insert(pattern.relation, second)
    if first != second {
      fail ColumnMismatch { relation: pattern.relation, first, second }
    }
  }
}

pub spec fn Widths.allows(self, patterns: [Pattern]) -> Bool {
  every pattern in patterns {
    if @by_relation.get(pattern.relation) is some(width) { width == pattern.terms.size }
  }
}

// These are the earlier widths and those of the patterns, and no others.
pub spec fn Widths.extends(self, earlier: Widths, patterns: [Pattern]) -> Bool {
  (every relation, width in earlier.by_relation { @by_relation.get(relation) == width })
    and (every pattern in patterns { @by_relation.get(pattern.relation) == pattern.terms.size })
    and every relation, _ in @by_relation {
      earlier.by_relation.has(relation) or any pattern in patterns { pattern.relation == relation }
    }
}

// Both of these list the variables in the order in which they first appear.
internal fn variables_of(terms: [Term]) -> Set<Text> {
  claim every name: Text { result.has(name) == terms.has(:variable(name)) }

  var names = Set<Text>()
  for term in terms {
    if term is :variable(name) { names.add(name) }
  }

  names
}

internal fn variables_in(patterns: [Pattern]) -> Set<Text> {
  variables_of(patterns.flat_map(pattern => pattern.terms))
}

// Makes up variables, named _1, _2 and so on, that differ from each other and from those taken.
internal data FreshNames { taken: Set<Text> = Set(), count: Size = 0 }

internal fn FreshNames.avoiding(patterns: [Pattern]) -> FreshNames {
  FreshNames { taken: variables_in(patterns) }
}

internal fn FreshNames.next(edit self) -> Term {
  @count += 1
  while @taken.has("_{@count}") { @count += 1 }
  :variable("_{@count}")
}

// A caller's own variable counts too, if it starts with _. This decides which of two equal terms is
// kept, and which rewritings are copies of each other. No promise about rows may depend on it.
internal fn is_made_up(term: Term) -> Bool { term is :variable(name) and name.starts_with("_") }

// Puts a new variable in each gap.
internal fn FreshNames.fill(edit self, terms: [Term?]) -> List<Term> {
  terms.map(term => term else @next())
}
