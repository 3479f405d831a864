// The keys and references that matter to one call, arranged to be looked up by relation.

import graph
import ./query { Pattern }
import ./schema { Declaration, Schema }

// With none of either, a search works as it does when nothing is declared.
pub data Rules { keys: Map<Text, List<KeyRule>> = Map(), links: Map<Text, List<Link>> = Map() }

// The columns are in order. The id is the same for a key and for each link that leads to it.
pub data KeyRule { declaration: Declaration, id: Size, columns: List<Size> }

// A reference, whose `columns` are in the order of its key's.
pub data Link {
  declaration: Declaration,
  columns: List<Size>,
  target: Text,
  width: Size,
  key: KeyRule,
}

pub fn Rules.is_empty(self) -> Bool { @keys.is_empty() and @links.is_empty() }

pub fn Rules.keys_of(self, relation: Str) -> [KeyRule] { @keys.get(relation) else [] }

// The columns of each key that has no other within it.
pub fn Rules.smallest_keys_of(self, relation: Str) -> List<List<Size>> {
  keys = @keys_of(relation)
  keys.filter(key => not keys.any(other => other.lies_within(key))).map(key => key.columns)
}

fn KeyRule.lies_within(self, other: KeyRule) -> Bool {
  @id != other.id and @columns.all(column => other.columns.has(column))
}

pub fn Rules.links_from(self, relation: Str) -> [Link] { @links.get(relation) else [] }

// The rules for a call whose queries and views have these patterns.
pub fn Rules.of(schema: Schema, patterns: [Pattern]) -> Rules {
  Rules.all_of(schema).among(patterns)
}

// The rules that matter if these are the only patterns. That's what `toward` leaves, on just the
// relations that these patterns have or imply.
pub fn Rules.among(self, patterns: [Pattern]) -> Rules {
  var rules = @toward(patterns)
  reached =
    graph.reachable(relations_in(patterns), name => rules.links_from(name).map(link => link.target))
  rules.keys.retain((name, _) => reached.has(name))
  rules.links.retain((name, _) => reached.has(name))
  rules
}

// The rules that are needed to look for these patterns among what others imply.
//
// A row implies another at the end of each route of references, and a schema can have very many
// routes. So a reference is left out unless it leads to one of these patterns' relations, or to a
// row that can make terms equal.
pub fn Rules.toward(self, patterns: [Pattern]) -> Rules {
  var goals = relations_in(patterns)
  for _, own in @links {
    for link in own {
      if @can_make_terms_equal(link) { goals.push(link.target) }
    }
  }

  useful = @leading_to(goals)
  var rules = copy self
  for _, edit own in rules.links { own.retain(link => useful.has(link.target)) }
  rules.links.retain((_, own) => not own.is_empty())
  rules
}

// These relations, and those whose rows imply one of theirs.
pub fn Rules.leading_to(self, relations: [Text]) -> Set<Text> {
  var sources = Map<Text, List<Text>>()
  for name, own in @links {
    for link in own { sources.get_or_insert(link.target, []).push(name) }
  }

  graph.reachable(relations, name => sources.get(name) else [])
}

pub fn relations_in(patterns: [Pattern]) -> List<Text> {
  Set.of(patterns.map(pattern => pattern.relation)).into_list()
}

// The row that a link implies has new variables outside its key. So it can only agree with a row
// that it knows nothing of if part of that key is a key too.
fn Rules.can_make_terms_equal(self, link: Link) -> Bool {
  @keys_of(link.target).any(key => key.lies_within(link.key))
}

// They're sorted, so that no search depends on the order of the declarations.
fn Rules.all_of(schema: Schema) -> Rules {
  var rules = Rules {}
  for id, declaration in schema.declarations {
    :key(name, columns) = declaration else continue
    if rules.key_on(name, columns) is none {
      rules.keys.get_or_insert(name, [])
        .push(KeyRule { declaration, id, columns: columns.sorted() })
    }
  }

  for declaration in schema.declarations {
    :reference(name, from, target, to) = declaration else continue
    key = rules.key_on(target, to) else panic("a reference leads to no key")
    columns = key.columns.map(column => from[to.find(column) else panic("a key lost a column")])
    link = Link { declaration, columns, target, width: schema.widths[target], key }
    rules.links.get_or_insert(name, []).push(link)
  }

  for _, edit own in rules.keys { own.sort_by(key => key.columns) }
  for _, edit own in rules.links {
    own.sort_by(link => (link.target, link.key.columns, link.columns))
  }

  rules
}

fn Rules.key_on(self, relation: Str, columns: [Size]) -> KeyRule? {
  @keys_of(relation).first_where(key => key.columns == columns.sorted())
}
