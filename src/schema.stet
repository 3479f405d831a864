// What the caller declares about the source: its relations, and their keys and references.

import graph
import ./query { name_text }

// Columns are known by their positions, which start at 0.
//
// - `:relation("orders", 3)` gives a relation's number of columns.
// - `:key("orders", [0])` says that rows that agree on these columns agree on every column.
// - `:reference("orders", [1], "customers", [0])` says that each row's values in the first list of
//   columns appear together in the second, which has to be a key, in any order. The two lists are
//   paired off by position.
pub type Declaration =
  | relation(Text, Size)
  | key(Text, List<Size>)
  | reference(Text, List<Size>, Text, List<Size>)

// Declarations that fit together.
pub type Schema {
  pub readonly declarations: List<Declaration>,
  // How many columns each declared relation has.
  internal readonly widths: Map<Text, Size>,
}

pub data BadDeclaration { culprit: Declaration, flaw: Flaw }

pub type Flaw =
  | declared_twice
  | undeclared_relation(Text)
  | no_columns
  | repeated_column(Text, Size)
  | missing_column(Text, Size)
  | unequal_sides
  | not_a_key
  | cycle(List<Text>)

Declaration is Shown {
  fn text(self) -> Text {
    match self {
      :relation(name, width) => "{name_text(name)} with {width.with_noun("column", "columns")}"
      :key(name, columns) => "the key {name_text(name)}{columns}"
      :reference(name, columns, target, key) =>
        "the reference from {name_text(name)}{columns} to {name_text(target)}{key}"
    }
  }
}

BadDeclaration is Shown {
  fn text(self) -> Text {
    reason = match @flaw {
      :declared_twice => "the relation is already declared"
      :undeclared_relation(name) => "{name} isn't declared"
      :no_columns => "it has no columns"
      :repeated_column(name, column) => "it repeats column {column} of {name}"
      :missing_column(name, column) => "{name} has no column {column}, counting from 0"
      :unequal_sides => "its sides differ in length"
      :not_a_key => "it doesn't lead to one whole declared key"
      :cycle(names) => "it's part of a cycle through {names.join(", ")}"
    }

    "can't declare {@culprit}: {reason}"
  }
}

// The declarations may be in any order.
pub fn Schema.new(take declarations: List<Declaration>) -> Schema fails BadDeclaration {
  claim if succeeds { result.declarations == old declarations }

  var widths = Map<Text, Size>()
  for culprit in declarations {
    :relation(name, width) = culprit else continue
    if widths.has(name) { fail BadDeclaration { culprit, flaw: :declared_twice } }
    widths[name] = width
  }

  for culprit in declarations {
    if flaw_in(culprit, declarations, widths) is some(flaw) {
      fail BadDeclaration { culprit, flaw }
    }
  }

  check_for_cycles(declarations, widths.keys())
  Schema { declarations, widths }
}

fn flaw_in(declaration: Declaration, all: [Declaration], widths: Map<Text, Size>) -> Flaw? {
  match declaration {
    :relation(_, _) => none
    :key(name, columns) => flaw_in_columns(name, columns, widths)
    :reference(name, columns, target, key) => {
      if flaw_in_columns(name, columns, widths) is some(flaw) { return flaw }
      if flaw_in_columns(target, key, widths) is some(flaw) { return flaw }
      if columns.size != key.size { return :unequal_sides }

      is_key =
        all.any(each => each is :key(of, whole) and of == target and whole.sorted() == key.sorted())
      if is_key { none } else { :not_a_key }
    }
  }
}

fn flaw_in_columns(relation: Str, columns: [Size], widths: Map<Text, Size>) -> Flaw? {
  width = widths.get(relation) else return :undeclared_relation(relation)
  if columns.is_empty() { return :no_columns }

  for i, column in columns {
    if column >= width { return :missing_column(relation, column) }
    if columns[..i].has(column) { return :repeated_column(relation, column) }
  }

  none
}

// Following a cycle of references could go on for ever, and containment couldn't be decided.
fn check_for_cycles(declarations: [Declaration], relations: [Text]) fails BadDeclaration {
  links = declarations.filter_map(each => match each {
    :reference(name, _, target, _) => (name, target)
    else => none
  })

  :cycle(names) = graph.dependency_order(relations, links) else return
  culprit = declarations.last_where(each => {
    each is :reference(name, _, target, _)
      and names.find(name) is some(at)
      and names[(at + 1) % names.size] == target
  }) else panic("a cycle has no reference")

  fail BadDeclaration { culprit, flaw: :cycle(names) }
}
