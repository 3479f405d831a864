import rewriter { BadDeclaration, Declaration, Flaw, Schema }
import ./helpers { shop, stores }

test "a key or a reference with a flaw is refused, and named" {
  refused: List<(Declaration, Flaw)> = [
    (:relation("orders", 3), :declared_twice),
    (:relation("orders", 4), :declared_twice),
    (:key("customers", [3]), :missing_column("customers", 3)),
    (:key("customers", []), :no_columns),
    (:key("customers", [1, 2, 1]), :repeated_column("customers", 1)),
    (:key("staff", [0]), :undeclared_relation("staff")),
    (:reference("orders", [2], "customers", [2]), :not_a_key),
    (:reference("orders", [1, 2], "customers", [0, 1]), :not_a_key),
    (:reference("orders", [], "customers", []), :no_columns),
    (:reference("orders", [1], "customers", []), :no_columns),
    (:reference("orders", [1, 1], "customers", [0, 1]), :repeated_column("orders", 1)),
    (:reference("orders", [1, 2], "customers", [0, 0]), :repeated_column("customers", 0)),
    (:reference("orders", [3], "customers", [0]), :missing_column("orders", 3)),
    (:reference("orders", [1], "customers", [3]), :missing_column("customers", 3)),
    (:reference("orders", [1, 2], "customers", [0]), :unequal_sides),
    (:reference("staff", [1], "customers", [0]), :undeclared_relation("staff")),
    (:reference("orders", [1], "staff", [0]), :undeclared_relation("staff")),
  ]

  (declaration, expected) = refused[each(0..refused.size)]
  expect refusal(() => shop(adding: [declaration]))
    == BadDeclaration { culprit: declaration, flaw: expected }
}

fn refusal(declare: fn() -> Schema fails BadDeclaration) -> BadDeclaration? {
  _ = declare() catch error { return error }
  none
}

test "a reference needs all of a key, but in any order" {
  expect "{try refusal(() => stores(adding: [:reference("sales", [2], "stock", [0])]))}"
    == "can't declare the reference from sales[2] to stock[0]: it doesn't lead to one whole declared key"
  expect refusal(() => stores(adding: [:reference("sales", [1, 2], "stock", [1, 0])])) is none
}

test "references may not form a cycle, even of one" {
  boss: Declaration = :reference("staff", [1], "staff", [0])
  expect refusal(() => Schema.new([:relation("staff", 2), :key("staff", [0]), boss]))
    == BadDeclaration { culprit: boss, flaw: :cycle(["staff"]) }

  back: Declaration = :reference("customers", [1], "lines", [0])
  error = try refusal(() => shop(adding: [back, :reference("lines", [2], "customers", [0])]))
  expect error.flaw is :cycle(names) and names.has("customers") and names.has("lines")
  expect try refusal(() => shop(adding: [back])).map(each => each.culprit) == back
}

test "declarations may come in any order, repeat a key or a reference, or be none at all" {
  declarations = shop().declarations
  expect Schema.new(declarations.reversed()).declarations == declarations.reversed()
  expect refusal(() => shop(adding: declarations[3..])) is none
  expect Schema.new([]).declarations.is_empty()
}

test "two routes to one relation aren't a cycle" {
  expect refusal(() => shop(adding: [:reference("lines", [2], "customers", [0])])) is none
}
