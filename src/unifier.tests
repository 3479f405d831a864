test "equalities chain, and can't join two constants" {
  var unifier = Unifier {}
  expect unifier.unify(:variable("x"), :variable("y"))
    and unifier.unify(:variable("y"), :variable("x"))
  expect unifier.resolve(:variable("y")) == :variable("x")
  expect unifier.unify(:variable("x"), :constant(:number(1)))
  expect unifier.resolve(:variable("y")) == :constant(:number(1))
  expect not unifier.unify(:constant(:number(2)), :variable("y"))
}
