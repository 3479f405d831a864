fn shows(pairs: [(Text, Term)], inner: Str, outer: Str) -> Bool {
  shows_containment(Map.of_pairs(copy pairs), Query.parse(inner), Query.parse(outer))
}

const to_loop: List<(Text, Term)> = [("a", :variable("x")), ("b", :variable("x"))]

test "a mapping may send two variables to one, or a variable to a constant" {
  expect shows(to_loop, "q(x) :- e(x, x)", "q(a) :- e(a, b)")
  expect shows([("a", :constant(:number(1)))], "q(1) :- r(1), s(2)", "q(a) :- r(a)")
}

test "a mapping is refused if the head or any pattern has no match" {
  expect not shows(to_loop, "q(y) :- e(x, x), r(y)", "q(a) :- e(a, b)")
  expect not shows(to_loop, "q(x, x) :- e(x, x)", "q(a) :- e(a, b)")
  expect not shows(to_loop, "q(x) :- e(x, y)", "q(a) :- e(a, b)")
  expect not shows(to_loop, "q(x) :- f(x, x)", "q(a) :- e(a, b)")
  expect not shows(to_loop, "q(x) :- e(x, x)", "q(a) :- e(a, b), r(b)")
}

test "a constant maps only to itself, and a variable that's left out maps to nothing" {
  expect shows([], "q() :- r(1)", "q() :- r(1)")
  expect not shows([], "q() :- r('1')", "q() :- r(1)")
  expect not shows([], "q() :- r(x)", "q() :- r(1)")
  expect not shows([], "q() :- r(x)", "q() :- r(x)")
}
