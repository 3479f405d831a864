import random
import rewriter { ColumnMismatch, Query }
import ./model

fn is_within(inner: Str, outer: Str) -> Bool {
  rewriter.contained_in(Query.parse(inner), Query.parse(outer)) is not none
}

test "the evidence maps the outer query's variables to the inner one's terms" {
  inner = Query.parse("q(id) :- orders(id, 'Oslo'), paid(id)")
  outer = Query.parse("q(order) :- orders(order, city)")
  mapping = try rewriter.contained_in(inner, outer)
  expect mapping.size == 2
  expect mapping["order"] == :variable("id") and mapping["city"] == :constant(:text("Oslo"))
  expect rewriter.contained_in(outer, inner) is none
}

test "columns are compared by position, and names don't matter" {
  expect is_within("a(x, y) :- e(x, y)", "b(y, x) :- e(y, x)")
  expect not is_within("q(x, y) :- e(x, y)", "q(y, x) :- e(x, y)")
  expect not is_within("q(x, y) :- e(x, y)", "q(x) :- e(x, y)")
  expect is_within("q(x, x) :- e(x, x)", "q(x, y) :- e(x, y)")
  expect not is_within("q(x, y) :- e(x, y), e(x, x)", "q(x, x) :- e(x, x)")
}

test "a relation may have no columns" {
  expect is_within("q() :- open(), r(x)", "q() :- open()")
  expect not is_within("q() :- r(x)", "q() :- open(), r(x)")
}

test "two queries have to agree on a relation's columns" {
  expect is_within("q(x) :- r(x)", "q(x) :- r(x, y)") fails ColumnMismatch {
    relation: "r",
    first: 1,
    second: 2,
  }
}

fn cycle(name: Str, size: Size) -> Text {
  List.filled_by(size, i => "e({name}{i}, {name}{(i + 1) % size})").join(", ")
}

test "a cycle wraps around another just if its length is a multiple" {
  small = each(1..=6)
  large = each(1..=12)
  expect is_within("q() :- {cycle("a", small)}", "q() :- {cycle("b", large)}")
    == (large % small == 0)
}

test "the search backs out of a choice that only fails later" {
  expect is_within("q() :- {cycle("a", 2)}, {cycle("b", 3)}", "q() :- {cycle("c", 9)}")
}

test "a path that's one step too long is refused without trying each of 2^40 routes" {
  layers = List.filled_by(
    40,
    i => "e(a{i}, a{i + 1}), e(a{i}, b{i + 1}), e(b{i}, a{i + 1}), e(b{i}, b{i + 1})",
  )
  path = List.filled_by(41, i => "e(x{i}, x{i + 1})")
  expect is_within("q() :- {layers.join(", ")}", "q() :- {path[..40].join(", ")}")
  expect not is_within("q() :- {layers.join(", ")}", "q() :- {path.join(", ")}")
}

test "a dead end doesn't retry 2^40 choices that have nothing to do with it" {
  loose = List.filled_by(40, i => "r(x{i})").join(", ")
  expect not is_within("q() :- r(1), r(2), {cycle("a", 4)}", "q() :- {loose}, {cycle("b", 3)}")
}

test "it agrees with running the outer query on the inner one's own data" (seed: Int) {
  var rng = random.new(seed)
  for _ in 0..40 {
    width = rng.below(3)
    inner = model.random_query(edit rng, width, 12)
    outer = model.random_query(edit rng, width, 5)
    expect (rewriter.contained_in(inner, outer) is not none) == model.is_within(inner, outer)
  }
}

test "a text is neither the number nor the variable that it spells" {
  expect not is_within("q() :- r('1')", "q() :- r(1)")
  expect not is_within("q() :- r(x)", "q() :- r('x')")
  expect not is_within("q() :- e(x, 'x')", "q() :- e(y, y)")
  expect is_within("q() :- r('x')", "q() :- r(x)")
}

fn both_ways(edges: [(Int, Int)]) -> Text {
  edges.map(((from, to)) => "e(x{from}, x{to}), e(x{to}, x{from})").join(", ")
}

// Whether the first nodes' colors can be extended to all of them, with no edge between two alike.
fn can_color(edges: [(Int, Int)], node_count: Size, colors: [Int]) -> Bool {
  if edges.any(((from, to)) => max(from, to) < colors.size and colors[from] == colors[to]) {
    return false
  }

  colors.size == node_count
    or [0, 1, 2].any(color => can_color(edges, node_count, colors + [color]))
}

// The small random queries are all decided by striking out. These need choices undone, at any
// depth.
test "a graph maps into a triangle just if three colors are enough for it" (seed: Int) {
  var rng = random.new(seed)
  triangle = "q() :- {both_ways([(0, 1), (1, 2), (2, 0)])}"
  for _ in 0..10 {
    edges = List.filled_by(24, _ => {
      ends = rng.sample(List.filled_by(12, i => i), 2)
      (ends[0], ends[1])
    })

    expect is_within(triangle, "q() :- {both_ways(edges)}") == can_color(edges, 12, [])
  }
}
