// Writes large queries as text, for the scripts and the tests. Each can be a view's definition too.

import random { Rng }
import rewriter { Query, Schema, View }

pub fn below(count: Size) -> List<Int> { List.filled_by(count, i => Int(i)) }

pub fn joined(numbers: [Int], part: fn(Int) -> Text) -> Text {
  numbers.map(i => part(i)).join(", ")
}

pub fn view(text: Str, cost: Size = 1) -> View { View { definition: Query.parse(text), cost } }

// q(s, p0, v0, …) :- attr(s, p0, v0), …
pub fn star(name: Str, size: Size) -> Text {
  all = below(size)
  "{name}(s, {joined(all, i => "p{i}, v{i}")}) :- {joined(all, i => "attr(s, p{i}, v{i})")}"
}

// q(x, y0, …) :- r0(x, y0), …
pub fn arms(name: Str, size: Size, shows_center: Bool = true) -> Text {
  all = below(size)
  center = if shows_center { "x, " } else { "" }
  "{name}({center}{joined(all, i => "y{i}")}) :- {joined(all, i => "r{i}(x, y{i})")}"
}

// q(x0, x9) :- e(x0, x1), e(x1, x2), …
pub fn path(name: Str, size: Size) -> Text {
  "{name}(x0, x{size}) :- {joined(below(size), i => "e(x{i}, x{i + 1})")}"
}

// q(x0, x9) :- r0(x0, x1), r1(x1, x2), …
pub fn chain(name: Str, size: Size) -> Text { chain_part(name, below(size), [0, size]) }

// These steps of a chain, with these variables in the head.
pub fn chain_part(name: Str, steps: [Int], shown: [Int]) -> Text {
  "{name}({joined(shown, i => "x{i}")}) :- {joined(steps, i => "r{i}(x{i}, x{i + 1})")}"
}

// Runs of up to four steps from a chain of 203, which hide some columns and may have a filter.
pub fn random_runs(edit rng: Rng, count: Size, filter_chance: F64) -> List<View> {
  below(count).map(index => {
    first = rng.below(200)
    size = 1 + rng.below(4)
    shown = below(size + 1).filter(i => i == 0 or i == size or rng.chance(0.5))
    run = chain_part("v{index}", below(size).map(i => first + i), shown.map(i => first + i))
    filter = if rng.chance(filter_chance) { ", f{rng.below(20)}(x{first})" } else { "" }
    view(run + filter, 1 + rng.below(1000))
  })
}

// q(id, a0, …) :- people(id, a0, …), which shows the id and these of its other columns.
pub fn wide_row(name: Str, width: Size, shown: [Int]) -> Text {
  "{name}(id, {joined(shown, i => "a{i}")}) :- people(id, {joined(below(width), i => "a{i}")})"
}

// Declares that the id is the key of a wide row.
pub fn keyed_row(width: Size) -> Schema {
  Schema.new([:relation("people", width + 1), :key("people", [0])])
}

// A view of each part at 10, and of each two neighbors at 15.
pub fn ones_and_twos(count: Size, definition: fn(Str, [Int]) -> Text) -> List<View> {
  below(count).map(i => view(definition("one{i}", [i]), 10))
    + below(count - 1).map(i => view(definition("two{i}", [i, i + 1]), 15))
}

// q(id, k0, …, a0, …) :- facts(id, k0, …), d0(k0, a0), …, which joins just these dimensions.
pub fn sales(name: Str, dimension_count: Size, dimensions: [Int], shows_keys: Bool = true) -> Text {
  keys = joined(below(dimension_count), i => "k{i}")
  shown = if shows_keys { "id, {keys}" } else { "id" }
  joins = joined(dimensions, i => "d{i}(k{i}, a{i})")
  "{name}({shown}, {joined(dimensions, i => "a{i}")}) :- facts(id, {keys}), {joins}"
}
