import bitset { BitSet }
import random

fn Cover.chosen(self) -> List<Size> { @scans.flat_map(scan => scan) }

// Returns the first few complete covers, and how many covers were visited on the way.
fn search(
  pattern_count: Size,
  options: [Option],
  limit: Size = 1_000_000,
  sharing: Sharing = :always,
) -> (List<Cover>, Int) {
  var effort = Effort.of_units(none)
  var covers = Covers.new(pattern_count, copy options, edit effort, sharing)
  var complete = List<Cover>()
  var visited = 0
  while complete.size < limit and covers.next(edit effort) is some(cover) {
    visited += 1
    if covers.is_complete(cover) { complete.push(cover) } else { covers.extend(cover, edit effort) }
  }

  (complete, visited)
}

test "options that share a scan are paid for once" {
  (found, _) = search(2, [
    Option { patterns: [0], cost: 4 },
    Option { patterns: [0], cost: 5, sharers: [2] },
    Option { patterns: [1], cost: 5, sharers: [1] },
    Option { patterns: [0, 1], cost: 7 },
  ])

  expect found.map(cover => "{cover.chosen().sorted()} {cover.bound}")
    == ["[1, 2] 5", "[3] 7", "[0, 2] 9"]
}

test "options that overlap don't make a cover" {
  options = [Option { patterns: [0, 1], cost: 1 }, Option { patterns: [1, 2], cost: 1 }]
  expect search(3, options).0.is_empty()
}

test "only covers under the ceiling are returned" {
  var effort = Effort.of_units(none)
  var covers = Covers.new(
    1,
    [Option { patterns: [0], cost: 4 }, Option { patterns: [0], cost: 5 }],
    edit effort,
  )
  covers.extend(try covers.next(edit effort, ceiling: 5), edit effort)
  expect covers.next(edit effort, ceiling: 5)?.bound == 4
  expect covers.next(edit effort, ceiling: 5) is none
}

test "the cheapest of 5^20 covers is found directly, whether or not the costs tie" {
  step = each(0, 1)
  options = List.filled_by(100, i => Option { patterns: [i / 5], cost: 10 + step * (4 - i % 5) })
  (found, visited) = search(20, options, limit: 1)
  expect found[0].bound == 200 and visited == 21
}

test "it finds what trying every set of options does, in order of cost" (seed: Int) {
  var rng = random.new(seed)
  scan_costs: List<Size> = List.filled_by(5, _ => rng.below(6))
  scans: List<Size> = List.filled_by(9, _ => rng.below(5))
  options = List.filled_by(9, i => {
    count = 1 + rng.below(2)
    Option {
      patterns: rng.sample<Size>([0, 1, 2, 3], count),
      cost: scan_costs[scans[i]],
      sharers: List.filled_by(9, j => Size(j)).filter(j => j != i and scans[j] == scans[i]),
    }
  })

  var expected = List<(i128, List<Size>)>()
  for bits in 0..(1 << 9) {
    chosen = BitSet.of_words([u64(bits)]).list()
    if chosen.flat_map(i => options[i].patterns).sorted() != [0, 1, 2, 3] { continue }
    expected.push((Set.of(chosen.map(i => scans[i])).keys().sum(scan => scan_costs[scan]), chosen))
  }

  (found, _) = search(4, options)
  expect found.map(cover => cover.bound).is_sorted()
  expect found.map(cover => (cover.bound, cover.chosen().sorted())).sorted() == expected.sorted()
}

// Each option has a scan to itself, or else each answers one pattern. With a mix of the two, a
// bound may be too low.
fn random_options(edit rng: random.Rng) -> List<Option> {
  is_shared = rng.chance(0.5)
  scan_costs: List<Size> = List.filled_by(14, _ => rng.below(100))
  scans: List<Size> = List.filled_by(14, i => if is_shared { rng.below(6) } else { i })
  List.filled_by(14, i => {
    count = if is_shared { 1 } else { 1 + rng.below(3) }
    Option {
      patterns: rng.sample<Size>([0, 1, 2, 3, 4], count),
      cost: scan_costs[scans[i]],
      sharers: List.filled_by(14, j => Size(j)).filter(j => j != i and scans[j] == scans[i]),
    }
  })
}

test "no cover is visited unless it can be completed for what its bound says" (seed: Int) {
  var rng = random.new(seed)
  var effort = Effort.of_units(none)
  var covers = Covers.new(5, random_options(edit rng), edit effort), visited = List<Cover>()
  while covers.next(edit effort) is some(cover) {
    covers.extend(cover, edit effort)
    visited.push(cover)
  }

  complete = visited.filter(cover => covers.is_complete(cover))
  expect visited.all(cover => complete.any(whole => {
    whole.bound == cover.bound and cover.chosen().all(index => whole.chosen().has(index))
  }))
}

// Every way to put one option for each of the patterns from `first` on into these scans or new
// ones.
fn every_cover(
  options: [Option],
  first: Size,
  take scans: List<List<Size>>,
) -> List<List<List<Size>>> {
  if first == 4 { return [scans.map(scan => scan.sorted()).sorted()] }

  var covers = List<List<List<Size>>>()
  for index, option in options {
    if option.patterns != [first] { continue }
    covers.append(every_cover(options, first + 1, scans + [[index]]))
    for position, scan in scans {
      if not scan.all(other => option.sharers.has(other)) { continue }

      var joined = copy scans
      joined[position].push(index)
      covers.append(every_cover(options, first + 1, joined))
    }
  }

  covers
}

// Each option puts one pattern in one of a view's two slots, so no scan can answer more than two.
fn slot_options(costs: [Size], picks: [(Size, Size, Size)]) -> List<Option> {
  picks.map(((pattern, view, slot)) => Option {
    patterns: [pattern],
    cost: costs[view],
    slots: [slot],
    sharers: List
      .filled_by(picks.size, i => Size(i))
      .filter(i => picks[i].0 != pattern and picks[i].1 == view and picks[i].2 != slot),
  })
}

test "if it may pay again, it finds each way to group the options, in order of cost" (seed: Int) {
  var rng = random.new(seed)
  costs: List<Size> = List.filled_by(2, _ => rng.below(6))
  options = slot_options(
    costs,
    List.filled_by(10, i => (Size(i % 4), Size(rng.below(2)), Size(rng.below(2)))),
  )
  expected = every_cover(options, 0, [])
    .map(scans => (scans.sum(scan => i128(options[scan[0]].cost)), scans))

  (found, _) = search(4, options, sharing: :optional)
  expect found.map(cover => cover.bound).is_sorted()
  expect found.map(cover => (cover.bound, cover.scans.map(scan => scan.sorted()).sorted())).sorted()
    == expected.sorted()
}

test "a scan isn't supposed to answer more patterns than it has room for" {
  options = slot_options([10], List.filled_by(42, i => (Size(i / 2), Size(0), Size(i % 2))))
  (found, visited) = search(21, options, limit: 1, sharing: :optional)
  expect found[0].bound == 110 and visited == 22
}
