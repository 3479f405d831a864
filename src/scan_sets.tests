import random

// Whether these parts can cover the patterns that are left, each just once.
fn can_cover(left: [Size], parts: [List<Size>]) -> Bool {
  first = left.first() else return true
  parts.any(part => {
    part.has(first)
      and part.all(pattern => left.has(pattern))
      and can_cover(left.filter(pattern => not part.has(pattern)), parts)
  })
}

test "each set that has no scan to spare comes once, whichever scans are lures" (seed: Int) {
  var rng = random.new(seed)
  patterns: List<Size> = [0, 1, 2, 3, 4]
  candidates = List.filled_by(7, _ => {
    cost = rng.below(4) * (1 + rng.below(3))
    parts = List.filled_by(1 + rng.below(4), _ => {
      count = 1 + rng.below(2)
      rng.sample(patterns, count)
    })

    Candidate { cost, parts }
  })

  var expected = List<(i128, List<Size>)>()
  for bits in 0..(1 << 7) {
    set = BitSet.of_words([u64(bits)]).list()
    if expected.any(((_, other)) => other.all(scan => set.has(scan))) { continue }
    if can_cover(patterns, set.flat_map(scan => candidates[scan].parts)) {
      expected.push((set.sum(scan => i128(candidates[scan].cost)), set))
    }
  }

  var effort = Effort.of_units(none), found = List<(i128, List<Size>)>()
  var sets = ScanSets.new(5, candidates, edit effort)

  // A search this small seldom finds a lure without a head start.
  for scan in 0..candidates.size { sets.drops[scan] = rng.below(8) }
  while sets.next(edit effort) is some(set) {
    has_spare = expected.any(((_, other)) => {
      other.size < set.scans.size and other.all(scan => set.scans.has(scan))
    })

    if has_spare {
      sets.drop(set, edit effort)
    } else if set.is_complete {
      found.push((set.cover.bound, set.scans))
    } else {
      sets.extend(set, edit effort)
    }
  }

  expect found.map(each => each.0).is_sorted() and found.sorted() == expected.sorted()
}
