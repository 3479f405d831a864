// The ways to answer parts of a query, and the covers that are made of them.
//
// A cover answers each of the query's patterns just once. Several of its options may share one scan
// of a view, which is then paid for once.

part bounds

import bitset { BitSet }
import ./effort { Effort, allocation }

// An option can join a scan of a view for nothing, if all the others there are among its `sharers`.
// Any two that could end up in one scan have to list each other, and each list is in order. One
// that lists itself can be paid for before it's used.
internal data Option {
  patterns: List<Size>,
  cost: Size,
  sharers: List<Size> = [],
  // The places in its view that it takes up, each of which answers one pattern in a scan. An option
  // and its sharers all have some, or else their scan can answer any number of patterns.
  slots: List<Size> = [],
  // Options with the same number here ask for just the same rows, so one adds nothing to another.
  reading: Size? = none,
}

internal data Cover {
  // The options that each scan serves, by their positions. The first of them pays for it.
  scans: List<List<Size>> = [],
  covered: BitSet = BitSet.new(),
  // The options that would fit, but that are left to other covers.
  ruled_out: BitSet = BitSet.new(),
  // The least that this cover can cost once it's complete.
  bound: i128 = 0,
  // Among covers of one bound, those that are back for a second visit come last, and otherwise the
  // lowest tie-break comes first. The caller sets both, and covers that extend this one keep them.
  is_revisit: Bool = false,
  tie_break: i128 = 0,
}

internal type Options {
  internal readonly all: List<Option>,
  // For each pattern, the options that cover it, with the lowest share first.
  internal readonly by_pattern: List<List<Size>>,
  // Every option costs a multiple of this. Bounds are rounded to it, and not to the caller's unit.
  internal readonly unit: Int,
  // How many units each option costs for each pattern, if its scan serves as many as it could.
  internal readonly shares: List<i128>,
  // Each cost in units, lowest first, and the options that have it.
  prices: List<(Int, List<Size>)>,
}

internal fn Options.new(
  pattern_count: Size,
  take all: List<Option>,
  edit effort: Effort,
) -> Options {
  var unit = 0
  for option in all { unit = unit.gcd(option.cost) }
  unit = max(unit, 1)

  shares = all.map(option => {
    effort.spend((option.sharers.size + 1) * allocation)
    var reach = BitSet.of(option.patterns), slots = BitSet.of(option.slots)
    for sharer in option.sharers {
      reach.add_all(BitSet.of(all[sharer].patterns))
      for slot in all[sharer].slots { slots.add(slot) }
    }

    most = if slots.is_empty() { reach.count() } else { min(reach.count(), slots.count()) }
    i128(option.cost / unit) * share_scale / most
  })

  var by_pattern = List.filled(pattern_count, List<Size>())
  for index, option in all {
    for pattern in option.patterns { by_pattern[pattern].push(index) }
  }

  for edit indexes in by_pattern { indexes.sort_by(index => shares[index]) }

  prices = List
    .filled_by(all.size, i => Size(i))
    .group_by(index => Int(all[index].cost / unit))
    .map((price, indexes) => (price, indexes))
    .sorted_by(((price, _)) => price)

  Options { all, by_pattern, unit, shares, prices }
}

internal fn Options.pattern_count(self) -> Size { @by_pattern.size }

// The option with the lowest share.
internal fn Options.best_buy(self) -> Size? { @shares.find_min_by(share => share) }

internal fn Options.is_complete(self, cover: Cover) -> Bool {
  cover.covered.count() == @pattern_count()
}

internal fn Options.spent(self, cover: Cover) -> i128 {
  cover.scans.sum(scan => i128(@all[scan[0]].cost))
}

internal fn Options.can_join(self, index: Size, scan: [Size]) -> Bool {
  sharers = @all[index].sharers
  scan.all(other => sharers.get(sharers.partition_point(each => each < other)) == other)
}

// The options that are left for whichever uncovered pattern has the fewest.
internal fn Options.fewest_left(self, rest: Rest, edit effort: Effort) -> List<Size> {
  @fewest_among(@uncovered(rest.covered), rest, edit effort)
}

fn Options.fewest_among(self, patterns: [Size], rest: Rest, edit effort: Effort) -> List<Size> {
  effort.spend(patterns.sum(pattern => @by_pattern[pattern].size + allocation))
  choices = patterns.map(pattern => @by_pattern[pattern].filter(index => @fits(rest, index)))
  choices.min_by(indexes => indexes.size) else []
}

fn Options.uncovered(self, covered: BitSet) -> List<Size> {
  covered.complement(@pattern_count()).list()
}

internal fn Options.fits(self, rest: Rest, index: Size) -> Bool {
  not @overlaps(rest.covered, index) and not rest.ruled_out.has(index)
}

internal fn Options.overlaps(self, covered: BitSet, index: Size) -> Bool {
  @all[index].patterns.any(pattern => covered.has(pattern))
}

// Options that no longer fit needn't be ruled out, and forgetting them makes more covers alike.
internal fn Options.mark_covered(self, index: Size, edit covered: BitSet, edit ruled_out: BitSet) {
  for pattern in @all[index].patterns { covered.add(pattern) }
  for other in ruled_out.list() {
    if @overlaps(covered, other) { ruled_out.remove(other) }
  }
}
