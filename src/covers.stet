// Combines options so that each of a query's patterns is covered just once, cheapest first.
//
// This is an A* search. There can be millions of covers, and it reaches the cheapest few without
// visiting the rest. The caller drives it, and drops a cover by not extending it.

part bounds

import bitset { BitSet }
import ./effort { Effort, allocation }

// An option can join a scan of a view for nothing, if all the others there are among its `sharers`.
// Any two that could end up in one scan have to list each other, and each list is in order.
internal data Option {
  patterns: List<Size>,
  cost: Size,
  sharers: List<Size> = [],
  // The places in its view that it takes up, each of which answers one pattern in a scan. An option
  // and its sharers all have some, or else their scan can answer any number of patterns.
  slots: List<Size> = [],
  // Options with the same number here ask for just the same rows, so one adds nothing to another.
  reading: Size? = none,
}

internal data Cover {
  // The options that each scan serves, by their positions. The first of them pays for it.
  scans: List<List<Size>> = [],
  covered: BitSet = BitSet.new(),
  // The least that this cover can cost once it's complete.
  bound: i128 = 0,
  // The caller may set this to put off a cover, and those that extend it, among others of its
  // bound.
  delay: i128 = 0,
}

// The heap is ordered by the cover's bound and delay, then by what's left to cover, and then by
// age. Without the third, a search among views of equal cost would visit every cover before
// finishing one.
type Entry { rank: (i128, i128, Int, Size), cover: Cover }

fn comes_first(a: Entry, b: Entry) -> Bool { a.rank < b.rank }

internal type Covers {
  options: List<Option>,
  // Every option costs a multiple of this. Bounds are rounded to it, and not to the caller's unit.
  unit: Int,
  // How many units each option costs for each pattern, if its scan serves as many as it could.
  shares: List<i128>,
  // Each cost in units, lowest first, and the options that have it.
  prices: List<(Int, List<Size>)>,
  // For each pattern, the options that cover it, with the lowest share first.
  options_for: List<List<Size>>,
  // Whether an option that could join a scan is also tried in a scan of its own.
  may_pay_again: Bool,
  frontier: Heap<Entry> = Heap(),
  entry_count: Size = 0,
  known: Map<RestKey, Known> = Map(),
}

internal fn Covers.new(
  pattern_count: Size,
  take options: List<Option>,
  edit effort: Effort,
  may_pay_again: Bool = false,
) -> Covers {
  var unit = 0
  for option in options { unit = unit.gcd(option.cost) }
  unit = max(unit, 1)

  shares = options.map(option => {
    effort.spend((option.sharers.size + 1) * allocation)
    var reach = BitSet.of(option.patterns), slots = BitSet.of(option.slots)
    for sharer in option.sharers {
      reach.add_all(BitSet.of(options[sharer].patterns))
      for slot in options[sharer].slots { slots.add(slot) }
    }

    most = if slots.is_empty() { reach.count() } else { min(reach.count(), slots.count()) }
    i128(option.cost / unit) * share_scale / most
  })

  var options_for = List.filled(pattern_count, List<Size>())
  for index, option in options {
    for pattern in option.patterns { options_for[pattern].push(index) }
  }

  for edit indexes in options_for { indexes.sort_by(index => shares[index]) }

  prices = List
    .filled_by(options.size, i => Size(i))
    .group_by(index => Int(options[index].cost / unit))
    .map((price, indexes) => (price, indexes))
    .sorted_by(((price, _)) => price)

  var covers = Covers { options, unit, shares, prices, options_for, may_pay_again }
  covers.offer(Cover {}, edit effort)
  covers
}

// Returns the waiting cover with the lowest bound, which may not be complete yet. It returns none
// once no bound is under the ceiling.
internal fn Covers.next(edit self, edit effort: Effort, ceiling: i128? = none) -> Cover? {
  loop {
    cover = (try @frontier.pop(comes_first)).cover
    if ceiling is some(too_dear) and cover.bound >= too_dear { return none }

    // A cover that's far dearer than it seemed may never be needed, so this only looks a little way
    // past its bound.
    spent = @spent(cover)
    horizon = cover.bound + (cover.bound / @unit / 16 + 1) * @unit
    bound = spent
      + (@least_to_finish(@rest_of(cover, edit effort), horizon - spent, edit effort) else continue)
    if bound <= cover.bound { return cover }

    @offer(Cover { ..cover, bound }, edit effort)
  }
}

internal fn Covers.is_complete(self, cover: Cover) -> Bool {
  cover.covered.count() == @options_for.size
}

// Queues each way to cover one more pattern. Where paying for a new scan is a choice, it comes
// last.
internal fn Covers.extend(edit self, cover: Cover, edit effort: Effort) {
  var with_new_scan = List<Cover>()
  choices = @fewest_options(@uncovered(cover.covered), cover.covered, edit effort)
  given = @already_read(choices, cover)
  for index in choices {
    var larger = copy cover, has_joined = false
    for pattern in @options[index].patterns { larger.covered.add(pattern) }

    // Any other way to answer those patterns could only lose rows or cost more.
    if given.get(@options[index].patterns) is some((best, position)) {
      larger.scans[position].push(index)
      if index == best { @offer(larger, edit effort) }
      continue
    }

    for position, scan in cover.scans {
      if not @can_join(index, scan) { continue }

      var joined = copy larger
      joined.scans[position].push(index)
      @offer(joined, edit effort)
      has_joined = true
    }

    larger.scans.push([index])
    if @may_pay_again {
      with_new_scan.push(larger)
    } else if not has_joined {
      @offer(larger, edit effort)
    }
  }

  for larger in take with_new_scan { @offer(larger, edit effort) }
}

// For each list of patterns that one of these options answers from rows that the cover already
// reads, that option and the position of the scan.
fn Covers.already_read(self, choices: [Size], cover: Cover) -> Map<List<Size>, (Size, Size)> {
  var given = Map<List<Size>, (Size, Size)>()
  for index in choices {
    reading = @options[index].reading else continue
    position = cover.scans.find_where(scan => {
      scan.any(other => @options[other].reading == reading) and @can_join(index, scan)
    }) else continue

    given[@options[index].patterns] = (index, position)
  }

  given
}

fn Covers.can_join(self, index: Size, scan: [Size]) -> Bool {
  sharers = @options[index].sharers
  scan.all(other => sharers.get(sharers.partition_point(each => each < other)) == other)
}

// The options that are left for whichever of these patterns has the fewest.
fn Covers.fewest_options(
  self,
  patterns: [Size],
  covered: BitSet,
  edit effort: Effort,
) -> List<Size> {
  effort.spend(patterns.sum(pattern => @options_for[pattern].size + allocation))
  choices = patterns.map(pattern => @options_for[pattern].filter(index => @fits(covered, index)))
  choices.min_by(indexes => indexes.size) else []
}

fn Covers.uncovered(self, covered: BitSet) -> List<Size> {
  covered.complement(@options_for.size).list()
}

fn Covers.fits(self, covered: BitSet, index: Size) -> Bool {
  not @options[index].patterns.any(pattern => covered.has(pattern))
}

fn Covers.spent(self, cover: Cover) -> i128 {
  cover.scans.sum(scan => i128(@options[scan[0]].cost))
}

// Queues a cover, unless some pattern has no option left.
internal fn Covers.offer(edit self, take cover: Cover, edit effort: Effort) {
  effort.spend((cover.scans.size + 8) * allocation)
  rest = @estimate(@rest_of(cover, edit effort), edit effort) else return
  cover.bound = max(cover.bound, @spent(cover) + rest)
  @entry_count += 1
  @frontier.push(
    Entry { rank: (cover.bound, cover.delay, -cover.covered.count(), @entry_count), cover },
    comes_first,
  )
}
