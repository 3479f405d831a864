// Combines options so that each of a query's patterns is covered just once, cheapest first.
//
// This is an A* search. There can be millions of covers, and it reaches the cheapest few without
// visiting the rest. The caller drives it, and drops a cover by not extending it.

import bitset { BitSet }

// Shares of a cost are counted in fractions this small, and rounded down.
const share_scale = 1 << 16

// Choosing an option costs nothing if one of its `sharers` has been paid for, since one scan of a
// view serves both. Sharing goes both ways.
internal data Option { patterns: List<Size>, cost: Size, sharers: List<Size> = [] }

internal data Cover {
  // Positions in the list of options: all that were chosen, and those of them that were paid for.
  chosen: List<Size> = [],
  paid: List<Size> = [],
  covered: BitSet = BitSet.new(),
  // The least that this cover can cost once it's complete.
  bound: i128 = 0,
}

// The heap is ordered by the cover's bound, then by what's left to cover, and then by age. Without
// the second, a search among views of equal cost would visit every cover before finishing one.
type Entry { rank: (i128, Int, Size), cover: Cover }

fn comes_first(a: Entry, b: Entry) -> Bool { a.rank < b.rank }

internal type Covers {
  options: List<Option>,
  // What each option costs for each pattern, if its scan serves as many patterns as it could.
  shares: List<i128>,
  // For each pattern, the options that cover it, with the lowest share first.
  options_for: List<List<Size>>,
  frontier: Heap<Entry> = Heap(),
  entry_count: Size = 0,
}

internal fn Covers.new(pattern_count: Size, take options: List<Option>) -> Covers {
  shares = options.map(option => {
    var reach = BitSet.of(option.patterns)
    for sharer in option.sharers { reach.add_all(BitSet.of(options[sharer].patterns)) }
    i128(option.cost) * share_scale / reach.count()
  })

  var options_for = List.filled(pattern_count, List<Size>())
  for index, option in options {
    for pattern in option.patterns { options_for[pattern].push(index) }
  }

  for edit indexes in options_for { indexes.sort_by(index => shares[index]) }

  var covers = Covers { options, shares, options_for }
  covers.offer(Cover {})
  covers
}

// Returns the waiting cover with the lowest bound, which may not be complete yet.
internal fn Covers.next(edit self) -> Cover? { (try @frontier.pop(comes_first)).cover }

internal fn Covers.is_complete(self, cover: Cover) -> Bool {
  cover.covered.count() == @options_for.size
}

// Queues each way to cover one more pattern. It takes the pattern with the fewest options left.
internal fn Covers.extend(edit self, cover: Cover) {
  choices = @uncovered(cover).map(pattern => @options_for[pattern].filter(i => @fits(cover, i)))
  fewest = choices.min_by(indexes => indexes.size) else return
  for index in fewest {
    var larger = copy cover
    larger.chosen.push(index)
    if not @options[index].sharers.any(sharer => cover.paid.has(sharer)) { larger.paid.push(index) }
    for pattern in @options[index].patterns { larger.covered.add(pattern) }
    @offer(larger)
  }
}

internal fn Covers.uncovered(self, cover: Cover) -> List<Size> {
  cover.covered.complement(@options_for.size).list()
}

fn Covers.fits(self, cover: Cover, index: Size) -> Bool {
  not @options[index].patterns.any(pattern => cover.covered.has(pattern))
}

// Queues a cover, unless it can't be completed.
internal fn Covers.offer(edit self, take cover: Cover) {
  rest = @least_to_finish(cover) else return
  cover.bound = max(cover.bound, cover.paid.sum(index => i128(@options[index].cost)) + rest)
  @entry_count += 1
  @frontier.push(
    Entry { rank: (cover.bound, -cover.covered.count(), @entry_count), cover },
    comes_first,
  )
}

// Never more than the rest of the cover will cost. It's none if some pattern has no option left.
fn Covers.least_to_finish(self, cover: Cover) -> i128? {
  var free = BitSet.new()
  for index in cover.paid {
    for sharer in @options[index].sharers {
      if @fits(cover, sharer) { free.add_all(BitSet.of(@options[sharer].patterns)) }
    }
  }

  var total: i128 = 0
  for pattern in @uncovered(cover) {
    if free.has(pattern) { continue }
    total += @shares[try @options_for[pattern].first_where(index => @fits(cover, index))]
  }

  (total + share_scale - 1) / share_scale  // Costs are whole numbers, so this can round up.
}
