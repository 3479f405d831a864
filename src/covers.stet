// Combines options so that each of a query's patterns is covered just once, cheapest first.
//
// This is an A* search. There can be millions of covers, and it reaches the cheapest few without
// visiting the rest. The caller drives it, and either extends each cover or drops it.
//
// One cheap, wide scan makes every cover seem cheap to finish, though the caller drops each one
// that then reads it. Such a scan is a *lure*, and the search settles whether it's read before
// going on.

part bounds

import bitset { BitSet }
import ./effort { Effort, allocation }

// An option can join a scan of a view for nothing, if all the others there are among its `sharers`.
// Any two that could end up in one scan have to list each other, and each list is in order.
internal data Option {
  patterns: List<Size>,
  cost: Size,
  sharers: List<Size> = [],
  // The places in its view that it takes up, each of which answers one pattern in a scan. An option
  // and its sharers all have some, or else their scan can answer any number of patterns.
  slots: List<Size> = [],
  // Options with the same number here ask for just the same rows, so one adds nothing to another.
  reading: Size? = none,
}

internal data Cover {
  // The options that each scan serves, by their positions. The first of them pays for it.
  scans: List<List<Size>> = [],
  covered: BitSet = BitSet.new(),
  // The options that would fit, but that are left to other covers.
  ruled_out: BitSet = BitSet.new(),
  // The least that this cover can cost once it's complete.
  bound: i128 = 0,
  // The caller may set this to put off a cover, and those that extend it, among others of its
  // bound.
  delay: i128 = 0,
}

// The heap is ordered by the cover's bound and delay, then by what's left to cover, and then by
// age. Without the third, a search among views of equal cost would visit every cover before
// finishing one.
type Entry { rank: (i128, i128, Int, Size), cover: Cover }

fn comes_first(a: Entry, b: Entry) -> Bool { a.rank < b.rank }

// What the caller wants of the options that could share a scan.
internal type Sharing =
  // They always do.
  | always
  // Each is also tried in a scan of its own.
  | optional
  // Each belongs to one scan, and has all of that scan's options as its sharers, itself too. Only
  // the set of scans matters, so each set comes once, and one with a scan to spare may not come at
  // all.
  | fixed

internal type Covers {
  options: List<Option>,
  // Every option costs a multiple of this. Bounds are rounded to it, and not to the caller's unit.
  unit: Int,
  // How many units each option costs for each pattern, if its scan serves as many as it could.
  shares: List<i128>,
  // Each cost in units, lowest first, and the options that have it.
  prices: List<(Int, List<Size>)>,
  // For each pattern, the options that cover it, with the lowest share first.
  options_for: List<List<Size>>,
  sharing: Sharing,
  frontier: Heap<Entry> = Heap(),
  entry_count: Size = 0,
  known: Map<RestKey, Known> = Map(),
  // The rest are for fixed scans, which are known by their first options.
  lures: List<Size> = [],
  // How often each was the best buy in a cover that was dropped, leaving aside the lures.
  drops: Map<Size, Int> = Map(),
  drop_count: Int = 0,
  // What each cover that was returned had paid for, covered and ruled out.
  seen: Set<(List<Size>, List<Size>, List<Size>)> = Set(),
}

internal fn Covers.new(
  pattern_count: Size,
  take options: List<Option>,
  edit effort: Effort,
  sharing: Sharing = :always,
) -> Covers {
  var unit = 0
  for option in options { unit = unit.gcd(option.cost) }
  unit = max(unit, 1)

  shares = options.map(option => {
    effort.spend((option.sharers.size + 1) * allocation)
    var reach = BitSet.of(option.patterns), slots = BitSet.of(option.slots)
    for sharer in option.sharers {
      reach.add_all(BitSet.of(options[sharer].patterns))
      for slot in options[sharer].slots { slots.add(slot) }
    }

    most = if slots.is_empty() { reach.count() } else { min(reach.count(), slots.count()) }
    i128(option.cost / unit) * share_scale / most
  })

  var options_for = List.filled(pattern_count, List<Size>())
  for index, option in options {
    for pattern in option.patterns { options_for[pattern].push(index) }
  }

  for edit indexes in options_for { indexes.sort_by(index => shares[index]) }

  prices = List
    .filled_by(options.size, i => Size(i))
    .group_by(index => Int(options[index].cost / unit))
    .map((price, indexes) => (price, indexes))
    .sorted_by(((price, _)) => price)

  var covers = Covers { options, unit, shares, prices, options_for, sharing }
  covers.start(edit effort)
  covers
}

fn Covers.start(edit self, edit effort: Effort) {
  match @first_lure() {
    some(lure) => @settle(lure, Cover {}, edit effort)
    none => @offer(Cover {}, edit effort)
  }
}

// The best buy is settled at once, since an odd price would spoil the rounding of bounds. That's
// slow unless scans are fixed, so then it has to be far the best, and answer nearly every pattern.
fn Covers.first_lure(self) -> Size? {
  best = try @shares.find_min_by(share => share)
  if @sharing is :fixed { return best }

  own = @with_sharers(best)
  reach = Set.of(own.keys().flat_map(index => @options[index].patterns))
  is_far_best = every index, share in @shares { own.has(index) or share > 2 * @shares[best] }
  if is_far_best and 4 * reach.size > 3 * @options_for.size { best } else { none }
}

// Returns the waiting cover with the lowest bound, which may not be complete yet. It returns none
// once no bound is under the ceiling.
internal fn Covers.next(edit self, edit effort: Effort, ceiling: i128? = none) -> Cover? {
  loop {
    cover = (try @frontier.pop(comes_first)).cover
    if ceiling is some(too_dear) and cover.bound >= too_dear { return none }

    // A cover that's far dearer than it seemed may never be needed, so this only looks a little way
    // past its bound.
    spent = @spent(cover)
    horizon = cover.bound + (cover.bound / @unit / 16 + 1) * @unit
    bound = spent
      + (@least_to_finish(@rest_of(cover, edit effort), horizon - spent, edit effort) else continue)
    if bound > cover.bound {
      @offer(Cover { ..cover, bound }, edit effort)
    } else if @sharing is not :fixed or @is_new(cover) {
      return cover
    }
  }
}

// Where two fixed scans can answer the same pattern, it makes no difference which of them does.
fn Covers.is_new(edit self, cover: Cover) -> Bool {
  scans = cover.scans.map(scan => @name_of(scan)).sorted()
  @seen.add((scans, cover.covered.list(), cover.ruled_out.list()))
}

internal fn Covers.is_complete(self, cover: Cover) -> Bool {
  cover.covered.count() == @options_for.size
}

// Says that a cover of fixed scans has one to spare, whatever is added.
//
// Settling a scan makes the bounds slower, so it's only taken for a lure once it has led to more of
// these than there are patterns. The search then starts again, and returns no complete cover twice.
// That's only done each time that the count doubles, so that little work is lost.
internal fn Covers.drop(edit self, cover: Cover, edit effort: Effort) {
  suspects = cover.scans.map(scan => @name_of(scan)).filter(scan => not @lures.has(scan))
  @drops.increment(suspects.min_by(scan => @shares[scan]) else return)
  @drop_count += 1
  if @drop_count & (@drop_count - 1) != 0 { return }

  lures = @drops.filter((_, count) => count > @options_for.size).keys()
  if lures.size == @lures.size { return }

  @lures = lures
  @frontier = Heap()
  @seen.retain(((_, covered, _)) => covered.size == @options_for.size)
  @start(edit effort)
}

fn Covers.name_of(self, scan: [Size]) -> Size { @options[scan[0]].sharers[0] }

fn Covers.with_sharers(self, index: Size) -> Set<Size> { Set.of([index] + @options[index].sharers) }

// Queues each way to go on: to read a lure or not, or else to cover one more pattern.
internal fn Covers.extend(edit self, cover: Cover, edit effort: Effort) {
  rest = @rest_of(cover, edit effort)
  tempting = @lures.flat_map(lure => @options[lure].sharers)
  effort.spend(tempting.size)
  if tempting.first_where(index => @is_on_offer(rest, index)) is some(lure) {
    @settle(lure, cover, edit effort)
  } else {
    @offer_each(@next_choices(cover, rest, edit effort), cover, edit effort)
  }
}

// Queues the cover with this option's scan, and without it. A fixed scan can be paid for before
// it's known what it answers. Otherwise each of its options is tried as the first that's used.
fn Covers.settle(edit self, option: Size, cover: Cover, edit effort: Effort) {
  if @sharing is :fixed {
    @offer(Cover { ..cover, scans: cover.scans + [[option]] }, edit effort)
  }

  var without = copy cover
  for index in @with_sharers(option) {
    if @overlaps(cover.covered, index) or cover.ruled_out.has(index) { continue }
    if @sharing is not :fixed { @offer_each([index], without, edit effort) }
    without.ruled_out.add(index)
  }

  @offer(without, edit effort)
}

// As few options as it can find, of which the cover may as well use one.
//
// If a fixed scan that's paid for has an option, then others that lie within that add nothing. So
// it's used, unless one that crosses its edge is.
fn Covers.next_choices(self, cover: Cover, rest: Rest, edit effort: Effort) -> List<Size> {
  var fewest = @fewest_options(@uncovered(cover.covered), rest, edit effort)
  if @sharing is not :fixed { return fewest }

  for paid in cover.scans.flat_map(scan => @options[scan[0]].sharers) {
    if fewest.size <= 1 { break }
    if not @fits(rest, paid) { continue }

    within = BitSet.of(@options[paid].patterns)
    touching = @options[paid].patterns.flat_map(pattern => @options_for[pattern])
    effort.spend(touching.size + 2 * allocation)
    crossing = Set.of(touching.filter(index => {
      @fits(rest, index) and not @options[index].patterns.all(pattern => within.has(pattern))
    }))

    if crossing.size + 1 < fewest.size { fewest = [paid] + crossing.keys() }
  }

  fewest
}

// Queues each way to add one of these options. Where paying for a new scan is a choice, it comes
// last.
fn Covers.offer_each(edit self, choices: [Size], cover: Cover, edit effort: Effort) {
  var with_new_scan = List<Cover>()
  given = @already_read(choices, cover)
  for index in choices {
    var larger = copy cover, has_joined = false
    @mark_covered(index, edit larger.covered, edit larger.ruled_out)

    // Any other way to answer those patterns could only lose rows or cost more.
    if given.get(@options[index].patterns) is some((best, position)) {
      larger.scans[position].push(index)
      if index == best { @offer(larger, edit effort) }
      continue
    }

    for position, scan in cover.scans {
      if not @can_join(index, scan) { continue }

      var joined = copy larger
      joined.scans[position].push(index)
      @offer(joined, edit effort)
      has_joined = true
    }

    larger.scans.push([index])
    if @sharing is :optional {
      with_new_scan.push(larger)
    } else if not has_joined {
      @offer(larger, edit effort)
    }
  }

  for larger in take with_new_scan { @offer(larger, edit effort) }
}

// For each list of patterns that one of these options answers from rows that the cover already
// reads, that option and the position of the scan.
fn Covers.already_read(self, choices: [Size], cover: Cover) -> Map<List<Size>, (Size, Size)> {
  var given = Map<List<Size>, (Size, Size)>()
  for index in choices {
    reading = @options[index].reading else continue
    position = cover.scans.find_where(scan => {
      scan.any(other => @options[other].reading == reading) and @can_join(index, scan)
    }) else continue

    given[@options[index].patterns] = (index, position)
  }

  given
}

fn Covers.can_join(self, index: Size, scan: [Size]) -> Bool {
  sharers = @options[index].sharers
  scan.all(other => sharers.get(sharers.partition_point(each => each < other)) == other)
}

// The options that are left for whichever of these patterns has the fewest.
fn Covers.fewest_options(self, patterns: [Size], rest: Rest, edit effort: Effort) -> List<Size> {
  effort.spend(patterns.sum(pattern => @options_for[pattern].size + allocation))
  choices = patterns.map(pattern => @options_for[pattern].filter(index => @fits(rest, index)))
  choices.min_by(indexes => indexes.size) else []
}

fn Covers.uncovered(self, covered: BitSet) -> List<Size> {
  covered.complement(@options_for.size).list()
}

fn Covers.fits(self, rest: Rest, index: Size) -> Bool {
  not @overlaps(rest.covered, index) and not rest.ruled_out.has(index)
}

fn Covers.overlaps(self, covered: BitSet, index: Size) -> Bool {
  @options[index].patterns.any(pattern => covered.has(pattern))
}

// Options that no longer fit needn't be ruled out, and forgetting them makes more covers alike.
fn Covers.mark_covered(self, index: Size, edit covered: BitSet, edit ruled_out: BitSet) {
  for pattern in @options[index].patterns { covered.add(pattern) }
  for other in ruled_out.list() {
    if @overlaps(covered, other) { ruled_out.remove(other) }
  }
}

fn Covers.spent(self, cover: Cover) -> i128 {
  cover.scans.sum(scan => i128(@options[scan[0]].cost))
}

// Queues a cover, unless some pattern has no option left.
internal fn Covers.offer(edit self, take cover: Cover, edit effort: Effort) {
  effort.spend((cover.scans.size + 8) * allocation)
  rest = @estimate(@rest_of(cover, edit effort), edit effort) else return
  cover.bound = max(cover.bound, @spent(cover) + rest)
  @entry_count += 1
  @frontier.push(
    Entry { rank: (cover.bound, cover.delay, -cover.covered.count(), @entry_count), cover },
    comes_first,
  )
}
