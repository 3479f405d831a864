// Combines options so that each of a query's patterns is covered just once, cheapest first.
//
// The caller drives it, and either extends each cover or drops it.
//
// One cheap, wide scan makes every cover seem cheap to finish, though the caller drops each one
// that then reads it. Such a scan is a *lure*, and the search settles whether it's read before
// going on.

import bitset { BitSet }
import ./effort { Effort, allocation }
import ./frontier { Frontier }
import ./options { Cover, Option, Options, Rest }

// What the caller wants of the options that could share a scan.
internal type Sharing =
  // They always do.
  | always
  // Each is also tried in a scan of its own.
  | optional
  // Each belongs to one scan, and has all of that scan's options as its sharers, itself too. Only
  // the set of scans matters, so each set comes once, and one with a scan to spare may not come at
  // all.
  | fixed

internal type Covers {
  options: Options,
  sharing: Sharing,
  frontier: Frontier = Frontier {},
  // The rest are for fixed scans, which are known by their first options.
  lures: List<Size> = [],
  // How often each was the best buy in a cover that was dropped, leaving aside the lures.
  drops: Map<Size, Int> = Map(),
  drop_count: Int = 0,
  // What each cover that was returned had paid for, covered and ruled out.
  seen: Set<(List<Size>, List<Size>, List<Size>)> = Set(),
}

internal fn Covers.new(
  pattern_count: Size,
  take options: List<Option>,
  edit effort: Effort,
  sharing: Sharing = :always,
) -> Covers {
  var covers = Covers { options: Options.new(pattern_count, options, edit effort), sharing }
  covers.start(edit effort)
  covers
}

fn Covers.start(edit self, edit effort: Effort) {
  match @first_lure() {
    some(lure) => @settle(lure, Cover {}, edit effort)
    none => @offer(Cover {}, edit effort)
  }
}

// The best buy is settled at once, since an odd price would spoil the rounding of bounds. That's
// slow unless scans are fixed, so then it has to be far the best, and answer nearly every pattern.
fn Covers.first_lure(self) -> Size? {
  best = try @options.best_buy()
  if @sharing is :fixed { return best }

  own = @with_sharers(best)
  reach = Set.of(own.keys().flat_map(index => @options.all[index].patterns))
  is_far_best = every index, share in @options.shares {
    own.has(index) or share > 2 * @options.shares[best]
  }

  if is_far_best and 4 * reach.size > 3 * @options.pattern_count() { best } else { none }
}

// Returns the waiting cover with the lowest bound, which may not be complete yet. It returns none
// once no bound is under the ceiling.
internal fn Covers.next(edit self, edit effort: Effort, ceiling: i128? = none) -> Cover? {
  loop {
    cover = try @frontier.next(@options, edit effort, ceiling)
    if @sharing is not :fixed or @is_new(cover) { return cover }
  }
}

// Where two fixed scans can answer the same pattern, it makes no difference which of them does.
fn Covers.is_new(edit self, cover: Cover) -> Bool {
  scans = cover.scans.map(scan => @name_of(scan)).sorted()
  @seen.add((scans, cover.covered.list(), cover.ruled_out.list()))
}

internal fn Covers.is_complete(self, cover: Cover) -> Bool { @options.is_complete(cover) }

// Says that a cover of fixed scans has one to spare, whatever is added.
//
// Settling a scan makes the bounds slower, so it's only taken for a lure once it has led to more of
// these than there are patterns. The search then starts again, and returns no complete cover twice.
// That's only done each time that the count doubles, so that little work is lost.
internal fn Covers.drop(edit self, cover: Cover, edit effort: Effort) {
  suspects = cover.scans.map(scan => @name_of(scan)).filter(scan => not @lures.has(scan))
  @drops.increment(suspects.min_by(scan => @options.shares[scan]) else return)
  @drop_count += 1
  if @drop_count & (@drop_count - 1) != 0 { return }

  lures = @drops.filter((_, count) => count > @options.pattern_count()).keys()
  if lures.size == @lures.size { return }

  @lures = lures
  @frontier.clear()
  @seen.retain(((_, covered, _)) => covered.size == @options.pattern_count())
  @start(edit effort)
}

fn Covers.name_of(self, scan: [Size]) -> Size { @options.all[scan[0]].sharers[0] }

fn Covers.with_sharers(self, index: Size) -> Set<Size> {
  Set.of([index] + @options.all[index].sharers)
}

// Queues each way to go on: to read a lure or not, or else to cover one more pattern.
internal fn Covers.extend(edit self, cover: Cover, edit effort: Effort) {
  rest = @options.rest_of(cover, edit effort)
  tempting = @lures.flat_map(lure => @options.all[lure].sharers)
  effort.spend(tempting.size)
  if tempting.first_where(index => @options.is_on_offer(rest, index)) is some(lure) {
    @settle(lure, cover, edit effort)
  } else {
    @offer_each(@next_choices(cover, rest, edit effort), cover, edit effort)
  }
}

// Queues the cover with this option's scan, and without it. A fixed scan can be paid for before
// it's known what it answers. Otherwise each of its options is tried as the first that's used.
fn Covers.settle(edit self, option: Size, cover: Cover, edit effort: Effort) {
  if @sharing is :fixed {
    @offer(Cover { ..cover, scans: cover.scans + [[option]] }, edit effort)
  }

  var without = copy cover
  for index in @with_sharers(option) {
    if @options.overlaps(cover.covered, index) or cover.ruled_out.has(index) { continue }
    if @sharing is not :fixed { @offer_each([index], without, edit effort) }
    without.ruled_out.add(index)
  }

  @offer(without, edit effort)
}

// As few options as it can find, of which the cover may as well use one.
//
// If a fixed scan that's paid for has an option, then others that lie within that add nothing. So
// it's used, unless one that crosses its edge is.
fn Covers.next_choices(self, cover: Cover, rest: Rest, edit effort: Effort) -> List<Size> {
  var fewest = @options.fewest_left(rest, edit effort)
  if @sharing is not :fixed { return fewest }

  for paid in cover.scans.flat_map(scan => @options.all[scan[0]].sharers) {
    if fewest.size <= 1 { break }
    if not @options.fits(rest, paid) { continue }

    within = BitSet.of(@options.all[paid].patterns)
    touching = @options.all[paid].patterns.flat_map(pattern => @options.by_pattern[pattern])
    effort.spend(touching.size + 2 * allocation)
    crossing = Set.of(touching.filter(index => {
      @options.fits(rest, index)
        and not @options.all[index].patterns.all(pattern => within.has(pattern))
    }))

    if crossing.size + 1 < fewest.size { fewest = [paid] + crossing.keys() }
  }

  fewest
}

// Queues each way to add one of these options. Where paying for a new scan is a choice, it comes
// last.
fn Covers.offer_each(edit self, choices: [Size], cover: Cover, edit effort: Effort) {
  var with_new_scan = List<Cover>()
  given = @already_read(choices, cover)
  for index in choices {
    var larger = copy cover, has_joined = false
    @options.mark_covered(index, edit larger.covered, edit larger.ruled_out)

    // Any other way to answer those patterns could only lose rows or cost more.
    if given.get(@options.all[index].patterns) is some((best, position)) {
      larger.scans[position].push(index)
      if index == best { @offer(larger, edit effort) }
      continue
    }

    for position, scan in cover.scans {
      if not @options.can_join(index, scan) { continue }

      var joined = copy larger
      joined.scans[position].push(index)
      @offer(joined, edit effort)
      has_joined = true
    }

    larger.scans.push([index])
    if @sharing is :optional {
      with_new_scan.push(larger)
    } else if not has_joined {
      @offer(larger, edit effort)
    }
  }

  for larger in take with_new_scan { @offer(larger, edit effort) }
}

// For each list of patterns that one of these options answers from rows that the cover already
// reads, that option and the position of the scan.
fn Covers.already_read(self, choices: [Size], cover: Cover) -> Map<List<Size>, (Size, Size)> {
  var given = Map<List<Size>, (Size, Size)>()
  for index in choices {
    reading = @options.all[index].reading else continue
    position = cover.scans.find_where(scan => {
      scan.any(other => @options.all[other].reading == reading) and @options.can_join(index, scan)
    }) else continue

    given[@options.all[index].patterns] = (index, position)
  }

  given
}

internal fn Covers.offer(edit self, take cover: Cover, edit effort: Effort) {
  @frontier.offer(cover, @options, edit effort)
}
