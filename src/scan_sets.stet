// Finds the sets of scans that can cover a query between them, cheapest first.
//
// It makes no difference here which scan answers which pattern, so each set comes just once. One
// that has a scan to spare may not come at all. The caller drives the search, and either extends
// each set or drops it.

import bitset { BitSet }
import ./effort { Effort, allocation }
import ./frontier { Frontier }
import ./options { Cover, Option, Options, Rest }

// A scan that could be read. Each part is a list of patterns, and once the scan is paid for, it
// answers any number of its parts.
internal data Candidate { cost: Size, parts: List<List<Size>> }

// Scans are known by their positions among the candidates.
internal type ScanSet {
  // These are in order.
  internal readonly scans: List<Size>,
  internal readonly is_complete: Bool,
  cover: Cover,
}

internal type ScanSets {
  // There's an option for each part of each scan.
  options: Options,
  scan_of: List<Size>,
  options_of: List<List<Size>>,
  frontier: Frontier = Frontier {},
  lures: List<Size> = [],
  // How often each scan was the best buy in a set that was dropped, leaving aside the lures.
  drops: Map<Size, Int> = Map(),
  drop_count: Int = 0,
  // What each cover that was returned had paid for, covered and ruled out.
  seen: Set<(List<Size>, List<Size>, List<Size>)> = Set(),
}

internal fn ScanSets.new(
  pattern_count: Size,
  candidates: [Candidate],
  edit effort: Effort,
) -> ScanSets {
  var all = List<Option>(), scan_of = List<Size>(), options_of = List<List<Size>>()
  for scan, candidate in candidates {
    // Each of these lists itself too, so that `settle` can pay for a scan before it has a use.
    sharers = List.filled_by(candidate.parts.size, i => Size(all.size + i))
    for patterns in candidate.parts {
      all.push(Option { patterns, cost: candidate.cost, sharers })
      scan_of.push(scan)
    }

    options_of.push(sharers)
  }

  var sets = ScanSets { options: Options.new(pattern_count, all, edit effort), scan_of, options_of }
  sets.start(edit effort)
  sets
}

// The best buy is always settled, since an odd price would spoil the rounding of bounds.
fn ScanSets.start(edit self, edit effort: Effort) {
  match @options.best_buy() {
    some(best) => @settle(best, Cover {}, edit effort)
    none => @frontier.offer(Cover {}, @options, edit effort)
  }
}

// Returns the waiting set that's cheapest to complete.
internal fn ScanSets.next(edit self, edit effort: Effort) -> ScanSet? {
  loop {
    cover = try @frontier.next(@options, edit effort)
    scans = @scans_in(cover).sorted()
    if @seen.add((scans, cover.covered.list(), cover.ruled_out.list())) {
      return ScanSet { scans, is_complete: @options.is_complete(cover), cover }
    }
  }
}

fn ScanSets.scans_in(self, cover: Cover) -> List<Size> {
  cover.scans.map(served => @scan_of[served[0]])
}

// Says that a set has a scan to spare, whatever is added.
//
// Settling a scan makes the bounds slower, so it's only taken for a lure once it has led to more of
// these than there are patterns. The search then starts again, and returns no complete set twice.
// That's only done each time that the count doubles, so that little work is lost.
internal fn ScanSets.drop(edit self, set: ScanSet, edit effort: Effort) {
  suspects = @scans_in(set.cover).filter(scan => not @lures.has(scan))
  @drops.increment(suspects.min_by(scan => @share_of(scan)) else return)
  @drop_count += 1
  if @drop_count & (@drop_count - 1) != 0 { return }

  lures = @drops.filter((_, count) => count > @options.pattern_count()).keys()
  if lures.size == @lures.size { return }

  @lures = lures
  @frontier.clear()
  @seen.retain(((_, covered, _)) => covered.size == @options.pattern_count())
  @start(edit effort)
}

// All of a scan's options have the same share.
fn ScanSets.share_of(self, scan: Size) -> i128 { @options.shares[@options_of[scan][0]] }

// Queues each way to go on: to read a lure or not, or else to cover one more pattern.
internal fn ScanSets.extend(edit self, set: ScanSet, edit effort: Effort) {
  rest = @options.rest_of(set.cover, edit effort)
  tempting = @lures.flat_map(lure => @options_of[lure])
  effort.spend(tempting.size)
  if tempting.first_where(index => @options.is_on_offer(rest, index)) is some(index) {
    @settle(index, set.cover, edit effort)
    return
  }

  for index in @next_choices(set.cover, rest, edit effort) {
    @frontier.offer(@with_option(set.cover, index), @options, edit effort)
  }
}

// Queues the cover with this option's scan paid for, and with that scan ruled out.
fn ScanSets.settle(edit self, option: Size, cover: Cover, edit effort: Effort) {
  @frontier.offer(Cover { ..cover, scans: cover.scans + [[option]] }, @options, edit effort)

  var without = copy cover
  for index in @options_of[@scan_of[option]] {
    if not @options.overlaps(cover.covered, index) { without.ruled_out.add(index) }
  }

  @frontier.offer(without, @options, edit effort)
}

// As few options as it can find, of which the cover may as well use one.
//
// If a scan that's paid for has an option, then others that lie within that add nothing. So it's
// used, unless one that crosses its edge is.
fn ScanSets.next_choices(self, cover: Cover, rest: Rest, edit effort: Effort) -> List<Size> {
  var fewest = @options.fewest_left(rest, edit effort)
  for paid in @scans_in(cover).flat_map(scan => @options_of[scan]) {
    if fewest.size <= 1 { break }
    if not @options.fits(rest, paid) { continue }

    crossing = @crossing(@options.all[paid].patterns, rest, edit effort)
    if crossing.size + 1 < fewest.size { fewest = [paid] + crossing.keys() }
  }

  fewest
}

// The options that still fit, and have patterns both inside this part and outside it.
fn ScanSets.crossing(self, part: [Size], rest: Rest, edit effort: Effort) -> Set<Size> {
  within = BitSet.of(part)
  touching = part.flat_map(pattern => @options.by_pattern[pattern])
  effort.spend(touching.size + 2 * allocation)
  Set.of(touching.filter(index => {
    @options.fits(rest, index)
      and not @options.all[index].patterns.all(pattern => within.has(pattern))
  }))
}

fn ScanSets.with_option(self, take cover: Cover, index: Size) -> Cover {
  @options.mark_covered(index, edit cover.covered, edit cover.ruled_out)
  match cover.scans.find_where(served => @scan_of[served[0]] == @scan_of[index]) {
    some(paid) => cover.scans[paid].push(index)
    none => cover.scans.push([index])
  }

  cover
}
