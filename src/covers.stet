// Finds each way to cover a query with options, and to group them into scans, cheapest first.
//
// The caller drives the search, by extending the covers that it has a use for. If only the set of
// scans matters, scan_sets.stet is quicker.

import ./effort { Effort }
import ./frontier { Frontier }
import ./options { Cover, Option, Options }

// Options that could share a scan either always do, or are also tried in scans of their own.
internal type Sharing = always | optional

internal type Covers { options: Options, sharing: Sharing, frontier: Frontier = Frontier {} }

internal fn Covers.new(
  pattern_count: Size,
  take options: List<Option>,
  edit effort: Effort,
  sharing: Sharing = :always,
) -> Covers {
  var covers = Covers { options: Options.new(pattern_count, options, edit effort), sharing }

  // Either one of the lure's options is the first of them to be used, or none is used at all.
  var start = Cover {}
  for index in lure_in(covers.options) {
    covers.offer_each([index], start, edit effort)
    start.ruled_out.add(index)
  }

  covers.offer(start, edit effort)
  covers
}

// Settling a lure here queues a cover for each of its options, and those share few of their bounds.
// Doing that for every best buy took up to twice the steps on the warehouses in test/. So it's kept
// for a view that misleads the bounds badly, such as a kept answer to the same query.
//
// Such a view costs under half as much for each pattern as any other, so the bounds of covers
// without it are far too low. It also answers over three quarters of the patterns, so it leaves
// most of those covers with a scan to spare. Neither figure is critical, but changing one changes
// which searches are cut short.
const lure_discount = 2
const lure_quarters = 3

// The best buy and its sharers, if they're a lure.
fn lure_in(options: Options) -> Set<Size> {
  best = options.best_buy() else return Set()
  own = Set.of([best] + options.all[best].sharers)
  reach = Set.of(own.keys().flat_map(index => options.all[index].patterns))
  is_far_best = every index, share in options.shares {
    own.has(index) or share > lure_discount * options.shares[best]
  }

  is_wide = 4 * reach.size > lure_quarters * options.pattern_count()
  if is_far_best and is_wide { own } else { Set() }
}

// Returns the waiting cover with the lowest bound, which may not be complete yet. It returns none
// once no bound is under the ceiling.
internal fn Covers.next(edit self, edit effort: Effort, ceiling: i128? = none) -> Cover? {
  @frontier.next(@options, edit effort, ceiling)
}

internal fn Covers.is_complete(self, cover: Cover) -> Bool { @options.is_complete(cover) }

// Queues each way to cover one more pattern.
internal fn Covers.extend(edit self, cover: Cover, edit effort: Effort) {
  choices = @options.fewest_left(@options.rest_of(cover, edit effort), edit effort)
  @offer_each(choices, cover, edit effort)
}

internal fn Covers.offer(edit self, take cover: Cover, edit effort: Effort) {
  @frontier.offer(cover, @options, edit effort)
}

// Has the cover come again, once the others of its bound have come for the first time.
internal fn Covers.revisit(edit self, cover: Cover, edit effort: Effort) {
  @offer(Cover { ..cover, is_revisit: true, tie_break: 0 }, edit effort)
}

// Queues each way to add one of these options. Where paying for a new scan is a choice, it comes
// last.
fn Covers.offer_each(edit self, choices: [Size], cover: Cover, edit effort: Effort) {
  var with_new_scan = List<Cover>()
  given = @already_read(choices, cover)
  for index in choices {
    var larger = copy cover, has_joined = false
    @options.mark_covered(index, edit larger.covered, edit larger.ruled_out)

    // Any other way to answer those patterns could only lose rows or cost more.
    if given.get(@options.all[index].patterns) is some((best, position)) {
      larger.scans[position].push(index)
      if index == best { @offer(larger, edit effort) }
      continue
    }

    for position, scan in cover.scans {
      if not @options.can_join(index, scan) { continue }

      var joined = copy larger
      joined.scans[position].push(index)
      @offer(joined, edit effort)
      has_joined = true
    }

    larger.scans.push([index])
    if @sharing is :optional {
      with_new_scan.push(larger)
    } else if not has_joined {
      @offer(larger, edit effort)
    }
  }

  for larger in take with_new_scan { @offer(larger, edit effort) }
}

// For each list of patterns that one of these options answers from rows that the cover already
// reads, that option and the position of the scan.
fn Covers.already_read(self, choices: [Size], cover: Cover) -> Map<List<Size>, (Size, Size)> {
  var given = Map<List<Size>, (Size, Size)>()
  for index in choices {
    reading = @options.all[index].reading else continue
    position = cover.scans.find_where(scan => {
      scan.any(other => @options.all[other].reading == reading) and @options.can_join(index, scan)
    }) else continue

    given[@options.all[index].patterns] = (index, position)
  }

  given
}
