// The covers that a search has yet to visit, cheapest first.
//
// This makes it an A* search. There can be millions of covers, and it reaches the cheapest few
// without visiting the rest.
//
// One cheap, wide scan makes every cover seem cheap to finish, though the caller drops each one
// that then reads it. Such a scan is a *lure*. A search *settles* it, by queuing the covers that
// read it apart from those that rule it out.

import ./effort { Effort, allocation }
import ./options { Cover, Memo, Options }

// Each call has to pass the same options.
internal data Frontier { waiting: Heap<Entry> = Heap(), entry_count: Size = 0, memo: Memo = Map() }

// Covers that the caller hasn't told apart go by what's left to cover, and then by age. Without the
// first of those, a search among views of equal cost would visit every cover before finishing one.
internal type Entry { rank: (i128, Bool, i128, Int, Size), cover: Cover }

fn comes_first(a: Entry, b: Entry) -> Bool { a.rank < b.rank }

// Queues a cover, unless some pattern has no option left.
internal fn Frontier.offer(edit self, take cover: Cover, options: Options, edit effort: Effort) {
  effort.spend((cover.scans.size + 8) * allocation)
  rest = options.estimate(options.rest_of(cover, edit effort), edit effort) else return
  cover.bound = max(cover.bound, options.spent(cover) + rest)
  @entry_count += 1
  rank = (cover.bound, cover.is_revisit, cover.tie_break, -cover.covered.count(), @entry_count)
  @waiting.push(Entry { rank, cover }, comes_first)
}

// A cover that's far dearer than it seemed may never be needed, so `next` stops looking for its
// true cost a sixteenth past its bound, and queues it again. Looking just one unit past took up to
// twice the steps where costs run to thousands, since the cover kept coming back. Any small
// fraction would do, but changing it changes which searches are cut short.
const lookahead_divisor = 16

// Returns the waiting cover with the lowest bound, which may not be complete yet. It returns none
// once no bound is under the ceiling.
internal fn Frontier.next(
  edit self,
  options: Options,
  edit effort: Effort,
  ceiling: i128? = none,
) -> Cover? {
  loop {
    cover = (try @waiting.pop(comes_first)).cover
    if ceiling is some(too_dear) and cover.bound >= too_dear { return none }

    spent = options.spent(cover)
    rest = options.rest_of(cover, edit effort)
    horizon = cover.bound + (cover.bound / options.unit / lookahead_divisor + 1) * options.unit
    least = options.least_to_finish(rest, horizon - spent, edit @memo, edit effort) else continue
    if spent + least <= cover.bound { return cover }

    @offer(Cover { ..cover, bound: spent + least }, options, edit effort)
  }
}

// Forgets the waiting covers, but not what it costs to finish them.
internal fn Frontier.clear(edit self) { @waiting = Heap() }
