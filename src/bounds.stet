// Works out the least that it can cost to finish a cover.
//
// Very many covers leave the same patterns to be covered, so the answer is found once and kept.
// Otherwise a dead end, or a dear one, would be found again for each way of reaching it.

part of options

// Shares of a cost are counted in fractions this small, and rounded down.
const share_scale = 1 << 16

// What's left to do. The free patterns are those that a scan that's been paid for could still
// answer, and `room` is how many of them those scans could take between them. Which scan isn't
// kept, which can only make the rest seem cheaper.
internal type Rest {
  covered: BitSet,
  ruled_out: BitSet,
  free: BitSet = BitSet.new(),
  room: Size = 0,
}

internal type RestKey = (List<u64>, List<u64>, List<u64>, Size)

fn Rest.key(self) -> RestKey {
  (copy @covered.key(), copy @ruled_out.key(), copy @free.key(), @room)
}

// `least` is none for a dead end. Unless it's final, a longer search may raise it.
internal type RestCost { least: i128?, is_final: Bool = false }

internal type Memo = Map<RestKey, RestCost>

// A way to cover one more pattern, and what that leaves.
type Move { cost: i128, rest: Rest }

internal fn Options.rest_of(self, cover: Cover, edit effort: Effort) -> Rest {
  var rest = Rest { covered: cover.covered, ruled_out: cover.ruled_out }
  for scan in cover.scans { @free_sharers(edit rest, scan, edit effort) }
  rest
}

fn Options.free_sharers(self, edit rest: Rest, scan: [Size], edit effort: Effort) {
  effort.spend(@all[scan[0]].sharers.size * (scan.size + 1) + 2 * allocation)
  var slots = BitSet.new()
  for sharer in @all[scan[0]].sharers {
    if not @fits(rest, sharer) or not @can_join(sharer, scan[1..]) { continue }
    for pattern in @all[sharer].patterns { rest.free.add(pattern) }
    for slot in @all[sharer].slots { slots.add(slot) }
  }

  free = rest.free.count()
  rest.room = if @all[scan[0]].slots.is_empty() {
    free
  } else {
    min(rest.room + slots.count(), free)
  }
}

// Never more than the rest will cost, and none for a dead end. It stops looking once it knows that
// the answer is at least `horizon`.
internal fn Options.least_to_finish(
  self,
  rest: Rest,
  horizon: i128,
  edit memo: Memo,
  edit effort: Effort,
) -> i128? {
  if rest.covered.count() == @pattern_count() { return 0 }

  effort.spend(4 * allocation)
  known = copy memo.get(rest.key()) else RestCost { least: @estimate(rest, edit effort) }
  at_least = try known.least
  if known.is_final or at_least >= horizon { return at_least }

  var best: i128? = none
  for move in @moves(rest, edit effort) {
    // allow(may-not-terminate): Each level covers one more of the query's patterns.
    after = @least_to_finish(
      move.rest,
      min(horizon, best else horizon) - move.cost,
      edit memo,
      edit effort,
    ) else continue
    total = max(at_least, move.cost + after)
    best = min(total, best else total)
    if total == at_least { break }
  }

  memo[rest.key()] = RestCost { least: best, is_final: best is some(least) and least < horizon }
  best
}

// Each way to cover the next pattern, likeliest first. Free patterns go before the others, so that
// covers that paid for different scans soon have the same rest.
fn Options.moves(self, rest: Rest, edit effort: Effort) -> List<Move> {
  patterns = if rest.free.is_empty() { @uncovered(rest.covered) } else { rest.free.list() }
  is_short_of_room = rest.room < rest.free.count()
  var cheapest = Map<RestKey, Move>()
  for index in @fewest_among(patterns, rest, edit effort) {
    effort.spend(8 * allocation)
    answered = @all[index].patterns
    is_free = answered.size <= rest.room and answered.all(pattern => rest.free.has(pattern))
    if is_free {
      keep_cheapest(edit cheapest, @move(copy rest, index, is_free: true, edit effort))
    }

    // An option that's free may be worth paying for, to leave its room for another.
    if not is_free or is_short_of_room {
      keep_cheapest(edit cheapest, @move(copy rest, index, is_free: false, edit effort))
    }
  }

  var ranked =
    cheapest.filter_map((_, move) => (move.cost + try @estimate(move.rest, edit effort), move))
  ranked.sort_by(((total, _)) => total)
  ranked.map(((_, move)) => move)
}

fn keep_cheapest(edit moves: Map<RestKey, Move>, take move: Move) {
  cost = move.cost
  edit kept = moves.get_or_insert(move.rest.key(), move)
  kept.cost = min(kept.cost, cost)
}

fn Options.move(self, take rest: Rest, index: Size, is_free: Bool, edit effort: Effort) -> Move {
  option = @all[index]
  @mark_covered(index, edit rest.covered, edit rest.ruled_out)
  for pattern in option.patterns { rest.free.remove(pattern) }

  if is_free { rest.room -= option.patterns.size }
  rest.room = min(rest.room, rest.free.count())
  if rest.room == 0 { rest.free.clear() }
  if is_free { return Move { cost: 0, rest } }

  @free_sharers(edit rest, [index], edit effort)
  Move { cost: option.cost, rest }
}

// A quick guess that's never more than the rest will cost. It's none if some pattern has no option
// left.
internal fn Options.estimate(self, rest: Rest, edit effort: Effort) -> i128? {
  effort.spend(@pattern_count() + allocation)
  var total: i128 = 0, divisor = 0
  for pattern in @uncovered(rest.covered) {
    if rest.free.has(pattern) { continue }
    best = try @by_pattern[pattern].first_where(index => @fits(rest, index))
    total += @shares[best]
    if divisor != 1 { divisor = divisor.gcd(@all[best].cost / @unit) }
  }

  if total == 0 { return 0 }
  @rounded_up(multiple_from(total, share_scale) / share_scale, divisor, rest, edit effort) * @unit
}

// Raises a number of units past those that the prices of the options that are left can't add up to.
// `known` divides some of those prices. One odd price mustn't spoil this if it's too high to be
// paid, or its options are of no use.
fn Options.rounded_up(self, least: i128, known: Int, rest: Rest, edit effort: Effort) -> i128 {
  var divisor = known
  for (price, indexes) in @prices {
    if divisor == 1 or price >= multiple_from(least, divisor) { break }
    effort.spend(1)
    if price % divisor == 0 { continue }

    effort.spend(indexes.size)
    if not indexes.any(index => @is_on_offer(rest, index)) { continue }
    if price >= least { return price }
    divisor = divisor.gcd(price)
  }

  multiple_from(least, divisor)
}

// Whether the option could be worth paying for.
internal fn Options.is_on_offer(self, rest: Rest, index: Size) -> Bool {
  @fits(rest, index) and not @all[index].patterns.all(pattern => rest.free.has(pattern))
}

fn multiple_from(least: i128, divisor: i128) -> i128 { (least + divisor - 1) / divisor * divisor }
