// Finds the same total and shares as `Codec.round`, with the vector code of placing.stet.
//
// That's less exact, so each answer is checked with a margin for its error. The few tables that are
// too close to call get no answer, and nor do those that `Codec.round` would refuse. The checks are
// proved to pass only shares that keep the spec's promises.

part proofs/quick

import ./placing { Slot, max_total, whole_numbers }
import ./promises { is_rounding, keeps_order, keeps_possible }
import ./vectors {
  Lane, Vector, WideVector, both, has_lane, in_lane, is_set, lane_count, lanes, lanes_where,
  without, wrapping_sums,
}

// A table that's rounded alone has this many lanes for each total, so it tries four totals at once.
const group = 4

// Which of a vector's groups.
type Position = Int where 0 <= it < lane_count / group

const ln_2 = 0.6931471805599453

pub type QuickRounder {
  pub readonly outcomes: Size,
  pub readonly offered: List<u32>,

  // The offered totals that are worth trying, and the same in fours. A spare lane has 0.
  totals: List<F32>,
  grouped_totals: List<Vector>,

  // A loss below the first surely meets the limit, and one above the second surely doesn't.
  met_below: F32,
  missed_above: F32,
}

// The totals go smallest first, and max_loss is in bits.
pub fn QuickRounder.new(outcomes: Size, totals: [u32], max_loss: F64) -> QuickRounder {
  // No total can lose 32 bits, so a higher limit is the same as that.
  limit = min(max_loss, 32.0) * ln_2
  error = placing.loss_error(outcomes, limit)

  // No loss surely meets a limit that's within the error of 0, and positions have to be exact as
  // floats. Otherwise no total is worth trying.
  is_useful = limit > error and outcomes <= max_total
  usable = totals.filter(total => is_useful and total <= max_total).map(total => F32(total))
  QuickRounder {
    outcomes,
    offered: totals,
    totals: usable,
    grouped_totals: usable.chunks(lane_count / group)
      .map(some_totals => lanes(k => some_totals.get(k / group) else 0.0)),
    met_below: F32(limit - error),
    missed_above: F32(limit + error),
  }
}

// Writes one table's shares and returns the position of their total, if it's sure of those.
pub simd fn QuickRounder.round(self, weights: [F64], edit shares: [u32]) -> Size? {
  require weights.size == @outcomes, shares.size == @outcomes

  claim if result is some(level) { is_rounding(weights, @offered, level, shares) }
  claim terminates
  claim never panics

  if @totals.is_empty() { return none }

  // Each common size gets its own unrolled copy, which doesn't allocate.
  match weights.size {
    0..=8 => @round_on_stack<2>(weights, edit shares)
    9..=16 => @round_on_stack<4>(weights, edit shares)
    17..=24 => @round_on_stack<6>(weights, edit shares)
    else => {
      count = weights.size.ceil_div(group)
      var spread = List.filled(count, [0.0; lane_count]), slots = List.filled(count, Slot.new())
      @round_in(weights, edit spread, edit slots, edit shares)
    }
  }
}

inline fn QuickRounder.round_on_stack<count>(self, weights: [F64], edit shares: [u32]) -> Size? {
  require shares.size == weights.size
  proved require weights.size <= group * count

  claim if result is some(level) { is_rounding(weights, @offered, level, shares) }

  var spread = [[0.0; lane_count]; count], slots = [Slot.new(); count]
  @round_in(weights, edit spread, edit slots, edit shares)
}

inline fn QuickRounder.round_in(
  self,
  weights: [F64],
  edit spread: [WideVector],
  edit slots: [Slot],
  edit shares: [u32],
) -> Size? {
  require shares.size == weights.size, slots.size == spread.size
  proved require weights.size <= group * slots.size

  claim if result is some(level) { is_rounding(weights, @offered, level, shares) }
  claim never panics

  spread_out(weights, edit spread)
  loaded = placing.load<group>(spread, edit slots)
  possible = loaded.possible
  for turn, total in @grouped_totals {
    floor = placing.scaled_rarity_floor<group>(total, slots)
    large_enough = lanes(k => {
      if (possible[k] <= total[k]) & (floor[k] <= @missed_above * total[k]) { 1.0 } else { 0.0 }
    })

    wanted = lanes_where(k => large_enough[k] > 0.0)
    if wanted == 0 { continue }

    unfinished = placing.place<group>(total, edit slots, k => large_enough[k] > 0.0)
    loss = placing.loss<group>(total, slots)
    best = without(without(wanted, unfinished), placing.in_doubt<group>(spread, slots, wanted))
    open = wanted & (~best | lanes_where(k => loss[k] <= @missed_above))
    if open == 0 { continue }

    // The smallest total that isn't rejected has to be a sure one.
    position = open.trailing_zeros() / group
    lane = group * position
    is_sure = is_set(best, lane) & (loss[lane] < @met_below)
    if not (is_sure & (possible[lane] < F32.infinity())) { return none }

    level = turn * (lane_count / group) + position
    gather(slots, position, edit shares)
    if not is_complete(weights, try @offered.get(level), shares) { return none }

    proof gathered_in_order(weights, spread, loaded.sum, slots, position, shares)
    return level
  }

  none
}

// Gives each group of lanes a copy of the table. The spare lanes hold impossible outcomes.
inline fn spread_out(weights: [F64], edit spread: [WideVector]) {
  claim is_spread(weights, spread)

  for i, edit vector in spread { vector = repeated_group(weights, i) }
}

inline fn repeated_group(weights: [F64], i: Size) -> WideVector {
  claim every k in 0..lane_count {
    identical(result[k], weights.get(group * i + k % group) else 0.0)
  }

  var some_weights = [0.0; group], vector = [0.0; lane_count]
  for k in 0..group {
    some_weights[k] = if group * i + k < weights.size { weights[group * i + k] } else { 0.0 }
  }

  for k in 0..lane_count { vector[k] = some_weights[k % group] }
  vector
}

// Copies out the shares that are in one group of lanes.
inline fn gather(slots: [Slot], position: Position, edit shares: [u32]) {
  proved require shares.size <= group * slots.size

  claim is_gathered(slots, position, shares, shares.size)

  for i, slot in slots {
    whole = copy slot.whole
    for k in 0..group {
      if group * i + k < shares.size { shares[group * i + k] = whole[group * position + k] }
    }
  }
}

// Whether the shares add up to the total, and go to just the possible outcomes.
inline fn is_complete(weights: [F64], total: u32, shares: [u32]) -> Bool {
  require shares.size == weights.size

  claim if result { shares.sum() == total and keeps_possible(weights, shares) }

  // No more outcomes than this are rounded here, so the sum can't wrap.
  if shares.size > max_total { return false }

  var sum = u64(0), mismatches = u64(0)
  for i, share in shares {
    invariant sum == shares[..i].sum() and sum <= i << 32
    invariant mismatches != 0 or keeps_possible(weights[..i], shares[..i])

    sum +%= u64(share)
    mismatches |= u64(weights[i] > 0.0) ^ u64(share > 0)
  }

  (sum == u64(total)) & (mismatches == 0)
}

// The level that each lane's table was rounded to, and a bit for each lane that's sure of it.
pub data Levels { levels: [u32; lane_count], sure: u16 }

// Rounds a table in each lane, in a fraction of the time that they'd take alone. There's a vector
// of weights for each outcome, and one of shares.
pub simd fn QuickRounder.round_together(
  self,
  weights: [WideVector],
  edit slots: [Slot],
  edit shares: [[u32; lane_count]],
) -> Levels {
  require weights.size == @outcomes, slots.size == @outcomes, shares.size == @outcomes

  claim every k in 0..lane_count {
    if has_lane(result.sure, k) {
      is_rounding(in_lane(weights, k), @offered, result.levels[k], in_lane(shares, k))
    }
  }

  claim terminates
  claim never panics

  loaded = placing.load<1>(weights, edit slots)
  possible = loaded.possible
  var level = @count_too_small(possible, slots), sure = u16(0)
  for _ in 0..@totals.size {
    invariant placing.is_priced(weights, loaded.sum, slots)
    invariant every k in 0..lane_count {
      if has_lane(sure, k) { placing.is_settled<1>(weights, slots, k) }
    }

    total = @totals_at(level)
    wanted = lanes_where(k => possible[k] <= total[k])
    unfinished = placing.place<1>(total, edit slots, k => possible[k] <= total[k])
    loss = placing.loss<1>(total, slots)
    best = without(without(wanted, unfinished), placing.in_doubt<1>(weights, slots, wanted))
    sure = both(best, lanes_where(k => loss[k] < @met_below))

    // The lanes that miss the limit try the next total, while the others get the same answers
    // again.
    missed = best & lanes_where(k => loss[k] > @missed_above)
    if missed == 0 { break }
    level = lanes(k => if ((missed >> k) & 1) == 1 { level[k] + 1.0 } else { level[k] })
  }

  var levels = [u32(0); lane_count]
  for k, whole in whole_numbers(level) { levels[k] = whole }
  gather_lanes(slots, edit shares)
  usable = lanes_where(k => possible[k] < F32.infinity())
  checked = both(both(sure, usable), @complete_lanes(weights, levels, shares))
  prove every k in 0..lane_count {
    if has_lane(checked, k) {
      is_rounding(in_lane(weights, k), @offered, levels[k], in_lane(shares, k))
    }
  } by {
    lane_in_order(weights, loaded.sum, slots, k, shares)
  }

  Levels { levels, sure: checked }
}

inline fn gather_lanes(slots: [Slot], edit shares: [[u32; lane_count]]) {
  require shares.size == slots.size

  claim are_gathered(slots, shares)

  for i, slot in slots {
    var vector = [u32(0); lane_count]
    for k in 0..lane_count { vector[k] = slot.whole[k] }
    shares[i] = vector
  }
}

// This is `is_complete` for a table in each lane.
inline fn QuickRounder.complete_lanes(
  self,
  weights: [WideVector],
  levels: [u32; lane_count],
  shares: [[u32; lane_count]],
) -> u16 {
  require shares.size == weights.size

  claim every k in 0..lane_count {
    if has_lane(result, k) {
      levels[k] < @offered.size
        and in_lane(shares, k).sum() == @offered[levels[k]]
        and keeps_possible(in_lane(weights, k), in_lane(shares, k))
    }
  }

  var sum = [u32(0); lane_count], good = u16.max_value()
  for i, share in shares {
    invariant every k in 0..lane_count {
      if has_lane(good, k) { is_tally(weights, shares, k, i, sum[k]) }
    }

    weight = weights[i]
    next = wrapping_sums(sum, share)
    no_wraps = lanes_where(k => next[k] >= sum[k])
    matching = lanes_where(k => (weight[k] > 0.0) == (share[k] > 0))
    good = both(good, both(no_wraps, matching))
    prove every k in 0..lane_count {
      if has_lane(good, k) { is_tally(weights, shares, k, i + 1, next[k]) }
    } by {
      tally_grows(weights, shares, k, i, sum[k])
    }

    sum = next
  }

  var total = [u32(0); lane_count]
  for k in 0..lane_count { total[k] = @offered.get(levels[k]) else 0 }
  both(good, lanes_where(k => (sum[k] == total[k]) & (total[k] > 0)))
}

// Counts each lane's totals, apart from the largest, that have too few shares or a rarity floor
// over the limit. They come first, so this is the level at which its search starts.
inline fn QuickRounder.count_too_small(self, possible: Vector, slots: [Slot]) -> Vector {
  var level = [F32(0); lane_count]
  for i in 0..@totals.size - 1 {
    total = @totals[i]
    floor = placing.scaled_rarity_floor<1>([total; lane_count], slots)
    skipped =
      lanes(k => if (possible[k] > total) | (floor[k] > @missed_above * total) { 1.0 } else { 0.0 })
    level = lanes(k => level[k] + skipped[k])
    if lanes_where(k => skipped[k] > 0.0) == 0 { break }
  }

  level
}

// A lane that has run out of totals gets 0.
inline fn QuickRounder.totals_at(self, level: Vector) -> Vector {
  positions = whole_numbers(level)
  lanes(k => @totals.get(positions[k]) else 0.0)
}
