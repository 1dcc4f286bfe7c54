// Finds the same total and shares as `Codec.round`, with the vector code of placing.stet.
//
// That's less exact, so each answer is checked with a margin for its error. The few tables that are
// too close to call get no answer, and nor do those that `Codec.round` would refuse.

import ./placing { Slot, max_total }
import ./vectors { Vector, WideVector, lane_count, lanes, lanes_where }

// A table that's rounded alone has this many lanes for each total, so it tries four totals at once.
const group = 4

const ln_2 = 0.6931471805599453

pub type QuickRounder {
  outcomes: Size,

  // The offered totals that are worth trying, and the same in fours. A spare lane has 0.
  totals: List<F32>,
  grouped_totals: List<Vector>,

  // A loss below the first surely meets the limit, and one above the second surely doesn't.
  met_below: F32,
  missed_above: F32,
}

// The totals go smallest first, and max_loss is in bits.
pub fn QuickRounder.new(outcomes: Size, totals: [u32], max_loss: F64) -> QuickRounder {
  // No total can lose 32 bits, so a higher limit is the same as that.
  limit = min(max_loss, 32.0) * ln_2
  error = placing.loss_error(outcomes, limit)

  // No loss surely meets a limit that's within the error of 0, and positions have to be exact as
  // floats. Otherwise no total is worth trying.
  is_useful = limit > error and outcomes <= max_total
  usable = totals.filter(total => is_useful and total <= max_total).map(total => F32(total))
  QuickRounder {
    outcomes,
    totals: usable,
    grouped_totals: usable.chunks(lane_count / group)
      .map(some_totals => lanes(k => some_totals.get(k / group) else 0.0)),
    met_below: F32(limit - error),
    missed_above: F32(limit + error),
  }
}

// Writes one table's shares and returns the position of their total, if it's sure of those.
pub simd fn QuickRounder.round(self, weights: [F64], edit shares: [u32]) -> Size? {
  require weights.size == @outcomes, shares.size == @outcomes

  if @totals.is_empty() { return none }

  // Each common size gets its own unrolled copy, which doesn't allocate.
  match weights.size {
    0..=8 => @round_on_stack<2>(weights, edit shares)
    9..=16 => @round_on_stack<4>(weights, edit shares)
    17..=24 => @round_on_stack<6>(weights, edit shares)
    else => {
      count = weights.size.ceil_div(group)
      var spread = List.filled(count, [0.0; lane_count]), slots = List.filled(count, Slot.new())
      @round_in(weights, edit spread, edit slots, edit shares)
    }
  }
}

inline fn QuickRounder.round_on_stack<count>(self, weights: [F64], edit shares: [u32]) -> Size? {
  require shares.size == weights.size

  var spread = [[0.0; lane_count]; count], slots = [Slot.new(); count]
  @round_in(weights, edit spread, edit slots, edit shares)
}

inline fn QuickRounder.round_in(
  self,
  weights: [F64],
  edit spread: [WideVector],
  edit slots: [Slot],
  edit shares: [u32],
) -> Size? {
  require shares.size == weights.size, slots.size == spread.size

  // The spare lanes hold impossible outcomes.
  for i, edit vector in spread {
    var some_weights = [0.0; group]
    for k in 0..group {
      some_weights[k] = if group * i + k < weights.size { weights[group * i + k] } else { 0.0 }
    }

    for k in 0..lane_count { vector[k] = some_weights[k % group] }
  }

  possible = placing.load<group>(spread, edit slots)
  for turn, total in @grouped_totals {
    floor = placing.scaled_floor<group>(total, slots)
    hopeful = lanes(k => {
      if (possible[k] <= total[k]) & (floor[k] <= @missed_above * total[k]) { 1.0 } else { 0.0 }
    })

    wanted = lanes_where(k => hopeful[k] > 0.0)
    if wanted == 0 { continue }

    placing.place<group>(total, edit slots, k => hopeful[k] > 0.0)
    loss = placing.loss<group>(total, slots)
    doubted = placing.in_doubt<group>(spread, slots, wanted)
    open = doubted | (wanted & lanes_where(k => loss[k] <= @missed_above))
    if open == 0 { continue }

    // The smallest total that isn't ruled out has to be a sure one.
    position = open.trailing_zeros() / group
    met = ~doubted & lanes_where(k => loss[k] < @met_below)
    if ((met >> (group * position)) & 1) == 0 { return none }

    for i, slot in slots {
      var whole = [u32(0); lane_count]
      for k in 0..lane_count { whole[k] = whole_number(slot.share[k]) }
      for k in 0..group {
        if group * i + k < shares.size { shares[group * i + k] = whole[group * position + k] }
      }
    }

    return turn * (lane_count / group) + position
  }

  none
}

// The level that each lane's table was rounded to, and a bit for each lane that's sure of it.
pub data Levels { levels: [u32; lane_count], sure: u16 }

// Rounds a table in each lane, in a fraction of the time that they'd take alone. There's a vector
// of weights for each outcome, and `held` gets the shares of each outcome and all those before it.
pub simd fn QuickRounder.round_together(
  self,
  weights: [WideVector],
  edit slots: [Slot],
  edit held: [[u32; lane_count]],
) -> Levels {
  require weights.size == @outcomes, slots.size == @outcomes, held.size == @outcomes

  possible = placing.load<1>(weights, edit slots)
  var level = @first_hopeful_levels(possible, slots), sure = u16(0)
  for _ in 0..@totals.size {
    total = @totals_at(level)
    wanted = lanes_where(k => possible[k] <= total[k])
    placing.place<1>(total, edit slots, k => possible[k] <= total[k])
    loss = placing.loss<1>(total, slots)
    best = wanted & ~placing.in_doubt<1>(weights, slots, wanted)
    sure = best & lanes_where(k => loss[k] < @met_below)

    // The lanes that miss the limit try the next total, while the others get the same answers
    // again.
    missed = best & lanes_where(k => loss[k] > @missed_above)
    if missed == 0 { break }
    level = lanes(k => if ((missed >> k) & 1) == 1 { level[k] + 1.0 } else { level[k] })
  }

  var sum = [F32(0); lane_count], levels = [u32(0); lane_count]
  for i, slot in slots {
    sum = lanes(k => sum[k] + slot.share[k])
    for k in 0..lane_count { held[i][k] = whole_number(sum[k]) }
  }

  for k in 0..lane_count { levels[k] = whole_number(level[k]) }
  Levels { levels, sure }
}

// Skips the totals that have too few shares, or whose rare outcomes alone would lose too much. If
// that's true of a total, it's true of all the smaller ones.
inline fn QuickRounder.first_hopeful_levels(self, possible: Vector, slots: [Slot]) -> Vector {
  var level = [F32(0); lane_count]
  for i in 0..@totals.size - 1 {
    total = @totals[i]
    floor = placing.scaled_floor<1>([total; lane_count], slots)
    skipped =
      lanes(k => if (possible[k] > total) | (floor[k] > @missed_above * total) { 1.0 } else { 0.0 })
    level = lanes(k => level[k] + skipped[k])
    if lanes_where(k => skipped[k] > 0.0) == 0 { break }
  }

  level
}

// A lane that has run out of totals gets 0.
inline fn QuickRounder.totals_at(self, level: Vector) -> Vector {
  var found = [F32(0); lane_count], position = F32(0)
  for total in @totals {
    found = lanes(k => if level[k] == position { total } else { found[k] })
    position += 1.0
  }

  found
}

// A lane that wasn't wanted can hold any float.
inline fn whole_number(share: F32) -> u32 { u32(share.to_int_clamped(0, max_total)) }
