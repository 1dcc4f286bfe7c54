// Places shares as rounding.stet does, but for several tables or totals at once, in vectors of
// 32-bit floats. Losses here are in nats.
//
// Each table has `group` neighboring lanes in every slot, and its outcomes fill those in the first
// slot before the next. What's known of a whole table, such as its total, is in all of its lanes.
//
// An outcome with the chance p gains p * ln(1 + 1/s) from a share beyond its first s. The inverse
// square of that is the share's *price*, which is very nearly (s² + s + 1/12) / p². The best
// placing is the one in which every share that's taken is cheaper than every share that's left.

part proofs/placing

import ./rounding { is_weight }
import ./vectors {
  Lane, Vector, WideVector, both, greater, has_lane, lane_count, lanes, lanes_where, lesser,
  ln_error, ln_from_below, max_across, min_across, rough_ln, sum_across,
}

// The 1/12 in a price is really 0.081369 for s = 1, and rises toward 1/12.
const least_offset = F32(0.0813)
const usual_offset = F32(0.0822)
const most_offset = F32(0.0834)

// The most that one rounding changes a 32-bit float by, as a fraction of it.
const rounding_error = 6e-8

// A price has the error of 8 roundings, and two prices are compared.
const price_margin = F32(1.0 + 20.0 * rounding_error)

// Past this, that margin is so much of a share that most tables would be too close to call.
pub const max_total = 1 << 20

// A smaller chance is raised to this, which keeps its price finite and is far too small to matter.
const least_chance = F32(1e-12)

// Weights with a sum outside these could overflow, or lose bits.
const least_sum = F32(1e-20)
const most_sum = F32(1e30)

const zeros = [F32(0); lane_count]
const infinities = [F32.infinity(); lane_count]

pub type Whole = u32 where it <= max_total

// What's known of the outcome in each lane.
pub type Slot {
  chance: Vector = zeros,
  inverse_square: Vector = zeros,

  // 1 if the outcome is possible, and 0 if not.
  least_share: Vector = zeros,
  share: Vector = zeros,
  move_price: Vector = zeros,

  // The share that `place` ended with.
  pub readonly whole: [Whole; lane_count] = [0; lane_count],
}

pub inline fn Slot.new() -> Slot { Slot {} }

// Each table's sum of weights, and its number of possible outcomes. That's infinite if its weights
// can't be used.
pub data Loaded { sum: Vector, possible: Vector }

pub inline fn load<group>(weights: [WideVector], edit slots: [Slot]) -> Loaded {
  require slots.size == weights.size

  claim is_priced(weights, result.sum, slots)
  claim every k in 0..lane_count {
    if result.possible[k] < F32.infinity() { is_usable<group>(weights, result.sum, k) }
  }

  claim never panics

  own = load_lanes(weights, edit slots)
  sum = sum_across<group>(own.sum)
  possible = sum_across<group>(own.possible)
  set_prices(proof_only(weights), sum, edit slots)
  usable = lanes(k => if is_in_range(sum[k]) { possible[k] } else { F32.infinity() })
  Loaded { sum, possible: usable }
}

inline fn is_in_range(sum: F32) -> Bool { (sum > least_sum) & (sum < most_sum) }

// Adds up each lane by itself. A negative weight makes its sum infinite.
inline fn load_lanes(weights: [WideVector], edit slots: [Slot]) -> Loaded {
  require slots.size == weights.size

  claim every i, slot in slots { slot.has_weights(weights[i]) }
  claim are_weights_where_finite(weights, result.sum)

  var sum = zeros, possible = zeros
  for i, edit slot in slots {
    invariant every j in 0..i { slots[j].has_weights(weights[j]) }
    invariant are_weights_where_finite(weights[..i], sum)

    weight = weights[i]
    chance = lanes(k => F32(weight[k]))
    least_share = lanes(k => least_share_of(weight[k]))
    sum = lanes(k => if weight[k] < 0.0 { F32.infinity() } else { sum[k] + chance[k] })
    possible = lanes(k => possible[k] + least_share[k])
    slot.chance = chance
    slot.least_share = least_share
  }

  Loaded { sum, possible }
}

inline fn set_prices(weights: ProofOnly<List<WideVector>>, sum: Vector, edit slots: [Slot]) {
  proved require slots.size == weights.size
  proved require every i, slot in slots { slot.has_weights(weights[i]) }

  claim is_priced(weights, sum, slots)

  scale = lanes(k => 1.0 / sum[k])
  for edit slot in slots {
    chance = lanes(k => scaled(slot.chance[k], scale[k], slot.least_share[k]))
    slot.chance = chance
    slot.inverse_square = lanes(k => inverse_square(chance[k]))
  }
}

inline fn least_share_of(weight: F64) -> F32 {
  if weight > 0.0 { 1.0 } else { 0.0 }
}

inline fn scaled(weight: F32, scale: F32, least_share: F32) -> F32 {
  greater(weight * scale, least_share * least_chance)
}

inline fn inverse_square(chance: F32) -> F32 { 1.0 / (chance * chance) }

// Returns the total times a loss that no shares can get below, as `Rounder.rarity_floor` explains.
pub inline fn scaled_rarity_floor<group>(total: Vector, slots: [Slot]) -> Vector {
  var floor = zeros
  for slot in slots {
    floor = lanes(k => {
      ideal = slot.chance[k] * total[k]
      excess = slot.least_share[k] - ideal
      if excess > 0.0 { floor[k] + ideal.mul_add(ln_from_below(ideal), excess) } else { floor[k] }
    })
  }

  sum_across<group>(floor)
}

// The price of the share that follows some others, before it's divided by the chance's square.
inline fn price_after(shares: F32, offset: F32) -> F32 { shares.mul_add(shares + 1.0, offset) }

// Takes all the shares below an estimated price, and then moves the few by which that misses. A
// table that `is_wanted` needs a share for each possible outcome, and the others get any numbers.
// Nothing is proved about these shares, so they have to be checked. It returns the lanes that it
// didn't finish.
pub inline fn place<group>(total: Vector, edit slots: [Slot], is_wanted: fn(Lane) -> Bool) -> u16 {
  claim has_same_prices(slots, old slots)
  claim never panics

  // Each outcome that's too rare for a whole share gets one anyway, so the others divide the rest.
  var excess = zeros
  for slot in slots {
    excess =
      lanes(k => excess[k] + greater(slot.chance[k].mul_add(-total[k], slot.least_share[k]), 0.0))
  }

  excess = sum_across<group>(excess)
  var placed = zeros
  for edit slot in slots {
    share = lanes(k => {
      ideal = slot.chance[k] * (total[k] - excess[k])
      below = ideal.floor()
      nearest = if ideal * ideal > price_after(below, usual_offset) { below + 1.0 } else { below }
      greater(nearest, slot.least_share[k])
    })

    placed = lanes(k => placed[k] + share[k])
    slot.share = share
  }

  placed = sum_across<group>(placed)
  var missing = lanes(k => if is_wanted(k) { total[k] - placed[k] } else { 0.0 })

  // The estimate is off by less than two shares for each outcome, so only float trouble could use
  // up these moves.
  for _ in 0..2 * group * slots.size {
    if lanes_where(k => missing[k] != 0.0) == 0 { break }

    step = lanes(k => greater(lesser(missing[k], 1.0), -1.0))
    move_one<group>(step, edit slots)
    missing = lanes(k => missing[k] - step[k])
  }

  for edit slot in slots { slot.whole = whole_numbers(slot.share) }

  lanes_where(k => missing[k] != 0.0)
}

// A lane that wasn't wanted can hold any float.
pub inline fn whole_numbers(vector: Vector) -> [Whole; lane_count] {
  var whole = [Whole(0); lane_count]
  for k in 0..lane_count { whole[k] = u32(vector[k].to_int_clamped(0, max_total)) }
  whole
}

// Where step is 1 this takes the cheapest share that's left, and where it's -1 it gives back the
// dearest, unless that's an outcome's last. In a tie, the earlier outcome ends up with more.
inline fn move_one<group>(step: Vector, edit slots: [Slot]) {
  claim has_same_prices(slots, old slots)

  var best = infinities
  for edit slot in slots {
    move_price = lanes(k => {
      others = slot.share[k] + lesser(step[k], 0.0)
      price = price_after(others, usual_offset) * (slot.inverse_square[k] * step[k])
      if others > 0.0 { price } else { F32.infinity() }
    })

    best = lanes(k => lesser(move_price[k], best[k]))
    slot.move_price = move_price
  }

  // An outcome's turn is its position times the step, and the lowest turn wins a tie.
  best = min_across<F32, group>(best)
  first_turn = lanes(k => F32(k % group) * step[k])
  var chosen = infinities, turn = first_turn
  for slot in slots {
    chosen =
      lanes(k => if slot.move_price[k] == best[k] { lesser(turn[k], chosen[k]) } else { chosen[k] })
    turn = lanes(k => turn[k] + F32(group) * step[k])
  }

  chosen = min_across<F32, group>(chosen)
  turn = first_turn
  for edit slot in slots {
    slot.share =
      lanes(k => if turn[k] == chosen[k] { slot.share[k] + step[k] } else { slot.share[k] })
    turn = lanes(k => turn[k] + F32(group) * step[k])
  }
}

pub inline fn loss<group>(total: Vector, slots: [Slot]) -> Vector {
  var sum = zeros
  for slot in slots {
    sum = lanes(k => {
      ratio = slot.chance[k] * total[k] / greater(slot.share[k], 1.0)
      slot.chance[k].mul_add(rough_ln(ratio), sum[k])
    })
  }

  sum_across<group>(sum)
}

// The most that `loss` or a floor can be too high or low by, near a true loss. Adding up the
// weights costs a rounding for each outcome, and so does adding up the terms, whose sizes come to
// at most the loss plus 2.
pub fn loss_error(outcomes: Size, near: F64) -> F64 {
  (3.0 * F64(outcomes) + 16.0) * rounding_error * (1.0 + near) + ln_error
}

// The most that the last share taken can cost. An outcome's first share is free.
inline fn Slot.last_price(self, k: Lane) -> F32 {
  price = exact_price_after(i32(@whole[k]) - 1, most_offset) * @inverse_square[k]
  if @whole[k] > 1 { price } else { 0.0 }
}

// The least that another share can cost. It's infinite for an impossible outcome.
inline fn Slot.next_price(self, k: Lane) -> F32 {
  exact_price_after(i32(@whole[k]), least_offset) * @inverse_square[k]
}

// This is `price_after` with no rounding of `shares + 1` for a proof to rule out.
inline fn exact_price_after(shares: i32, offset: F32) -> F32 {
  F32(shares).mul_add(F32(shares +% 1), offset)
}

// Says which of the wanted lanes have shares that are too close to call. The others' are the best.
pub inline fn in_doubt<group>(weights: [WideVector], slots: [Slot], wanted: u16) -> u16 {
  require slots.size == weights.size

  claim every k in 0..lane_count {
    if has_lane(wanted, k) and not has_lane(result, k) { is_settled<group>(weights, slots, k) }
  }

  claim never panics

  prices = edge_prices<group>(slots)
  overlapping = lanes_where(k => prices.dearest[k] >= prices.cheapest[k])
  prove every k in 0..lane_count {
    if not has_lane(overlapping, k) { is_settled<group>(weights, slots, k) }
  } by {
    apart_is_settled<group>(weights, slots, prices, k)
  }

  if both(wanted, overlapping) == 0 { return 0 }

  // Outcomes with the very same weight have the same prices, so `place` has settled their ties. The
  // shares are still the best if only such outcomes are close.
  close = close_weights(weights, slots, prices)
  lightest = min_across<F64, group>(close.lightest)
  heaviest = max_across<F64, group>(close.heaviest)
  unequal = lanes_where(k => lightest[k] < heaviest[k])
  prove every k in 0..lane_count {
    if not has_lane(unequal, k) { is_settled<group>(weights, slots, k) }
  } by {
    tie_is_settled<group>(weights, slots, prices, close, k, lightest[k], heaviest[k])
  }

  both(wanted, unequal)
}

// A table's dearest share that's taken, with a margin, and its cheapest that's left.
data EdgePrices { dearest: Vector, cheapest: Vector }

inline fn edge_prices<group>(slots: [Slot]) -> EdgePrices {
  claim result.bounds<group>(slots)

  var dearest = zeros, cheapest = infinities
  for i, slot in slots {
    invariant every k in 0..lane_count { dearest[k] >= 0.0 and not cheapest[k].is_nan() }
    invariant every j in 0..i {
      every k in 0..lane_count { slots[j].is_within(k, dearest[k], cheapest[k]) }
    }

    dearest = lanes(k => greater(slot.last_price(k), dearest[k]))
    cheapest = lanes(k => lesser(slot.next_price(k), cheapest[k]))
  }

  with_margin = lanes(k => dearest[k] * price_margin)
  prove every k in 0..lane_count { with_margin[k] >= dearest[k] }
  EdgePrices {
    dearest: max_across<F32, group>(with_margin),
    cheapest: min_across<F32, group>(cheapest),
  }
}

// Whether the outcome's last share might be worth less than one that's left, or its next share more
// than one that's taken.
inline fn Slot.is_close(self, k: Lane, prices: EdgePrices) -> Bool {
  (@last_price(k) * price_margin >= prices.cheapest[k]) | (@next_price(k) <= prices.dearest[k])
}

data WeightRange { lightest: WideVector, heaviest: WideVector }

inline fn close_weights(weights: [WideVector], slots: [Slot], prices: EdgePrices) -> WeightRange {
  require slots.size == weights.size

  claim result.covers_close(weights, slots, prices, slots.size)

  var range = WeightRange { lightest: [F64.infinity(); lane_count], heaviest: [0.0; lane_count] }
  for i, slot in slots {
    invariant range.covers_close(weights, slots, prices, i)

    range = range.widened(weights[i], slot, prices)
  }

  range
}

inline fn WeightRange.widened(
  self,
  weight: WideVector,
  slot: Slot,
  prices: EdgePrices,
) -> WeightRange {
  claim every k in 0..lane_count {
    result.is_widened(self, k, slot.is_close(k, prices), weight[k])
  }

  var range = copy self
  for k in 0..lane_count {
    is_close = slot.is_close(k, prices)
    range.lightest[k] = if is_close { lesser(weight[k], @lightest[k]) } else { @lightest[k] }
    range.heaviest[k] = if is_close { greater(weight[k], @heaviest[k]) } else { @heaviest[k] }
  }

  range
}
