// Places shares as rounding.stet does, but for several tables or totals at once, in vectors of
// 32-bit floats. Losses here are in nats.
//
// Each table has `group` neighboring lanes in every slot, and its outcomes fill those in the first
// slot before the next. What's known of a whole table, such as its total, is in all of its lanes.
//
// An outcome with the chance p gains p * ln(1 + 1/s) from a share beyond its first s. The inverse
// square of that is the share's *price*, which is very nearly (s² + s + 1/12) / p². The best
// placing is the one in which every share that's taken is cheaper than every share that's left.

import ./vectors {
  Lane, Vector, WideVector, greater, lane_count, lanes, lanes_where, lesser, ln_error,
  ln_from_below, max_across, min_across, rough_ln, sum_across,
}

// The 1/12 in a price is really 0.081369 for s = 1, and rises toward 1/12.
const least_offset = F32(0.0813)
const usual_offset = F32(0.0822)
const most_offset = F32(0.0834)

// The most that one rounding changes a 32-bit float by, as a fraction of it.
const rounding_error = 6e-8

// A price has the error of 8 roundings, and two prices are compared.
const price_margin = F32(1.0 + 20.0 * rounding_error)

// Past this, that margin is so much of a share that most tables would be too close to call.
pub const max_total = 1 << 20

// A smaller chance is raised to this, which keeps its price finite and is far too small to matter.
const least_chance = F32(1e-12)

// Weights with a sum outside these could overflow, or lose bits.
const least_sum = F32(1e-20)
const most_sum = F32(1e30)

const zeros = [F32(0); lane_count]
const infinities = [F32.infinity(); lane_count]

// What's known of the outcome in each lane.
pub type Slot {
  chance: Vector = zeros,
  inverse_square: Vector = zeros,

  // 1 if the outcome is possible, and 0 if not.
  least_share: Vector = zeros,
  pub readonly share: Vector = zeros,
  move_price: Vector = zeros,
}

pub inline fn Slot.new() -> Slot { Slot {} }

// Returns each table's number of possible outcomes, or infinity if its weights can't be used.
pub inline fn load<group>(weights: [WideVector], edit slots: [Slot]) -> Vector {
  require slots.size == weights.size

  var sum = zeros, possible = zeros
  for i, edit slot in slots {
    weight = weights[i]
    chance = lanes(k => F32(weight[k]))
    least_share = lanes(k => if weight[k] > 0.0 { 1.0 } else { 0.0 })
    sum = lanes(k => sum[k] + chance[k])
    possible =
      lanes(k => if weight[k] < 0.0 { F32.infinity() } else { possible[k] + least_share[k] })
    slot.chance = chance
    slot.least_share = least_share
  }

  sum = sum_across<group>(sum)
  possible = sum_across<group>(possible)
  scale = lanes(k => 1.0 / sum[k])
  for edit slot in slots {
    chance = lanes(k => greater(slot.chance[k] * scale[k], slot.least_share[k] * least_chance))
    slot.chance = chance
    slot.inverse_square = lanes(k => 1.0 / (chance[k] * chance[k]))
  }

  lanes(k => if (sum[k] > least_sum) & (sum[k] < most_sum) { possible[k] } else { F32.infinity() })
}

// Returns the total times a loss that no shares can get below, as `Rounder.loss_floor` explains.
pub inline fn scaled_floor<group>(total: Vector, slots: [Slot]) -> Vector {
  var floor = zeros
  for slot in slots {
    floor = lanes(k => {
      ideal = slot.chance[k] * total[k]
      excess = slot.least_share[k] - ideal
      if excess > 0.0 { floor[k] + ideal.mul_add(ln_from_below(ideal), excess) } else { floor[k] }
    })
  }

  sum_across<group>(floor)
}

// The price of the share that follows some others, before it's divided by the chance's square.
inline fn price_after(shares: F32, offset: F32) -> F32 { shares.mul_add(shares + 1.0, offset) }

// Takes all the shares below an estimated price, and then moves the few by which that misses. A
// table that `is_wanted` needs a share for each possible outcome, and the others get any numbers.
pub inline fn place<group>(total: Vector, edit slots: [Slot], is_wanted: fn(Lane) -> Bool) {
  // Each outcome that's too rare for a whole share gets one anyway, so the others divide the rest.
  var excess = zeros
  for slot in slots {
    excess =
      lanes(k => excess[k] + greater(slot.chance[k].mul_add(-total[k], slot.least_share[k]), 0.0))
  }

  excess = sum_across<group>(excess)
  var placed = zeros
  for edit slot in slots {
    share = lanes(k => {
      ideal = slot.chance[k] * (total[k] - excess[k])
      below = ideal.floor()
      nearest = if ideal * ideal > price_after(below, usual_offset) { below + 1.0 } else { below }
      greater(nearest, slot.least_share[k])
    })

    placed = lanes(k => placed[k] + share[k])
    slot.share = share
  }

  placed = sum_across<group>(placed)
  var missing = lanes(k => if is_wanted(k) { total[k] - placed[k] } else { 0.0 })
  while lanes_where(k => missing[k] != 0.0) != 0 {
    step = lanes(k => greater(lesser(missing[k], 1.0), -1.0))
    move_one<group>(step, edit slots)
    missing = lanes(k => missing[k] - step[k])
  }
}

// Where step is 1 this takes the cheapest share that's left, and where it's -1 it gives back the
// dearest, unless that's an outcome's last. In a tie, the earlier outcome ends up with more.
inline fn move_one<group>(step: Vector, edit slots: [Slot]) {
  var best = infinities
  for edit slot in slots {
    move_price = lanes(k => {
      others = slot.share[k] + lesser(step[k], 0.0)
      price = price_after(others, usual_offset) * (slot.inverse_square[k] * step[k])
      if others > 0.0 { price } else { F32.infinity() }
    })

    best = lanes(k => lesser(move_price[k], best[k]))
    slot.move_price = move_price
  }

  // An outcome's turn is its position times the step, and the lowest turn wins a tie.
  best = min_across<F32, group>(best)
  first_turn = lanes(k => F32(k % group) * step[k])
  var chosen = infinities, turn = first_turn
  for slot in slots {
    chosen =
      lanes(k => if slot.move_price[k] == best[k] { lesser(turn[k], chosen[k]) } else { chosen[k] })
    turn = lanes(k => turn[k] + F32(group) * step[k])
  }

  chosen = min_across<F32, group>(chosen)
  turn = first_turn
  for edit slot in slots {
    slot.share =
      lanes(k => if turn[k] == chosen[k] { slot.share[k] + step[k] } else { slot.share[k] })
    turn = lanes(k => turn[k] + F32(group) * step[k])
  }
}

pub inline fn loss<group>(total: Vector, slots: [Slot]) -> Vector {
  var sum = zeros
  for slot in slots {
    sum = lanes(k => {
      ratio = slot.chance[k] * total[k] / greater(slot.share[k], 1.0)
      slot.chance[k].mul_add(rough_ln(ratio), sum[k])
    })
  }

  sum_across<group>(sum)
}

// The most that `loss` or a floor can be too high or low by, near a true loss. Adding up the
// weights costs a rounding for each outcome, and so does adding up the terms, whose sizes come to
// at most the loss plus 2.
pub fn loss_error(outcomes: Size, near: F64) -> F64 {
  (3.0 * F64(outcomes) + 16.0) * rounding_error * (1.0 + near) + ln_error
}

// The most that the last share taken can cost. An outcome's first share is free.
inline fn Slot.last_price(self, k: Lane) -> F32 {
  price = @share[k].mul_add(@share[k] - 1.0, most_offset) * @inverse_square[k]
  if @share[k] > 1.0 { price } else { 0.0 }
}

// The least that another share can cost. It's infinite for an impossible outcome.
inline fn Slot.next_price(self, k: Lane) -> F32 {
  price_after(@share[k], least_offset) * @inverse_square[k]
}

// Says which of the wanted lanes have shares that are too close to call. The others' are the best.
pub inline fn in_doubt<group>(weights: [WideVector], slots: [Slot], wanted: u16) -> u16 {
  require slots.size == weights.size

  var dearest = zeros, cheapest = infinities
  for slot in slots {
    dearest = lanes(k => greater(slot.last_price(k), dearest[k]))
    cheapest = lanes(k => lesser(slot.next_price(k), cheapest[k]))
  }

  dearest = max_across<F32, group>(lanes(k => dearest[k] * price_margin))
  cheapest = min_across<F32, group>(cheapest)
  if (wanted & lanes_where(k => dearest[k] >= cheapest[k])) == 0 { return 0 }

  // Outcomes with the very same weight have the same prices, so `place` has settled their ties. The
  // shares are still the best if only such outcomes are close.
  var lightest = [F64.infinity(); lane_count], heaviest = [0.0; lane_count]
  for i, slot in slots {
    for k in 0..lane_count {
      is_close =
        (slot.last_price(k) * price_margin >= cheapest[k]) | (slot.next_price(k) <= dearest[k])
      lightest[k] = if is_close { lesser(weights[i][k], lightest[k]) } else { lightest[k] }
      heaviest[k] = if is_close { greater(weights[i][k], heaviest[k]) } else { heaviest[k] }
    }
  }

  lightest = min_across<F64, group>(lightest)
  heaviest = max_across<F64, group>(heaviest)
  wanted & lanes_where(k => lightest[k] < heaviest[k])
}
