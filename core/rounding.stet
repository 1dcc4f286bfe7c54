// Rounds probabilities to the whole-number shares of a total that lose the least information.
//
// The loss is the sum of p * log2(p / q), where q is an outcome's share of the total. Each further
// share lowers an outcome's term by less than the one before, so the best placing is the one that
// holds the most valuable shares. `place` takes all the shares that are worth more than an
// estimated price, and then adds or removes the few by which that misses the total.

part floors, proofs/price_floor

import ./memory { list_bytes }
import ./promises { keeps_order, keeps_possible, keeps_promises }
import ./vectors { lesser }

// A loss below this many bits can't be told from float error, and counts as none.
pub const negligible_loss = 1e-12

// A smaller chance counts as 0, since arithmetic on the tiniest floats is very slow. It's far too
// small to change a loss, or to earn a second share. Adding it keeps the logarithm of 0 finite.
const tiny_chance = 1e-100

const log2_e = 1.4426950408889634

// One table, prepared for rounding to several totals.
pub type Distribution {
  // The caller's numbers. Scaling can make two of them equal, or a tiny one zero, so it's these
  // that say which outcomes are possible, and which of two is likelier.
  pub readonly weights: List<F64>,

  // The weights scaled to add up to 1, and p * log2(p) for each of those.
  chances: List<F64>,
  log_terms: List<F64>,

  // 1 for each possible outcome and 0 for the others, so that sums over them need no branch.
  least_shares: List<F64>,
  pub readonly possible_outcomes: Size,
}
  where chances.size == weights.size
    and log_terms.size == weights.size
    and least_shares.size == weights.size
  claim every weight in @weights { is_weight(weight) }
  claim @possible_outcomes == @weights.count(weight => weight > 0.0)
  claim every chance in @chances { 0.0 <= chance <= 1.0 }
  claim every i, weight in @weights { @least_shares[i] == F64(Int(weight > 0.0)) }
  claim every i, weight in @weights {
    every j, other in @weights {
      if weight > other { @chances[i] >= @chances[j] }
    }
  }

pub fn is_weight(number: F64) -> Bool { 0.0 <= number <= F64.max_value() }

pub fn Distribution.of(weights: [F64]) -> Distribution {
  proved require every weight in weights { is_weight(weight) }
  proved require any weight in weights { weight > 0.0 }

  claim identical(result.weights[..], weights)
  claim never panics

  var chances = List.filled(weights.size, 0.0)
  var log_terms = copy chances, least_shares = copy chances

  // Dividing by the largest first keeps the sum and its inverse finite.
  var largest = 0.0, sum = 0.0
  for i, weight in weights {
    invariant every j in 0..i { weights[j] <= largest }
    invariant largest == 0.0 or any j in 0..i { weights[j] == largest }

    largest = if weight > largest { weight } else { largest }
  }

  for i, weight in weights {
    invariant every j in 0..i { identical(chances[j], weights[j] / largest) }
    invariant sum >= 0.0 and every j in 0..i { chances[j] <= sum }

    chances[i] = weight / largest
    sum += chances[i]
  }

  prove any j in 0..weights.size { chances[j] == 1.0 }
  scale = 1.0 / sum
  prove 0.0 <= scale <= 1.0
  prove every weight in weights { 0.0 <= chance_of(weight, largest, scale) <= 1.0 } by {
    scaled_is_chance(weight, largest, scale)
  }

  prove every weight in weights {
    every other in weights {
      if weight > other {
        chance_of(weight, largest, scale) >= chance_of(other, largest, scale)
      }
    }
  } by {
    scaling_keeps_order(other, weight, largest, scale)
  }

  for i in 0..weights.size {
    invariant every j in 0..i { identical(chances[j], chance_of(weights[j], largest, scale)) }

    invariant every j in i..weights.size { identical(chances[j], weights[j] / largest) }

    chance = zero_if_tiny(chances[i] * scale)
    chances[i] = chance
    log_terms[i] = chance * (chance + tiny_chance).log2()
    least_shares[i] = F64(Int(weights[i] > 0.0))
  }

  possible_outcomes = weights.count(weight => weight > 0.0)
  Distribution { weights, chances, log_terms, least_shares, possible_outcomes }
}

inline fn zero_if_tiny(chance: F64) -> F64 {
  if chance < tiny_chance { 0.0 } else { chance }
}

pub fn Distribution.of_shares(shares: [u32]) -> Distribution {
  proved require shares.sum() > 0

  claim identical(result.weights, shares.map(share => F64(share))) and result.possible_outcomes >= 1
  claim never panics

  Distribution.of(shares.map(share => F64(share)))
}

// No share gains more than one bit, apart from float error.
type Gain = F64 where 0.0 <= it <= 2.0

// Holds the logarithms that rounding needs, for each number of shares up to the largest total.
pub type Rounder {
  // log2(s), and what one more share adds to that. Both are 0 for no shares, so that an impossible
  // outcome adds nothing to the loss and gains nothing from a share.
  logs: List<F64>,
  gains: List<Gain>,
}
  claim @gains.size > 0 and @gains[0] == 0.0 and @logs.size == @gains.size
  claim @logs.size <= 1 << 32 and @logs[0] == 0.0 and every log in @logs { is_log(log) }
  claim every s in 1..@logs.size - 1 { is_log_step(@logs, s) }

// The most that float error changes the difference of two logarithms by.
const log_error = 2e-14

inline fn is_log(log: F64) -> Bool { 0.0 <= log <= 32.0 }

// From s to s + 1, the logarithm rises by an amount that's between its slopes at those two.
inline fn is_log_step(logs: [F64], s: Int) -> Bool {
  proved require 1 <= s < logs.size - 1

  log2_e / F64(s + 1) - log_error <= logs[s + 1] - logs[s] <= log2_e / F64(s) + log_error
}

pub spec fn Rounder.covers(self, total: u32) -> Bool { total < @gains.size }

pub fn Rounder.new(largest_total: u32) -> Rounder {
  size = Int(largest_total) + 1
  logs = List.filled_by(size, s => if s == 0 { 0.0 } else { F64(s).log2() })

  // A proof can't follow a logarithm, so this checks what the price floor relies on.
  if not logs.all(is_log) { panic("a logarithm is out of range") }
  for s in 1..size - 1 {
    if not is_log_step(logs, s) { panic("a logarithm is inexact") }
  }

  Rounder {
    logs,
    gains: List.filled_by(
      size,
      s => Gain(if s == 0 { 0.0 } else { (1.0 / F64(s)).log1p() * log2_e }),
    ),
  }
}

pub fn Rounder.bytes_needed(largest_total: u32) -> Int { 2 * list_bytes(8, Int(largest_total) + 1) }

// Writes the shares of the total that lose the least.
pub fn Rounder.place(self, source: Distribution, total: u32, edit shares: [u32]) {
  require shares.size == source.weights.size, 1 <= source.possible_outcomes <= total < @gains.size

  claim keeps_promises(source.weights, total, shares)
  claim never panics

  scale = source.shares_per_chance(total)
  var placed = u64(0)
  for i, chance in source.chances {
    invariant placed == shares[..i].sum()
    invariant placed <= source.weights[..i].count(weight => weight > 0.0) << 32

    shares[i] = u32(@nearest_share(chance * scale, total) * Int(source.weights[i] > 0.0))
    placed += shares[i]
  }

  prove every chance in source.chances {
    every other in source.chances {
      if chance >= other {
        @nearest_share(chance * scale, total) >= @nearest_share(other * scale, total)
      }
    }
  } by {
    nearest_keeps_order(self, other, chance, scale, total)
  }

  while placed < total {
    invariant placed == shares.sum()

    shares[@best_to_raise(source, shares)] += 1
    placed += 1
  }

  while placed > total {
    invariant placed == shares.sum()
    invariant keeps_order(source.weights, shares)

    proof one_can_spare(source.weights, shares)
    shares[@best_to_lower(source, shares)] -= 1
    placed -= 1
  }
}

// Returns the information that the shares lose, in bits.
pub fn Rounder.loss(self, source: Distribution, total: u32, shares: [u32]) -> F64 {
  require shares.size == source.weights.size
  proved require @covers(total) and shares.sum() == total

  spec sum = @loss_of_first(source, total, shares, shares.size)

  claim identical(result, if sum < negligible_loss { 0.0 } else { sum })
  claim never panics

  log_total = @logs[total]
  var loss = 0.0
  for i, share in shares {
    loss += source.log_terms[i] + source.chances[i] * (log_total - @logs[share])
  }

  if loss < negligible_loss { 0.0 } else { loss }
}

// Each outcome that's too rare for a whole share gets one anyway, so the others divide the rest.
fn Distribution.shares_per_chance(self, total: u32) -> F64 {
  claim 0.0 <= result <= F64.max_value()

  var shares_left = F64(total), chance_left = 0.0
  for i, chance in @chances {
    rare = F64(Int(chance * F64(total) < 1.0))
    chance_left += (1.0 - rare) * chance
    shares_left -= rare * @least_shares[i]
  }

  // If there are as many outcomes as shares, float error can make them all seem rare.
  scale = shares_left / chance_left
  if 0.0 <= scale <= F64.max_value() { scale } else { 0.0 }
}

// Rounds a possible outcome's ideal share. It goes up from the logarithmic mean of its two
// neighbors, which is a little under halfway, since a share too few costs more than one too many.
fn Rounder.nearest_share(self, ideal: F64, total: u32) -> Int {
  require 1 <= total < @gains.size

  claim never panics

  below = ideal.to_int_clamped(1, total)
  min(below + Int(ideal * @gains[below] > log2_e), total)
}

// What one more share gains, for each unit of an outcome's chance.
pub fn Rounder.unit_gain(self, share: u32) -> F64 {
  proved require @covers(share)

  @gains[share]
}

// What an outcome that has some shares gains from one more.
fn Rounder.gain(self, source: Distribution, outcome: Size, share: u32) -> F64 {
  claim 0.0 <= result <= 2.0
  claim if share == 0 { result == 0.0 }

  source.chances[outcome] * @gains[share]
}

// Finds the outcome that gains most from another share. A tie goes to the likelier outcome, and
// then to the earlier one.
fn Rounder.best_to_raise(self, source: Distribution, shares: [u32]) -> Size {
  proved require keeps_possible(source.weights, shares)
  proved require every share in shares { share < @gains.size }
  proved require any weight in source.weights { weight > 0.0 }

  claim result < shares.size and shares[result] > 0
  claim every i, weight in source.weights {
    if weight > source.weights[result] { shares[i] != shares[result] }
  }

  claim never panics

  var best: Size = 0, best_gain = -1.0
  for i, share in shares {
    invariant best < shares.size
      and best_gain == if i == 0 { -1.0 } else { @gain(source, best, shares[best]) }
    invariant every j in 0..i {
      @gain(source, j, shares[j]) <= best_gain
        and if source.weights[j] > source.weights[best] { @gain(source, j, shares[j]) < best_gain }
    }

    gain = @gain(source, i, share)
    if gain > best_gain or (gain == best_gain and source.weights[i] > source.weights[best]) {
      (best, best_gain) = (i, gain)
    }
  }

  prove every i, weight in source.weights {
    if weight > source.weights[best] { @gain(source, i, shares[best]) >= best_gain }
  }

  best
}

// Finds the outcome that loses least by giving up a share that isn't its last. A tie goes to the
// less likely outcome, and then to the later one.
fn Rounder.best_to_lower(self, source: Distribution, shares: [u32]) -> Size {
  proved require shares.size == source.weights.size
  proved require every share in shares { share <= @gains.size }
  proved require any share in shares { share > 1 }

  claim result < shares.size and shares[result] > 1
  claim every i, weight in source.weights {
    if weight < source.weights[result] { shares[i] != shares[result] }
  }

  claim never panics

  var best: Size = 0, best_cost = F64.infinity()
  for i, share in shares {
    invariant best < shares.size
    invariant if best_cost == F64.infinity() {
      every j in 0..i { shares[j] <= 1 }
    } else {
      shares[best] > 1 and best_cost == @gain(source, best, shares[best] - 1)
    }

    invariant every j in 0..i {
      if shares[j] > 1 {
        @gain(source, j, shares[j] - 1) >= best_cost
          and if source.weights[j] < source.weights[best] {
            @gain(source, j, shares[j] - 1) > best_cost
          }
      }
    }

    if share <= 1 { continue }
    cost = @gain(source, i, share - 1)
    if cost < best_cost or (cost == best_cost and source.weights[i] <= source.weights[best]) {
      (best, best_cost) = (i, cost)
    }
  }

  best
}

// With more shares than possible outcomes, one of them has a share to spare.
proof fn one_can_spare(weights: [F64], shares: [u32]) {
  require keeps_possible(weights, shares)
  require shares.sum() > weights.count(weight => weight > 0.0)

  claim any share in shares { share > 1 }

  last = shares.size - 1
  if shares[last] <= 1 { one_can_spare(weights[..last], shares[..last]) }
}

spec fn chance_of(weight: F64, largest: F64, scale: F64) -> F64 {
  opaque

  zero_if_tiny(weight / largest * scale)
}

proof fn scaling_keeps_order(low: F64, high: F64, largest: F64, scale: F64) {
  require 0.0 <= low <= high <= largest, 0.0 < largest <= F64.max_value(), 0.0 <= scale <= 1.0

  claim chance_of(low, largest, scale) <= chance_of(high, largest, scale)

  prove 0.0 <= low / largest <= high / largest <= 1.0
  prove low / largest * scale <= high / largest * scale
}

proof fn scaled_is_chance(weight: F64, largest: F64, scale: F64) {
  require 0.0 <= weight <= largest, 0.0 < largest <= F64.max_value(), 0.0 <= scale <= 1.0

  claim 0.0 <= chance_of(weight, largest, scale) <= 1.0

  prove 0.0 <= weight / largest <= 1.0
}

proof fn nearest_keeps_order(rounder: Rounder, low: F64, high: F64, scale: F64, total: u32) {
  require 0.0 <= low, high <= 1.0, 0.0 <= scale <= F64.max_value(), 1 <= total < rounder.gains.size

  claim if low <= high {
    rounder.nearest_share(low * scale, total) <= rounder.nearest_share(high * scale, total)
  }

  if low <= high {
    prove low * scale <= high * scale
    prove (low * scale).to_int_clamped(1, total) <= (high * scale).to_int_clamped(1, total)
    gain = rounder.gains[(low * scale).to_int_clamped(1, total)]
    prove high * scale <= F64.max_value()
    prove low * scale * gain <= high * scale * gain
  }
}
