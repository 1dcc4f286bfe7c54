// Slow, obvious versions of what the package does. They call none of its code.

import big { Nat }
import ./rates { Rate }

// Lists every way to divide the total among the outcomes, in the order of their indexes: the last
// outcome's share falls from the total to 0, and for each of those the others go the same way.
pub fn arrangements(outcomes: Int, total: u32) -> List<List<u32>> {
  if outcomes == 1 { return [[total]] }

  var all = List<List<u32>>()
  for rest in 0..=total {
    for others in arrangements(outcomes - 1, u32(rest)) { all.push(others + [u32(total - rest)]) }
  }

  all
}

pub fn binomial(n: Int, k: Int) -> Nat {
  if k > n { return Nat.zero() }

  var ways = Nat.from_u64(1)
  for i in 1..=k {
    product = ways.mul(Nat.from_u64(u64(n - k + i)))
    ways = (product.div_rem(Nat.from_u64(u64(i))) else panic("i isn't 0")).quotient
  }

  ways
}

// Draws the shares as stars with bars between them, and ranks the set of the bars' positions.
pub fn rank(shares: [u32]) -> Nat {
  var sum = Nat.zero()
  for bar in 1..shares.size { sum = sum.add(binomial(shares[..bar].sum() + bar - 1, bar)) }
  sum
}

// The Kullback-Leibler divergence in bits. It's infinite if a possible outcome has no share.
pub fn loss(weights: [F64], shares: [u32]) -> F64 {
  var sum = 0.0, bits = 0.0
  for weight in weights { sum += weight }
  for i, weight in weights {
    p = weight / sum
    q = F64(shares[i]) / F64(shares.sum())
    if p > 0.0 { bits += p * (p / q).log2() }
  }

  bits
}

pub fn least_loss(weights: [F64], total: u32) -> F64 {
  losses = arrangements(weights.size, total).map(shares => loss(weights, shares))
  losses.min() else panic("every total has an arrangement")
}

// Gives each possible outcome a share, and then each other share to the outcome that it helps most.
pub fn greedy_shares(weights: [F64], total: u32) -> List<u32> {
  var shares = weights.map(weight => if weight > 0.0 { u32(1) } else { u32(0) })
  while shares.sum() < total {
    gains = List.filled_by(weights.size, i => {
      if shares[i] == 0 { 0.0 } else { weights[i] * (F64(shares[i] + 1) / F64(shares[i])).ln() }
    })

    shares[gains.find_max_by(gain => gain) else panic("there are no outcomes")] += 1
  }

  shares
}

// The three promises at the end of SPEC.md.
pub fn keeps_promises(weights: [F64], total: u32, shares: [u32]) -> Bool {
  if shares.size != weights.size or shares.sum() != total { return false }
  for i, weight in weights {
    if (weight > 0.0) != (shares[i] > 0) { return false }
    for j, other in weights {
      if weight > other and shares[i] < shares[j] { return false }
    }
  }

  true
}

// A float that isn't negative, as an exact multiple of the smallest one.
fn exactly(number: F64) -> Nat {
  (exponent, fraction) = (Int(number.abs().bits() >> 52), number.bits() & ((1 << 52) - 1))
  if exponent == 0 { return Nat.from_u64(fraction) }
  Nat.from_u64(fraction | (1 << 52)).shl(exponent - 1)
}

// Counts the lines for which part / sum >= line * (1 - 1e-12), with no rounding.
pub fn band(outcomes: [Int], lines: [F64], weights: [F64]) -> Int {
  var part = Nat.zero(), sum = Nat.zero()
  for i, weight in weights {
    sum = sum.add(exactly(weight))
    if outcomes.has(i) { part = part.add(exactly(weight)) }
  }

  have = part.mul(exactly(1e12))
  var reached = List<F64>()
  for line in lines {
    need = sum.mul(exactly(line)).mul(Nat.from_u64(999_999_999_999))
    if have.compare(need) >= 0 and not reached.has(line) { reached.push(line) }
  }

  reached.size
}

// Whether two rates share an outcome, though neither's outcomes are a smaller part of the other's.
pub fn clash(one: [Int], other: [Int]) -> Bool {
  one.any(outcome => other.has(outcome))
    and one.all(outcome => other.has(outcome)) == other.all(outcome => one.has(outcome))
}

pub fn bands(watched: [Rate], weights: [F64]) -> List<Int> {
  watched.map(rate => band(rate.outcomes, rate.lines, weights))
}

pub fn bands_of_shares(watched: [Rate], shares: [u32]) -> List<Int> {
  bands(watched, shares.map(share => F64(share)))
}

// Every placing of the total that gives shares to just the possible outcomes, and keeps every band.
fn placings_in_bands(watched: [Rate], weights: [F64], total: u32) -> List<List<u32>> {
  var placings = arrangements(weights.size, total)
  placings.retain(shares => shares.map(share => share > 0) == weights.map(weight => weight > 0.0))
  for rate in watched {
    wanted = band(rate.outcomes, rate.lines, weights)
    band_of_sum =
      List.filled_by(total + 1, sum => band([0], rate.lines, [F64(sum), F64(total - sum)]))
    outcomes = Set.of(rate.outcomes).keys()
    placings.retain(shares => band_of_sum[outcomes.sum(i => Int(shares[i]))] == wanted)
  }

  placings
}

// Of placings that lose the same, this takes the one with the most shares for the earliest
// outcomes.
fn best_of(placings: [List<u32>], weights: [F64]) -> List<u32>? {
  least = try placings.map(shares => loss(weights, shares)).min()
  placings.filter(shares => loss(weights, shares) <= least + 1e-14).sorted().last()
}

// Tries every placing of a total that isn't the largest, and returns none if it's unusable.
pub fn watched_shares(watched: [Rate], weights: [F64], total: u32) -> List<u32>? {
  best = try best_of(placings_in_bands(watched, weights, total), weights)
  if keeps_promises(weights, total, best) { best } else { none }
}

// The same for the largest total, whose shares may be one move away from its best placing.
pub fn largest_shares(watched: [Rate], weights: [F64], total: u32) -> List<u32>? {
  var placings = placings_in_bands(watched, weights, total)
  best = try best_of(placings, weights)
  placings.retain(shares => moves_between(best, shares) <= 1)
  best_of(placings.filter(shares => keeps_promises(weights, total, shares)), weights)
}

fn moves_between(one: [u32], other: [u32]) -> Int {
  var moves = 0
  for i, share in one { moves += max(Int(share) - Int(other[i]), 0) }
  moves
}

// The shares of each usable total, given the totals smallest first.
pub fn usable_shares(watched: [Rate], weights: [F64], totals: [u32]) -> List<List<u32>> {
  totals.filter_map(total => {
    if total == totals.last() { return largest_shares(watched, weights, total) }
    watched_shares(watched, weights, total)
  })
}

// What stored shares shrink to, given the totals smallest first. A loss below 1e-12 counts as none.
pub fn shrunk(watched: [Rate], totals: [u32], stored: [u32], limit: F64) -> List<u32> {
  weights = stored.map(share => F64(share))
  for total in totals.filter(total => total < stored.sum()) {
    shares = watched_shares(watched, weights, total) else continue
    lost = loss(weights, shares)
    if (lost <= limit or lost < 1e-12) and not splits_a_tie(stored, shares) { return shares }
  }

  stored
}

fn splits_a_tie(stored: [u32], shares: [u32]) -> Bool {
  for i, share in stored {
    for j, other in stored {
      if share == other and shares[i] != shares[j] { return true }
    }
  }

  false
}
