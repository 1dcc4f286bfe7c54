// Random tables for the tests. Each has at least one possible outcome.

import random
import ./plain
import ./rates { Rate }

// Weights that are spread over up to six orders of magnitude, with some zeros and some ties.
pub fn skewed(edit rng: random.Rng, outcomes: Int) -> List<F64> {
  spread = 14.0 * rng.float()
  var weights = List.filled_by(outcomes, _ => match rng.below(6) {
    0 => 0.0
    1 => 0.125
    else => (-spread * rng.float()).exp()
  })

  weights[rng.below(outcomes)] = 1.0
  weights
}

// Weights from the ends of a float's range, and ones that differ only in their last bits.
pub fn awkward(edit rng: random.Rng, outcomes: Int) -> List<F64> {
  bases = [0.0, 1e-310, 1e-300, 1e-9, 0.1, 1.0 / 3.0, 0.9999999999999998, 1e300, 1.7e308]
  common = bases[rng.below(bases.size)]
  var weights = List.filled_by(outcomes, _ => {
    base = if rng.below(3) == 0 { bases[rng.below(bases.size)] } else { common }
    F64.from_bits(base.bits() + u64(rng.below(4)))
  })

  weights[rng.below(outcomes)] = F64.from_bits(common.bits() + 1)
  weights
}

// Deals out a total in runs of random lengths, so that some shares are large and others are 0.
pub fn shares(edit rng: random.Rng, outcomes: Int, total: u32) -> List<u32> {
  var dealt = List.filled(outcomes, u32(0)), left = total
  longest = 1 + rng.below(total)
  while left > 0 {
    run = u32(1 + rng.below(min(longest, left)))
    dealt[rng.below(outcomes)] += run
    left -= run
  }

  dealt
}

// Small counts, which have many ties. Some are then scaled, so that they aren't whole.
pub fn counts(edit rng: random.Rng, outcomes: Int) -> List<F64> {
  scale = if rng.below(2) == 0 { 1.0 } else { 1.0 / 37.0 }
  most = 2 + rng.below(6)
  var weights = List.filled_by(outcomes, _ => scale * F64(rng.below(most)))
  weights[rng.below(outcomes)] = scale * F64(1 + rng.below(300))
  weights
}

// Weights with which two outcomes gain almost exactly the same from the total's last share.
pub fn close_call(edit rng: random.Rng, outcomes: Int, total: u32) -> List<F64> {
  dealt = shares(edit rng, outcomes, total - 1)
  var weights = dealt.map(share => F64(share))
  for _ in 0..2 {
    outcome = rng.below(outcomes)
    nudge = (rng.float() - 0.5) * (-5.0 - 30.0 * rng.float()).exp()
    if dealt[outcome] > 0 {
      weights[outcome] = (1.0 + nudge) / (1.0 / F64(dealt[outcome])).log1p()
    }
  }

  weights
}

// One of the kinds above.
pub fn any_kind(edit rng: random.Rng, outcomes: Int, total: u32) -> List<F64> {
  match rng.below(4) {
    0 => skewed(edit rng, outcomes)
    1 => awkward(edit rng, outcomes)
    2 => counts(edit rng, outcomes)
    else => close_call(edit rng, outcomes, max(total, 2))
  }
}

// Small counts with none far ahead, so that even a small total has a choice to make.
pub fn even(edit rng: random.Rng, outcomes: Int) -> List<F64> {
  most = 2 + rng.below(12)
  var weights = List.filled_by(outcomes, _ => F64(rng.below(most)))
  weights[rng.below(outcomes)] += 1.0
  weights
}

// Counts that are mostly equal or nearly so, which a band easily puts out of order.
pub fn crowded(edit rng: random.Rng, outcomes: Int) -> List<F64> {
  List.filled_by(outcomes, i => match rng.below(8) {
    0 if i > 0 => 0.0
    1 | 2 => 331.0
    else => F64(100 + rng.below(4))
  })
}

// Rates that nest. Most lines are at or near a rate's value in the table, where they get in the
// way.
pub fn rates_for(edit rng: random.Rng, weights: [F64]) -> List<Rate> {
  largest = weights.max() else panic("a table has an outcome")
  var chosen = List<Rate>()
  for _ in 0..=rng.below(2 * weights.size) {
    outcomes = List.filled_by(1 + rng.below(weights.size), _ => rng.below(weights.size))
    if chosen.any(rate => plain.clash(rate.outcomes, outcomes)) { continue }

    value = Set.of(outcomes).keys().sum(i => weights[i] / largest)
      / weights.sum(weight => weight / largest)
    lines = List.filled_by(1 + rng.below(3), _ => {
      line = match rng.below(4) {
        0 => value
        1 => value * 1.001
        else => value * (0.5 + rng.float())
      }

      if 0.0 < line < 1.0 { line } else { 0.5 }
    })

    chosen.push(Rate { outcomes, lines })
  }

  chosen
}
