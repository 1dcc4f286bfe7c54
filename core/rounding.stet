// Rounds probabilities to the whole-number shares of a total that lose the least information.
//
// The loss is the sum of p * log2(p / q), where q is an outcome's share of the total. Each further
// share lowers an outcome's term by less than the one before, so the best placing is the one that
// holds the most valuable shares. `place` takes all the shares that are worth more than an
// estimated price, and then adds or removes the few by which that misses the total.

// A loss below this many bits can't be told from float error, and counts as none.
const negligible_loss = 1e-12

// This keeps the logarithm of a chance of 0 finite, and is far too small to change a loss.
const tiny_chance = 1e-300

const log2_e = 1.4426950408889634

// One table, prepared for rounding to several totals. It can be loaded again without allocating.
pub type Distribution {
  // The caller's numbers. Scaling can make two of them equal, or a tiny one zero, so it's these
  // that say which outcomes are possible, and which of two is likelier.
  pub readonly weights: List<F64>,

  // The weights scaled to add up to 1, and p * log2(p) for each of those.
  chances: List<F64>,
  log_terms: List<F64>,

  // 1 for each possible outcome and 0 for the others, so that sums over them need no branch.
  least_shares: List<F64>,
  pub readonly possible_outcomes: Size,
}
  where chances.size == weights.size
    and log_terms.size == weights.size
    and least_shares.size == weights.size

pub fn Distribution.new(outcomes: Size) -> Distribution {
  zeros = List.filled(outcomes, 0.0)
  Distribution {
    weights: zeros,
    chances: zeros,
    log_terms: zeros,
    least_shares: zeros,
    possible_outcomes: 0,
  }
}

// The weights have to be finite and not negative, and one has to be above zero.
pub fn Distribution.load(edit self, weights: [F64]) {
  require weights.size == @weights.size

  @weights.copy_from(weights)
  @possible_outcomes = weights.count(weight => weight > 0.0)

  // Dividing by the largest first keeps the sum and its inverse finite.
  var largest = 0.0, sum = 0.0
  for weight in weights {
    largest = if weight > largest { weight } else { largest }
  }

  for i, weight in weights {
    @chances[i] = weight / largest
    sum += @chances[i]
  }

  scale = 1.0 / sum
  for i in 0..weights.size {
    chance = @chances[i] * scale
    @chances[i] = chance
    @log_terms[i] = chance * (chance + tiny_chance).log2()
    @least_shares[i] = F64(Int(weights[i] > 0.0))
  }
}

// Holds the logarithms that rounding needs, for each number of shares up to the largest total.
pub type Rounder {
  // log2(s), and what one more share adds to that. Both are 0 for no shares, so that an impossible
  // outcome adds nothing to the loss and gains nothing from a share.
  logs: List<F64>,
  gains: List<F64>,
}

pub fn Rounder.new(largest_total: u32) -> Rounder {
  size = Int(largest_total) + 1
  Rounder {
    logs: List.filled_by(size, s => if s == 0 { 0.0 } else { F64(s).log2() }),
    gains: List.filled_by(size, s => if s == 0 { 0.0 } else { (1.0 / F64(s)).log1p() * log2_e }),
  }
}

pub fn Rounder.bytes_needed(largest_total: u32) -> Int { 16 * (Int(largest_total) + 1) }

// Writes the shares of the total that lose the least.
pub fn Rounder.place(self, source: Distribution, total: u32, edit shares: [u32]) {
  require shares.size == source.weights.size, source.possible_outcomes <= total

  scale = source.shares_per_chance(total)
  var placed = 0
  for i, chance in source.chances {
    shares[i] = @nearest_share(chance * scale, total) * u32(source.weights[i] > 0.0)
    placed += shares[i]
  }

  while placed < total {
    shares[@best_to_raise(source, shares)] += 1
    placed += 1
  }

  while placed > total {
    shares[@best_to_lower(source, shares)] -= 1
    placed -= 1
  }
}

// Returns the information that the shares lose, in bits.
pub fn Rounder.loss(self, source: Distribution, total: u32, shares: [u32]) -> F64 {
  require shares.size == source.weights.size

  log_total = @logs[total]
  var loss = 0.0
  for i, share in shares {
    loss += source.log_terms[i] + source.chances[i] * (log_total - @logs[share])
  }

  if loss < negligible_loss { 0.0 } else { loss }
}

// Returns a loss that no shares of the total can get below, in much less time than placing them
// takes.
//
// Since p and q both add up to 1, the loss is also the sum of p * log2(p / q) + (q - p) * log2(e).
// No term of that is negative, and each grows as q moves away from p. So an outcome that's too rare
// for a whole share costs at least what it does with one.
pub fn Rounder.loss_floor(self, source: Distribution, total: u32) -> F64 {
  (log_total, one_share) = (@logs[total], 1.0 / F64(total))

  // Starting below zero leaves room for float error, here and in `loss`.
  var floor = -1e-9
  for i, chance in source.chances {
    excess = source.least_shares[i] * one_share - chance
    term = source.log_terms[i] + chance * log_total + excess * log2_e
    floor += term * F64(Int(excess > 0.0))
  }

  floor
}

// Each outcome that's too rare for a whole share gets one anyway, so the others divide the rest.
fn Distribution.shares_per_chance(self, total: u32) -> F64 {
  var shares_left = F64(total), chance_left = 0.0
  for i, chance in @chances {
    rare = F64(Int(chance * F64(total) < 1.0))
    chance_left += (1.0 - rare) * chance
    shares_left -= rare * @least_shares[i]
  }

  if chance_left > 0.0 { shares_left / chance_left } else { 0.0 }
}

// Rounds a possible outcome's ideal share. It goes up from the logarithmic mean of its two
// neighbors, which is a little under halfway, since a share too few costs more than one too many.
fn Rounder.nearest_share(self, ideal: F64, total: u32) -> u32 {
  below = ideal.to_int_clamped(1, total)
  u32(below + Int(ideal * @gains[below] > log2_e))
}

// Finds the outcome that gains most from another share. A tie goes to the likelier outcome, and
// then to the earlier one.
fn Rounder.best_to_raise(self, source: Distribution, shares: [u32]) -> Size {
  var best: Size = 0, best_gain = -1.0
  for i, share in shares {
    gain = source.chances[i] * @gains[share]
    if gain > best_gain or (gain == best_gain and source.weights[i] > source.weights[best]) {
      (best, best_gain) = (i, gain)
    }
  }

  best
}

// Finds the outcome that loses least by giving up a share that isn't its last. A tie goes to the
// less likely outcome, and then to the later one.
fn Rounder.best_to_lower(self, source: Distribution, shares: [u32]) -> Size {
  var best: Size = 0, best_cost = F64.infinity()
  for i, share in shares {
    if share <= 1 { continue }
    cost = source.chances[i] * @gains[share - 1]
    if cost < best_cost or (cost == best_cost and source.weights[i] <= source.weights[best]) {
      (best, best_cost) = (i, cost)
    }
  }

  best
}
