// A floor is a loss that no shares of a total can get below, and takes less time to work out than
// placing them does. There are three: the rarity floor, the grain floor and the price floor.
// shortcuts.stet says which search uses each.

part of rounding

// The rarity floor is what it costs to give a whole share to each outcome that's too rare for one.
// It holds for every smaller total too.
//
// Since p and q both add up to 1, the loss is also the sum of p * log2(p / q) + (q - p) * log2(e).
// No term of that is negative, and each grows as q moves away from p. So an outcome that's too rare
// for a whole share costs at least what it does with one.
pub fn Rounder.rarity_floor(self, source: Distribution, total: u32) -> F64 {
  proved require @covers(total)

  claim never panics

  (log_total, one_share) = (@logs[total], 1.0 / F64(total))

  // Starting below zero leaves room for float error, here and in `loss`.
  var floor = -1e-9
  for i, chance in source.chances {
    excess = source.least_shares[i] * one_share - chance
    term = source.log_terms[i] + chance * log_total + excess * log2_e
    floor += term * F64(Int(excess > 0.0))
  }

  floor
}

// The grain floor is what it costs that shares have to be whole. It's over a tight limit at most
// totals.
//
// An outcome whose ideal share is x misses that by at least its distance d from a whole number. Its
// term in the sum above is then at least d² / (2x + 1) * log2(e) / total.
pub fn Distribution.grain_floor_exceeds(self, total: u32, max_loss: F64) -> Bool {
  claim never panics

  // The margin is for float error, here and in `loss`.
  var room = (max_loss + 1e-9) * F64(total) / log2_e
  for chance in @chances {
    ideal = chance * F64(total)
    miss = ideal - F64((ideal + 0.5).to_int_clamped(0, total))
    room -= miss * miss / (2.0 * ideal + 1.0)
    if room < 0.0 { return true }
  }

  false
}

// The price floor. Charge a price for every share, and let each outcome take the number that costs
// it least, in loss and price together. No placing can do better than that, and those of one total
// all pay the same. So one price gives a floor under every total's loss, which is close for the
// totals near the number of shares that were taken.
data PriceFloor { base: F64, chance_sum: F64, price: F64 }

// Each outcome's term leaves this much room for float error, for each unit of `Rounder.magnitude`.
const floor_margin = 1e-12

inline fn PriceFloor.at(self, log_total: F64, total: F64) -> F64 {
  @base + @chance_sum * log_total - @price * total
}

inline fn Rounder.price_floor_at(self, floor: PriceFloor, total: u32) -> F64 {
  proved require @covers(total)

  floor.at(@logs[total], F64(total))
}

pub spec fn Rounder.is_below_largest(self, total: u32) -> Bool { 1 <= total < @logs.size - 1 }

pub spec fn Rounder.always_loses_more(self, source: Distribution, total: u32, limit: F64) -> Bool {
  opaque

  every shares: List<u32> {
    if @covers(total) and shares.sum() == total and keeps_possible(source.weights, shares) {
      @loss(source, total, shares) > limit
    }
  }
}

// Drops totals from the end of a list while a price floor is over a limit, and returns how many are
// left.
pub fn Rounder.trim_by_price_floor(self, source: Distribution, totals: [u32], limit: F64) -> Size {
  proved require every total in totals { @is_below_largest(total) }

  claim result <= totals.size
  claim every i in result..totals.size { @always_loses_more(source, totals[i], limit) }
  claim never panics

  if not source.has_small_log_terms() { return totals.size }

  var left = totals.size
  while left > 0 {
    floor = @price_floor_near(source, totals[left - 1])
    last = totals[..left].find_last_where(total => not (@price_floor_at(floor, total) > limit))
      else return 0
    if last == left - 1 { break }
    left = last + 1
  }

  left
}

// This is always so, but a proof can't follow a logarithm, and needs it to bound float error.
fn Distribution.has_small_log_terms(self) -> Bool { @log_terms.all(term => term.abs() <= 1.0) }

// Returns a floor that's close for this total and its neighbors.
fn Rounder.price_floor_near(self, source: Distribution, near: u32) -> PriceFloor {
  proved require @is_below_largest(near) and source.has_small_log_terms()

  claim @is_floor(result, source)
  claim never panics

  var floor = PriceFloor { base: 0.0, chance_sum: 0.0, price: price_near(near) }
  for i, chance in source.chances {
    invariant identical(floor, @floor_of_first(source, near, i))

    floor.base += @floor_term(source, near, i)
    floor.chance_sum += chance
  }

  proof @floor_holds(source, near)
  floor
}

inline fn Rounder.floor_term(self, source: Distribution, near: u32, outcome: Size) -> F64 {
  proved require @is_below_largest(near) and outcome < source.weights.size

  cost = @least_cost(source.chances[outcome], near) * source.least_shares[outcome]
  source.log_terms[outcome] + cost - floor_margin * @magnitude(source)
}

// The sums here and in `loss` grow no faster than this, and so nor does their error.
inline fn Rounder.magnitude(self, source: Distribution) -> F64 {
  F64(@logs.size + source.weights.size)
}

// At this price, an outcome's ideal share is its chance times `near`.
inline fn price_near(near: u32) -> F64 { log2_e / F64(near) }

inline fn share_below(chance: F64, near: u32) -> Int {
  proved require near >= 1

  (chance * F64(near)).to_int_clamped(1, near)
}

// A possible outcome's best whole share is on one side or the other of its ideal one.
inline fn Rounder.least_cost(self, chance: F64, near: u32) -> F64 {
  proved require @is_below_largest(near)

  below = share_below(chance, near)
  lesser(@cost(chance, near, below), @cost(chance, near, below + 1))
}

inline fn Rounder.cost(self, chance: F64, near: u32, share: Size) -> F64 {
  proved require share < @logs.size

  price_near(near) * F64(share) - chance * @logs[share]
}
