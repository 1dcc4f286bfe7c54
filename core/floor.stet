// Rules out a run of totals as too lossy, without placing their shares.
//
// Charge a price for every share, and let each outcome take the number that costs it least, in loss
// and price together. No placing can do better than that, and those of one total all pay the same.
// So one price gives a floor under every total's loss, which is close for the totals near the
// number of shares that were taken.

part of rounding

// Each outcome's term leaves this much room for float error, for each unit of `Rounder.magnitude`.
const floor_margin = 1e-12

data Floor { base: F64, chance_sum: F64, price: F64 }

inline fn Floor.at(self, log_total: F64, total: F64) -> F64 {
  @base + @chance_sum * log_total - @price * total
}

inline fn Rounder.floor_at(self, floor: Floor, total: u32) -> F64 {
  proved require @covers(total)

  floor.at(@logs[total], F64(total))
}

pub spec fn Rounder.is_below_largest(self, total: u32) -> Bool { 1 <= total < @logs.size - 1 }

pub spec fn Rounder.always_loses_more(self, source: Distribution, total: u32, limit: F64) -> Bool {
  opaque

  every shares: List<u32> {
    if @covers(total) and shares.sum() == total and keeps_possible(source.weights, shares) {
      @loss(source, total, shares) > limit
    }
  }
}

// Drops totals from the end of a list while they surely lose more than a limit, and returns how
// many are left.
pub fn Rounder.count_hopeful(self, source: Distribution, totals: [u32], limit: F64) -> Size {
  proved require every total in totals { @is_below_largest(total) }

  claim result <= totals.size
  claim every i in result..totals.size { @always_loses_more(source, totals[i], limit) }
  claim never panics

  if not source.has_small_log_terms() { return totals.size }

  var left = totals.size
  while left > 0 {
    floor = @floor_near(source, totals[left - 1])
    last =
      totals[..left].find_last_where(total => not (@floor_at(floor, total) > limit)) else return 0
    if last == left - 1 { break }
    left = last + 1
  }

  left
}

// This is always so, but a proof can't follow a logarithm, and needs it to bound float error.
fn Distribution.has_small_log_terms(self) -> Bool { @log_terms.all(term => term.abs() <= 1.0) }

// Returns a floor that's close for this total and its neighbors.
fn Rounder.floor_near(self, source: Distribution, near: u32) -> Floor {
  proved require @is_below_largest(near) and source.has_small_log_terms()

  claim @is_floor(result, source)
  claim never panics

  var floor = Floor { base: 0.0, chance_sum: 0.0, price: price_near(near) }
  for i, chance in source.chances {
    invariant identical(floor, @floor_of_first(source, near, i))

    floor.base += @floor_term(source, near, i)
    floor.chance_sum += chance
  }

  proof @floor_holds(source, near)
  floor
}

inline fn Rounder.floor_term(self, source: Distribution, near: u32, outcome: Size) -> F64 {
  proved require @is_below_largest(near) and outcome < source.weights.size

  cost = @least_cost(source.chances[outcome], near) * source.least_shares[outcome]
  source.log_terms[outcome] + cost - floor_margin * @magnitude(source)
}

// The sums here and in `loss` grow no faster than this, and so nor does their error.
inline fn Rounder.magnitude(self, source: Distribution) -> F64 {
  F64(@logs.size + source.weights.size)
}

// At this price, an outcome's ideal share is its chance times `near`.
inline fn price_near(near: u32) -> F64 { log2_e / F64(near) }

inline fn share_below(chance: F64, near: u32) -> Int {
  proved require near >= 1

  (chance * F64(near)).to_int_clamped(1, near)
}

// A possible outcome's best whole share is on one side or the other of its ideal one.
inline fn Rounder.least_cost(self, chance: F64, near: u32) -> F64 {
  proved require @is_below_largest(near)

  below = share_below(chance, near)
  lesser(@cost(chance, near, below), @cost(chance, near, below + 1))
}

inline fn Rounder.cost(self, chance: F64, near: u32, share: Size) -> F64 {
  proved require share < @logs.size

  price_near(near) * F64(share) - chance * @logs[share]
}
