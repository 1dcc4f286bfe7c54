// Why no loss is under a `PriceFloor`, even with float error.
//
// The prover can't follow a logarithm, so this only uses what `Rounder.new` checks of its table.
// That's enough to show that each share past an outcome's ideal one gains less than its price, and
// each share before it gains more. The rest adds up the outcomes, and bounds each rounding.

part of rounding

// Float error adds at most the first for each share that's stepped over. The second has room for
// all of those and the cost's own, for each unit of `Rounder.magnitude`.
const step_error = 1e-13
const cost_error = 2e-13

// No shares of any total lose less than the floor says.
spec fn Rounder.is_floor(self, floor: PriceFloor, source: Distribution) -> Bool {
  opaque

  every total: u32 {
    every shares: List<u32> {
      if @covers(total) and shares.sum() == total and keeps_possible(source.weights, shares) {
        @price_floor_at(floor, total) <= @loss(source, total, shares)
      }
    }
  }
}

// What `Rounder.loss` has added up after some outcomes.
spec fn Rounder.loss_of_first(
  self,
  source: Distribution,
  total: u32,
  shares: [u32],
  count: Int,
) -> F64 {
  opaque

  decreases max(count, 0)

  last = count - 1
  share = shares.get(last) else return 0.0
  if not (last < source.weights.size and @covers(total) and @covers(share)) { return 0.0 }
  @loss_of_first(source, total, shares, last)
    + (source.log_terms[last] + source.chances[last] * (@logs[total] - @logs[share]))
}

// The same for `Rounder.price_floor_near`.
spec fn Rounder.floor_of_first(self, source: Distribution, near: u32, count: Int) -> PriceFloor {
  decreases max(count, 0)

  claim identical(result.price, price_near(near))

  if not (1 <= count <= source.weights.size and @is_below_largest(near)) {
    return PriceFloor { base: 0.0, chance_sum: 0.0, price: price_near(near) }
  }

  earlier = @floor_of_first(source, near, count - 1)
  PriceFloor {
    base: earlier.base + @floor_term(source, near, count - 1),
    chance_sum: earlier.chance_sum + source.chances[count - 1],
    price: earlier.price,
  }
}

proof fn Rounder.floor_holds(self, source: Distribution, near: u32) {
  require @is_below_largest(near), source.has_small_log_terms()

  spec floor = @floor_of_first(source, near, source.weights.size)

  claim @is_floor(floor, source)

  prove every total: u32 {
    every shares: List<u32> {
      if @covers(total) and shares.sum() == total and keeps_possible(source.weights, shares) {
        @price_floor_at(floor, total) <= @loss(source, total, shares)
      }
    }
  } by {
    @floor_holds_for_first(source, near, total, shares, shares.size)
  }
}

proof fn Rounder.floor_holds_for_first(
  self,
  source: Distribution,
  near: u32,
  total: u32,
  shares: [u32],
  count: Int,
) {
  require @is_below_largest(near), @covers(total), 0 <= count <= shares.size
  require keeps_possible(source.weights, shares), shares[..count].sum() <= total
  require source.has_small_log_terms()
  decreases count

  spec floor =
    @floor_of_first(source, near, count).at(@logs[total], F64(u32(shares[..count].sum())))
  spec loss = @loss_of_first(source, total, shares, count)

  claim is_under(floor, loss)

  if count > 0 {
    last = count - 1
    (chance, share, size) = (source.chances[last], shares[last], @magnitude(source))
    held = u32(shares[..last].sum())
    @floor_holds_for_first(source, near, total, shares, last)
    @sums_stay_small(source, near, total, shares, last)
    @outcome_costs_least(source, near, last, share)
    prove F64(u32(shares[..count].sum())) == F64(held) + F64(share)
    margin_covers_error(
      floor: @floor_of_first(source, near, last),
      loss: @loss_of_first(source, total, shares, last),
      log_total: @logs[total],
      held: F64(held),
      log_term: source.log_terms[last],
      chance: chance,
      share: F64(share),
      log_share: @logs[share],
      cost: @least_cost(chance, near) * source.least_shares[last],
      size: size,
    )
  }
}

proof fn margin_covers_error(
  floor: PriceFloor,
  loss: F64,
  log_total: F64,
  held: F64,
  log_term: F64,
  chance: F64,
  share: F64,
  log_share: F64,
  cost: F64,
  size: F64,
) {
  require 3.0 <= size <= 3e14, are_small(floor, loss, size), 0.0 <= floor.price <= 2.0
  require 0.0 <= held <= size, 0.0 <= share <= size, is_log(log_total), is_log(log_share)
  require log_term.abs() <= 1.0, 0.0 <= chance <= 1.0, cost.abs() <= 70.0
  require cost <= floor.price * share - chance * log_share + cost_error * size
  require floor.at(log_total, held) <= loss

  spec next = PriceFloor {
    base: floor.base + (log_term + cost - floor_margin * size),
    chance_sum: floor.chance_sum + chance,
    price: floor.price,
  }

  spec next_loss = loss + (log_term + chance * (log_total - log_share))

  claim is_under(next.at(log_total, held + share), next_loss)

  gap_is_enough(next.at(log_total, held + share), next_loss)
}

// That's so even if the loss is negligible, and counts as none.
spec fn is_under(floor: F64, loss: F64) -> Bool {
  floor <= loss and (floor <= 0.0 or loss >= negligible_loss)
}

proof fn gap_is_enough(floor: F64, loss: F64) {
  require floor + negligible_loss <= loss

  claim is_under(floor, loss)
}

spec fn are_small(floor: PriceFloor, loss: F64, count: F64) -> Bool {
  loss.abs() <= 40.0 * count
    and floor.base.abs() <= 500.0 * count
    and 0.0 <= floor.chance_sum <= 2.0 * count
}

proof fn Rounder.sums_stay_small(
  self,
  source: Distribution,
  near: u32,
  total: u32,
  shares: [u32],
  count: Int,
) {
  require @is_below_largest(near), @covers(total), 0 <= count <= shares.size
  require shares.size == source.weights.size, shares[..count].sum() <= total
  require source.has_small_log_terms()
  decreases count

  claim are_small(
    @floor_of_first(source, near, count),
    @loss_of_first(source, total, shares, count),
    F64(count),
  )

  if count > 0 {
    last = count - 1
    (floor, chance) = (@floor_of_first(source, near, last), source.chances[last])
    term = source.log_terms[last] + chance * (@logs[total] - @logs[shares[last]])
    @sums_stay_small(source, near, total, shares, last)
    @cost_is_small(chance, near)
    sum_stays_small(@loss_of_first(source, total, shares, last), term, last, 40.0)
    sum_stays_small(floor.base, @floor_term(source, near, last), last, 500.0)
    sum_stays_small(floor.chance_sum, chance, last, 2.0)
    prove identical(
      @loss_of_first(source, total, shares, count),
      @loss_of_first(source, total, shares, last) + term,
    )
    prove @loss_of_first(source, total, shares, count).abs() <= 40.0 * F64(count)
    prove @floor_of_first(source, near, count).base.abs() <= 500.0 * F64(count)
    prove 0.0 <= @floor_of_first(source, near, count).chance_sum <= 2.0 * F64(count)
  }
}

proof fn sum_stays_small(sum: F64, term: F64, count: Int, most: F64) {
  require 0 <= count <= 1 << 48, 1.0 <= most <= 500.0
  require sum.abs() <= most * F64(count), term.abs() <= 0.85 * most

  claim (sum + term).abs() <= most * F64(count + 1)

  prove (sum + term).abs() <= most * (F64(count) + 1.0)
}

proof fn Rounder.cost_is_small(self, chance: F64, near: u32) {
  require 0.0 <= chance <= 1.0, @is_below_largest(near)

  claim @least_cost(chance, near).abs() <= 70.0
}

proof fn Rounder.outcome_costs_least(
  self,
  source: Distribution,
  near: u32,
  outcome: Size,
  share: u32,
) {
  require @is_below_largest(near), @covers(share), outcome < source.weights.size
  require (share > 0) == (source.weights[outcome] > 0.0)

  spec chance = source.chances[outcome]
  spec cost = @least_cost(chance, near) * source.least_shares[outcome]

  claim cost.abs() <= 70.0 and cost <= @cost(chance, near, share) + cost_error * @magnitude(source)

  @cost_is_small(chance, near)
  if share > 0 {
    prove cost == @least_cost(chance, near)
    @cost_is_least(chance, near, share, @magnitude(source))
  } else {
    prove cost == 0.0 and @cost(chance, near, share) == 0.0
  }
}

proof fn Rounder.cost_is_least(self, chance: F64, near: u32, share: u32, size: F64) {
  require 0.0 <= chance <= 1.0, @is_below_largest(near), 1 <= share < @logs.size
  require F64(@logs.size) <= size <= 3e14

  claim @least_cost(chance, near) <= @cost(chance, near, share) + cost_error * size

  (price, below) = (price_near(near), share_below(chance, near))
  if share > below {
    prove chance * F64(near) <= F64(near)
    prove chance * F64(near) <= F64(below + 1)
    prove @least_cost(chance, near) <= @cost(chance, near, below + 1)
    @more_shares_gain_less(chance, near, below + 1, share)
    steps = F64(share - below - 1)
    prove F64(share) - F64(below + 1) == steps
    cost_rises(
      chance,
      price,
      F64(below + 1),
      F64(share),
      steps,
      @logs[below + 1],
      @logs[share],
      size,
    )
  } else if share < below {
    prove chance * F64(near) >= F64(below)
    prove @least_cost(chance, near) <= @cost(chance, near, below)
    @fewer_shares_lose_more(chance, near, below, share)
    steps = F64(below - share)
    prove F64(below) - F64(share) == steps
    cost_rises(chance, price, F64(below), F64(share), steps, @logs[below], @logs[share], size)
  }
}

// Going some steps from one logarithm to another gains no more than their price. Going down, both
// the gain and the price are negative.
spec fn gains_at_most(chance: F64, from: F64, to: F64, steps: F64, price: F64) -> Bool {
  chance * (to - from) <= steps * price + steps * step_error
}

proof fn cost_rises(
  chance: F64,
  price: F64,
  best: F64,
  share: F64,
  steps: F64,
  log_best: F64,
  log_share: F64,
  size: F64,
) {
  require 0.0 <= chance <= 1.0, 0.0 <= price <= 2.0, is_log(log_best), is_log(log_share)
  require 3.0 <= size <= 3e14, 0.0 <= best <= size, 0.0 <= share <= size, 0.0 <= steps <= size
  require (share - best == steps and gains_at_most(chance, log_best, log_share, steps, price))
    or (best - share == steps and gains_at_most(chance, log_best, log_share, steps, -price))

  claim price * best - chance * log_best <= price * share - chance * log_share + cost_error * size
}

proof fn Rounder.more_shares_gain_less(self, chance: F64, near: u32, best: Int, share: Int) {
  require 0.0 <= chance <= 1.0, near >= 1, 1 <= best <= share < @logs.size
  require chance * F64(near) <= F64(best)
  decreases share - best

  claim gains_at_most(chance, @logs[best], @logs[share], F64(share - best), price_near(near))

  if best < share {
    @more_shares_gain_less(chance, near, best, share - 1)
    prove is_log_step(@logs, share - 1)
    prove F64(share - best) == F64(share - 1 - best) + 1.0
    gain_meets_price(chance, F64(near), F64(share - 1), @logs[share - 1], @logs[share])
    one_more_step(
      chance,
      @logs[best],
      @logs[share - 1],
      @logs[share],
      F64(share - 1 - best),
      price_near(near),
    )
  }
}

proof fn Rounder.fewer_shares_lose_more(self, chance: F64, near: u32, best: Int, share: Int) {
  require 0.0 <= chance <= 1.0, near >= 1, 1 <= share <= best < @logs.size
  require chance * F64(near) >= F64(best)
  decreases best - share

  claim gains_at_most(chance, @logs[best], @logs[share], F64(best - share), -price_near(near))

  if share < best {
    @fewer_shares_lose_more(chance, near, best, share + 1)
    prove is_log_step(@logs, share)
    prove F64(best - share) == F64(best - share - 1) + 1.0
    gain_meets_price(chance, F64(near), F64(share + 1), @logs[share], @logs[share + 1])
    one_more_step(
      chance,
      @logs[best],
      @logs[share + 1],
      @logs[share],
      F64(best - share - 1),
      -price_near(near),
    )
  }
}

proof fn gain_meets_price(chance: F64, near: F64, share: F64, low: F64, high: F64) {
  require 0.0 <= chance <= 1.0, 1.0 <= near <= 5e9, 1.0 <= share <= 5e9, is_log(low), is_log(high)

  claim if chance * near <= share and high - low <= log2_e / share + log_error {
    chance * (high - low) <= log2_e / near + 2.0 * log_error
  }

  claim if chance * near >= share and high - low >= log2_e / share - log_error {
    chance * (low - high) <= -(log2_e / near) + 2.0 * log_error
  } by {
    prove chance * (high - low) >= chance * (log2_e / share - log_error)
  }
}

proof fn one_more_step(chance: F64, from: F64, last: F64, to: F64, steps: F64, price: F64) {
  require 0.0 <= chance <= 1.0, is_log(from), is_log(last), is_log(to)
  require 0.0 <= steps <= 5e9, price.abs() <= 2.0
  require gains_at_most(chance, from, last, steps, price)
  require chance * (to - last) <= price + 2.0 * log_error

  claim gains_at_most(chance, from, to, steps + 1.0, price)

  if price < 0.0 {
    prove steps * price >= -33.0
  } else if steps * price > 33.0 {
    prove (steps + 1.0) * price >= 33.0
  }
}
