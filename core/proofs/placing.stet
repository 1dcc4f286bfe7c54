// Why shares that aren't in doubt are in the order of their weights.
//
// Each step from a weight to a price keeps or reverses the order, even as it's rounded. So if a
// heavier outcome had fewer shares than a lighter one, its next share would cost no more than the
// other's last. `in_doubt` looks for just that, so it doesn't matter how the shares were placed.

part of placing

spec fn Slot.has_weights(self, weight: WideVector) -> Bool {
  every k in 0..lane_count {
    identical(@chance[k], F32(weight[k])) and identical(@least_share[k], least_share_of(weight[k]))
  }
}

spec fn price_factor(weight: F64, sum: F32) -> F32 {
  inverse_square(scaled(F32(weight), 1.0 / sum, least_share_of(weight)))
}

spec fn Slot.has_prices(self, weight: WideVector, sum: Vector) -> Bool {
  every k in 0..lane_count {
    identical(@inverse_square[k], price_factor(weight[k], sum[k]))
  }
}

pub spec fn is_priced(weights: [WideVector], sum: Vector, slots: [Slot]) -> Bool {
  slots.size == weights.size and every i, slot in slots { slot.has_prices(weights[i], sum) }
}

pub spec fn has_same_prices(slots: [Slot], others: [Slot]) -> Bool {
  slots.size == others.size
    and every i, slot in slots { identical(slot.inverse_square, others[i].inverse_square) }
}

spec fn are_weights_where_finite(weights: [WideVector], sum: Vector) -> Bool {
  every i in 0..weights.size {
    every k in 0..lane_count {
      if sum[k].is_finite() { is_weight(weights[i][k]) }
    }
  }
}

// The table in lane k has valid weights, and all of its lanes scale them alike.
pub spec fn is_usable<group>(weights: [WideVector], sum: Vector, k: Lane) -> Bool {
  is_in_range(sum[k]) and every lane in 0..lane_count {
    if lane / group == k / group {
      identical(sum[lane], sum[k]) and every i in 0..weights.size { is_weight(weights[i][lane]) }
    }
  }
}

spec fn Slot.is_within(self, k: Lane, dearest: F32, cheapest: F32) -> Bool {
  not (dearest.is_nan()
    or cheapest.is_nan()
    or @last_price(k) > dearest
    or @next_price(k) < cheapest)
}

spec fn EdgePrices.bounds<group>(self, slots: [Slot]) -> Bool {
  every i in 0..slots.size {
    every k in 0..lane_count {
      every other in 0..lane_count {
        if k / group == other / group { slots[i].is_within(k, @dearest[other], @cheapest[other]) }
      }
    }
  }
}

spec fn WeightRange.is_widened(
  self,
  before: WeightRange,
  k: Lane,
  is_close: Bool,
  weight: F64,
) -> Bool {
  (lightest, heaviest) = (before.lightest[k], before.heaviest[k])
  identical(@lightest[k], if is_close { lesser(weight, lightest) } else { lightest })
    and identical(@heaviest[k], if is_close { greater(weight, heaviest) } else { heaviest })
}

spec fn WeightRange.covers_close(
  self,
  weights: [WideVector],
  slots: [Slot],
  prices: EdgePrices,
  done: Int,
) -> Bool {
  done <= weights.size and done <= slots.size and every k in 0..lane_count {
    not @lightest[k].is_nan() and not @heaviest[k].is_nan() and every i in 0..done {
      if slots[i].is_close(k, prices) {
        not (weights[i][k] < @lightest[k] or weights[i][k] > @heaviest[k])
      }
    }
  }
}

// In lane k's table, no outcome's next share is as cheap as the last share of a lighter one.
pub spec fn is_settled<group>(weights: [WideVector], slots: [Slot], k: Lane) -> Bool {
  every a in 0..lane_count {
    every b in 0..lane_count {
      if a / group == k / group and b / group == k / group { are_settled(weights, slots, a, b) }
    }
  }
}

spec fn are_settled(weights: [WideVector], slots: [Slot], a: Lane, b: Lane) -> Bool {
  slots.size == weights.size and every i in 0..slots.size {
    every j in 0..slots.size {
      not (weights[i][a] > weights[j][b]
        and 0.0 <= slots[i].next_price(a) <= slots[j].last_price(b))
    }
  }
}

proof fn apart_is_settled<group>(
  weights: [WideVector],
  slots: [Slot],
  prices: EdgePrices,
  k: Lane,
) {
  require slots.size == weights.size, prices.bounds<group>(slots)
  require not (prices.dearest[k] >= prices.cheapest[k])

  claim is_settled<group>(weights, slots, k)
}

proof fn tie_is_settled<group>(
  weights: [WideVector],
  slots: [Slot],
  prices: EdgePrices,
  close: WeightRange,
  k: Lane,
  lightest: F64,
  heaviest: F64,
) {
  require slots.size == weights.size, prices.bounds<group>(slots)
  require close.covers_close(weights, slots, prices, slots.size), not (lightest < heaviest)
  require every lane in 0..lane_count {
    if lane / group == k / group {
      lightest <= close.lightest[lane] and close.heaviest[lane] <= heaviest
    }
  }

  claim is_settled<group>(weights, slots, k)

  prove every a in 0..lane_count {
    every b in 0..lane_count {
      if a / group == k / group and b / group == k / group { are_settled(weights, slots, a, b) }
    }
  } by {
    prove every i in 0..slots.size {
      every j in 0..slots.size {
        if 0.0 <= slots[i].next_price(a) <= slots[j].last_price(b) {
          not (weights[i][a] > weights[j][b])
        }
      }
    } by {
      both_are_close(slots[i], a, slots[j], b, prices)
      prove not (weights[i][a] > close.heaviest[a]) and not (weights[j][b] < close.lightest[b])
    }
  }
}

proof fn both_are_close(few: Slot, a: Lane, many: Slot, b: Lane, prices: EdgePrices) {
  require 0.0 <= few.next_price(a) <= many.last_price(b)
  require few.is_within(a, prices.dearest[b], prices.cheapest[b])
  require many.is_within(b, prices.dearest[a], prices.cheapest[a])

  claim few.is_close(a, prices) and many.is_close(b, prices)

  prove many.last_price(b) <= many.last_price(b) * price_margin
}

proof fn inverse_square_falls(low: F32, high: F32) {
  require least_chance <= low <= high

  claim 0.0 <= inverse_square(high) <= inverse_square(low) <= 1e25

  if high < F32.infinity() {
    prove least_chance * least_chance <= least_chance * low <= low * low
    prove low * low <= low * high <= high * high
    prove 1.0 / (low * low) <= 1.0 / (least_chance * least_chance)
  } else if low < F32.infinity() {
    prove least_chance * least_chance <= least_chance * low <= low * low
    prove 1.0 / (low * low) <= 1.0 / (least_chance * least_chance)
  }
}

proof fn heavier_is_cheaper(light: F64, heavy: F64, sum: F32) {
  require 0.0 < light < heavy, is_in_range(sum)

  claim 0.0 <= price_factor(heavy, sum) <= price_factor(light, sum) <= 1e25

  prove 0.0 <= F32(light) <= F32(heavy)
  prove F32(light) * (1.0 / sum) <= F32(heavy) * (1.0 / sum)

  inverse_square_falls(scaled(F32(light), 1.0 / sum, 1.0), scaled(F32(heavy), 1.0 / sum, 1.0))
}

proof fn earlier_is_cheaper(few: Slot, a: Lane, many: Slot, b: Lane) {
  require 0 < few.whole[a] < many.whole[b]
  require 0.0 <= few.inverse_square[a] <= many.inverse_square[b] <= 1e25

  claim 0.0 <= few.next_price(a) <= many.last_price(b)
}

// Among the outcomes in lanes a and b that have a share, a heavier one never has fewer.
pub spec fn are_in_order(weights: [WideVector], slots: [Slot], a: Lane, b: Lane) -> Bool {
  slots.size == weights.size and every i in 0..slots.size {
    every j in 0..slots.size {
      not (weights[i][a] > weights[j][b] > 0.0 and 0 < slots[i].whole[a] < slots[j].whole[b])
    }
  }
}

pub proof fn settled_is_in_order<group>(
  weights: [WideVector],
  sum: Vector,
  slots: [Slot],
  k: Lane,
  a: Lane,
  b: Lane,
) {
  require is_priced(weights, sum, slots), is_usable<group>(weights, sum, k)
  require is_settled<group>(weights, slots, k), a / group == k / group, b / group == k / group

  claim are_in_order(weights, slots, a, b)

  prove are_settled(weights, slots, a, b)
  prove every i in 0..slots.size {
    every j in 0..slots.size {
      not (weights[i][a] > weights[j][b] > 0.0 and 0 < slots[i].whole[a] < slots[j].whole[b])
    }
  } by {
    heavier_is_cheaper(weights[j][b], weights[i][a], sum[k])
    earlier_is_cheaper(slots[i], a, slots[j], b)
  }
}
