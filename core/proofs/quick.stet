// Carries what placing.stet shows of lanes over to the tables that are in them.

part of quick

spec fn is_spread(weights: [F64], spread: [WideVector]) -> Bool {
  every i in 0..spread.size {
    every k in 0..lane_count {
      identical(spread[i][k], weights.get(group * i + k % group) else 0.0)
    }
  }
}

spec fn is_gathered(slots: [Slot], position: Position, shares: [u32], done: Int) -> Bool {
  done <= shares.size and done <= group * slots.size and every i in 0..done {
    shares[i] == slots[i / group].whole[group * position + i % group]
  }
}

proof fn gathered_in_order(
  weights: [F64],
  spread: [WideVector],
  sum: Vector,
  slots: [Slot],
  position: Position,
  shares: [u32],
) {
  require is_spread(weights, spread), is_gathered(slots, position, shares, shares.size)
  require keeps_possible(weights, shares), placing.is_priced(spread, sum, slots)
  require placing.is_usable<group>(spread, sum, group * position)
  require placing.is_settled<group>(spread, slots, group * position)

  claim every weight in weights { 0.0 <= weight <= F64.max_value() }
  claim keeps_order(weights, shares)

  first = group * position
  prove every i in 0..weights.size { 0.0 <= weights[i] <= F64.max_value() } by {
    prove identical(weights[i], spread[i / group][first + i % group])
  }

  prove every i in 0..weights.size {
    every j in 0..weights.size {
      if weights[i] > weights[j] { shares[i] >= shares[j] }
    }
  } by {
    placing.settled_is_in_order<group>(
      spread,
      sum,
      slots,
      first,
      first + i % group,
      first + j % group,
    )
  }
}

spec fn are_gathered(slots: [Slot], shares: [[u32; lane_count]]) -> Bool {
  shares.size == slots.size and every i in 0..slots.size {
    every k in 0..lane_count { shares[i][k] == slots[i].whole[k] }
  }
}

proof fn lane_in_order(
  weights: [WideVector],
  sum: Vector,
  slots: [Slot],
  k: Lane,
  shares: [[u32; lane_count]],
) {
  require are_gathered(slots, shares), keeps_possible(in_lane(weights, k), in_lane(shares, k))
  require placing.is_priced(weights, sum, slots), placing.is_usable<1>(weights, sum, k)
  require placing.is_settled<1>(weights, slots, k)

  claim every weight in in_lane(weights, k) { 0.0 <= weight <= F64.max_value() }
  claim keeps_order(in_lane(weights, k), in_lane(shares, k))

  placing.settled_is_in_order<1>(weights, sum, slots, k, k, k)
}

// In lane k, the first few outcomes have shares just if they're possible, and those have this sum.
spec fn is_tally(
  weights: [WideVector],
  shares: [[u32; lane_count]],
  k: Lane,
  done: Int,
  sum: Int,
) -> Bool {
  0 <= done <= shares.size
    and shares.size == weights.size
    and sum == in_lane(shares, k)[..done].sum()
    and every i in 0..done { (weights[i][k] > 0.0) == (shares[i][k] > 0) }
}

proof fn tally_grows(
  weights: [WideVector],
  shares: [[u32; lane_count]],
  k: Lane,
  done: Int,
  sum: Int,
) {
  require is_tally(weights, shares, k, done, sum), done < shares.size
  require (weights[done][k] > 0.0) == (shares[done][k] > 0)

  claim is_tally(weights, shares, k, done + 1, sum + shares[done][k])
}
