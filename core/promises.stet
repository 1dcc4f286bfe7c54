// What SPEC.md promises of a table's shares, for claims to use.

pub spec fn keeps_promises(chances: [F64], total: u32, shares: [u32]) -> Bool {
  shares.sum() == total and keeps_possible(chances, shares) and keeps_order(chances, shares)
}

// A possible outcome never becomes impossible, and an impossible one never gains a share.
pub spec fn keeps_possible(chances: [F64], shares: [u32]) -> Bool {
  shares.size == chances.size and every i, chance in chances { (chance > 0.0) == (shares[i] > 0) }
}

// A likelier outcome never receives fewer shares than a less likely one.
pub spec fn keeps_order(chances: [F64], shares: [u32]) -> Bool {
  shares.size == chances.size and every i, chance in chances {
    every j, other in chances {
      if chance > other { shares[i] >= shares[j] }
    }
  }
}

// The chances are finite and not negative, and the shares keep the promises for a level's total.
pub spec fn is_rounding(chances: [F64], totals: [u32], level: Int, shares: [u32]) -> Bool {
  (every chance in chances { 0.0 <= chance <= F64.max_value() })
    and 0 <= level < totals.size
    and keeps_promises(chances, totals[level], shares)
}
