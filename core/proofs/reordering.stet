// The words for proving that a move leaves the shares in order.

part of watchlist

spec fn Move.applied_to(self, shares: [u32]) -> [u32] {
  range_list(0, shares.size).map(i => u32.wrap(shares[i] + Int(i == @to) - Int(i == @from)))
}

spec fn is_rarest_first(outcomes: [(Size, F64)]) -> Bool {
  every j in 0..outcomes.size {
    every i in 0..=j { 0.0 <= outcomes[i].1 <= outcomes[j].1 }
  }
}

spec fn keeps_order_among(outcomes: [(Size, F64)], shares: [u32]) -> Bool {
  every (outcome, weight) in outcomes {
    every (other, other_weight) in outcomes {
      if weight > other_weight { (shares.get(outcome) else 0) >= (shares.get(other) else 0) }
    }
  }
}
