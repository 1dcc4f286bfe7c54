// Moves one share, when keeping the bands has put the outcomes out of order.

part of watchlist

// One share passes from one outcome to another.
data Move { from: Size, to: Size }

// Mends shares that `place` found out of order, and returns false if no single move can.
pub fn Watchlist.restore_order(
  self,
  rounder: Rounder,
  source: Distribution,
  total: u32,
  disorder: Disorder,
  edit shares: [u32],
) -> Bool {
  proved require @can_adjust(rounder, source.weights, total, shares) and shares.sum() == total

  claim if result {
    keeps_promises(source.weights, total, shares) and @keeps_bands(source.weights, shares)
  }

  claim never panics

  move = @best_move(rounder, source.weights, total, shares, disorder) else return false
  move.make(edit shares)
  true
}

// Finds the move that loses least, of those that leave the promises and the bands right.
fn Watchlist.best_move(
  self,
  rounder: Rounder,
  weights: [F64],
  total: u32,
  shares: [u32],
  disorder: Disorder,
) -> Move? {
  proved require @can_adjust(rounder, weights, total, shares) and shares.sum() == total
  proved require every weight in weights { weight >= 0.0 }

  claim if result is some(move) {
    move.is_possible(shares)
      and keeps_order(weights, move.applied_to(shares))
      and @keeps_bands(weights, move.applied_to(shares))
  }

  claim never panics

  rarest_first = sorted_outcomes(weights)
  var best: Move? = none, moved = copy shares
  for other in 0..shares.size {
    // A move can only help if it takes from the rarer outcome, or gives to the likelier.
    for move in [
      Move { from: disorder.rarer, to: other },
      Move { from: other, to: disorder.likelier },
    ] {
      if not move.is_possible(shares) { continue }
      if best is some(found) and not move.loses_less(found, rounder, weights, shares) { continue }

      moved.copy_from(shares)
      move.make(edit moved)
      if are_in_order(rarest_first, moved) and @are_in_bands(weights, moved) { best = move }
    }
  }

  best
}

// Returns each outcome with its weight, the rarest first.
fn sorted_outcomes(weights: [F64]) -> List<(Size, F64)> {
  proved require every weight in weights { weight >= 0.0 }

  claim every (outcome, _) in result { outcome < weights.size }
  claim every i, weight in weights {
    any (outcome, listed) in result { outcome == i and identical(listed, weight) }
  }

  claim is_rarest_first(result)
  claim never panics

  var outcomes = List<(Size, F64)>()
  for outcome, weight in weights { outcomes.push((outcome, weight)) }
  outcomes.sort_by(((_, weight)) => weight)
  outcomes
}

// Whether the shares are in order. Unlike `find_disorder`, this takes just one pass.
fn are_in_order(rarest_first: [(Size, F64)], shares: [u32]) -> Bool {
  proved require every (outcome, _) in rarest_first { outcome < shares.size }
  proved require is_rarest_first(rarest_first)

  claim if result { keeps_order_among(rarest_first, shares) }

  var last_weight = 0.0, most = u32(0), most_of_rarer = u32(0)
  for i, (outcome, weight) in rarest_first {
    invariant keeps_order_among(rarest_first[..i], shares)
    invariant every (earlier, its_weight) in rarest_first[..i] {
      shares[earlier] <= most and (its_weight >= last_weight or shares[earlier] <= most_of_rarer)
    }

    if weight > last_weight { (last_weight, most_of_rarer) = (weight, most) }
    if shares[outcome] < most_of_rarer { return false }
    most = max(most, shares[outcome])
  }

  true
}

// Whether the same outcomes would have shares afterward.
fn Move.is_possible(self, shares: [u32]) -> Bool {
  @from != @to
    and shares.get(@from) is some(giver)
    and shares.get(@to) is some(taker)
    and giver > 1
    and taker > 0
}

fn Move.make(self, edit shares: [u32]) {
  proved require @is_possible(shares) and shares.sum() <= u32.max_value()

  claim shares == @applied_to(old shares) and shares.sum() == (old shares).sum()
  claim every i, share in old shares { (shares[i] > 0) == (share > 0) }
  claim never panics

  shares[@from] -= 1
  shares[@to] += 1
}

// If two moves have an end in common, only their other ends are compared. So a tie goes to the
// earlier outcome, and a tiny difference isn't lost beside a large one.
fn Move.loses_less(self, other: Move, rounder: Rounder, weights: [F64], shares: [u32]) -> Bool {
  proved require @is_possible(shares) and other.is_possible(shares) and weights.size == shares.size
  proved require every share in shares { rounder.covers(share) }

  claim never panics

  (lost, won) = @worths(rounder, weights, shares)
  (other_lost, other_won) = other.worths(rounder, weights, shares)
  if @from == other.from { return won.exceeds(other_won) }
  if @to == other.to { return other_lost.exceeds(lost) }

  unit = max(max(lost.weight, won.weight), max(other_lost.weight, other_won.weight))
  lost.per(unit) - won.per(unit) < other_lost.per(unit) - other_won.per(unit)
}

// What the share is worth where it is, and where it's going.
fn Move.worths(self, rounder: Rounder, weights: [F64], shares: [u32]) -> (Worth, Worth) {
  proved require @is_possible(shares) and weights.size == shares.size
  proved require every share in shares { rounder.covers(share) }

  (
    Worth.of(rounder, weights, @from, shares[@from] - 1),
    Worth.of(rounder, weights, @to, shares[@to]),
  )
}
