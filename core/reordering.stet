// Moves one share, when keeping the bands has put the outcomes out of order.

part of watchlist

data Move { from: Size, to: Size }

// Finds the move that loses least, of those that leave the promises and the bands right.
fn Watchlist.best_move(
  self,
  rounder: Rounder,
  weights: [F64],
  total: u32,
  shares: [u32],
  disorder: Disorder,
) -> Move? {
  proved require @can_adjust(rounder, weights, total, shares) and shares.sum() == total

  claim if result is some(move) { move.is_possible(shares) }
  claim never panics

  rarest_first = sorted_outcomes(weights)
  var best: Move? = none, moved = copy shares
  for other in 0..shares.size {
    // A move can only help if it takes from the rarer outcome, or gives to the likelier.
    for move in [
      Move { from: disorder.rarer, to: other },
      Move { from: other, to: disorder.likelier },
    ] {
      if not move.is_possible(shares) { continue }
      if best is some(found) and not move.loses_less(found, rounder, weights, shares) { continue }

      moved.copy_from(shares)
      move.make(edit moved)
      if are_in_order(rarest_first, moved) and @are_in_bands(weights, moved) { best = move }
    }
  }

  best
}

// Returns each outcome with its weight, the rarest first.
fn sorted_outcomes(weights: [F64]) -> List<(Size, F64)> {
  claim every (outcome, _) in result { outcome < weights.size }
  claim never panics

  var outcomes = List<(Size, F64)>()
  for outcome, weight in weights { outcomes.push((outcome, weight)) }
  outcomes.sort_by(((_, weight)) => weight)
  outcomes
}

// Whether the shares are in order. Unlike `find_disorder`, this takes just one pass.
fn are_in_order(rarest_first: [(Size, F64)], shares: [u32]) -> Bool {
  proved require every (outcome, _) in rarest_first { outcome < shares.size }

  var last_weight = 0.0, most = u32(0), most_of_rarer = u32(0)
  for (outcome, weight) in rarest_first {
    if weight > last_weight { (last_weight, most_of_rarer) = (weight, most) }
    if shares[outcome] < most_of_rarer { return false }
    most = max(most, shares[outcome])
  }

  true
}

// Whether the same outcomes would have shares afterward.
fn Move.is_possible(self, shares: [u32]) -> Bool {
  @from != @to
    and shares.get(@from) is some(giver)
    and shares.get(@to) is some(taker)
    and giver > 1
    and taker > 0
}

fn Move.make(self, edit shares: [u32]) {
  proved require @is_possible(shares) and shares.sum() <= u32.max_value()

  claim shares.sum() == (old shares).sum()
  claim every i, share in old shares { (shares[i] > 0) == (share > 0) }
  claim never panics

  shares[@from] -= 1
  shares[@to] += 1
}

// If two moves have an end in common, only their other ends are compared. So a tie goes to the
// earlier outcome, and a tiny difference isn't lost beside a large one.
fn Move.loses_less(self, other: Move, rounder: Rounder, weights: [F64], shares: [u32]) -> Bool {
  proved require @is_possible(shares) and other.is_possible(shares) and weights.size == shares.size
  proved require every share in shares { rounder.covers(share) }

  claim never panics

  (lost, won) = @worths(rounder, weights, shares)
  (other_lost, other_won) = other.worths(rounder, weights, shares)
  if @from == other.from { return won.exceeds(other_won) }
  if @to == other.to { return other_lost.exceeds(lost) }

  unit = max(max(lost.weight, won.weight), max(other_lost.weight, other_won.weight))
  lost.per(unit) - won.per(unit) < other_lost.per(unit) - other_won.per(unit)
}

// What the share is worth where it is, and where it's going.
fn Move.worths(self, rounder: Rounder, weights: [F64], shares: [u32]) -> (Worth, Worth) {
  proved require @is_possible(shares) and weights.size == shares.size
  proved require every share in shares { rounder.covers(share) }

  (
    Worth.of(rounder, weights, @from, shares[@from] - 1),
    Worth.of(rounder, weights, @to, shares[@to]),
  )
}
