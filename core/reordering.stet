// Moves one share, when keeping the bands has put the outcomes out of order.

part of watchlist

data Move { from: Size, to: Size }

// Makes the move that loses least, of those that leave the promises and the bands right. It returns
// false if there's none.
fn Watchlist.reorder(
  self,
  rounder: Rounder,
  weights: [F64],
  total: u32,
  unwatched: [u32],
  disorder: Disorder,
  edit shares: [u32],
) -> Bool {
  proved require @can_move(rounder, weights, total, shares) and shares.sum() == total
  proved require keeps_order(weights, unwatched)

  claim if result {
    keeps_promises(weights, total, shares) and @keeps_bands(weights, shares)
  }

  claim never panics

  placed = copy shares
  var best: Move? = none
  for other in 0..placed.size {
    // A move can only help if it takes from the rarer outcome, or gives to the likelier.
    for move in [
      Move { from: disorder.rarer, to: other },
      Move { from: other, to: disorder.likelier },
    ] {
      invariant if best is some(made) {
        made.is_possible(placed)
          and keeps_promises(weights, total, shares)
          and @keeps_bands(weights, shares)
      }

      if not move.is_possible(placed) { continue }
      if best is some(made) and not move.loses_less(made, rounder, weights, placed) { continue }

      moved = move.made_in(placed)
      if find_disorder(weights, unwatched, moved) is none and @are_in_bands(weights, moved) {
        shares.copy_from(moved)
        best = move
      }
    }
  }

  best is not none
}

// Whether the same outcomes would have shares afterward.
fn Move.is_possible(self, shares: [u32]) -> Bool {
  @from != @to
    and shares.get(@from) is some(giver)
    and shares.get(@to) is some(taker)
    and giver > 1
    and taker > 0
}

fn Move.made_in(self, shares: [u32]) -> List<u32> {
  proved require @is_possible(shares) and shares.sum() <= u32.max_value()

  claim result.size == shares.size and result.sum() == shares.sum()
  claim every i, share in shares { (result[i] > 0) == (share > 0) }
  claim never panics

  var moved = copy shares
  moved[@from] -= 1
  moved[@to] += 1
  moved
}

// If two moves have an end in common, only their other ends are compared. So a tie goes to the
// earlier outcome, and a tiny difference isn't lost beside a large one.
fn Move.loses_less(self, other: Move, rounder: Rounder, weights: [F64], shares: [u32]) -> Bool {
  proved require @is_possible(shares) and other.is_possible(shares) and weights.size == shares.size
  proved require every share in shares { rounder.covers(share) }

  claim never panics

  (lost, won) = @worths(rounder, weights, shares)
  (other_lost, other_won) = other.worths(rounder, weights, shares)
  if @from == other.from { return won.exceeds(other_won) }
  if @to == other.to { return other_lost.exceeds(lost) }

  unit = max(max(lost.weight, won.weight), max(other_lost.weight, other_won.weight))
  lost.per(unit) - won.per(unit) < other_lost.per(unit) - other_won.per(unit)
}

// What the share is worth where it is, and where it's going.
fn Move.worths(self, rounder: Rounder, weights: [F64], shares: [u32]) -> (Worth, Worth) {
  proved require @is_possible(shares) and weights.size == shares.size
  proved require every share in shares { rounder.covers(share) }

  (
    Worth.of(rounder, weights, @from, shares[@from] - 1),
    Worth.of(rounder, weights, @to, shares[@to]),
  )
}
