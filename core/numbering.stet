// Defines the rank of an arrangement of shares, for claims to use. It shows that the arrangements
// of a total have the ranks from 0 up, with no gaps or repeats.

// The number of ways in which k outcomes can have fewer than s shares between them.
pub spec fn ways(k: Int, s: Int) -> Int {
  decreases max(k, 0) + max(s, 0)

  claim result >= 0 and (s <= 0 or result >= 1)

  if s <= 0 { 0 } else if k <= 0 { 1 } else { ways(k, s - 1) + ways(k - 1, s) }
}

// The last outcome gets what the others leave.
pub spec fn arrangement_count(outcomes: Int, total: Int) -> Int { ways(outcomes - 1, total + 1) }

// How many shares the first k outcomes have.
pub spec fn held_by(shares: [u32], k: Int) -> Int {
  decreases max(k, 0)

  claim result >= 0

  if k <= 0 or k > shares.size { 0 } else { held_by(shares, k - 1) + shares[k - 1] }
}

// The rank of the first k outcomes' shares, among the arrangements of their sum.
pub spec fn rank_of_first(shares: [u32], k: Int) -> Int {
  decreases max(k, 0)

  claim result >= 0

  if k <= 1 {
    0
  } else {
    rank_of_first(shares, k - 1) + ways(k - 1, held_by(shares, k - 1))
  }
}

pub spec fn rank_of(shares: [u32]) -> Int { rank_of_first(shares, shares.size) }

// The arrangement that has a rank.
pub spec fn shares_of(outcomes: Int, total: u32, rank: Int) -> [u32] {
  opaque

  decreases max(outcomes, 0)

  if outcomes <= 1 { return [total] }

  rest = last_within(outcomes - 1, total, rank)
  shares_of(outcomes - 1, rest, rank - ways(outcomes - 1, rest)) + [u32(total - rest)]
}

// The last s up to `most` whose count is at most the rank.
spec fn last_within(k: Int, most: u32, rank: Int) -> u32 {
  claim result <= most
  claim if 0 <= rank < ways(k, most + 1) { ways(k, result) <= rank < ways(k, result + 1) }

  if most == 0 or ways(k, most) <= rank { most } else { last_within(k, most - 1, rank) }
}

// Every rank below the count is an arrangement's.
pub proof fn no_gaps(outcomes: Int, total: u32, rank: Int) {
  require outcomes >= 1, 0 <= rank < arrangement_count(outcomes, total)
  decreases outcomes

  spec shares = shares_of(outcomes, total, rank)

  claim shares.size == outcomes and shares.sum() == total and rank_of(shares) == rank

  if outcomes > 1 {
    rest = last_within(outcomes - 1, total, rank)
    left = rank - ways(outcomes - 1, rest)
    no_gaps(outcomes - 1, rest, left)
    first = shares_of(outcomes - 1, rest, left)
    held_is_sum(first, outcomes - 1)
    later_shares_are_ignored(first, shares, outcomes - 1)
  }
}

// An arrangement's rank is below the count, and no other has it.
pub proof fn no_repeats(shares: [u32], total: u32) {
  require shares.size >= 1, shares.sum() == total

  claim rank_of(shares) < arrangement_count(shares.size, total)
  claim shares_of(shares.size, total, rank_of(shares)) == shares

  rank_is_below_count(shares, shares.size)
  first_come_back(shares, shares.size, total)
}

proof fn first_come_back(shares: [u32], k: Int, held: u32) {
  require 1 <= k <= shares.size, held == held_by(shares, k)
  decreases k

  claim shares_of(k, held, rank_of_first(shares, k)) == shares[..k]

  if k > 1 {
    rank_is_below_count(shares, k)
    rest = last_within(k - 1, held, rank_of_first(shares, k))
    only_held_fits(shares, k - 1, rest)
    first_come_back(shares, k - 1, rest)
  }
}

// So the rank of k + 1 outcomes says how many shares the first k have.
pub proof fn only_held_fits(shares: [u32], k: Int, s: Int) {
  require 1 <= k <= shares.size, ways(k, s) <= rank_of_first(shares, k + 1) < ways(k, s + 1)

  claim s == held_by(shares, k)

  held = held_by(shares, k)
  rank_is_below_count(shares, k)
  if s < held { ways_grow(k, s + 1, held) }
  if held < s { ways_grow(k, held + 1, s) }
}

pub proof fn rank_is_below_count(shares: [u32], k: Int) {
  require 1 <= k <= shares.size
  decreases k

  claim rank_of_first(shares, k) < arrangement_count(k, held_by(shares, k))

  if k > 1 {
    rank_is_below_count(shares, k - 1)
    ways_grow(k - 1, held_by(shares, k - 1) + 1, held_by(shares, k) + 1)
  }
}

pub proof fn ways_grow(k: Int, few: Int, many: Int) {
  require few <= many
  decreases many - few

  claim ways(k, few) <= ways(k, many)

  if few < many { ways_grow(k, few, many - 1) }
}

pub proof fn ways_of_one(s: Int) {
  require s >= 0

  claim ways(1, s) == s
}

pub proof fn held_is_sum(shares: [u32], k: Int) {
  require 0 <= k <= shares.size
  decreases k

  claim held_by(shares, k) == shares[..k].sum() and held_by(shares, k) <= shares.sum()

  if k > 0 { held_is_sum(shares, k - 1) }
}

proof fn later_shares_are_ignored(a: [u32], b: [u32], k: Int) {
  require 0 <= k <= a.size <= b.size, every i in 0..k { a[i] == b[i] }
  decreases k

  claim held_by(a, k) == held_by(b, k) and rank_of_first(a, k) == rank_of_first(b, k)

  if k > 0 { later_shares_are_ignored(a, b, k - 1) }
}
