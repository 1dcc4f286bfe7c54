import random
import ./batch { Batch }
import ./plain
import ./rank_list { RankList }
import ./samples

fn ranker_for(outcomes: Size, largest_total: u32) -> Ranker {
  Ranker.new(outcomes, largest_total, 1 << 30) else panic("the counts are too large")
}

fn Ranker.rank_of(self, shares: [u32]) -> Nat {
  var rank = List.filled(@width(), u64(7))
  @rank(shares, edit rank)
  Nat.from_limbs(rank)
}

// Unranks alone and in a batch, which have to agree.
fn Ranker.shares_at(self, total: u32, rank: Nat) -> List<u32> {
  var shares = List.filled(@outcomes(), u32(7)), batch = Batch.new(self, 1)
  var limbs = rank.low_limbs(@width())
  @unrank(total, edit limbs, edit shares)
  var list = RankList.new([@arrangements(total)])
  list.push_all<1>([0], rank.low_limbs(@width()).map(limb => [limb]))
  batch.load(list, [total], [list.rows.place_of(0)], proof_only([0]))
  batch.unrank(self)
  expect batch.tables == [Table { total, shares }]
  shares
}

test "every small arrangement is ranked by its place in the list of all" {
  outcomes = each(1..=5)
  ranker = ranker_for(outcomes, 9)
  for total in u32(0)..=9 {
    all = plain.arrangements(outcomes, total)
    expect ranker.arrangements(total) == Nat.from_u64(u64(all.size))
    for place, shares in all {
      expect ranker.rank_of(shares) == Nat.from_u64(u64(place))
      expect ranker.shares_at(total, Nat.from_u64(u64(place))) == shares
    }
  }
}

// With 34 outcomes, the totals 33, 34 and 35 need 63, 64 and 65 bits.
const shapes: List<(Size, u32)> = [
  (3, 70_000),
  (4, 4097),
  (8, 1024),
  (8, 4096),
  (34, 33),
  (34, 34),
  (34, 35),
  (24, 1024),
  (150, 3),
  (50, 300),
  (90, 200),
  (130, 160),
]

test "large arrangements are ranked by the formula, and come back" {
  (outcomes, largest) = shapes[each(0..shapes.size)]
  ranker = ranker_for(outcomes, largest)
  expect ranker.arrangements(largest) == plain.binomial(largest + outcomes - 1, outcomes - 1)

  var rng = random.new(outcomes)
  for turn in 0..30 {
    total = if turn % 2 == 0 { largest } else { u32(1 + rng.below(largest)) }
    shares = samples.shares(edit rng, outcomes, total)
    rank = ranker.rank_of(shares)
    expect rank == plain.rank(shares)
    expect ranker.shares_at(total, rank) == shares
  }
}

// These are the ranks at which a search that's off by one would go wrong.
test "the first and last arrangement that leave the last outcome each share" {
  (outcomes, total) = shapes[each(0..shapes.size)]
  ranker = ranker_for(outcomes, total)
  for rest in u32(0)..=total {
    for holder in [0, outcomes - 2] {
      var shares = List.filled(outcomes, u32(0))
      shares[holder] = rest
      shares[outcomes - 1] = total - rest
      expect ranker.shares_at(total, ranker.rank_of(shares)) == shares
    }
  }
}

test "any rank below the count is an arrangement's" (seed: Int) {
  var rng = random.new(seed)
  total = u32(1 + rng.below(200))
  ranker = ranker_for(1 + rng.below(40), total)
  number = Nat.from_bytes(List.filled_by(rng.below(24), _ => u8(rng.below(256))))
  rank = (number.div_rem(ranker.arrangements(total)) else panic("the count isn't 0")).remainder
  shares = ranker.shares_at(total, rank)
  expect shares.sum() == total and plain.rank(shares) == rank
}

test "counts that wouldn't fit are refused before they're built" {
  expect Ranker.new(8, 4_000_000_000, 1 << 30) is none
  expect Ranker.new(1 << 50, 1000, 1 << 20) is none
}
