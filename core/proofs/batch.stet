// What's true partway through unranking a batch.

part of batch

// The shares that each table should end with.
type Wanted = ProofOnly<List<List<u32>>>

spec fn can_rank_all(ranker: Ranker, wanted: [List<u32>]) -> Bool {
  wanted.size <= batch_size and every i in 0..wanted.size { ranker.can_rank(wanted[i]) }
}

// The first few tables have the ranks of k outcomes, and the others of one more.
spec fn are_ranks(ranks: [Words], wanted: [List<u32>], k: Int, done: Int) -> Bool {
  every i in 0..wanted.size {
    value_in<batch_size>(ranks, i) == rank_of_first(wanted[i], if i < done { k } else { k + 1 })
  }
}

spec fn held_at(held: [u32], stride: Int, i: Int, k: Int) -> Int {
  opaque

  held.get(i * stride + k) else 0
}

// It's known what no outcomes hold, and what more than k do, and for the first few tables, k.
spec fn is_held(held: [u32], stride: Int, wanted: [List<u32>], k: Int, done: Int) -> Bool {
  wanted.size * stride <= held.size and every i in 0..wanted.size {
    every j in 0..stride {
      if j == 0 or j > k or (j == k and i < done) {
        held_at(held, stride, i, j) == held_by(wanted[i], j)
      }
    }
  }
}

// Every table is ready for column k.
spec fn is_ready(ranker: Ranker, k: Int, ranks: [Words], held: [u32], wanted: [List<u32>]) -> Bool {
  can_rank_all(ranker, wanted)
    and ranks.size == ranker.width()
    and 0 <= k < ranker.outcomes()
    and are_ranks(ranks, wanted, k, 0)
    and is_held(held, ranker.outcomes() + 1, wanted, k, 0)
}

spec fn Scratch.has_top(self, i: Int, rank: [u64]) -> Bool {
  0 <= i < batch_size and @zeros[i] == tops.zeros_of(rank) and @leading[i] == tops.leading_of(rank)
}

spec fn low_words(ranks: [Words], i: Int, width: Int) -> [u64] {
  opaque

  if 0 <= width <= ranks.size { lane_words.words_in<batch_size>(ranks, i)[..width] } else { [] }
}
