// What a ranker's columns are, and what's true partway through unranking.

part of ranking

// The shares that unranking should end with.
pub type Wanted = ProofOnly<List<u32>>

spec fn are_columns(columns: [Column]) -> Bool {
  every k, column in columns {
    column.k == k
      and column.size == columns[0].size
      and column.width <= (if k < 2 { 1 } else { max_width })
      and every earlier in 0..k { columns[earlier].width <= column.width }
  }
}

spec fn is_end(columns: [Column], width: Int, end: Int) -> Bool {
  end <= columns.size and every k, column in columns { (k < end) == (column.width <= width) }
}

spec fn Ranker.is_narrow_until(self, end: Int) -> Bool { @is_unrolled and end <= @ends[1] }

// The outcomes from k on have their shares, and `held` and `rank` are those of the others.
spec fn Ranker.is_partway(
  self,
  wanted: [u32],
  k: Int,
  held: Int,
  rank: Int,
  shares: [u32],
) -> Bool {
  @can_rank(wanted)
    and 1 <= k <= shares.size
    and shares.size == wanted.size
    and held == held_by(wanted, k)
    and rank == rank_of_first(wanted, k)
    and every j in k..shares.size { shares[j] == wanted[j] }
}

// Column k has a count for the first k outcomes, and room for the rank of one more.
pub proof fn Ranker.fits_column(self, shares: [u32], k: Size) {
  require @can_rank(shares), k < @outcomes()

  spec column = @column(k)

  claim column.k == k and column.width <= @width() and (k >= 2 or column.width == 1)
  claim held_by(shares, k) <= held_by(shares, k + 1) <= column.size - 2
  claim rank_of_first(shares, k)
    <= rank_of_first(shares, k + 1)
    < ways(k, column.size - 1)
    < capacity(column.width)

  numbering.rank_is_below_count(shares, k + 1)
  numbering.ways_grow(k, held_by(shares, k + 1) + 1, column.size - 1)
}

pub proof fn Ranker.count_fits(self, total: u32) {
  require total <= @largest_total()

  claim arrangement_count(@outcomes(), total) < capacity(@width())
}
