// Turns shares into their index, and back. An index is the shares' rank among the arrangements of
// their total, plus the number of arrangements of all the smaller totals.

part of fewbits

pub type BadIndex {}

BadIndex is Shown {
  fn text(self) -> Text { "no table has that index" }
}

// Returns the index of shares that are already whole.
pub fn Codec.pack_shares(self, shares: [u32]) -> Nat fails BadTable {
  claim succeeds == @is_arrangement(shares)
  claim if succeeds {
    @table_of(result.value()) is some(stored) and stored.shares == shares
  }

  claim never panics
  claim terminates

  @index_of(@level_of(shares), shares)
}

fn Codec.level_of(self, shares: [u32]) -> Size fails BadTable {
  claim succeeds == @is_arrangement(shares)
  claim if succeeds { result < @totals.size and shares.sum() == @totals[result] }

  if shares.size != @outcomes() { fail :wrong_size(shares.size) }
  sum = shares.sum(share => i128(share))
  @totals.find_where(total => total == sum) else fail :total_not_offered
}

fn Codec.index_of(self, level: Size, shares: [u32]) -> Nat {
  proved require @is_at_level(level, shares)

  claim @table_of(result.value()) == SpecTable { total: @totals[level], shares }
  claim never panics

  proof {
    numbering.no_repeats(shares, @totals[level])
    @index_is_in_level(level, rank_of(shares))
  }

  with_scratch([u64(0); words_on_stack], @index_width, (edit index) => {
    @write_index(level, shares, edit index)
    Nat.from_limbs(index)
  })
}

inline fn Codec.write_index(self, level: Size, shares: [u32], edit index: [u64]) {
  proved require @is_at_level(level, shares)
  proved require index.size == @index_width and every word in index { word == 0 }

  claim big.limbs_value(index) == @first_index(level) + rank_of(shares)
  claim never panics

  proof {
    numbering.no_repeats(shares, @totals[level])
    indexes_rise(@outcomes(), @totals, level + 1, @totals.size)
  }

  @ranker.rank(shares, edit index[..@ranker.width()])
  proof words.same_words_same_value(index, index[..@ranker.width()])
  words.add(edit index, @bound(level))
  proof words.agrees_with_nat(index)
}

// The index has to come from a codec with the same outcomes and totals, though this one may add
// totals above that one's largest. Otherwise it can mean another table.
pub fn Codec.unpack(self, index: Nat) -> Table fails BadIndex {
  claim succeeds == (index.value() < @index_count().value())
  claim if succeeds {
    @is_whole(result) and @table_of(index.value()) == spec_table(result)
  }

  claim never panics
  claim terminates

  proof words.nat_needs_its_limbs(index, @bound(@totals.size))
  if index.limbs.size > @index_width { fail BadIndex {} }

  with_scratch([u64(0); words_on_stack], @index_width, (edit rank) => {
    for i, limb in index.limbs { rank[i] = limb }
    proof words.same_words_same_value(rank, index.limbs)
    if not words.is_less(rank, @bound(@totals.size)) { fail BadIndex {} }

    level = @find_level(rank)
    words.subtract(edit rank, @bound(level))
    proof @index_is_in_level(level, value(rank))
    @table_at(level, edit rank)
  })
}

// This search takes no branch on the index.
inline fn Codec.find_level(self, index: [u64]) -> Size {
  proved require index.size == @index_width and value(index) < @first_index(@totals.size)

  claim result < @totals.size and @first_index(result) <= value(index) < @first_index(result + 1)
  claim never panics

  var level: Size = 0, span = @totals.size
  while span > 1 {
    invariant span >= 1 and level + span <= @totals.size
    invariant @first_index(level) <= value(index) < @first_index(level + span)

    proof indexes_rise(@outcomes(), @totals, level + span / 2, level + span - span / 2)
    level += (span / 2) * Int(not words.is_less(index, @bound(level + span / 2)))
    span -= span / 2
  }

  level
}

// Every number below this is the index of exactly one table.
pub fn Codec.index_count(self) -> Nat {
  claim result.value() == @first_index(@totals.size)
  claim never panics

  proof words.agrees_with_nat(@bound(@totals.size))
  Nat.from_limbs(@bound(@totals.size))
}

fn Codec.bound(self, level: Size) -> [u64] {
  proved require level <= @totals.size

  claim result.size == @index_width and value(result) == @first_index(level)
  claim never panics

  @bounds.chunk(level, @index_width)
}

inline fn Codec.table_at(self, level: Size, edit rank: [u64]) -> Table {
  proved require level < @totals.size and rank.size >= @ranker.width()
  proved require value(rank) < arrangement_count(@outcomes(), @totals[level])

  claim @is_whole(result) and spec_table(result) == @ranked_table(level, value(old rank))
  claim never panics

  proof numbering.no_gaps(@outcomes(), @totals[level], value(rank))
  var shares = @blank_shares()
  @ranker.unrank(@totals[level], edit rank, edit shares)
  Table { total: @totals[level], shares }
}
