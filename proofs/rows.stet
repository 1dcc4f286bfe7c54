// What Rows keeps true of its ranks and its queue.

part of fewbits

spec fn Codec.count_at(self, level: Int) -> Int {
  arrangement_count(@outcomes(), @totals.get(level) else 0)
}

spec fn Codec.widths(self) -> [Int] {
  claim every level, width in result { 1 <= width <= layout.max_rank_width } by {
    @ranker.count_fits(@totals[level])
    rank_list.width_is_enough(@count_at(level), @ranker.width())
  }

  @totals.map(total => rank_list.width_for(arrangement_count(@outcomes(), total)))
}

// Every row stands for a table.
spec fn Codec.can_read(self, ranks: RankList) -> Bool {
  ranks.widths() == @widths()
    and every row in 0..ranks.size() { ranks.rank(row) < @count_at(ranks.level(row)) }
}

spec fn Codec.has_a_share_for_all(self) -> Bool {
  any total in @totals { total >= @outcomes() }
}

spec fn Codec.can_pack(self, waiting: Queue) -> Bool {
  waiting.outcomes() == @outcomes()
    and waiting.ranks.size == @ranker.width()
    and @has_a_share_for_all()
    and @watchlist.is_empty()
}

spec fn Codec.is_rounded(self, waiting: Queue, lane: vectors.Lane, level: Int) -> Bool {
  is_rounding(waiting.weights_in(lane), @totals, level, waiting.shares_in(lane))
}

// The rows from `first` on are the queue's tables.
spec fn Codec.are_rows_for(self, ranks: RankList, first: Int, waiting: Queue) -> Bool {
  ranks.size() == first + waiting.size and every row in first..ranks.size() {
    is_faithful(@table_in(ranks, row), waiting.weights_in(row - first))
  }
}

spec fn Rows.has_one_more_than(self, other: Rows) -> Bool {
  @ranks.size() + @queue.size == other.ranks.size() + other.queue.size + 1 and @keeps_rows_of(other)
}

// The rank can be stored at the level, and its table is faithful to the chances.
spec fn Codec.is_rank_for(self, level: Int, rank: Int, chances: [F64]) -> Bool {
  0 <= level < @totals.size
    and rank < @count_at(level) <= pow2(@widths()[level])
    and @widths()[level] <= 64 * @ranker.width()
    and is_faithful(@ranked_table(level, rank), chances)
}

proof fn Codec.has_width(self, level: Int) {
  require 0 <= level < @totals.size
  decreases level

  claim level < @totals[level]
  claim @count_at(level) <= pow2(@widths()[level]) and @widths()[level] <= 64 * @ranker.width()

  if level > 0 { @has_width(level - 1) }
  rank_list.width_is_enough(@count_at(level), @ranker.width())
}

proof fn Codec.has_row(self, ranks: RankList, row: Int) {
  require @can_read(ranks), 0 <= row < ranks.size()

  spec level = ranks.level(row)
  spec stored = @table_in(ranks, row)

  claim level < @totals.size and ranks.widths()[level] <= 64 * @ranker.width()
  claim @ranker.can_unrank(@totals[level], ranks.rank(row))
  claim stored.shares.size == @outcomes()
    and stored.shares.sum() == stored.total
    and @totals.has(stored.total)

  @has_width(level)
  numbering.no_gaps(@outcomes(), @totals[level], ranks.rank(row))
}

proof fn Codec.rounding_has_rank(self, chances: [F64], level: Int, shares: [u32]) {
  require is_rounding(chances, @totals, level, shares), shares.size == @outcomes()

  claim @is_rank_for(level, rank_of(shares), chances)

  @has_width(level)
  numbering.no_repeats(shares, @totals[level])
}

proof fn Codec.valid_can_load(self, content: rank_list.Content, counts: [Nat]) {
  require counts.size == @totals.size,
    every level, count in counts { count.value() == @count_at(level) }

  claim content.is_valid(counts, @widths()) == @can_load(content)
}

proof fn Rows.saves_with(self, queued: RankList) {
  require @codec.can_read(queued), @codec.are_rows_for(queued, 0, @queue)

  spec content = @ranks.content().then(queued.content())

  claim @is_saved_as(content)

  (first, second) = (@ranks.content(), queued.content())
  fields.fields_join(@codec.widths(), first.levels, first.bits, second.levels, second.bits)
  prove every row, level in content.levels {
    rank = fields.field(@codec.widths(), content.levels, content.bits, row)
    level < @codec.totals.size
      and if row < @ranks.size() {
        level == @ranks.level(row) and rank == @ranks.rank(row)
      } else {
        level == queued.level(row - @ranks.size()) and rank == queued.rank(row - @ranks.size())
      }
  }

  prove @codec.can_load(content)
}

proof fn Codec.reads_like(self, other: Codec, bytes: [u8]) {
  require @outcomes() == other.outcomes(), @totals == other.totals, @watches_like(other)

  claim @widths() == other.widths() and @content_of(bytes) == other.content_of(bytes)
}

proof fn Rows.has_saved_rows(self, saved: Rows) {
  require @codec.outcomes() == saved.codec.outcomes(), @codec.totals == saved.codec.totals
  require @codec.watches_like(saved.codec), saved.is_saved_as(@ranks.content())

  claim @keeps_rows_of(saved)

  prove @codec.widths() == saved.codec.widths()
}
