// Keeps many tables, packed end to end.

part of fewbits

// How many rows are unpacked together.
const batch_size = 64

// A growing list of tables. Each takes only the bits that its own total needs.
pub type Rows {
  pub readonly codec: Codec,
  ranks: RankList,

  // Scratch space, so that adding a table doesn't allocate.
  source: Distribution,
  shares: List<u32>,
  rank: List<u64>,
}

pub fn Rows.new(take codec: Codec) -> Rows {
  ranks = RankList.new(codec.arrangements())
  Rows.holding(codec, ranks)
}

fn Rows.holding(take codec: Codec, take ranks: RankList) -> Rows {
  source = Distribution.new(codec.outcomes())
  shares = codec.blank_shares()
  rank = codec.blank_rank()
  Rows { codec, ranks, source, shares, rank }
}

pub fn Rows.size(self) -> Size { @ranks.size }

// The bits that the packed tables take between them.
pub fn Rows.bit_size(self) -> Int { @ranks.bit_size() }

// Rounds a table as `Codec.round` does, and adds it as the last row.
pub fn Rows.push(edit self, chances: [F64]) fails BadTable {
  fit = @codec.fit(chances, edit @source, edit @shares)
  if not @codec.allows(fit.loss) { fail :too_lossy(fit.loss) }
  @codec.ranker.rank(@shares, edit @rank)
  @ranks.push(fit.level, @rank)
}

// Adds shares that are already whole, such as those from `Codec.round_lossy`.
pub fn Rows.push_shares(edit self, shares: [u32]) fails BadTable {
  level = @codec.level_of(shares)
  @codec.ranker.rank(shares, edit @rank)
  @ranks.push(level, @rank)
}

pub fn Rows.get(self, row: Int) -> Table? {
  if not (0 <= row < @ranks.size) { return none }

  var rank = @codec.blank_rank()
  level = @ranks.get(row, edit rank)
  @codec.table_at(level, edit rank)
}

// Visits each row's number and table in order, and stops if `visit` fails. It's faster than calling
// `get` for each.
pub fn Rows.each<E>(self, visit: fn(Size, Table) fails E) fails E {
  width = @codec.ranker.width()
  var batch =
    List.filled(min(batch_size, @size()), Table { total: 0, shares: @codec.blank_shares() })
  var ranks = List.filled(batch.size * width, u64(0)), start: Size = 0
  for first in 0..@size() by batch_size {
    batch.truncate(@size() - first)
    for i, edit unpacked in batch {
      level = @ranks.read_next(first + i, edit start, edit ranks.chunk(i, width))
      unpacked.total = @codec.totals[level]
    }

    @codec.ranker.unrank(edit ranks[..batch.size * width], edit batch)
    for i, unpacked in batch { visit(first + i, unpacked) }
  }
}

fn Codec.arrangements(self) -> List<Nat> { @totals.map(total => @ranker.arrangements(total)) }
