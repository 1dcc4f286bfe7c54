// Keeps many tables, packed end to end.

part of fewbits

// How many rows are unpacked together.
const batch_size = 64

pub data MissingRow { row: Int }

MissingRow is Shown {
  fn text(self) -> Text { "there's no row {@row}" }
}

// A growing list of tables. Each takes only the bits that its own total needs.
pub type Rows {
  pub readonly codec: Codec,
  ranks: RankList,

  // Scratch space, so that adding a table doesn't allocate.
  shares: List<u32>,
  rank: List<u64>,
}

pub fn Rows.new(take codec: Codec) -> Rows {
  ranks = RankList.new(codec.arrangements())
  Rows.holding(codec, ranks)
}

fn Rows.holding(take codec: Codec, take ranks: RankList) -> Rows {
  shares = codec.blank_shares()
  rank = codec.blank_rank()
  Rows { codec, ranks, shares, rank }
}

pub fn Rows.size(self) -> Size { @ranks.size }

// The bits that the packed tables take between them.
pub fn Rows.bit_size(self) -> Int { @ranks.bit_size() }

// Rounds a table as `Codec.round` does, and adds it as the last row.
pub fn Rows.push(edit self, chances: [F64]) fails BadTable {
  claim if fails { identical(@ranks, old @ranks) } else { @size() == (old self).size() + 1 }

  level = @codec.round_into(chances, edit @shares)
  @codec.ranker.rank(@shares, edit @rank)
  @ranks.push(level, @rank)
}

// Adds shares that are already whole, such as those from `Codec.round_lossy`.
pub fn Rows.push_shares(edit self, shares: [u32]) fails BadTable {
  claim if fails { identical(@ranks, old @ranks) } else { @size() == (old self).size() + 1 }

  level = @codec.level_of(shares)
  @codec.ranker.rank(shares, edit @rank)
  @ranks.push(level, @rank)
}

fn Rows.has(self, row: Int) -> Bool { 0 <= row < @size() }

pub fn Rows.get(self, row: Int) -> Table? {
  claim (result is not none) == (0 <= row < @size())
  claim if result is some(unpacked) { @codec.is_whole(unpacked) }

  if not @has(row) { return none }

  var rank = @codec.blank_rank()
  level = @ranks.get(row, edit rank)
  @codec.table_at(level, edit rank)
}

// Visits each row's number and table in order, and stops if `visit` fails. It's faster than calling
// `get` for each.
pub fn Rows.each<E>(self, visit: fn(Size, Table) fails E) fails E {
  var batch = Batch.new(@codec, @size()), start: Size = 0
  for first in 0..@size() by batch_size {
    batch.unpack(
      @codec,
      @size() - first,
      (i, edit rank) => @ranks.read_next(first + i, edit start, edit rank),
    )
    for i, unpacked in batch.tables { @hand_over(first + i, unpacked, visit) }
  }
}

// This is like `each`, for just the rows that are listed, in the order given. If one of them
// doesn't exist, it fails before it visits any.
pub fn Rows.each_of<E>(self, wanted: [Int], visit: fn(Size, Table) fails E) fails MissingRow | E {
  if wanted.first_where(row => not @has(row)) is some(row) { fail MissingRow { row } }

  var batch = Batch.new(@codec, wanted.size), starts = [Size(0); batch_size]
  for group in wanted.chunks(batch_size) {
    @ranks.locate(group, edit starts[..group.size])
    batch.unpack(
      @codec,
      group.size,
      (i, edit rank) => @ranks.read_next(group[i], edit starts[i], edit rank),
    )
    for i, unpacked in batch.tables { @hand_over(group[i], unpacked, visit) }
  }
}

// Every visit goes through here, so that only whole tables can reach the caller.
inline fn Rows.hand_over<E>(self, row: Size, unpacked: Table, visit: fn(Size, Table) fails E)
    fails E {
  proved require @codec.is_whole(unpacked)

  visit(row, unpacked)
}

// Room to unpack some rows together.
type Batch { tables: List<Table>, ranks: List<u64> }

fn Batch.new(codec: Codec, rows: Size) -> Batch {
  size = min(rows, batch_size)
  Batch {
    tables: List.filled(size, Table { total: 0, shares: codec.blank_shares() }),
    ranks: codec.blank_rank().repeat(size),
  }
}

// Unpacks as many of the rows that are left as there's room for. `fetch` writes one's rank and
// returns its level.
fn Batch.unpack(edit self, codec: Codec, rows_left: Size, fetch: fn(Size, edit [u64]) -> Size) {
  proved require every each in @tables { each.shares.size == codec.outcomes() }

  claim every each in @tables { codec.is_whole(each) }

  width = codec.ranker.width()
  @tables.truncate(rows_left)
  @ranks.truncate(@tables.size * width)
  for i, edit unpacked in @tables {
    invariant every j, each in @tables {
      each.shares.size == codec.outcomes() and (j >= i or codec.totals.has(each.total))
    }

    unpacked.total = codec.totals[fetch(i, edit @ranks.chunk(i, width))]
  }

  codec.ranker.unrank(edit @ranks, edit @tables)
}

fn Codec.arrangements(self) -> List<Nat> { @totals.map(total => @ranker.arrangements(total)) }
