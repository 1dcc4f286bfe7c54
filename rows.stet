// Keeps many tables, packed end to end.

part of fewbits

pub data MissingRow { row: Int }

MissingRow is Shown {
  fn text(self) -> Text { "there's no row {@row}" }
}

// A growing list of tables. Each takes only the bits that its own total needs.
pub type Rows {
  pub readonly codec: Codec,
  ranks: RankList,

  // Whether `get_narrow` can be used.
  is_narrow: Bool,

  // Scratch space, so that adding a table doesn't allocate.
  shares: List<u32>,
  rank: List<u64>,
}

pub fn Rows.new(take codec: Codec) -> Rows {
  ranks = RankList.new(codec.arrangements())
  Rows.holding(codec, ranks)
}

fn Rows.holding(take codec: Codec, take ranks: RankList) -> Rows {
  shares = codec.blank_shares()
  rank = codec.blank_rank()
  is_narrow = codec.ranker.is_narrow() and ranks.has_few_levels()
  Rows { codec, ranks, is_narrow, shares, rank }
}

pub fn Rows.size(self) -> Size { @ranks.size }

// The bits that the packed tables take between them.
pub fn Rows.bit_size(self) -> Int { @ranks.bit_size() }

// Rounds a table as `Codec.round` does, and adds it as the last row.
pub fn Rows.push(edit self, chances: [F64]) fails BadTable {
  claim if fails { identical(@ranks, old @ranks) } else { @size() == (old self).size() + 1 }

  level = @codec.round_into(chances, edit @shares)
  @codec.ranker.rank(@shares, edit @rank)
  @ranks.push(level, @rank)
}

// Adds shares that are already whole, such as those from `Codec.round_lossy`.
pub fn Rows.push_shares(edit self, shares: [u32]) fails BadTable {
  claim if fails { identical(@ranks, old @ranks) } else { @size() == (old self).size() + 1 }

  level = @codec.level_of(shares)
  @codec.ranker.rank(shares, edit @rank)
  @ranks.push(level, @rank)
}

fn Rows.has(self, row: Int) -> Bool { 0 <= row < @size() }

pub fn Rows.get(self, row: Int) -> Table? {
  claim (result is not none) == (0 <= row < @size())
  tested claim if result is some(unpacked) { @codec.is_whole(unpacked) }

  if not @has(row) { return none }
  if @is_narrow { @get_narrow(row) } else { @get_wide(row) }
}

// This is `get_wide` in as few instructions as possible. `Ranker.unrank_word` says why that
// matters.
simd fn Rows.get_narrow(self, row: Size) -> Table {
  @ranks.prefetch_near(row)
  place = @ranks.place_among_few(row)
  @ranks.prefetch(place)
  var shares = @codec.blank_shares()
  total = @codec.totals[place.level]
  @codec.ranker.unrank_word(total, @ranks.only_word(place), edit shares)
  Table { total, shares }
}

fn Rows.get_wide(self, row: Size) -> Table {
  @ranks.prefetch_near(row)
  place = @ranks.place_of(row)
  @codec.table_at(place.level, i => @ranks.word(place, i))
}

// Visits each row's number and table in order, and stops if `visit` fails. It's faster than calling
// `get` for each.
pub fn Rows.each<E>(self, visit: fn(Size, Table) fails E) fails E {
  var batch = Batch.new(@codec.ranker, @size())
  for first in 0..@size() by batch_size {
    @unpack_run(first, edit batch)
    for i, unpacked in batch.tables { @hand_over(first + i, unpacked, visit) }
  }
}

simd fn Rows.unpack_run(self, first: Size, edit batch: Batch) {
  tested claim every each in batch.tables { @codec.is_whole(each) }

  var places = [Place {}; batch_size]
  size = min(@size() - first, batch_size)
  @ranks.find_run(first, edit places[..size])
  @unpack_places(places[..size], edit batch)
}

// This is like `each`, for just the rows that are listed, in the order given. If one of them
// doesn't exist, it fails before it visits any.
pub fn Rows.each_of<E>(self, wanted: [Int], visit: fn(Size, Table) fails E) fails MissingRow | E {
  if wanted.first_where(row => not @has(row)) is some(row) { fail MissingRow { row } }

  var batch = Batch.new(@codec.ranker, wanted.size)
  for group in wanted.chunks(batch_size) {
    @unpack_scattered(group, edit batch)
    for i, unpacked in batch.tables { @hand_over(group[i], unpacked, visit) }
  }
}

simd fn Rows.unpack_scattered(self, group: [Int], edit batch: Batch) {
  tested claim every each in batch.tables { @codec.is_whole(each) }

  var places = [Place {}; batch_size]
  @ranks.find_each(group, edit places[..group.size])
  @unpack_places(places[..group.size], edit batch)
}

inline fn Rows.unpack_places(self, places: [Place], edit batch: Batch) {
  batch.unrank(
    @codec.ranker,
    places,
    place => @codec.totals[place.level],
    (place, i) => @ranks.word(place, i),
  )
}

// Every visit goes through here, so that only whole tables can reach the caller.
inline fn Rows.hand_over<E>(self, row: Size, unpacked: Table, visit: fn(Size, Table) fails E)
    fails E {
  proved require @codec.is_whole(unpacked)

  visit(row, unpacked)
}

fn Codec.arrangements(self) -> List<Nat> { @totals.map(total => @ranker.arrangements(total)) }
