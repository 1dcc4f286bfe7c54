// Keeps many tables, packed end to end.

part of fewbits

pub data MissingRow { row: Int }

MissingRow is Shown {
  fn text(self) -> Text { "there's no row {@row}" }
}

// Reading a row that's still queued has to round it, so short lists don't queue any.
const rows_before_queueing = 256

// A growing list of tables. Each takes only the bits that its own total needs.
pub type Rows {
  pub readonly codec: Codec,
  ranks: RankList,

  // The last few rows, which aren't in `ranks` yet. Rounding tables together is several times as
  // fast, but they can only wait for that if none can turn out to be too lossy.
  queue: Queue,
  can_queue: Bool,

  // Whether `get_narrow` can be used.
  is_narrow: Bool,
}

pub fn Rows.new(take codec: Codec) -> Rows {
  ranks = RankList.new(codec.arrangements())
  Rows.holding(codec, ranks)
}

fn Rows.holding(take codec: Codec, take ranks: RankList) -> Rows {
  can_queue = codec.fits_every_table()
  queue = Queue.new(if can_queue { codec.outcomes() } else { 0 }, codec.ranker.width())
  is_narrow = codec.ranker.is_narrow() and ranks.rows.layout.has_few_levels()
  Rows { codec, ranks, queue, can_queue, is_narrow }
}

pub fn Rows.size(self) -> Size { @ranks.size() + @queue.size }

// The bits that the packed tables take between them.
pub fn Rows.bit_size(self) -> Int {
  @ranks.bit_size() + if @queue.size == 0 { 0 } else { @queued_ranks().bit_size() }
}

// Rounds a table as `Codec.round` does, and adds it as the last row.
pub fn Rows.push(edit self, chances: [F64]) fails BadTable {
  claim if fails { identical(self, old self) } else { @size() == (old self).size() + 1 }

  is_queueing = @can_queue and @ranks.size() >= rows_before_queueing
  if is_queueing and chances.size == @codec.outcomes() and queue.are_usable(chances) {
    @queue.push(chances)
    if @queue.is_full() { @codec.pack_queue(edit @queue, edit @ranks) }
    return
  }

  @push_alone(chances)
}

fn Rows.push_alone(edit self, chances: [F64]) fails BadTable {
  claim if fails { identical(self, old self) } else { @size() == (old self).size() + 1 }

  with_scratch([u32(0); shares_on_stack], @codec.outcomes(), (edit shares) => {
    level = @codec.round_into(chances, edit shares)
    @push_rounded(level, shares)
  })
}

// Adds shares that are already whole, such as those from `Codec.round_lossy`.
pub fn Rows.push_shares(edit self, shares: [u32]) fails BadTable {
  claim if fails { identical(self, old self) } else { @size() == (old self).size() + 1 }

  @push_rounded(@codec.level_of(shares), shares)
}

fn Rows.push_rounded(edit self, level: Size, shares: [u32]) {
  claim @size() == (old self).size() + 1

  if @queue.size > 0 { @codec.pack_queue(edit @queue, edit @ranks) }
  with_scratch([u64(0); words_on_stack], @codec.ranker.width(), (edit rank) => {
    @codec.ranker.rank(shares, edit rank)
    with_scratch([[u64(0)]; words_on_stack], rank.size, (edit lane) => {
      for i, word in rank { lane[i] = [word] }
      @ranks.push_all<1>([u32(level)], lane)
    })
  })
}

// Moves the queued tables to the end of a list of ranks.
simd fn Codec.pack_queue(self, edit waiting: Queue, edit ranks: RankList) {
  claim waiting.size == 0 and ranks.size() == (old ranks).size() + (old waiting).size

  levels = waiting.pack(@quick, @ranker, (chances, edit shares) => {
    @round_into(chances, edit shares) catch _ { panic("only tables that fit are queued") }
  })

  // Ranks of one word get a copy of the loop that has no other inside it.
  if @ranker.width() == 1 {
    ranks.push_all<lane_count>(levels[..waiting.size], waiting.ranks[..1])
  } else {
    ranks.push_all<lane_count>(levels[..waiting.size], waiting.ranks)
  }

  waiting.clear()
}

// What the queue will add to `ranks`.
fn Rows.queued_ranks(self) -> RankList {
  var ranks = @ranks.without_rows()
  if @queue.size > 0 {
    var waiting = copy @queue
    @codec.pack_queue(edit waiting, edit ranks)
  }

  ranks
}

fn Rows.get_queued(self, row: Size) -> Table {
  claim @codec.is_whole(result)

  chances = @queue.weights_of(row - @ranks.size())
  rounded = @codec.round(chances) catch _ { panic("only tables that fit are queued") }
  Table { total: rounded.total, shares: rounded.shares }
}

fn Rows.has(self, row: Int) -> Bool { 0 <= row < @size() }

pub fn Rows.get(self, row: Int) -> Table? {
  claim (result is not none) == (0 <= row < @size())
  claim if result is some(unpacked) { @codec.is_whole(unpacked) }

  if not @has(row) { return none }
  @get_any(row)
}

inline fn Rows.get_any(self, row: Size) -> Table {
  if row >= @ranks.size() { return @get_queued(row) }
  if @is_narrow { @get_narrow(row) } else { @get_wide(row) }
}

// This is `get_wide` in as few instructions as possible. `Ranker.unrank_word` says why that
// matters.
simd fn Rows.get_narrow(self, row: Size) -> Table {
  @ranks.prefetch_near(row)
  place = @ranks.rows.place_among_few(row)
  var shares = @codec.blank_shares()
  total = @codec.totals[place.level]
  @codec.ranker.unrank_narrow(total, @ranks.only_word(place, proof_only(row)), edit shares)
  Table { total, shares }
}

fn Rows.get_wide(self, row: Size) -> Table {
  @ranks.prefetch_near(row)
  place = @ranks.rows.place_of(row)
  noted_row: ProofOnly<Int> = proof_only(row)
  with_scratch([u64(0); words_on_stack], @codec.ranker.width(), (edit rank) => {
    @ranks.read(place, edit rank, noted_row)
    @codec.table_at(place.level, edit rank)
  })
}

// Visits each row's number and table in order, and stops if `visit` fails. It's faster than calling
// `get` for each.
pub fn Rows.each<E>(self, visit: fn(Size, Table) fails E) fails E {
  var batch = Batch.new(@codec.ranker, @ranks.size())
  for first in 0..@ranks.size() by batch_size {
    @unpack_run(first, edit batch)
    for i, unpacked in batch.tables { @hand_over(first + i, unpacked, visit) }
  }

  for row in @ranks.size()..@size() { @hand_over(row, @get_queued(row), visit) }
}

simd fn Rows.unpack_run(self, first: Size, edit batch: Batch) {
  proved require every each in batch.tables { each.shares.size == @codec.outcomes() }

  claim every each in batch.tables { @codec.is_whole(each) }

  var places = [Place {}; batch_size]
  size = min(@ranks.size() - first, batch_size)
  @ranks.rows.find_run(first, edit places[..size])
  @unpack_places(places[..size], edit batch, proof_only(range_list(first, first + size)))
}

// This is like `each`, for just the rows that are listed, in the order given. If one of them
// doesn't exist, it fails before it visits any.
pub fn Rows.each_of<E>(self, wanted: [Int], visit: fn(Size, Table) fails E) fails MissingRow | E {
  if wanted.first_where(row => not @has(row)) is some(row) { fail MissingRow { row } }

  var batch = Batch.new(@codec.ranker, wanted.size)
  for group in wanted.chunks(batch_size) {
    if @queue.size > 0 and group.any(row => row >= @ranks.size()) {
      for row in group { @hand_over(row, @get_any(row), visit) }
      continue
    }

    @unpack_scattered(group, edit batch)
    for i, unpacked in batch.tables { @hand_over(group[i], unpacked, visit) }
  }
}

simd fn Rows.unpack_scattered(self, group: [Int], edit batch: Batch) {
  proved require every each in batch.tables { each.shares.size == @codec.outcomes() }

  claim every each in batch.tables { @codec.is_whole(each) }

  var places = [Place {}; batch_size]
  @ranks.find_each(group, edit places[..group.size])
  @unpack_places(places[..group.size], edit batch, proof_only(group))
}

inline fn Rows.unpack_places(self, places: [Place], edit batch: Batch, rows: ProofOnly<List<Int>>) {
  batch.load(@ranks, @codec.totals, places, rows)
  batch.unrank(@codec.ranker)
}

// Every visit goes through here, so that only whole tables can reach the caller.
inline fn Rows.hand_over<E>(self, row: Size, unpacked: Table, visit: fn(Size, Table) fails E)
    fails E {
  proved require @codec.is_whole(unpacked)

  visit(row, unpacked)
}

fn Codec.arrangements(self) -> List<Nat> { @totals.map(total => @ranker.arrangements(total)) }
