// Keeps many tables, packed end to end.

part of fewbits

pub data MissingRow { row: Int }

MissingRow is Shown {
  fn text(self) -> Text { "there's no row {@row}" }
}

// Reading a row that's still queued has to round it, so short lists don't queue any.
const rows_before_queueing = 256

// A growing list of tables. Each takes only the bits that its own total needs.
pub type Rows {
  pub readonly codec: Codec,
  ranks: RankList,

  // The last few rows, which aren't in `ranks` yet. Rounding tables together is several times as
  // fast, but they can only wait for that if none can turn out to be too lossy.
  queue: Queue,
  can_queue: Bool,

  // Whether `get_narrow` can be used.
  is_narrow: Bool,
}
  claim @codec.can_read(@ranks) and not @queue.is_full()
  claim if @can_queue { @codec.can_pack(@queue) } else { @queue.size == 0 }
  claim if @is_narrow {
    @codec.ranker.is_narrow() and @ranks.rows.layout.has_few_levels()
  }
  // No call changes the codec, or what the rows that are already there stand for.
  claim every pub method { identical(@codec, old @codec) and @keeps_rows_of(old self) }

pub fn Rows.new(take codec: Codec) -> Rows {
  claim identical(result.codec, codec) and result.size() == 0
  claim never panics

  ranks = RankList.new(codec.arrangements())
  Rows.holding(codec, ranks)
}

fn Rows.holding(take codec: Codec, take ranks: RankList) -> Rows {
  proved require codec.can_read(ranks)

  claim identical(result.codec, codec) and identical(result.ranks, ranks) and result.queue.size == 0
  claim never panics

  can_queue = codec.fits_every_table()
  queue = Queue.new(if can_queue { codec.outcomes() } else { 0 }, codec.ranker.width())
  is_narrow = codec.ranker.is_narrow() and ranks.rows.layout.has_few_levels()
  Rows { codec, ranks, queue, can_queue, is_narrow }
}

pub fn Rows.size(self) -> Size { @ranks.size() + @queue.size }

// The bits that the packed tables take between them.
pub fn Rows.bit_size(self) -> Int {
  claim never panics except [queued_table_is_too_lossy]
  claim terminates

  @ranks.bit_size() + if @queue.size == 0 { 0 } else { @queued_ranks().bit_size() }
}

// Rounds a table as `Codec.round` does, and adds it as the last row.
pub fn Rows.push(edit self, chances: [F64]) fails BadTable {
  claim if fails { identical(self, old self) } else { @size() == (old self).size() + 1 }
  claim if @codec.meets_limit(chances) { succeeds }
  claim if succeeds { @is_row_for((old self).size(), chances) }
  claim never panics except [queued_table_is_too_lossy]
  claim terminates

  is_queueing = @can_queue and @ranks.size() >= rows_before_queueing
  if is_queueing and chances.size == @codec.outcomes() and queue.are_usable(chances) {
    @push_queued(chances)
  } else {
    @push_alone(chances)
  }
}

inline fn Rows.push_queued(edit self, chances: [F64]) {
  proved require @can_queue and chances.size == @codec.outcomes() and queue.are_chances(chances)

  claim @has_one_more_than(old self) and @is_row_for((old self).size(), chances)

  @queue.push(chances)
  if @queue.is_full() { @codec.pack_queue(edit @queue, edit @ranks) }
}

fn Rows.push_alone(edit self, chances: [F64]) fails BadTable {
  claim if fails { identical(self, old self) } else { @has_one_more_than(old self) }
  claim if @codec.meets_limit(chances) { succeeds }
  claim if succeeds { @is_row_for((old self).size(), chances) }

  with_scratch([u32(0); shares_on_stack], @codec.outcomes(), (edit shares) => {
    level = @codec.round_into(chances, edit shares)
    @push_rounded(level, shares)
  })
}

// Adds shares that are already whole, such as those from `Codec.round_lossy`.
pub fn Rows.push_shares(edit self, shares: [u32]) fails BadTable {
  claim if fails { identical(self, old self) } else { @size() == (old self).size() + 1 }
  claim succeeds == @codec.is_arrangement(shares)
  claim if succeeds {
    @packed((old self).size()) is some(stored) and stored.shares == shares
  }

  claim never panics except [queued_table_is_too_lossy]
  claim terminates

  @push_rounded(@codec.level_of(shares), shares)
}

fn Rows.push_rounded(edit self, level: Size, shares: [u32]) {
  proved require @codec.is_at_level(level, shares)

  claim @has_one_more_than(old self)
  claim @packed((old self).size()) == SpecTable { total: @codec.totals[level], shares }
  claim never panics except [queued_table_is_too_lossy]

  if @queue.size > 0 { @codec.pack_queue(edit @queue, edit @ranks) }
  @codec.pack_row(level, shares, edit @ranks)
}

inline fn Codec.pack_row(self, level: Size, shares: [u32], edit ranks: RankList) {
  proved require @can_read(ranks) and @is_at_level(level, shares)

  claim @can_read(ranks) and ranks.extends(old ranks) and ranks.size() == (old ranks).size() + 1
  claim @table_in(ranks, (old ranks).size()) == SpecTable { total: @totals[level], shares }
  claim never panics

  proof {
    numbering.no_repeats(shares, @totals[level])
    @has_width(level)
  }

  with_scratch([[u64(0)]; words_on_stack], @ranker.width(), (edit lane) => {
    @rank_in_lane(shares, edit lane)
    ranks.push_all<1>([u32(level)], lane)
  })
}

inline fn Codec.rank_in_lane(self, shares: [u32], edit lane: [[u64; 1]]) {
  proved require @ranker.can_rank(shares) and lane.size == @ranker.width()

  claim value_in<1>(lane, 0) == rank_of(shares)
  claim never panics

  with_scratch([u64(0); words_on_stack], lane.size, (edit rank) => {
    @ranker.rank(shares, edit rank)
    for i, word in rank { lane[i] = [word] }
    prove lane_words.words_in<1>(lane, 0) == rank
  })
}

// Moves the queued tables to the end of a list of ranks.
simd fn Codec.pack_queue(self, edit waiting: Queue, edit ranks: RankList) {
  proved require @can_pack(waiting) and @can_read(ranks)

  claim waiting.size == 0 and ranks.size() == (old ranks).size() + (old waiting).size
  claim @can_pack(waiting) and @can_read(ranks) and ranks.extends(old ranks)
  claim @are_rows_for(ranks, (old ranks).size(), old waiting)
  claim never panics except [queued_table_is_too_lossy]

  levels = @round_queue(edit waiting)
  waiting.rank(@ranker)
  @push_ranked(waiting, levels, edit ranks)
  waiting.clear()
}

// Returns the tables' levels.
inline fn Codec.round_queue(self, edit waiting: Queue) -> [u32; lane_count] {
  proved require @can_pack(waiting)

  claim waiting.has_tables_of(old waiting)
  claim every lane in 0..waiting.size { @is_rounded(waiting, lane, result[lane]) }

  var rounded = waiting.round(@quick)
  var unsure = u64(~rounded.sure) & ((u64(1) << waiting.size) - 1)

  while unsure != 0 {
    invariant waiting.has_tables_of(old waiting)
      and every k in waiting.size..64 { not has_bit(unsure, k) }
    invariant every k in 0..waiting.size {
      has_bit(unsure, k) or @is_rounded(waiting, k, rounded.levels[k])
    }

    lane = masks.first_set_bit(unsure)
    rounded.levels[lane] = @round_lane(edit waiting, lane)
    unsure = masks.clear_first_set_bit(unsure)
  }

  rounded.levels
}

fn Codec.round_lane(self, edit waiting: Queue, lane: vectors.Lane) -> u32 {
  proved require @can_pack(waiting) and lane < waiting.size

  claim waiting.has_tables_of(old waiting) and @is_rounded(waiting, lane, result)
  claim every k in 0..lane_count {
    k == lane or waiting.shares_in(k) == (old waiting).shares_in(k)
  }

  claim never panics except [queued_table_is_too_lossy]

  var shares = @blank_shares()
  level = @round_into(waiting.weights_of(lane), edit shares) catch problem {
    refuse_queued(problem)
  }

  proof @has_width(level)
  waiting.set_shares(lane, shares)
  u32(level)
}

inline fn refuse_queued(problem: BadTable) -> never {
  if problem is :too_lossy(_) { queued_table_is_too_lossy() }
  panic("only tables that can be rounded are queued")
}

// `Codec.fits_every_table` rules this out, but a proof can't follow its logarithms.
fn queued_table_is_too_lossy() -> never { panic("only tables that fit are queued") }

inline fn Codec.push_ranked(self, waiting: Queue, levels: [u32; lane_count], edit ranks: RankList) {
  proved require @can_pack(waiting) and @can_read(ranks)
  proved require every lane in 0..waiting.size {
    @is_rounded(waiting, lane, levels[lane])
      and value_in<lane_count>(waiting.ranks, lane) == rank_of(waiting.shares_in(lane))
  }

  claim @can_read(ranks) and ranks.extends(old ranks)
  claim @are_rows_for(ranks, (old ranks).size(), waiting)
  claim never panics

  prove every lane in 0..waiting.size {
    @is_rank_for(levels[lane], value_in<lane_count>(waiting.ranks, lane), waiting.weights_in(lane))
  } by {
    @rounding_has_rank(waiting.weights_in(lane), levels[lane], waiting.shares_in(lane))
  }

  // Ranks of one word get a copy of the loop that has no other inside it.
  if waiting.ranks.size == 1 {
    prove waiting.ranks[..1] == waiting.ranks
    ranks.push_all<lane_count>(levels[..waiting.size], waiting.ranks[..1])
  } else {
    ranks.push_all<lane_count>(levels[..waiting.size], waiting.ranks)
  }
}

// What the queue will add to `ranks`.
fn Rows.queued_ranks(self) -> RankList {
  claim @codec.can_read(result) and @codec.are_rows_for(result, 0, @queue)
  claim never panics except [queued_table_is_too_lossy]

  var ranks = @ranks.without_rows()
  if @queue.size > 0 {
    var waiting = copy @queue
    @codec.pack_queue(edit waiting, edit ranks)
  }

  ranks
}

fn Rows.get_queued(self, row: Size) -> Table {
  proved require @ranks.size() <= row < @ranks.size() + @queue.size

  claim @can_give(row, result)
  claim never panics except [queued_table_is_too_lossy]

  chances = @queue.weights_of(row - @ranks.size())
  rounded = @codec.round(chances) catch problem { refuse_queued(problem) }
  Table { total: rounded.total, shares: rounded.shares }
}

fn Rows.has(self, row: Int) -> Bool { 0 <= row < @size() }

pub fn Rows.get(self, row: Int) -> Table? {
  claim (result is not none) == (0 <= row < @size())
  claim if result is some(unpacked) { @can_give(row, unpacked) }
  claim never panics except [queued_table_is_too_lossy]
  claim terminates

  if not @has(row) { return none }
  @get_any(row)
}

inline fn Rows.get_any(self, row: Size) -> Table {
  proved require row < @ranks.size() + @queue.size

  claim @can_give(row, result)

  if row >= @ranks.size() { return @get_queued(row) }
  if @is_narrow { @get_narrow(row) } else { @get_wide(row) }
}

// This is `get_wide` in as few instructions as possible. `Ranker.unrank_word` says why that
// matters.
simd fn Rows.get_narrow(self, row: Size) -> Table {
  proved require @is_narrow and row < @ranks.size()

  claim @can_give(row, result)
  claim never panics

  proof @codec.has_row(@ranks, row)
  @ranks.prefetch_near(row)
  place = @ranks.rows.place_among_few(row)
  var shares = @codec.blank_shares()
  total = @codec.totals[place.level]
  @codec.ranker.unrank_narrow(total, @ranks.only_word(place, proof_only(row)), edit shares)
  Table { total, shares }
}

fn Rows.get_wide(self, row: Size) -> Table {
  proved require row < @ranks.size()

  claim @can_give(row, result)
  claim never panics

  proof @codec.has_row(@ranks, row)
  @ranks.prefetch_near(row)
  place = @ranks.rows.place_of(row)
  noted_row: ProofOnly<Int> = proof_only(row)
  with_scratch([u64(0); words_on_stack], @codec.ranker.width(), (edit rank) => {
    @ranks.read(place, edit rank, noted_row)
    @codec.table_at(place.level, edit rank)
  })
}

// Visits each row's number and table in order, and stops if `visit` fails. It's faster than calling
// `get` for each.
pub fn Rows.each<E>(self, visit: fn(Size, Table) fails E) fails E {
  claim before Rows.hand_over(_, row, _, _) { row == Rows.hand_over.calls.size } except [visit]
  claim if succeeds { Rows.hand_over.calls.size == @size() } except [visit]

  var batch = Batch.new(@codec.ranker, @ranks.size()), first: Size = 0
  while first < @ranks.size() {
    invariant first <= @ranks.size() and first == Rows.hand_over.calls.size
    invariant first % batch_size == 0 or first == @ranks.size()

    @unpack_run(first, edit batch)
    for i, unpacked in batch.tables {
      invariant first + i == Rows.hand_over.calls.size

      @hand_over(first + i, unpacked, visit)
    }

    first += batch.tables.size
  }

  for row in @ranks.size()..@size() { @hand_over(row, @get_queued(row), visit) }
}

simd fn Rows.unpack_run(self, first: Size, edit batch: Batch) {
  proved require first % batch_size == 0 and first < @ranks.size()
  proved require batch.has_room(@codec.ranker, @ranks.size() - first)

  claim batch.is_for(@codec.ranker) and batch.tables.size == min(@ranks.size() - first, batch_size)
  claim every i, each in batch.tables { @can_give(first + i, each) }
  claim never panics

  var places = [Place {}; batch_size]
  size = min(@ranks.size() - first, batch_size)
  @ranks.rows.find_run(first, edit places[..size])
  @unpack_places(places[..size], edit batch, proof_only(range_list(first, first + size)))
}

// This is like `each`, for just the rows that are listed, in the order given. If one of them
// doesn't exist, it fails before it visits any.
pub fn Rows.each_of<E>(self, wanted: [Int], visit: fn(Size, Table) fails E) fails MissingRow | E {
  claim before Rows.hand_over(_, row, _, _) {
    wanted.get(Rows.hand_over.calls.size) == Int(row)
  } except [visit]

  claim if succeeds { Rows.hand_over.calls.size == wanted.size } except [visit]
  claim (fails MissingRow) == any row in wanted { not (0 <= row < @size()) }
  claim before Rows.hand_over(_, _, _, _) {
    every row in wanted { 0 <= row < @size() }
  } except [visit]

  if wanted.first_where(row => not @has(row)) is some(row) { fail MissingRow { row } }

  var batch = Batch.new(@codec.ranker, wanted.size), done: Size = 0
  while done < wanted.size {
    invariant done <= wanted.size and done == Rows.hand_over.calls.size

    group = wanted[done..min(done + batch_size, wanted.size)]
    if @queue.size > 0 and group.any(row => row >= @ranks.size()) {
      for i, row in group {
        invariant done + i == Rows.hand_over.calls.size

        @hand_over(row, @get_any(row), visit)
      }
    } else {
      @unpack_scattered(group, edit batch)
      for i, unpacked in batch.tables {
        invariant done + i == Rows.hand_over.calls.size

        @hand_over(group[i], unpacked, visit)
      }
    }

    done += group.size
  }
}

simd fn Rows.unpack_scattered(self, group: [Int], edit batch: Batch) {
  proved require every row in group { 0 <= row < @ranks.size() }
  proved require group.size <= batch_size and batch.has_room(@codec.ranker, group.size)

  claim batch.is_for(@codec.ranker) and batch.tables.size == group.size
  claim every i, each in batch.tables { @can_give(group[i], each) }
  claim never panics

  var places = [Place {}; batch_size]
  @ranks.find_each(group, edit places[..group.size])
  @unpack_places(places[..group.size], edit batch, proof_only(group))
}

inline fn Rows.unpack_places(self, places: [Place], edit batch: Batch, rows: ProofOnly<List<Int>>) {
  proved require @ranks.are_places(places, rows)
  proved require places.size <= batch_size and batch.has_room(@codec.ranker, places.size)

  claim batch.is_for(@codec.ranker) and batch.tables.size == places.size
  claim every i, each in batch.tables { @can_give(rows[i], each) } by {
    @codec.has_row(@ranks, rows[i])
  }

  claim never panics

  prove every level, width in @ranks.widths() { width <= 64 * @codec.ranker.width() } by {
    @codec.has_width(level)
  }

  batch.load(@ranks, @codec.totals, places, rows)
  batch.unrank(@codec.ranker)
}

// Every visit goes through here, so that only a row's own table can reach the caller.
inline fn Rows.hand_over<E>(self, row: Size, unpacked: Table, visit: fn(Size, Table) fails E)
    fails E {
  proved require @can_give(row, unpacked)

  visit(row, unpacked)
}

fn Codec.arrangements(self) -> List<Nat> {
  claim result.size == @totals.size and rank_list.are_counts(result)
  claim every level, count in result { count.value() == @count_at(level) }
  claim result.map(count => rank_list.width_for(count.value())) == @widths()
  claim never panics

  counts = @totals.map(total => @ranker.arrangements(total))
  prove every level, count in counts { count.value() == @count_at(level) }
  prove every level in 0..@totals.size {
    rank_list.width_for(@count_at(level)) <= layout.max_rank_width
  } by {
    @has_width(level)
  }

  proof @has_width(@totals.size - 1)
  counts
}
