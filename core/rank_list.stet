// A growing list of ranks, each of which takes only the bits that its level needs. The levels are
// kept apart from the ranks.

part saved_ranks

import big { Nat }
import cursor
import ./binary
import ./bit_list { BitList, SavedBits, Writer, mask, saved_bits, saved_size, write_word }
import ./fields { field, span }
import ./lane_words { value_in }
import ./layout { Layout, Levels, Place, max_rank_width }
import ./level_list { LevelList }
import ./words { value }

pub type RankList { pub readonly rows: LevelList, ranks: BitList }
  claim @ranks.size == span(@rows.layout.widths, @rows.levels)

// Each level has a count, which its ranks are below.
pub fn RankList.new(counts: [Nat]) -> RankList {
  proved require are_counts(counts)

  claim result.size() == 0 and result.widths() == counts.map(count => width_for(count.value()))
  claim never panics

  RankList { rows: LevelList.new(layout_for(counts)), ranks: BitList.new() }
}

pub spec fn are_counts(counts: [Nat]) -> Bool {
  1 <= counts.size <= 1 << 32 and every count in counts {
    count.value() >= 1 and width_for(count.value()) <= max_rank_width
  }
}

pub fn RankList.without_rows(self) -> RankList {
  claim result.size() == 0 and result.widths() == @widths()

  RankList { rows: LevelList.new(@rows.layout), ranks: BitList.new() }
}

fn layout_for(counts: [Nat]) -> Layout {
  proved require are_counts(counts)

  claim result.widths == counts.map(count => width_for(count.value()))
  claim never panics

  Layout.new(counts.map(count => rank_width(count)))
}

// A rank takes a bit even if it can only be 0, so that a few saved bytes can't stand for any number
// of rows.
fn rank_width(count: Nat) -> Size {
  require not count.is_zero()

  claim result == width_for(count.value())
  claim never panics

  last = count.checked_sub(Nat.from_u64(1)) else panic("a level has no ranks")
  max(last.bit_length(), 1)
}

pub spec fn width_for(count: Int) -> Int { max(big.bit_size(count - 1), 1) }

pub inline fn RankList.size(self) -> Size { @rows.size }

pub spec fn RankList.widths(self) -> [Size] { @rows.layout.widths }

pub spec fn RankList.level(self, row: Int) -> Int { @rows.levels.get(row) else 0 }

pub spec fn RankList.rank(self, row: Int) -> Int {
  field(@widths(), @rows.levels, @ranks.bits, row)
}

// It has the other's widths, and its rows start with the other's.
pub spec fn RankList.extends(self, other: RankList) -> Bool {
  @widths() == other.widths() and @size() >= other.size() and every row in 0..other.size() {
    @level(row) == other.level(row) and @rank(row) == other.rank(row)
  }
}

// Adds a row for each level, whose rank is in the lane of the same position.
pub inline fn RankList.push_all<n>(edit self, levels: [u32], ranks: [[u64; n]]) {
  proved require bit_list.fit_widths<n>(ranks, 0, levels, @widths())

  claim @extends(old self) and @ends_with<n>((old self).size(), levels, ranks, 0)
  claim never panics

  var done: Size = 0
  while done < levels.size {
    end = min(done + @rows.room(), levels.size)
    @push_run<n>(levels[done..end], ranks, done)
    done = end
  }
}

// The rows from `start` on have these levels, and the ranks that are in the lanes from `first` on.
pub spec fn RankList.ends_with<n>(
  self,
  start: Int,
  levels: [u32],
  ranks: [[u64; n]],
  first: Int,
) -> Bool {
  @size() == start + levels.size and every row in start..@size() {
    @level(row) == levels[row - start] and @rank(row) == value_in<n>(ranks, first + row - start)
  }
}

inline fn RankList.push_run<n>(edit self, run: [u32], ranks: [[u64; n]], first: Size) {
  proved require 1 <= run.size <= @rows.room()
  proved require bit_list.fit_widths<n>(ranks, first, run, @widths())

  claim @extends(old self) and @ends_with<n>((old self).size(), run, ranks, first)
  claim never panics

  @rows.push_run(@rows.layout.pack(run), run.size, @ranks.size, proof_only(run))
  @ranks.push_all<n>(ranks, first, run, @rows.layout.widths)

  spec added = @ranks.bits[old @ranks.size..]
  proof fields.fields_join(@rows.layout.widths, old @rows.levels, old @ranks.bits, run, added)
}

pub fn RankList.bit_size(self) -> Int { @size() * @rows.layout.level_width + @ranks.size }

// Copies out a row's rank, which has to fit.
pub inline fn RankList.read(self, place: Place, edit rank: [u64], row: ProofOnly<Int>) {
  proved require @rows.is_place(place, row) and @widths()[place.level] <= 64 * rank.size

  claim value(rank) == @rank(row)
  claim never panics

  proof @has_bits(place, row)
  width = @rows.layout.widths[place.level]
  for i, edit word in rank { word = @ranks.word_of(place.start, width, i) }

  proof binary.words_have_number(@bits_at(place), rank)
}

// This is `read` for a row in each lane.
pub inline fn RankList.read_lanes<n>(
  self,
  places: [Place],
  edit ranks: [[u64; n]],
  rows: ProofOnly<List<Int>>,
) {
  require places.size <= n
  proved require @are_places(places, rows) and every width in @widths() { width <= 64 * ranks.size }

  claim every i in 0..places.size { value_in<n>(ranks, i) == @rank(rows[i]) }
  claim never panics

  // The first words get their own copy of the loop, which has less to work out.
  @read_words<n>(places, 0, edit ranks[0], rows)
  for j in 1..ranks.size { @read_words<n>(places, j, edit ranks[j], rows) }

  prove every i in 0..places.size { value_in<n>(ranks, i) == @rank(rows[i]) } by {
    @has_bits(places[i], rows[i])
    binary.words_have_number(@bits_at(places[i]), lane_words.words_in<n>(ranks, i))
  }
}

inline fn RankList.read_words<n>(
  self,
  places: [Place],
  j: Size,
  edit lanes: [u64; n],
  rows: ProofOnly<List<Int>>,
) {
  require places.size <= n
  proved require @are_places(places, rows)

  claim @are_words<n>(places, j, lanes)
  claim never panics

  for i, place in places {
    lanes[i] = @ranks.word_of(place.start, @rows.layout.widths[place.level], j)
  }
}

// This is `read` for a rank of one word, in fewer instructions.
pub inline fn RankList.only_word(self, place: Place, row: ProofOnly<Int>) -> u64 {
  proved require @rows.is_place(place, row) and @widths()[place.level] <= 64

  claim result == @rank(row)
  claim never panics

  (word, width) = (@ranks.peek(place.start), @rows.layout.widths[place.level])
  prove u64.max_value() >> (64 - width) == mask(width)
  proof { binary.word_has_number(@bits_at(place), word & mask(width)) }

  word & (u64.max_value() >> (64 - width))
}

// Finds scattered rows. Each misses the cache twice, and this lets those waits overlap.
pub inline fn RankList.find_each(self, rows: [Int], edit places: [Place]) {
  require places.size == rows.size
  proved require every row in rows { 0 <= row < @size() }

  claim @are_places(places, rows)
  claim never panics

  for row in rows { @rows.prefetch(row) }
  for i, row in rows {
    invariant every j in 0..i { @rows.is_place(places[j], rows[j]) }

    place = @rows.place_of(row)
    places[i] = place
    @ranks.prefetch(place.start)
    @ranks.prefetch(place.start + @rows.layout.widths[place.level])
  }
}

// A guess at a rank's start can be off either way, so a fetch reaches a word before it. It reaches
// further after it, since the rank's own bits follow its start. The two ends are less than a cache
// line's 512 bits apart, so all that's between them is fetched too.
const bits_fetched_before = 64
const bits_fetched_after = 160

// Starts to fetch a row's rank before it's been found.
pub inline fn RankList.prefetch_near(self, row: Size) {
  claim never panics

  likely = @rows.likely_start(row) else return
  @ranks.prefetch(likely - bits_fetched_before)
  @ranks.prefetch(likely + bits_fetched_after)
}

pub spec fn RankList.are_places(self, places: [Place], rows: [Int]) -> Bool {
  places.size == rows.size and every i, place in places { @rows.is_place(place, rows[i]) }
}

spec fn RankList.bits_at(self, place: Place) -> [Bool] {
  end = place.start + (@widths().get(place.level) else 0)
  if end <= @ranks.bits.size { @ranks.bits[place.start..end] } else { [] }
}

spec fn RankList.are_words<n>(self, places: [Place], j: Int, lanes: [u64; n]) -> Bool {
  places.size <= n
    and every i, place in places { binary.is_word_at(@bits_at(place), 64 * j, lanes[i]) }
}

proof fn RankList.has_bits(self, place: Place, row: Int) {
  require @rows.is_place(place, row)

  claim place.level < @widths().size and place.start + @widths()[place.level] <= @ranks.size
  claim binary.number(@bits_at(place)) == @rank(row)
}
