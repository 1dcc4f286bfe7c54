// A growing list of ranks, each of which takes only the bits that its level needs.
//
// The levels are kept apart from the ranks, at a fixed width. So to find a row, it's enough to know
// where its block starts, and to add up the widths of the few levels before it, which are in one
// word.

import big { Nat }
import cursor
import ./bit_list { BitList, SavedBits, Writer, mask }

const max_block_shift = 5

// Each section of this many rows has a whole number of blocks.
const section_shift = 8
const section_size = 1 << section_shift

pub type RankList {
  // The bits that a rank takes at each level, and the bits that a level takes.
  widths: List<Size>,
  level_width: Int where 0 <= it <= 56,
  level_mask: u64,
  few_widths: FewWidths,

  pub readonly size: Size,
  ranks: BitList,

  // Where the ranks of each section start. This is small enough to stay in the cache.
  section_starts: List<Size>,

  // A block has 1 << block_shift rows.
  blocks: List<Block>,
  block_shift: Int where 0 <= it <= max_block_shift,
}

// Its rows' levels, and where its ranks start within its section. They're together so that they
// share a cache miss.
data Block { levels: u64, offset: u32 }

// With up to four levels, their widths can be added up by counting bits. A width is `base`, plus
// `low` if its level has the low bit, `high` if it has the high bit, and `both` if it has both.
data FewWidths { base: Step, low: Step, high: Step, both: Step, low_bits: u64 }

// A width, or a sum of a few of them with either sign.
type Step = Int where -(1 << 40) <= it <= 1 << 40

// Where a row's rank starts, and its level.
pub data Place { start: Size = 0, level: Size = 0 }

// Each level has a count, which its ranks are below.
pub fn RankList.new(counts: [Nat]) -> RankList {
  require counts.size >= 1

  RankList.of_widths(counts.map(rank_width))
}

pub fn RankList.without_rows(self) -> RankList { RankList.of_widths(@widths) }

fn RankList.of_widths(take widths: List<Size>) -> RankList {
  level_width = u64(widths.size - 1).bit_width()
  var block_shift = max_block_shift
  while (level_width << block_shift) > 64 { block_shift -= 1 }
  few_widths = FewWidths.new(widths, level_width)
  RankList {
    widths,
    level_width,
    level_mask: mask(level_width),
    few_widths,
    size: 0,
    ranks: BitList.new(),
    section_starts: [],
    blocks: [],
    block_shift,
  }
}

fn FewWidths.new(widths: [Size], level_width: Int) -> FewWidths {
  // No row has a level that's missing, so any width will do for it.
  (base, first, second, third) =
    (widths[0], widths.get(1) else 0, widths.get(2) else 0, widths.get(3) else 0)
  FewWidths {
    base,
    low: first - base,
    high: second - base,
    both: third - second - first + base,
    low_bits: if level_width == 2 { 0x5555_5555_5555_5555 } else { u64.max_value() },
  }
}

// A rank takes a bit even if it can only be 0, so that a few saved bytes can't stand for any number
// of rows.
fn rank_width(count: Nat) -> Size {
  last = count.checked_sub(Nat.from_u64(1)) else panic("a level has no ranks")
  max(last.bit_length(), 1)
}

// Adds a row for each level, whose rank is in the lane of the same position.
pub inline fn RankList.push_all<n>(edit self, levels: [u32], ranks: [[u64; n]]) {
  claim @size == old @size + levels.size

  var done: Size = 0
  while done < levels.size {
    in_block = @position_in_block(@size)
    if in_block == 0 { @start_block(@ranks.size, 0) }
    run = levels[done..min(done + (1 << @block_shift) - in_block, levels.size)]

    var packed = u64(0)
    for level in reverse run { packed = (packed <<% @level_width) | u64(level) }
    @blocks[@blocks.size - 1].levels |= packed <<% (in_block * @level_width)
    @ranks.push_all<n>(ranks, done, run, @widths)
    @size += run.size
    done += run.size
  }
}

fn RankList.start_block(edit self, start: Size, levels: u64) {
  if @size % section_size == 0 { @section_starts.push(start) }
  @blocks.push(Block { levels, offset: u32(start - @section_starts[@size / section_size]) })
}

inline fn RankList.position_in_block(self, row: Size) -> Size { row & ((1 << @block_shift) - 1) }

pub fn RankList.bit_size(self) -> Int { @size * @level_width + @ranks.size }

// Returns one word of a row's rank, or 0 if the rank has fewer words.
pub inline fn RankList.word(self, place: Place, i: Size) -> u64 {
  @ranks.word_of(place.start, @widths[place.level], i)
}

// This is `word` for a rank that has only one, in fewer instructions.
pub inline fn RankList.only_word(self, place: Place) -> u64 {
  @ranks.peek(place.start) & (u64.max_value() >> (64 - @widths[place.level]))
}

pub inline fn RankList.place_of(self, row: Size) -> Place {
  require row < @size

  if @has_few_levels() { return @place_among_few(row) }

  block = @blocks[row >> @block_shift]
  var start = @section_starts[row / section_size] + block.offset, levels = block.levels
  for _ in 0..@position_in_block(row) {
    start += @widths[Int(levels & @level_mask)]
    levels >>= @level_width
  }

  Place { start, level: Size(levels & @level_mask) }
}

pub inline fn RankList.has_few_levels(self) -> Bool { @level_width <= 2 }

// This is `place_of` with no loop, whose end would be too hard to predict.
pub inline fn RankList.place_among_few(self, row: Size) -> Place {
  require @has_few_levels()

  block = @blocks[row >> max_block_shift]
  in_block = row % (1 << max_block_shift)
  shift = in_block * @level_width
  before = block.levels & ~(u64.max_value() <<% shift)
  (lows, highs) = (before & @few_widths.low_bits, before & ~@few_widths.low_bits)
  widths_before = in_block * @few_widths.base
    + lows.count_ones() * @few_widths.low
    + highs.count_ones() * @few_widths.high
    + (lows & (highs >> 1)).count_ones() * @few_widths.both
  Place {
    start: @section_starts[row / section_size] + block.offset + widths_before,
    level: Size((block.levels >> shift) & @level_mask),
  }
}

// Finds the rows from one that starts a block.
pub inline fn RankList.find_run(self, first: Size, edit places: [Place]) {
  require @position_in_block(first) == 0, first + places.size <= @size

  var done: Size = 0
  while done < places.size {
    block = @blocks[(first + done) >> @block_shift]
    var start = @section_starts[(first + done) / section_size] + block.offset, levels = block.levels
    end = min(done + (1 << @block_shift), places.size)
    for edit place in places[done..end] {
      place = Place { start, level: Size(levels & @level_mask) }
      start += @widths[place.level]
      levels >>= @level_width
    }

    done = end
  }
}

// Finds scattered rows. Each misses the cache twice, and this lets those waits overlap.
pub inline fn RankList.find_each(self, rows: [Int], edit places: [Place]) {
  require places.size == rows.size

  for row in rows { @blocks.prefetch(row >> @block_shift) }
  for i, row in rows {
    places[i] = @place_of(row)
    @prefetch(places[i])
  }
}

pub inline fn RankList.prefetch(self, place: Place) {
  @ranks.prefetch(place.start)
  @ranks.prefetch(place.start + @widths[place.level])
}

// Starts to fetch a row's rank without waiting for its block, by supposing that its section's rows
// are all as wide as each other. That's seldom off by more than a few words.
pub inline fn RankList.prefetch_near(self, row: Size) {
  section = row / section_size
  if section + 1 >= @section_starts.size { return }

  start = @section_starts[section]
  likely =
    start + (((@section_starts[section + 1] - start) * (row % section_size)) >> section_shift)
  @ranks.prefetch(likely - 64)
  @ranks.prefetch(likely + 160)
}

// Writes these rows and then some more, as one list.
pub fn RankList.write_with(self, more: RankList, edit output: List<u8>) {
  // Growing by steps would copy the output. This leaves room for the sizes, padding and a checksum.
  output.reserve_exact((@bit_size() + more.bit_size()) / 8 + 64)
  output.put_le64(u64(@size + more.size))

  var levels = Writer.new()
  output.put_le64(u64((@size + more.size) * @level_width))
  @write_levels(edit levels, edit output)
  more.write_levels(edit levels, edit output)
  levels.finish(edit output)

  @ranks.write_with(more.ranks, edit output)
}

fn RankList.write_levels(self, edit writer: Writer, edit output: List<u8>) {
  for i, block in @blocks {
    rows = min(@size - (i << @block_shift), 1 << @block_shift)
    writer.push(block.levels, rows * @level_width, edit output)
  }
}

// Reads what `write_with` wrote for the same counts, or returns none if the input isn't that. Every
// row is checked here, so that reading one later can't fail.
pub simd fn RankList.parse(counts: [Nat], edit input: cursor.Cursor) -> RankList? {
  var list = RankList.new(counts)
  size = try Size.of(input.le64() catch _ { return none })
  levels = try SavedBits.parse(edit input)
  list.ranks = (try SavedBits.parse(edit input)).list()
  if levels.size != size * list.level_width { return none }

  // Each row takes a bit at least, so this makes no more room than the input can fill.
  if size > list.ranks.size { return none }
  list.blocks.reserve_exact(size.ceil_div(1 << list.block_shift))
  list.section_starts.reserve_exact(size.ceil_div(section_size))

  limits = counts.map(Limit.new)
  var start: Size = 0
  while list.size < size {
    rows = min(size - list.size, 1 << list.block_shift)
    packed = levels.get(list.size * list.level_width, rows * list.level_width)
    list.start_block(start, packed)
    start = try list.check_rows(start, rows, packed, limits)
    list.size += rows
  }

  if start == list.ranks.size { list } else { none }
}

// What a level's ranks have to be below. Its leading bits, up to 64 of them, nearly always settle
// that: they're the bits of `mask` after `skipped` others, and any below `surely_below` will do.
data Limit { count: Nat, width: Size, skipped: Size, mask: u64, surely_below: u64 }

fn Limit.new(count: Nat) -> Limit {
  width = rank_width(count)
  skipped = max(width - 64, 0)
  surely_below = count.shr(skipped).to_u64() else u64.max_value()
  Limit { count, width, skipped, mask: mask(width - skipped), surely_below }
}

// Returns where some rows end, or none if one of them doesn't stand for a table.
inline fn RankList.check_rows(
  self,
  first_start: Size,
  rows: Size,
  packed: u64,
  limits: [Limit],
) -> Size? {
  var start = first_start, levels = packed
  for _ in 0..rows {
    limit = try limits.get(Int(levels & @level_mask))
    if limit.width > @ranks.size - start { return none }

    leading = @ranks.peek(start + limit.skipped) & limit.mask
    if leading >= limit.surely_below and not @is_below(start, limit) { return none }
    start += limit.width
    levels >>= @level_width
  }

  start
}

fn RankList.is_below(self, start: Size, limit: Limit) -> Bool {
  for i, limb in reverse limit.count.limbs {
    word = @ranks.word_of(start, limit.width, i)
    if word != limb { return word < limb }
  }

  false
}
