// A growing list of ranks, each of which takes only the bits that its level needs.
//
// The levels are kept apart from the ranks, at a fixed width. So to find a row, it's enough to know
// where its block starts, and to add up the widths of the few levels before it, which are in one
// word.

import big { Nat }
import cursor
import ./bit_list { BitList, Width, mask }
import ./words

const max_block_shift = 5

pub type RankList {
  // The bits that a rank takes at each level, and the bits that a level takes.
  widths: List<Size>,
  level_width: Width,

  pub readonly size: Size,
  levels: BitList,
  ranks: BitList,

  // Where the ranks of each block start. A block has 1 << block_shift rows.
  block_starts: List<Size>,
  block_shift: Int where 0 <= it <= max_block_shift,
}

// Each level has a count, which its ranks are below.
pub fn RankList.new(counts: [Nat]) -> RankList {
  require counts.size >= 1

  widths = counts.map(rank_width)
  level_width = u64(widths.size - 1).bit_width()
  var block_shift = max_block_shift
  while (level_width << block_shift) > 64 { block_shift -= 1 }
  RankList {
    widths,
    level_width,
    size: 0,
    levels: BitList.new(),
    ranks: BitList.new(),
    block_starts: [],
    block_shift,
  }
}

// A rank takes a bit even if it can only be 0, so that a few saved bytes can't stand for any number
// of rows.
fn rank_width(count: Nat) -> Size {
  last = count.checked_sub(Nat.from_u64(1)) else panic("a level has no ranks")
  max(last.bit_length(), 1)
}

pub fn RankList.push(edit self, level: Size, rank: [u64]) {
  @count_row(@ranks.size)
  @ranks.push_wide(rank, @widths[level])
  @levels.push(u64(level), @level_width)
}

fn RankList.count_row(edit self, start: Size) {
  if (@size >> @block_shift) == @block_starts.size { @block_starts.push(start) }
  @size += 1
}

pub fn RankList.bit_size(self) -> Int { @levels.size + @ranks.size }

// Writes a row's rank, and returns its level.
pub fn RankList.get(self, row: Size, edit rank: [u64]) -> Size {
  require row < @size

  var start = @start_of(row)
  @read_next(row, edit start, edit rank)
}

// This is like `get`, for a caller that goes through the rows in order. `start` is 0 for the first
// row, and is moved on for the next.
pub fn RankList.read_next(self, row: Size, edit start: Size, edit rank: [u64]) -> Size {
  level = @level_of(row)
  @ranks.get_wide(start, @widths[level], edit rank)
  start += @widths[level]
  level
}

// Finds where each row starts, for `read_next`. Scattered rows each miss the cache twice, and this
// lets those waits overlap.
pub fn RankList.locate(self, rows: [Int], edit starts: [Size]) {
  require starts.size == rows.size

  for row in rows {
    @block_starts.prefetch(row >> @block_shift)
    @levels.prefetch(row * @level_width)
  }

  for i, row in rows {
    starts[i] = @start_of(row)
    @ranks.prefetch(starts[i])
  }
}

fn RankList.level_of(self, row: Size) -> Size {
  Size(@levels.get(row * @level_width, @level_width))
}

fn RankList.start_of(self, row: Size) -> Size {
  block = row >> @block_shift
  first_row = block << @block_shift
  var start = @block_starts[block], levels = @levels.peek(first_row * @level_width)
  for _ in first_row..row {
    start += @widths[Int(levels & mask(@level_width))]
    levels >>= @level_width
  }

  start
}

pub fn RankList.write(self, edit output: List<u8>) {
  output.put_le64(u64(@size))
  @levels.write(edit output)
  @ranks.write(edit output)
}

// Reads what `write` wrote for the same counts, or returns none if the input isn't that. Every row
// is checked here, so that reading one later can't fail.
pub fn RankList.parse(counts: [Nat], edit input: cursor.Cursor) -> RankList? {
  var list = RankList.new(counts)
  size = try Size.of(input.le64() catch _ { return none })
  list.levels = try BitList.parse(edit input)
  list.ranks = try BitList.parse(edit input)
  if list.levels.size != size * list.level_width { return none }

  var start: Size = 0, rank = List<u64>()
  for row in 0..size {
    level = list.level_of(row)
    if level >= counts.size or list.widths[level] > list.ranks.size - start { return none }

    count = counts[level].limbs
    rank.grow_to(count.size, 0)
    list.ranks.get_wide(start, list.widths[level], edit rank[..count.size])
    if not words.is_less(rank[..count.size], count) { return none }

    list.count_row(start)
    start += list.widths[level]
  }

  if start == list.ranks.size { list } else { none }
}
