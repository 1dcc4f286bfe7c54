// A growing list of ranks, each of which takes only the bits that its level needs.
//
// The levels are kept apart from the ranks, at a fixed width. So to find a row, it's enough to know
// where its block starts, and to add up the widths of the few levels before it, which are in one
// word.

import ./bit_list { BitList, Width, mask }

const max_block_shift = 5

pub type RankList {
  // The bits that a rank takes at each level, and the bits that a level takes.
  widths: List<Size>,
  level_width: Width,

  pub readonly size: Size,
  levels: BitList,
  ranks: BitList,

  // Where the ranks of each block start. A block has 1 << block_shift rows.
  block_starts: List<Size>,
  block_shift: Int where 0 <= it <= max_block_shift,
}

pub fn RankList.new(take widths: List<Size>) -> RankList {
  require widths.size >= 1

  level_width = u64(widths.size - 1).bit_width()
  var block_shift = max_block_shift
  while (level_width << block_shift) > 64 { block_shift -= 1 }
  RankList {
    widths,
    level_width,
    size: 0,
    levels: BitList.new(),
    ranks: BitList.new(),
    block_starts: [],
    block_shift,
  }
}

pub fn RankList.push(edit self, level: Size, rank: [u64]) {
  if (@size >> @block_shift) == @block_starts.size { @block_starts.push(@ranks.size) }
  @ranks.push_wide(rank, @widths[level])
  @levels.push(u64(level), @level_width)
  @size += 1
}

pub fn RankList.bit_size(self) -> Int { @levels.size + @ranks.size }

// Writes a row's rank, and returns its level.
pub fn RankList.get(self, row: Size, edit rank: [u64]) -> Size {
  require row < @size

  var start = @start_of(row)
  @read_next(row, edit start, edit rank)
}

// This is like `get`, for a caller that goes through the rows in order. `start` is 0 for the first
// row, and is moved on for the next.
pub fn RankList.read_next(self, row: Size, edit start: Size, edit rank: [u64]) -> Size {
  level = Size(@levels.get(row * @level_width, @level_width))
  @ranks.get_wide(start, @widths[level], edit rank)
  start += @widths[level]
  level
}

fn RankList.start_of(self, row: Size) -> Size {
  block = row >> @block_shift
  first_row = block << @block_shift
  var start = @block_starts[block], levels = @levels.peek(first_row * @level_width)
  for _ in first_row..row {
    start += @widths[Int(levels & mask(@level_width))]
    levels >>= @level_width
  }

  start
}
