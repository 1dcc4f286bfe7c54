// How many bits each level and its ranks take, and how a block's levels are packed in one word.

part proofs/layout

import ./binary { bits_of, is_word_at, number }
import ./bit_list { mask }
import ./fields { span }

pub const max_block_shift = 5

// A section's ranks have to take under 2^32 bits.
pub const max_rank_width = 1 << 23

pub type Layout {
  // The bits that a rank takes at each level, and the bits that a level takes.
  pub readonly widths: List<Size>,
  pub readonly level_width: Int where 0 <= it <= 32,
  level_mask: u64,
  few_widths: FewWidths,

  // A block has 1 << block_shift rows.
  pub readonly block_shift: Int where 0 <= it <= max_block_shift,
}
  claim are_widths(@widths) and @level_width == u64(@widths.size - 1).bit_width()
  claim @level_mask == mask(@level_width) and (@level_width << @block_shift) <= 64
  claim if @level_width <= 2 {
    @block_shift == max_block_shift and @few_widths.is_for(@widths, @level_width)
  }

pub spec fn are_widths(widths: [Size]) -> Bool {
  1 <= widths.size <= 1 << 32 and every width in widths { 1 <= width <= max_rank_width }
}

// With up to four levels, their widths can be added up by counting bits. A width is `base`, plus
// `low` if its level has the low bit, `high` if it has the high bit, and `both` if it has both.
data FewWidths { base: Step, low: Step, high: Step, both: Step, low_bits: u64 }

// A width, or a sum of a few of them with either sign.
type Step = Int where -(1 << 40) <= it <= 1 << 40

// The levels that a word stands for.
pub type Levels = ProofOnly<List<u32>>

pub fn Layout.new(take widths: List<Size>) -> Layout {
  proved require are_widths(widths)

  claim result.widths == widths
  claim never panics

  level_width = u64(widths.size - 1).bit_width()
  var block_shift = max_block_shift
  while (level_width << block_shift) > 64 { block_shift -= 1 }
  few_widths = FewWidths.new(widths, level_width)
  Layout { widths, level_width, level_mask: mask(level_width), few_widths, block_shift }
}

fn FewWidths.new(widths: [Size], level_width: Int) -> FewWidths {
  // No row has a level that's missing, so any width will do for it.
  (base, first, second, third) =
    (widths[0], widths.get(1) else 0, widths.get(2) else 0, widths.get(3) else 0)
  FewWidths {
    base,
    low: first - base,
    high: second - base,
    both: third - second - first + base,
    low_bits: low_bits_of(level_width),
  }
}

fn low_bits_of(level_width: Int) -> u64 {
  if level_width == 2 { 0x5555_5555_5555_5555 } else { u64.max_value() }
}

pub inline fn Layout.block_size(self) -> Size { 1 << @block_shift }

pub inline fn Layout.has_few_levels(self) -> Bool { @level_width <= 2 }

// The word has these levels, which fit in a block, and then zeros.
pub spec fn Layout.is_packed(self, packed: u64, levels: [u32]) -> Bool {
  levels.size <= @block_size()
    and fit_in(levels, @level_width)
    and is_word_at(level_bits(levels, @level_width), 0, packed)
}

pub spec fn Layout.has_levels(self, levels: [u32]) -> Bool {
  every level in levels { level < @widths.size }
}

pub inline fn Layout.pack(self, levels: [u32]) -> u64 {
  proved require levels.size <= @block_size() and @has_levels(levels)

  claim @is_packed(result, levels)

  var packed = u64(0)
  for i, level in reverse levels {
    invariant @is_packed(packed, levels[i..])

    proof {
      @one_is_packed(level)
      @packed_join(level, [level], packed, levels[i + 1..])
    }

    packed = u64(level) | (packed <<% @level_width)
  }

  packed
}

// Removes the first of some packed levels, and returns it.
pub inline fn Layout.take_first(self, edit packed: u64, levels: Levels) -> Size {
  proved require levels.size > 0 and @is_packed(packed, levels)

  claim result == levels[0] and @is_packed(packed, levels[1..])
  claim never panics

  proof @packed_split(packed, levels)
  level = Size(packed & @level_mask)
  packed >>= @level_width
  level
}

// Where a row's rank starts, and its level.
pub data Place { start: Size = 0, level: Size = 0 }

pub spec fn Layout.is_place(self, place: Place, levels: [u32], row: Int) -> Bool {
  0 <= row < levels.size
    and place.level == levels[row]
    and place.start == span(@widths, levels[..row])
}

// Finds a row within its block.
pub inline fn Layout.place_in(self, packed: u64, row: Size, levels: Levels) -> Place {
  proved require row < levels.size and @is_packed(packed, levels) and @has_levels(levels)

  claim @is_place(result, levels, row)
  claim never panics

  var start: Size = 0, rest = packed
  for i in 0..row {
    invariant start == span(@widths, levels[..i]) and start <= max_rank_width * i

    start += @widths[@take_first(edit rest, proof_only(levels[i..]))]
  }

  Place { start, level: @take_first(edit rest, proof_only(levels[row..])) }
}

// This is `place_in` with no loop, whose end would be too hard to predict.
pub inline fn Layout.place_among_few(self, packed: u64, row: Size, levels: Levels) -> Place {
  require @has_few_levels(), row < 1 << max_block_shift
  proved require row < levels.size and @is_packed(packed, levels) and @has_levels(levels)

  claim @is_place(result, levels, row)
  claim never panics

  proof { @counting_adds_up(packed, levels, row) }

  shift = row * @level_width
  proof @packed_split(packed >> shift, levels[row..])
  Place {
    start: @few_widths.sum(row, bits_before(packed, shift)),
    level: Size((packed >> shift) & @level_mask),
  }
}

inline fn bits_before(packed: u64, shift: Int) -> u64 { packed & ~(u64.max_value() <<% shift) }

inline fn FewWidths.sum(self, rows: Size, packed: u64) -> Int {
  require rows <= 1 << max_block_shift

  (lows, highs) = (packed & @low_bits, packed & ~@low_bits)
  rows * @base
    + lows.count_ones() * @low
    + highs.count_ones() * @high
    + (lows & (highs >> 1)).count_ones() * @both
}
