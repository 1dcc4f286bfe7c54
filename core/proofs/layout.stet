// The bits of packed levels, and why counting them adds up their widths.

part of layout

pub spec fn fit_in(levels: [u32], width: Int) -> Bool {
  every level in levels { level < pow2(width) }
}

pub spec fn level_bits(levels: [u32], width: Size) -> [Bool] {
  claim result.size == levels.size * width

  if levels.size == 0 { [] } else { bits_of(levels[0], width) + level_bits(levels[1..], width) }
}

pub proof fn level_bits_join(a: [u32], b: [u32], width: Size) {
  claim level_bits(a + b, width) == level_bits(a, width) + level_bits(b, width)

  if a.size > 0 { level_bits_join(a[1..], b, width) }
}

// The levels that some bits stand for.
pub spec fn levels_in(bits: [Bool], width: Size, count: Int) -> [u32] {
  opaque

  decreases max(count, 0)

  claim result.size == max(count, 0)

  if count <= 0 { return [] }

  end = min(width, bits.size)
  [u32(min(number(bits[..end]), u32.max_value()))] + levels_in(bits[end..], width, count - 1)
}

pub proof fn bits_undo_levels(bits: [Bool], width: Size, count: Int) {
  require width <= 32, count >= 0, bits.size == count * width
  decreases count

  spec levels = levels_in(bits, width, count)

  claim level_bits(levels, width) == bits and fit_in(levels, width)

  if count > 0 {
    pow2_is_shift(width)
    binary.bits_undo_number(bits[..width])
    bits_undo_levels(bits[width..], width, count - 1)
  }
}

pub proof fn levels_undo_bits(levels: [u32], width: Size) {
  require fit_in(levels, width)

  claim levels_in(level_bits(levels, width), width, levels.size) == levels

  if levels.size > 0 {
    binary.number_undoes_bits(levels[0], width)
    levels_undo_bits(levels[1..], width)
  }
}

pub proof fn run_of_levels(bits: [Bool], width: Size, count: Int, first: Int, rows: Int) {
  require width <= 32, 0 <= first <= first + rows <= count, bits.size == count * width

  spec run = levels_in(bits, width, count)[first..first + rows]

  claim 0 <= first * width <= first * width + rows * width <= bits.size and fit_in(run, width)
  claim level_bits(run, width) == bits[first * width..first * width + rows * width]

  bits_undo_levels(bits, width, count)
}

pub proof fn Layout.fits_in_word(self, rows: Int) {
  require 0 <= rows <= @block_size()

  claim 0 <= rows * @level_width <= 64 and (rows == @block_size() or rows * @level_width < 64)
}

pub proof fn Layout.levels_fit(self) { claim @widths.size <= pow2(@level_width) }

proof fn Layout.one_is_packed(self, level: u32) {
  require level < @widths.size

  claim @is_packed(level, [level])

  binary.word_has_bits(level, @level_width)
}

pub proof fn Layout.packed_join(self, packed: u64, levels: [u32], more_packed: u64, more: [u32]) {
  require @is_packed(packed, levels), @is_packed(more_packed, more)
  require levels.size + more.size <= @block_size(), levels.size * @level_width < 64

  claim @is_packed(packed | (more_packed <<% (levels.size * @level_width)), levels + more)

  level_bits_join(levels, more, @level_width)
  bit_list.appended(
    level_bits(levels, @level_width),
    0,
    packed,
    level_bits(more, @level_width),
    more_packed,
  )
}

proof fn Layout.packed_split(self, packed: u64, levels: [u32]) {
  require levels.size > 0, @is_packed(packed, levels)

  claim packed & @level_mask == levels[0] and @is_packed(packed >> @level_width, levels[1..])

  first = bits_of(levels[0], @level_width)
  bit_list.word_split(first, level_bits(levels[1..], @level_width), packed)
  binary.word_has_number(first, packed & @level_mask)
  binary.number_undoes_bits(levels[0], @level_width)
}

pub proof fn Layout.span_is_limited(self, levels: [u32]) {
  require @has_levels(levels)

  claim levels.size <= span(@widths, levels) <= max_rank_width * levels.size
}

spec fn FewWidths.width_of(self, level: Int) -> Int {
  match level {
    0 => @base
    1 => @base + @low
    2 => @base + @high
    else => @base + @low + @high + @both
  }
}

spec fn FewWidths.is_for(self, widths: [Size], level_width: Size) -> Bool {
  @low_bits == low_bits_of(level_width)
    and every level, width in widths { width == @width_of(level) }
}

proof fn Layout.counting_adds_up(self, packed: u64, levels: [u32], row: Int) {
  require @has_few_levels(), 0 <= row < levels.size, @is_packed(packed, levels), @has_levels(levels)
  decreases row

  spec shift = row * @level_width

  claim 0 <= shift < 64
    and @is_packed(packed >> shift, levels[row..])
    and @few_widths.sum(row, bits_before(packed, shift)) == span(@widths, levels[..row])

  if row > 0 {
    earlier = (row - 1) * @level_width
    @counting_adds_up(packed, levels, row - 1)
    @packed_split(packed >> earlier, levels[row - 1..])
    prove (packed >> earlier) >> @level_width == packed >> (earlier + @level_width)
    fields.span_steps(@widths, levels, row - 1)
    @few_widths.one_more_level(packed, row - 1, @level_width)
  }
}

proof fn FewWidths.one_more_level(self, packed: u64, row: Int, level_width: Int) {
  require 0 <= row < 31, 0 <= level_width <= 2, @low_bits == low_bits_of(level_width)

  spec shift = row * level_width
  spec level = Int((packed >> shift) & mask(level_width))

  claim @sum(row + 1, bits_before(packed, shift + level_width))
    == @sum(row, bits_before(packed, shift)) + @width_of(level)

  counts_grow(packed, row, level_width)
}

// The second word has one more of each kind of bit that the level has.
spec fn has_one_more(low_bits: u64, before: u64, after: u64, level: Int) -> Bool {
  (lows, highs) = (before & low_bits, before & ~low_bits)
  (more_lows, more_highs) = (after & low_bits, after & ~low_bits)
  0 <= level <= 3
    and more_lows.count_ones() == lows.count_ones() + Int(level == 1 or level == 3)
    and more_highs.count_ones() == highs.count_ones() + Int(level >= 2)
    and (more_lows & (more_highs >> 1)).count_ones()
      == (lows & (highs >> 1)).count_ones() + Int(level == 3)
}

proof fn counts_grow(packed: u64, row: Int, level_width: Int) {
  require 0 <= row < 31, 0 <= level_width <= 2

  spec shift = row * level_width

  claim has_one_more(
    low_bits_of(level_width),
    bits_before(packed, shift),
    bits_before(packed, shift + level_width),
    Int((packed >> shift) & mask(level_width)),
  )

  (before, after) = (bits_before(packed, shift), bits_before(packed, shift + level_width))
  level = (packed >> shift) & mask(level_width)
  if level_width == 1 {
    prove shift == row
    one_more_bit(before, after, row, level)
  } else if level_width == 2 {
    prove shift == 2 * row
  }
}

proof fn one_more_bit(before: u64, after: u64, at: Int, bit: u64) {
  require 0 <= at < 64, bit <= 1, before >> at == 0, after == before | (bit <<% at)

  claim after.count_ones() == before.count_ones() + Int(bit) by bits
}
