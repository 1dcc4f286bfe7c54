// Writes a list of ranks as bytes, and reads it back.

part of rank_list

// All that's saved of some rows: their levels, and their ranks' bits.
pub spec data Content { levels: List<u32>, bits: List<Bool> }

pub spec fn RankList.content(self) -> Content {
  Content { levels: @rows.levels, bits: @ranks.bits }
}

pub spec fn Content.then(self, more: Content) -> Content {
  Content { levels: @levels + more.levels, bits: @bits + more.bits }
}

// The rows that some bytes hold, if that's all that they hold.
pub spec fn read_content(input: [u8], level_width: Size) -> Content? {
  opaque

  size = Int(bit_list.word_in(input, 0))
  if input.size < 8 or size > 1 << 56 { return none }

  levels = try bit_list.read_bits(input[8..])
  ranks = try bit_list.read_bits(levels.rest)
  if levels.bits.size != size * level_width or ranks.rest.size > 0 { return none }
  Content { levels: layout.levels_in(levels.bits, level_width, size), bits: ranks.bits }
}

spec fn Content.bytes(self, level_width: Size) -> [u8] {
  saved_size(@levels.size) + saved_bits(layout.level_bits(@levels, level_width)) + saved_bits(@bits)
}

proof fn Content.reads_back(self, level_width: Size) {
  require @levels.size <= 1 << 56, @bits.size <= u64.max_value()
  require level_width <= 32, layout.fit_in(@levels, level_width)

  claim read_content(@bytes(level_width), level_width) == self

  level_bits = layout.level_bits(@levels, level_width)
  lists = saved_bits(level_bits) + saved_bits(@bits)
  bit_list.word_reads_back([u64(@levels.size)], 0, lists)
  bit_list.bits_read_back(level_bits, saved_bits(@bits))
  bit_list.bits_read_back(@bits, [])
  layout.levels_undo_bits(@levels, level_width)
}

// Writes these rows and then some more, as one list.
pub fn RankList.write_with(self, more: RankList, edit output: List<u8>) {
  proved require more.widths() == @widths()

  spec both = @content().then(more.content())

  claim output.size >= old output.size and output[..old output.size] == old output
  claim read_content(output[old output.size..], @rows.layout.level_width) == both
  claim never panics

  width = @rows.layout.level_width
  proof {
    @rows.layout.span_is_limited(both.levels)
    @rows.layout.levels_fit()
    layout.level_bits_join(@rows.levels, more.rows.levels, width)
    both.reads_back(width)
  }

  // Growing by steps would copy the output. This leaves room for the sizes, padding and a checksum.
  output.reserve_exact((@bit_size() + more.bit_size()) / 8 + 64)
  size = @size() + more.size()
  write_word(u64(size), edit output)

  write_word(u64(size * width), edit output)
  var levels = Writer.new(output)
  @rows.write(edit levels, edit output)
  more.rows.write(edit levels, edit output)
  levels.finish(edit output)

  @ranks.write_with(more.ranks, edit output)
  prove output[old output.size..] == both.bytes(width)
}

// Reads what `write_with` wrote for the same counts, or returns none if the input isn't that. Every
// row is checked here, so that reading one later can't fail.
pub fn RankList.parse(counts: [Nat], bytes: [u8]) -> RankList? {
  proved require are_counts(counts)

  spec widths = layout_for(counts).widths
  spec saved = read_content(bytes, layout_for(counts).level_width)

  claim (result is not none) == (saved is some(content) and content.is_valid(counts, widths))
  claim if result is some(list) { list.widths() == widths and saved == list.content() }
  claim never panics

  var input = cursor.new(bytes)
  size = try Size.of(input.le64() catch _ { return none })
  prove size == bit_list.word_in(bytes, 0) and input.rest == bytes[8..]
  levels = try SavedBits.parse(edit input)
  ranks = (try SavedBits.parse(edit input)).list()
  if not input.is_at_end() { return none }

  rows = try checked_levels(counts, size, levels, ranks)
  RankList { rows, ranks }
}

pub spec fn Content.is_valid(self, counts: [Nat], widths: [Size]) -> Bool {
  span(widths, @levels) == @bits.size and are_below(counts, widths, @levels, @bits, @levels.size)
}

// The first few rows have levels that exist, and ranks that are below those levels' counts.
pub spec fn are_below(
  counts: [Nat],
  widths: [Size],
  levels: [u32],
  bits: [Bool],
  rows: Int,
) -> Bool {
  0 <= rows <= levels.size and span(widths, levels[..rows]) <= bits.size and every row in 0..rows {
    levels[row] < counts.size and field(widths, levels, bits, row) < counts[levels[row]].value()
  }
}

simd fn checked_levels(counts: [Nat], size: Size, saved: SavedBits, ranks: BitList) -> LevelList? {
  proved require are_counts(counts)

  spec expected = layout_for(counts)
  spec levels = layout.levels_in(saved.bits(), expected.level_width, size)

  claim (result is not none)
    == (saved.size == size * expected.level_width
      and span(expected.widths, levels) == ranks.size
      and are_below(counts, expected.widths, levels, ranks.bits, size))

  claim if result is some(list) { list.layout == expected and list.levels == levels }
  claim never panics

  shape = layout_for(counts)
  if saved.size != size * shape.level_width { return none }

  // Each row takes a bit at least, so this makes no more room than the input can fill.
  proof if shape.has_levels(levels) { shape.span_is_limited(levels) }
  if size > ranks.size { return none }

  limits = counts.map(count => Limit.new(count))
  prove are_limits(limits, counts, shape.widths)
  var list = LevelList.new(shape, size), start: Size = 0
  while list.size < size {
    invariant list.layout == shape and list.size <= size and list.levels == levels[..list.size]
    invariant list.size == size or list.room() == shape.block_size()
    invariant start == span(shape.widths, list.levels)
    invariant are_below(counts, shape.widths, levels, ranks.bits, list.size)

    (first, rows) = (list.size, min(size - list.size, shape.block_size()))
    proof {
      shape.fits_in_word(rows)
      layout.run_of_levels(saved.bits(), shape.level_width, size, first, rows)
    }

    packed = saved.get(first * shape.level_width, rows * shape.level_width)
    end = try check_rows(
      shape,
      ranks,
      limits,
      packed,
      rows,
      start,
      proof_only(Progress { counts, levels, first }),
    )
    list.push_run(packed, rows, start, proof_only(levels[first..first + rows]))
    start = end
  }

  if start == ranks.size { list } else { none }
}

// What a level's ranks have to be below. Its leading bits, up to 64 of them, nearly always settle
// that: they're the bits of `mask` after `skipped` others, and any below `surely_below` will do.
type Limit { count: Nat, width: Size, skipped: Size, mask: u64, surely_below: u64 }
  claim @count.value() >= 1 and @width == width_for(@count.value())
  claim @skipped == max(@width - 64, 0) and @mask == mask(@width - @skipped)
  claim @surely_below * pow2(@skipped) <= @count.value()

fn Limit.new(count: Nat) -> Limit {
  require not count.is_zero()

  claim result.count == count
  claim never panics

  width = rank_width(count)
  skipped = max(width - 64, 0)
  surely_below = count.shr(skipped).to_u64() else u64.max_value()
  proof { binary.power_is_pow2(skipped) }

  Limit { count, width, skipped, mask: mask(width - skipped), surely_below }
}

spec fn are_limits(limits: [Limit], counts: [Nat], widths: [Size]) -> Bool {
  limits.size == counts.size and limits.size == widths.size and every level, limit in limits {
    limit.count == counts[level] and limit.width == widths[level]
  }
}

// The saved levels, and the first of them that's still to be checked.
spec data Progress { counts: List<Nat>, levels: List<u32>, first: Int }

// Returns where some rows end, or none if one of them doesn't stand for a table.
inline fn check_rows(
  shape: Layout,
  ranks: BitList,
  limits: [Limit],
  packed: u64,
  rows: Size,
  first_start: Size,
  at: ProofOnly<Progress>,
) -> Size? {
  spec end = at.first + rows

  proved require are_limits(limits, at.counts, shape.widths) and end <= at.levels.size
  proved require are_below(at.counts, shape.widths, at.levels, ranks.bits, at.first)
  proved require shape.is_packed(packed, at.levels[at.first..end])
  proved require first_start == span(shape.widths, at.levels[..at.first])

  claim if result is some(next) {
    next == span(shape.widths, at.levels[..end])
      and are_below(at.counts, shape.widths, at.levels, ranks.bits, end)
  } else {
    not are_below(at.counts, shape.widths, at.levels, ranks.bits, at.levels.size)
  }

  claim never panics

  var start = first_start, levels = packed
  for i in 0..rows {
    spec row = at.first + i

    invariant start == span(shape.widths, at.levels[..row])
      and shape.is_packed(levels, at.levels[row..end])

    limit = try limits.get(shape.take_first(edit levels, proof_only(at.levels[row..end])))
    if limit.width > ranks.size - start { return none }

    prove field(shape.widths, at.levels, ranks.bits, row)
      == binary.number(ranks.bits[start..start + limit.width])
    if not limit.allows(ranks, start) { return none }
    start += limit.width
  }

  start
}

inline fn Limit.allows(self, ranks: BitList, start: Size) -> Bool {
  proved require start + @width <= ranks.size

  spec bits = ranks.bits[start..start + @width]

  claim result == (binary.number(bits) < @count.value())
  claim never panics

  word = ranks.peek(start + @skipped)
  proof {
    binary.word_has_number(bits[@skipped..], word & @mask)
    binary.leading_bits_bound(bits, @skipped, @surely_below)
  }

  (word & @mask) < @surely_below or @is_above(ranks, start)
}

fn Limit.is_above(self, ranks: BitList, start: Size) -> Bool {
  proved require start + @width <= ranks.size

  spec rank = binary.number(ranks.bits[start..start + @width])

  claim result == (rank < @count.value())
  claim never panics

  limbs = @count.limbs
  spec found = binary.words_of(ranks.bits[start..start + @width], limbs.size)
  proof {
    words.agrees_with_nat(limbs)
    width_is_enough(@count.value(), limbs.size)
    binary.words_have_number(ranks.bits[start..start + @width], found)
  }

  for i, limb in reverse limbs {
    invariant (rank < @count.value()) == (value(found[..i]) < value(limbs[..i]))

    word = ranks.word_of(start, @width, i)
    proof {
      binary.only_one_word(ranks.bits[start..start + @width], 64 * i, word, found[i])
      words.last_word_decides(found[..i + 1], limbs[..i + 1])
    }

    if word != limb { return word < limb }
  }

  false
}

// A count's ranks fit in its width, and that fits in any words that hold the count.
pub proof fn width_is_enough(count: Int, size: Int) {
  require size >= 0, 1 <= count < words.capacity(size)

  claim count <= pow2(width_for(count)) and width_for(count) <= 64 * size

  binary.capacity_in_bits(size)
  binary.power_is_pow2(64 * size)
  big.bit_size_upper_bound(count - 1)
  big.bit_size_at_most(count - 1, 64 * size)
}
