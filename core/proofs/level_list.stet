// What the sections and blocks of some levels are.

part of level_list

spec fn section_start(row: Int) -> Int { section_size * (row / section_size) }

spec fn are_sections(starts: [Size], widths: [Size], levels: [u32]) -> Bool {
  starts.size == (levels.size + section_size - 1) / section_size
    and every i, start in starts { start == span(widths, levels[..section_size * i]) }
}

spec fn first_row(shape: Layout, block: Int) -> Int {
  opaque

  claim if block >= 0 { result >= 0 }
  claim if block == 0 { result == 0 }

  block * shape.block_size()
}

spec fn block_count(shape: Layout, rows: Int) -> Int {
  opaque

  claim if rows == 0 { result == 0 }

  (rows + shape.block_size() - 1) / shape.block_size()
}

spec fn is_block(block: Block, shape: Layout, levels: [u32], first: Int) -> Bool {
  0 <= first < levels.size
    and shape.is_packed(block.levels, levels[first..min(first + shape.block_size(), levels.size)])
    and span(shape.widths, levels[..section_start(first)]) + block.offset
      == span(shape.widths, levels[..first])
}

spec fn are_blocks(blocks: [Block], shape: Layout, levels: [u32]) -> Bool {
  opaque

  claim if result { blocks.size == block_count(shape, levels.size) }

  blocks.size == block_count(shape, levels.size)
    and every i, block in blocks { is_block(block, shape, levels, first_row(shape, i)) }
}

proof fn block_of_row(shape: Layout, row: Int) {
  require 0 <= row <= 1 << 57

  spec within = row & (shape.block_size() - 1)
  spec block = row >> shape.block_shift

  claim 0 <= within < shape.block_size()
    and block >= 0
    and first_row(shape, block) == row - within
    and section_start(row - within) == section_start(row)
    and (within == 0 or row % (1 << max_block_shift) != 0)
    and block_count(shape, row) == block + Int(within > 0)
    and row <= block_count(shape, row) << max_block_shift
}

proof fn run_ends_in_block(shape: Layout, row: Size, count: Size) {
  spec room = shape.block_size() - (row & (shape.block_size() - 1))

  require 1 <= count <= room

  claim block_count(shape, row + count) == (row >> shape.block_shift) + 1

  claim count <= section_size - row % section_size
  claim count < room or (row + count) & (shape.block_size() - 1) == 0
}

proof fn block_has_rows(shape: Layout, block: Int, rows: Int) {
  require block >= 0, rows >= 0

  claim (block < block_count(shape, rows)) == (first_row(shape, block) < rows)

  claim first_row(shape, block) == block << shape.block_shift
  claim first_row(shape, block + 1) == first_row(shape, block) + shape.block_size()
}

proof fn sections_grow(starts: [Size], widths: [Size], levels: [u32], run: [u32], start: Size) {
  require are_sections(starts, widths, levels), start == span(widths, levels)

  spec grown = if levels.size % section_size == 0 { starts + [start] } else { starts }

  claim if 1 <= run.size <= section_size - levels.size % section_size {
    are_sections(grown, widths, levels + run)
  }
}

proof fn offset_fits(shape: Layout, levels: [u32]) {
  require shape.has_levels(levels)

  spec first = section_start(levels.size)

  claim 0 <= span(shape.widths, levels) - span(shape.widths, levels[..first]) <= u32.max_value()
}

proof fn full_blocks_stay(blocks: [Block], shape: Layout, levels: [u32], run: [u32]) {
  require levels.size <= 1 << 56, are_blocks(blocks, shape, levels)

  spec full = levels.size >> shape.block_shift

  claim full <= blocks.size and every i in 0..full {
    is_block(blocks[i], shape, levels + run, first_row(shape, i))
  }

  block_of_row(shape, levels.size)
}

proof fn one_more_block(blocks: [Block], shape: Layout, levels: [u32], run: [u32], block: Block) {
  require levels.size <= 1 << 56, are_blocks(blocks, shape, levels)
  require levels.size & (shape.block_size() - 1) == 0,
    run.size >= 1,
    shape.is_packed(block.levels, run)
  require span(shape.widths, levels[..section_start(levels.size)]) + block.offset
    == span(shape.widths, levels)

  claim are_blocks(blocks + [block], shape, levels + run)

  block_of_row(shape, levels.size)
  run_ends_in_block(shape, levels.size, run.size)
  full_blocks_stay(blocks, shape, levels, run)
}

proof fn last_block_grows(
  blocks: [Block],
  shape: Layout,
  levels: [u32],
  run: [u32],
  packed: u64,
  within: Size,
) {
  require levels.size <= 1 << 56, are_blocks(blocks, shape, levels), blocks.size > 0
  require within == levels.size & (shape.block_size() - 1),
    within > 0,
    within * shape.level_width < 64
  require 1 <= run.size <= shape.block_size() - within, shape.is_packed(packed, run)

  spec last = blocks[blocks.size - 1]
  spec grown = Block { ..last, levels: last.levels | (packed <<% (within * shape.level_width)) }

  claim are_blocks(blocks.with_item_at(blocks.size - 1, grown), shape, levels + run)

  (all, first) = (levels + run, levels.size - within)
  block_of_row(shape, levels.size)
  run_ends_in_block(shape, levels.size, run.size)
  full_blocks_stay(blocks, shape, levels, run)
  shape.packed_join(last.levels, levels[first..], packed, run)
}

// The levels of the block that a row is in.
spec fn LevelList.block_levels(self, row: Size) -> [u32] {
  first = row - @position_in_block(row)
  if 0 <= first <= @size { @levels[first..min(first + @layout.block_size(), @size)] } else { [] }
}

proof fn LevelList.has_block(self, row: Size) {
  require row < @size

  spec number = row >> @layout.block_shift
  spec within = @position_in_block(row)
  spec run = @block_levels(row)

  claim 0 <= number < @blocks.size and row / section_size < @section_starts.size
  claim @layout.is_packed(@blocks[number].levels, run) and @layout.has_levels(run)
  claim within < run.size and run[within] == @levels[row]
  claim @start_of(@blocks[number], row) + span(@layout.widths, run[..within])
    == span(@layout.widths, @levels[..row])
  claim span(@layout.widths, @levels[..row]) <= span(@layout.widths, @levels)

  block_of_row(@layout, row)
  prove is_block(@blocks[number], @layout, @levels, row - within)

  prove @levels[..row] == @levels[..row - within] + run[..within]
}
