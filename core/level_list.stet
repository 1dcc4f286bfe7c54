// A growing list of rows' levels, which finds where each row's rank starts.
//
// The levels have a fixed width. So to find a row, it's enough to know where its block starts, and
// to add up the widths of the few levels before it, which are in one word.

part proofs/level_list

import ./bit_list { Writer }
import ./fields { span }
import ./layout { Layout, Levels, Place, max_block_shift }

// Each section of this many rows has a whole number of blocks.
const section_shift = 8
const section_size = 1 << section_shift

pub type LevelList {
  pub readonly layout: Layout,
  pub readonly size: Size,
  pub readonly levels: Levels,

  // Where the ranks of each section start. This is small enough to stay in the cache.
  section_starts: List<Size>,
  blocks: List<Block>,
}
  claim @size == @levels.size and @layout.has_levels(@levels)
  claim are_sections(@section_starts, @layout.widths, @levels)
  claim are_blocks(@blocks, @layout, @levels)

// Its rows' levels, and where its ranks start within its section. They're together so that they
// share a cache miss.
data Block { levels: u64, offset: u32 }

pub fn LevelList.new(take shape: Layout, expected_size: Size = 0) -> LevelList {
  claim result.layout == shape and result.size == 0

  var section_starts = List<Size>(), blocks = List<Block>()
  section_starts.reserve_exact(expected_size.ceil_div(section_size))
  blocks.reserve_exact(expected_size.ceil_div(shape.block_size()))
  LevelList { layout: shape, size: 0, levels: proof_only([]), section_starts, blocks }
}

inline fn LevelList.position_in_block(self, row: Size) -> Size { row & (@layout.block_size() - 1) }

// How many more rows the next row's block can take.
pub inline fn LevelList.room(self) -> Size {
  claim 1 <= result <= @layout.block_size()

  @layout.block_size() - @position_in_block(@size)
}

// Adds some packed levels, which have to fit in one block. The first one's rank is at `start`.
pub inline fn LevelList.push_run(edit self, packed: u64, count: Size, start: Size, run: Levels) {
  proved require 1 <= count <= @room() and count == run.size
  proved require @layout.is_packed(packed, run) and @layout.has_levels(run)
  proved require start == span(@layout.widths, @levels)

  claim @levels == old @levels + run
  claim if count == (old self).room() { @room() == @layout.block_size() }
  claim never panics

  in_block = @position_in_block(@size)
  proof {
    block_of_row(@layout, @size)
    block_of_row(@layout, @size + count)
    run_ends_in_block(@layout, @size, count)
    sections_grow(@section_starts, @layout.widths, @levels, run, start)
  }

  if in_block == 0 {
    if @size % section_size == 0 { @section_starts.push(start) }
    proof offset_fits(@layout, @levels)
    block = Block { levels: packed, offset: u32(start - @section_starts[@size / section_size]) }
    proof one_more_block(@blocks, @layout, @levels, run, block)
    @blocks.push(block)
  } else {
    proof last_block_grows(@blocks, @layout, @levels, run, packed, in_block)
    @blocks[@blocks.size - 1].levels |= packed <<% (in_block * @layout.level_width)
  }

  @size += count
  @levels = proof_only(@levels + run)
}

pub spec fn LevelList.is_place(self, place: Place, row: Int) -> Bool {
  @layout.is_place(place, @levels, row)
}

// The ranks fit in a bit list.
pub spec fn LevelList.has_places(self) -> Bool { span(@layout.widths, @levels) <= 1 << 56 }

pub inline fn LevelList.place_of(self, row: Size) -> Place {
  require row < @size
  proved require @has_places()

  claim @is_place(result, row)
  claim never panics

  if @layout.has_few_levels() { return @place_among_few(row) }

  proof @has_block(row)
  block = @blocks[row >> @layout.block_shift]
  within = @layout.place_in(block.levels, @position_in_block(row), proof_only(@block_levels(row)))
  Place { ..within, start: @start_of(block, row) + within.start }
}

// This is `place_of` in fewer instructions.
pub inline fn LevelList.place_among_few(self, row: Size) -> Place {
  require @layout.has_few_levels()
  proved require row < @size and @has_places()

  claim @is_place(result, row)
  claim never panics

  proof @has_block(row)
  block = @blocks[row >> max_block_shift]
  in_block = row % (1 << max_block_shift)
  within = @layout.place_among_few(block.levels, in_block, proof_only(@block_levels(row)))
  Place { ..within, start: @start_of(block, row) + within.start }
}

inline fn LevelList.start_of(self, block: Block, row: Size) -> Int {
  @section_starts[row / section_size] + block.offset
}

// Finds the rows from one that starts a block of any size.
pub inline fn LevelList.find_run(self, first: Size, edit places: [Place]) {
  require first % (1 << max_block_shift) == 0, first + places.size <= @size
  proved require @has_places()

  claim every i, place in places { @is_place(place, first + i) }
  claim never panics

  proof block_of_row(@layout, first)
  var done: Size = 0
  while done < places.size {
    invariant done == places.size or @position_in_block(first + done) == 0

    end = min(done + @layout.block_size(), places.size)
    proof run_ends_in_block(@layout, first + done, end - done)
    @find_in_block(first + done, edit places[done..end])
    done = end
  }
}

inline fn LevelList.find_in_block(self, first: Size, edit places: [Place]) {
  proved require @has_places() and @position_in_block(first) == 0
  proved require 1 <= places.size <= @layout.block_size() and first + places.size <= @size

  claim every i, place in places { @is_place(place, first + i) }
  claim never panics

  proof @has_block(first)
  spec run = @block_levels(first)
  block = @blocks[first >> @layout.block_shift]
  var start = @start_of(block, first), packed = block.levels
  for i, edit place in places {
    invariant start == span(@layout.widths, @levels[..first + i])
      and @layout.is_packed(packed, run[i..])

    proof fields.span_steps(@layout.widths, @levels, first + i)
    place = Place { start, level: @layout.take_first(edit packed, proof_only(run[i..])) }
    start += @layout.widths[place.level]
  }
}

pub inline fn LevelList.prefetch(self, row: Int) { @blocks.prefetch(row >> @layout.block_shift) }

// Guesses where a row's rank starts without waiting for its block, by supposing that its section's
// rows are all as wide as each other. That's seldom off by more than a few words.
pub inline fn LevelList.likely_start(self, row: Size) -> Int? {
  claim never panics

  section = row / section_size
  if section + 1 >= @section_starts.size { return none }

  start = @section_starts[section]
  start + (((@section_starts[section + 1] - start) *% (row % section_size)) >> section_shift)
}

pub fn LevelList.write(self, edit writer: Writer, edit output: List<u8>) {
  proved require writer.has_written(output)

  claim writer.bits == old writer.bits + layout.level_bits(@levels, @layout.level_width)
  claim writer.has_written(output)

  width = @layout.level_width
  for i, block in @blocks {
    spec first = min(first_row(@layout, i), @size)

    invariant writer.bits == old writer.bits + layout.level_bits(@levels[..first], width)

    proof block_has_rows(@layout, i, @size)
    rows = min(@size - (i << @layout.block_shift), @layout.block_size())
    spec run = @levels[first..first + rows]
    proof {
      prove is_block(block, @layout, @levels, first)

      layout.level_bits_join(@levels[..first], run, width)
    }

    writer.push(block.levels, rows * width, edit output, proof_only(layout.level_bits(run, width)))
  }

  proof block_has_rows(@layout, @blocks.size, @size)
}
