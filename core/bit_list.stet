// A growing list of bits, lowest first. Unlike cursor/low_bits's writer, it can be read anywhere
// while it's still being written.

part proofs/bit_list

import cursor
import ./binary { are_words, bit_at, bits_of, is_word_at }
import ./fields { field, span }
import ./lane_words { value_in, words_in }

pub type Width = Int where 0 <= it <= 64

// How many spare words are added at a time.
const spare_words = 64

// The bits past the end are zeros, and there's at least one spare word, so every field takes the
// same two loads or stores.
pub type BitList { words: List<u64>, pub readonly size: Size, pub readonly bits: Bits }
  claim @size == @bits.size and @words.size >= @size / 64 + 2 and are_words(@bits, @words)

pub type Bits = ProofOnly<List<Bool>>

pub fn BitList.new() -> BitList { BitList { words: [0, 0], size: 0, bits: proof_only([]) } }

// Appends a number for each level, from the lanes that start at `first`, in that level's width. It
// takes no branch on a width, since those are too hard to predict.
pub inline fn BitList.push_all<n>(
  edit self,
  numbers: [[u64; n]],
  first: Size,
  levels: [u32],
  widths: [Size],
) {
  proved require fit_widths<n>(numbers, first, levels, widths)

  claim @size == old @size + span(widths, levels) and @bits[..old @size] == old @bits
  claim every i in 0..levels.size {
    field(widths, levels, @bits[old @size..], i) == value_in<n>(numbers, first + i)
  }

  claim never panics

  needed = @size / 64 + levels.size * numbers.size + 2
  if needed > @words.size { @words.grow_to(needed + spare_words, 0) }

  prove every i in @size / 64 + 1..@words.size { @words[i] == 0 }

  edit words = @words[..]
  var end = @size, last = words[@size / 64]
  spec var added: List<Bool> = []
  for i, level in levels {
    invariant added.size == span(widths, levels[..i]) and added.size <= 64 * (i * numbers.size)
    invariant end == @size + added.size and is_appending(@bits + added, words, last)

    spec more = bits_of(value_in<n>(numbers, first + i), widths[level])
    proof {
      mul_monotonic(i + 1, levels.size, numbers.size)
      fields.one_more_field(widths, levels, i, added, value_in<n>(numbers, first + i))
    }

    append_number<n>(
      numbers,
      first + i,
      widths[level],
      edit words,
      edit end,
      edit last,
      proof_only(@bits + added),
    )
    spec added = added + more
  }

  words[end / 64] = last
  @size = end
  @bits = proof_only(@bits + added)
}

// Each number fits in its level's width, which fits in its words.
pub spec fn fit_widths<n>(numbers: [[u64; n]], first: Int, levels: [u32], widths: [Size]) -> Bool {
  first + levels.size <= n and every i, level in levels {
    level < widths.size
      and widths[level] <= 64 * numbers.size
      and value_in<n>(numbers, first + i) < pow2(widths[level])
  }
}

inline fn append_number<n>(
  numbers: [[u64; n]],
  lane: Size,
  width: Size,
  edit words: [u64],
  edit end: Size,
  edit last: u64,
  bits: Bits,
) {
  spec more = bits_of(value_in<n>(numbers, lane), width)

  proved require lane < n
    and width <= 64 * numbers.size
    and value_in<n>(numbers, lane) < pow2(width)
  proved require end == bits.size
    and (end + width) / 64 < words.size
    and is_appending(bits, words, last)

  claim end == old end + width and is_appending(bits + more, words, last)
  claim never panics

  proof { binary.words_have_bits(words_in<n>(numbers, lane), width) }

  var left = width
  for i, row in numbers {
    invariant left == max(width - 64 * i, 0) and end == bits.size + width - left

    taken = min(left, 64)
    spec done = width - left
    prove is_word_at(more, 64 * i, words_in<n>(numbers, lane)[i])
    append_word(
      row[lane],
      taken,
      edit words,
      edit end,
      edit last,
      proof_only(bits + more[..done]),
      proof_only(more[done..done + taken]),
    )
    left -= taken
  }
}

inline fn append_word(
  word: u64,
  width: Width,
  edit words: [u64],
  edit end: Size,
  edit last: u64,
  bits: Bits,
  more: Bits,
) {
  proved require more.size == width and is_word_at(more, 0, word)
  proved require end == bits.size
    and (end + width) / 64 < words.size
    and is_appending(bits, words, last)

  claim end == old end + width and is_appending(bits + more, words, last)

  shift = end % 64
  last |= word <<% shift
  words[end / 64] = last
  last = if shift + width >= 64 { (word >> 1) >> (63 - shift) } else { last }
  end += width
}

// Returns the 64 bits that start at a position.
pub fn BitList.peek(self, at: Size) -> u64 {
  proved require at <= @size

  claim is_word_at(@bits, at, result)
  claim never panics

  (word, shift) = (at / 64, at % 64)

  // The higher word is read first, so that one guard covers both.
  high = @words[word + 1]
  join(@words[word], high, shift)
}

// Returns the 64 bits of two words that start at a position in the first.
inline fn join(low: u64, high: u64, shift: Int) -> u64 {
  require 0 <= shift < 64

  claim every k in 0..64 {
    has_bit(result, k)
      == if k + shift < 64 { has_bit(low, k + shift) } else { has_bit(high, k + shift - 64) }
  }

  (low >> shift) | ((high <<% 1) <<% (63 - shift))
}

pub fn BitList.prefetch(self, at: Int) { @words.prefetch(at >> 6) }

pub fn BitList.get(self, at: Size, width: Width) -> u64 {
  proved require at <= @size

  claim is_word_at(@bits[at..min(at + width, @size)], 0, result)
  claim never panics

  @peek(at) & mask(width)
}

// Returns one word of a number that may take several, or 0 if it doesn't take that many.
pub inline fn BitList.word_of(self, at: Size, width: Size, i: Size) -> u64 {
  proved require at + width <= @size

  claim is_word_at(@bits[at..at + width], 64 * i, result)
  claim never panics

  skipped = min(64 * i, width)
  @get(at + skipped, min(width - skipped, 64))
}

pub fn mask(width: Width) -> u64 {
  if width == 64 { u64.max_value() } else { (u64(1) << width) - 1 }
}

// Writes these bits and then some more as one list: its number of bits, and then its words.
pub fn BitList.write_with(self, more: BitList, edit output: List<u8>) {
  claim output == old output + saved_bits(@bits + more.bits)

  write_word(u64(@size + more.size), edit output)
  spec start = output
  write_words(@words[..@size / 64], edit output)
  proof binary.only_these_words(@bits, @words[..@size / 64])

  var writer = Writer {
    word: @words[@size / 64],
    size: @size % 64,
    start: proof_only(start),
    bits: @bits,
  }

  writer.push_list(more, edit output)
  writer.finish(edit output)
}

pub inline fn write_word(word: u64, edit output: List<u8>) {
  claim output == old output + saved_words([word])

  output.put_le64(word)
}

fn write_words(all: [u64], edit output: List<u8>) {
  claim output == old output + saved_words(all)

  output.put_le64s(all, word => word)
}

// Writes bits as words, without keeping them all. It holds those that don't fill a word yet.
pub type Writer {
  word: u64,
  size: Int where 0 <= it < 64,

  // What the output was at first, and all the bits since.
  pub readonly start: ProofOnly<List<u8>>,
  pub readonly bits: Bits,
}
  claim @size == @bits.size % 64 and is_word_at(@bits, 64 * (@bits.size / 64), @word)

pub spec fn Writer.has_written(self, output: [u8]) -> Bool { output == @start + full_words(@bits) }

pub fn Writer.new(output: [u8]) -> Writer {
  claim result.start == output and result.bits == [] and result.has_written(output)

  Writer { word: 0, size: 0, start: proof_only(output), bits: proof_only([]) }
}

pub fn Writer.push(edit self, word: u64, width: Width, edit output: List<u8>, more: Bits) {
  proved require more.size == width and is_word_at(more, 0, word) and @has_written(output)

  claim @bits == old @bits + more and @has_written(output)

  spec full = @bits.size / 64
  proof {
    binary.only_these_words(@bits + more, binary.words_of(@bits, full))
    one_more_word(@bits + more, full, @word | (word <<% @size))
  }

  @word |= word <<% @size
  if @size + width >= 64 {
    write_word(@word, edit output)
    @word = (word >> 1) >> (63 - @size)
  }

  @size = (@size + width) % 64
  @bits = proof_only(@bits + more)
}

fn Writer.push_list(edit self, list: BitList, edit output: List<u8>) {
  proved require @has_written(output)

  claim @bits == old @bits + list.bits and @has_written(output)

  for i in 0..list.size.ceil_div(64) {
    invariant @bits == old @bits + list.bits[..min(64 * i, list.size)] and @has_written(output)

    width = min(list.size - 64 * i, 64)
    @push(list.words[i], width, edit output, proof_only(list.bits[64 * i..64 * i + width]))
  }
}

pub fn Writer.finish(self, edit output: List<u8>) {
  proved require @has_written(output)

  claim output == @start + saved_words(binary.words_of(@bits, (@bits.size + 63) / 64))

  proof one_more_word(@bits, @bits.size / 64, @word)
  if @size > 0 { write_word(@word, edit output) }
}

// A list's bits, where they were written.
pub type SavedBits { bytes: [u8], pub readonly size: Size }
  claim @bytes.size == 8 * ((@size + 63) / 64) and is_padded(@bytes, @size)

pub spec fn SavedBits.bits(self) -> [Bool] { bits_in(@bytes, @size) }

// Reads what `write_with` wrote, or returns none if the input isn't that.
pub fn SavedBits.parse(edit input: cursor.Cursor) -> SavedBits? {
  spec saved = read_bits(old input.rest)

  claim (result is none) == (saved is none)
  claim if result is some(found) { saved == ReadBits { bits: found.bits(), rest: input.rest } }
  claim never panics

  size = try Size.of(input.le64() catch _ { return none })
  bytes = input.bytes(8 * size.ceil_div(64)) catch _ { return none }

  // A stray bit past the end would become part of the next field that's pushed.
  if (saved_word(bytes, size / 64) >> (size % 64)) != 0 { return none }
  SavedBits { bytes, size }
}

// The words past the end are zeros.
fn saved_word(bytes: [u8], i: Size) -> u64 {
  claim result == word_in(bytes, i)

  bytes.le64(8 * i) else 0
}

pub fn SavedBits.get(self, at: Size, width: Width) -> u64 {
  claim if at + width <= @size { is_word_at(@bits()[at..at + width], 0, result) }
  claim never panics

  word = join(saved_word(@bytes, at / 64), saved_word(@bytes, at / 64 + 1), at % 64)
  word & mask(width)
}

pub fn SavedBits.list(self) -> BitList {
  claim result.bits == @bits()
  claim never panics

  var words = @bytes.load_le64s(word => word)
  words.reserve_exact(2)
  words.grow_to(@size / 64 + 2, 0)
  prove every i in 0..words.size { is_word_at(@bits(), 64 * i, words[i]) } by {
    has_saved_word(@bytes, @size, i)
  }

  BitList { words, size: @size, bits: proof_only(@bits()) }
}
