// A growing list of bits, lowest first. Unlike cursor/low_bits's writer, it can be read anywhere
// while it's still being written.

import cursor

pub type Width = Int where 0 <= it <= 64

// How many spare words are added at a time.
const spare_words = 64

// The bits past the end are zeros, and there's at least one spare word, so every field takes the
// same two loads or stores.
pub type BitList { words: List<u64>, pub readonly size: Size }

pub fn BitList.new() -> BitList { BitList { words: [0, 0], size: 0 } }

// Appends some numbers, each of which has to fit in its width and in `word_count` words. It takes
// no branch on a width, since those are too hard to predict.
pub inline fn BitList.push_all(
  edit self,
  count: Size,
  word_count: Size,
  width_of: fn(Size) -> Size,
  word_of: fn(Size, Size) -> u64,
) {
  needed = @size / 64 + count * word_count + 2
  if needed > @words.size { @words.grow_to(needed + spare_words, 0) }

  edit words = @words[..]
  var end = @size, last = words[@size / 64]
  for number in 0..count {
    var left = width_of(number)
    for i in 0..word_count {
      (value, width, shift) = (word_of(number, i), min(left, 64), end % 64)
      if value.bit_width() > width { panic("a number is too large for its width") }

      last |= value <<% shift
      words[end / 64] = last
      last = if shift + width >= 64 { (value >> 1) >> (63 - shift) } else { last }
      end += width
      left -= width
    }
  }

  words[end / 64] = last
  @size = end
}

// Returns the 64 bits that start at a position.
pub fn BitList.peek(self, at: Size) -> u64 {
  (word, shift) = (at / 64, at % 64)

  // The higher word is read first, so that one guard covers both.
  high = @words[word + 1]
  join(@words[word], high, shift)
}

// Returns the 64 bits of two words that start at a position in the first.
inline fn join(low: u64, high: u64, shift: Int) -> u64 {
  require 0 <= shift < 64

  (low >> shift) | ((high <<% 1) <<% (63 - shift))
}

pub fn BitList.prefetch(self, at: Int) { @words.prefetch(at >> 6) }

pub fn BitList.get(self, at: Size, width: Width) -> u64 { @peek(at) & mask(width) }

// Returns one word of a number that may take several, or 0 if it doesn't take that many.
pub inline fn BitList.word_of(self, at: Size, width: Size, i: Size) -> u64 {
  skipped = min(64 * i, width)
  @get(at + skipped, min(width - skipped, 64))
}

pub fn mask(width: Width) -> u64 {
  if width == 64 { u64.max_value() } else { (u64(1) << width) - 1 }
}

// Writes these bits and then some more as one list: its number of bits, and then its words.
pub fn BitList.write_with(self, more: BitList, edit output: List<u8>) {
  output.put_le64(u64(@size + more.size))
  output.put_le64s(@words[..@size / 64], word => word)

  var writer = Writer { word: @words[@size / 64], size: @size % 64 }
  for i in 0..more.size.ceil_div(64) {
    writer.push(more.words[i], min(more.size - 64 * i, 64), edit output)
  }

  writer.finish(edit output)
}

// Writes bits as words, without keeping them all. It holds those that don't fill a word yet.
pub type Writer { word: u64, size: Int where 0 <= it < 64 }

pub fn Writer.new() -> Writer { Writer { word: 0, size: 0 } }

pub fn Writer.push(edit self, value: u64, width: Width, edit output: List<u8>) {
  require value.bit_width() <= width

  @word |= value <<% @size
  if @size + width >= 64 {
    output.put_le64(@word)
    @word = (value >> 1) >> (63 - @size)
  }

  @size = (@size + width) % 64
}

pub fn Writer.finish(self, edit output: List<u8>) {
  if @size > 0 { output.put_le64(@word) }
}

// A list's bits, where they were written.
pub type SavedBits { bytes: [u8], pub readonly size: Size }

// Reads what `write_with` wrote, or returns none if the input isn't that.
pub fn SavedBits.parse(edit input: cursor.Cursor) -> SavedBits? {
  size = try Size.of(input.le64() catch _ { return none })
  saved = SavedBits { bytes: input.bytes(8 * size.ceil_div(64)) catch _ { return none }, size }

  // A stray bit past the end would become part of the next field that's pushed.
  if (saved.word(size / 64) >> (size % 64)) != 0 { return none }
  saved
}

// The words past the end are zeros.
fn SavedBits.word(self, i: Size) -> u64 { @bytes.le64(8 * i) else 0 }

pub fn SavedBits.get(self, at: Size, width: Width) -> u64 {
  join(@word(at / 64), @word(at / 64 + 1), at % 64) & mask(width)
}

pub fn SavedBits.list(self) -> BitList {
  var words = @bytes.load_le64s(word => word)
  words.reserve_exact(2)
  words.grow_to(@size / 64 + 2, 0)
  BitList { words, size: @size }
}
