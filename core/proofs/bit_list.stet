// What shifts and masks do to bits, and which bits some saved bytes stand for.

part of bit_list

// The words before the last one have their bits, `last` has the rest, and later words are zeros.
spec fn is_appending(bits: [Bool], all: [u64], last: u64) -> Bool {
  full = bits.size / 64
  full < all.size
    and (every i in 0..full { is_word_at(bits, 64 * i, all[i]) })
    and is_word_at(bits, 64 * full, last)
    and every i in full + 1..all.size { all[i] == 0 }
}

pub proof fn word_split(low: [Bool], high: [Bool], word: u64) {
  require low.size < 64, low.size + high.size <= 64, is_word_at(low + high, 0, word)

  claim is_word_at(low, 0, word & mask(low.size)) and is_word_at(high, 0, word >> low.size)
}

// Adds some bits to a list whose last word starts at `at`, and has `shift` bits so far.
pub proof fn appended(bits: [Bool], at: Int, last: u64, more: [Bool], word: u64) {
  spec shift = bits.size - at

  require at >= 0,
    0 <= shift < 64,
    more.size <= 64,
    is_word_at(bits, at, last),
    is_word_at(more, 0, word)

  claim is_word_at(bits + more, at, last | (word <<% shift))
  claim is_word_at(bits + more, at + 64, (word >> 1) >> (63 - shift))
}

pub spec fn word_in(bytes: [u8], i: Int) -> u64 {
  opaque

  if 0 <= i and 8 * i + 8 <= bytes.size { bytes[8 * i..8 * i + 8].load_le64(0) } else { 0 }
}

spec fn bits_in(bytes: [u8], size: Int) -> [Bool] {
  claim result.size == max(size, 0)

  range_list(0, size).map(at => has_bit(word_in(bytes, at / 64), at % 64))
}

spec fn is_padded(bytes: [u8], size: Int) -> Bool {
  size >= 0 and word_in(bytes, size / 64) >> (size % 64) == 0
}

pub spec data ReadBits { bits: List<Bool>, rest: List<u8> }

// The bit list that some bytes start with.
pub spec fn read_bits(input: [u8]) -> ReadBits? {
  opaque

  size = Int(word_in(input, 0))
  end = 8 + 8 * ((size + 63) / 64)
  if end > input.size or not is_padded(input[8..end], size) { return none }
  ReadBits { bits: bits_in(input[8..end], size), rest: input[end..] }
}

proof fn has_saved_word(bytes: [u8], size: Int, i: Int) {
  require bytes.size == 8 * ((size + 63) / 64), is_padded(bytes, size), i >= 0

  claim is_word_at(bits_in(bytes, size), 64 * i, word_in(bytes, i))
}

pub spec fn saved_words(all: [u64]) -> [u8] {
  opaque

  claim result.size == 8 * all.size

  range_list(0, 8 * all.size).map(at => u8.wrap(all[at / 8] >> (8 * (at % 8))))
}

pub spec fn saved_size(size: Int) -> [u8] { saved_words([u64(min(max(size, 0), u64.max_value()))]) }

pub spec fn saved_bits(bits: [Bool]) -> [u8] {
  saved_size(bits.size) + saved_words(binary.words_of(bits, (bits.size + 63) / 64))
}

pub spec fn full_words(bits: [Bool]) -> [u8] { saved_words(binary.words_of(bits, bits.size / 64)) }

proof fn one_more_word(bits: [Bool], i: Int, word: u64) {
  require i >= 0, is_word_at(bits, 64 * i, word)

  claim saved_words(binary.words_of(bits, i + 1))
    == saved_words(binary.words_of(bits, i)) + saved_words([word])

  first = binary.words_of(bits, i)
  binary.only_these_words(bits, first + [word])
}

pub proof fn word_reads_back(all: [u64], i: Int, rest: [u8]) {
  require 0 <= i < all.size

  claim word_in(saved_words(all) + rest, i) == all[i]

  bytes = (saved_words(all) + rest)[8 * i..8 * i + 8]
  prove every k in 0..8 { bytes[k] == u8.wrap(all[i] >> (8 * k)) }
}

pub proof fn bits_read_back(bits: [Bool], rest: [u8]) {
  require bits.size <= u64.max_value()

  claim read_bits(saved_bits(bits) + rest) == ReadBits { bits, rest }

  all = binary.words_of(bits, (bits.size + 63) / 64)
  (body, input) = (saved_words(all), saved_bits(bits) + rest)
  word_reads_back([u64(bits.size)], 0, body + rest)
  prove every i in 0..all.size { word_in(body, i) == all[i] } by { word_reads_back(all, i, []) }
  prove every at in 0..bits.size { has_bit(word_in(body, at / 64), at % 64) == bits[at] }

  prove bits_in(body, bits.size) == bits
  prove is_padded(body, bits.size) by {
    if bits.size % 64 > 0 {
      last = all[bits.size / 64]
      binary.word_has_number([], last >> (bits.size % 64))
    }
  }
}
