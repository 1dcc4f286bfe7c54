// Numbers and words as lists of bits, lowest first, for claims to use.

import big
import ./words { capacity, value }

pub spec fn number(bits: [Bool]) -> Int {
  claim 0 <= result < pow2(bits.size)

  if bits.size == 0 { 0 } else { Int(bits[0]) + 2 * number(bits[1..]) }
}

pub spec fn bits_of(n: Int, width: Int) -> [Bool] {
  opaque

  claim result.size == max(width, 0)

  range_list(0, width).map(at => digit(n, at))
}

spec fn digit(n: Int, at: Int) -> Bool {
  decreases max(at, 0)

  if at <= 0 { n % 2 == 1 } else { digit(n / 2, at - 1) }
}

// A list of bits goes on as zeros.
pub spec fn bit_at(bits: [Bool], at: Int) -> Bool { 0 <= at < bits.size and bits[at] }

pub spec fn is_word_at(bits: [Bool], at: Int, word: u64) -> Bool {
  every k in 0..64 { has_bit(word, k) == bit_at(bits, at + k) }
}

pub spec fn are_words(bits: [Bool], all: [u64]) -> Bool {
  every i in 0..all.size { is_word_at(bits, 64 * i, all[i]) }
}

pub proof fn number_undoes_bits(n: Int, width: Int) {
  require width >= 0, 0 <= n < pow2(width)

  claim number(bits_of(n, width)) == n

  bits = bits_of(n, width)
  prove every at in 0..width { digit(number(bits), at) == digit(n, at) } by {
    digit_of_number(bits, at)
  }

  same_digits(number(bits), n, width)
}

pub proof fn bits_undo_number(bits: [Bool]) { claim bits_of(number(bits), bits.size) == bits }

pub proof fn words_have_number(bits: [Bool], all: [u64]) {
  require bits.size <= 64 * all.size, are_words(bits, all)

  claim value(all) == number(bits)

  prove every at in 0..64 * all.size { digit(value(all), at) == digit(number(bits), at) } by {
    digit_of_words(all, at / 64, at % 64)
    digit_of_number(bits, at)
  }

  capacity_in_bits(all.size)
  pow2_grows(bits.size, 64 * all.size)
  same_digits(value(all), number(bits), 64 * all.size)
}

pub proof fn words_have_bits(all: [u64], width: Int) {
  require width >= 0, value(all) < pow2(width)

  claim are_words(bits_of(value(all), width), all)

  prove every i in 0..all.size {
    every k in 0..64 {
      has_bit(all[i], k) == bit_at(bits_of(value(all), width), 64 * i + k)
    }
  } by {
    digit_of_words(all, i, k)
    digit_of_sum(value(all), width, 0, 64 * i + k)
    zero_has_no_digits(64 * i + k - width)
  }
}

pub proof fn word_has_number(bits: [Bool], word: u64) {
  require bits.size <= 64, is_word_at(bits, 0, word)

  claim word == number(bits)

  words_have_number(bits, [word])
}

pub proof fn word_has_bits(word: u64, width: Int) {
  require width >= 0, word < pow2(width)

  claim is_word_at(bits_of(word, width), 0, word)

  words_have_bits([word], width)
}

pub spec fn word_at(bits: [Bool], at: Int) -> u64 {
  opaque

  require at >= 0

  claim is_word_at(bits, at, result)

  some_bits = bits[min(at, bits.size)..min(at + 64, bits.size)]
  pow2_grows(some_bits.size, 64)
  pow2_is_shift(64)
  bits_undo_number(some_bits)
  word_has_bits(u64(number(some_bits)), some_bits.size)
  u64(number(some_bits))
}

pub spec fn words_of(bits: [Bool], size: Int) -> [u64] {
  claim result.size == max(size, 0) and are_words(bits, result)

  range_list(0, size).map(i => word_at(bits, 64 * max(i, 0)))
}

pub proof fn only_one_word(bits: [Bool], at: Int, a: u64, b: u64) {
  require at >= 0, is_word_at(bits, at, a), is_word_at(bits, at, b)

  claim a == b
}

pub proof fn only_these_words(bits: [Bool], all: [u64]) {
  require are_words(bits, all)

  claim all == words_of(bits, all.size)

  prove every i in 0..all.size { all[i] == words_of(bits, all.size)[i] } by {
    only_one_word(bits, 64 * i, all[i], words_of(bits, all.size)[i])
  }
}

pub proof fn leading_bits_bound(bits: [Bool], skipped: Int, bound: Int) {
  require 0 <= skipped <= bits.size
  decreases skipped

  claim if number(bits[skipped..]) < bound { number(bits) < bound * pow2(skipped) }

  if skipped > 0 { leading_bits_bound(bits[1..], skipped - 1, bound) }
}

pub proof fn power_is_pow2(n: Int) { claim big.power(2, n) == pow2(n) }

pub proof fn capacity_in_bits(size: Int) {
  require size >= 0
  decreases size

  claim capacity(size) == pow2(64 * size)

  if size > 0 {
    capacity_in_bits(size - 1)
    pow2_of_sum(64, 64 * (size - 1))
  }
}

proof fn digit_of_number(bits: [Bool], at: Int) {
  require at >= 0
  decreases at

  claim digit(number(bits), at) == bit_at(bits, at)

  if at > 0 { digit_of_number(bits[min(1, bits.size)..], at - 1) }
}

proof fn zero_has_no_digits(at: Int) { claim not digit(0, at) }

proof fn same_digits(a: Int, b: Int, width: Int) {
  require width >= 0, 0 <= a < pow2(width), 0 <= b < pow2(width)
  require every at in 0..width { digit(a, at) == digit(b, at) }
  decreases width

  claim a == b

  if width > 0 {
    prove every at in 0..width - 1 { digit(a / 2, at) == digit(b / 2, at) } by {
      prove digit(a, at + 1) == digit(b, at + 1)
    }

    same_digits(a / 2, b / 2, width - 1)
  }
}

proof fn digit_of_sum(low: Int, width: Int, high: Int, at: Int) {
  require width >= 0, at >= 0, 0 <= low < pow2(width), high >= 0
  decreases width

  claim digit(low + pow2(width) * high, at)
    == if at < width { digit(low, at) } else { digit(high, at - width) }

  if width > 0 {
    if at > 0 { digit_of_sum(low / 2, width - 1, high, at - 1) }
  }
}

proof fn digit_of_word(word: u64, k: Int) {
  require 0 <= k < 64
  decreases k

  claim digit(word, k) == has_bit(word, k)

  if k > 0 { digit_of_word(word >> 1, k - 1) }
}

proof fn digit_of_words(all: [u64], i: Int, k: Int) {
  require 0 <= i < all.size, 0 <= k < 64

  claim digit(value(all), 64 * i + k) == has_bit(all[i], k)

  last = all.size - 1
  capacity_in_bits(last)
  digit_of_sum(value(all[..last]), 64 * last, all[last], 64 * i + k)
  if i < last { digit_of_words(all[..last], i, k) } else { digit_of_word(all[i], k) }
}
