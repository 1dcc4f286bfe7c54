// Sums a number up by its leading bits, in a way that keeps the order of numbers.

import ./words { value }

// A number's leading zeros, and its leading word. That's the number itself if it has one word, and
// otherwise the 64 bits from its highest one.
pub data Top { zeros: Size, leading: u64 }

// This takes no branches, since they'd be too hard to predict.
pub inline fn top_of(number: [u64]) -> Top {
  require number.size >= 1

  claim is_top(result, number)

  if number.size == 1 {
    return Top { zeros: number[0].leading_zeros(), leading: number[0] }
  }

  var high = number[0], low = u64(0), zeros_above: Size = 64 * (number.size - 1)
  for i in 1..number.size {
    spec at = highest_word(number, i)

    invariant high == number[at] and low == words.word_at(number, at - 1)
    invariant zeros_above == 64 * (number.size - 1 - at)

    is_higher = number[i] != 0
    high = if is_higher { number[i] } else { high }
    low = if is_higher { number[i - 1] } else { low }
    zeros_above = if is_higher { 64 * (number.size - 1 - i) } else { zeros_above }
  }

  Top { zeros: zeros_above + high.leading_zeros(), leading: leading_bits(high, low) }
}

inline fn leading_bits(high: u64, low: u64) -> u64 {
  shift = high.leading_zeros() & 63
  (high <<% shift) | ((low >> 1) >> (63 - shift))
}

// This is `top_of` for a number that may have many words, so it only looks as far as it has to.
pub inline fn top_of_long(number: [u64]) -> Top {
  require number.size >= 1

  claim is_top(result, number)

  if number.size == 1 { return top_of(number[..1]) }

  var high = number.size - 1
  while high > 1 and number[high] == 0 {
    invariant high >= 1 and highest_word(number, high + 1) == highest_word(number, number.size)

    high -= 1
  }

  top = top_of([number[high - 1], number[high]])
  Top { zeros: 64 * (number.size - 1 - high) + top.zeros, leading: top.leading }
}

// The last of a number's first few words that isn't 0, or else the first.
spec fn highest_word(number: [u64], size: Int) -> Int {
  decreases max(size, 0)

  claim 0 <= result < max(size, 1)
  claim result == 0 or words.word_at(number, result) != 0

  if size <= 1 { return 0 }
  if words.word_at(number, size - 1) != 0 { size - 1 } else { highest_word(number, size - 1) }
}

pub spec fn zeros_of(number: [u64]) -> Int {
  claim number.size == 0 or 0 <= result <= 64 * number.size

  at = highest_word(number, number.size)
  64 * (number.size - 1 - at) + words.word_at(number, at).leading_zeros()
}

pub spec fn leading_of(number: [u64]) -> u64 {
  opaque

  at = highest_word(number, number.size)
  high = words.word_at(number, at)
  if number.size == 1 { high } else { leading_bits(high, words.word_at(number, at - 1)) }
}

pub spec fn is_top(top: Top, number: [u64]) -> Bool {
  top.zeros == zeros_of(number) and top.leading == leading_of(number)
}

// The range of the leading words of the numbers that have a width and some leading zeros.
pub fn least_leading(zeros: Size, width: Size) -> u64 {
  if zeros >= 64 * width { 0 } else if width == 1 { (u64(1) << 63) >> zeros } else { u64(1) << 63 }
}

pub fn most_leading(zeros: Size, width: Size) -> u64 {
  if zeros >= 64 * width {
    0
  } else if width == 1 {
    u64.max_value() >> zeros
  } else {
    u64.max_value()
  }
}

pub proof fn top_is_in_range(number: [u64], width: Size) {
  require number.size == width, 1 <= width <= Size.max_items()

  spec zeros = zeros_of(number)

  claim least_leading(zeros, width) <= leading_of(number) <= most_leading(zeros, width)

  at = highest_word(number, number.size)
  leading_one(number[at], words.word_at(number, at - 1))
}

proof fn leading_one(high: u64, low: u64) {
  spec zeros = high.leading_zeros() & 63

  claim (high == 0) == (high.leading_zeros() == 64)
  claim if high != 0 { leading_bits(high, low) >= u64(1) << 63 } by bits
  claim if high != 0 { (u64(1) << 63) >> zeros <= high <= u64.max_value() >> zeros } by bits
}

pub proof fn tops_keep_order(a: [u64], b: [u64]) {
  require a.size == b.size, a.size >= 1, value(a) <= value(b)

  claim zeros_of(a) > zeros_of(b) or (zeros_of(a) == zeros_of(b) and leading_of(a) <= leading_of(b))

  (at_a, at_b) = (highest_word(a, a.size), highest_word(b, b.size))
  (low_a, low_b) = (words.word_at(a, at_a - 1), words.word_at(b, at_b - 1))
  highest_words_keep_order(a, b, a.size)
  if at_a == at_b { pairs_keep_order(a[at_a], low_a, b[at_b], low_b) }
}

proof fn highest_words_keep_order(a: [u64], b: [u64], size: Int) {
  require a.size == b.size, 1 <= size <= a.size, value(a[..size]) <= value(b[..size])
  decreases size

  spec at = highest_word(a, size)

  claim at <= highest_word(b, size)
  claim if at == highest_word(b, size) {
    a[at] < b[at] or (a[at] == b[at] and words.word_at(a, at - 1) <= words.word_at(b, at - 1))
  }

  if size > 1 and a[size - 1] == b[size - 1] { highest_words_keep_order(a, b, size - 1) }
}

proof fn pairs_keep_order(high_a: u64, low_a: u64, high_b: u64, low_b: u64) {
  require high_a < high_b or (high_a == high_b and low_a <= low_b)

  claim high_a.leading_zeros() >= high_b.leading_zeros() by bits
  claim if high_a.leading_zeros() == high_b.leading_zeros() {
    leading_bits(high_a, low_a) <= leading_bits(high_b, low_b)
  } by bits
}
