// Lemmas about the numbers that words stand for.

part of words

// A number's words go on as zeros.
pub spec fn word_at(number: [u64], i: Int) -> u64 {
  if 0 <= i < number.size { number[i] } else { 0 }
}

spec fn carried(carry: Bool, size: Int) -> Int {
  if carry { capacity(size) } else { 0 }
}

proof fn one_more_word(a: [u64], b: [u64], sum: [u64], i: Int, carry_in: Bool, carry_out: Bool) {
  require 0 <= i < a.size, a.size == b.size, a.size == sum.size
  require value(sum[..i]) + carried(carry_in, i) == value(a[..i]) + value(b[..i])
  require sum[i] + carried(carry_out, 1) == a[i] + b[i] + Int(carry_in)

  claim value(sum[..i + 1]) + carried(carry_out, i + 1) == value(a[..i + 1]) + value(b[..i + 1])
}

pub proof fn last_word_decides(a: [u64], b: [u64]) {
  require a.size == b.size, a.size > 0

  spec last = a.size - 1

  claim (value(a) < value(b))
    == if a[last] == b[last] { value(a[..last]) < value(b[..last]) } else { a[last] < b[last] }
}

pub proof fn capacity_grows(few: Int, many: Int) {
  require few <= many
  decreases many - few

  claim capacity(few) <= capacity(many)

  if few < many { capacity_grows(few, many - 1) }
}

pub proof fn same_words_same_value(a: [u64], b: [u64]) {
  require every i in 0..max(a.size, b.size) { word_at(a, i) == word_at(b, i) }
  decreases a.size + b.size

  claim value(a) == value(b)

  if a.size > b.size {
    same_words_same_value(a[..a.size - 1], b)
  } else if b.size > a.size {
    same_words_same_value(a, b[..b.size - 1])
  }
}

// A number that fits in fewer words has zeros in the rest.
pub proof fn fits_in_fewer(number: [u64], size: Int) {
  require 0 <= size <= number.size, value(number) < capacity(size)

  claim value(number[..size]) == value(number)
  claim every i in size..number.size { number[i] == 0 }

  last = number.size - 1
  if size <= last {
    capacity_grows(size, last)
    fits_in_fewer(number[..last], size)
  }
}

pub proof fn agrees_with_nat(number: [u64]) {
  claim value(number) == big.limbs_value(number)
  claim capacity(number.size) == big.place_value(2 * number.size)

  if number.last() is some(last) {
    rest = number[..number.size - 1]
    agrees_with_nat(rest)
    big.prefix_value_step(number, rest.size)
  }
}

// One of some numbers that are laid end to end, in the same number of words each.
pub spec fn number_in(all: [u64], i: Int, width: Int) -> [u64] {
  start = i * width
  if 0 <= start <= start + width <= all.size { all[start..start + width] } else { [] }
}

// A Nat's last limb isn't 0, so it's larger than any number of fewer words.
pub proof fn nat_needs_its_limbs(nat: big.Nat, other: [u64]) {
  claim value(nat.limbs) == nat.value()
  claim if nat.limbs.size > other.size { nat.value() > value(other) }

  agrees_with_nat(nat.limbs)
  if nat.limbs.size > other.size and nat.value() <= value(other) {
    fits_in_fewer(nat.limbs, other.size)
  }
}
