// Arithmetic on numbers that are held in 64-bit words, lowest first. Unlike big.Nat's, it works in
// place, so that ranking a table doesn't allocate.

part proofs/words

import big

// The number that some words stand for.
pub spec fn value(number: [u64]) -> Int {
  claim 0 <= result < capacity(number.size)

  last = number.last() else return 0
  value(number[..number.size - 1]) + capacity(number.size - 1) * last
}

// How many numbers fit in this many words.
pub spec fn capacity(size: Int) -> Int {
  claim result >= 1

  if size <= 0 { 1 } else { (1 << 64) * capacity(size - 1) }
}

// The sum has to fit.
pub inline fn add(edit sum: [u64], addend: [u64]) {
  require sum.size == addend.size

  claim value(sum) == value(old sum) + value(addend)

  if add_wrapping(edit sum, addend) { panic("the sum doesn't fit in its words") }
}

// Returns whether the sum is too large.
inline fn add_wrapping(edit sum: [u64], addend: [u64]) -> Bool {
  require sum.size == addend.size

  claim value(sum) + carried(result, sum.size) == value(old sum) + value(addend)
  claim never panics

  var carry = u64(0)
  for i, word in addend {
    invariant carry <= 1 and every j in i..sum.size { sum[j] == (old sum)[j] }

    // The words so far add up, with the carry as the next one.
    invariant value(sum[..i]) + carried(carry != 0, i) == value((old sum)[..i]) + value(addend[..i])

    spec carry_in = carry != 0
    partial = sum[i] +% word
    sum[i] = partial +% carry
    carry = u64((partial < word) | (sum[i] < partial))
    proof one_more_word(old sum, addend, sum, i, carry_in, carry != 0)
  }

  carry != 0
}

// The difference can't be negative.
pub inline fn subtract(edit rest: [u64], part: [u64]) {
  claim value(rest) == value(old rest) - value(part)

  if subtract_wrapping(edit rest, part) { panic("the difference is negative") }
}

// Returns whether the difference is negative.
pub inline fn subtract_wrapping(edit rest: [u64], part: [u64]) -> Bool {
  require rest.size == part.size

  claim value(old rest) + carried(result, rest.size) == value(rest) + value(part)
  claim never panics

  var borrow = u64(0)
  for i, word in part {
    invariant borrow <= 1 and every j in i..rest.size { rest[j] == (old rest)[j] }

    // Adding the part back would give the old words, and carry the borrow.
    invariant value((old rest)[..i]) + carried(borrow != 0, i)
      == value(rest[..i]) + value(part[..i])

    spec borrow_in = borrow != 0
    before = rest[i]
    partial = before -% word
    rest[i] = partial -% borrow
    borrow = u64((before < word) | (partial < borrow))
    proof one_more_word(rest, part, old rest, i, borrow_in, borrow != 0)
  }

  borrow != 0
}

// This has no early exit, since a search's comparisons are too hard to predict.
pub inline fn is_less(a: [u64], b: [u64]) -> Bool {
  require a.size == b.size

  claim result == (value(a) < value(b))

  var borrow = u64(0)
  for i, word in b {
    invariant borrow <= 1 and (borrow != 0) == (value(a[..i]) < value(b[..i]))

    borrow = u64((a[i] < word) | (a[i] -% word < borrow))
  }

  borrow != 0
}

// This is `is_less` for numbers that may have many words, so it stops at the first that differs.
pub inline fn is_less_long(a: [u64], b: [u64]) -> Bool {
  require a.size == b.size

  claim result == (value(a) < value(b))

  var i = a.size
  while i > 1 and a[i - 1] == b[i - 1] {
    invariant (value(a) < value(b)) == (value(a[..i]) < value(b[..i]))

    i -= 1
  }

  i > 0 and a[i - 1] < b[i - 1]
}

// Copies a number into words that have room for it, and clears those that it doesn't need.
pub fn assign(edit to: [u64], from: [u64]) {
  require from.size <= to.size

  claim value(to) == value(from)

  to[..from.size].copy_from(from)
  to[from.size..].fill(0)
  proof same_words_same_value(to, from)
}

// This is `assign` for a few words, of which the number may have more than it needs.
pub inline fn resize(edit to: [u64], from: [u64]) {
  proved require value(from) < capacity(to.size)

  claim value(to) == value(from)

  for i, edit word in to { word = from.get(i) else 0 }
  proof if to.size <= from.size { fits_in_fewer(from, to.size) }
  proof same_words_same_value(to, from)
}

// Lays some numbers end to end, in the same number of words each.
pub fn end_to_end(numbers: [big.Nat], width: Size) -> List<u64> {
  proved require every number in numbers { number.value() < capacity(width) }

  claim result.size == numbers.size * width
  claim every i, number in numbers { value(number_in(result, i, width)) == number.value() }

  var all = List<u64>()
  for done, number in numbers {
    invariant all.size == done * width
    invariant every i in 0..done { value(number_in(all, i, width)) == numbers[i].value() }

    limbs = number.low_limbs(width)
    proof {
      agrees_with_nat(limbs)
      big.reduced_number_fits_limbs(number.value(), number.value(), width)
    }

    all.extend(limbs)
  }

  all
}
