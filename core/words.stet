// Arithmetic on numbers that are held in 64-bit words, lowest first. Unlike big.Nat's, it works in
// place, so that ranking a table doesn't allocate.

// The sum has to fit.
pub inline fn add(edit sum: [u64], addend: [u64]) {
  require sum.size == addend.size

  var carry = u64(0)
  for i, word in addend {
    partial = sum[i] +% word
    sum[i] = partial +% carry
    carry = u64((partial < word) | (sum[i] < partial))
  }

  if carry != 0 { panic("the sum doesn't fit in its words") }
}

// The difference can't be negative.
pub inline fn subtract(edit rest: [u64], part: [u64]) {
  if subtract_wrapping(edit rest, part) { panic("the difference is negative") }
}

// Returns whether the difference is negative.
pub inline fn subtract_wrapping(edit rest: [u64], part: [u64]) -> Bool {
  require rest.size == part.size

  var borrow = u64(0)
  for i, word in part {
    before = rest[i]
    partial = before -% word
    rest[i] = partial -% borrow
    borrow = u64((before < word) | (partial < borrow))
  }

  borrow != 0
}

// This has no early exit, since a search's comparisons are too hard to predict.
pub inline fn is_less(a: [u64], b: [u64]) -> Bool {
  require a.size == b.size

  var borrow = u64(0)
  for i, word in b { borrow = u64((a[i] < word) | (a[i] -% word < borrow)) }
  borrow != 0
}

// This is `is_less` for numbers that may have many words, so it stops at the first that differs.
pub inline fn is_less_long(a: [u64], b: [u64]) -> Bool {
  require a.size == b.size

  var i = a.size
  while i > 1 and a[i - 1] == b[i - 1] { i -= 1 }
  i > 0 and a[i - 1] < b[i - 1]
}

// Copies a number into words that have room for it, and clears those that it doesn't need.
pub fn assign(edit to: [u64], from: [u64]) {
  require from.size <= to.size

  to[..from.size].copy_from(from)
  to[from.size..].fill(0)
}
