// The precomputed counts that arrangements are ranked by.

import ./words

// More would let a guide outgrow the cache. Totals over about 2,000 sometimes search further
// instead.
const max_precision = 10

type Precision = Int where 0 <= it <= max_precision

// For some number k of outcomes, this holds the number of ways in which they can have fewer than s
// shares between them, which is the binomial coefficient C(s + k - 1, k). It has that count for
// each s from 0 to one more than the largest total.
pub type Column {
  k: Size,

  // How many counts there are, and how many words each of them takes.
  size: Size,
  pub readonly width: Size,
  counts: List<u64>,

  // Ranks are put in buckets by their size and leading bits, and the guide has the last s whose
  // count is in an earlier bucket. The buckets are narrow enough that each has one count at most,
  // unless max_precision prevents it. So a search is one lookup and one step.
  guide: List<u32>,
  precision: Precision,
}

fn Column.new(k: Size, width: Size, take counts: List<u64>) -> Column {
  size = counts.size / width
  precision = precision_for(k, size)
  var guide = List<u32>()
  guide.reserve_exact(bucket(counts.chunk(size - 1, width), precision) + 1)
  for s in 1..size {
    guide.grow_to(bucket(counts.chunk(s, width), precision) + 1, u32(s - 1))
  }

  Column { k, size, width, counts, guide, precision }
}

// Returns an upper bound, given the size in bits of the column's last count.
pub fn Column.bytes_needed(k: Size, largest_total: u32, bits: Size) -> i128 {
  size = Int(largest_total) + 2
  count_words = i128(size) * bits.ceil_div(64)
  buckets = i128(bits + 1) << precision_for(k, size)
  record_bytes = 256
  8 * count_words + 4 * buckets + record_bytes
}

// Each count is more than 1 + k / size times the one before it.
fn precision_for(k: Size, size: Size) -> Precision {
  min(u64(size / max(k, 1)).bit_width(), max_precision)
}

// With no outcomes there's just one way, which uses no shares.
pub fn Column.for_no_outcomes(largest_total: u32) -> Column {
  size = Int(largest_total) + 2
  Column.new(0, 1, List.filled_by(size, s => u64(s > 0)))
}

// Returns the column for one more outcome, by Pascal's rule. Its counts have to fit in the width.
pub fn Column.next(self, width: Size) -> Column {
  var counts = List.filled(width, u64(0)), sum = List.filled(width, u64(0))
  var addend = List.filled(width, u64(0))
  counts.reserve_exact((@size - 1) * width)
  for s in 1..@size {
    words.assign(edit addend, @count(s))
    words.add(edit sum, addend)
    counts.extend(sum)
  }

  Column.new(@k + 1, width, counts)
}

pub fn Column.count(self, s: Int) -> [u64] { @counts[s * @width..(s + 1) * @width] }

// Finds the last s whose count is at most the rank, and subtracts that count from the rank. The
// rank has to be below the last count. If its size is a constant where this is called, the loops
// over its words are unrolled.
pub inline fn Column.deduct(self, edit rank: [u64]) -> u32 {
  require rank.size == @width

  width = rank.size
  var s = Int(@guide[bucket(rank, @precision)])
  s += Int(not words.is_less(rank, @counts.chunk(s + 1, width)))
  if not words.is_less(rank, @counts.chunk(s + 1, width)) { s = @search(rank, s) }
  words.subtract(edit rank, @counts.chunk(s, width))
  u32(s)
}

// Finds the last s whose count is at most the rank, given an earlier one.
fn Column.search(self, rank: [u64], from: Int) -> u32 {
  var low = from, high = @size - 1
  while low < high {
    middle = (low + high + 1) / 2
    if words.is_less(rank, @count(middle)) { high = middle - 1 } else { low = middle }
  }

  u32(low)
}

// A bucket is like a float's bits: an exponent, and then the `precision` bits that follow the
// leading one. So a larger number is never in an earlier bucket.
inline fn bucket(number: [u64], precision: Precision) -> Int {
  var leading = number[0], bits_below = 0
  for i in reverse 1..number.size {
    if number[i] != 0 {
      spare = number[i].leading_zeros()
      leading = (number[i] <<% spare) | ((number[i - 1] >> 1) >> (63 - spare))
      bits_below = 64 * i - spare
      break
    }
  }

  shift = (leading >> (precision + 1)).bit_width()
  ((bits_below + shift) << precision) + Int(leading >> shift)
}
