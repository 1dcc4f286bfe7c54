// The precomputed counts that arrangements are ranked by.

part proofs/counts

import ./numbering { ways }
import ./tops { Top, top_of_long }
import ./words { value }

// More would let a guide outgrow the cache. Totals over 4,096 sometimes search further instead.
const max_precision = 11

// For some number k of outcomes, this holds the number of ways in which they can have fewer than s
// shares between them, which is the binomial coefficient C(s + k - 1, k). It has that count for
// each s from 0 to one more than the largest total.
pub type Column {
  pub readonly k: Size,

  // How many counts there are, and how many words each of them takes.
  pub readonly size: Size,
  pub readonly width: Size,
  counts: List<u64>,

  // Ranks are put in octaves by their leading zeros, and then in buckets by their leading bits. For
  // each bucket, the guide has one more than the last s whose count is in an earlier one, or is 0.
  // If s can be too large for the guide, it drops some low bits of each first.
  octaves: List<Octave>,
  guide: List<Guess>,
  dropped_bits: Int where 0 <= it <= 17,

  // Whether no bits are dropped and no bucket has two counts, so that a search is one lookup and
  // one comparison.
  pub readonly is_direct: Bool,
} where every guess in guide { guess < counts.size } and octaves.size > 64
  claim @size >= 2 and are_counts(@counts, @k, @size, @width)

// In a direct column, the s that's wanted is this or the one before.
pub type Guess = u16 where it >= 1

// A rank's bucket is its leading word, shifted right, plus the base.
data Octave { base: u32, shift: u32 where it < 64 }

inline fn Octave.bucket(self, top: Top) -> u64 { (top.leading >> @shift) + u64(@base) }

fn Column.new(k: Size, size: Size, width: Size, take counts: List<u64>) -> Column {
  proved require size >= 2 and are_counts(counts, k, size, width)

  claim result.k == k and result.size == size and result.width == width

  dropped_bits = u64((size - 2) / u16.max_value()).bit_width()
  var octaves = List.filled(64 * width + 1, Octave { base: 0, shift: 0 })
  var guide: List<Guess> = [1], is_direct = k < 2 or dropped_bits == 0

  // With fewer than two outcomes, there's nothing to search for.
  var s = if k < 2 { size } else { 1 }
  for bits in 1..=64 * width {
    if s == size { break }

    zeros = 64 * width - bits
    var end = s
    while end < size and top_of_long(counts.chunk(end, width)).zeros == zeros { end += 1 }

    // The count after s is 1 + k / s times as large, which says how narrow the buckets have to be.
    needed = if end - s < 2 { 0 } else { min(u64((end - 3) / k).bit_width(), bits - 1) }
    precision = min(needed, max_precision)
    is_direct = is_direct and precision == needed

    // An octave's buckets start no earlier than its leading bit's value, so its base isn't
    // negative.
    guide.grow_to(1 << precision, guess_for(s, dropped_bits))
    first = guide.size
    leading_bits = if width == 1 { bits } else { 64 }
    octave = Octave {
      base: u32(first - (1 << precision)),
      shift: u32(leading_bits - 1 - precision),
    }

    octaves[zeros] = octave
    while s < end {
      guide.grow_to(
        Int(octave.bucket(top_of_long(counts.chunk(s, width)))) + 1,
        guess_for(s, dropped_bits),
      )
      s += 1
    }

    if s < size {
      guide.grow_to(first + (1 << precision), guess_for(s, dropped_bits))
    }
  }

  guide.shrink_to_fit()
  Column { k, size, width, counts, octaves, guide, dropped_bits, is_direct }
}

fn guess_for(s: Size, dropped_bits: Int) -> Guess { u16(((s - 1) >> dropped_bits) + 1) }

// Estimates a column's memory, given the size in bits of its last count. That's too high for all
// but tiny columns. It decides which codecs are refused, so it doesn't follow changes to the guide.
pub fn Column.bytes_needed(k: Size, largest_total: u32, bits: Size) -> i128 {
  size = Int(largest_total) + 2
  count_words = i128(size) * bits.ceil_div(64)
  guide_bytes = i128(4 * (bits + 1)) << min(u64(size / max(k, 1)).bit_width(), 10)
  record_bytes = 256
  8 * count_words + guide_bytes + record_bytes
}

// With no outcomes there's just one way, which uses no shares.
pub fn Column.for_no_outcomes(largest_total: u32) -> Column {
  claim result.k == 0 and result.size == largest_total + 2 and result.width == 1

  size = Int(largest_total) + 2
  Column.new(0, size, 1, List.filled_by(size, s => u64(s > 0)))
}

// Returns the column for one more outcome, by Pascal's rule. Its counts have to fit in the width.
pub fn Column.next(self, width: Size) -> Column {
  require width >= @width

  claim result.k == @k + 1 and result.size == @size and result.width == width

  var counts = List.filled(width, u64(0)), sum = List.filled(width, u64(0))
  var addend = List.filled(width, u64(0))
  counts.reserve_exact((@size - 1) * width)
  for s in 1..@size {
    invariant sum.size == width and addend.size == width and value(sum) == ways(@k + 1, s - 1)
    invariant are_counts(counts, @k + 1, s, width)

    words.assign(edit addend, @count(s))
    words.add(edit sum, addend)
    proof one_more_count(counts, @k + 1, s, sum)
    counts.extend(sum)
  }

  Column.new(@k + 1, @size, width, counts)
}

pub fn Column.count(self, s: Int) -> [u64] {
  require 0 <= s < @size

  claim result.size == @width and value(result) == ways(@k, s)

  proof @has_count(s)
  @counts.chunk(s, @width)
}

// Adds the count for s to a rank of the column's width.
pub inline fn Column.add_count(self, s: u32, edit rank: [u64]) {
  claim if s < @size and rank.size == @width { value(rank) == value(old rank) + ways(@k, s) }

  proof if s < @size { @has_count(s) }
  if rank.size == 1 {
    rank[0] += @counts[s]
  } else {
    words.add(edit rank, @counts.chunk(s, rank.size))
  }
}

// Finds the last s whose count is at most the rank, and subtracts that count from the rank. The
// rank has to be below the last count, and have the column's width.
pub fn Column.deduct(self, edit rank: [u64]) -> u32 {
  bucket = @bucket(top_of_long(rank), @width)
  if @is_direct {
    guess = Int(@guide[bucket])
    s = guess - Int(words.is_less_long(rank, @count(guess)))
    words.subtract(edit rank, @count(s))
    return u32(s)
  }

  var low = (Int(@guide[bucket]) - 1) << @dropped_bits, high = @size - 2
  if @guide.get(bucket + 1) is some(next) { high = min(high, Int(next) << @dropped_bits) }
  while low < high {
    middle = (low + high + 1) / 2
    if words.is_less(rank, @count(middle)) { high = middle - 1 } else { low = middle }
  }

  words.subtract(edit rank, @count(low))
  u32(low)
}

// These two are the halves of `deduct` for a direct column, whose width has to be w.
pub inline fn Column.guess<w>(self, top: Top) -> Guess { @guide[@bucket(top, w)] }

pub inline fn Column.deduct_near<w>(self, guess: Guess, edit rank: [u64; w]) -> u32 {
  if w == 1 { return u32(@deduct_word(guess, edit rank[0])) }

  s = Int(guess) - Int(words.is_less(rank, @counts.chunk(guess, w)))
  words.subtract(edit rank, @counts.chunk(s, w))
  u32(s)
}

// This is `deduct_near` for one word, written so that its lookups need no guards.
pub inline fn Column.deduct_word(self, guess: Guess, edit rank: u64) -> u64 {
  s = Int(guess) - Int(rank < @counts[guess])
  rank -= @counts[s]
  u64(s)
}

pub inline fn Column.prefetch_near<w>(self, guess: Guess) { @counts.prefetch(w * Int(guess) - 1) }

inline fn Column.bucket(self, top: Top, width: Size) -> Int {
  bucket = @octaves[..64 * width + 1][top.zeros].bucket(top)

  // This one test stands for the guards on both the conversion and the lookup.
  if bucket >= u64(@guide.size) { panic("a rank is past the last count") }
  Int(bucket)
}
