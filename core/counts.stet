// The precomputed counts that arrangements are ranked by.

part guide, proofs/counts

import ./memory { list_bytes }
import ./numbering { ways }
import ./tops { Top, is_top, top_of_long }
import ./words { number_in, value }

// For some number k of outcomes, this holds the number of ways in which they can have fewer than s
// shares between them, which is the binomial coefficient C(s + k - 1, k). It has that count for
// each s from 0 to one more than the largest total.
pub type Column {
  pub readonly k: Size,

  // How many counts there are, and how many words each of them takes.
  pub readonly size: Size,
  pub readonly width: Size,
  counts: List<u64>,
  pub readonly guide: Guide,
} where every guess in guide.guesses { guess < counts.size }
  claim 2 <= @size <= u32.max_value() + 2 and are_counts(@counts, @k, @size, @width)
  claim if @k >= 2 { @guide.is_right(@k, @size, @width) }

fn Column.new(k: Size, size: Size, width: Size, take counts: List<u64>) -> Column {
  proved require 2 <= size <= u32.max_value() + 2 and are_counts(counts, k, size, width)

  claim result.k == k and result.size == size and result.width == width

  guide = Guide.new(k, size, width, counts)
  if k >= 2 and not guide.check(k, size, width, counts) { panic("a guide doesn't fit its counts") }
  Column { k, size, width, counts, guide }
}

// The most memory that a column takes, given the size in bits of its last count.
pub fn Column.bytes_needed(k: Size, largest_total: u32, bits: Size) -> Int {
  size = Int(largest_total) + 2
  width = bits.ceil_div(64)
  record_bytes = 256
  list_bytes(8 * width, size) + Guide.bytes_needed(k, size, bits) + record_bytes
}

// With no outcomes there's just one way, which uses no shares.
pub fn Column.for_no_outcomes(largest_total: u32) -> Column {
  claim result.k == 0 and result.size == largest_total + 2 and result.width == 1

  size = Int(largest_total) + 2
  Column.new(0, size, 1, List.filled_by(size, s => u64(s > 0)))
}

// Returns the column for one more outcome, by Pascal's rule. Its counts have to fit in the width.
pub fn Column.next(self, width: Size) -> Column {
  require width >= @width

  claim result.k == @k + 1 and result.size == @size and result.width == width

  var counts = List.filled(width, u64(0)), sum = List.filled(width, u64(0))
  var addend = List.filled(width, u64(0))
  counts.reserve_exact((@size - 1) * width)
  for s in 1..@size {
    invariant sum.size == width and addend.size == width and value(sum) == ways(@k + 1, s - 1)
    invariant are_counts(counts, @k + 1, s, width)

    words.assign(edit addend, @count(s))
    words.add(edit sum, addend)
    counts.extend(sum)
  }

  Column.new(@k + 1, @size, width, counts)
}

pub fn Column.count(self, s: Int) -> [u64] {
  require 0 <= s < @size

  claim result.size == @width and value(result) == ways(@k, s)

  @counts.chunk(s, @width)
}

// Adds the count for s to a rank of the column's width.
pub inline fn Column.add_count(self, s: u32, edit rank: [u64]) {
  proved require s < @size and rank.size == @width
  proved require value(rank) + ways(@k, s) < words.capacity(@width)

  claim value(rank) == value(old rank) + ways(@k, s)
  claim never panics

  if rank.size == 1 {
    rank[0] += @counts[s]
  } else {
    words.add(edit rank, @counts.chunk(s, rank.size))
  }
}

pub spec fn Column.can_deduct(self, rank: [u64]) -> Bool {
  @k >= 2 and rank.size == @width and value(rank) < ways(@k, @size - 1)
}

pub spec fn Column.has_room_for(self, rank: Int) -> Bool {
  rank < ways(@k, @size - 1) and rank < words.capacity(@width)
}

pub spec fn is_deducted(k: Int, rank: Int, s: Int, rest: Int) -> Bool {
  ways(k, s) <= rank < ways(k, s + 1) and rest == rank - ways(k, s)
}

pub spec fn Column.is_near(self, guess: Int, rank: Int) -> Bool {
  1 <= guess < @size and ways(@k, guess - 1) <= rank < ways(@k, guess + 1)
}

// Finds the last s whose count is at most the rank, and subtracts that count from the rank. The
// rank has to be below the last count, and have the column's width.
pub fn Column.deduct(self, edit rank: [u64]) -> u32 {
  proved require @can_deduct(rank)

  claim is_deducted(@k, value(old rank), result, value(rank))
  claim never panics

  top = top_of_long(rank)
  proof @finds(top, rank)
  var (low, high) = @guide.range(@guide.bucket(top, @width), @size)
  if @guide.is_direct {
    s = high - Int(words.is_less_long(rank, @count(high)))
    words.subtract(edit rank, @count(s))
    return u32(s)
  }

  while low < high {
    invariant 0 <= low <= high <= @size - 2 and ways(@k, low) <= value(rank) < ways(@k, high + 1)

    middle = (low + high + 1) / 2
    if words.is_less(rank, @count(middle)) { high = middle - 1 } else { low = middle }
  }

  words.subtract(edit rank, @count(low))
  u32(low)
}

// These two are the halves of `deduct` for a direct column, whose width has to be w.
pub inline fn Column.guess<w>(self, top: Top, rank: ProofOnly<List<u64>>) -> Guess {
  proved require @guide.is_direct and @width == w and @can_deduct(rank) and is_top(top, rank)

  claim @is_near(result, value(rank))
  claim never panics

  proof @finds(top, rank)
  @guide.guesses[@guide.bucket(top, w)]
}

pub inline fn Column.deduct_near<w>(self, guess: Guess, edit rank: [u64; w]) -> u32 {
  proved require @width == w and @is_near(guess, value(rank))

  claim is_deducted(@k, value(old rank), result, value(rank))
  claim never panics

  proof {
    @has_count(guess - 1)
    @has_count(guess)
  }

  if w == 1 { return u32(@deduct_word(guess, edit rank[0])) }

  s = Int(guess) - Int(words.is_less(rank, @counts.chunk(guess, w)))
  words.subtract(edit rank, @counts.chunk(s, w))
  u32(s)
}

// This is `deduct_near` for one word, written so that its lookups need no guards.
pub inline fn Column.deduct_word(self, guess: Guess, edit rank: u64) -> u64 {
  proved require @width == 1 and @is_near(guess, rank)

  claim is_deducted(@k, old rank, result, rank)
  claim never panics

  proof { @has_count(guess - 1) }

  s = Int(guess) - Int(rank < @counts[guess])
  rank -= @counts[s]
  u64(s)
}

pub inline fn Column.prefetch_near<w>(self, guess: Guess) { @counts.prefetch(w * Int(guess) - 1) }
