// Says where among a column's counts to look for a rank.
//
// How a guide is built isn't proved. Each is checked once, and that's proved to cover every rank.

part of counts

// More would let a guide outgrow the cache. Totals over 4,096 sometimes search further instead.
const max_precision = 11

// Ranks are put in octaves by their leading zeros, and then in buckets by their leading bits. For
// each bucket, the guess is one more than the last s whose count is in an earlier one, or is 0. If
// s can be too large for a guess, it drops some low bits of each first.
pub type Guide {
  octaves: List<Octave>,
  guesses: List<Guess>,
  dropped_bits: Int where 0 <= it <= 17,

  // Whether no bits are dropped and no bucket has two counts, so that a search is one lookup and
  // one comparison.
  pub readonly is_direct: Bool,
} where octaves.size > 64

// In a direct column, the s that's wanted is this or the one before.
pub type Guess = u16 where it >= 1

// A rank's bucket is its leading word, shifted right, plus the base.
data Octave { base: u32, shift: u32 where it < 64 }

const bytes_in_a_guess = 2
const bytes_in_an_octave = 8

inline fn Octave.bucket(self, top: Top) -> u64 { (top.leading >> @shift) + u64(@base) }

fn Guide.new(k: Size, size: Size, width: Size, counts: [u64]) -> Guide {
  dropped_bits = u64((size - 2) / u16.max_value()).bit_width()
  var octaves = List.filled(64 * width + 1, Octave { base: 0, shift: 0 })
  var guesses: List<Guess> = [1], is_direct = k < 2 or dropped_bits == 0

  // With fewer than two outcomes, there's nothing to search for.
  var s = if k < 2 { size } else { 1 }
  for bits in 1..=64 * width {
    if s == size { break }

    zeros = 64 * width - bits
    var end = s
    while end < size and top_of_long(counts.chunk(end, width)).zeros == zeros { end += 1 }

    // The count after s is 1 + k / s times as large, which says how narrow the buckets have to be.
    needed = if end - s < 2 { 0 } else { min(u64((end - 3) / k).bit_width(), bits - 1) }
    precision = min(needed, max_precision)
    is_direct = is_direct and precision == needed

    // An octave's buckets start no earlier than its leading bit's value, so its base isn't
    // negative.
    guesses.grow_to(1 << precision, guess_for(s, dropped_bits))
    first = guesses.size
    leading_bits = if width == 1 { bits } else { 64 }
    octave = Octave {
      base: u32(first - (1 << precision)),
      shift: u32(leading_bits - 1 - precision),
    }

    octaves[zeros] = octave
    while s < end {
      guesses.grow_to(
        Int(octave.bucket(top_of_long(counts.chunk(s, width)))) + 1,
        guess_for(s, dropped_bits),
      )
      s += 1
    }

    if s < size {
      guesses.grow_to(first + (1 << precision), guess_for(s, dropped_bits))
    }
  }

  guesses.shrink_to_fit()
  Guide { octaves, guesses, dropped_bits, is_direct }
}

// The most memory that a guide's lists take, given the size in bits of the last count.
fn Guide.bytes_needed(k: Size, size: Size, bits: Size) -> Int {
  octaves = 64 * bits.ceil_div(64) + 1

  // Each of those bits has an octave of up to 2^precision guesses, and padding can take as many as
  // one more. Below `max_precision`, this allows a bit more precision than `Guide.new` can need.
  precision = min(u64(size / max(k, 1)).bit_width() + 1, max_precision)
  guesses = (bits + 1) << precision
  list_bytes(bytes_in_an_octave, octaves) + list_bytes(bytes_in_a_guess, guesses)
}

fn guess_for(s: Size, dropped_bits: Int) -> Guess { u16(((s - 1) >> dropped_bits) + 1) }

inline fn Guide.bucket(self, top: Top, width: Size) -> Int {
  bucket = @octaves[..64 * width + 1][top.zeros].bucket(top)

  // This one test stands for the guards on both the conversion and the lookup.
  if bucket >= u64(@guesses.size) { panic("a rank is past the last count") }
  Int(bucket)
}

// The first and last s that a search of a bucket has to consider, among `size` counts.
inline fn Guide.range(self, bucket: Size, size: Size) -> (Int, Int) {
  require bucket < @guesses.size

  guess = Int(@guesses[bucket])
  if @is_direct { return (guess - 1, guess) }

  low = (guess - 1) << @dropped_bits
  next = @guesses.get(bucket + 1) else return (low, size - 2)
  (low, min(size - 2, Int(next) << @dropped_bits))
}

// A larger rank never has an earlier bucket, so it's enough to look at the counts' own buckets.
fn Guide.check(self, k: Size, size: Size, width: Size, counts: [u64]) -> Bool {
  proved require size >= 2 and are_counts(counts, k, size, width)

  claim if result { @is_right(k, size, width) }

  var buckets = List.filled(size, 0)
  for s, edit bucket in buckets { bucket = @bucket(top_of_long(counts.chunk(s, width)), width) }

  last = top_of_long(counts.chunk(size - 1, width))
  if not (@are_octaves_in_order(last.zeros, width) and @are_ranges_wide_enough(buckets)) {
    return false
  }

  proof @checked_is_right(k, width, counts, buckets, last)
  true
}

fn Guide.are_octaves_in_order(self, fewest_zeros: Size, width: Size) -> Bool {
  claim if result { @has_ordered_octaves(fewest_zeros, width) }

  @octaves.size > 64 * width
    and every zeros in fewest_zeros..64 * width { @follows_next_octave(zeros, width) }
}

inline fn Guide.follows_next_octave(self, zeros: Size, width: Size) -> Bool {
  claim if result {
    @last_bucket(zeros + 1, width) <= @first_bucket(zeros, width)
  }

  first = Top { zeros, leading: tops.least_leading(zeros, width) }
  before = Top { zeros: zeros + 1, leading: tops.most_leading(zeros + 1, width) }
  @octaves[zeros + 1].bucket(before) <= @octaves[zeros].bucket(first)
}

fn Guide.are_ranges_wide_enough(self, buckets: [Int]) -> Bool {
  claim if result {
    every bucket in 0..@guesses.size { @is_wide_enough(bucket, buckets) }
  }

  every bucket in 0..@guesses.size { @is_wide_enough(bucket, buckets) }
}

// Whether a bucket's range starts at a count of an earlier bucket, and ends just before a later
// one's.
inline fn Guide.is_wide_enough(self, bucket: Size, buckets: [Int]) -> Bool {
  require bucket < @guesses.size

  claim never panics

  (low, high) = @range(bucket, buckets.size)
  0 <= low <= high < buckets.size
    and (low == 0 or buckets[low] < bucket)
    and (high >= buckets.size - 2 or bucket < buckets[high + 1])
}
