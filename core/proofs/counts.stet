// What a column's counts are, and why a guide that passes its check finds every rank.

part of counts

spec fn are_counts(counts: [u64], k: Int, size: Int, width: Int) -> Bool {
  width >= 1
    and counts.size == size * width
    and every s in 0..size { value(number_in(counts, s, width)) == ways(k, s) }
}

pub proof fn Column.has_count(self, s: Int) {
  require 0 <= s < @size

  spec count = number_in(@counts, s, @width)

  claim 0 <= s * @width and s * @width + @width <= @counts.size
  claim count == @counts[s * @width..s * @width + @width] and count.size == @width
  claim value(count) == ways(@k, s) and ways(@k, s) < words.capacity(@width)
  claim if @width == 1 { @counts[s] == ways(@k, s) }
}

spec fn Guide.bucket_at(self, zeros: Int, leading: u64) -> Int {
  octave = @octaves.get(zeros) else return 0
  (leading >> octave.shift) + octave.base
}

spec fn Guide.first_bucket(self, zeros: Size, width: Size) -> Int {
  @bucket_at(zeros, tops.least_leading(zeros, width))
}

spec fn Guide.last_bucket(self, zeros: Size, width: Size) -> Int {
  @bucket_at(zeros, tops.most_leading(zeros, width))
}

spec fn Guide.has_ordered_octaves(self, fewest_zeros: Size, width: Size) -> Bool {
  @octaves.size > 64 * width and every zeros in fewest_zeros..64 * width {
    @last_bucket(zeros + 1, width) <= @first_bucket(zeros, width)
  }
}

spec fn Guide.is_bucket_of_count(self, bucket: Int, counts: [u64], s: Int, width: Size) -> Bool {
  count = number_in(counts, s, width)
  count.size == width
    and bucket < @guesses.size
    and bucket == @bucket_at(tops.zeros_of(count), tops.leading_of(count))
}

// The rank has a bucket, whose range has the s that's wanted.
spec fn Guide.leads_to(self, k: Int, size: Size, rank: [u64]) -> Bool {
  bucket = @bucket_at(tops.zeros_of(rank), tops.leading_of(rank))
  if not (0 <= bucket < @guesses.size) { return false }

  (low, high) = @range(bucket, size)
  0 <= low <= high < size and ways(k, low) <= value(rank) < ways(k, high + 1)
}

spec fn Guide.is_right(self, k: Int, size: Size, width: Size) -> Bool {
  opaque

  @octaves.size > 64 * width and every rank: List<u64> {
    if rank.size == width and value(rank) < ways(k, size - 1) { @leads_to(k, size, rank) }
  }
}

proof fn Column.finds(self, top: Top, rank: [u64]) {
  require @can_deduct(rank), is_top(top, rank)

  claim top.zeros <= 64 * @width < @guide.octaves.size and @guide.leads_to(@k, @size, rank)
}

proof fn Guide.checked_is_right(
  self,
  k: Int,
  width: Size,
  counts: [u64],
  buckets: [Int],
  last: Top,
) {
  spec size = buckets.size

  require 2 <= size <= Size.max_items(), are_counts(counts, k, size, width)
  require is_top(last, number_in(counts, size - 1, width)), @has_ordered_octaves(last.zeros, width)
  require every s in 0..size { @is_bucket_of_count(buckets[s], counts, s, width) }
  require every bucket in 0..@guesses.size { @is_wide_enough(bucket, buckets) }

  claim @is_right(k, size, width)

  largest = number_in(counts, size - 1, width)
  prove @is_bucket_of_count(buckets[size - 1], counts, size - 1, width)
  prove every rank: List<u64> {
    if rank.size == width and value(rank) < ways(k, size - 1) { @leads_to(k, size, rank) }
  } by {
    @buckets_keep_order(rank, largest, largest, width)
    bucket = @bucket_at(tops.zeros_of(rank), tops.leading_of(rank))
    (low, high) = @range(bucket, size)
    prove ways(k, low) <= value(rank) by {
      numbering.ways_grow(k, low, size - 1)
      @buckets_keep_order(rank, number_in(counts, low, width), largest, width)
    }

    if high >= size - 2 {} else {
      @buckets_keep_order(number_in(counts, high + 1, width), rank, largest, width)
    }
  }
}

proof fn Guide.buckets_keep_order(self, a: [u64], b: [u64], largest: [u64], width: Size) {
  require width >= 1,
    a.size == width,
    b.size == width,
    largest.size == width,
    @octaves.size > 64 * width
  require @has_ordered_octaves(tops.zeros_of(largest), width)

  claim if value(a) <= value(b) <= value(largest) {
    @bucket_at(tops.zeros_of(a), tops.leading_of(a))
      <= @bucket_at(tops.zeros_of(b), tops.leading_of(b))
  }

  if value(a) <= value(b) <= value(largest) {
    tops.tops_keep_order(a, b)
    tops.tops_keep_order(b, largest)
    tops.top_is_in_range(a, width)
    tops.top_is_in_range(b, width)
    (many, few) = (tops.zeros_of(a), tops.zeros_of(b))
    if many == few {
      @octave_keeps_order(few, tops.leading_of(a), tops.leading_of(b))
    } else {
      @octaves_keep_order(many, few, width)
    }
  }
}

proof fn Guide.octave_keeps_order(self, zeros: Int, low: u64, high: u64) {
  require low <= high

  claim @bucket_at(zeros, low) <= @bucket_at(zeros, high)
}

proof fn Guide.octaves_keep_order(self, many: Size, few: Size, width: Size) {
  require few < many <= 64 * width, @has_ordered_octaves(few, width)
  decreases many - few

  claim @last_bucket(many, width) <= @first_bucket(few, width)

  if few + 1 < many {
    @octaves_keep_order(many, few + 1, width)
    @octave_keeps_order(
      few + 1,
      tops.least_leading(few + 1, width),
      tops.most_leading(few + 1, width),
    )
  }
}
