// What a column's counts are.

part of counts

// The words of the count for s.
spec fn count_in(counts: [u64], s: Int, width: Int) -> [u64] {
  start = s * width
  if 0 <= start <= start + width <= counts.size { counts[start..start + width] } else { [] }
}

spec fn are_counts(counts: [u64], k: Int, size: Int, width: Int) -> Bool {
  width >= 1
    and counts.size == size * width
    and every s in 0..size { value(count_in(counts, s, width)) == ways(k, s) }
}

proof fn one_more_count(counts: [u64], k: Int, size: Int, next: [u64]) {
  require size >= 0, are_counts(counts, k, size, next.size), value(next) == ways(k, size)

  claim are_counts(counts + next, k, size + 1, next.size)

  width = next.size
  prove count_in(counts + next, size, width) == next
  prove every s in 0..size {
    count_in(counts + next, s, width) == count_in(counts, s, width)
  } by {
    mul_monotonic(s + 1, size, width)
  }
}

pub proof fn Column.has_count(self, s: Int) {
  require 0 <= s < @size

  spec count = count_in(@counts, s, @width)

  claim 0 <= s * @width and s * @width + @width <= @counts.size
  claim count == @counts[s * @width..s * @width + @width] and count.size == @width
  claim value(count) == ways(@k, s) and ways(@k, s) < words.capacity(@width)
  claim if @width == 1 { @counts[s] == ways(@k, s) }

  mul_monotonic(s + 1, @size, @width)
}
