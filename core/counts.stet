// The precomputed counts that arrangements are ranked by.

import ./words

// For some number k of outcomes, this holds the number of ways in which they can have fewer than s
// shares between them, which is the binomial coefficient C(s + k - 1, k). It has that count for
// each s from 0 to one more than the largest total.
pub type Column {
  // How many counts there are, and how many words each of them takes.
  pub readonly size: Size,
  pub readonly width: Size,
  counts: List<u64>,
}

// With no outcomes there's just one way, which uses no shares.
pub fn Column.for_no_outcomes(largest_total: u32) -> Column {
  size = Int(largest_total) + 2
  Column { size, width: 1, counts: List.filled_by(size, s => u64(s > 0)) }
}

// Returns the column for one more outcome, by Pascal's rule. Its counts have to fit in the width.
pub fn Column.next(self, width: Size) -> Column {
  var counts = List.filled(width, u64(0)), sum = List.filled(width, u64(0))
  var addend = List.filled(width, u64(0))
  counts.reserve_exact((@size - 1) * width)
  for s in 1..@size {
    words.assign(edit addend, @count(s))
    words.add(edit sum, addend)
    counts.extend(sum)
  }

  Column { size: @size, width, counts }
}

pub fn Column.count(self, s: Int) -> [u64] { @counts[s * @width..(s + 1) * @width] }

// Finds the last s whose count is at most the rank.
pub fn Column.find(self, rank: [u64]) -> Int {
  var low = 0, high = @size - 1
  while low < high {
    middle = (low + high + 1) / 2
    if words.is_less(rank, @count(middle)) { high = middle - 1 } else { low = middle }
  }

  low
}
