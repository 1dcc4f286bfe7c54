// Ranks the ways to divide a total among some outcomes, from 0 up, with no gaps.
//
// This is the combinatorial number system. If the first k outcomes have s shares between them, they
// add C(s + k - 1, k) to the rank, for each k that's less than the number of outcomes. Those counts
// don't depend on the total, so one set of them serves every total up to the largest.

import big { Nat }
import ./counts { Column }
import ./words

// There's a column for each k from 0, and so one for each outcome.
pub type Ranker { columns: List<Column> } where columns.size >= 1

// Returns none if the counts would take more than max_bytes.
pub fn Ranker.new(outcomes: Size, largest_total: u32, max_bytes: Int) -> Ranker? {
  require outcomes >= 1

  widths = try column_widths(outcomes, largest_total, max_bytes)
  var columns: List<Column> = [Column.for_no_outcomes(largest_total)]
  for k in 1..outcomes { columns.push(columns[k - 1].next(widths[k])) }
  Ranker { columns }
}

// Measures each column by its last count, so that ones that are too large are never built.
fn column_widths(outcomes: Size, largest_total: u32, max_bytes: Int) -> List<Size>? {
  var widths = List<Size>(), last_count = Nat.from_u64(1), bytes = i128(0)
  for k in 1..=outcomes {
    width = last_count.limbs.size
    bytes += i128(width) * 8 * (Int(largest_total) + 2)
    if bytes > max_bytes { return none }
    widths.push(width)

    product = last_count.mul(Nat.from_u64(u64(largest_total + k)))
    last_count = (product.div_rem(Nat.from_u64(u64(k))) else panic("k isn't 0")).quotient
  }

  widths
}

pub fn Ranker.outcomes(self) -> Size { @columns.size }

// The number of words that a rank is passed in.
pub fn Ranker.width(self) -> Size { @columns[@columns.size - 1].width }

pub fn Ranker.arrangements(self, total: u32) -> Nat {
  Nat.from_limbs(@columns[@columns.size - 1].count(Int(total) + 1))
}

// Writes the rank of the shares among the arrangements of their sum.
pub fn Ranker.rank(self, shares: [u32], edit rank: [u64]) {
  require shares.size == @outcomes(), rank.size == @width()

  rank.fill(0)
  var held = 0
  for k in 1..shares.size {
    column = @columns[k]
    held += shares[k - 1]

    // The sum so far is a rank of k + 1 outcomes, so it fits in this column's width.
    words.add(edit rank[..column.width], column.count(held))
  }
}

// Writes the shares that have a rank, which has to be less than the total's arrangements. The
// rank's words are used as scratch space.
pub fn Ranker.unrank(self, total: u32, edit rank: [u64], edit shares: [u32]) {
  require shares.size == @outcomes(), rank.size == @width()

  var left = total
  for k in reverse 1..shares.size {
    column = @columns[k]
    held = u32(column.find(rank[..column.width]))
    words.subtract(edit rank[..column.width], column.count(held))
    shares[k] = left - held
    left = held
  }

  shares[0] = left
}
