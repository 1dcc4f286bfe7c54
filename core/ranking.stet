// Ranks the ways to divide a total among some outcomes, from 0 up, with no gaps.
//
// This is the combinatorial number system. If the first k outcomes have s shares between them, they
// add C(s + k - 1, k) to the rank, for each k that's less than the number of outcomes. Those counts
// don't depend on the total, so one set of them serves every total up to the largest.

import big { Nat }
import ./counts { Column }
import ./words

// A table as it's unpacked. Its shares add up to its total.
pub data Table { total: u32, shares: List<u32> }

pub fn Table.chances(self) -> List<F64> { @shares.map(share => F64(share) / F64(@total)) }

// There's a column for each k from 0, and so one for each outcome.
pub type Ranker { columns: List<Column> } where columns.size >= 1

// Returns none if the counts would take more than max_bytes.
pub fn Ranker.new(outcomes: Size, largest_total: u32, max_bytes: Int) -> Ranker? {
  require outcomes >= 1

  widths = try column_widths(outcomes, largest_total, max_bytes)
  var columns: List<Column> = [Column.for_no_outcomes(largest_total)]
  for k in 1..outcomes { columns.push(columns[k - 1].next(widths[k])) }
  Ranker { columns }
}

// Measures each column by its last count, so that ones that are too large are never built.
fn column_widths(outcomes: Size, largest_total: u32, max_bytes: Int) -> List<Size>? {
  var widths = List<Size>(), last_count = Nat.from_u64(1), bytes = i128(0)
  for k in 1..=outcomes {
    bytes += Column.bytes_needed(k - 1, largest_total, last_count.bit_length())
    if bytes > max_bytes { return none }
    widths.push(last_count.limbs.size)

    product = last_count.mul(Nat.from_u64(u64(largest_total + k)))
    last_count = (product.div_rem(Nat.from_u64(u64(k))) else panic("k isn't 0")).quotient
  }

  widths
}

pub fn Ranker.outcomes(self) -> Size { @columns.size }

// The number of words that a rank is passed in.
pub fn Ranker.width(self) -> Size { @columns[@columns.size - 1].width }

pub fn Ranker.arrangements(self, total: u32) -> Nat {
  Nat.from_limbs(@columns[@columns.size - 1].count(Int(total) + 1))
}

// Writes the rank of the shares among the arrangements of their sum.
pub fn Ranker.rank(self, shares: [u32], edit rank: [u64]) {
  require shares.size == @outcomes(), rank.size == @width()

  rank.fill(0)
  var held = 0
  for k in 1..shares.size {
    column = @columns[k]
    held += shares[k - 1]

    // The sum so far is a rank of k + 1 outcomes, so it fits in this column's width.
    words.add(edit rank[..column.width], column.count(held))
  }
}

// Gives each table the shares of its total that have its rank, which has to be less than that
// total's arrangements. The ranks are laid end to end, and are used up.
//
// Each step for a table has to wait for the one before. So the tables take each step together,
// which lets the processor overlap them, and keeps one column in the cache.
pub simd fn Ranker.unrank(self, edit ranks: [u64], edit tables: [Table]) {
  require ranks.size == tables.size * @width()
  proved require every each in tables { each.shares.size == @outcomes() }

  claim every i, each in tables {
    has_same_shape(each, (old tables)[i]) and each.shares.sum() == each.total
  }

  stride = @width()
  for edit each in tables { each.shares[0] = each.total }
  for k in reverse 1..@outcomes() {
    invariant every i, each in tables {
      has_same_shape(each, (old tables)[i]) and is_given_out_from(k, each)
    }

    // Each common width gets its own unrolled copy of the loop.
    column = @columns[k]
    match column.width {
      1 => split_off(k, column, 1, stride, edit ranks, edit tables)
      2 => split_off(k, column, 2, stride, edit ranks, edit tables)
      3 => split_off(k, column, 3, stride, edit ranks, edit tables)
      4 => split_off(k, column, 4, stride, edit ranks, edit tables)
      else => split_off(k, column, column.width, stride, edit ranks, edit tables)
    }
  }
}

// A table's first outcome holds the shares that haven't been given out. This gives outcome k its
// own.
inline fn split_off(
  k: Size,
  column: Column,
  width: Size,
  stride: Size,
  edit ranks: [u64],
  edit tables: [Table],
) {
  proved require every each in tables { 1 <= k and is_given_out_from(k + 1, each) }

  claim every i, each in tables {
    has_same_shape(each, (old tables)[i]) and is_given_out_from(k, each)
  }

  var start = 0
  for edit each in tables {
    held = column.deduct(edit ranks[start..start + width])
    give_out(k, held, edit each.shares)
    start += stride
  }
}

inline fn give_out(k: Size, held: u32, edit shares: [u32]) {
  proved require 1 <= k < shares.size

  claim shares[0] + shares[k..].sum() == (old shares)[0] + (old shares)[k + 1..].sum()

  shares[k] = shares[0] - held
  shares[0] = held
}

spec fn has_same_shape(a: Table, b: Table) -> Bool {
  a.total == b.total and a.shares.size == b.shares.size
}

// The outcomes from k on have their shares, and the first holds all the rest.
spec fn is_given_out_from(k: Int, partial: Table) -> Bool {
  1 <= k <= partial.shares.size and partial.shares[0] + partial.shares[k..].sum() == partial.total
}
