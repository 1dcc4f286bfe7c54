// Ranks the ways to divide a total among some outcomes, from 0 up, with no gaps.
//
// This is the combinatorial number system. If the first k outcomes have s shares between them, they
// add C(s + k - 1, k) to the rank, for each k that's less than the number of outcomes. Those counts
// don't depend on the total, so one set of them serves every total up to the largest.

import big { Nat }
import ./counts { Column }
import ./tops { top_of }

// A table as it's unpacked. Its shares add up to its total.
pub data Table { total: u32, shares: List<u32> }

pub fn Table.chances(self) -> List<F64> { @shares.map(share => F64(share) / F64(@total)) }

// Ranks of up to this many words stay in registers, and each width has its own copy of a loop.
const unrolled_width = 4

// There's a column for each k from 0, and so one for each outcome.
pub type Ranker {
  columns: List<Column>,

  // Columns get wider with k. For each width that's unrolled, this counts those that are no wider.
  ends: [Size; unrolled_width + 1],

  // Whether every column is direct, and has one of those widths.
  is_unrolled: Bool,
} where columns.size >= 1
  claim if @is_unrolled { @ends[unrolled_width] == @columns.size }
  claim every width in 1..=unrolled_width { @ends[width - 1] <= @ends[width] }

// Returns none if the counts would take more than max_bytes.
pub fn Ranker.new(outcomes: Size, largest_total: u32, max_bytes: Int) -> Ranker? {
  require outcomes >= 1

  widths = try column_widths(outcomes, largest_total, max_bytes)
  var columns: List<Column> = [Column.for_no_outcomes(largest_total)]
  for k in 1..outcomes { columns.push(columns[k - 1].next(widths[k])) }
  var ends = [Size(0); unrolled_width + 1]
  for most, edit end in ends { end = widths.count(width => width <= most) }
  is_unrolled =
    ends[unrolled_width] == columns.size and columns.all(column => column.guide.is_direct)
  Ranker { columns, ends, is_unrolled }
}

// Measures each column by its last count, so that ones that are too large are never built.
fn column_widths(outcomes: Size, largest_total: u32, max_bytes: Int) -> List<Size>? {
  var widths = List<Size>(), last_count = Nat.from_u64(1), bytes = i128(0)
  for k in 1..=outcomes {
    bytes += Column.bytes_needed(k - 1, largest_total, last_count.bit_length())
    if bytes > max_bytes { return none }
    widths.push(last_count.limbs.size)

    product = last_count.mul(Nat.from_u64(u64(largest_total + k)))
    last_count = (product.div_rem(Nat.from_u64(u64(k))) else panic("k isn't 0")).quotient
  }

  widths
}

pub fn Ranker.outcomes(self) -> Size { @columns.size }

// The number of words that a rank is passed in.
pub fn Ranker.width(self) -> Size { @columns[@columns.size - 1].width }

pub fn Ranker.arrangements(self, total: u32) -> Nat {
  Nat.from_limbs(@columns[@columns.size - 1].count(Int(total) + 1))
}

// Writes the rank of the shares among the arrangements of their sum.
pub inline fn Ranker.rank(self, shares: [u32], edit rank: [u64]) {
  require shares.size == @outcomes(), rank.size == @width()

  // The sum up to a column is a rank of k + 1 outcomes, so it fits in that column's width.
  var held = u32(0), one = [u64(0)]
  @add_counts(1, @ends[1], shares, edit held, edit one)
  if rank.size == 1 {
    rank[0] = one[0]
    return
  }

  var two = [one[0], 0]
  @add_counts(@ends[1], @ends[2], shares, edit held, edit two)
  var three = [two[0], two[1], 0]
  @add_counts(@ends[2], @ends[3], shares, edit held, edit three)
  var four = [three[0], three[1], three[2], 0]
  @add_counts(@ends[3], @ends[4], shares, edit held, edit four)
  for i, edit word in rank { word = four.get(i) else 0 }
  for k in @ends[4]..@outcomes() {
    @add_counts(k, k + 1, shares, edit held, edit rank[..@columns[k].width])
  }
}

// Adds the counts of some columns that have the rank's width. `held` follows how many shares the
// outcomes before each of those have.
inline fn Ranker.add_counts(
  self,
  from: Size,
  to: Size,
  shares: [u32],
  edit held: u32,
  edit rank: [u64],
) {
  for k in from..to {
    held += shares[k - 1]
    @columns[k].add_count(held, edit rank)
  }
}

// Writes the shares of the total that have a rank, which has to be less than that total's
// arrangements. `word_at` gives each of the rank's words, and zeros past those.
pub inline fn Ranker.unrank(self, total: u32, edit shares: [u32], word_at: fn(Size) -> u64) {
  require shares.size == @outcomes()

  claim shares.sum() == total

  if not @is_unrolled {
    var rank = List.filled_by(@width(), i => word_at(i))
    @unrank_by_search(total, edit rank, edit shares)
    return
  }

  if @ends[1] == @outcomes() {
    @unrank_word(total, word_at(0), edit shares)
    return
  }

  // Each column leaves a rank that fits in the one before it.
  var four = [word_at(0), word_at(1), word_at(2), word_at(3)], held = total
  held = @give_out<4>(held, edit four, edit shares)
  var three = [four[0], four[1], four[2]]
  held = @give_out<3>(held, edit three, edit shares)
  var two = [three[0], three[1]]
  held = @give_out<2>(held, edit two, edit shares)
  @unrank_word(held, two[0], edit shares[..@ends[1]])
}

// Whether `unrank_word` can do all of `unrank`.
pub fn Ranker.is_narrow(self) -> Bool { @is_unrolled and @width() == 1 }

// Unranks the first few outcomes, whose columns are direct and one word wide.
//
// A row that's read at random spends most of its time waiting for memory. The processor only starts
// on the next row meanwhile if very few instructions are waiting here, so each one counts.
pub inline fn Ranker.unrank_word(self, total: u32, word: u64, edit shares: [u32]) {
  require 1 <= shares.size <= @outcomes()

  claim shares.sum() == total

  var held = u64(total), rank = [word]
  for k in reverse 2..shares.size {
    invariant held + shares[min(k, shares.size)..].sum() == total

    column = @columns[k]
    rest = column.deduct_word(column.guess<1>(top_of(rank), proof_only(rank)), edit rank[0])
    shares[k] = u32(held - rest)
    held = rest
  }

  give_out_last(u32(held), rank[0], edit shares)
}

// Gives their shares to the outcomes whose columns have the width w. `held` is what those and all
// the earlier ones hold, and the result is what's left for the earlier ones.
inline fn Ranker.give_out<w>(self, held: u32, edit rank: [u64; w], edit shares: [u32]) -> u32 {
  proved require @ends[w - 1] <= @ends[w] <= shares.size

  claim result + shares[@ends[w - 1]..].sum() == held + (old shares)[@ends[w]..].sum()

  var left = held
  for k in reverse @ends[w - 1]..@ends[w] {
    invariant left + shares[k..].sum() == held + (old shares)[@ends[w]..].sum()

    column = @columns[k]
    guess = column.guess<w>(top_of(rank), proof_only(rank))

    // Most outcomes have few shares, so the next column's count is likely to be near this one's.
    @columns[k - 1].prefetch_near<w>(guess)
    rest = column.deduct_near<w>(guess, edit rank)
    shares[k] = left - rest
    left = rest
  }

  left
}

// The count for one outcome is s itself, so what's left of the rank is the first outcome's share.
inline fn give_out_last(held: u32, rank: u64, edit shares: [u32]) {
  if shares.size == 1 {
    shares[0] = held
  } else {
    shares[1] = u32(u64(held) - rank)
    shares[0] = u32(rank)
  }
}

fn Ranker.unrank_by_search(self, total: u32, edit rank: [u64], edit shares: [u32]) {
  require shares.size == @outcomes()

  claim shares.sum() == total

  var held = total
  for k in reverse 2..shares.size {
    invariant held + shares[min(k, shares.size)..].sum() == total

    rest = @columns[k].deduct(edit rank[..@columns[k].width])
    shares[k] = held - rest
    held = rest
  }

  give_out_last(held, rank[0], edit shares)
}

pub inline fn Ranker.column(self, k: Size) -> read Column { @columns[k] }
