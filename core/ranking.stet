// Ranks the ways to divide a total among some outcomes, from 0 up, with no gaps.
//
// This is the combinatorial number system. If the first k outcomes have s shares between them, they
// add C(s + k - 1, k) to the rank, for each k that's less than the number of outcomes. Those counts
// don't depend on the total, so one set of them serves every total up to the largest.

part proofs/ranking

import big { Nat }
import ./counts { Column }
import ./memory { list_bytes }
import ./numbering { arrangement_count, held_by, rank_of, rank_of_first, shares_of, ways }
import ./tops { top_of }
import ./words { capacity, value }

// A table as it's unpacked. Its shares add up to its total.
pub data Table { total: u32, shares: List<u32> }

pub fn Table.chances(self) -> List<F64> { @shares.map(share => F64(share) / F64(@total)) }

// Ranks of up to this many words stay in registers, and each width has its own copy of a loop.
const unrolled_width = 4

// With wider ranks, a `RankList` couldn't keep its offsets in 32 bits. Their counts would take
// petabytes.
pub const max_width = 1 << 17

// There's a column for each k from 0, and so one for each outcome.
pub type Ranker {
  columns: List<Column>,

  // Columns get wider with k. For each width that's unrolled, this counts those that are no wider.
  ends: [Size; unrolled_width + 1],

  // Whether every column is direct, and has one of those widths.
  is_unrolled: Bool,
} where columns.size >= 1
  claim are_columns(@columns)
  claim if @is_unrolled {
    @ends[unrolled_width] == @columns.size and every column in @columns { column.guide.is_direct }
  }
  claim every width in 1..=unrolled_width { is_end(@columns, width, @ends[width]) }

// Returns none if the counts, and some ranks that the caller keeps, would take more than max_bytes.
pub fn Ranker.new(
  outcomes: Size,
  largest_total: u32,
  max_bytes: Int,
  kept_ranks: Size = 0,
) -> Ranker? {
  require outcomes >= 1

  claim if result is some(ranker) {
    ranker.outcomes() == outcomes and ranker.largest_total() == largest_total
  }

  widths = try column_widths(outcomes, largest_total, max_bytes, kept_ranks)
  var columns: List<Column> = [Column.for_no_outcomes(largest_total)]
  for k in 1..outcomes {
    invariant columns.size == k and are_columns(columns) and columns[0].size == largest_total + 2

    columns.push(columns[k - 1].next(if k == 1 { 1 } else { widths[k] }))
  }

  var ends = [Size(0); unrolled_width + 1]
  for most, edit end in ends {
    invariant every width in 0..most { is_end(columns, width, ends[width]) }

    end = columns.find_where(column => column.width > most) else columns.size
  }

  is_unrolled =
    ends[unrolled_width] == columns.size and columns.all(column => column.guide.is_direct)
  Ranker { columns, ends, is_unrolled }
}

// Measures each column by its last count, so that ones that are too large are never built.
fn column_widths(
  outcomes: Size,
  largest_total: u32,
  max_bytes: Int,
  kept_ranks: Size,
) -> List<Size>? {
  claim if result is some(widths) {
    every width in widths { width <= max_width }
  }

  var widths = List<Size>(), last_count = Nat.from_u64(1), bytes = i128(0)
  for k in 1..=outcomes {
    bytes += Column.bytes_needed(k - 1, largest_total, last_count.bit_length())
    kept_bytes = list_bytes(8 * last_count.limbs.size, kept_ranks)
    if bytes + kept_bytes > max_bytes or last_count.limbs.size > max_width { return none }
    widths.push(last_count.limbs.size)

    product = last_count.mul(Nat.from_u64(u64(largest_total + k)))
    last_count = (product.div_rem(Nat.from_u64(u64(k))) else panic("k isn't 0")).quotient
  }

  widths
}

pub fn Ranker.outcomes(self) -> Size { @columns.size }

// The number of words that a rank is passed in.
pub fn Ranker.width(self) -> Size {
  claim 1 <= result <= max_width

  @columns[@columns.size - 1].width
}

pub fn Ranker.largest_total(self) -> Int { @columns[0].size - 2 }

pub fn Ranker.arrangements(self, total: u32) -> Nat {
  require total <= @largest_total()

  claim result.value() == arrangement_count(@outcomes(), total)
    and result.value() < capacity(@width())
  claim never panics

  count = @columns[@columns.size - 1].count(Int(total) + 1)
  proof words.agrees_with_nat(count)
  Nat.from_limbs(count)
}

pub spec fn Ranker.can_rank(self, shares: [u32]) -> Bool {
  shares.size == @outcomes() and shares.sum() <= @largest_total()
}

pub spec fn Ranker.can_unrank(self, total: u32, rank: Int) -> Bool {
  total <= @largest_total() and 0 <= rank < arrangement_count(@outcomes(), total)
}

// Writes the rank of the shares among the arrangements of their sum.
pub inline fn Ranker.rank(self, shares: [u32], edit rank: [u64]) {
  require shares.size == @outcomes(), rank.size == @width()
  proved require @can_rank(shares)

  claim value(rank) == rank_of(shares)
  claim never panics

  // The sum up to a column is a rank of k + 1 outcomes, so it fits in that column's width.
  var held = u32(0), one = [u64(0)]
  @add_counts(1, @ends[1], shares, edit held, edit one)
  if rank.size == 1 {
    rank[0] = one[0]
    return
  }

  var two = [one[0], 0]
  @add_counts(@ends[1], @ends[2], shares, edit held, edit two)
  var three = [two[0], two[1], 0]
  @add_counts(@ends[2], @ends[3], shares, edit held, edit three)
  var four = [three[0], three[1], three[2], 0]
  @add_counts(@ends[3], @ends[4], shares, edit held, edit four)
  proof words.capacity_grows(@columns[@ends[4] - 1].width, rank.size)
  words.resize(edit rank, four)
  for k in @ends[4]..@outcomes() {
    invariant held == held_by(shares, k - 1) and value(rank) == rank_of_first(shares, k)

    width = @columns[k].width
    proof @fits_column(shares, k)
    proof words.fits_in_fewer(rank, width)
    @add_counts(k, k + 1, shares, edit held, edit rank[..width])
    proof words.same_words_same_value(rank, rank[..width])
  }
}

// Adds the counts of some columns that have the rank's width. `held` follows how many shares the
// outcomes before each of those have.
inline fn Ranker.add_counts(
  self,
  from: Size,
  to: Size,
  shares: [u32],
  edit held: u32,
  edit rank: [u64],
) {
  proved require @can_rank(shares) and 1 <= from <= to <= @outcomes()
  proved require every k in from..to { @columns[k].width == rank.size }
  proved require held == held_by(shares, from - 1) and value(rank) == rank_of_first(shares, from)

  claim held == held_by(shares, to - 1) and value(rank) == rank_of_first(shares, to)
  claim never panics

  for k in from..to {
    invariant held == held_by(shares, k - 1) and value(rank) == rank_of_first(shares, k)

    proof @fits_column(shares, k)
    held += shares[k - 1]
    @columns[k].add_count(held, edit rank)
  }
}

// Writes the shares of the total that have a rank, and may change the rank's words.
pub inline fn Ranker.unrank(self, total: u32, edit rank: [u64], edit shares: [u32]) {
  require shares.size == @outcomes(), rank.size >= @width()
  proved require @can_unrank(total, value(rank))

  claim shares == shares_of(@outcomes(), total, value(old rank))
  claim never panics

  spec wanted = shares_of(@outcomes(), total, value(rank))
  proof {
    numbering.no_gaps(@outcomes(), total, value(rank))
    numbering.held_is_sum(wanted, @outcomes())
    @fits_column(wanted, @outcomes() - 1)
  }

  if not @is_unrolled {
    @unrank_by_search(total, edit rank, edit shares, proof_only(wanted))
    return
  }

  if @ends[1] == @outcomes() {
    proof words.fits_in_fewer(rank, 1)
    @unrank_word(total, rank[0], edit shares, proof_only(wanted))
    return
  }

  var four = [u64(0); 4]
  words.resize(edit four, rank)
  @unrank_unrolled(total, edit four, edit shares, proof_only(wanted))
}

// Each column leaves a rank that fits in the one before it.
inline fn Ranker.unrank_unrolled(
  self,
  total: u32,
  edit four: [u64; 4],
  edit shares: [u32],
  wanted: Wanted,
) {
  proved require @is_unrolled and @outcomes() >= 2
  proved require @is_partway(wanted, @outcomes(), total, value(four), shares)

  claim shares == wanted
  claim never panics

  var held = @give_out<4>(total, edit four, edit shares, wanted)
  var three = [four[0], four[1], four[2]]
  held = @give_out<3>(held, edit three, edit shares, wanted)
  var two = [three[0], three[1]]
  held = @give_out<2>(held, edit two, edit shares, wanted)
  @unrank_word(held, two[0], edit shares[..@ends[1]], wanted)
}

// Whether `unrank_narrow` can be used.
pub fn Ranker.is_narrow(self) -> Bool { @is_unrolled and @width() == 1 }

// This is `unrank` for a rank of one word.
pub inline fn Ranker.unrank_narrow(self, total: u32, rank: u64, edit shares: [u32]) {
  require shares.size == @outcomes()
  proved require @is_narrow() and @can_unrank(total, rank)

  spec wanted = shares_of(@outcomes(), total, rank)

  claim shares == wanted
  claim never panics

  proof { numbering.no_gaps(@outcomes(), total, rank) }

  @unrank_word(total, rank, edit shares, proof_only(wanted))
}

// Unranks the first few outcomes, whose columns are direct and one word wide.
//
// A row that's read at random spends most of its time waiting for memory. The processor only starts
// on the next row meanwhile if very few instructions are waiting here, so each one counts.
inline fn Ranker.unrank_word(self, total: u32, word: u64, edit shares: [u32], wanted: Wanted) {
  require 1 <= shares.size <= @outcomes()
  proved require @can_rank(wanted) and @is_narrow_until(shares.size)
  proved require total == held_by(wanted, shares.size)
    and word == rank_of_first(wanted, shares.size)

  claim shares == wanted[..shares.size]
  claim never panics

  var held = u64(total), rank = [word]
  for k in reverse 2..shares.size {
    spec left = min(k, shares.size)

    invariant held == held_by(wanted, left) and rank[0] == rank_of_first(wanted, left)

    proof @fits_column(wanted, k)
    column = @columns[k]
    rest = column.deduct_word(column.guess<1>(top_of(rank), proof_only(rank)), edit rank[0])
    proof numbering.only_held_fits(wanted, k, rest)
    shares[k] = u32(held - rest)
    held = rest
  }

  give_out_last(u32(held), rank[0], edit shares, wanted)
}

// Gives their shares to the outcomes whose columns have the width w. `held` is what those and all
// the earlier ones hold, and the result is what's left for the earlier ones.
inline fn Ranker.give_out<w>(
  self,
  held: u32,
  edit rank: [u64; w],
  edit shares: [u32],
  wanted: Wanted,
) -> u32 {
  proved require @is_unrolled and 2 <= @ends[w - 1] <= @ends[w]
  proved require @is_partway(wanted, @ends[w], held, value(rank), shares)

  claim @is_partway(wanted, @ends[w - 1], result, value(rank), shares) and rank[w - 1] == 0
  claim never panics

  var left = held
  for k in reverse @ends[w - 1]..@ends[w] {
    invariant @is_partway(wanted, k, left, value(rank), shares)

    proof @fits_column(wanted, k)
    column = @columns[k]
    guess = column.guess<w>(top_of(rank), proof_only(rank))

    // Most outcomes have few shares, so the next column's count is likely to be near this one's.
    @columns[k - 1].prefetch_near<w>(guess)
    rest = column.deduct_near<w>(guess, edit rank)
    proof numbering.only_held_fits(wanted, k, rest)
    shares[k] = left - rest
    left = rest
  }

  proof { @fits_column(wanted, @ends[w - 1] - 1) }

  left
}

// The count for one outcome is s itself, so what's left of the rank is the first outcome's share.
inline fn give_out_last(held: u32, rank: u64, edit shares: [u32], wanted: Wanted) {
  spec left = min(2, (old shares).size)

  proved require 1 <= shares.size <= wanted.size
  proved require held == held_by(wanted, left) and rank == rank_of_first(wanted, left)
  proved require every j in left..shares.size { shares[j] == wanted[j] }

  claim shares == wanted[..shares.size]
  claim never panics

  proof numbering.ways_of_one(wanted[0])
  if shares.size == 1 {
    shares[0] = held
  } else {
    shares[1] = u32(u64(held) - rank)
    shares[0] = u32(rank)
  }
}

fn Ranker.unrank_by_search(self, total: u32, edit rank: [u64], edit shares: [u32], wanted: Wanted) {
  require shares.size == @outcomes(), rank.size >= @width()
  proved require @is_partway(wanted, @outcomes(), total, value(rank), shares)

  claim shares == wanted
  claim never panics

  var held = total
  for k in reverse 2..shares.size {
    invariant @is_partway(wanted, min(k, shares.size), held, value(rank), shares)

    width = @columns[k].width
    proof {
      @fits_column(wanted, k)
      words.fits_in_fewer(rank, width)
    }

    rest = @columns[k].deduct(edit rank[..width])
    proof {
      numbering.only_held_fits(wanted, k, rest)
      words.same_words_same_value(rank, rank[..width])
    }

    shares[k] = held - rest
    held = rest
  }

  proof {
    @fits_column(wanted, min(2, shares.size) - 1)
    words.fits_in_fewer(rank, 1)
  }

  give_out_last(held, rank[0], edit shares, wanted)
}

pub inline fn Ranker.column(self, k: Size) -> read Column { @columns[k] }
