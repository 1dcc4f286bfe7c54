// Unranks many tables together.
//
// Each step for a table has to wait for the one before. So the tables take each step together,
// which lets the processor overlap them, and keeps one column in the cache. A step is split into
// short loops for the same reason.

part proofs/batch

import ./counts { Column, Guess }
import ./lane_words { value_in }
import ./layout { Place }
import ./numbering { held_by, rank_of_first, shares_of }
import ./rank_list { RankList }
import ./ranking { Ranker, Table }
import ./tops { Top, top_of }
import ./words { capacity, value }

pub const batch_size = 64

// How many words make a vector, and how many shares.
const word_lanes = 8
const share_lanes = 8

pub type Count = Int where 0 <= it <= batch_size

// The same word of each rank.
pub type Words = [u64; batch_size]

pub type Batch {
  pub readonly tables: List<Table>,
  pub readonly ranks: List<Words>,

  // For each table in turn, how many shares its first k outcomes hold, for each k from 0 to all.
  held: List<u32>,
  stride: Size,
} where tables.size <= batch_size
  claim @stride >= 2 and @tables.size * @stride <= @held.size
  claim every each in @tables { each.shares.size + 1 == @stride }
  claim every i in 0..@tables.size { held_at(@held, @stride, i, 0) == 0 }

pub spec fn Batch.is_for(self, ranker: Ranker) -> Bool {
  @stride == ranker.outcomes() + 1 and @ranks.size == ranker.width()
}

// It can take some tables, or as many as any batch can.
pub spec fn Batch.has_room(self, ranker: Ranker, wanted: Int) -> Bool {
  @is_for(ranker) and @tables.size >= min(wanted, batch_size)
}

// The rank that was loaded for a table.
pub spec fn Batch.rank(self, i: Int) -> Int { value_in<batch_size>(@ranks, i) }

// Makes room for some tables, or as many as a batch has.
pub fn Batch.new(ranker: Ranker, wanted: Size) -> Batch {
  claim result.is_for(ranker) and result.tables.size == min(wanted, batch_size)

  (size, stride) = (min(wanted, batch_size), ranker.outcomes() + 1)
  Batch {
    tables: List.filled(size, Table { total: 0, shares: List.filled(ranker.outcomes(), u32(0)) }),
    ranks: List.filled(ranker.width(), [u64(0); batch_size]),
    held: List.filled(size * stride, u32(0)),
    stride,
  }
}

// Takes the total and the rank of each of some rows. There can't be more of them than last time.
pub inline fn Batch.load(
  edit self,
  list: RankList,
  totals: [u32],
  places: [Place],
  rows: ProofOnly<List<Int>>,
) {
  require places.size <= @tables.size
  proved require list.are_places(places, rows) and totals.size == list.widths().size
  proved require every width in list.widths() { width <= 64 * @ranks.size }

  claim @tables.size == places.size and @ranks.size == old @ranks.size
  claim every i in 0..rows.size {
    @tables[i].total == totals[list.level(rows[i])] and @rank(i) == list.rank(rows[i])
  }

  claim never panics

  @tables.truncate(places.size)
  for i, place in places { @tables[i].total = totals[place.level] }

  list.read_lanes<batch_size>(places, edit @ranks, rows)
}

// Gives each table the shares of its total that have its rank.
pub inline fn Batch.unrank(edit self, ranker: Ranker) {
  proved require @is_for(ranker)
  proved require every i, each in @tables { ranker.can_unrank(each.total, @rank(i)) }

  claim @is_for(ranker) and @tables.size == (old @tables).size
  claim every i, each in @tables {
    each.total == (old @tables)[i].total
      and each.shares == shares_of(ranker.outcomes(), each.total, (old self).rank(i))
  }

  claim never panics

  spec outcomes = ranker.outcomes()
  spec wanted =
    range_list(0, @tables.size).map(i => shares_of(outcomes, @tables[i].total, @rank(i)))
  prove every i in 0..wanted.size {
    ranker.can_rank(wanted[i])
      and held_by(wanted[i], outcomes) == @tables[i].total
      and rank_of_first(wanted[i], outcomes) == @rank(i)
  } by {
    numbering.no_gaps(outcomes, @tables[i].total, @rank(i))
    numbering.held_is_sum(wanted[i], outcomes)
  }

  hold_totals(@tables, edit @held, @stride, proof_only(wanted))
  find_held(ranker, @tables.size, edit @ranks, edit @held, proof_only(wanted))
  fill_tables(@held, @stride, edit @tables, proof_only(wanted))
}

inline fn hold_totals(tables: [Table], edit held: [u32], stride: Size, wanted: Wanted) {
  proved require stride >= 2 and wanted.size == tables.size and tables.size <= batch_size
  proved require is_held(held, stride, wanted, stride - 1, 0)
  proved require every i, each in tables { each.total == held_by(wanted[i], stride - 1) }

  claim is_held(held, stride, wanted, stride - 2, 0)
  claim never panics

  for i, each in tables {
    set_held(edit held, stride, i, stride - 1, each.total, wanted)
  }
}

// Notes how many shares the first k outcomes of table i hold.
inline fn set_held(edit held: [u32], stride: Size, i: Count, k: Size, shares: u32, wanted: Wanted) {
  proved require i < wanted.size <= batch_size and k < stride and shares == held_by(wanted[i], k)
  proved require is_held(held, stride, wanted, k, i)

  claim is_held(held, stride, wanted, k, i + 1)
  claim never panics

  held[i * stride + k] = shares
}

type Scratch {
  zeros: [Size; batch_size] = [0; batch_size],
  leading: Words = [0; batch_size],
  guesses: [Guess; batch_size] = [1; batch_size],
}

simd fn find_held(
  ranker: Ranker,
  size: Count,
  edit ranks: [Words],
  edit held: [u32],
  wanted: Wanted,
) {
  proved require size == wanted.size
    and is_ready(ranker, ranker.outcomes() - 1, ranks, held, wanted)

  claim is_held(held, ranker.outcomes() + 1, wanted, 0, 0)
  claim never panics

  var scratch = Scratch {}
  for k in reverse 2..ranker.outcomes() {
    // Each rank is now that of its table's first k outcomes, and what more of them hold is known.
    invariant is_ready(ranker, min(k, ranker.outcomes()) - 1, ranks, held, wanted)

    // Each common width gets its own unrolled copy of the loops.
    column = ranker.column(k)
    match if column.guide.is_direct { column.width } else { 0 } {
      1 => step<1>(ranker, k, size, edit ranks, edit held, edit scratch, wanted)
      2 => step<2>(ranker, k, size, edit ranks, edit held, edit scratch, wanted)
      3 => step<3>(ranker, k, size, edit ranks, edit held, edit scratch, wanted)
      4 => step<4>(ranker, k, size, edit ranks, edit held, edit scratch, wanted)
      else => step_by_search(ranker, k, size, edit ranks, edit held, wanted)
    }
  }

  if ranker.outcomes() > 1 { last_step(ranker, size, ranks, edit held, wanted) }
}

// The count for one outcome is s itself, so what's left of a rank is the first outcome's share.
inline fn last_step(ranker: Ranker, size: Count, ranks: [Words], edit held: [u32], wanted: Wanted) {
  proved require size == wanted.size and is_ready(ranker, 1, ranks, held, wanted)

  claim is_held(held, ranker.outcomes() + 1, wanted, 0, 0)
  claim never panics

  stride = ranker.outcomes() + 1
  for i in 0..size {
    invariant is_held(held, stride, wanted, 1, i)

    proof {
      ranker.fits_column(wanted[i], 1)
      numbering.ways_of_one(held_by(wanted[i], 1))
    }

    set_held(edit held, stride, i, 1, u32(rank_at<1>(ranks, i)[0]), wanted)
  }
}

inline fn step<w>(
  ranker: Ranker,
  k: Size,
  size: Count,
  edit ranks: [Words],
  edit held: [u32],
  edit scratch: Scratch,
  wanted: Wanted,
) {
  require ranks.size >= w
  proved require k >= 2 and size == wanted.size and is_ready(ranker, k, ranks, held, wanted)
  proved require ranker.column(k).guide.is_direct and ranker.column(k).width == w

  claim is_ready(ranker, k - 1, ranks, held, wanted)
  claim never panics

  column = ranker.column(k)
  stride = ranker.outcomes() + 1
  prove every i in 0..size { column.has_room_for(value_in<batch_size>(ranks, i)) } by {
    ranker.fits_column(wanted[i], k)
  }

  guess_all<w>(column, size, ranks, edit scratch)
  for i in 0..size {
    invariant are_ranks(ranks, wanted, k, i) and is_held(held, stride, wanted, k, i)

    proof ranker.fits_column(wanted[i], k)
    var rank = rank_at<w>(ranks, i)
    rest = column.deduct_near<w>(scratch.guesses[i], edit rank)
    proof numbering.only_held_fits(wanted[i], k, rest)
    set_held(edit held, stride, i, k, rest, wanted)
    lane_words.store<batch_size>(edit ranks, i, rank)
  }
}

inline fn guess_all<w>(column: Column, size: Count, ranks: [Words], edit scratch: Scratch) {
  require ranks.size >= w
  proved require column.k >= 2 and column.guide.is_direct and column.width == w
  proved require every i in 0..size { column.has_room_for(value_in<batch_size>(ranks, i)) }

  claim every i in 0..size {
    column.is_near(scratch.guesses[i], value_in<batch_size>(ranks, i))
  }

  claim never panics

  if w > 1 { find_tops<w>(size, ranks, edit scratch) }
  for i in 0..size {
    top = if w == 1 {
      top_of(rank_at<w>(ranks, i))
    } else {
      Top { zeros: scratch.zeros[i], leading: scratch.leading[i] }
    }

    guess = column.guess<w>(top, proof_only(rank_at<w>(ranks, i)))
    if w > 1 { column.prefetch_near<w>(guess) }
    scratch.guesses[i] = guess
  }
}

simd fn find_tops<w>(size: Count, ranks: [Words], edit scratch: Scratch) {
  require ranks.size >= w

  claim every i in 0..size { scratch.has_top(i, low_words(ranks, i, w)) }
  claim never panics

  for part in 0..size.ceil_div(word_lanes) {
    first = word_lanes * part
    var zeros = [Size(0); word_lanes], leading = [u64(0); word_lanes]
    for lane in 0..word_lanes {
      invariant every i in 0..lane {
        tops.is_top(Top { zeros: zeros[i], leading: leading[i] }, low_words(ranks, first + i, w))
      }

      top = top_of(rank_at<w>(ranks, first + lane))
      zeros[lane] = top.zeros
      leading[lane] = top.leading
    }

    for lane in 0..word_lanes {
      scratch.zeros[first + lane] = zeros[lane]
      scratch.leading[first + lane] = leading[lane]
    }
  }
}

inline fn rank_at<w>(ranks: [Words], i: Size) -> [u64; w] {
  require w <= ranks.size, i < batch_size

  claim result == low_words(ranks, i, w)
  claim if value_in<batch_size>(ranks, i) < capacity(w) {
    value(result) == value_in<batch_size>(ranks, i)
  } by {
    words.fits_in_fewer(lane_words.words_in<batch_size>(ranks, i), w)
  }

  claim never panics

  var rank = [u64(0); w]
  for j in 0..w { rank[j] = ranks[j][i] }
  rank
}

fn step_by_search(
  ranker: Ranker,
  k: Size,
  size: Count,
  edit ranks: [Words],
  edit held: [u32],
  wanted: Wanted,
) {
  proved require k >= 2 and size == wanted.size and is_ready(ranker, k, ranks, held, wanted)

  claim is_ready(ranker, k - 1, ranks, held, wanted)
  claim never panics

  column = ranker.column(k)
  stride = ranker.outcomes() + 1
  var rank = List.filled(column.width, u64(0))
  for i in 0..size {
    invariant are_ranks(ranks, wanted, k, i) and is_held(held, stride, wanted, k, i)

    proof ranker.fits_column(wanted[i], k)
    lane_words.load<batch_size>(ranks, i, edit rank)
    rest = column.deduct(edit rank)
    proof numbering.only_held_fits(wanted[i], k, rest)
    set_held(edit held, stride, i, k, rest, wanted)
    lane_words.store<batch_size>(edit ranks, i, rank)
  }
}

simd fn fill_tables(all_held: [u32], stride: Size, edit tables: [Table], wanted: Wanted) {
  proved require tables.size == wanted.size and is_held(all_held, stride, wanted, 0, 0)
  proved require every i, each in tables {
    each.shares.size + 1 == stride and wanted[i].size + 1 == stride
  }

  claim every i, each in tables {
    each.total == (old tables)[i].total and each.shares == wanted[i]
  }

  claim never panics

  for i, edit each in tables {
    held = all_held[i * stride..][..each.shares.size + 1]

    fill_shares(held, edit each.shares)
  }
}

// An outcome's share is what the outcomes up to it hold, less what those before it do.
inline fn fill_shares(held: [u32], edit shares: [u32]) {
  require held.size == shares.size + 1
  proved require every k in 0..shares.size { held[k] <= held[k + 1] }

  claim every k, share in shares { share == held[k + 1] - held[k] }
  claim never panics

  var done: Size = 0
  while done + share_lanes <= shares.size {
    var some_shares = [u32(0); share_lanes]
    for k in 0..share_lanes { some_shares[k] = held[done + k + 1] - held[done + k] }
    for k in 0..share_lanes { shares[done + k] = some_shares[k] }
    done += share_lanes
  }

  for k in done..shares.size { shares[k] = held[k + 1] - held[k] }
}
