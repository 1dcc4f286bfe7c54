// Unranks many tables together.
//
// Each step for a table has to wait for the one before. So the tables take each step together,
// which lets the processor overlap them, and keeps one column in the cache. A step is split into
// short loops for the same reason.

import ./counts { Column, Guess }
import ./tops { Top, top_of }
import ./ranking { Ranker, Table }

pub const batch_size = 64

// How many words make a vector, and how many shares.
const word_lanes = 8
const share_lanes = 8

pub type Count = Int where 0 <= it <= batch_size

// The same word of each rank.
type Words = [u64; batch_size]

pub type Batch {
  pub readonly tables: List<Table>,
  ranks: List<Words>,

  // For each table in turn, how many shares its first k outcomes hold, for each k from 0 to all.
  held: List<u32>,
  stride: Size,
} where tables.size <= batch_size

// Makes room for some tables, or as many as a batch has.
pub fn Batch.new(ranker: Ranker, wanted: Size) -> Batch {
  (size, stride) = (min(wanted, batch_size), ranker.outcomes() + 1)
  Batch {
    tables: List.filled(size, Table { total: 0, shares: List.filled(ranker.outcomes(), u32(0)) }),
    ranks: List.filled(ranker.width(), [u64(0); batch_size]),
    held: List.filled(size * stride, u32(0)),
    stride,
  }
}

// Fills as many tables as there are items, which can't be more than last time. Each gets the shares
// of its total that have its rank, which has to be less than that total's arrangements.
pub inline fn Batch.unrank<T>(
  edit self,
  ranker: Ranker,
  items: [T],
  total_of: pure fn(T) -> u32,
  word_of: fn(T, Size) -> u64,
) {
  require items.size <= @tables.size

  claim @tables.size == items.size
  claim every i, each in @tables {
    each.total == total_of(items[i])
      and each.shares.size == (old @tables)[i].shares.size
      and each.shares.sum() == each.total
  }

  @tables.truncate(items.size)
  for i, item in items {
    invariant @tables.size == items.size and every j, each in @tables {
      each.shares.size == (old @tables)[j].shares.size
        and (j >= i or each.total == total_of(items[j]))
    }

    total = total_of(item)
    @tables[i].total = total
    @held[(i + 1) * @stride - 1] = total
    @ranks[0][i] = word_of(item, 0)
  }

  for j in 1..@ranks.size {
    edit words = @ranks[j]
    for i, item in items { words[i] = word_of(item, j) }
  }

  find_held(ranker, items.size, edit @ranks, edit @held)
  fill_tables(@held, @stride, edit @tables)
}

type Scratch {
  zeros: [Size; batch_size] = [0; batch_size],
  leading: Words = [0; batch_size],
  guesses: [Guess; batch_size] = [1; batch_size],
}

simd fn find_held(ranker: Ranker, size: Count, edit ranks: [Words], edit held: [u32]) {
  stride = ranker.outcomes() + 1
  var scratch = Scratch {}
  for k in reverse 2..ranker.outcomes() {
    // Each common width gets its own unrolled copy of the loops.
    column = ranker.column(k)
    match if column.guide.is_direct { column.width } else { 0 } {
      1 => step<1>(column, size, edit ranks, edit held[k..], stride, edit scratch)
      2 => step<2>(column, size, edit ranks, edit held[k..], stride, edit scratch)
      3 => step<3>(column, size, edit ranks, edit held[k..], stride, edit scratch)
      4 => step<4>(column, size, edit ranks, edit held[k..], stride, edit scratch)
      else => step_by_search(column, size, edit ranks, edit held[k..], stride)
    }
  }

  // The count for one outcome is s itself, so what's left of a rank is the first outcome's share.
  if ranker.outcomes() > 1 {
    for i in 0..size { held[i * stride + 1] = u32(ranks[0][i]) }
  }
}

inline fn step<w>(
  column: Column,
  size: Count,
  edit ranks: [Words],
  edit held: [u32],
  stride: Size,
  edit scratch: Scratch,
) {
  require ranks.size >= w

  if w == 1 {
    for i in 0..size {
      scratch.guesses[i] =
        column.guess<1>(top_of(rank_at<1>(ranks, i)), proof_only(rank_at<1>(ranks, i)))
    }
  } else {
    find_tops<w>(size, ranks, edit scratch)
    for i in 0..size {
      guess = column.guess<w>(
        Top { zeros: scratch.zeros[i], leading: scratch.leading[i] },
        proof_only(rank_at<w>(ranks, i)),
      )
      column.prefetch_near<w>(guess)
      scratch.guesses[i] = guess
    }
  }

  for i in 0..size {
    var rank = rank_at<w>(ranks, i)
    held[i * stride] = column.deduct_near<w>(scratch.guesses[i], edit rank)
    for j in 0..w { ranks[j][i] = rank[j] }
  }
}

simd fn find_tops<w>(size: Count, ranks: [Words], edit scratch: Scratch) {
  require ranks.size >= w

  for part in 0..size.ceil_div(word_lanes) {
    var zeros = [Size(0); word_lanes], leading = [u64(0); word_lanes]
    for lane in 0..word_lanes {
      top = top_of(rank_at<w>(ranks, word_lanes * part + lane))
      zeros[lane] = top.zeros
      leading[lane] = top.leading
    }

    for lane in 0..word_lanes {
      scratch.zeros[word_lanes * part + lane] = zeros[lane]
      scratch.leading[word_lanes * part + lane] = leading[lane]
    }
  }
}

inline fn rank_at<w>(ranks: [Words], i: Size) -> [u64; w] {
  var rank = [u64(0); w]
  for j in 0..w { rank[j] = ranks[j][i] }
  rank
}

fn step_by_search(
  column: Column,
  size: Count,
  edit ranks: [Words],
  edit held: [u32],
  stride: Size,
) {
  var rank = List.filled(column.width, u64(0))
  for i in 0..size {
    for j, edit word in rank { word = ranks[j][i] }
    held[i * stride] = column.deduct(edit rank)
    for j, word in rank { ranks[j][i] = word }
  }
}

simd fn fill_tables(all_held: [u32], stride: Size, edit tables: [Table]) {
  claim every i, each in tables {
    has_same_shape(each, (old tables)[i]) and each.shares.sum() == each.total
  }

  for i, edit each in tables {
    held = all_held[i * stride..][..each.shares.size + 1]
    fill_shares(held, each.total, edit each.shares)
  }
}

// An outcome's share is what the outcomes up to it hold, less what those before it do.
inline fn fill_shares(held: [u32], total: u32, edit shares: [u32]) {
  require held.size == shares.size + 1, held[shares.size] == total + held[0]

  claim shares.sum() == total

  var done: Size = 0
  while done + share_lanes <= shares.size {
    var some_shares = [u32(0); share_lanes]
    for k in 0..share_lanes { some_shares[k] = held[done + k + 1] - held[done + k] }
    for k in 0..share_lanes { shares[done + k] = some_shares[k] }
    done += share_lanes
  }

  for k in done..shares.size { shares[k] = held[k + 1] - held[k] }

  proof differences_add_up(held, shares)
}

proof fn differences_add_up(held: [u32], shares: [u32]) {
  require held.size == shares.size + 1, every k, share in shares { share == held[k + 1] - held[k] }

  claim shares.sum() == held[shares.size] - held[0]

  if shares.size > 0 {
    differences_add_up(held[..shares.size], shares[..shares.size - 1])
  }
}

spec fn has_same_shape(a: Table, b: Table) -> Bool {
  a.total == b.total and a.shares.size == b.shares.size
}
