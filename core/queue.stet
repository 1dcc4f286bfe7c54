// Tables that have been accepted, and are waiting until there are enough to round together.

import ./counts { Column }
import ./lane_words { value_in }
import ./numbering { held_by, rank_of, rank_of_first, ways }
import ./placing { Slot }
import ./promises { is_rounding }
import ./quick { Levels, QuickRounder }
import ./ranking { Ranker }
import ./rounding { is_weight }
import ./vectors { Lane, WideVector, has_lane, in_lane, lane_count, lesser, wrapping_sums }
import ./words { capacity }

const floats_in_a_line = 8

pub type Count = Int where 0 <= it <= lane_count

pub type Queue {
  pub readonly size: Count,

  // These have an item for each outcome, and each table has a lane in all of those.
  weights: List<WideVector>,
  slots: List<Slot>,
  shares: List<[u32; lane_count]>,

  // The first word of each table's rank, then the second of each, and so on.
  pub readonly ranks: List<[u64; lane_count]>,
}
  claim @slots.size == @weights.size and @shares.size == @weights.size
  claim every lane in 0..@size { are_chances(in_lane(@weights, lane)) }

pub spec fn are_chances(weights: [F64]) -> Bool {
  (every weight in weights { is_weight(weight) }) and any weight in weights { weight > 0.0 }
}

pub spec fn Queue.outcomes(self) -> Int { @weights.size }

pub spec fn Queue.weights_in(self, lane: Lane) -> [F64] { in_lane(@weights, lane) }

pub spec fn Queue.shares_in(self, lane: Lane) -> [u32] { in_lane(@shares, lane) }

pub spec fn Queue.has_tables_of(self, other: Queue) -> Bool {
  @size == other.size and identical(@weights, other.weights) and @ranks.size == other.ranks.size
}

pub fn Queue.new(outcomes: Size, rank_width: Size) -> Queue {
  Queue {
    size: 0,
    weights: List.filled(outcomes, [0.0; lane_count]),
    slots: List.filled(outcomes, Slot.new()),
    shares: List.filled(outcomes, [u32(0); lane_count]),
    ranks: List.filled(rank_width, [u64(0); lane_count]),
  }
}

// Whether the weights are finite and not negative, and some are positive. It's also false if their
// sum is too large for a float.
pub inline fn are_usable(weights: [F64]) -> Bool {
  claim if result { are_chances(weights) }

  var lightest = 0.0, sum = 0.0
  for i, weight in weights {
    invariant if lightest >= 0.0 and not sum.is_nan() {
      sum >= 0.0 and every j in 0..i { 0.0 <= weights[j] <= sum }
    }

    lightest = lesser(weight, lightest)
    sum += weight
  }

  lightest >= 0.0 and 0.0 < sum <= F64.max_value()
}

pub fn Queue.is_full(self) -> Bool { @size == lane_count }

pub inline fn Queue.push(edit self, weights: [F64]) {
  require weights.size == @weights.size, not @is_full()
  proved require are_chances(weights)

  claim @size == old @size + 1 and identical(@weights_in(old @size), weights)
  claim every lane in 0..old @size { identical(@weights_in(lane), (old self).weights_in(lane)) }
  claim @outcomes() == (old self).outcomes()
  claim never panics

  // Tables are often laid end to end, and a batch is long enough to fetch the next one meanwhile.
  for i in 0..weights.size by floats_in_a_line { weights.prefetch(lane_count * weights.size + i) }

  lane = @size
  vectors.set_lane(edit @weights, lane, weights)
  @size += 1
}

pub fn Queue.weights_of(self, lane: Lane) -> List<F64> {
  claim identical(result[..], @weights_in(lane))

  @weights.map(vector => vector[lane])
}

// Rounds the tables together. Each that's too close to call then needs `set_shares`.
pub inline fn Queue.round(edit self, rounder: QuickRounder) -> Levels {
  proved require rounder.outcomes == @outcomes()

  claim @has_tables_of(old self)
  claim every k in 0..lane_count {
    if has_lane(result.sure, k) {
      is_rounding(@weights_in(k), rounder.offered, result.levels[k], @shares_in(k))
    }
  }

  rounder.round_together(@weights, edit @slots, edit @shares)
}

pub fn Queue.set_shares(edit self, lane: Lane, shares: [u32]) {
  proved require shares.size == @outcomes()

  claim @has_tables_of(old self)
  claim every k in 0..lane_count {
    @shares_in(k) == if k == lane { shares } else { (old self).shares_in(k) }
  }

  vectors.set_lane(edit @shares, lane, shares)
}

// This is `Ranker.rank` for every table, a column at a time.
pub fn Queue.rank(edit self, ranker: Ranker) {
  proved require @outcomes() == ranker.outcomes() and @ranks.size == ranker.width()
  proved require every lane in 0..@size { ranker.can_rank(@shares_in(lane)) }

  claim @has_tables_of(old self)
  claim every lane in 0..@size {
    value_in<lane_count>(@ranks, lane) == rank_of(@shares_in(lane))
  }

  claim never panics

  @ranks.fill([0; lane_count])
  prove every lane in 0..@size { value_in<lane_count>(@ranks, lane) == 0 }

  var held = [u32(0); lane_count]
  for k in 1..ranker.outcomes() {
    invariant @ranks.size == ranker.width() and every lane in 0..@size {
      held[lane] == held_by(in_lane(@shares, lane), k - 1)
        and value_in<lane_count>(@ranks, lane) == rank_of_first(in_lane(@shares, lane), k)
    }

    // Only a lane that has no table can wrap.
    held = wrapping_sums(held, @shares[k - 1])
    column = ranker.column(k)
    prove every lane in 0..@size {
      held[lane] == held_by(in_lane(@shares, lane), k) and can_add(column, held[lane], @ranks, lane)
    } by {
      ranker.fits_column(in_lane(@shares, lane), k)
    }

    add_column(column, @size, held, edit @ranks)
  }
}

spec fn can_add(column: Column, s: u32, ranks: [[u64; lane_count]], lane: Int) -> Bool {
  s < column.size and value_in<lane_count>(ranks, lane) + ways(column.k, s) < capacity(column.width)
}

// The first few lanes have had a count added, and the others haven't changed.
spec fn are_added(
  column: Column,
  held: [u32; lane_count],
  ranks: [[u64; lane_count]],
  before: [[u64; lane_count]],
  done: Int,
) -> Bool {
  every lane in 0..lane_count {
    added = if lane < done { ways(column.k, held[lane]) } else { 0 }
    value_in<lane_count>(ranks, lane) == value_in<lane_count>(before, lane) + added
  }
}

inline fn add_column(
  column: Column,
  size: Count,
  held: [u32; lane_count],
  edit ranks: [[u64; lane_count]],
) {
  proved require column.width <= ranks.size
  proved require every lane in 0..size { can_add(column, held[lane], ranks, lane) }

  claim are_added(column, held, ranks, old ranks, size)
  claim never panics

  // Each common width gets its own unrolled copy of the loop.
  match column.width {
    1 => add_on_stack<1>(column, size, held, edit ranks)
    2 => add_on_stack<2>(column, size, held, edit ranks)
    3 => add_on_stack<3>(column, size, held, edit ranks)
    4 => add_on_stack<4>(column, size, held, edit ranks)
    else => {
      var rank = List.filled(column.width, u64(0))
      add_counts(column, size, held, edit ranks, edit rank)
    }
  }
}

inline fn add_on_stack<w>(
  column: Column,
  size: Count,
  held: [u32; lane_count],
  edit ranks: [[u64; lane_count]],
) {
  var rank = [u64(0); w]
  add_counts(column, size, held, edit ranks, edit rank)
}

inline fn add_counts(
  column: Column,
  size: Count,
  held: [u32; lane_count],
  edit ranks: [[u64; lane_count]],
  edit rank: [u64],
) {
  require ranks.size >= rank.size
  proved require rank.size == column.width
  proved require every lane in 0..size { can_add(column, held[lane], ranks, lane) }

  claim are_added(column, held, ranks, old ranks, size)
  claim never panics

  for lane in 0..size {
    invariant are_added(column, held, ranks, old ranks, lane)

    lane_words.load<lane_count>(ranks, lane, edit rank)
    column.add_count(held[lane], edit rank)
    lane_words.store<lane_count>(edit ranks, lane, rank)
  }
}

pub fn Queue.clear(edit self) { @size = 0 }
