// Tables that have been accepted, and are waiting until there are enough to round together.

import masks
import ./counts { Column }
import ./placing { Slot }
import ./quick { QuickRounder }
import ./ranking { Ranker }
import ./vectors { Lane, WideVector, lane_count, lesser, wrapping_sums }

const floats_in_a_line = 8

pub type Count = Int where 0 <= it <= lane_count

pub type Queue {
  pub readonly size: Count,

  // These have an item for each outcome, and each table has a lane in all of those.
  weights: List<WideVector>,
  slots: List<Slot>,
  shares: List<[u32; lane_count]>,

  // The first word of each table's rank, then the second of each, and so on.
  pub readonly ranks: List<[u64; lane_count]>,
}

pub fn Queue.new(outcomes: Size, rank_width: Size) -> Queue {
  Queue {
    size: 0,
    weights: List.filled(outcomes, [0.0; lane_count]),
    slots: List.filled(outcomes, Slot.new()),
    shares: List.filled(outcomes, [u32(0); lane_count]),
    ranks: List.filled(rank_width, [u64(0); lane_count]),
  }
}

// Whether the weights are finite and not negative, and some are positive. It's also false if their
// sum is too large for a float.
pub inline fn are_usable(weights: [F64]) -> Bool {
  var lightest = 0.0, sum = 0.0
  for weight in weights {
    lightest = lesser(weight, lightest)
    sum += weight
  }

  lightest >= 0.0 and 0.0 < sum <= F64.max_value()
}

pub fn Queue.is_full(self) -> Bool { @size == lane_count }

pub inline fn Queue.push(edit self, weights: [F64]) {
  require weights.size == @weights.size, not @is_full()

  // Tables are often laid end to end, and a batch is long enough to fetch the next one meanwhile.
  for i in 0..weights.size by floats_in_a_line { weights.prefetch(lane_count * weights.size + i) }

  lane = @size
  for i, edit vector in @weights { vector[lane] = weights[i] }
  @size += 1
}

pub fn Queue.weights_of(self, lane: Lane) -> List<F64> { @weights.map(vector => vector[lane]) }

// Rounds and ranks the tables, and returns their levels. `round_alone` is given each one that's too
// close to call, and has to write its shares and return its level.
pub inline fn Queue.pack(
  edit self,
  rounder: QuickRounder,
  ranker: Ranker,
  round_alone: fn([F64], edit [u32]) -> Size,
) -> [u32; lane_count] {
  var rounded = rounder.round_together(@weights, edit @slots, edit @shares)
  var unsure = u64(~rounded.sure) & ((u64(1) << @size) - 1)
  while unsure != 0 {
    lane = masks.first_set_bit(unsure)
    var shares = List.filled(@weights.size, u32(0))
    rounded.levels[lane] = u32(round_alone(@weights_of(lane), edit shares))
    for k, share in shares { @shares[k][lane] = share }

    unsure = masks.clear_first_set_bit(unsure)
  }

  rank_together(ranker, @size, @shares, edit @ranks)
  rounded.levels
}

// This is `Ranker.rank` for every lane, a column at a time.
fn rank_together(
  ranker: Ranker,
  size: Count,
  shares: [[u32; lane_count]],
  edit ranks: [[u64; lane_count]],
) {
  ranks.fill([0; lane_count])
  var held = [u32(0); lane_count]
  for k in 1..ranker.outcomes() {
    // Only a lane that has no table can wrap.
    held = wrapping_sums(held, shares[k - 1])

    // Each common width gets its own unrolled copy of the loop.
    column = ranker.column(k)
    match column.width {
      1 => add_counts<1>(column, size, held, edit ranks)
      2 => add_counts<2>(column, size, held, edit ranks)
      3 => add_counts<3>(column, size, held, edit ranks)
      4 => add_counts<4>(column, size, held, edit ranks)
      else => {
        var rank = List.filled(column.width, u64(0))
        for lane in 0..size { add_count(column, held[lane], lane, edit ranks, edit rank) }
      }
    }
  }
}

inline fn add_counts<w>(
  column: Column,
  size: Count,
  held: [u32; lane_count],
  edit ranks: [[u64; lane_count]],
) {
  require ranks.size >= w

  for lane in 0..size {
    var rank = [u64(0); w]
    add_count(column, held[lane], lane, edit ranks, edit rank)
  }
}

inline fn add_count(
  column: Column,
  s: u32,
  lane: Lane,
  edit ranks: [[u64; lane_count]],
  edit rank: [u64],
) {
  for j in 0..rank.size { rank[j] = ranks[j][lane] }
  column.add_count(s, edit rank)
  for j in 0..rank.size { ranks[j][lane] = rank[j] }
}

pub fn Queue.clear(edit self) { @size = 0 }
