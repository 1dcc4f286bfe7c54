// Checks a caller's setup, and builds a codec from it.

part of fewbits

// Why a codec can't be made.
pub type BadSetup =
  | no_outcomes
  | no_totals
  | bad_total(Int)
  | bad_loss_limit
  | counts_too_large
  | bad_rate(Size, RateFault)  // The rate's position in the list.

BadSetup is Shown {
  fn text(self) -> Text {
    match self {
      :no_outcomes => "a table needs at least one outcome"
      :no_totals => "no total is offered"
      :bad_total(total) => "the total {total} isn't from 1 to {u32.max_value()}"
      :bad_loss_limit => "the loss limit is negative or isn't a number"
      :counts_too_large => "the precomputed counts and any rates would take more than max_memory"
      :bad_rate(rate, fault) => "rate {rate} can't be watched: {fault}"
    }
  }
}

// Enough for a codec's own record, and for each total in its lists and the quick rounder's. A
// total's bound is counted as a rank, and this has room for the one more word that it may need.
const bytes_for_a_codec = 512
const bytes_for_a_total = 64

// max_loss is in bits of Kullback-Leibler divergence. max_memory limits the size of the codec, in
// bytes, so that a mistyped total is refused and doesn't fill the machine's memory. Rounding keeps
// each of the rates in its band.
pub fn Codec.new(
  outcomes: Int,
  totals: [Int],
  max_loss: F64,
  max_memory: Int = 1 << 30,
  rates: [Rate] = [],
) -> Codec fails BadSetup {
  claim if succeeds {
    result.outcomes() == outcomes and result.max_loss == max_loss
  }

  claim if succeeds {
    every total: u32 { result.totals.has(total) == totals.has(Int(total)) }
  }

  claim if succeeds { watched.stand_for(result.watchlist.rates, rates) }
  claim if succeeds or fails :counts_too_large { is_good_setup(outcomes, totals, max_loss, rates) }
  claim if is_good_setup(outcomes, totals, max_loss, rates) {
    succeeds or fails :counts_too_large or (rates.size > 0 and fails :bad_rate(_, :overlaps(_)))
  }

  if outcomes < 1 { fail :no_outcomes }
  if max_loss.is_nan() or max_loss < 0.0 { fail :bad_loss_limit }

  offered = checked_totals(totals)
  largest = offered.last() else fail :no_totals
  checked = watched.checked(rates, outcomes) catch bad { fail :bad_rate(bad.rate, bad.fault) }
  size = Size.of(outcomes) else fail :counts_too_large
  other_bytes = bytes_for_a_codec
    + bytes_for_a_total * offered.size
    + Rounder.bytes_needed(largest)
    + Watchlist.bytes_needed(size, checked)
  memory_left = max_memory.checked_sub(other_bytes) else fail :counts_too_large
  ranker =
    Ranker.new(size, largest, memory_left, kept_ranks: offered.size) else fail :counts_too_large
  bounds = bounds_of(offered, ranker)
  index_width = max(bounds[offered.size].limbs.size, ranker.width())
  proof bounds_fit(bounds, index_width, size, offered)
  quick = QuickRounder.new(size, offered, max_loss)
  Codec {
    totals: offered,
    max_loss,
    watchlist: Watchlist.new(size, checked),
    rounder: Rounder.new(largest),
    quick,
    ranker,
    bounds: words.end_to_end(bounds, index_width),
    index_width,
  }
}

// Returns each total once, smallest first.
fn checked_totals(totals: [Int]) -> List<u32> fails BadSetup {
  claim if succeeds {
    every total: u32 { result.has(total) == totals.has(Int(total)) }
  }

  claim if succeeds { are_rising(result) and not result.has(0) }

  var offered = List<u32>()
  for i, total in totals {
    invariant every other: u32 { offered.has(other) == totals[..i].has(Int(other)) }

    if not (1 <= total <= u32.max_value()) { fail :bad_total(total) }
    offered.push(u32(total))
  }

  offered.sort()
  offered.dedup()
  offered
}

fn bounds_of(totals: [u32], ranker: Ranker) -> List<Nat> {
  claim result.size == totals.size + 1
  claim every level, bound in result {
    bound.value() == first_index(ranker.outcomes(), totals, level)
  }

  var bounds: List<Nat> = [Nat.zero()]
  for level, total in totals { bounds.push(bounds[level].add(ranker.arrangements(total))) }

  bounds
}
