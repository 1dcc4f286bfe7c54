// Rounds lists of probabilities to whole-number shares, and stores each list as one index.

pub module

part setup, search, shortcuts, indexes, rows, bands, shrinking, saving, meaning, laws
part proofs/closest, proofs/indexes, proofs/rows, proofs/shrinking

import big { Nat }
import crc
import masks
import ./core/batch { Batch, batch_size }
import ./core/fields
import ./core/lane_words { value_in }
import ./core/layout { Place }
import ./core/numbering { arrangement_count, rank_of, shares_of }
import ./core/promises { is_rounding, keeps_promises }
import ./core/queue { Queue }
import ./core/quick { QuickRounder }
import ./core/rank_list { RankList }
import ./core/ranking { Ranker }
import ./core/rates as watched
import ./core/rounding { Distribution, Rounder, negligible_loss }
import ./core/vectors { lane_count, lesser }
import ./core/watchlist { Watchlist }
import ./core/words { value }

// A rate to watch: the `outcomes` whose part of a table's sum it is, and its alarm `lines`. Its
// band is the number of lines that it reaches.
pub type Rate = watched.Rate

// Why a rate can't be watched.
pub type RateFault = watched.Fault

// Why a table is refused.
pub type BadTable =
  | wrong_size(Size)  // The number of outcomes that it has.
  | bad_chance(Size)  // The position of one that's negative, infinite or not a number.
  | nothing_possible
  | too_many_possible  // Even the largest total can't give each possible outcome a share.
  | too_lossy(F64)     // The least that any usable total loses.
  | total_not_offered  // Shares that the caller chose don't add up to an offered total.
  | no_usable_total    // No total has shares that rounding may use and that keep every rule.

BadTable is Shown {
  fn text(self) -> Text {
    match self {
      :wrong_size(size) => "the codec isn't for tables of {size} outcomes"
      :bad_chance(outcome) => "the chance of outcome {outcome} is negative or isn't finite"
      :nothing_possible => "no outcome is possible"
      :too_many_possible => "there are more possible outcomes than the largest total has shares"
      :too_lossy(loss) => "no offered total meets the loss limit, and the best loses {loss} bits"
      :total_not_offered => "the shares don't add up to an offered total"
      :no_usable_total =>
        "no offered total keeps the rates in their bands and the outcomes in order"
    }
  }
}

// A table as it's unpacked: its `total`, the `shares` that add up to that, and their `chances()`.
pub type Table = ranking.Table

// A table of whole-number shares, and the information in bits that was lost in rounding to them.
pub data Rounded { total: u32, shares: List<u32>, loss: F64 }

// Packs and unpacks the tables of one size. Make one and keep it, since that computes its counts.
pub type Codec {
  // The offered totals, smallest first.
  pub readonly totals: List<u32>,
  pub readonly max_loss: F64,
  watchlist: Watchlist,
  rounder: Rounder,
  quick: QuickRounder,
  ranker: Ranker,

  // A level is the position of a total among those that are offered. Its arrangements have the
  // indexes from its bound up to the next, in the order of their ranks. The bounds are laid end to
  // end, in as many words each as the last one needs.
  bounds: List<u64>,
  index_width: Size,
}
  claim @quick.offered == @totals and @quick.outcomes == @ranker.outcomes()
  claim @watchlist.outcomes == @ranker.outcomes()
  claim are_rising(@totals) and @totals.size >= 1
  claim every total in @totals {
    1 <= total <= @ranker.largest_total() and @rounder.covers(total)
  }
  claim @index_width >= @ranker.width()
  claim are_bounds(@bounds, @index_width, @ranker.outcomes(), @totals, @totals.size + 1)

// An index of up to this many words is worked on without allocating, as are this many shares.
const words_on_stack = 4
const shares_on_stack = 32

pub fn Codec.outcomes(self) -> Size { @ranker.outcomes() }

// Rounds to the smallest usable total that meets the loss limit. The chances are taken in
// proportion to their sum, so they can also be counts or percentages.
pub fn Codec.round(self, chances: [F64]) -> Rounded fails BadTable {
  claim if succeeds {
    keeps_promises(chances, result.total, result.shares) and @totals.has(result.total)
  }

  claim if succeeds { @keeps_bands(chances, result.shares) }
  claim if succeeds { result.loss <= @max_loss }
  claim if succeeds {
    @is_measured(Distribution.of(chances), result.total, result.shares, result.loss)
  }

  claim succeeds == @meets_limit(chances)
  claim never panics
  claim terminates
  claim if @can_round(chances) { succeeds or fails :too_lossy(_) }
  claim if fails :too_lossy(least) { @is_least_from(Distribution.of(chances), 0, least) }
  claim if succeeds { @has_no_smaller_fit(Distribution.of(chances), result.total) }

  @check_table(chances)
  var shares = @blank_shares()
  fit = @fit_or_refuse(Distribution.of(chances), edit shares)
  Rounded { total: @totals[fit.level], shares, loss: fit.loss }
}

// This is like `round`, but if no total meets the limit, it uses the smallest usable one whose loss
// is within 1e-12 bits of the least.
pub fn Codec.round_lossy(self, chances: [F64]) -> Rounded fails BadTable {
  claim succeeds == @can_round(chances)
  claim if succeeds {
    keeps_promises(chances, result.total, result.shares) and @totals.has(result.total)
  }

  claim if succeeds { @keeps_bands(chances, result.shares) }
  claim if succeeds { (result.loss <= @max_loss) == @meets_limit(chances) }
  claim if succeeds {
    @is_measured(Distribution.of(chances), result.total, result.shares, result.loss)
  }

  claim if succeeds and not @meets_limit(chances) {
    any least: F64 {
      @is_closest_from(Distribution.of(chances), 0, result.total, result.loss, least)
    }
  }

  claim never panics
  claim terminates
  claim if succeeds { @has_no_smaller_fit(Distribution.of(chances), result.total) }

  @check_table(chances)
  var shares = @blank_shares()
  source = Distribution.of(chances)
  fit = @search_within_limit(source, edit shares)
    else @search_closest(source, edit shares)?.fit
    else fail :no_usable_total
  Rounded { total: @totals[fit.level], shares, loss: fit.loss }
}

// Rounds a table as `round` does, and returns its index. The index alone says which total was used,
// and smaller totals have smaller indexes.
pub fn Codec.pack(self, chances: [F64]) -> Nat fails BadTable {
  claim if @meets_limit(chances) { succeeds }
  claim if succeeds {
    @table_of(result.value()) is some(stored)
      and is_faithful(stored, chances)
      and @keeps_bands(chances, stored.shares)
  }

  claim never panics
  claim terminates

  with_scratch([u32(0); shares_on_stack], @outcomes(), (edit shares) => {
    level = @round_into(chances, edit shares)
    @index_of(level, shares)
  })
}

// Refuses chances that no total could hold, whatever the limit and the rates are.
fn Codec.check_table(self, chances: [F64]) fails BadTable {
  claim succeeds == @is_well_formed(chances) and not (fails :too_lossy(_))
  claim never panics

  if chances.size != @outcomes() { fail :wrong_size(chances.size) }
  for i, chance in chances {
    if not rounding.is_weight(chance) { fail :bad_chance(i) }
  }

  if not chances.any(chance => chance > 0.0) { fail :nothing_possible }
  if chances.count(chance => chance > 0.0) > @totals[@totals.size - 1] { fail :too_many_possible }
}

// Lends the first items of an array, or a list that's filled like it if it's too small.
inline fn with_scratch<T: Plain, n, R, E>(
  blank: [T; n],
  size: Size,
  use: fn(edit [T]) -> R fails E,
) -> R fails E {
  var few = copy blank, many = List<T>()
  if size > n { many.grow_to(size, blank[0]) }
  edit scratch = if size > n { many[..] } else { few[..size] }
  use(edit scratch)
}

fn Codec.blank_shares(self) -> List<u32> { List.filled(@outcomes(), u32(0)) }
