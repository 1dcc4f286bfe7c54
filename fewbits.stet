// Rounds lists of probabilities to whole-number shares, and stores each list as one index.

pub module

part rows, saving

import big { Nat }
import crc
import cursor
import ./core/batch { Batch, batch_size }
import ./core/promises { is_rounding, keeps_promises }
import ./core/queue { Queue }
import ./core/quick { QuickRounder }
import ./core/rank_list { Place, RankList }
import ./core/ranking { Ranker }
import ./core/words
import ./core/rounding { Distribution, Rounder }

// Why a codec can't be made.
pub type BadSetup = no_outcomes | no_totals | bad_total(Int) | bad_loss_limit | counts_too_large

BadSetup is Shown {
  fn text(self) -> Text {
    match self {
      :no_outcomes => "a table needs at least one outcome"
      :no_totals => "no total is offered"
      :bad_total(total) => "the total {total} isn't from 1 to {u32.max_value()}"
      :bad_loss_limit => "the loss limit is negative or isn't a number"
      :counts_too_large => "the precomputed counts would take more than max_memory"
    }
  }
}

// Why a table is refused.
pub type BadTable =
  | wrong_size(Size)  // The number of outcomes that it has.
  | bad_chance(Size)  // The position of one that's negative, infinite or not a number.
  | nothing_possible
  | too_many_possible  // Even the largest total can't give each possible outcome a share.
  | too_lossy(F64)     // The least that any offered total loses.
  | total_not_offered  // Shares that the caller chose don't add up to an offered total.

BadTable is Shown {
  fn text(self) -> Text {
    match self {
      :wrong_size(size) => "the codec isn't for tables of {size} outcomes"
      :bad_chance(outcome) => "the chance of outcome {outcome} is negative or isn't finite"
      :nothing_possible => "no outcome is possible"
      :too_many_possible => "there are more possible outcomes than the largest total has shares"
      :too_lossy(loss) => "no offered total meets the loss limit, and the best loses {loss} bits"
      :total_not_offered => "the shares don't add up to an offered total"
    }
  }
}

pub type BadIndex {}

BadIndex is Shown {
  fn text(self) -> Text { "no table has that index" }
}

// A table as it's unpacked: its `total`, the `shares` that add up to that, and their `chances()`.
pub type Table = ranking.Table

// A table of whole-number shares, and the information in bits that was lost in rounding to them.
pub data Rounded { total: u32, shares: List<u32>, loss: F64 }

// Packs and unpacks the tables of one size. Make one and keep it, since that computes its counts.
pub type Codec {
  // The offered totals, smallest first.
  pub readonly totals: List<u32>,
  pub readonly max_loss: F64,
  rounder: Rounder,
  quick: QuickRounder,
  ranker: Ranker,

  // A level is the position of a total among those that are offered. Its arrangements have the
  // indexes from its bound up to the next, in the order of their ranks. The bounds are laid end to
  // end, in as many words each as the last one needs.
  bounds: List<u64>,
  index_width: Size,
}
  claim @quick.offered == @totals and @quick.outcomes == @ranker.outcomes()

// An index of up to this many words is worked on without allocating, as are this many shares.
const words_on_stack = 4
const shares_on_stack = 32

// max_loss is in bits of Kullback-Leibler divergence. max_memory limits the precomputed counts, in
// bytes, so that a mistyped total is refused and doesn't fill the machine's memory.
pub fn Codec.new(outcomes: Int, totals: [Int], max_loss: F64, max_memory: Int = 1 << 30) -> Codec
    fails BadSetup {
  claim if succeeds {
    result.outcomes() == outcomes and result.max_loss == max_loss
  }

  claim if succeeds {
    every total: u32 { result.totals.has(total) == totals.has(Int(total)) }
  }

  if outcomes < 1 { fail :no_outcomes }
  if max_loss.is_nan() or max_loss < 0.0 { fail :bad_loss_limit }

  offered = checked_totals(totals)
  largest = offered.last() else fail :no_totals
  size = Size.of(outcomes) else fail :counts_too_large
  memory_left = max_memory.checked_sub(Rounder.bytes_needed(largest)) else fail :counts_too_large
  ranker = Ranker.new(size, largest, memory_left) else fail :counts_too_large
  bounds = bounds_of(offered, ranker)
  index_width = bounds[offered.size].limbs.size
  quick = QuickRounder.new(size, offered, max_loss)
  Codec {
    totals: offered,
    max_loss,
    rounder: Rounder.new(largest),
    quick,
    ranker,
    bounds: bounds.flat_map(bound => bound.low_limbs(index_width)),
    index_width,
  }
}

// Returns each total once, smallest first.
fn checked_totals(totals: [Int]) -> List<u32> fails BadSetup {
  claim if succeeds {
    every total: u32 { result.has(total) == totals.has(Int(total)) }
  }

  var offered = List<u32>()
  for i, total in totals {
    invariant every other: u32 { offered.has(other) == totals[..i].has(Int(other)) }

    if not (1 <= total <= u32.max_value()) { fail :bad_total(total) }
    offered.push(u32(total))
  }

  offered.sort()
  offered.dedup()
  offered
}

fn bounds_of(totals: [u32], ranker: Ranker) -> List<Nat> {
  var bounds: List<Nat> = [Nat.zero()]
  for level, total in totals { bounds.push(bounds[level].add(ranker.arrangements(total))) }
  bounds
}

pub fn Codec.outcomes(self) -> Size { @ranker.outcomes() }

// Rounds to the smallest offered total that meets the loss limit. The chances are taken in
// proportion to their sum, so they can also be counts or percentages.
pub fn Codec.round(self, chances: [F64]) -> Rounded fails BadTable {
  claim if succeeds {
    keeps_promises(chances, result.total, result.shares) and @totals.has(result.total)
  }

  claim if succeeds { result.loss <= @max_loss }
  claim succeeds == @meets_limit(chances)

  rounded = @round_lossy(chances)
  if @allows(rounded.loss) { rounded } else { fail :too_lossy(rounded.loss) }
}

// This is like `round`, but if no total meets the limit, it uses the one that loses least.
pub fn Codec.round_lossy(self, chances: [F64]) -> Rounded fails BadTable {
  claim succeeds == @can_round(chances)
  claim if succeeds {
    keeps_promises(chances, result.total, result.shares) and @totals.has(result.total)
  }

  claim if succeeds { (result.loss <= @max_loss) == @meets_limit(chances) }

  var shares = @blank_shares()
  fit = @fit(chances, edit shares)
  Rounded { total: @totals[fit.level], shares, loss: fit.loss }
}

// Rounds a table as `round` does, and returns its index. The index alone says which total was used,
// and smaller totals have smaller indexes.
pub fn Codec.pack(self, chances: [F64]) -> Nat fails BadTable {
  with_scratch([u32(0); shares_on_stack], @outcomes(), (edit shares) => {
    level = @round_into(chances, edit shares)
    @index_of(level, shares)
  })
}

// Returns the index of shares that are already whole.
pub fn Codec.pack_shares(self, shares: [u32]) -> Nat fails BadTable {
  @index_of(@level_of(shares), shares)
}

fn Codec.index_of(self, level: Size, shares: [u32]) -> Nat {
  with_scratch([u64(0); words_on_stack], @index_width, (edit index) => {
    @ranker.rank(shares, edit index[..@ranker.width()])
    words.add(edit index, @bound(level))
    Nat.from_limbs(index)
  })
}

// The index has to come from a codec with the same outcomes and totals, or it means another table.
pub fn Codec.unpack(self, index: Nat) -> Table fails BadIndex {
  claim if succeeds { @is_whole(result) }

  if index.limbs.size > @index_width { fail BadIndex {} }

  with_scratch([u64(0); words_on_stack], @index_width, (edit rank) => {
    for i, limb in index.limbs { rank[i] = limb }
    if not words.is_less(rank, @bound(@totals.size)) { fail BadIndex {} }

    // This search takes no branch on the index.
    var level: Size = 0, span = @totals.size
    while span > 1 {
      level += (span / 2) * Int(not words.is_less(rank, @bound(level + span / 2)))
      span -= span / 2
    }

    words.subtract(edit rank, @bound(level))
    @table_at(level, edit rank)
  })
}

// Every number below this is the index of exactly one table.
pub fn Codec.index_count(self) -> Nat { Nat.from_limbs(@bound(@totals.size)) }

fn Codec.bound(self, level: Size) -> [u64] { @bounds.chunk(level, @index_width) }

// Lends the first items of an array, or a list that's filled like it if it's too small.
inline fn with_scratch<T: Plain, n, R, E>(
  blank: [T; n],
  size: Size,
  use: fn(edit [T]) -> R fails E,
) -> R fails E {
  var few = copy blank, many = List<T>()
  if size > n { many.grow_to(size, blank[0]) }
  edit scratch = if size > n { many[..] } else { few[..size] }
  use(edit scratch)
}

inline fn Codec.table_at(self, level: Size, edit rank: [u64]) -> Table {
  claim @is_whole(result)

  var shares = @blank_shares()
  @ranker.unrank(@totals[level], edit rank, edit shares)
  Table { total: @totals[level], shares }
}

fn Codec.blank_shares(self) -> List<u32> { List.filled(@outcomes(), u32(0)) }

fn Codec.allows(self, loss: F64) -> Bool { loss <= @max_loss }

// Whether the largest total meets the limit for every table. Rounding each chance up to a whole
// number of `spread` shares takes no more than the total, and loses at most log2(total / spread).
fn Codec.fits_every_table(self) -> Bool {
  total = Int(@totals[@totals.size - 1])
  spread = total - @outcomes() + 1

  // The margin is for float error in measuring a loss.
  spread >= 1 and @allows((F64(total) / F64(spread)).log2() + 1e-9)
}

fn Codec.level_of(self, shares: [u32]) -> Size fails BadTable {
  claim succeeds == @is_arrangement(shares)
  claim if succeeds { result < @totals.size and shares.sum() == @totals[result] }

  if shares.size != @outcomes() { fail :wrong_size(shares.size) }
  sum = shares.sum(share => i128(share))
  @totals.find_where(total => total == sum) else fail :total_not_offered
}

// Writes the shares that `round` gives, and returns their level.
fn Codec.round_into(self, chances: [F64], edit shares: [u32]) -> Size fails BadTable {
  require shares.size == @outcomes()

  claim if @meets_limit(chances) { succeeds }
  claim if succeeds { is_rounding(chances, @totals, result, shares) }

  if chances.size == @outcomes() and @quick.round(chances, edit shares) is some(level) {
    return level
  }

  fit = @fit(chances, edit shares)
  if @allows(fit.loss) { fit.level } else { fail :too_lossy(fit.loss) }
}

data Fit { level: Size, loss: F64 }

// Writes the shares for the smallest total that meets the limit, or else for the one that loses
// least.
fn Codec.fit(self, chances: [F64], edit shares: [u32]) -> Fit fails BadTable {
  claim succeeds == @can_round(chances)
  claim if succeeds { @is_fit(result, chances, shares) }
  claim if succeeds { @allows(result.loss) == @meets_limit(chances) }

  if chances.size != @outcomes() { fail :wrong_size(chances.size) }
  for i, chance in chances {
    if not rounding.is_weight(chance) { fail :bad_chance(i) }
  }

  if not chances.any(chance => chance > 0.0) { fail :nothing_possible }
  source = Distribution.of(chances)

  // A larger total can lose more than a smaller one, so a binary search wouldn't do.
  for level, total in @totals {
    if total < source.possible_outcomes or not @allows(@rounder.loss_floor(source, total)) {
      continue
    }

    fit = @fit_at(level, source, edit shares)
    if @allows(fit.loss) { return fit }
  }

  @closest_fit(source, edit shares)
}

fn Codec.closest_fit(self, source: Distribution, edit shares: [u32]) -> Fit fails BadTable {
  claim succeeds == any total in @totals { total >= source.possible_outcomes }
  claim if succeeds { @is_fit(result, source.weights, shares) }

  claim if succeeds {
    @allows(result.loss) == @is_met_by_first(source, @totals.size)
  }

  var closest: Fit? = none
  for level, total in @totals {
    invariant not @is_met_by_first(source, level)
    invariant if closest is some(other) {
      other.level < level and @totals[other.level] >= source.possible_outcomes
    }

    if total < source.possible_outcomes { continue }
    fit = @fit_at(level, source, edit shares)

    // With this, not even a wrong `loss_floor` could get a good table refused.
    if @allows(fit.loss) { return fit }
    if closest is some(other) and other.loss <= fit.loss { continue }
    closest = fit
  }

  best = closest else fail :too_many_possible
  @fit_at(best.level, source, edit shares)
}

fn Codec.fit_at(self, level: Size, source: Distribution, edit shares: [u32]) -> Fit {
  require shares.size == source.weights.size

  claim @is_fit(result, source.weights, shares)
  claim @loss_at(level, source) is some(loss) and identical(loss, result.loss)

  // This shows a proof that the loss doesn't depend on what the shares were.
  shares.fill(0)
  prove shares == List.filled(source.weights.size, u32(0))
  total = @totals[level]
  @rounder.place(source, total, edit shares)
  Fit { level, loss: @rounder.loss(source, total, shares) }
}

// What the exact rounder's shares of a level's total lose, if it has enough. It's for claims to
// use.
fn Codec.loss_at(self, level: Size, source: Distribution) -> F64? {
  total = @totals[level]
  if total < source.possible_outcomes { return none }

  var shares = List.filled(source.weights.size, u32(0))
  @rounder.place(source, total, edit shares)
  @rounder.loss(source, total, shares)
}

// The chances can be rounded, and for some offered total the loss is within the limit.
spec fn Codec.meets_limit(self, chances: [F64]) -> Bool {
  @can_round(chances) and @is_met_by_first(Distribution.of(chances), @totals.size)
}

spec fn Codec.is_met_by_first(self, source: Distribution, levels: Size) -> Bool {
  any level in 0..levels { @loss_at(level, source) is some(loss) and loss <= @max_loss }
}

// There's a share for each outcome, and they add up to an offered total.
spec fn Codec.is_arrangement(self, shares: [u32]) -> Bool {
  shares.size == @outcomes() and any total in @totals { shares.sum() == total }
}

// The chances are finite and not negative, some are possible, and a total has a share for each of
// those.
spec fn Codec.can_round(self, chances: [F64]) -> Bool {
  possible = chances.count(chance => chance > 0.0)
  chances.size == @outcomes()
    and chances.all(chance => chance.is_finite() and chance >= 0.0)
    and any total in @totals { 1 <= possible <= total }
}

spec fn Codec.is_fit(self, fit: Fit, chances: [F64], shares: [u32]) -> Bool {
  fit.level < @totals.size and keeps_promises(chances, @totals[fit.level], shares)
}

// The table has a share for each outcome, and they add up exactly to its total, which is an offered
// one.
spec fn Codec.is_whole(self, unpacked: Table) -> Bool {
  unpacked.shares.size == @outcomes()
    and unpacked.shares.sum() == unpacked.total
    and @totals.has(unpacked.total)
}
