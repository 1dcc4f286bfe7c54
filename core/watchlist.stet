// Places shares so that every watched rate stays in its band.
//
// At one total, a band is a range of shares for a rate's outcomes to hold between them. Rates nest,
// so they form a tree with the whole table at the top. Start from the shares that lose least, and
// adjust each rate into its range, inner ones first, by adding its most valuable shares or removing
// its least valuable. Each further share is worth less than the one before, so every rate then
// holds the best shares for their number. Last of all, the same brings the table back to its total.

part reordering, proofs/reordering

import ./memory { list_bytes }
import ./promises { keeps_order, keeps_possible, keeps_promises }
import ./rates { Watched, Whole, are_within, shares_to_reach, sum_of }
import ./rounding { Distribution, Rounder }

// A node of the tree is a position in `rates`, or one past those for the whole table.
pub type Watchlist {
  pub readonly outcomes: Size,
  pub readonly rates: List<Watched>,

  // The smallest node around each rate, and around each outcome. With no rates, both are empty.
  parents: List<Size>,
  holders: List<Size>,
}
  claim are_within(@rates, @outcomes)
  claim @parents.size == @rates.size and (@rates.size == 0 or @holders.size == @outcomes)
  claim every node, parent in @parents { node < parent }

// The rates come from `rates.checked`.
pub fn Watchlist.new(outcomes: Size, take watched: List<Watched>) -> Watchlist {
  proved require are_within(watched, outcomes)

  claim result.outcomes == outcomes and identical(result.rates, watched)

  top = watched.size
  var parents = List<Size>.filled(top, top)
  var holders = List<Size>.filled(if top == 0 { 0 } else { outcomes }, top)
  for node, rate in reverse watched {
    invariant every holder in holders { holder >= node }

    if rate.outcomes.first() is some(outcome) { parents[node] = holders[outcome] }
    for outcome in rate.outcomes { holders[outcome] = node }
  }

  Watchlist { outcomes, rates: watched, parents, holders }
}

// A `Watched` is a number and two lists.
const words_in_a_rate = 7

pub fn Watchlist.bytes_needed(outcomes: Size, watched: [Watched]) -> Int {
  if watched.is_empty() { return 0 }

  bytes_for(words_in_a_rate * watched.size)
    + bytes_for(watched.size)
    + bytes_for(outcomes)
    + watched.sum(rate => bytes_for(rate.outcomes.size) + bytes_for(rate.lines.size))
}

// Rates have many short lists. The allocator adds more than `list_bytes` allows to the very
// shortest, and up to a half to those of about 1.4 KB.
fn bytes_for(words: Size) -> Int { list_bytes(8, words) + min(32 + 2 * words, 512) }

pub inline fn Watchlist.is_empty(self) -> Bool { @rates.is_empty() }

// Finds a rate by its position in the caller's list.
pub fn Watchlist.rate(self, number: Int) -> read Watched? {
  @rates.first_where(rate => rate.number == number)
}

// The rates and their lines as saved rows record them. saving.stet describes the format.
pub fn Watchlist.words(self) -> List<u64> {
  claim result.is_empty() == @is_empty()
  claim never panics
  claim terminates

  if @is_empty() { return [] }

  var words: List<u64> = [0, u64(@rates.size)]
  for rate in @rates {
    words.push(u64(rate.outcomes.size))
    for outcome in rate.outcomes { words.push(u64(outcome)) }
    words.push(u64(rate.lines.size))
    for line in rate.lines { words.push(line.bits()) }
  }

  words
}

// Every rate is in the same band for the shares as for the weights.
pub spec fn Watchlist.keeps_bands(self, weights: [F64], shares: [u32]) -> Bool {
  every rate in @rates {
    weights.size == @outcomes and shares.size == @outcomes and rate.keeps_band(weights, shares)
  }
}

pub inline fn Watchlist.are_in_bands(self, weights: [F64], shares: [u32]) -> Bool {
  proved require weights.size == @outcomes and shares.size == @outcomes

  claim result == @keeps_bands(weights, shares)

  if @is_empty() { return true }

  (whole, sum) = (Whole.of(weights), sum_of(shares))
  @rates.all(rate => rate.band_of_shares(shares, sum) == rate.band_of_weights(weights, whole))
}

// Every smaller total is unusable. Each possible outcome needs a share, and in a small total those
// alone can put a rate on the wrong side of a line.
pub fn Watchlist.least_total(self, source: Distribution) -> Int {
  proved require source.weights.size == @outcomes

  claim result >= source.possible_outcomes
  claim if @is_empty() { result == source.possible_outcomes }
  claim never panics

  var least: Int = source.possible_outcomes
  if @is_empty() { return least }

  whole = Whole.of(source.weights)
  for rate in @rates {
    band = rate.band_of_weights(source.weights, whole)
    inside = rate.outcomes.count(outcome => source.weights[outcome] > 0.0)
    least = max(least, rate.least_total(band, inside, source.possible_outcomes - inside))
  }

  least
}

// How placing a total's shares ended.
pub type Placing =
  | usable
  | out_of_bands            // No shares of the total keep every band.
  | out_of_order(Disorder)  // The best that do give a likelier outcome fewer than a rarer one.

// Writes the shares that lose least among those that keep every band.
pub fn Watchlist.place(
  self,
  rounder: Rounder,
  source: Distribution,
  total: u32,
  edit shares: [u32],
) -> Placing {
  proved require source.weights.size == @outcomes and shares.size == @outcomes
  proved require 1 <= source.possible_outcomes <= total and rounder.covers(total)

  claim if result is :usable {
    keeps_promises(source.weights, total, shares) and @keeps_bands(source.weights, shares)
  }

  claim if result is :out_of_order(_) {
    keeps_possible(source.weights, shares) and shares.sum() == total
  }

  claim if @is_empty() { result is :usable }
  claim never panics

  rounder.place(source, total, edit shares)
  if @are_in_bands(source.weights, shares) { return :usable }

  unwatched = copy shares
  if not @adjust_into_bands(rounder, source.weights, total, edit shares) { return :out_of_bands }
  if find_disorder(source.weights, unwatched, shares) is some(disorder) {
    return :out_of_order(disorder)
  }

  // The ranges see to this, but a proof can't follow the floats that they come from.
  if @are_in_bands(source.weights, shares) { :usable } else { :out_of_bands }
}

// The shares that a node holds, and its range. It's open if a step may change what it holds.
data Holding { least: Int, held: Int, most: Int, is_open: Bool = false }

// Each step of an adjustment adds one share, or removes one.
type Step = Int where -1 <= it <= 1

fn Holding.has_room(self, step: Step) -> Bool {
  if step > 0 { @held < @most } else { @held > @least }
}

fn Watchlist.adjust_into_bands(
  self,
  rounder: Rounder,
  weights: [F64],
  total: u32,
  edit shares: [u32],
) -> Bool {
  proved require @can_adjust(rounder, weights, total, shares)

  claim keeps_possible(weights, shares)
  claim if result { shares.sum() == total }
  claim never panics

  whole = Whole.of(weights)
  var inner = List<Holding>()
  for rate in @rates {
    (least, most) = range_of(rate, rate.band_of_weights(weights, whole), total)
    if least > most { return false }

    held = rate.outcomes.sum(outcome => i128(shares[outcome]))
    goal = if held < least { least } else if held > most { most } else { Int(held) }
    if not @adjust_node(rounder, weights, total, goal - held, edit inner, edit shares) {
      return false
    }

    inner.push(Holding { least, held: goal, most })
  }

  placed = shares.sum(share => i128(share))
  @adjust_node(rounder, weights, total, total - placed, edit inner, edit shares)
}

spec fn Watchlist.can_adjust(
  self,
  rounder: Rounder,
  weights: [F64],
  total: u32,
  shares: [u32],
) -> Bool {
  not @is_empty()
    and shares.size == @outcomes
    and rounder.covers(total)
    and keeps_possible(weights, shares)
    and every share in shares { share <= total }
}

// The fewest and the most shares of a total that put a rate in a band.
fn range_of(rate: Watched, band: Size, total: u32) -> (Int, Int) {
  least = if band == 0 { 0 } else { shares_to_reach(rate.lines[band - 1], total) }
  most = if band == rate.lines.size {
    Int(total)
  } else {
    shares_to_reach(rate.lines[band], total) - 1
  }

  (least, most)
}

// Changes how many shares the node after `inner` holds, and keeps the earlier nodes in their
// ranges. It returns false if that can't be done.
fn Watchlist.adjust_node(
  self,
  rounder: Rounder,
  weights: [F64],
  total: u32,
  change: i128,
  edit inner: [Holding],
  edit shares: [u32],
) -> Bool {
  proved require @can_adjust(rounder, weights, total, shares) and inner.size <= @rates.size

  claim @can_adjust(rounder, weights, total, shares)
  claim if result { shares.sum() == (old shares).sum() + change }
  claim never panics

  var left = change
  while left != 0 {
    // Each step takes the sum one nearer to its goal.
    invariant shares.sum() + left == (old shares).sum() + change
    decreases max(left, -left)

    step = if left > 0 { 1 } else { -1 }
    @mark_open(step, edit inner)
    outcome = @best_to_adjust(rounder, weights, total, step > 0, inner, shares) else return false
    shares[outcome] = u32(shares[outcome] + step)
    @count_step(@holders[outcome], step, edit inner)
    left -= step
  }

  true
}

fn Watchlist.mark_open(self, step: Step, edit inner: [Holding]) {
  proved require inner.size <= @rates.size

  claim @are_marked(inner, step, 0)
  claim never panics

  for node in reverse 0..inner.size {
    inner[node].is_open = inner[node].has_room(step) and is_open(inner, @parents[node])
  }
}

spec fn Watchlist.are_marked(self, inner: [Holding], step: Step, first: Size) -> Bool {
  inner.size <= @rates.size and every node in first..inner.size {
    if inner[node].is_open {
      inner[node].has_room(step) and is_open(inner, @parents[node])
    }
  }
}

// Counts a share that was added or removed in an open node, and so in each one around that.
fn Watchlist.count_step(self, first: Size, step: Step, edit inner: [Holding]) {
  proved require @are_marked(inner, step, 0) and is_open(inner, first)

  claim never panics

  var node = first
  while node < inner.size {
    invariant @are_marked(inner, step, node) and is_open(inner, node)

    inner[node].held += step
    node = @parents[node]
  }
}

// Whether a node is the one after `inner`, or is inside that with room at every level on the way.
fn is_open(inner: [Holding], node: Size) -> Bool {
  node == inner.size or (node < inner.size and inner[node].is_open)
}

// One share of an outcome is worth its weight times its gain.
data Worth { outcome: Size, weight: F64, gain: F64 }

// The worth of the share that follows some others.
inline fn Worth.of(rounder: Rounder, weights: [F64], outcome: Size, others: u32) -> Worth {
  proved require outcome < weights.size and rounder.covers(others)

  Worth { outcome, weight: weights[outcome], gain: rounder.unit_gain(others) }
}

// Bands can force shares on outcomes whose chances are too small for a float, so worths are
// compared by the ratio of two weights.
inline fn Worth.per(self, weight: F64) -> F64 { @weight / weight * @gain }

// Of two shares that gain the same, the likelier outcome's is worth more, and then the earlier's.
inline fn Worth.exceeds(self, other: Worth) -> Bool {
  scaled = @per(other.weight)
  if scaled != other.gain { return scaled > other.gain }
  if @weight != other.weight { @weight > other.weight } else { @outcome < other.outcome }
}

fn Watchlist.best_to_adjust(
  self,
  rounder: Rounder,
  weights: [F64],
  total: u32,
  is_adding: Bool,
  inner: [Holding],
  shares: [u32],
) -> Size? {
  proved require @can_adjust(rounder, weights, total, shares)

  claim if result is some(i) {
    i < shares.size and can_change(shares[i], total, is_adding) and is_open(inner, @holders[i])
  }

  claim never panics

  var best: Worth? = none
  for i, share in shares {
    if not (can_change(share, total, is_adding) and is_open(inner, @holders[i])) { continue }

    worth = Worth.of(rounder, weights, i, if is_adding { share } else { share - 1 })
    if best is some(other) and worth.exceeds(other) != is_adding { continue }
    best = worth
  }

  best?.outcome
}

fn can_change(share: u32, total: u32, is_adding: Bool) -> Bool {
  if is_adding { 0 < share < total } else { share > 1 }
}

// Two outcomes, of which the likelier has fewer shares.
pub type Disorder { likelier: Size, rarer: Size }

// Only the outcomes whose shares have changed need comparing with the others.
fn find_disorder(weights: [F64], before: [u32], shares: [u32]) -> Disorder? {
  proved require keeps_order(weights, before) and shares.size == weights.size

  claim (result is none) == keeps_order(weights, shares)

  for i, share in shares {
    invariant every k in 0..i { shares[k] == before[k] or is_in_order(weights, shares, k) }

    if share == before[i] { continue }
    for j, other in shares {
      if (weights[i] > weights[j]) & (share < other) { return Disorder { likelier: i, rarer: j } }
      if (weights[i] < weights[j]) & (share > other) { return Disorder { likelier: j, rarer: i } }
    }
  }

  none
}

spec fn is_in_order(weights: [F64], shares: [u32], i: Size) -> Bool {
  i < shares.size and shares.size == weights.size and every j, other in shares {
    not (weights[i] > weights[j] and shares[i] < other)
      and not (weights[i] < weights[j] and shares[i] > other)
  }
}
