// The rates that a codec watches, and the band that each is in for a table.

// Some outcomes' part of a table's sum, and its alarm lines. Order and repeats don't matter.
pub data Rate { outcomes: List<Int>, lines: List<F64> }

pub type Fault =
  | no_outcomes
  | no_lines
  | missing_outcome(Int)
  | bad_line(F64)
  // An earlier rate shares an outcome, and neither is a smaller part of the other.
  | overlaps(Size)

Fault is Shown {
  fn text(self) -> Text {
    match self {
      :no_outcomes => "it has no outcomes"
      :no_lines => "it has no lines"
      :missing_outcome(outcome) => "there's no outcome {outcome}"
      :bad_line(line) => "the line {line} isn't strictly between 0 and 1"
      :overlaps(other) => "it overlaps rate {other}, and neither is a smaller part of the other"
    }
  }
}

pub data BadRate { rate: Size, fault: Fault }

// A value still reaches a line if it's short by this much of the line.
const tolerance = 1e-12

// Values and lines are compared at 2^64 times their size, since the tiniest floats have too few
// bits for that tolerance.
const magnification = 18446744073709551616.0

// Weights with a larger sum are scaled down, so that no sum overflows, even once it's magnified.
const largest_plain_sum = 1e280
const huge_sum_scale = 1.0 / (magnification * magnification)

// A rate that has been checked. Its outcomes and its lines rise, with no repeats.
pub type Watched {
  // Its position in the caller's list.
  pub readonly number: Size,
  pub readonly outcomes: List<Int>,
  pub readonly lines: List<F64>,
}
  claim every line in @lines { 0.0 < line < 1.0 }
  claim every j, line in @lines {
    every i in 0..j { @lines[i] < line }
  }

pub spec fn Rate.is_good(self, outcomes: Int) -> Bool {
  @outcomes.size > 0
    and @lines.size > 0
    and (every outcome in @outcomes { 0 <= outcome < outcomes })
    and every line in @lines { 0.0 < line < 1.0 }
}

pub spec fn Watched.stands_for(self, given: Rate) -> Bool {
  (every outcome in @outcomes { given.outcomes.has(outcome) })
    and (every outcome in given.outcomes { @outcomes.has(outcome) })
    and (every line in @lines { given.lines.has(line) })
    and every line in given.lines { @lines.has(line) }
}

// Each of the given rates is there under its own number, and there are no others.
pub spec fn stand_for(rates: [Watched], given: [Rate]) -> Bool {
  (every rate in rates {
    rate.number < given.size and rate.stands_for(given[rate.number])
  })
    and every number in 0..given.size {
      any rate in rates { rate.number == number }
    }
}

pub spec fn are_within(rates: [Watched], outcomes: Int) -> Bool {
  every rate in rates { rate.is_within(outcomes) }
}

pub spec fn Watched.is_within(self, outcomes: Int) -> Bool {
  every outcome in @outcomes { 0 <= outcome < outcomes }
}

// Returns the rates in an order that doesn't depend on the caller's, with each one before any that
// it's inside.
pub fn checked(given: [Rate], outcomes: Int) -> List<Watched> fails BadRate {
  claim if succeeds { result.size == given.size and are_within(result, outcomes) }
  claim if succeeds {
    stand_for(result, given) and every rate in given { rate.is_good(outcomes) }
  }

  claim if given.is_empty() { succeeds }
  claim if every rate in given { rate.is_good(outcomes) } {
    succeeds or fails BadRate { fault: :overlaps(_), .. }
  }

  var rates = List<Watched>()
  for number, rate in given {
    invariant rates.size == number and are_within(rates, outcomes)
    invariant every i, each in rates {
      each.number == i and each.stands_for(given[i]) and given[i].is_good(outcomes)
    }

    rates.push(Watched.new(number, rate, outcomes) catch fault {
      fail BadRate { rate: number, fault }
    })
  }

  rates.shrink_to_fit()
  rates.sort_by(rate => (rate.outcomes.size, rate.outcomes[..]))
  if find_clash(rates) is some((one, other)) {
    fail BadRate { rate: max(one, other), fault: :overlaps(min(one, other)) }
  }

  rates
}

fn Watched.new(number: Size, rate: Rate, outcomes: Int) -> Watched fails Fault {
  claim succeeds == rate.is_good(outcomes)
  claim if succeeds {
    result.is_within(outcomes) and result.number == number and result.stands_for(rate)
  }

  if rate.outcomes.is_empty() { fail :no_outcomes }
  if rate.lines.is_empty() { fail :no_lines }
  for outcome in rate.outcomes {
    if not (0 <= outcome < outcomes) { fail :missing_outcome(outcome) }
  }

  for line in rate.lines {
    if not (0.0 < line < 1.0) { fail :bad_line(line) }
  }

  var members = rate.outcomes.sorted(), lines = rate.lines.sorted_by(line => line)
  members.dedup()
  members.shrink_to_fit()
  lines.dedup()
  lines.shrink_to_fit()
  Watched { number, outcomes: members, lines }
}

// Returns the numbers of two rates that overlap, though neither is a smaller part of the other.
// Going from the largest down, all of a rate's outcomes must have been last seen in the same one.
fn find_clash(rates: [Watched]) -> (Size, Size)? {
  var last_seen = Map<Int, Size>()
  for at, rate in reverse rates {
    seen_in = rate.outcomes.filter_map(outcome => last_seen.get(outcome))
    if seen_in.min() is some(nearest) {
      shared = seen_in.count(other => other == nearest)
      is_inside = shared == rate.outcomes.size and shared < rates[nearest].outcomes.size
      if not is_inside { return (rate.number, rates[nearest].number) }
    }

    for outcome in rate.outcomes { last_seen[outcome] = at }
  }

  none
}

// What's needed of a whole table to find a rate's value in it.
pub type Whole { scale: F64, sum: F64 }

pub fn Whole.of(weights: [F64]) -> Whole {
  sum = weights.sum()
  if sum <= largest_plain_sum { return Whole { scale: 1.0, sum } }
  Whole { scale: huge_sum_scale, sum: weights.sum(weight => weight * huge_sum_scale) }
}

// Floats add up the shares of any total exactly.
pub fn sum_of(shares: [u32]) -> F64 { shares.sum(share => F64(share)) }

pub fn Watched.band_of_weights(self, weights: [F64], whole: Whole) -> Size {
  proved require @is_within(weights.size)

  @band(part_of_weights(@outcomes, weights, whole), whole.sum)
}

pub fn Watched.band_of_shares(self, shares: [u32], sum: F64) -> Size {
  proved require @is_within(shares.size)

  @band(part_of_shares(@outcomes, shares), sum)
}

fn part_of_weights(outcomes: [Int], weights: [F64], whole: Whole) -> F64 {
  proved require every outcome in outcomes { 0 <= outcome < weights.size }

  outcomes.sum(outcome => weights[outcome] * whole.scale)
}

fn part_of_shares(outcomes: [Int], shares: [u32]) -> F64 {
  proved require every outcome in outcomes { 0 <= outcome < shares.size }

  outcomes.sum(outcome => F64(shares[outcome]))
}

pub spec fn Watched.keeps_band(self, weights: [F64], shares: [u32]) -> Bool {
  @band_of_shares(shares, sum_of(shares)) == @band_of_weights(weights, Whole.of(weights))
}

fn Watched.band(self, part: F64, sum: F64) -> Size {
  claim result <= @lines.size
  claim every i, line in @lines { reaches(part, sum, line) == (i < result) }

  prove every j, line in @lines {
    every i in 0..j { least_value(@lines[i]) <= least_value(line) }
  } by {
    least_value_rises(@lines[i], line)
  }

  @lines.partition_point(line => reaches(part, sum, line))
}

inline fn reaches(part: F64, sum: F64, line: F64) -> Bool {
  part * magnification / sum >= least_value(line)
}

inline fn least_value(line: F64) -> F64 { line * magnification * (1.0 - tolerance) }

// The fewest shares of a total that reach a line.
pub fn shares_to_reach(line: F64, total: u32) -> Int {
  below = (line * F64(total)).to_int_clamped(0, total)
  if reaches(F64(below), F64(total), line) { below } else { below + 1 }
}

// No smaller total can put a rate in a band, if it takes this many shares for its own outcomes and
// leaves that many for the others. It errs low, to allow for the tolerance and for float error.
pub fn Watched.least_total(self, band: Size, inside: Size, outside: Int) -> Int {
  claim never panics

  var least = 0.0
  if @lines.get(band) is some(above) { least = F64(inside) / above }
  if @lines.get(band - 1) is some(below) {
    least = max(least, F64(outside) / (1.0 - below + 2.0 * tolerance))
  }

  least.to_int_clamped()
}

proof fn least_value_rises(low: F64, high: F64) {
  require 0.0 < low < high < 1.0

  claim least_value(low) <= least_value(high)
}

// Shares are in the same band when they're taken as weights.
pub proof fn Watched.shares_keep_own_band(self, shares: [u32]) {
  require @is_within(shares.size), shares.size <= 1 << 48

  spec weights = shares.map(share => F64(share))

  claim @keeps_band(weights, shares)

  shares_have_plain_sum(shares)
  parts_are_the_same(@outcomes, shares, Whole.of(weights))
}

// A share is too small to change a float as large as this bound.
proof fn shares_have_plain_sum(shares: [u32]) {
  decreases shares.size

  claim 0.0 <= shares.sum(share => F64(share)) <= 1e30
  claim identical(shares.map(share => F64(share)).sum(), shares.sum(share => F64(share)))

  if shares.size > 0 { shares_have_plain_sum(shares[..shares.size - 1]) }
}

proof fn parts_are_the_same(outcomes: [Int], shares: [u32], whole: Whole) {
  require identical(whole.scale, 1.0)
  require every outcome in outcomes { 0 <= outcome < shares.size }
  decreases outcomes.size

  spec weights = shares.map(share => F64(share))

  claim identical(part_of_weights(outcomes, weights, whole), part_of_shares(outcomes, shares))

  if outcomes.last() is some(last) {
    parts_are_the_same(outcomes[..outcomes.size - 1], shares, whole)
    prove identical(F64(shares[last]) * 1.0, F64(shares[last]))
  }
}
