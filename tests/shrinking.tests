import fewbits { BadLimit, Codec, Rate, Rows }
import random
import ../core/plain
import ../core/samples
import ./bounces { bounces, hard_bounces, watching }
import ./helpers { tables_in }

const rare_bounce = [0.9, 0.0999, 0.0, 0.0001]

fn three_rows() -> Rows {
  var rows = Rows.new(watching([]))
  rows.push(rare_bounce)
  rows.push([75.0, 25.0, 0.0, 0.0])
  rows.push([95.0, 3.0, 2.0, 0.0])
  rows
}

fn rows_of(codec: Codec, tables: [List<u32>]) -> Rows {
  var rows = Rows.new(codec)
  for shares in tables { rows.push_shares(shares) }
  rows
}

fn shares_in(rows: Rows) -> List<List<u32>> { tables_in(rows).map(found => found.shares) }

fn reloaded(rows: Rows) -> Rows { Rows.from_bytes(rows.codec, rows.to_bytes()) }

fn loss_between(stored: [u32], shares: [u32]) -> F64 {
  plain.loss(stored.map(share => F64(share)), shares)
}

test "only the rows within the limit move, and the old list is unchanged" {
  rows = three_rows()
  bytes = rows.to_bytes()
  smaller = rows.shrunk(0.02)
  expect shares_in(smaller) == [[57, 6, 0, 1], [12, 4, 0, 0], [61, 2, 1, 0]]
  expect smaller.bit_size() == 48
  expect shares_in(rows) == [[230, 25, 0, 1], [12, 4, 0, 0], [61, 2, 1, 0]]
  expect rows.bit_size() == 54 and rows.to_bytes() == bytes
}

test "a row moves as soon as the limit reaches its loss" {
  expect three_rows().shrunk(0.009258).get(0)?.shares == [230, 25, 0, 1]
  expect three_rows().shrunk(0.009260).get(0)?.shares == [57, 6, 0, 1]
}

test "rows go as small as they can, and later ones have the codec's own limit" {
  var smaller = three_rows().shrunk(each(0.1, F64.infinity()))
  expect shares_in(smaller) == [[13, 2, 0, 1], [12, 4, 0, 0], [14, 1, 1, 0]]
  expect smaller.bit_size() == 36
  smaller.push(rare_bounce)
  expect smaller.get(3)?.shares == [230, 25, 0, 1]
}

test "a limit of 0 moves only the rows that lose nothing" {
  rows = rows_of(watching([]), [[768, 192, 64, 0], [767, 193, 64, 0]])
  expect shares_in(rows.shrunk(each(0.0, -0.0))) == [[12, 3, 1, 0], [767, 193, 64, 0]]
  expect shares_in(rows.shrunk(0.02)) == [[12, 3, 1, 0], [12, 3, 1, 0]]
}

// At 8, 8 the first row loses about 6.6e-13 bits, and the second about 1.5e-12.
test "a loss below 1e-12 bits counts as none" {
  codec = Codec.new(2, [16, 4_194_304], 0.01)
  rows = rows_of(codec, [[2_097_154, 2_097_150], [2_097_155, 2_097_149]])
  expect shares_in(rows.shrunk(0.0)) == [[8, 8], [2_097_155, 2_097_149]]
}

test "a second shrinking measures from the first one's shares" {
  once = three_rows().shrunk(0.05)
  expect once.get(0)?.shares == [57, 6, 0, 1]
  expect reloaded(once).shrunk(0.05).get(0)?.shares == [14, 1, 0, 1]
  expect loss_between([57, 6, 0, 1], [14, 1, 0, 1]).is_near(0.04633, 1e-5)
  expect plain.loss(rare_bounce, [14, 1, 0, 1]).is_near(0.103, 1e-3)
}

test "the loss from the first chances can be more than both limits together" {
  expect three_rows().shrunk(0.01).get(0) is some(found)
    and plain.loss(rare_bounce, found.shares).is_near(0.022, 1e-4)
}

test "queued rows are shrunk too, and so is an empty list" {
  count = each(0, 1000)
  var rows = Rows.new(watching([]))
  for _ in 0..count { rows.push(rare_bounce) }

  smaller = rows.shrunk(0.02)
  expect smaller.size() == count and shares_in(smaller).all(shares => shares == [57, 6, 0, 1])

  // From the chances that are queued, those shares would lose more than this.
  expect rows.shrunk(0.01).to_bytes() == smaller.to_bytes()
}

test "a limit that's negative or isn't a number is refused" {
  rows = each(three_rows(), Rows.new(watching([])))
  bytes = rows.to_bytes()
  expect rows.shrunk(each(-0.01, -5e-324, -F64.infinity(), F64.nan())) fails BadLimit {}
  expect rows.to_bytes() == bytes
}

test "shrunk rows keep their rates" {
  codec = watching([bounces, hard_bounces])
  smaller = rows_of(codec, [[800, 120, 72, 32], [1000, 24, 0, 0]]).shrunk(0.005)
  expect shares_in(reloaded(smaller)) == [[50, 7, 5, 2], [62, 2, 0, 0]]
  expect Rows.from_bytes(watching([]), smaller.to_bytes()) fails :other_codec
}

test "a row only shrinks as far as its bands allow" {
  rows = rows_of(watching([bounces, hard_bounces]), [[972, 31, 21, 0], [900, 123, 0, 1]])
  expect shares_in(rows.shrunk(F64.infinity())) == [[60, 2, 2, 0], [224, 31, 0, 1]]
}

// The best shares of 16 are 8, 7, 1, 0 or 7, 8, 1, 0, and each is out of order for one of these.
test "equal shares stay equal, since either outcome may have been the likelier" {
  var rows = Rows.new(watching([], limit: 0.001))
  rows.push([468.0, 470.0, 62.0, 0.0])
  rows.push([470.0, 468.0, 62.0, 0.0])
  rows.push_shares([30, 30, 4, 0])
  expect shares_in(rows).all(shares => shares == [30, 30, 4, 0])
  expect rows.shrunk(F64.infinity()).to_bytes() == rows.to_bytes()
}

test "a total that would split a tie, or has too few shares, is rejected for the next" {
  rows = rows_of(watching([], [2, 16, 64, 256]), [[120, 16, 120, 0], [0, 128, 0, 128]])
  expect shares_in(rows.shrunk(F64.infinity())) == [[30, 4, 30, 0], [0, 1, 0, 1]]
}

test "a band doesn't split a tie either" {
  rows = rows_of(watching([bounces]), [[982, 21, 21, 0]])
  expect rows.codec.round([982.0, 21.0, 21.0, 0.0]).shares == [61, 1, 2, 0]
  expect shares_in(rows.shrunk(0.01)) == [[982, 21, 21, 0]]
}

fn any_limit(edit rng: random.Rng) -> F64 {
  match rng.below(6) {
    0 => 0.0
    1 => F64.infinity()
    else => (-8.0 * rng.float()).exp()
  }
}

// Half of the time there are none.
fn any_rates(edit rng: random.Rng, weights: [F64]) -> List<Rate> {
  if rng.below(2) == 0 { return [] }
  samples.rates_for(edit rng, weights).first_items(3)
}

test "a row shrinks to the shares from trying every placing" (seed: Int) {
  var rng = random.new(seed)
  (outcomes, limit) = (1 + rng.below(4), any_limit(edit rng))
  totals = [1, 2, 3, 5, 8, 9, 14, 72]
  stored = samples.shares(edit rng, outcomes, u32(totals[4 + rng.below(4)]))
  rates = any_rates(edit rng, stored.map(share => F64(share)))
  codec = Codec.new(outcomes, totals, any_limit(edit rng), rates: rates)
  expected = plain.shrunk(rates, codec.totals, stored, limit)
  expect shares_in(rows_of(codec, [stored]).shrunk(limit)) == [expected]
}

test "however often rows are shrunk, they keep the promises for their first chances" (seed: Int) {
  var rng = random.new(seed)
  outcomes = 1 + rng.below(40)
  rates = any_rates(edit rng, samples.even(edit rng, outcomes))
  var rows = Rows.new(Codec.new(outcomes, [4, 9, 32, 33, 60, 100, 300], 0.02, rates: rates))
  var given = List<List<F64>>()
  for _ in 0..4 {
    chances = samples.any_kind(edit rng, outcomes, 100)
    rows.push(chances) catch :too_lossy(_) | :no_usable_total { continue }
    given.push(chances)

    limit = any_limit(edit rng)
    (stored, smaller) = (shares_in(rows), rows.shrunk(limit))
    expect smaller.size() == given.size and smaller.bit_size() <= rows.bit_size()
    for row, shares in shares_in(smaller) {
      expect shares == stored[row] or shares.sum() < stored[row].sum()
      expect loss_between(stored[row], shares) <= limit + 1e-12
      expect plain.keeps_promises(given[row], u32(shares.sum()), shares)
      expect plain.bands_of_shares(rates, shares) == plain.bands(rates, given[row])
    }

    rows = if rng.below(2) == 0 { smaller } else { reloaded(smaller) }
  }
}

test "a limit of 0 finds an exact fit among many totals, despite float error" (seed: Int) {
  var rng = random.new(seed)
  (prime, factor) = ([7, 97, 991][rng.below(3)], u32(2 + rng.below(9)))
  fit = samples.shares(edit rng, 2, u32(prime - 1)) + [1]
  codec = Codec.new(3, List.filled_by(100, i => i + 1) + [prime, prime * factor], 0.01)
  expect shares_in(rows_of(codec, [fit.map(share => share * factor)]).shrunk(0.0)) == [fit]
}
