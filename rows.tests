// These tests look at a list's private queue. Those that only make public calls are in tests/.

import random
import tasks
import ./core/samples
import ./tests/helpers { tables_in }

// Rows that are long enough for the next push to be queued, if the codec allows that.
fn long_rows(codec: Codec) -> Rows {
  var rows = Rows.new(codec), rng = random.new(1)
  shares = samples.shares(edit rng, codec.outcomes(), codec.totals[0])
  for _ in 0..rows_before_queueing { rows.push_shares(shares) }
  rows
}

test "queued rows read and save like those that were rounded one at a time" (seed: Int) {
  var rng = random.new(seed)
  outcomes = 1 + rng.below(12)
  codec = Codec.new(outcomes, List.filled_by(rng.below(6), _ => 1 + rng.below(99)) + [200], 0.1)
  var rows = long_rows(codec), plain_rows = copy rows
  expect rows.can_queue
  for _ in 0..rng.below(50) {
    chances = samples.any_kind(edit rng, outcomes, codec.totals[rng.below(codec.totals.size)])
    shares = codec.round(chances).shares
    plain_rows.push_shares(shares)
    if rng.below(20) == 0 { rows.push_shares(shares) } else { rows.push(chances) }
    expect rows.size() == plain_rows.size() and rows.get(rows.size() - 1)?.shares == shares
  }

  tables = tables_in(plain_rows)
  expect tables_in(rows) == tables and rows.get(tables.size) is none
  expect rows.bit_size() == plain_rows.bit_size() and rows.to_bytes() == plain_rows.to_bytes()

  wanted = List.filled_by(70, _ => rng.below(tables.size))
  var found = List<(Int, Table)>()
  rows.each_of(wanted, (row, unpacked) => found.push((row, unpacked)))
  expect found == wanted.map(row => (row, tables[row]))
}

test "queued rows are ranked at every width" {
  codec = Codec.new(each(24, 50, 90), [100, 300], 1.0)
  var rng = random.new(5), rows = long_rows(codec)
  for _ in 0..20 {
    chances = samples.skewed(edit rng, codec.outcomes())
    rows.push(chances)
    expect rows.get(rows.size() - 1)?.shares == codec.round(chances).shares
  }

  expect rows.queue.size == 4
  rng = random.new(5)
  for row in rows_before_queueing..rows.size() {
    expect rows.get(row)?.shares == codec.round(samples.skewed(edit rng, codec.outcomes())).shares
  }
}

test "a bad table is refused at once, while others are queued" {
  var rows = long_rows(Codec.new(3, [16, 1024], 0.01))
  rows.push([1.0, 2.0, 1.0])
  before = rows.to_bytes()
  expect rows.queue.size == 1
  expect rows.push([1.0, 2.0]) fails :wrong_size(2)
  expect rows.push([5.0, each(-1e-300, F64.nan(), F64.infinity()), 1.0]) fails :bad_chance(1)
  expect rows.push([0.0, -0.0, 0.0]) fails :nothing_possible
  expect rows.push_shares([1, 1, 1]) fails :total_not_offered
  expect rows.to_bytes() == before
}

// The table that loses most has one outcome that's all but certain, and the others all possible.
test "rows are only queued if the worst table fits" {
  (outcomes, total) = (each(2, 8, 24), each(24, 100, 1024))
  worst = List.filled_by(outcomes, i => if i == 0 { 1.0 } else { 1e-300 })
  loss = Codec.new(outcomes, [total], F64.infinity()).round(worst).loss

  var too_strict = long_rows(Codec.new(outcomes, [total], loss.nextafter(0.0)))
  expect too_strict.push(worst) fails :too_lossy(_)

  var rows = long_rows(Codec.new(outcomes, [total], loss + 1e-8))
  rows.push(worst)
  expect rows.queue.size == 1
    and rows.get(rows.size() - 1)?.shares == rows.codec.round(worst).shares
}

// The lowest limit at which `fits_every_table` lets rows be queued, whatever its formula is.
fn strictest_queueing_codec(outcomes: Int, totals: [Int]) -> Codec {
  var codec = Codec.new(outcomes, totals, 0.0), low = u64(0), high = F64(64).bits()
  while low < high {
    middle = low + (high - low) / 2
    codec.max_loss = F64.from_bits(middle)
    if codec.fits_every_table() { high = middle } else { low = middle + 1 }
  }

  Codec.new(outcomes, totals, F64.from_bits(low))
}

// A few outcomes have nearly all of the chance, so that the others' shares are wasted.
fn wasteful(edit rng: random.Rng, outcomes: Int) -> List<F64> {
  (scale, rarity) = ((400.0 * rng.float() - 200.0).exp(), (-10.0 - 40.0 * rng.float()).exp())
  var weights = List.filled_by(outcomes, _ => scale * rarity * (1.0 + rng.float()))
  for _ in 0..=rng.below(3) { weights[rng.below(outcomes)] = scale * (1.0 + rng.float()) }
  weights
}

test "at the strictest limit that queues, every table is stored as round gives it" (seed: Int) {
  var rng = random.new(seed)
  outcomes = 1 + rng.below(12)
  largest = outcomes + rng.below(1 << rng.below(10))
  codec = strictest_queueing_codec(outcomes, [1 + rng.below(largest), largest])
  var rows = long_rows(codec), model = List<List<u32>>()
  for turn in 0..40 {
    chances = if turn % 2 == 0 {
      wasteful(edit rng, outcomes)
    } else {
      samples.any_kind(edit rng, outcomes, u32(largest))
    }

    model.push(codec.round(chances).shares)
    rows.push(chances)
  }

  loaded = Rows.from_bytes(codec, rows.to_bytes())
  expect rows.can_queue
  for i, shares in model {
    row = rows_before_queueing + i
    expect rows.get(row)?.shares == shares and loaded.get(row)?.shares == shares
  }
}

test "more possible outcomes than shares are refused at once, even with no limit" {
  var rows = long_rows(Codec.new(3, [2], F64.infinity()))
  expect rows.push([1.0, 1.0, 1.0]) fails :too_many_possible
}

// The vector rounder tries hundreds of these totals in turn. A test counts CPU time in steps.
test "queued rows are packed promptly when every total is offered" {
  codec = Codec.new(2, List.filled_by(100_000, i => i + 1), 2e-5)
  chances = [1.0, 0.0001]
  var rows = long_rows(codec)
  for _ in 1..lane_count { rows.push(chances) }
  expect rows.queue.size == lane_count - 1

  limits = tasks.Limits { cpu: :total(200ms) }
  bytes = tasks.isolated(limits: limits, () => rows.to_bytes())
  expect Rows.from_bytes(codec, bytes).get(rows.size() - 1)?.shares == codec.round(chances).shares
}

test "every way to round takes time in proportion to the totals offered, at worst" {
  (outcomes, count) = (each(2, 3, 8), each(5000, 40_000))
  codec =
    Codec.new(outcomes, List.filled_by(count, i => i + 1), 2.0 * F64(outcomes - 1) / F64(count))
  var rng = random.new(outcomes), rows = long_rows(codec)
  tables = List.filled_by(lane_count - 1, _ => samples.skewed(edit rng, outcomes))
  for chances in tables { rows.push(chances) }
  expect rows.queue.size == tables.size

  limits = tasks.Limits { cpu: :total(3us * outcomes * count) }
  bytes = tasks.isolated(limits: limits, () => rows.to_bytes())
  loaded = Rows.from_bytes(codec, bytes)
  for i, chances in tables {
    rounded = tasks.isolated(limits: limits, () => codec.round(chances))
    index = tasks.isolated(limits: limits, () => codec.pack(chances))
    expect codec.unpack(index).shares == rounded.shares
    expect loaded.get(rows_before_queueing + i)?.shares == rounded.shares
  }
}
