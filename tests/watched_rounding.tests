import big { Nat }
import fewbits { Codec, Rate, Rows }
import random
import ../core/plain
import ../core/samples
import ./bounces { bounces, hard_bounces, watching }
import ./helpers { Answer, answer }

test "a rate that's on its line stays on or over it" {
  codec = watching([bounces, hard_bounces])
  chances = each([95.0, 3.0, 2.0, 0.0], [0.95, 0.03, 0.02, 0.0])
  rounded = codec.round(chances)
  expect rounded.total == 64 and rounded.shares == [60, 2, 2, 0]
  expect rounded.loss.is_near(0.003509, 1e-6)
  expect codec.pack(chances) == Nat.from_u64(48_742)

  expect watching([]).round(chances).shares == [61, 2, 1, 0]
  expect watching([]).pack(chances) == Nat.from_u64(48_806)
  expect codec.pack_shares([61, 2, 1, 0]) == Nat.from_u64(48_806)

  pair = Codec.new(2, [40, 100], 0.01, rates: [Rate { outcomes: [1], lines: [0.03] }])
  expect pair.round([0.97, 0.03]).shares == [38, 2]
}

test "one rate inside another" {
  codec = watching([bounces, hard_bounces])
  expect codec.round([9000.0, 801.0, 98.0, 101.0]).shares == [230, 21, 2, 3]
  expect codec.round([9000.0, 801.0, 101.0, 98.0]).shares == [230, 21, 3, 2]
}

test "a rate of all the outcomes changes no shares, and is always in its top band" {
  codec = watching([Rate { outcomes: [0, 1, 2, 3], lines: [0.5, 0.999] }])
  counts = [95.0, 3.0, 2.0, 0.0]
  expect codec.round(counts).shares == [61, 2, 1, 0]
  expect codec.pack(counts) == Nat.from_u64(48_806)

  var rows = Rows.new(codec)
  rows.push(counts)
  smaller = rows.shrunk(0.1)
  expect smaller.get(0)?.shares == [14, 1, 1, 0]
  expect rows.reaching(rate: 0, band: 2) == [0] and smaller.reaching(rate: 0, band: 2) == [0]
}

test "a total whose best placing is out of order is rejected, unless it's the largest" {
  chances = [9599.0, 201.0, 200.0, 0.0]
  expect watching([bounces, hard_bounces]).round(chances).shares == [982, 21, 21, 0]

  rounded = watching([bounces, hard_bounces], [64, 256]).round(chances)
  expect rounded.shares == [244, 6, 6, 0] and rounded.loss.is_near(0.0007779, 1e-7)

  one_line = Rate { outcomes: [2, 3], lines: [0.02] }
  expect watching([one_line], [16, 64, 256]).round(chances) == rounded

  larger = watching([bounces, hard_bounces], [16, 64, 256, 1024, 4096])
  expect larger.round(on_the_line).shares == [3975, 40, 40, 41]
}

// Its best placing of 1,024 is 994, 10, 9, 11.
const on_the_line = [9705.0, 97.0, 98.0, 100.0]

test "one share of the largest total moves to restore the order, and the alarm is kept" {
  codec = watching([bounces, hard_bounces])
  rounded = codec.round(on_the_line)
  expect rounded.shares == [995, 9, 9, 11] and rounded.loss.is_near(0.0001856, 1e-7)
  expect codec.pack(on_the_line) == Nat.from_u64(177_181_543)

  var rows = Rows.new(codec)
  rows.push(on_the_line)
  loaded = Rows.from_bytes(codec, rows.to_bytes())
  expect loaded.reaching(rate: 1, band: 1) == [0]
  expect loaded.shrunk(0.05).get(0)?.shares == [249, 2, 2, 3]
}

test "the share that moves goes to the earlier of two equally likely outcomes" {
  rates = [Rate { ..bounces, outcomes: [3, 4] }, Rate { ..hard_bounces, outcomes: [4] }]
  codec = Codec.new(5, [16, 64, 256, 1024], 0.01, rates: rates)
  expect codec.round([9705.0, 9705.0, 194.0, 196.0, 200.0]).shares == [498, 497, 9, 9, 11]
}

test "the limit still applies once a share has moved" {
  codec = watching([bounces, hard_bounces], limit: 0.0001)
  expect answer(() => codec.round(on_the_line).shares) is :refused(:too_lossy(loss))
    and loss.is_near(0.0001856, 1e-7)
  expect codec.pack(on_the_line) fails :too_lossy(_)
  expect codec.round_lossy(on_the_line).shares == [995, 9, 9, 11]
}

// Its best placing of 256 is 240, 5, 5, 6.
test "the largest total is unusable if its order would take two moves" {
  codec = watching([Rate { outcomes: [3], lines: [0.02] }], [64, 256])
  expect codec.round_lossy([9398.0, 201.0, 201.0, 200.0]) fails :no_usable_total
}

test "offering a larger total ends that refusal" {
  codec = watching([Rate { outcomes: [3], lines: [0.02] }], [64, 256, 1024])
  counts = [9398.0, 201.0, 201.0, 200.0]
  expect codec.round(counts).shares == [961, 21, 21, 21]
  expect codec.pack(counts) == Nat.from_u64(172_068_238)
}

test "a tie goes to the earlier outcome, if the bands allow" {
  expect watching([bounces, hard_bounces]).round([96.0, 2.0, 2.0, 0.0]).shares == [61, 1, 2, 0]

  codec = watching([Rate { outcomes: [2, 3], lines: [0.02] }], [1024])
  expect codec.round([98.0, 0.0, 1.0, 1.0]).shares == [1003, 0, 11, 10]
}

test "a table that's too lossy within its bands is only rounded on request" {
  codec = watching([bounces, hard_bounces], [16, 64], 0.001)
  chances = [95.0, 3.0, 2.0, 0.0]
  expect answer(() => codec.round(chances).shares) is :refused(:too_lossy(loss))
    and loss.is_near(0.003509, 1e-6)
  expect codec.round_lossy(chances).shares == [60, 2, 2, 0]
}

test "a table with no usable total is refused at once, however many rows there are" {
  codec = watching([bounces, hard_bounces], [16, 64], 1.0)
  var rows = Rows.new(codec)
  for _ in 0..1000 { rows.push([95.0, 3.0, 2.0, 0.0]) }

  chances = [9500.0, 350.0, 120.0, 30.0]
  expect rows.push(chances) fails :no_usable_total
  expect codec.round(chances) fails :no_usable_total
  expect codec.round_lossy(chances) fails :no_usable_total
  expect codec.pack(chances) fails :no_usable_total

  loaded = Rows.from_bytes(codec, rows.to_bytes())
  expect rows.size() == 1000 and loaded.size() == 1000
  for row in 0..1000 {
    expect rows.get(row)?.shares == [60, 2, 2, 0] and loaded.get(row) == rows.get(row)
  }
}

test "a table that's bad without rates is refused for the same reason with them" {
  codec = watching([bounces], [3])
  expect codec.pack([1.0]) fails :wrong_size(1)
  expect codec.pack([1.0, 1.0, F64.nan(), 0.0]) fails :bad_chance(2)
  expect codec.pack([0.0, 0.0, 0.0, 0.0]) fails :nothing_possible
  expect codec.pack([1.0, 1.0, 1.0, 1.0]) fails :too_many_possible
}

test "the total is the smallest usable within the limit, or 1e-12 of the least loss" (seed: Int) {
  var rng = random.new(seed)
  (outcomes, limit) = (1 + rng.below(4), (-7.0 * rng.float()).exp())
  chances = samples.even(edit rng, outcomes)
  rates = samples.rates_for(edit rng, chances)
  codec = Codec.new(outcomes, [1, 2, 3, 5, 8, 9, 14], limit, rates: rates)
  usable = plain.usable_shares(rates, chances, codec.totals)
  if usable.is_empty() {
    expect codec.round_lossy(chances) fails :no_usable_total
  } else if usable.first_where(shares => plain.loss(chances, shares) <= limit) is some(first) {
    expect codec.round(chances).shares == first
  } else {
    expect codec.round(chances) fails :too_lossy(_)
    closest = codec.round_lossy(chances)
    least = usable.map(shares => plain.loss(chances, shares)).min() else panic("one is usable")
    expect closest.shares
      == usable.first_where(shares => plain.loss(chances, shares) <= least + 1e-12)
    expect closest.loss.is_near(plain.loss(chances, closest.shares), 1e-12)
  }
}

test "a table near its lines gets the shares from trying every placing and move" (seed: Int) {
  var rng = random.new(seed)
  for _ in 0..6 {
    outcomes = 3 + rng.below(3)
    chances = samples.crowded(edit rng, outcomes)
    rates = copy samples.rates_for(edit rng, chances).first_items(2)
    totals = List.filled_by(2, _ => outcomes + rng.below(30 / outcomes))
    codec = Codec.new(outcomes, totals, F64.infinity(), rates: rates)
    usable = plain.usable_shares(rates, chances, codec.totals)
    expected: Answer<List<u32>> = if usable.is_empty() {
      :refused(:no_usable_total)
    } else {
      :given(usable[0])
    }

    var rows = Rows.new(codec)
    expect answer(() => codec.round(chances).shares) == expected
    expect answer(() => codec.round_lossy(chances).shares) == expected
    expect answer(() => packed(codec, chances)) == expected
    expect answer(() => pushed(edit rows, chances)) == expected
  }
}

test "pack and push store what round gives, in its true bands, or refuse as it does" (seed: Int) {
  var rng = random.new(seed)
  (outcomes, limit) = (1 + rng.below(30), (-8.0 * rng.float()).exp())
  totals = [4, 9, 32, 33, 100, 300]
  tables = List.filled_by(5, _ => samples.any_kind(edit rng, outcomes, u32(totals[rng.below(6)])))
  rates = copy samples.rates_for(edit rng, tables[0]).first_items(1 + rng.below(4))
  codec = Codec.new(outcomes, totals, limit, rates: rates)
  var rows = Rows.new(codec)
  for chances in tables {
    expected = answer(() => codec.round(chances).shares)
    expect answer(() => packed(codec, chances)) == expected
    expect answer(() => pushed(edit rows, chances)) == expected
    if expected is :given(shares) {
      expect plain.bands_of_shares(rates, shares) == plain.bands(rates, chances)
    }
  }
}

fn packed(codec: Codec, chances: [F64]) -> List<u32> {
  index = codec.pack(chances)
  (codec.unpack(index) catch _ { panic("a packed index unpacks") }).shares
}

fn pushed(edit rows: Rows, chances: [F64]) -> List<u32> {
  rows.push(chances)
  (rows.get(rows.size() - 1) else panic("a row was added")).shares
}
