import fewbits { Codec, Rows, Table }
import random
import ../core/plain
import ../core/samples
import ./bounces { bounces, five_rows, hard_bounces, watching }

fn bands_after_packing(chances: [F64]) -> (Int, Int) {
  codec = watching([bounces, hard_bounces])
  unpacked = codec.unpack(codec.pack(chances))
  (codec.band(0, unpacked), codec.band(1, unpacked))
}

test bands_after_packing {
  [95.0, 3.0, 2.0, 0.0]        => (1, 0)
  [0.95, 0.03, 0.02, 0.0]      => (1, 0)
  [9000.0, 801.0, 98.0, 101.0] => (0, 1)
  [9000.0, 801.0, 101.0, 98.0] => (0, 0)
  [900.0, 50.0, 40.0, 10.0]    => (2, 1)
}

test "finding the rows in a band or higher" {
  rows = five_rows()
  expect rows.reaching(rate: 0, band: 0) == [0, 1, 2, 3, 4]
  expect rows.reaching(rate: 0, band: 1) == [1, 3]
  expect rows.reaching(rate: 0, band: 2) == [3]
  expect rows.reaching(rate: 1, band: 1) == [2, 3]
  expect Rows.new(rows.codec).reaching(rate: 0, band: 0) == []
}

test "a rate or a band that doesn't exist is refused, as is a table of another size" {
  rows = five_rows()
  expect rows.reaching(rate: 0, band: 3) fails :missing_band(3)
  expect rows.reaching(rate: 1, band: each(-1, 2)) fails :missing_band(_)
  expect rows.reaching(rate: each(-1, 2), band: 0) fails :missing_rate(_)
  expect Rows.new(watching([])).reaching(rate: 0, band: 0) fails :missing_rate(0)
  expect rows.codec.band(2, Table { total: 16, shares: [16, 0, 0, 0] }) fails :missing_rate(2)
  expect rows.codec.band(0, Table { total: 16, shares: [16, 0, 0] }) fails :wrong_size(3)
  expect rows.codec.band(0, Table { total: 16, shares: [16, 0, 0, 0, 0] }) fails :wrong_size(5)
}

test "a table that a caller built goes by the sum of its shares" {
  codec = watching([bounces])
  expect codec.band(0, Table { total: 1024, shares: [97, 0, 3, 0] }) == 1
  expect codec.band(0, Table { total: 0, shares: [0, 0, 0, 0] }) == 0
}

test "loaded rows number their rates as the codec that loaded them does" {
  loaded = Rows.from_bytes(watching([hard_bounces, bounces]), five_rows().to_bytes())
  expect loaded.reaching(rate: 0, band: 1) == [2, 3]
  expect loaded.reaching(rate: 1, band: 1) == [1, 3]
}

test "the rows that are found after saving are those whose chances reached the band" (seed: Int) {
  var rng = random.new(seed)
  outcomes = 1 + rng.below(12)
  rates = samples.rates_for(edit rng, samples.even(edit rng, outcomes))
  codec = Codec.new(outcomes, [16, 100, 500], 0.05, rates: rates)
  rate = rng.below(rates.size)
  var rows = Rows.new(codec), bands = List<Int>()
  for _ in 0..rng.below(150) {
    chances = samples.any_kind(edit rng, outcomes, 100)
    rows.push(chances) catch :too_lossy(_) | :no_usable_total { continue }
    bands.push(plain.band(rates[rate].outcomes, rates[rate].lines, chances))
  }

  loaded = Rows.from_bytes(codec, rows.to_bytes())
  loaded.each((row, unpacked) => { expect codec.band(rate, unpacked) == bands[row] })
  numbers = List.filled_by(bands.size, row => Int(row))
  for band in 0..=plain.band([0], rates[rate].lines, [1.0]) {
    expect loaded.reaching(rate, band) == numbers.filter(row => bands[row] >= band)
  }
}
