import fewbits { Codec, MissingRow, Rows, Table }
import random
import ../core/plain
import ../core/samples
import ./helpers { tables_in }

test "rows agree with a plain list of rounded tables" (seed: Int) {
  var rng = random.new(seed)
  codec = Codec.new(1 + rng.below(30), [3, 16, 40, 90, 250], 0.05)
  var rows = Rows.new(codec), model = List<Table>()
  for _ in 0..rng.below(70) {
    chances = samples.skewed(edit rng, codec.outcomes())
    rounded = codec.round_lossy(chances)
    if rounded.loss <= 0.05 {
      rows.push(chances)
    } else {
      expect rows.push(chances) fails :too_lossy(_)
      rows.push_shares(rounded.shares)
    }

    model.push(Table { total: rounded.total, shares: rounded.shares })
    expect rows.get(model.size - 1) is some(last)
      and plain.keeps_promises(chances, last.total, last.shares)
  }

  expect rows.size() == model.size and tables_in(rows) == model
  for row, expected in model { expect rows.get(row) == expected }
  expect rows.get(-1) is none and rows.get(model.size) is none
}

test "a row takes the bits of its own total, and a refused one takes none" {
  var rows = Rows.new(Codec.new(2, [3, 1000], 0.0))
  rows.push([1.0, 2.0])
  expect rows.bit_size() == 1 + 2

  expect rows.push([1.0, F64.nan()]) fails :bad_chance(1)
  expect rows.push_shares([1, 1]) fails :total_not_offered
  rows.push([0.999, 0.001])
  expect rows.bit_size() == 3 + 1 + 10
  expect tables_in(rows).map(unpacked => unpacked.shares) == [[1, 2], [999, 1]]
}

test "rows come back in any order, at the edges of a batch" {
  var rng = random.new(3)
  codec = Codec.new(each(5, 40), [4, 30, 200], 0.0)
  size = each(1, 63, 64, 65, 128, 150)
  model = List.filled_by(
    size,
    _ => samples.shares(edit rng, codec.outcomes(), codec.totals[rng.below(3)]),
  )
  var rows = Rows.new(codec)
  for shares in model { rows.push_shares(shares) }
  expect tables_in(rows).map(unpacked => unpacked.shares) == model

  wanted = List.filled_by(size, _ => rng.below(size))
  var visited = List<Int>()
  rows.each_of(wanted, (row, unpacked) => {
    expect unpacked.shares == model[row] and unpacked.total == model[row].sum()
    visited.push(row)
  })

  expect visited == wanted
}

test "no row is visited if one is missing" {
  var rows = Rows.new(Codec.new(1, [1], 0.0)), visits = 0
  rows.push([1.0])
  rows.each_of([], (_, _) => { visits += 1 })
  expect rows.each_of([0, 1], (_, _) => { visits += 1 }) fails MissingRow { row: 1 }
  expect rows.each_of([0, -1], (_, _) => { visits += 1 }) fails MissingRow { row: -1 }
  expect visits == 0
}

type Enough { row: Int }

test "a visit that fails stops the others" {
  var rows = Rows.new(Codec.new(1, [1], 0.0))
  for _ in 0..3 { rows.push([1.0]) }
  expect rows.each((row, _) => if row >= 1 { fail Enough { row } }) fails Enough { row: 1 }
}
