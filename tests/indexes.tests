import big { Nat }
import fewbits { BadIndex, Codec, Rows, Table }
import ../core/plain

// Stored indexes depend on this order, so it can never change.
test "the indexes, worked by hand" {
  codec = Codec.new(3, [1, 2], 0.0)
  tables: List<List<u32>> = [
    [0, 0, 1],
    [0, 1, 0],
    [1, 0, 0],
    [0, 0, 2],
    [0, 1, 1],
    [1, 0, 1],
    [0, 2, 0],
    [1, 1, 0],
    [2, 0, 0],
  ]
  expect codec.index_count() == Nat.from_u64(9)
  for index, shares in tables {
    expect codec.pack_shares(shares) == Nat.from_u64(u64(index))
    expect codec.unpack(Nat.from_u64(u64(index))) == Table { total: u32(shares.sum()), shares }
  }

  expect codec.unpack(Nat.from_u64(9)) fails BadIndex {}
  expect codec.unpack(Nat.from_limbs([0, 1])) fails BadIndex {}
}

test "an index keeps its meaning when a larger total is offered, but not a smaller one" {
  totals: List<Int> = [16, 64, 256, 1024]
  usual = Codec.new(4, totals, 0.01)
  (above, between) = (Codec.new(4, totals + [4096], 0.01), Codec.new(4, totals + [32], 0.01))
  for codec in [usual, above] {
    expect codec.unpack(Nat.from_u64(48_806)).shares == [61, 2, 1, 0]
    expect codec.unpack(Nat.from_u64(182_918_507)).shares == [1024, 0, 0, 0]
  }

  expect between.unpack(Nat.from_u64(48_806)).shares == [41, 14, 6, 3]

  var rows = Rows.new(usual)
  rows.push_shares([61, 2, 1, 0])
  for codec in [above, between] {
    expect Rows.from_bytes(codec, rows.to_bytes()) fails :other_codec
  }
}

test "shares move to a codec with other totals" {
  shares = Codec.new(4, [16, 64, 256, 1024], 0.01).unpack(Nat.from_u64(48_806)).shares
  expect shares == [61, 2, 1, 0]

  other = Codec.new(4, [16, 32, 64, 256, 1024], 0.01)
  expect other.pack_shares(shares) == Nat.from_u64(55_351)
  expect other.unpack(Nat.from_u64(55_351)).shares == shares

  var rows = Rows.new(other)
  rows.push_shares(shares)
  expect Rows.from_bytes(other, rows.to_bytes()).get(0)?.shares == shares
}

test "shares have to fit the codec" {
  codec = Codec.new(2, [4], 0.0)
  expect codec.pack_shares([4]) fails :wrong_size(1)
  expect codec.pack_shares([2, 1]) fails :total_not_offered
  expect codec.pack_shares([u32.max_value(), 5]) fails :total_not_offered
}

expect Table { total: 8, shares: [6, 0, 2] }.chances() == [0.75, 0.0, 0.25]

// With 34 outcomes, each of these totals' ranks fits in one word, but not all of their indexes do.
test "each total's first and last index, at the edges of a word and of the stack" {
  (outcomes, totals) = each((34, [31, 32, 33, 34]), (32, [1, 5, 64, 65]), (120, [1, 2, 150, 160]))
  codec = Codec.new(outcomes, totals, 0.0)
  var index = Nat.zero()
  for total in codec.totals {
    first = List.filled_by(outcomes, i => if i == outcomes - 1 { total } else { 0 })
    expect codec.pack_shares(first) == index
      and codec.unpack(index) == Table { total, shares: first }

    index = index.add(plain.binomial(total + outcomes - 1, outcomes - 1))
    last = index.checked_sub(Nat.from_u64(1)) else panic("a total has an arrangement")
    expect codec.pack_shares(first.reversed()) == last
    expect codec.unpack(last) == Table { total, shares: first.reversed() }
  }

  expect codec.index_count() == index
  expect codec.unpack(index) fails BadIndex {}
}
