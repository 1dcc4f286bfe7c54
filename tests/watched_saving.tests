import codec as text_codec
import fewbits { Rate, Rows }
import ./bounces { bounces, five_rows, hard_bounces, watching }

test "rows load under the same rates and lines, listed in any order" {
  saved = five_rows()
  codec = watching([hard_bounces, Rate { outcomes: [3, 2, 3], lines: [0.05, 0.02, 0.02] }])
  loaded = Rows.from_bytes(codec, saved.to_bytes())
  for row in 0..=5 { expect loaded.get(row) == saved.get(row) }

  delayed = Rate { outcomes: [1], lines: [0.1] }
  bytes = Rows.new(watching([delayed, hard_bounces])).to_bytes()
  expect Rows.from_bytes(watching([hard_bounces, delayed]), bytes).size() == 0
}

test "rows don't load under other rates or lines" {
  others: List<List<Rate>> = [
    [],
    [bounces],
    [Rate { ..bounces, lines: [0.03, 0.05] }, hard_bounces],
    [Rate { ..bounces, lines: [0.02] }, hard_bounces],
    [Rate { ..bounces, lines: [0.01] }, Rate { ..hard_bounces, lines: [0.02, 0.05] }],
    [bounces, Rate { ..hard_bounces, outcomes: [2] }],
    [bounces, hard_bounces, Rate { outcomes: [0, 1, 2, 3], lines: [0.5] }],
  ]
  bytes = five_rows().to_bytes()
  for rates in others {
    expect Rows.from_bytes(watching(rates), bytes) fails :other_codec
  }
}

test "rows that were saved before there were rates load only with none" {
  hex = "4657423104000000000000000400000010000000400000000001000000040000020000000000000004000000"
    + "0000000004000000000000001a00000000000000c477eb0200000000190188df"
  bytes = text_codec.from_hex(hex) else panic("that's hex")
  loaded = Rows.from_bytes(watching([]), bytes)
  expect loaded.get(0)?.shares == [12, 4, 0, 0] and loaded.get(1)?.shares == [61, 2, 1, 0]
  expect loaded.to_bytes() == bytes
  expect Rows.from_bytes(watching([bounces, hard_bounces]), bytes) fails :other_codec
}

test "rates add these words to the saved bytes, and no bits to a row" {
  watched = five_rows()
  var plain = Rows.new(watching([]))
  watched.each((_, found) => plain.push_shares(found.shares))
  expect watched.bit_size() == plain.bit_size()

  var expected = copy "FWB1".bytes
  for word in [u64(0), 2, 1, 3, 1, F64(0.01).bits()] { expected.put_le64(word) }
  for word in [u64(2), 2, 3, 2, F64(0.02).bits(), F64(0.05).bits()] { expected.put_le64(word) }
  (bytes, plain_bytes) = (watched.to_bytes(), plain.to_bytes())
  expected.extend(plain_bytes[4..plain_bytes.size - 4])
  expect bytes[..bytes.size - 4] == expected
}
