// Codecs that offer every total. test/many_totals.sh has their real times.

import fewbits { Codec, Rate, Rows }

const complaints = Rate { outcomes: [7], lines: [0.001] }

fn codec_for(rates: [Rate], limit: F64 = 0.01, largest: Int = 1024) -> Codec {
  Codec.new(8, List.filled_by(largest, i => i + 1), limit, rates: rates)
}

fn counts(row: Int) -> List<F64> {
  [F64(9000 + row % 1000), 350.0, 60.0, 40.0, 25.0, 12.0, 8.0, F64(1 + row % 9)]
}

test "a low line takes the first total that has room under it" {
  var rows = Rows.new(codec_for([complaints]))
  rows.push(counts(0))
  rows.push(counts(999_999))
  for list in [rows, rows.shrunk(0.05)] {
    expect list.get(0)?.shares == [948, 37, 6, 4, 3, 1, 1, 1]
    expect list.get(1)?.shares == [953, 33, 6, 4, 2, 1, 1, 1]
  }

  expect codec_for([complaints], largest: 1000).pack(counts(0)) fails :no_usable_total
}

test "a high line takes the first total that has room over it" {
  codec = codec_for([Rate { outcomes: [0, 1, 2, 3, 4, 5, 6], lines: [0.999] }])
  expect codec.unpack(codec.pack(counts(0))).shares == [947, 37, 6, 4, 3, 1, 1, 1]
}
