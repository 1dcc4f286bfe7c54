// A deliverability team's codec, for the tests of watched rates. The outcomes are delivered,
// delayed, soft bounce and hard bounce.

import fewbits { Codec, Rate, Rows }

pub const bounces = Rate { outcomes: [2, 3], lines: [0.02, 0.05] }
pub const hard_bounces = Rate { outcomes: [3], lines: [0.01] }

pub fn watching(rates: [Rate], totals: [Int] = [16, 64, 256, 1024], limit: F64 = 0.01) -> Codec {
  Codec.new(4, totals, limit, rates: rates)
}

pub fn five_rows() -> Rows {
  var rows = Rows.new(watching([bounces, hard_bounces]))
  rows.push([75.0, 25.0, 0.0, 0.0])
  rows.push([95.0, 3.0, 2.0, 0.0])
  rows.push([9000.0, 801.0, 98.0, 101.0])
  rows.push([900.0, 50.0, 40.0, 10.0])
  rows.push_shares([61, 2, 1, 0])
  rows
}
