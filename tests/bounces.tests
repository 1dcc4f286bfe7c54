// A deliverability team's codec, for the tests of watched rates. The outcomes are delivered,
// delayed, soft bounce and hard bounce.

import fewbits { Codec, Rate }

pub const bounces = Rate { outcomes: [2, 3], lines: [0.02, 0.05] }
pub const hard_bounces = Rate { outcomes: [3], lines: [0.01] }

pub fn watching(rates: [Rate], totals: [Int] = [16, 64, 256, 1024], limit: F64 = 0.01) -> Codec {
  Codec.new(4, totals, limit, rates: rates)
}
