// Codecs that offer every total. test/many_totals.sh has their real times.

import big { Nat }
import fewbits { Codec, Rate, Rows }
import random
import tasks
import ../core/samples

const complaints = Rate { outcomes: [7], lines: [0.001] }

fn codec_for(rates: [Rate], limit: F64 = 0.01, largest: Int = 1024) -> Codec {
  Codec.new(8, List.filled_by(largest, i => i + 1), limit, rates: rates)
}

fn counts(row: Int) -> List<F64> {
  [F64(9000 + row % 1000), 350.0, 60.0, 40.0, 25.0, 12.0, 8.0, F64(1 + row % 9)]
}

test "a low line takes the first total that has room under it" {
  var rows = Rows.new(codec_for([complaints]))
  rows.push(counts(0))
  rows.push(counts(999_999))
  for list in [rows, rows.shrunk(0.05)] {
    expect list.get(0)?.shares == [948, 37, 6, 4, 3, 1, 1, 1]
    expect list.get(1)?.shares == [953, 33, 6, 4, 2, 1, 1, 1]
  }

  expect codec_for([complaints], largest: 1000).pack(counts(0)) fails :no_usable_total
}

test "a high line takes the first total that has room over it" {
  codec = codec_for([Rate { outcomes: [0, 1, 2, 3, 4, 5, 6], lines: [0.999] }])
  expect codec.unpack(codec.pack(counts(0))).shares == [947, 37, 6, 4, 3, 1, 1, 1]
}

test "a table that's out of order at most totals is still stored and shrunk" {
  codec = codec_for([Rate { outcomes: [6, 7], lines: [0.005] }])
  chances = [9900.0, 0.0, 0.0, 0.0, 0.0, 48.0, 49.0, 0.1]
  expect codec.round(chances).loss.is_near(0.001636, 1e-6)
  expect "{codec.pack(chances)}" == "31051446484745540678"

  var rows = Rows.new(codec)
  rows.push(chances)
  expect rows.get(0)?.shares == [1015, 0, 0, 0, 0, 4, 4, 1] and rows.bit_size() == 68

  smaller = rows.shrunk(0.05)
  expect smaller.get(0)?.shares == [596, 0, 0, 0, 0, 2, 2, 1] and smaller.bit_size() == 63
}

test "a refusal gives the least loss of all the totals" {
  _ = codec_for([], 0.0001).pack(counts(0)) catch :too_lossy(least) {
    expect least.is_near(0.001054, 1e-6)
    return
  }

  panic("it should be refused")
}

test "rare outcomes take a share each, however tiny they are" {
  var rows = Rows.new(codec_for([]))
  rows.push([9000.0] + List.filled(7, each(1e-9, 2.3e-308, 5e-324)))
  expect rows.get(0)?.shares == [1007, 1, 1, 1, 1, 1, 1, 1]
}

// A test counts CPU time in steps. Placing every total of one table takes over 2 ms of those.
fn expect_prompt(codec: Codec, tables: [List<F64>], time_for_a_table: Duration) {
  limits = tasks.Limits { cpu: :total(time_for_a_table * tables.size) }
  rows = tasks.isolated(limits: limits, () => {
    var added = Rows.new(codec)
    for chances in tables {
      added.push(chances) catch :no_usable_total | :too_lossy(_) {}
    }

    added
  })

  expect tasks.isolated(limits: limits, () => rows.shrunk(0.05)).size() == rows.size()
  tasks.isolated(limits: limits, () => {
    for chances in tables {
      _ = codec.round_lossy(chances) catch :no_usable_total { continue }
    }
  })
}

test "a line near 0 or 1 takes little time, whether or not any total has room" (seed: Int) {
  var rng = random.new(seed)
  (line, rare) = (1.0 / F64(200 + rng.below(1500)), 1 + rng.below(3))
  rate = if rng.below(2) == 0 {
    Rate { outcomes: List.filled_by(rare, i => 7 - i), lines: [line] }
  } else {
    Rate { outcomes: List.filled_by(8 - rare, i => i), lines: [1.0 - line] }
  }

  tables = List.filled_by(200, _ => {
    samples.skewed(edit rng, 8 - rare) + List.filled_by(rare, _ => line * rng.float() / F64(rare))
  })

  expect_prompt(codec_for([rate]), tables, 300us)
}

test "any limit takes little time, whether or not a total meets it" (seed: Int) {
  var rng = random.new(seed)
  limit = if rng.below(8) == 0 { 0.0 } else { (-4.0 - 9.0 * rng.float()).exp() }
  rates: List<Rate> = if rng.below(2) == 0 { [] } else { [complaints] }
  tables = List.filled_by(100, _ => samples.any_kind(edit rng, 8, 5000))

  // At a tight limit the vector code may try every total, and each of its lanes counts as a step.
  expect_prompt(codec_for(rates, limit), tables, 600us)
}
