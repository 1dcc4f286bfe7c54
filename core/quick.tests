import random
import ./rounding { Distribution, Rounder }
import ./samples

data Answer { level: Size, shares: List<u32>, loss: F64 }

// Tries each total in turn, with the exact rounder.
fn exact_answer(rounder: Rounder, totals: [u32], limit: F64, weights: [F64]) -> Answer? {
  if not weights.all(rounding.is_weight) or not weights.any(weight => weight > 0.0) { return none }

  source = Distribution.of(weights)
  var shares = List.filled(weights.size, u32(0))
  for level, total in totals {
    if total < source.possible_outcomes { continue }
    rounder.place(source, total, edit shares)
    loss = rounder.loss(source, total, shares)
    if loss <= limit { return Answer { level, shares, loss } }
  }

  none
}

// Returns whether the quick rounder gave an answer.
fn expect_same_answer(rounder: Rounder, totals: [u32], limit: F64, weights: [F64]) -> Bool {
  var shares = List.filled(weights.size, u32(7))
  level =
    QuickRounder.new(weights.size, totals, limit).round(weights, edit shares) else return false
  expect exact_answer(rounder, totals, limit, weights) is some(exact)
    and (exact.level, exact.shares) == (level, shares)
  true
}

// Rounds a table in each lane, and returns how many of them got an answer.
fn expect_same_answers(rounder: Rounder, totals: [u32], limit: F64, tables: [List<F64>]) -> Int {
  outcomes = tables[0].size
  var weights = List.filled(outcomes, [0.0; lane_count])
  for lane, each in tables {
    for i, weight in each { weights[i][lane] = weight }
  }

  var slots = List.filled(outcomes, Slot.new())
  var shares = List.filled(outcomes, [u32(7); lane_count])
  found = QuickRounder.new(outcomes, totals, limit).round_together(weights, edit slots, edit shares)
  for lane in 0..lane_count {
    if ((found.sure >> lane) & 1) == 0 { continue }
    exact = exact_answer(rounder, totals, limit, tables[lane]) else panic("it should be refused")
    expect found.levels[lane] == exact.level
    expect shares.map(vector => vector[lane]) == exact.shares
  }

  found.sure.count_ones()
}

fn random_totals(edit rng: random.Rng) -> List<u32> {
  var totals = List.filled_by(1 + rng.below(10), _ => u32(1 + rng.below(1 << rng.below(11))))
  totals.sort()
  totals.dedup()
  totals
}

test "any answer is the exact rounder's" (seed: Int) {
  var rng = random.new(seed)
  totals = random_totals(edit rng)
  rounder = Rounder.new(totals[totals.size - 1])
  for _ in 0..20 {
    weights = samples.any_kind(edit rng, 1 + rng.below(40), totals[rng.below(totals.size)])
    _ = expect_same_answer(rounder, totals, (-9.0 * rng.float()).exp(), weights)
  }
}

test "any answer in a lane is the exact rounder's, whatever is in the others" (seed: Int) {
  var rng = random.new(seed)
  totals = random_totals(edit rng)
  outcomes = 1 + rng.below(40)
  tables = List.filled_by(
    1 + rng.below(lane_count),
    _ => samples.any_kind(edit rng, outcomes, totals[rng.below(totals.size)]),
  )
  rounder = Rounder.new(totals[totals.size - 1])
  _ = expect_same_answers(rounder, totals, (-9.0 * rng.float()).exp(), tables)
}

test "any floats get the exact rounder's answer, or none" (weights: [F64; 3], limit: F64) {
  _ = expect_same_answer(Rounder.new(50), [2, 7, 50], limit.abs().max_ignoring_nan(0.0), weights)
}

test "a close call between two outcomes is never answered wrongly" {
  total = each(u32(9), 64, 1000, 60_000)
  var rng = random.new(total)
  rounder = Rounder.new(total)
  for _ in 0..500 {
    weights = samples.close_call(edit rng, 2 + rng.below(7), total)
    _ = expect_same_answer(rounder, [total], F64.infinity(), weights)
  }
}

// One share changes a price least here, so the margins for float error matter most.
test "ties and close calls are never answered wrongly at the largest totals" {
  total = u32(each(max_total / 4, max_total - 1, max_total))
  var rng = random.new(total), answered = 0
  rounder = Rounder.new(total)
  for _ in 0..20 {
    outcomes = 2 + rng.below(30)
    tables = List.filled_by(lane_count, _ => samples.any_kind(edit rng, outcomes, total))
    answered += expect_same_answers(rounder, [total], 0.01, tables)
    for weights in tables { _ = expect_same_answer(rounder, [total], 0.01, weights) }
  }

  expect answered >= 100
}

test "any answer in a lane is the exact rounder's, among hundreds of totals" {
  var rng = random.new(7), answered = 0
  totals = List.filled_by(600, i => u32(i + 1))
  rounder = Rounder.new(600)
  for outcomes in 2..=9 {
    tables = List.filled_by(lane_count, _ => samples.skewed(edit rng, outcomes))
    answered += expect_same_answers(rounder, totals, 0.02, tables)
  }

  expect answered >= 110
}

test "a loss that's close to the limit is never answered wrongly" (seed: Int) {
  var rng = random.new(seed)
  rounder = Rounder.new(500)
  totals = [u32(40 + rng.below(100)), 500]
  weights = samples.skewed(edit rng, 1 + rng.below(40))
  loss =
    (exact_answer(rounder, totals, F64.infinity(), weights) else panic("any loss will do")).loss
  for gap in [0.0, 1e-12, 1e-8, 1e-7, 1e-6, 1e-5, 1e-4] {
    for limit in [loss + gap, max(loss - gap, 0.0)] {
      _ = expect_same_answer(rounder, totals, limit, weights)
      _ = expect_same_answers(rounder, totals, limit, [weights])
    }
  }
}

// Without this, a rounder that never answered would pass.
test "nearly all ordinary tables are answered, with ties or without" {
  outcomes = each(1, 3, 8, 13, 24, 30)
  var rng = random.new(outcomes), answered = 0
  rounder = Rounder.new(8192)
  for turn in 0..200 {
    weights = if turn % 2 == 0 {
      samples.skewed(edit rng, outcomes)
    } else {
      samples.counts(edit rng, outcomes)
    }

    answered += Int(expect_same_answer(rounder, [4, 16, 64, 256, 1024, 8192], 0.01, weights))
  }

  expect answered >= 190
}

test "nearly all ordinary lanes are answered" {
  outcomes = each(1, 8, 24, 40)
  var rng = random.new(outcomes), answered = 0
  rounder = Rounder.new(8192)
  for _ in 0..10 {
    tables = List.filled_by(lane_count, lane => {
      if lane % 2 == 0 {
        samples.skewed(edit rng, outcomes)
      } else {
        samples.counts(edit rng, outcomes)
      }
    })

    answered += expect_same_answers(rounder, [4, 16, 64, 256, 1024, 8192], 0.01, tables)
  }

  expect answered >= 150
}

test "a total that's too large for 32-bit floats is left to the exact rounder" {
  var shares = [u32(0); 2]
  quick = QuickRounder.new(2, [4, 1 << 30], 0.001)
  expect quick.round([3.0, 1.0], edit shares) == 0 and shares == [3, 1]
  expect quick.round([9.0, 1.0], edit shares) is none
}

// Near 1e-41, the inverse of a sum is too large for a 32-bit float.
test "weights of every size get the exact rounder's answer, or none" {
  var rng = random.new(6)
  rounder = Rounder.new(300)
  for exponent in -50..=40 {
    scale = F64(10).powi(exponent)
    tables = List.filled_by(4, _ => samples.skewed(edit rng, 6).map(weight => weight * scale))
    _ = expect_same_answers(rounder, [8, 300], 0.05, tables)
    for weights in tables { _ = expect_same_answer(rounder, [8, 300], 0.05, weights) }
  }
}

// Every estimate is then off the same way, so these need the most moves.
test "many equal weights are answered within the limit on moves" {
  rounder = Rounder.new(200)
  weights = List.filled(40, 1.0)
  for total in u32(40)..=200 {
    expect expect_same_answer(rounder, [total], 1.0, weights)
    expect expect_same_answers(rounder, [total], 1.0, [weights]) == 1
  }
}
