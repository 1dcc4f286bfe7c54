import random
import ./plain
import ./samples

fn band_of(outcomes: [Int], lines: [F64], weights: [F64]) -> Size {
  rate = Watched.new(0, Rate { outcomes, lines }, weights.size)
  rate.band_of_weights(weights, Whole.of(weights))
}

test band_of {
  [1], [0.02, 0.05], [99.0, 1.0]           => 0
  [1], [0.02, 0.05], [98.0, 2.0]           => 1
  [1, 1], [0.05, 0.02, 0.02], [97.0, 3.0]  => 1
  [2, 1], [0.02, 0.05], [0.95, 0.03, 0.02] => 2
  [0, 1], [0.9999999999999999], [0.1, 0.2] => 1
  [1], [0.4, 0.5, 0.6], [1.7e308, 1.7e308] => 2
  [1], [0.4, 0.5, 0.6], [5e-324, 5e-324]   => 2
  [1], [5e-324], [1.0, 5e-324]             => 1
  [1], [5e-324], [1.5, 5e-324]             => 0
  [1], [5e-324], [5e-324, 0.0]             => 0
}

test "a value may be short by 1e-12 of the line, and no more" {
  line = each(0.9, 0.02, 1e-15)
  for (short, band) in [(0.99e-12, 1), (1.01e-12, 0)] {
    value = line * (1.0 - short)
    expect band_of([0], [line], [value, 1.0 - value]) == band
  }
}

test "bands are those of exact arithmetic, even for huge and tiny weights" (seed: Int) {
  var rng = random.new(seed)
  weights = samples.any_kind(edit rng, 1 + rng.below(8), 100)
  outcomes = List.filled_by(1 + rng.below(4), _ => rng.below(weights.size))
  lines = [5e-324, 1e-310, 1e-300, 1e-9, 0.02, 0.1, 0.25, 1.0 / 3.0, 0.5, 0.9999999999999999]
  expect band_of(outcomes, lines, weights) == plain.band(outcomes, lines, weights)
}

test "the fewest shares that reach a line do, and one fewer don't" {
  total: u32 = each(1, 3, 40, 100, 1024, 4_000_000_000, u32.max_value())
  line = each(
    5e-324,
    0.02,
    0.03,
    0.07,
    0.29,
    1.0 / 3.0,
    0.5000000000004,
    0.500000000001,
    0.9999999999999999,
  )
  rate = Watched.new(0, Rate { outcomes: [0], lines: [line] }, 2)
  for band in 0..2 {
    held = u32(shares_to_reach(line, total) - 1 + band)
    expect rate.band_of_shares([held, total - held], F64(total)) == band
    expect plain.band([0], [line], [F64(held), F64(total - held)]) == band
  }
}

test "rates are refused exactly when two clash, and those two are named" (seed: Int) {
  var rng = random.new(seed)
  for _ in 0..20 {
    sets = List.filled_by(
      rng.below(6),
      _ => List.filled_by(1 + rng.below(1 << rng.below(5)), _ => rng.below(6)),
    )
    _ = checked(sets.map(outcomes => Rate { outcomes, lines: [0.5] }), 6) catch bad {
      expect bad.fault is :overlaps(other)
        and other < bad.rate
        and plain.clash(sets[other], sets[bad.rate])
      continue
    }

    for i, one in sets { expect not sets[..i].any(other => plain.clash(one, other)) }
  }
}
