import random
import ./plain
import ./samples

fn Rounder.shares_of(self, weights: [F64], total: u32) -> List<u32> {
  require weights.all(is_weight), weights.any(weight => weight > 0.0)

  var shares = List.filled(weights.size, u32(0))
  @place(Distribution.of(weights), total, edit shares)
  shares
}

fn rounded(weights: [F64], total: u32) -> List<u32> { Rounder.new(total).shares_of(weights, total) }

test rounded {
  [0.5, 0.25, 0.25], 8          => [4, 2, 2]
  [1.0], 5                      => [5]
  [0.0, 1.0, -0.0], 1           => [0, 1, 0]
  [0.999, 0.0, 0.001], 16       => [15, 0, 1]
  [0.97, 0.01, 0.01, 0.01], 4   => [1, 1, 1, 1]
  [1.7e308, 1.7e308, 5e-324], 9 => [4, 4, 1]
  [5e-324, 1.5e-323], 8         => [2, 6]
}

test "a tie goes to the earlier outcome, unless the later is likelier by even one bit" {
  expect rounded([1.0, 1.0, 1.0], 4) == [2, 1, 1]
  expect rounded([1.0, 1.0, 1.0], 5) == [2, 2, 1]
  expect rounded([1.0, 1.0, 1.0000000000000002], 4) == [1, 1, 2]
}

test "the nearest whole numbers aren't always the best" {
  expect rounded([0.853, 0.147], 10) == [8, 2]
}

test "no arrangement of a small total loses less" (seed: Int) {
  var rng = random.new(seed)
  weights = samples.skewed(edit rng, 1 + rng.below(5))
  total = u32(weights.size + rng.below(9))
  expect plain.loss(weights, rounded(weights, total)) <= plain.least_loss(weights, total) + 1e-12
}

test "the loss is that of placing one share at a time" (seed: Int) {
  var rng = random.new(seed)
  weights = samples.skewed(edit rng, 1 + rng.below(24))
  total = u32(weights.size + rng.below(600))
  shares = rounded(weights, total)
  expected = plain.loss(weights, plain.greedy_shares(weights, total))
  expect plain.keeps_promises(weights, total, shares)
  expect plain.loss(weights, shares).is_near(expected, 1e-12)
  expect Rounder.new(total).loss(Distribution.of(weights), total, shares).is_near(expected, 2e-12)
}

test "huge, tiny and nearly equal weights keep the promises" (seed: Int) {
  var rng = random.new(seed)
  rounder = Rounder.new(80)
  weights = samples.awkward(edit rng, 1 + rng.below(12))
  for total in weights.count(weight => weight > 0.0)..=80 {
    expect plain.keeps_promises(weights, u32(total), rounder.shares_of(weights, u32(total)))
  }
}

test "the rarity floor is never above the loss of its total, or of a smaller one" (seed: Int) {
  var rng = random.new(seed)
  rounder = Rounder.new(60)
  outcomes = 1 + rng.below(12)
  for weights in [samples.skewed(edit rng, outcomes), samples.awkward(edit rng, outcomes)] {
    source = Distribution.of(weights)
    var least = F64.infinity()
    for total in u32(source.possible_outcomes)..=60 {
      least = min(least, rounder.loss(source, total, rounder.shares_of(weights, total)))
      expect rounder.rarity_floor(source, total) <= least
    }
  }
}

expect Rounder.new(16).rarity_floor(Distribution.of([1.0, 1e-9]), 16) > 0.09

test "the grain floor never exceeds a limit that its total meets" (seed: Int) {
  var rng = random.new(seed)
  rounder = Rounder.new(300)
  weights = samples.any_kind(edit rng, 1 + rng.below(12), 300)
  source = Distribution.of(weights)
  for _ in 0..30 {
    total = u32(source.possible_outcomes + rng.below(1 << rng.below(9)))
    loss = rounder.loss(source, total, rounder.shares_of(weights, total))
    expect not source.grain_floor_exceeds(total, loss)
  }
}

// Its best shares lose 7.07e-5 bits.
expect Distribution.of([1.0, 1.0]).grain_floor_exceeds(101, 7e-5)

test "a price floor that's made near one total is under the loss of every other" (seed: Int) {
  var rng = random.new(seed)
  rounder = Rounder.new(100)
  weights = samples.any_kind(edit rng, 1 + rng.below(12), 100)
  source = Distribution.of(weights)
  floor = rounder.price_floor_near(source, u32(1 + rng.below(99)))
  for total in u32(source.possible_outcomes)..=100 {
    expect rounder.price_floor_at(floor, total)
      <= rounder.loss(source, total, rounder.shares_of(weights, total))
  }
}

// In floats, 49 times 1/49 is less than 1.
test "outcomes that all seem too rare for a share get one each" {
  expect rounded(List.filled(49, 1.0), 49) == List.filled(49, u32(1))
}

test "at a large total, moving any one share loses more" {
  var rng = random.new(4)
  rounder = Rounder.new(65_536)
  for _ in 0..50 {
    weights = samples.skewed(edit rng, 8)
    shares = rounder.shares_of(weights, 65_536)
    for from in 0..8 {
      if shares[from] == 0 { continue }
      for to in 0..8 {
        var moved = copy shares
        moved[from] -= 1
        moved[to] += 1
        expect plain.loss(weights, moved) >= plain.loss(weights, shares) - 1e-15
      }
    }
  }
}
