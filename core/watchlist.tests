import random
import tasks
import ./plain
import ./rates { Rate }
import ./samples

fn placed(watched: [Rate], weights: [F64], total: u32, with_move: Bool = false) -> List<u32>? {
  require weights.all(rounding.is_weight), weights.any(weight => weight > 0.0)

  list = Watchlist.new(weights.size, rates.checked(watched, weights.size))
  var shares = List.filled(weights.size, u32(0))
  (rounder, source) = (Rounder.new(total), Distribution.of(weights))
  is_usable = match list.place(rounder, source, total, edit shares) {
    :usable => true
    :out_of_bands => false
    :out_of_order(disorder) =>
      with_move and list.restore_order(rounder, source, total, disorder, edit shares)
  }

  if is_usable { shares } else { none }
}

test "a total is unusable if no number of its shares is in the band" {
  narrow = [Rate { outcomes: [1], lines: [0.31, 0.39] }]
  expect placed(narrow, [0.65, 0.35], 10) is none
  expect placed(narrow, [0.65, 0.35], 3) == [2, 1]
}

test "a total is unusable if each rate has a range, but they can't add up to it" {
  thirds = List.filled_by(3, i => Rate { outcomes: [i], lines: [0.33] })
  expect placed(thirds, [1.0, 1.0, 1.0], 10) is none
  expect placed(thirds, [1.0, 1.0, 1.0], 100) == [34, 33, 33]
}

test "an outcome that's all but impossible takes the shares that no other may" {
  halves = List.filled_by(2, i => Rate { outcomes: [i], lines: [0.51] })
  expect placed(halves, [1e300, 1e300, 0.0], 9) is none
  thirds = List.filled_by(3, i => Rate { outcomes: [i], lines: [0.34] })
  expect placed(thirds, [1e300, 1e300, 1e300, 0.0, 1e-300], 11) == [3, 3, 3, 0, 2]
  fifths = List.filled_by(5, i => Rate { outcomes: [i], lines: [0.201] })
  expect placed(fifths, [1.0, 1.0, 1.0, 1.0, 1.0, 5e-324, 5e-324], 24) == [4, 4, 4, 4, 4, 2, 2]
}

test "the shares, or the lack of any, are those from trying every placing" (seed: Int) {
  var rng = random.new(seed)
  outcomes = 1 + rng.below(5)
  weights = if rng.below(2) == 0 {
    samples.skewed(edit rng, outcomes)
  } else {
    samples.even(edit rng, outcomes)
  }

  watched = samples.rates_for(edit rng, weights)
  total = u32(outcomes + rng.below(60 / outcomes))
  expect placed(watched, weights, total) == plain.watched_shares(watched, weights, total)
}

test "larger tables keep their bands, and no move of one share that does loses less" (seed: Int) {
  var rng = random.new(seed)
  total = u32(12 + rng.below(2000))
  weights = samples.any_kind(edit rng, 1 + rng.below(12), total)
  watched = samples.rates_for(edit rng, weights)
  shares = placed(watched, weights, total) else return
  bands = plain.bands(watched, weights)
  expect plain.keeps_promises(weights, total, shares)
  expect plain.bands_of_shares(watched, shares) == bands
  for from, share in shares {
    if share <= 1 { continue }
    for to in 0..shares.size {
      var moved = copy shares
      moved[from] -= 1
      moved[to] += 1
      expect plain.loss(weights, moved) >= plain.loss(weights, shares) - 1e-14
        or plain.bands_of_shares(watched, moved) != bands
    }
  }
}

test "no total below the least can keep the bands" (seed: Int) {
  var rng = random.new(seed)
  weights = samples.any_kind(edit rng, 1 + rng.below(8), 300)
  watched = samples.rates_for(edit rng, weights)
  list = Watchlist.new(weights.size, rates.checked(watched, weights.size))
  (source, rounder) = (Distribution.of(weights), Rounder.new(300))
  var shares = List.filled(weights.size, u32(0))
  for total in source.possible_outcomes..min(list.least_total(source), 300) {
    expect list.place(rounder, source, u32(total), edit shares) is :out_of_bands
  }
}

test "the least total is never too large and hardly too small, on a line or within its tolerance" {
  (total, nudge) = (each(3, 49, 1000, 3_000_000), each(-2e-12, 0.0, 0.9e-12))
  low = Rate { outcomes: [1], lines: [(1.0 + 2e-12 + nudge.abs()) / F64(total)] }
  high = Rate { outcomes: [0], lines: [F64(total - 1) / F64(total) * (1.0 + nudge)] }
  for rate in [low, high] {
    least = Watchlist.new(2, rates.checked([rate], 2)).least_total(Distribution.of([1.0, 1e-30]))
    expect plain.bands_of_shares([rate], [u32(total - 1), 1]) == plain.bands([rate], [1.0, 1e-30])
    expect total - 1 - total / 10_000 <= least <= total
  }
}

// Few tables need a move, so this only gives those to the slow model.
test "the move that restores the order is that from trying every one" (seed: Int) {
  var rng = random.new(seed)
  for _ in 0..100 {
    weights = samples.crowded(edit rng, 4 + rng.below(2))
    watched = copy samples.rates_for(edit rng, weights).first_items(2)
    total = u32(weights.size + 2 + rng.below(8))
    if placed(watched, weights, total) is none
        and placed(watched, weights, total, with_move: true) is some(shares) {
      expect shares == plain.largest_shares(watched, weights, total)
    }
  }
}

// The first rate changes hundreds of shares, and the second then puts the last outcomes out of
// order. A test counts CPU time in steps.
test "looking for a move takes time in proportion to the square of the outcomes" {
  weights = List.filled(397, 140.0) + [103.0, 102.0, 101.0]
  watched = [
    Rate { outcomes: List.filled_by(200, i => i), lines: [0.502] },
    Rate { outcomes: [399], lines: [101.0 / weights.sum()] },
  ]

  limits = tasks.Limits { cpu: :total(1us * weights.size * weights.size / 8) }
  expect tasks.isolated(limits: limits, () => placed(watched, weights, 600, with_move: true))
    is none
}
