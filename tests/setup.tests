import bytes
import fewbits { Codec, Rate }
import random
import ./bounces { bounces, hard_bounces, watching }

test "a bad setup is refused" {
  expect Codec.new(each(0, -1), [8], 0.1) fails :no_outcomes
  expect Codec.new(3, [], 0.1) fails :no_totals
  expect Codec.new(3, [8, 0], 0.1) fails :bad_total(0)
  expect Codec.new(3, [8, 1 << 32], 0.1) fails :bad_total(4_294_967_296)
  expect Codec.new(3, [8], each(-0.1, F64.nan())) fails :bad_loss_limit
  expect Codec.new(3, [4_000_000_000], 0.1) fails :counts_too_large
  expect Codec.new(Int.max_value(), [8], 0.1) fails :counts_too_large
  expect Codec.new(3, [1000], 0.1, max_memory: each(1000, Int.min_value())) fails :counts_too_large
}

expect Codec.new(3, [64, 8, 64, 16], 0.1).totals == [8, 16, 64]
expect Codec.new(8, [1024], 0.1, max_memory: 1_000_000).outcomes() == 8

test "a bad rate is refused, and named" {
  expect watching([bounces, Rate { outcomes: [], lines: [0.1] }]) fails :bad_rate(1, :no_outcomes)
  expect watching([Rate { outcomes: [1], lines: [] }, bounces]) fails :bad_rate(0, :no_lines)
  expect watching([Rate { outcomes: [1, 4], lines: [0.1] }]) fails :bad_rate(0, :missing_outcome(4))
  expect watching([Rate { outcomes: [-1], lines: [0.1] }]) fails :bad_rate(0, :missing_outcome(-1))
  for line in [0.0, -0.0, -0.5, 1.0, F64.infinity(), F64.nan()] {
    expect watching([Rate { outcomes: [1], lines: [0.1, line] }]) fails :bad_rate(0, :bad_line(_))
  }
}

test "rates may only share an outcome if one is a smaller part of the other" {
  same = Rate { outcomes: [3, 2, 3], lines: [0.1] }
  expect watching([bounces, same]) fails :bad_rate(1, :overlaps(0))

  delayed_and_soft = Rate { outcomes: [1, 2], lines: [0.1] }
  expect watching([hard_bounces, bounces, delayed_and_soft]) fails :bad_rate(2, :overlaps(1))
  expect watching([bounces, hard_bounces, Rate { outcomes: [1], lines: [0.1] }]).outcomes() == 4
}

expect Codec.new(1 << 50, [8], 0.1, max_memory: 1 << 20, rates: [bounces]) fails :counts_too_large

// The first takes 4.4 MB, and the second 1.3 MB.
test "many outcomes and many totals count toward max_memory" {
  (outcomes, totals, max_memory) =
    each((3000, List.filled(1, 8), 2_000_000), (2, List.filled_by(20_000, i => i + 1), 1_000_000))
  expect Codec.new(outcomes, totals, 0.1, max_memory) fails :counts_too_large
}

test "no codec takes more than max_memory, and none is refused far below it" (seed: Int) {
  var rng = random.new(seed)
  outcome_bits = rng.below(10)
  outcomes = 1 + rng.below(1 << outcome_bits)
  largest = 1 + rng.below(1 << rng.below(15 - outcome_bits))
  totals = List.filled_by(rng.below(2) * rng.below(largest), i => i + 1) + [largest]
  expect_memory_is_limited(outcomes, totals)
}

test "the room that the allocator adds to each list counts toward max_memory" {
  (outcomes, total) = each((1, 15_520), (1, 1_000_000), (3000, 64), (1000, 200))
  expect_memory_is_limited(outcomes, [total])
}

test "rates and their lines count toward max_memory, but repeats don't" (seed: Int) {
  var rng = random.new(seed)
  outcomes = 1 + rng.below(1 << rng.below(7))
  (is_chain, lines, repeats) = (rng.below(2) == 0, 1 + rng.below(1 << rng.below(9)), rng.below(300))
  rates = List.filled_by(1 + rng.below(outcomes), last => Rate {
    outcomes: List.filled_by(last + 1 + repeats, i => if is_chain { min(i, last) } else { last }),
    lines: List.filled_by(lines + repeats, i => 1.0 / F64(2 + i % lines)),
  })

  expect_memory_is_limited(outcomes, [1], rates)
}

fn expect_memory_is_limited(outcomes: Int, totals: [Int], rates: [Rate] = []) {
  size = bytes.memory_size(Codec.new(outcomes, totals, 0.1, rates: rates))
    else panic("it can be measured")
  expect Codec.new(
    outcomes,
    totals,
    0.1,
    max_memory: size - 1,
    rates: rates,
  ) fails :counts_too_large
  expect Codec.new(outcomes, totals, 0.1, max_memory: 8 * size, rates: rates).outcomes() == outcomes
}
