// Made-up delivery tables. Delivery is the first outcome.
//
// There are two kinds, and neither can stand in for the other. README.md's sizes and
// test/nightly.expected depend on the very tables that each one draws.

import fewbits { Rate }
import random

// Returns the tables end to end. About half are counts, and the others are probabilities.
pub fn tables(edit rng: random.Rng, outcomes: Int, count: Int) -> List<F64> {
  var all = List.filled(count * outcomes, 0.0)
  for row in 0..count {
    edit chances = all.chunk(row, outcomes)
    draw_chances(edit rng, edit chances)
    if rng.below(2) == 0 { count_messages(edit rng, edit chances) }
  }

  all
}

// Returns simpler tables, which bench/main.stet uses. Delivery always weighs 1, and the others are
// spread as in `draw_chances`. None is turned into counts, so they have fewer zeros and take more
// bits.
pub fn weight_tables(edit rng: random.Rng, outcomes: Int, count: Int) -> List<F64> {
  List.filled_by(count * outcomes, i => {
    if i % outcomes == 0 { return 1.0 }
    if rng.below(5) == 0 { 0.0 } else { 0.2 * (-9.9 * rng.float()).exp() }
  })
}

// The outcomes after delivery and delay are bounces, and the later half of those are hard.
pub fn bounce_rates(outcomes: Int) -> List<Rate> {
  bounces = List.filled_by(outcomes - 2, i => i + 2)
  [
    Rate { outcomes: bounces, lines: [0.02, 0.05] },
    Rate { outcomes: bounces[bounces.size / 2..], lines: [0.01] },
  ]
}

// Delivery has 70 to 99.9 percent. A fifth of the other outcomes are impossible, and the rest are
// from 5 to 100,000 times rarer than delivery.
fn draw_chances(edit rng: random.Rng, edit chances: [F64]) {
  loop {
    chances[0] = 1.0
    for edit chance in chances[1..] {
      chance = if rng.below(5) == 0 { 0.0 } else { 1.0 / spread(edit rng, 5.0, 100_000.0) }
    }

    sum = chances.sum()
    for edit chance in chances { chance /= sum }
    if 0.7 <= chances[0] <= 0.999 { return }
  }
}

// Turns chances into the counts of 20 to a million messages. The small ones have zeros and ties.
fn count_messages(edit rng: random.Rng, edit chances: [F64]) {
  messages = spread(edit rng, 20.0, 1_000_000.0).floor()
  for edit chance in chances[1..] { chance = (chance * messages + rng.float()).floor() }
  chances[0] = max(messages - chances[1..].sum(), 0.0)
}

// Each order of magnitude is as likely as the others.
inline fn spread(edit rng: random.Rng, low: F64, high: F64) -> F64 {
  low * ((high / low).ln() * rng.float()).exp()
}
