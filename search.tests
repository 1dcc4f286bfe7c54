// This test needs a codec's private fields. Those that only make public calls are in tests/.

import random
import ./core/samples
import ./tests/helpers { answer }

test "among many totals, the answer is that from placing every one" (seed: Int) {
  var rng = random.new(seed)
  (outcomes, largest) = (1 + rng.below(10), 10 + rng.below(400))
  chances = samples.any_kind(edit rng, outcomes, u32(largest))
  rates = copy samples.rates_for(edit rng, chances).first_items(rng.below(3))
  limit = if rng.below(4) == 0 { 0.0 } else { (-14.0 * rng.float()).exp() }
  codec = Codec.new(outcomes, List.filled_by(largest, i => i + 1), limit, rates: rates)
  usable = codec.place_every_total(chances)
  least = usable.map(each => each.loss).min() else {
    expect codec.round_lossy(chances) fails :no_usable_total
    return
  }

  most = if least <= limit { limit } else { least + 1e-12 }
  expect codec.round_lossy(chances) == usable.first_where(each => each.loss <= most)
  if least > limit {
    expect answer(() => codec.pack(chances)) == :refused(:too_lossy(least))
    expect answer(() => codec.pack_shares(codec.round(chances).shares))
      == :refused(:too_lossy(least))
  }
}

// Returns the shares of each usable total, and skips none.
fn Codec.place_every_total(self, chances: [F64]) -> List<Rounded> {
  require chances.size == @outcomes()
  require chances.all(rounding.is_weight), chances.any(chance => chance > 0.0)

  source = Distribution.of(chances)
  var usable = List<Rounded>(), shares = @blank_shares()
  for total in @totals.filter(total => total >= source.possible_outcomes) {
    placing = @watchlist.place(@rounder, source, total, edit shares)
    is_mended = total == @totals.last()
      and placing is :out_of_order(disorder)
      and @watchlist.restore_order(@rounder, source, total, disorder, edit shares)
    if placing is :usable or is_mended {
      usable.push(Rounded { total, shares, loss: @rounder.loss(source, total, shares) })
    }
  }

  usable
}
