// The shortcuts by which a search skips a total, without placing its shares. A search rejects a
// total if it either skips it, or places its shares and finds that they won't do. search.stet has
// the quick, limit and closest searches, and shrinking.stet has a fourth.
//
// Room: `Watchlist.least_total`
//   Skips    every total with too few shares for the possible outcomes, or for a rate's band.
//   Used by  the limit search, the closest search and shrinking. The quick search only counts the
//            possible outcomes.
//   Proved   with no rates. With rates it's only tested, in core/watchlist.tests.
//
// Rarity floor: `Rounder.rarity_floor`
//   Skips    a total whose rare outcomes alone lose more than the limit, and every smaller total.
//   Used by  the limit search and shrinking. The quick search has `placing.scaled_rarity_floor`.
//   Proved   no. It's tested in core/rounding.tests and core/quick.tests.
//
// Grain floor: `Distribution.grain_floor_exceeds`
//   Skips    one total whose whole shares are too far from the chances to meet the limit.
//   Used by  shrinking, and the limit search once it has tried a total.
//   Proved   no. It's tested in core/rounding.tests.
//
// Price floor: `Rounder.trim_by_price_floor`
//   Skips    a run of totals that each lose over 1e-12 bits more than the least so far.
//   Used by  the closest search.
//   Proved   yes, in core/proofs/price_floor.stet.
//
// A total is "too small" if either of the first two skips it. The floors are in core/floors.stet.
// What the quick search skips is only tested, by comparing its answers with `round`'s.

part of fewbits

// Counts the totals before `end` that are too small. They come first, so this is the level at which
// a search starts.
fn Codec.count_too_small(self, source: Distribution, max_loss: F64, end: Size) -> Size {
  proved require source.weights.size == @outcomes() and end <= @totals.size

  claim result <= end
  claim every level in 0..result { @is_too_small(source, max_loss, level) }
  claim every level in result..end { @totals[level] >= @watchlist.least_total(source) }
  claim never panics

  least_total = @watchlist.least_total(source)
  count_leading(@totals[..end], total => {
    total < least_total or @rounder.rarity_floor(source, total) > max_loss
  })
}

// Each step of a binary search waits for the last, so a few totals are faster to try in turn.
inline fn count_leading(totals: [u32], is_skipped: fn(u32) -> Bool) -> Size {
  if totals.size > 8 { return totals.partition_point(is_skipped) }
  totals.find_where(total => not is_skipped(total)) else totals.size
}

// Skips the last of the levels before `end` while the price floor shows that they can't replace the
// closest fit, and returns how many are left.
fn Codec.skip_lossier(self, source: Distribution, closest: Closest, end: Size) -> Size {
  proved require @can_search(source) and end < @totals.size and @is_searched(source, end, closest)

  claim result <= end and @is_searched(source, result, closest)
  claim never panics

  left = @rounder.trim_by_price_floor(source, @totals[..end], closest.least_loss + negligible_loss)
  proof @search_skips_lossier(source, left, end, closest)
  left
}
