// Chooses the total that a table is rounded to. There are three searches, which run in this order.
//
// - The quick search, in core/quick.stet, is vector code that answers most tables. It gives no
//   loss, so `round` and `round_lossy` don't use it.
// - The limit search goes up the totals, and stops at the first usable one that meets the limit.
// - The closest search only runs if none does. It goes down the totals, to find the least loss and
//   the smallest usable total that's within 1e-12 bits of it.
//
// shortcuts.stet says which totals each of them skips.

part of fewbits

// A usable total's level, and what its shares lose.
data Fit { level: Size, loss: F64 }

// What the closest search has found so far. The least loss may be a larger total's, and is then a
// little under the fit's own.
data Closest { fit: Fit, least_loss: F64 }

// Writes the shares that `round` gives, and returns their level.
fn Codec.round_into(self, chances: [F64], edit shares: [u32]) -> Size fails BadTable {
  require shares.size == @outcomes()

  claim if @meets_limit(chances) { succeeds }
  claim if succeeds {
    is_rounding(chances, @totals, result, shares) and @keeps_bands(chances, shares)
  }

  claim never panics
  claim if @can_round(chances) { succeeds or fails :too_lossy(_) }

  // Bands can only add to a total's loss, so an answer that ignores them stands if it keeps them.
  if chances.size == @outcomes()
      and @quick.round(chances, edit shares) is some(level)
      and @watchlist.are_in_bands(chances, shares) {
    return level
  }

  @check_table(chances)
  @fit_or_refuse(Distribution.of(chances), edit shares).level
}

// Writes the shares of the smallest usable total that meets the limit, or says why there's none.
fn Codec.fit_or_refuse(self, source: Distribution, edit shares: [u32]) -> Fit fails BadTable {
  proved require @can_search(source) and shares.size == @outcomes()

  claim succeeds == @is_met_from(source, 0)
  claim if succeeds {
    @is_fit(result, source.weights, shares) and @allows(result.loss)
  }

  claim if succeeds {
    @is_measured(source, @totals[result.level], shares, result.loss)
  }

  claim if succeeds { @has_no_smaller_fit(source, @totals[result.level]) }
  claim if @watchlist.is_empty() or @has_usable_total(source) { succeeds or fails :too_lossy(_) }
  claim if fails :too_lossy(least) { @is_least_from(source, 0, least) }
  claim never panics

  if @search_within_limit(source, edit shares) is some(fit) { return fit }

  closest = @search_closest(source, edit shares) else fail :no_usable_total
  if @allows(closest.fit.loss) { closest.fit } else { fail :too_lossy(closest.least_loss) }
}

// The limit search. It writes the shares of the total that it finds.
fn Codec.search_within_limit(self, source: Distribution, edit shares: [u32]) -> Fit? {
  proved require @can_search(source) and shares.size == @outcomes()

  claim if result is some(fit) { @is_fit(fit, source.weights, shares) and @allows(fit.loss) }
  claim if result is some(fit) {
    @is_tried(source, fit)
      and @is_measured(source, @totals[fit.level], shares, fit.loss)
      and @has_no_smaller_fit(source, @totals[fit.level])
  } else {
    every level in 0..@totals.size { @limit_search_rejects(source, level) }
  }

  claim never panics

  // A larger total can lose more than a smaller one, so the rest are tried in turn.
  first = @count_too_small(source, @max_loss, @totals.size)
  for level in first..@totals.size {
    invariant every earlier in 0..level { @limit_search_rejects(source, earlier) }

    // Among a few totals, the first that isn't too small usually meets the limit.
    if level > first and source.grain_floor_exceeds(@totals[level], @max_loss) { continue }
    fit = @try_total(level, source, edit shares) else continue
    if @allows(fit.loss) { return fit }
  }

  none
}

// The closest search. It writes the shares of the total that it finds, or returns none if no total
// is usable.
fn Codec.search_closest(self, source: Distribution, edit shares: [u32]) -> Closest? {
  proved require @can_search(source) and shares.size == @outcomes()

  claim (result is not none) == @has_usable_total(source)
  claim if @watchlist.is_empty() { result is not none }
  claim if result is some(closest) { @is_fit(closest.fit, source.weights, shares) }
  claim if result is some(closest) {
    @is_measured(source, @totals[closest.fit.level], shares, closest.fit.loss)
  }

  claim if result is some(closest) { @is_final(source, closest) }
  claim never panics

  closest = try @compare_totals(source, edit shares)

  // The comparison leaves the shares of whichever total it tried last.
  _ = @try_total(closest.fit.level, source, edit shares)
    else panic("the total was usable a moment ago")
  closest
}

// Large totals tend to lose least, so starting there lets the price floor skip most of the rest.
fn Codec.compare_totals(self, source: Distribution, edit scratch: [u32]) -> Closest? {
  proved require @can_search(source) and scratch.size == @outcomes()

  claim (result is not none) == @has_usable_total(source)
  claim if result is some(found) { @is_final(source, found) }
  claim if @watchlist.is_empty() { result is not none }
  claim never panics

  least_total = @watchlist.least_total(source)
  var closest: Closest? = none, left = @totals.size
  while left > 0 and @totals[left - 1] >= least_total {
    // The levels from `left` up are done, and with no rates the first of them was usable.
    invariant @is_searched(source, left, closest)
    invariant if @watchlist.is_empty() and left < @totals.size { closest is not none }

    left -= 1
    if @try_total(left, source, edit scratch) is some(fit) {
      // With this, a good table isn't refused even if the limit search wrongly skipped its total.
      if @allows(fit.loss) { return Closest.of(fit, none) }

      proof @search_takes_fit(source, fit, closest)
      closest = Closest.of(fit, closest)
    } else {
      proof @search_rejects_unusable(source, left, left + 1, closest)
    }

    if closest is some(best) { left = @skip_lossier(source, best, left) }
  }

  // The totals that are left have no room, so what has been found is the answer for them all.
  proof {
    @search_rejects_unusable(source, 0, left, closest)
    @search_ends(source, closest)
  }

  closest
}

// Compares a fit with the closest of the larger totals. That's only preferred if the fit loses
// clearly more than the least.
fn Closest.of(fit: Fit, larger: Closest?) -> Closest {
  other = larger else return Closest { fit, least_loss: fit.loss }
  if fit.loss > other.least_loss + negligible_loss { return other }
  Closest { fit, least_loss: lesser(fit.loss, other.least_loss) }
}

// Writes the shares of one level's total and measures their loss, or returns none if it's unusable.
inline fn Codec.try_total(self, level: Size, source: Distribution, edit shares: [u32]) -> Fit? {
  proved require @can_search(source) and shares.size == @outcomes()
  proved require level < @totals.size and @totals[level] >= @watchlist.least_total(source)

  claim (result is none) == (@loss_at(level, source) is none)
  claim if @watchlist.is_empty() { result is not none }
  claim if result is some(fit) { fit.level == level and @is_fit(fit, source.weights, shares) }
  claim if result is some(fit) {
    @is_tried(source, fit) and @is_measured(source, @totals[level], shares, fit.loss)
  }

  claim never panics

  // This shows a proof that the loss doesn't depend on what the shares were.
  shares.fill(0)
  prove shares == List.filled(source.weights.size, u32(0))
  if not @place_for_rounding(level, source, edit shares) { return none }
  Fit { level, loss: @rounder.loss(source, @totals[level], shares) }
}

// Writes the shares that rounding gives a level's total, and returns whether it's usable.
inline fn Codec.place_for_rounding(
  self,
  level: Size,
  source: Distribution,
  edit shares: [u32],
) -> Bool {
  proved require @can_search(source) and shares.size == @outcomes()
  proved require level < @totals.size and @totals[level] >= source.possible_outcomes

  claim if result {
    keeps_promises(source.weights, @totals[level], shares) and @keeps_bands(source.weights, shares)
  }

  claim if @watchlist.is_empty() { result }
  claim never panics

  total = @totals[level]
  match @watchlist.place(@rounder, source, total, edit shares) {
    :usable => true
    :out_of_bands => false
    // The largest total is a table's last chance, so only it settles for a second best.
    :out_of_order(disorder) => level == @totals.size - 1
      and @watchlist.restore_order(@rounder, source, total, disorder, edit shares)
  }
}

fn Codec.allows(self, loss: F64) -> Bool { loss <= @max_loss }

// Whether the largest total meets the limit for every table. Rounding each chance up to a whole
// number of `spread` shares takes no more than the total, and loses at most log2(total / spread).
// That isn't so if a rate has to stay in its band.
fn Codec.fits_every_table(self) -> Bool {
  claim if result { @has_a_share_for_all() and @watchlist.is_empty() }
  claim never panics

  total = Int(@totals[@totals.size - 1])
  spread = total - @outcomes() + 1

  // The margin is for float error in measuring a loss.
  @watchlist.is_empty() and spread >= 1 and @allows((F64(total) / F64(spread)).log2() + 1e-9)
}
