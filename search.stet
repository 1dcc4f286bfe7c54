// Chooses the total that a table is rounded to.

part of fewbits

// Writes the shares that `round` gives, and returns their level.
fn Codec.round_into(self, chances: [F64], edit shares: [u32]) -> Size fails BadTable {
  require shares.size == @outcomes()

  claim if @meets_limit(chances) { succeeds }
  claim if succeeds {
    is_rounding(chances, @totals, result, shares) and @keeps_bands(chances, shares)
  }

  claim never panics
  claim if @can_round(chances) { succeeds or fails :too_lossy(_) }

  // Bands can only add to a total's loss, so an answer that ignores them stands if it keeps them.
  if chances.size == @outcomes()
      and @quick.round(chances, edit shares) is some(level)
      and @watchlist.are_in_bands(chances, shares) {
    return level
  }

  fit = @fit(chances, edit shares)
  if @allows(fit.loss) { fit.level } else { fail :too_lossy(fit.least_loss) }
}

// If no total meets the limit, a larger one may lose a little less than the one that's chosen.
data Fit { level: Size, loss: F64, least_loss: F64 }

// Writes the shares for the smallest usable total that meets the limit, or else for the smallest
// that loses about the least.
fn Codec.fit(self, chances: [F64], edit shares: [u32]) -> Fit fails BadTable {
  require shares.size == @outcomes()

  claim succeeds == @can_round(chances) and not (fails :too_lossy(_))
  claim if succeeds { @is_fit(result, chances, shares) }
  claim if succeeds { @allows(result.loss) == @meets_limit(chances) }
  claim if succeeds {
    @is_measured(Distribution.of(chances), @totals[result.level], shares, result.loss)
  }

  claim if succeeds and not @allows(result.loss) {
    @is_closest_from(
      Distribution.of(chances),
      0,
      @totals[result.level],
      result.loss,
      result.least_loss,
    )
  }

  claim never panics
  claim if succeeds {
    @has_no_smaller_fit(Distribution.of(chances), @totals[result.level])
  }

  if chances.size != @outcomes() { fail :wrong_size(chances.size) }
  for i, chance in chances {
    if not rounding.is_weight(chance) { fail :bad_chance(i) }
  }

  if not chances.any(chance => chance > 0.0) { fail :nothing_possible }
  source = Distribution.of(chances)
  @first_fit(source, edit shares) else @closest_fit(source, edit shares)
}

// Writes the shares for the smallest total that meets the limit, if it finds one.
fn Codec.first_fit(self, source: Distribution, edit shares: [u32]) -> Fit? {
  require shares.size == source.weights.size == @outcomes(), source.possible_outcomes >= 1

  claim if result is some(fit) {
    @is_fit(fit, source.weights, shares)
      and @is_tried(source, fit)
      and @allows(fit.loss)
      and @is_measured(source, @totals[fit.level], shares, fit.loss)
      and @has_no_smaller_fit(source, @totals[fit.level])
  } else {
    every level in 0..@totals.size { @is_ruled_out(source, level) }
  }

  claim never panics

  // A larger total can lose more than a smaller one, so the hopeful ones are tried in turn.
  first = @first_hopeful_level(source, @max_loss, @totals.size)
  for level in first..@totals.size {
    invariant every earlier in 0..level { @is_ruled_out(source, earlier) }

    // Among a few totals, the first hopeful one usually meets the limit.
    if level > first and source.is_too_coarse(@totals[level], @max_loss) { continue }
    fit = @fit_at(level, source, edit shares) else continue
    if @allows(fit.loss) { return fit }
  }

  none
}

// Skips the levels before `end` that have too few shares, or whose rare outcomes alone would lose
// too much. If that's true of a total, it's true of all the smaller ones.
fn Codec.first_hopeful_level(self, source: Distribution, max_loss: F64, end: Size) -> Size {
  proved require source.weights.size == @outcomes() and end <= @totals.size

  claim result <= end
  claim every level in 0..result { @is_hopeless(source, max_loss, level) }
  claim every level in result..end { @totals[level] >= @watchlist.least_total(source) }
  claim never panics

  least_total = @watchlist.least_total(source)
  count_leading(@totals[..end], total => {
    total < least_total or @rounder.loss_floor(source, total) > max_loss
  })
}

// Each step of a binary search waits for the last, so a few totals are faster to try in turn.
inline fn count_leading(totals: [u32], is_skipped: fn(u32) -> Bool) -> Size {
  if totals.size > 8 { return totals.partition_point(is_skipped) }
  totals.find_where(total => not is_skipped(total)) else totals.size
}

fn Codec.closest_fit(self, source: Distribution, edit shares: [u32]) -> Fit fails BadTable {
  require shares.size == source.weights.size == @outcomes(), source.possible_outcomes >= 1

  claim succeeds == @has_usable_total(source) and not (fails :too_lossy(_))
  claim succeeds == (source.possible_outcomes <= @totals[@totals.size - 1])
    or (fails and not @watchlist.is_empty())
  claim if succeeds { @is_fit(result, source.weights, shares) }

  claim if succeeds { @allows(result.loss) == @is_met_from(source, 0) }

  claim if succeeds {
    @is_measured(source, @totals[result.level], shares, result.loss)
  }

  claim if succeeds and not @allows(result.loss) {
    @is_closest_from(source, 0, @totals[result.level], result.loss, result.least_loss)
  }

  claim never panics

  if source.possible_outcomes > @totals[@totals.size - 1] { fail :too_many_possible }
  closest = @find_closest(source, edit shares) else fail :no_usable_total
  fit = @fit_at(closest.level, source, edit shares) else panic("the total was usable a moment ago")
  Fit { ..fit, least_loss: closest.least_loss }
}

// Large totals tend to lose least, so starting with those lets a floor rule out most of the rest.
fn Codec.find_closest(self, source: Distribution, edit scratch: [u32]) -> Fit? {
  require scratch.size == source.weights.size == @outcomes(), source.possible_outcomes >= 1

  claim @is_searched(source, 0, result)
    or (result is some(fit) and @is_tried(source, fit) and @allows(fit.loss))
  claim never panics

  least_total = @watchlist.least_total(source)
  var closest: Fit? = none, left = @totals.size
  while left > 0 and @totals[left - 1] >= least_total {
    invariant @is_searched(source, left, closest)

    left -= 1
    if @fit_at(left, source, edit scratch) is some(fit) {
      // With this, not even a wrong floor in `fit` could get a good table refused.
      if @allows(fit.loss) { return fit }

      proof @search_takes_fit(source, fit, closest)
      closest = fit.or_larger(closest)
    } else {
      proof @search_passes_unusable(source, left, left + 1, closest)
    }

    if closest is some(best) { left = @skip_lossier(source, best, left) }
  }

  proof @search_passes_unusable(source, 0, left, closest)
  closest
}

// A larger total's fit is only preferred if this one loses clearly more than the least.
fn Fit.or_larger(self, larger: Fit?) -> Fit {
  other = larger else return self
  if @loss > other.least_loss + negligible_loss { return other }
  Fit { ..self, least_loss: lesser(@loss, other.least_loss) }
}

// Drops the last of the levels before `end` while they surely can't replace the closest fit, and
// returns how many are left.
fn Codec.skip_lossier(self, source: Distribution, closest: Fit, end: Size) -> Size {
  proved require source.weights.size == @outcomes() and source.possible_outcomes >= 1
  proved require end < @totals.size and @is_searched(source, end, closest)

  claim result <= end and @is_searched(source, result, closest)
  claim never panics

  left = @rounder.count_hopeful(source, @totals[..end], closest.least_loss + negligible_loss)
  proof @search_passes_lossy(source, left, end, closest)
  left
}

// Returns none if the level's total is unusable.
fn Codec.fit_at(self, level: Size, source: Distribution, edit shares: [u32]) -> Fit? {
  require shares.size == source.weights.size == @outcomes()
  require level < @totals.size and source.possible_outcomes >= 1
  proved require @totals[level] >= @watchlist.least_total(source)

  claim (result is none) == (@loss_at(level, source) is none)
  claim if result is some(fit) {
    @is_fit(fit, source.weights, shares)
      and @loss_at(level, source) is some(loss)
      and identical(loss, fit.loss)
      and identical(loss, fit.least_loss)
      and fit.level == level
      and @is_measured(source, @totals[level], shares, fit.loss)
  }

  claim never panics

  // This shows a proof that the loss doesn't depend on what the shares were.
  shares.fill(0)
  prove shares == List.filled(source.weights.size, u32(0))
  total = @totals[level]
  if not @watchlist.place(@rounder, source, total, edit shares, @may_reorder(level)) { return none }
  loss = @rounder.loss(source, total, shares)
  Fit { level, loss, least_loss: loss }
}

// The largest total is a table's last chance, so only it settles for a second best.
fn Codec.may_reorder(self, level: Size) -> Bool { level == @totals.size - 1 }

fn Codec.allows(self, loss: F64) -> Bool { loss <= @max_loss }

// Whether the largest total meets the limit for every table. Rounding each chance up to a whole
// number of `spread` shares takes no more than the total, and loses at most log2(total / spread).
// That isn't so if a rate has to stay in its band.
fn Codec.fits_every_table(self) -> Bool {
  claim if result { @has_a_share_for_all() and @watchlist.is_empty() }
  claim never panics

  total = Int(@totals[@totals.size - 1])
  spread = total - @outcomes() + 1

  // The margin is for float error in measuring a loss.
  @watchlist.is_empty() and spread >= 1 and @allows((F64(total) / F64(spread)).log2() + 1e-9)
}
