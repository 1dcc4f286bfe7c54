// Why going through the totals once, from the largest down, finds the closest fit.

part of fewbits

// The fit's total is usable, and has that very loss.
spec fn Codec.is_tried(self, source: Distribution, fit: Fit) -> Bool {
  fit.level < @totals.size
    and @totals[fit.level] >= @watchlist.least_total(source)
    and @loss_at(fit.level, source) is some(loss)
    and identical(loss, fit.loss)
}

// No total from this level up meets the limit, and the fit is the closest of them, if any is
// usable.
spec fn Codec.is_searched(self, source: Distribution, first: Size, closest: Fit?) -> Bool {
  opaque

  fit = closest else return every level in first..@totals.size { @loss_at(level, source) is none }
  first <= fit.level
    and @is_tried(source, fit)
    and not @is_met_from(source, first)
    and @is_closest_from(source, first, @totals[fit.level], fit.loss, fit.least_loss)
}

proof fn Codec.search_passes_unusable(
  self,
  source: Distribution,
  first: Size,
  end: Size,
  closest: Fit?,
) {
  require source.weights.size == @outcomes(), source.possible_outcomes >= 1
  require first <= end <= @totals.size, @is_searched(source, end, closest)
  require every level in first..end { @loss_at(level, source) is none }

  claim @is_searched(source, first, closest)
}

proof fn Codec.search_takes_fit(self, source: Distribution, fit: Fit, closest: Fit?) {
  require source.weights.size == @outcomes(), source.possible_outcomes >= 1
  require @is_tried(source, fit), identical(fit.least_loss, fit.loss), not @allows(fit.loss)
  require @is_searched(source, fit.level + 1, closest)

  spec next = fit.or_larger(closest)

  claim @is_searched(source, fit.level, next)

  prove @is_closest_from(source, fit.level, @totals[next.level], next.loss, next.least_loss)
}

proof fn Codec.search_passes_lossy(
  self,
  source: Distribution,
  first: Size,
  end: Size,
  closest: Fit,
) {
  require source.weights.size == @outcomes(), source.possible_outcomes >= 1
  require first <= end <= @totals.size, @is_searched(source, end, closest)
  require every level in first..end {
    @loses_more(level, source, closest.least_loss + negligible_loss)
  }

  claim @is_searched(source, first, closest)

  prove not @allows(closest.least_loss)
  prove not (closest.least_loss + negligible_loss < closest.least_loss)
}
