// Why going through the totals once, from the largest down, finds the closest fit.

part of fewbits

// The fit's total is usable, and has that very loss.
spec fn Codec.is_tried(self, source: Distribution, fit: Fit) -> Bool {
  fit.level < @totals.size
    and @totals[fit.level] >= @watchlist.least_total(source)
    and @loss_at(fit.level, source) is some(loss)
    and identical(loss, fit.loss)
}

// No total from this level up meets the limit, and this is the closest of them, if any is usable.
spec fn Codec.is_searched(self, source: Distribution, first: Size, closest: Closest?) -> Bool {
  opaque

  found = closest else return every level in first..@totals.size { @loss_at(level, source) is none }
  first <= found.fit.level
    and @is_tried(source, found.fit)
    and not @is_met_from(source, first)
    and @is_closest_from(source, first, @totals[found.fit.level], found.fit.loss, found.least_loss)
}

// The fit meets the limit if any total does, and is otherwise the closest of them all.
spec fn Codec.is_final(self, source: Distribution, closest: Closest) -> Bool {
  fit = closest.fit
  @is_tried(source, fit)
    and @allows(fit.loss) == @is_met_from(source, 0)
    and if not @allows(fit.loss) {
      @is_closest_from(source, 0, @totals[fit.level], fit.loss, closest.least_loss)
    }
}

proof fn Codec.search_rejects_unusable(
  self,
  source: Distribution,
  first: Size,
  end: Size,
  closest: Closest?,
) {
  require source.weights.size == @outcomes(), source.possible_outcomes >= 1
  require first <= end <= @totals.size, @is_searched(source, end, closest)
  require every level in first..end { @loss_at(level, source) is none }

  claim @is_searched(source, first, closest)
}

proof fn Codec.search_takes_fit(self, source: Distribution, fit: Fit, closest: Closest?) {
  require source.weights.size == @outcomes(), source.possible_outcomes >= 1
  require @is_tried(source, fit), not @allows(fit.loss)
  require @is_searched(source, fit.level + 1, closest)

  spec next = Closest.of(fit, closest)

  claim @is_searched(source, fit.level, next)

  prove @is_closest_from(source, fit.level, @totals[next.fit.level], next.fit.loss, next.least_loss)
}

proof fn Codec.search_skips_lossier(
  self,
  source: Distribution,
  first: Size,
  end: Size,
  closest: Closest,
) {
  require source.weights.size == @outcomes(), source.possible_outcomes >= 1
  require first <= end <= @totals.size, @is_searched(source, end, closest)
  require every level in first..end {
    @loses_more(level, source, closest.least_loss + negligible_loss)
  }

  claim @is_searched(source, first, closest)

  prove not @allows(closest.least_loss)
  prove not (closest.least_loss + negligible_loss < closest.least_loss)
}

proof fn Codec.search_ends(self, source: Distribution, closest: Closest?) {
  require @can_search(source), @is_searched(source, 0, closest)

  claim (closest is not none) == @has_usable_total(source)
  claim if closest is some(found) { @is_final(source, found) }
}
