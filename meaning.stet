// The words that the package's claims are written in. None of this runs.

part of fewbits

// A `Table` that a claim can build.
internal spec data SpecTable { total: u32, shares: List<u32> }

spec fn spec_table(unpacked: Table) -> SpecTable {
  SpecTable { total: unpacked.total, shares: unpacked.shares }
}

// The chances are finite and not negative, and the table keeps the spec's promises for them.
spec fn is_faithful(stored: SpecTable, chances: [F64]) -> Bool {
  (every chance in chances { 0.0 <= chance <= F64.max_value() })
    and keeps_promises(chances, stored.total, stored.shares)
}

// Every watched rate is in the same band for the shares as for the chances.
internal spec fn Codec.keeps_bands(self, chances: [F64], shares: [u32]) -> Bool {
  @watchlist.keeps_bands(chances, shares)
}

// These are none if there's no such rate, or the table has another size.
internal spec fn Codec.band_of_chances(self, rate: Int, chances: [F64]) -> Size? {
  if chances.size != @outcomes() { return none }
  (try @watchlist.rate(rate)).band_of_weights(chances, watched.Whole.of(chances))
}

spec fn Codec.band_of_shares(self, rate: Int, shares: [u32]) -> Size? {
  if shares.size != @outcomes() { return none }
  (try @watchlist.rate(rate)).band_of_shares(shares, watched.sum_of(shares))
}

// Both watch the same rates and lines, in whatever order those were listed.
pub spec fn Codec.watches_like(self, other: Codec) -> Bool {
  if @watchlist.is_empty() { return other.watchlist.is_empty() }
  not other.watchlist.is_empty() and @watchlist.words() == other.watchlist.words()
}

// The best shares of a level's total, if shrinking finds it usable. It's for claims to use.
fn Codec.shares_at(self, level: Size, source: Distribution) -> List<u32>? {
  require source.weights.size == @outcomes(), level < @totals.size
  require 1 <= source.possible_outcomes <= @totals[level]

  claim if @watchlist.is_empty() { result is not none }

  var shares = List.filled(source.weights.size, u32(0))
  if @watchlist.place(@rounder, source, @totals[level], edit shares) is :usable {
    shares
  } else {
    none
  }
}

// What the exact rounder's shares of a level's total lose, if it's usable. It's for claims to use.
fn Codec.loss_at(self, level: Size, source: Distribution) -> F64? {
  require source.weights.size == @outcomes(), source.possible_outcomes >= 1, level < @totals.size

  claim if @watchlist.is_empty() {
    (result is none) == (@totals[level] < source.possible_outcomes)
  }

  total = @totals[level]
  if total < @watchlist.least_total(source) { return none }

  var shares = List.filled(source.weights.size, u32(0))
  if not @place_for_rounding(level, source, edit shares) { return none }
  @rounder.loss(source, total, shares)
}

spec fn Codec.has_usable_total(self, source: Distribution) -> Bool {
  any level in 0..@totals.size { @loss_at(level, source) is not none }
}

// The chances can be rounded, and for some offered total the loss is within the limit.
spec fn Codec.meets_limit(self, chances: [F64]) -> Bool {
  @can_round(chances) and @is_met_from(Distribution.of(chances), 0)
}

spec fn Codec.is_met_from(self, source: Distribution, first: Size) -> Bool {
  any level in first..@totals.size { @loss_at(level, source) is some(loss) and loss <= @max_loss }
}

// The loss is what these very shares lose, and so do the exact rounder's own shares of the total.
spec fn Codec.is_measured(
  self,
  source: Distribution,
  total: u32,
  shares: [u32],
  loss: F64,
) -> Bool {
  shares.size == source.weights.size
    and shares.sum() == total
    and @rounder.covers(total)
    and identical(loss, @rounder.loss(source, total, shares))
    and any level, offered in @totals {
      offered == total and @loss_at(level, source) is some(exact) and identical(exact, loss)
    }
}

// Of the usable totals from this level up, one has this very loss, and none has less.
spec fn Codec.is_least_from(self, source: Distribution, first: Size, least: F64) -> Bool {
  (any level in first..@totals.size {
    @loss_at(level, source) is some(loss) and identical(loss, least)
  })
    and not any level in first..@totals.size {
      @loss_at(level, source) is some(loss) and loss < least
    }
}

// From this level up, the chosen total's loss is within 1e-12 bits of the least, and no smaller
// usable total's is.
spec fn Codec.is_closest_from(
  self,
  source: Distribution,
  first: Size,
  chosen: u32,
  loss: F64,
  least: F64,
) -> Bool {
  @is_least_from(source, first, least)
    and not (loss > least + 1e-12)
    and every level in first..@totals.size {
      @totals[level] >= chosen or @loses_more(level, source, least + 1e-12)
    }
}

// The level's total is unusable, or loses more than a limit.
spec fn Codec.loses_more(self, level: Size, source: Distribution, limit: F64) -> Bool {
  loss = @loss_at(level, source) else return true
  loss > limit
}

spec fn Codec.has_no_smaller_fit(self, source: Distribution, chosen: u32) -> Bool {
  every level, total in @totals { total >= chosen or @limit_search_rejects(source, level) }
}

// The level's total has no room for the possible outcomes and the bands, or the rarity floor is
// over the limit, there or at a larger total.
spec fn Codec.is_too_small(self, source: Distribution, max_loss: F64, level: Size) -> Bool {
  opaque

  total = @totals.get(level) else return true
  total < @watchlist.least_total(source) or any larger in level..@totals.size {
    @rounder.rarity_floor(source, @totals[larger]) > max_loss
  }
}

// The level's total is too small, or its grain floor or its loss is over the limit, or rates make
// it unusable.
spec fn Codec.limit_search_rejects(self, source: Distribution, level: Size) -> Bool {
  opaque

  total = @totals.get(level) else return true
  @is_too_small(source, @max_loss, level)
    or source.grain_floor_exceeds(total, @max_loss)
    or (@loss_at(level, source) is some(loss) and not (loss <= @max_loss))
    or (not @watchlist.is_empty() and @loss_at(level, source) is none)
}

// This leaves out whether two rates overlap.
spec fn is_good_setup(outcomes: Int, totals: [Int], max_loss: F64, rates: [Rate]) -> Bool {
  outcomes >= 1
    and max_loss >= 0.0
    and totals.size >= 1
    and (every rate in rates { rate.is_good(outcomes) })
    and every total in totals { 1 <= total <= u32.max_value() }
}

// There's a share for each outcome, and they add up to an offered total.
spec fn Codec.is_arrangement(self, shares: [u32]) -> Bool {
  shares.size == @outcomes() and any total in @totals { shares.sum() == total }
}

// The chances are finite and not negative, some are possible, and a total has a share for each of
// those.
spec fn Codec.is_well_formed(self, chances: [F64]) -> Bool {
  possible = chances.count(chance => chance > 0.0)
  chances.size == @outcomes()
    and chances.all(chance => chance.is_finite() and chance >= 0.0)
    and any total in @totals { 1 <= possible <= total }
}

// If there are rates, a total has to be usable too.
spec fn Codec.can_round(self, chances: [F64]) -> Bool {
  @is_well_formed(chances)
    and (@watchlist.is_empty() or @has_usable_total(Distribution.of(chances)))
}

// What a search needs of a well-formed table.
spec fn Codec.can_search(self, source: Distribution) -> Bool {
  source.weights.size == @outcomes() and 1 <= source.possible_outcomes <= @totals[@totals.size - 1]
}

// This leaves the loss to `is_measured`. An importer's proof can't tell that `loss_at` returns, so
// it couldn't take the promises from a claim that also called that.
spec fn Codec.is_fit(self, fit: Fit, chances: [F64], shares: [u32]) -> Bool {
  fit.level < @totals.size
    and keeps_promises(chances, @totals[fit.level], shares)
    and @keeps_bands(chances, shares)
}

// The table has a share for each outcome, and they add up exactly to its total, which is an offered
// one.
spec fn Codec.is_whole(self, unpacked: Table) -> Bool {
  unpacked.shares.size == @outcomes()
    and unpacked.shares.sum() == unpacked.total
    and @totals.has(unpacked.total)
}

spec fn Codec.is_at_level(self, level: Int, shares: [u32]) -> Bool {
  0 <= level < @totals.size and shares.size == @outcomes() and shares.sum() == @totals[level]
}

// A level's indexes come after those of all the smaller totals.
spec fn first_index(outcomes: Int, totals: [u32], level: Int) -> Int {
  decreases max(level, 0)

  claim result >= 0

  total = totals.get(level - 1) else return 0
  first_index(outcomes, totals, level - 1) + arrangement_count(outcomes, total)
}

spec fn Codec.first_index(self, level: Int) -> Int { first_index(@outcomes(), @totals, level) }

spec fn Codec.ranked_table(self, level: Int, rank: Int) -> SpecTable {
  total = @totals.get(level) else 0
  SpecTable { total, shares: shares_of(@outcomes(), total, rank) }
}

// The table that an index stands for.
spec fn Codec.table_of(self, index: Int) -> SpecTable? {
  opaque

  claim if result is not none { index < @first_index(@totals.size) }

  if index >= @first_index(@totals.size) { return none }

  level = try range_list(0, @totals.size).find_where(each => index < @first_index(each + 1))
  @ranked_table(level, index - @first_index(level))
}

spec fn Codec.table_in(self, ranks: RankList, row: Int) -> SpecTable {
  @ranked_table(ranks.level(row), ranks.rank(row))
}

// A row is either packed as a table, or else queued as the chances that it was pushed with.
internal spec fn Rows.packed(self, row: Int) -> SpecTable? {
  if 0 <= row < @ranks.size() { @codec.table_in(@ranks, row) } else { none }
}

spec fn Rows.is_queued(self, row: Int) -> Bool { 0 <= row - @ranks.size() < @queue.size }

spec fn Rows.queued(self, row: Int) -> [F64] {
  if @is_queued(row) { @queue.weights_in(row - @ranks.size()) } else { [] }
}

// The row holds the chances, in either form.
internal spec fn Rows.is_row_for(self, row: Int, chances: [F64]) -> Bool {
  if @packed(row) is some(stored) {
    return is_faithful(stored, chances) and @codec.keeps_bands(chances, stored.shares)
  }

  @is_queued(row) and identical(@queued(row), chances)
}

// The row exists, and the rate is in this band there, or a higher one. Rows with rates are never
// queued.
internal spec fn Rows.reaches(self, row: Int, rate: Int, band: Int) -> Bool {
  @packed(row) is some(stored)
    and @codec.band_of_shares(rate, stored.shares) is some(own)
    and own >= band
}

// What reading a row may return.
spec fn Rows.can_give(self, row: Int, unpacked: Table) -> Bool {
  if not @codec.is_whole(unpacked) { return false }
  if @packed(row) is some(stored) { return spec_table(unpacked) == stored }
  @is_queued(row) and is_faithful(spec_table(unpacked), @queued(row))
}

// The other's packed rows are just the same here, and its queued ones still hold their chances.
internal spec fn Rows.keeps_rows_of(self, other: Rows) -> Bool {
  (every row in 0..other.ranks.size() { @packed(row) == other.packed(row) })
    and every row in other.ranks.size()..other.ranks.size() + other.queue.size {
      @is_row_for(row, other.queued(row))
    }
}

// A table stays, or moves to a smaller total within the limit, and no total below that would do.
spec fn Codec.shrinks_to(self, stored: SpecTable, max_loss: F64, smaller: SpecTable) -> Bool {
  opaque

  if not (stored.shares.size == @outcomes() and stored.shares.sum() > 0) { return false }

  source = Distribution.of_shares(stored.shares)
  (smaller == stored or @can_shrink_to(stored, source, max_loss, smaller))
    and every level, total in @totals {
      total >= smaller.total or @shrinking_rejects(stored.shares, source, max_loss, level)
    }
}

// The smaller table is the exact rounder's for its total, keeps every rule and meets the limit.
spec fn Codec.can_shrink_to(
  self,
  stored: SpecTable,
  source: Distribution,
  max_loss: F64,
  smaller: SpecTable,
) -> Bool {
  smaller.total < stored.total
    and keeps_promises(source.weights, smaller.total, smaller.shares)
    and @keeps_bands(source.weights, smaller.shares)
    and keeps_ties(stored.shares, smaller.shares)
    and @rounder.covers(smaller.total)
    and @rounder.loss(source, smaller.total, smaller.shares) <= max_loss
    and any level, total in @totals {
      total == smaller.total
        and total >= source.possible_outcomes
        and @shares_at(level, source) is some(best)
        and best == smaller.shares
    }
}

// Outcomes with equal stored shares still have equal shares.
spec fn keeps_ties(stored: [u32], shares: [u32]) -> Bool {
  shares.size == stored.size and every i, share in stored {
    every j, other in stored {
      if share == other { shares[i] == shares[j] }
    }
  }
}

// The level's total is too small, or its grain floor is over the limit, or rates make it unusable,
// or its best shares lose too much or split a tie.
spec fn Codec.shrinking_rejects(
  self,
  stored: [u32],
  source: Distribution,
  max_loss: F64,
  level: Size,
) -> Bool {
  opaque

  total = @totals.get(level) else return true
  if @is_too_small(source, max_loss, level) or source.grain_floor_exceeds(total, max_loss) {
    return true
  }

  best = @shares_at(level, source) else return not @watchlist.is_empty()
  not (@rounder.loss(source, total, best) <= max_loss and keeps_ties(stored, best))
}

// The bits that a row's rank takes. Its level takes the same number whatever its total is.
spec fn Codec.rank_bits(self, total: u32) -> Int {
  rank_list.width_for(arrangement_count(@outcomes(), total))
}
