// Moves stored rows to smaller totals.
//
// A row's shares are rounded again as if they were counts. They say which outcomes were possible,
// and which band each rate was in. They don't say which of two outcomes with equal shares was the
// likelier, so those have to stay equal.

part of fewbits

pub type BadLimit {}

BadLimit is Shown {
  fn text(self) -> Text { "{BadSetup.bad_loss_limit}" }
}

// Returns a new list, with each row at the smallest usable total that loses at most max_loss bits.
// That's measured from its stored shares, and not from the chances that it was pushed with. A row
// stays as it is if no smaller total will do.
pub fn Rows.shrunk(self, max_loss: F64) -> Rows fails BadLimit {
  claim succeeds == (max_loss >= 0.0)
  claim if succeeds { identical(result.codec, @codec) and result.size() == @size() }
  claim if succeeds {
    every row in 0..@size() {
      @get(row) is some(stored)
        and result.packed(row) is some(smaller)
        and @codec.shrinks_to(spec_table(stored), max_loss, smaller)
    }
  }

  claim never panics except [queued_table_is_too_lossy]
  claim terminates

  if max_loss.is_nan() or max_loss < 0.0 { fail BadLimit {} }

  var ranks = @ranks.without_rows(), shares = @codec.blank_shares()
  for row in 0..@size() {
    invariant @codec.can_read(ranks) and ranks.size() == row and shares.size == @codec.outcomes()
    invariant every done in 0..row {
      @get(done) is some(earlier)
        and @codec.shrinks_to(spec_table(earlier), max_loss, @codec.table_in(ranks, done))
    }

    stored = @get(row) else panic("the row exists")
    level = @codec.shrink_into(stored, max_loss, edit shares)
    @codec.pack_row(level, shares, edit ranks)
  }

  Rows.holding(@codec, ranks)
}

// Writes the shares that a table shrinks to, and returns their level.
fn Codec.shrink_into(self, stored: Table, max_loss: F64, edit shares: [u32]) -> Size {
  proved require @is_whole(stored) and shares.size == @outcomes()

  claim @is_at_level(result, shares)
  claim @shrinks_to(spec_table(stored), max_loss, SpecTable { total: @totals[result], shares })
  claim never panics

  own = @totals.find(stored.total) else panic("a stored table has an offered total")
  source = Distribution.of_shares(stored.shares)
  for level in @count_too_small(source, max_loss, own)..own {
    invariant every earlier in 0..level {
      @shrinking_rejects(stored.shares, source, max_loss, earlier)
    }

    if @shrink_at(level, stored, source, max_loss, edit shares) { return level }
  }

  shares.copy_from(stored.shares)
  own
}

// Writes the best shares of a smaller total, and returns whether they will do.
inline fn Codec.shrink_at(
  self,
  level: Size,
  stored: Table,
  source: Distribution,
  max_loss: F64,
  edit shares: [u32],
) -> Bool {
  proved require shares.size == stored.shares.size == source.weights.size == @outcomes()
  proved require level < @totals.size and @totals[level] < stored.total
  proved require 1 <= source.possible_outcomes <= @totals[level]

  claim if result {
    @is_at_level(level, shares) and @can_shrink_to(spec_table(stored), source, max_loss, SpecTable {
      total: @totals[level],
      shares,
    })
  }

  claim result or @shrinking_rejects(stored.shares, source, max_loss, level)
  claim never panics

  total = @totals[level]
  if source.grain_floor_exceeds(total, max_loss) { return false }

  shares.fill(0)

  // This shows a proof that the placing doesn't depend on what the shares were.
  prove shares == List.filled(source.weights.size, u32(0))

  // The row can stay as it is, so shrinking never settles for a second best by moving a share.
  @watchlist.place(@rounder, source, total, edit shares) is :usable
    and @rounder.loss(source, total, shares) <= max_loss
    and are_still_tied(stored.shares, shares)
}

// Each outcome is only compared with the nearest earlier one that it was tied with.
fn are_still_tied(stored: [u32], shares: [u32]) -> Bool {
  proved require shares.size == stored.size

  claim result == keeps_ties(stored, shares)

  for i, share in stored {
    tied = stored[..i].find_last_where(other => other == share) else continue
    if shares[tied] != shares[i] { return false }
  }

  true
}
