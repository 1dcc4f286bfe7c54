// Moves stored rows to smaller totals.
//
// A row's shares are rounded again as if they were counts. They say which outcomes were possible,
// and which band each rate was in. They don't say which of two outcomes with equal shares was the
// likelier, so those have to stay equal.

part of fewbits

pub type BadLimit {}

BadLimit is Shown {
  fn text(self) -> Text { "{BadSetup.bad_loss_limit}" }
}

// Returns a new list, with each row at the smallest usable total that loses at most max_loss bits.
// That's measured from its stored shares, and not from the chances that it was pushed with. A row
// stays as it is if no smaller total will do.
pub fn Rows.shrunk(self, max_loss: F64) -> Rows fails BadLimit {
  if max_loss.is_nan() or max_loss < 0.0 { fail BadLimit {} }

  var ranks = @ranks.without_rows(), shares = @codec.blank_shares()
  for row in 0..@size() {
    level = @codec.shrink_into(@get_any(row), max_loss, edit shares)
    @codec.pack_row(level, shares, edit ranks)
  }

  Rows.holding(@codec, ranks)
}

// Writes the shares that a table shrinks to, and returns their level.
fn Codec.shrink_into(self, stored: Table, max_loss: F64, edit shares: [u32]) -> Size {
  own = @totals.find(stored.total) else panic("a stored table has an offered total")
  source = Distribution.of(stored.shares.map(share => F64(share)))
  for level, total in @totals[..own] {
    if @is_hopeless(source, total, max_loss) { continue }
    fit = @fit_at(level, source, edit shares) else continue
    if fit.loss <= max_loss and are_still_tied(stored.shares, shares) { return level }
  }

  shares.copy_from(stored.shares)
  own
}

// Whether a total can be ruled out without placing its shares.
inline fn Codec.is_hopeless(self, source: Distribution, total: u32, max_loss: F64) -> Bool {
  proved require @rounder.covers(total)

  total < source.possible_outcomes
    or source.is_too_coarse(total, max_loss)
    or @rounder.loss_floor(source, total) > max_loss
}

// Each outcome is only compared with the nearest earlier one that it was tied with.
fn are_still_tied(stored: [u32], shares: [u32]) -> Bool {
  for i, share in stored {
    tied = stored[..i].find_last_where(other => other == share) else continue
    if shares[tied] != shares[i] { return false }
  }

  true
}
