// Programs that use the package as a caller would. They're here to be proved, and never run.

import ./core/promises { keeps_promises }
import ./fewbits { BadBytes, BadQuery, BadTable, Codec, MissingRow, Rows }

pub type Change = push(List<F64>) | push_shares(List<u32>) | save_and_load | shrink(F64)

// A pushed row reads back with the spec's three promises and every rate in its band, whatever is
// done in between.
pub fn pushed_row_keeps_promises(
  edit rows: Rows,
  chances: [F64],
  changes: [Change],
) -> fewbits.Table? fails BadTable {
  claim if succeeds {
    result is some(found)
      and keeps_promises(chances, found.total, found.shares)
      and rows.codec.keeps_bands(chances, found.shares)
  }

  row = rows.size()
  rows.push(chances)
  for change in changes {
    invariant rows.is_row_for(row, chances)

    apply(edit rows, change)
  }

  rows.get(row)
}

// No alarm is raised or lost: a pushed row is found exactly when its chances reached the band,
// whatever is done in between.
pub fn pushed_row_is_found(
  edit rows: Rows,
  chances: [F64],
  changes: [Change],
  rate: Int,
  band: Int,
) -> List<Int> fails BadTable | BadQuery {
  claim if succeeds {
    (old rows).codec.band_of_chances(rate, chances) is some(true_band)
      and result.has((old rows).size()) == (true_band >= band)
  }

  row = rows.size()
  rows.push(chances)
  for change in changes {
    invariant rows.is_row_for(row, chances) and identical(rows.codec, (old rows).codec)

    apply(edit rows, change)
  }

  rows.reaching(rate, band)
}

// Pushed shares read back as they were, whatever is done in between, unless they're shrunk.
pub fn pushed_shares_come_back(edit rows: Rows, shares: [u32], changes: [Change]) -> fewbits.Table?
    fails BadTable {
  require not changes.any(change => change is :shrink(_))

  claim if succeeds { result is some(found) and found.shares == shares }

  row = rows.size()
  rows.push_shares(shares)
  for change in changes {
    invariant rows.packed(row) is some(stored) and stored.shares == shares

    apply(edit rows, change)
  }

  rows.get(row)
}

fn apply(edit rows: Rows, change: Change) {
  claim identical(rows.codec, (old rows).codec)
  claim change is :shrink(_) or rows.keeps_rows_of(old rows)
  claim every row: Int {
    every chances: List<F64> {
      if (old rows).is_row_for(row, chances) { rows.is_row_for(row, chances) }
    }
  }

  match change {
    :push(chances) => rows.push(chances) catch _ {}
    :push_shares(shares) => rows.push_shares(shares) catch _ {}
    :save_and_load => {
      bytes = rows.to_bytes()
      proof fewbits.loading_undoes_saving(rows, bytes, rows.codec)
      rows = Rows.from_bytes(rows.codec, bytes) catch _ { panic("saved rows load") }
    }
    :shrink(max_loss) => {
      smaller = rows.shrunk(max_loss) catch _ { return }
      prove every row: Int {
        every chances: List<F64> {
          if rows.is_row_for(row, chances) { smaller.is_row_for(row, chances) }
        }
      } by {
        fewbits.shrinking_keeps_promises(rows, max_loss, row, chances)
      }

      rows = smaller
    }
  }
}

// Whatever bytes are loaded, even forged ones with a good checksum, every way to read them is safe.
pub fn loaded_rows_can_be_read(take codec: Codec, bytes: [u8], wanted: [Int])
    fails BadBytes | MissingRow {
  claim never panics
  claim terminates

  rows = Rows.from_bytes(codec, bytes)
  for row in wanted { _ = rows.get(row) }
  rows.each((_, _) => {})
  rows.each_of(wanted, (_, _) => {})
}

// The same goes for any rows, apart from the one panic that a queued table could cause.
pub fn any_rows_can_be_visited(rows: Rows, wanted: [Int]) fails MissingRow {
  claim never panics except [fewbits.queued_table_is_too_lossy]
  claim terminates

  rows.each((_, _) => {})
  rows.each_of(wanted, (_, _) => {})
}
