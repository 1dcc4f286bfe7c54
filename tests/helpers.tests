// Helpers that the tests of several calls share.

import fewbits { BadTable, Rows, Table }

// A call's result or its refusal, as one value that a test can compare.
pub type Answer<T> = given(T) | refused(BadTable)

pub fn answer<T>(call: fn() -> T fails BadTable) -> Answer<T> {
  :given(call() catch problem { return :refused(problem) })
}

pub fn tables_in(rows: Rows) -> List<Table> {
  var tables = List<Table>()
  rows.each((row, unpacked) => {
    expect row == tables.size
    tables.push(unpacked)
  })

  tables
}
