// Reads the bands of watched rates. A rate goes by its position in the list that the codec was
// given.

part of fewbits

// Why a question about a band is refused.
pub type BadQuery =
  | missing_rate(Int)
  | missing_band(Int)
  | wrong_size(Size)  // The number of outcomes that the table has.

BadQuery is Shown {
  fn text(self) -> Text {
    match self {
      :missing_rate(rate) => "there's no rate {rate}"
      :missing_band(band) => "the rate has no band {band}"
      :wrong_size(size) => "the codec isn't for tables of {size} outcomes"
    }
  }
}

// Returns the number of its lines that a rate reaches in a table.
pub fn Codec.band(self, rate: Int, unpacked: Table) -> Size fails BadQuery {
  claim succeeds == (@watchlist.rate(rate) is not none and unpacked.shares.size == @outcomes())
  claim if succeeds { @band_of_shares(rate, unpacked.shares) == result }
  claim never panics
  claim terminates

  found = @watchlist.rate(rate) else fail :missing_rate(rate)
  if unpacked.shares.size != @outcomes() { fail :wrong_size(unpacked.shares.size) }
  found.band_of_shares(unpacked.shares, watched.sum_of(unpacked.shares))
}

// Returns the numbers, rising, of the rows where a rate is in this band or a higher one.
pub fn Rows.reaching(self, rate: Int, band: Int) -> List<Int> fails BadQuery {
  claim succeeds == (@codec.watchlist.rate(rate) is some(own) and 0 <= band <= own.lines.size)
  claim if succeeds { @are_found(result, rate, band, @size()) }
  claim never panics
  claim terminates

  found = @codec.watchlist.rate(rate) else fail :missing_rate(rate)
  if not (0 <= band <= found.lines.size) { fail :missing_band(band) }

  // There's a rate, so no row is queued.
  var numbers = List<Int>(), batch = Batch.new(@codec.ranker, @ranks.size()), first: Size = 0
  while first < @ranks.size() {
    @unpack_run(first, edit batch)
    for i, unpacked in batch.tables {
      invariant @are_found(numbers, rate, band, first + i)

      own = found.band_of_shares(unpacked.shares, watched.sum_of(unpacked.shares))
      if own >= band { numbers.push(first + i) }
    }

    first += batch.tables.size
  }

  numbers
}

// The numbers rise, and are just those of the rows before `end` that reach the band.
spec fn Rows.are_found(self, numbers: [Int], rate: Int, band: Int, end: Int) -> Bool {
  (every i in 1..numbers.size { numbers[i - 1] < numbers[i] })
    and (every row in numbers { row < end and @reaches(row, rate, band) })
    and every row in 0..end {
      if @reaches(row, rate, band) { numbers.has(row) }
    }
}
