// Lemmas for the laws on shrinking.

part of fewbits

proof fn Codec.rank_bits_rise(self, low: u32, high: u32) {
  require low <= high

  claim @rank_bits(low) <= @rank_bits(high)

  numbering.ways_grow(@outcomes() - 1, low + 1, high + 1)
  big.bit_size_is_monotonic(
    arrangement_count(@outcomes(), low) - 1,
    arrangement_count(@outcomes(), high) - 1,
  )
}

proof fn Codec.stays_faithful(
  self,
  chances: [F64],
  stored: SpecTable,
  max_loss: F64,
  smaller: SpecTable,
) {
  require is_faithful(stored, chances), @keeps_bands(chances, stored.shares)
  require @shrinks_to(stored, max_loss, smaller)

  claim is_faithful(smaller, chances) and @keeps_bands(chances, smaller.shares)

  prove every rate in @watchlist.rates {
    rate.keeps_band(stored.shares.map(share => F64(share)), stored.shares)
  } by {
    rate.shares_keep_own_band(stored.shares)
  }
}
