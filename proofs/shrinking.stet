// Lemmas for the laws on shrinking.

part of fewbits

proof fn Codec.rank_bits_rise(self, low: u32, high: u32) {
  require low <= high

  claim @rank_bits(low) <= @rank_bits(high)

  numbering.ways_grow(@outcomes() - 1, low + 1, high + 1)
  big.bit_size_is_monotonic(
    arrangement_count(@outcomes(), low) - 1,
    arrangement_count(@outcomes(), high) - 1,
  )
}
