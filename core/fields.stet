// Numbers that are laid end to end in a list of bits, for claims to use. Each has a level, which
// picks its width from a list.

import ./binary { number }

// How many bits the numbers take between them.
pub spec fn span(widths: [Size], levels: [u32]) -> Int {
  claim result >= 0

  levels.sum(level => widths.get(level) else 0)
}

pub spec fn field(widths: [Size], levels: [u32], bits: [Bool], i: Int) -> Int {
  opaque

  claim result >= 0

  if not (0 <= i < levels.size) { return 0 }

  start = span(widths, levels[..i])
  end = start + (widths.get(levels[i]) else 0)
  if end <= bits.size { number(bits[start..end]) } else { 0 }
}

pub proof fn span_steps(widths: [Size], levels: [u32], i: Int) {
  require 0 <= i < levels.size

  spec end = span(widths, levels[..i + 1])

  claim end == span(widths, levels[..i]) + (widths.get(levels[i]) else 0)
  claim end <= span(widths, levels)
}

// Joining two lists keeps the numbers of both.
pub proof fn fields_join(
  widths: [Size],
  levels: [u32],
  bits: [Bool],
  more_levels: [u32],
  more_bits: [Bool],
) {
  require bits.size == span(widths, levels), more_bits.size == span(widths, more_levels)

  spec all_levels = levels + more_levels
  spec all_bits = bits + more_bits

  claim span(widths, all_levels) == all_bits.size
  claim every i in 0..levels.size {
    field(widths, all_levels, all_bits, i) == field(widths, levels, bits, i)
  }

  claim every i in levels.size..all_levels.size {
    field(widths, all_levels, all_bits, i) == field(widths, more_levels, more_bits, i - levels.size)
  }
}

pub proof fn one_more_field(widths: [Size], levels: [u32], i: Int, bits: [Bool], next: Int) {
  require 0 <= i < levels.size, levels[i] < widths.size, 0 <= next < pow2(widths[levels[i]])
  require bits.size == span(widths, levels[..i])

  spec all_bits = bits + binary.bits_of(next, widths[levels[i]])

  claim all_bits.size == span(widths, levels[..i + 1])
  claim every j in 0..i {
    field(widths, levels[..i + 1], all_bits, j) == field(widths, levels[..i], bits, j)
  }

  claim field(widths, levels[..i + 1], all_bits, i) == next

  binary.number_undoes_bits(next, widths[levels[i]])
}
