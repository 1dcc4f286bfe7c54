import big { Nat }

test "a number's top is its leading zeros and the bits after them" (number: [u64; 3], shift: u8) {
  shifted = Nat.from_limbs(number).shr(shift)
  zeros = 192 - shifted.bit_length()
  expect top_of(shifted.low_limbs(3)) == Top { zeros, leading: shifted.shl(zeros).low_limbs(3)[2] }
  expect top_of_long(shifted.low_limbs(5)) == top_of(shifted.low_limbs(5))
}
