// Every 997th float from a half to 2, scaled to some other exponents.
fn sample_floats(scale: F32) -> List<F32> {
  List.filled_by((1 << 24) / 997, i => scale * F32.from_bits(u32(0x3f00_0000 + 997 * i)))
}

test "the rough logarithms are as close as they say" {
  for x in sample_floats(each(1e-12, 0.001, 1.0, 1e6)) {
    exact = F64(x).ln()
    expect F64(rough_ln(x)).is_near(exact, ln_error + 1.2e-7 * exact.abs())
    expect exact - 0.06 < F64(ln_from_below(x)) < exact
  }
}

expect rough_ln(0.0).is_finite()

test "each group of lanes is combined by itself" {
  counting = lanes(k => F32(k))
  expect sum_across<1>(counting) == counting
  expect sum_across<4>(counting) == lanes(k => F32(16 * (k / 4) + 6))
  expect min_across<F32, 4>(counting) == lanes(k => F32(k - k % 4))
  expect max_across<F32, 4>(counting) == lanes(k => F32(k - k % 4 + 3))
}
