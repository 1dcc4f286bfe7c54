// Small arrays that stand for vectors. In a `simd fn`, each of these helpers becomes an instruction
// or a few.

import masks

pub const lane_count = 16

pub type Lane = Int where 0 <= it < lane_count
pub type Vector = [F32; lane_count]
pub type WideVector = [F64; lane_count]

// Makes a vector from the value of each lane.
pub inline fn lanes(value_of: fn(Lane) -> F32) -> Vector {
  claim every k in 0..lane_count { identical(result[k], value_of(k)) }

  var vector = [F32(0); lane_count]
  for k in 0..lane_count { vector[k] = value_of(k) }
  vector
}

// Returns a bit for each lane.
pub inline fn lanes_where(is_true: fn(Lane) -> Bool) -> u16 {
  claim every k in 0..lane_count { has_lane(result, k) == is_true(k) }

  masks.bitmask_x16(is_true)
}

pub spec fn has_lane(mask: u16, k: Int) -> Bool { has_bit(u64(mask), k) }

pub inline fn is_set(mask: u16, lane: Lane) -> Bool {
  claim result == has_lane(mask, lane)

  ((mask >> lane) & 1) == 1
}

pub inline fn both(a: u16, b: u16) -> u16 {
  claim every k in 0..lane_count { has_lane(result, k) == (has_lane(a, k) and has_lane(b, k)) }

  a & b
}

pub inline fn without(a: u16, b: u16) -> u16 {
  claim every k in 0..lane_count {
    has_lane(result, k) == (has_lane(a, k) and not has_lane(b, k))
  }

  a & ~b
}

// What one lane holds in each of some vectors.
pub spec fn in_lane<T: Plain>(vectors: [[T; lane_count]], k: Lane) -> [T] {
  vectors.map(vector => vector[k])
}

pub inline fn set_lane<T: Plain>(edit vectors: [[T; lane_count]], lane: Lane, values: [T]) {
  require values.size == vectors.size

  claim identical(in_lane(vectors, lane), values)
  claim every k in 0..lane_count {
    k == lane or identical(in_lane(vectors, k), in_lane(old vectors, k))
  }

  for i, edit vector in vectors { vector[lane] = values[i] }
}

pub inline fn wrapping_sums(a: [u32; lane_count], b: [u32; lane_count]) -> [u32; lane_count] {
  claim every k in 0..lane_count { result[k] == a[k] +% b[k] }

  var sums = [u32(0); lane_count]
  for k in 0..lane_count { sums[k] = a[k] +% b[k] }
  sums
}

// Unlike `min` and `max`, these are one instruction. If either number is NaN, they return b.
pub inline fn lesser<T: Float + Ordered>(a: T, b: T) -> T {
  if a < b { a } else { b }
}

pub inline fn greater<T: Float + Ordered>(a: T, b: T) -> T {
  if a > b { a } else { b }
}

// These combine each run of `group` lanes, and give every lane of the run the answer.
pub inline fn sum_across<group>(vector: Vector) -> Vector {
  claim every k in 0..lane_count {
    every other in 0..lane_count {
      if k / group == other / group {
        identical(result[k], result[other])
          and (vector[other].is_finite() or not result[k].is_finite())
      }
    }
  }

  across<F32, group>(vector, (a, b) => a + b)
}

pub inline fn min_across<T: Float + Ordered, group>(vector: [T; lane_count]) -> [T; lane_count] {
  claim if every k in 0..lane_count { vector[k] <= vector[k] } {
    every k in 0..lane_count {
      every other in 0..lane_count {
        if k / group == other / group { result[k] <= vector[other] }
      }
    }
  }

  across<T, group>(vector, (a, b) => lesser(a, b))
}

pub inline fn max_across<T: Float + Ordered, group>(vector: [T; lane_count]) -> [T; lane_count] {
  claim if every k in 0..lane_count { vector[k] <= vector[k] } {
    every k in 0..lane_count {
      every other in 0..lane_count {
        if k / group == other / group { result[k] >= vector[other] }
      }
    }
  }

  across<T, group>(vector, (a, b) => greater(a, b))
}

inline fn across<T: Float, group>(
  vector: [T; lane_count],
  combine: fn(T, T) -> T,
) -> [T; lane_count] {
  require group == 1 or group == 4

  claim every k in 0..lane_count {
    (near, far) = (combine(vector[k], vector[k ^ 1]), combine(vector[k ^ 2], vector[k ^ 3]))
    identical(result[k], if group == 1 { vector[k] } else { combine(near, far) })
  }

  if group == 1 { return vector }

  var pairs = copy vector, fours = copy vector
  for k in 0..lane_count { pairs[k] = combine(vector[k], vector[k ^ 1]) }
  for k in 0..lane_count { fours[k] = combine(pairs[k], pairs[k ^ 2]) }
  fours
}

// `rough_ln` is within this much of the truth, besides two roundings of its result.
pub const ln_error = 6e-7

// The natural logarithm of a positive, normal number. It's finite for 0.
pub inline fn rough_ln(x: F32) -> F32 {
  // x is (1 + m) * 2^exponent, where 1 + m is from the root of a half to the root of 2.
  bits = i32.wrap(x.bits())
  exponent = (bits -% 0x3f35_04f3) >> 23
  m = F32.from_bits(u32.wrap(bits -% (exponent <<% 23))) - 1.0

  // This is a Chebyshev fit of ln(1 + m) / m.
  square = m * m
  high = square.mul_add(0.11657806, m.mul_add(-0.18573840, 0.20525444))
  middle = square.mul_add(high, m.mul_add(-0.24920336, 0.33313563))
  ratio = square.mul_add(middle, m.mul_add(-0.50000877, 1.00000103))
  m.mul_add(ratio, F32(exponent) * 0.69314718)
}

// This is below the natural logarithm of a positive, normal number, by less than 0.06. A float's
// bits follow a straight line between each two powers of 2, and the logarithm curves above that.
pub inline fn ln_from_below(x: F32) -> F32 {
  F32(i32.wrap(x.bits())).mul_add(0.69314718 / 8388608.0, -127.0 * 0.69314718 - 1e-4)
}
