// Numbers that are held side by side, one in each lane: the first word of each, then the second of
// each, and so on.

import ./words { capacity, value }

pub spec fn value_in<n>(numbers: [[u64; n]], lane: Int) -> Int {
  opaque

  claim result >= 0

  value(words_in<n>(numbers, lane))
}

pub spec fn words_in<n>(numbers: [[u64; n]], lane: Int) -> [u64] {
  numbers.map(row => row.get(lane) else 0)
}

// Copies out a number, which has to fit.
pub inline fn load<n>(numbers: [[u64; n]], lane: Size, edit number: [u64]) {
  proved require lane < n and number.size <= numbers.size
  proved require value_in<n>(numbers, lane) < capacity(number.size)

  claim value(number) == value_in<n>(numbers, lane)
  claim never panics

  for j in 0..number.size { number[j] = numbers[j][lane] }

  proof words.fits_in_fewer(words_in<n>(numbers, lane), number.size)
  prove number == words_in<n>(numbers, lane)[..number.size]
}

// Replaces a number that had no more words than the new one.
pub inline fn store<n>(edit numbers: [[u64; n]], lane: Size, number: [u64]) {
  proved require lane < n and number.size <= numbers.size
  proved require value_in<n>(numbers, lane) < capacity(number.size)

  claim value_in<n>(numbers, lane) == value(number)
  claim every other in 0..n {
    other == lane or value_in<n>(numbers, other) == value_in<n>(old numbers, other)
  }

  claim never panics

  for j in 0..number.size { numbers[j][lane] = number[j] }

  proof words.fits_in_fewer(words_in<n>(old numbers, lane), number.size)
  proof words.same_words_same_value(words_in<n>(numbers, lane), number)
  prove every other in 0..n {
    other == lane or words_in<n>(numbers, other) == words_in<n>(old numbers, other)
  }
}
