// Why each index belongs to one level.

part of fewbits

spec fn are_rising(totals: [u32]) -> Bool {
  every j in 0..totals.size {
    every i in 0..j { totals[i] < totals[j] }
  }
}

spec fn are_bounds(bounds: [u64], width: Int, outcomes: Int, totals: [u32], count: Int) -> Bool {
  bounds.size == count * width and every level in 0..count {
    value(words.number_in(bounds, level, width)) == first_index(outcomes, totals, level)
  }
}

proof fn indexes_rise(outcomes: Int, totals: [u32], low: Int, high: Int) {
  require 0 <= low <= high <= totals.size
  decreases high

  claim first_index(outcomes, totals, low) <= first_index(outcomes, totals, high)

  if low < high { indexes_rise(outcomes, totals, low, high - 1) }
}

proof fn bounds_fit(bounds: [Nat], width: Int, outcomes: Int, totals: [u32]) {
  require bounds.size == totals.size + 1, bounds[totals.size].limbs.size <= width
  require every level, bound in bounds { bound.value() == first_index(outcomes, totals, level) }

  claim every level, bound in bounds { bound.value() < words.capacity(width) } by {
    indexes_rise(outcomes, totals, level, totals.size)
  }

  words.agrees_with_nat(bounds[totals.size].limbs)
}

proof fn Codec.index_is_in_level(self, level: Int, rank: Int) {
  require 0 <= level < @totals.size, 0 <= rank < arrangement_count(@outcomes(), @totals[level])

  spec index = @first_index(level) + rank

  claim @table_of(index) == @ranked_table(level, rank)

  indexes_rise(@outcomes(), @totals, level + 1, @totals.size)
  prove every earlier in 0..level { @first_index(earlier + 1) <= index }
}

proof fn Codec.one_index_for_a_table(self, a: Int, b: Int) {
  require 0 <= a, 0 <= b, @table_of(a) is not none, @table_of(a) == @table_of(b)

  claim a == b

  level_a = range_list(0, @totals.size).find_where(each => a < @first_index(each + 1)) else 0
  level_b = range_list(0, @totals.size).find_where(each => b < @first_index(each + 1)) else 0
  prove level_a == level_b
  prove @first_index(level_a) <= a and @first_index(level_a) <= b
  numbering.no_gaps(@outcomes(), @totals[level_a], a - @first_index(level_a))
  numbering.no_gaps(@outcomes(), @totals[level_a], b - @first_index(level_a))
}

proof fn later_totals_are_ignored(outcomes: Int, totals: [u32], more: [u32], level: Int) {
  require 0 <= level <= totals.size <= more.size, more[..totals.size] == totals
  decreases level

  claim first_index(outcomes, more, level) == first_index(outcomes, totals, level)

  if level > 0 { later_totals_are_ignored(outcomes, totals, more, level - 1) }
}

proof fn Codec.has_same_table(self, wider: Codec, index: Int) {
  require wider.outcomes() == @outcomes(), wider.totals.size >= @totals.size
  require wider.totals[..@totals.size] == @totals, 0 <= index, @table_of(index) is not none

  claim wider.table_of(index) == @table_of(index)

  level = range_list(0, @totals.size).find_where(each => index < @first_index(each + 1)) else 0
  prove @first_index(level) <= index
  later_totals_are_ignored(@outcomes(), @totals, wider.totals, level)
  wider.index_is_in_level(level, index - @first_index(level))
}
