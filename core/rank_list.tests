import random

// The counts of levels give each width of a level up to 5, and so each size of block down to 8.
test "every row reads back, in order and alone, however many levels there are" {
  level_count = each(1, 2, 3, 4, 5, 16, 17)
  var rng = random.new(level_count)
  widths = List.filled_by(level_count, _ => Size(1 + rng.below(128)))

  var list = RankList.new(widths.map(width => Nat.from_u64(1).shl(width)))
  var model = List<(Size, [u64; 2])>()
  for _ in 0..200 {
    level = Size(rng.below(level_count))
    noise = u64(rng.below(Int.max_value())) *% 0x9e37_79b9_7f4a_7c15
    rank = [noise & mask(min(widths[level], 64)), ~noise & mask(max(widths[level] - 64, 0))]
    list.push(level, rank)
    model.push((level, rank))
  }

  var found = [u64(0); 2], start: Size = 0
  for row, (level, rank) in model {
    expect list.get(row, edit found) == level
    expect found == rank
    expect list.read_next(row, edit start, edit found) == level
    expect found == rank
  }
}
