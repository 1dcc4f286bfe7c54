import random

// The counts of levels give each width of a level up to 5, and so each size of block down to 8.
test "every row reads back, in order and alone, however many levels there are" {
  level_count = each(1, 2, 3, 4, 5, 16, 17)
  var rng = random.new(level_count)
  widths = List.filled_by(level_count, _ => Size(1 + rng.below(128)))

  var list = RankList.new(widths.map(width => Nat.from_u64(1).shl(width)))
  var model = List<(Size, [u64; 2])>()
  for _ in 0..600 {
    level = Size(rng.below(level_count))
    noise = u64(rng.below(Int.max_value())) *% 0x9e37_79b9_7f4a_7c15
    rank = [noise & mask(min(widths[level], 64)), ~noise & mask(max(widths[level] - 64, 0))]
    list.push_all<1>([u32(level)], [[rank[0]], [rank[1]]])
    model.push((level, rank))
  }

  var in_order = List.filled(model.size, Place {}), scattered = List.filled(model.size, Place {})
  list.rows.find_run(0, edit in_order)
  list.find_each(List.filled_by(model.size, i => model.size - 1 - i), edit scattered)
  expect scattered.reversed() == in_order
  for row, (level, rank) in model {
    place = list.rows.place_of(row)
    expect place == in_order[row] and place.level == level

    var found = [u64(7); 3]
    list.read(place, edit found, proof_only(row))
    expect found == [rank[0], rank[1], 0]
    if widths[level] <= 64 { expect list.only_word(place, proof_only(row)) == rank[0] }
  }
}
