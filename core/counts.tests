import big { Nat }
import ./plain

fn column_for(k: Size, largest_total: u32) -> Column {
  var column = Column.for_no_outcomes(largest_total)
  for next in 1..=k {
    column = column.next(plain.binomial(largest_total + next, next).limbs.size)
  }

  column
}

// The first and last rank of each s are where a guide that's off by one would go wrong.
test "a search finds every s from both of its ends" {
  (k, total, is_direct) = each(
    (2, 1, true),
    (2, 4096, true),
    (2, 5000, false),
    (3, 700, true),
    (8, 1000, true),
    (33, 34, true),
    (40, 300, true),
  )
  column = column_for(k, u32(total))
  expect column.guide.is_direct == is_direct
  for s in u32(0)..=u32(total) {
    gap = Nat.from_limbs(column.count(s + 1)).checked_sub(Nat.from_limbs(column.count(s)))
    last = gap?.checked_sub(Nat.from_u64(1)) else panic("the counts rise")
    for rest in [Nat.zero(), last] {
      var rank = Nat.from_limbs(column.count(s)).add(rest).low_limbs(column.width)
      expect column.deduct(edit rank) == s
      expect Nat.from_limbs(rank) == rest
    }
  }
}

test "every guide passes its check, at the edges of its precision too" {
  for total in u32(0)..=40 { expect column_for(12, total).k == 12 }
  for total in [u32(4095), 4097, 8193, 65_534, 65_535, 65_536] {
    expect column_for(2, total).size == total + 2
  }
}

test "a guide with a guess that would miss is refused" {
  column = column_for(each(3, 30), 60)
  for bucket in 0..column.guide.guesses.size {
    var guide = copy column.guide
    guide.guesses[bucket] += 1
    expect not guide.check(column.k, column.size, column.width, column.counts)
  }
}
