import big { Nat }

// Carries only travel through words at the ends of the range.
const edges: [u64; 3] = [0, 1, 0xffff_ffff_ffff_ffff]

fn edge_number(choice: Int) -> List<u64> {
  [edges[choice % 3], edges[choice / 3 % 3], edges[choice / 9], 0]
}

fn expect_same_as_nat(a: [u64], b: [u64]) {
  expect is_less(a, b) == (Nat.from_limbs(a).compare(Nat.from_limbs(b)) < 0)
  expect is_less_long(a, b) == is_less(a, b)

  var number = copy a
  add(edit number, b)
  expect Nat.from_limbs(number) == Nat.from_limbs(a).add(Nat.from_limbs(b))
  subtract(edit number, b)
  expect number == a
}

test "a carry or a borrow crosses several words" {
  expect_same_as_nat(edge_number(each(0..27)), edge_number(each(0..27)))
}

test "arithmetic agrees with big.Nat" (a: [u64; 2], b: [u64; 2]) {
  expect_same_as_nat([a[0], a[1], 0], [b[0], b[1], 0])
}

test "assign clears the higher words" {
  var number = [u64(7); 3]
  assign(edit number, [1])
  expect number == [1, 0, 0]
}
