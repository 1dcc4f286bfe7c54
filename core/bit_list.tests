fn BitList.push(edit self, value: u64, width: Width) { @push_wide([value], width) }

fn BitList.push_wide(edit self, number: [u64], width: Size) {
  @push_all<1>(number.map(word => [word]), 0, [0], [width])
}

test "a field of every width reads back at every offset, and leaves its neighbors alone" {
  for offset in 0..=64 {
    for width in 0..=64 {
      var bits = BitList.new()
      bits.push(0, offset)
      bits.push(mask(width), width)
      bits.push(0, 64)
      expect bits.get(offset, width).count_ones() == width
      expect bits.get(0, offset) == 0 and bits.get(offset + width, 64) == 0
    }
  }
}

test "it agrees with a list of single bits" (fields: List<(u64, Width)>) {
  var bits = BitList.new(), model = List<u64>()
  for (value, width) in fields {
    bits.push(value & mask(width), width)
    for bit in 0..width { model.push((value >> bit) & 1) }
  }

  expect List.filled_by(bits.size, at => bits.get(at, 1)) == model
}

test "a wide number reads back" (low: u64, high: u8) {
  var bits = BitList.new()
  bits.push(1, 5)
  bits.push_wide([low, u64(high), 0], 72)
  bits.push(u64.max_value(), 64)
  expect List.filled_by(3, i => bits.word_of(5, 72, i)) == [low, u64(high), 0]
}

test "two lists are written as the one that has all their bits" {
  (first_width, second_width) = (each(0, 1, 63, 64, 65, 128), each(0, 1, 63, 64, 65, 128))
  var first = BitList.new(), second = BitList.new(), both = BitList.new()
  for i in 0..first_width + second_width {
    edit part = if i < first_width { first } else { second }
    part.push(u64(i % 3 != 1), 1)
    both.push(u64(i % 3 != 1), 1)
  }

  var apart = List<u8>(), together = List<u8>()
  first.write_with(second, edit apart)
  both.write_with(BitList.new(), edit together)
  expect apart == together and apart.size == 8 + 8 * both.size.ceil_div(64)

  var input = cursor.new(apart)
  saved = SavedBits.parse(edit input) else panic("it was just written")
  for at in 0..=both.size {
    expect saved.get(at, 64) == both.get(at, 64) and saved.list().get(at, 64) == both.get(at, 64)
  }
}
