import crc
import fewbits { BadBytes, Codec, Rows }
import random
import ../core/samples

fn random_rows(edit rng: random.Rng, codec: Codec, size: Int) -> Rows {
  var rows = Rows.new(codec)
  for _ in 0..size {
    total = codec.totals[rng.below(codec.totals.size)]
    rows.push_shares(samples.shares(edit rng, codec.outcomes(), total))
  }

  rows
}

fn with_checksum(body: [u8]) -> List<u8> { concat([body, crc.crc32(0, body).le_bytes()]) }

// An empty list is saved as the header, three counts of 8 bytes each, and the checksum.
fn header_of(codec: Codec) -> List<u8> {
  bytes = Rows.new(codec).to_bytes()
  bytes[..bytes.size - 4].strip_suffix([u8(0); 24]) else panic("an empty list's counts are 0")
}

test "the format, worked by hand" {
  var rows = Rows.new(Codec.new(2, [3, 1000], 0.0))
  rows.push_shares([1, 2])
  rows.push_shares([999, 1])

  var expected = copy "FWB1".bytes
  expected.put_le64(2)
  for number in [u32(2), 3, 1000] { expected.put_le32(number) }
  for number in [u64(2), 2, 0b1_0, 12, (999 << 2) | 1] { expected.put_le64(number) }
  expected.put_le32(0xe51efe72)
  expect rows.to_bytes() == expected
}

test "loaded rows are the saved ones, and can be added to" (seed: Int) {
  var rng = random.new(seed)
  codec =
    Codec.new(1 + rng.below(30), List.filled_by(1 + rng.below(6), _ => 1 + rng.below(200)), 0.0)
  var saved = random_rows(edit rng, codec, rng.below(80))
  var loaded = Rows.from_bytes(codec, saved.to_bytes())

  more = samples.shares(edit rng, codec.outcomes(), codec.totals[0])
  saved.push_shares(more)
  loaded.push_shares(more)
  expect loaded.to_bytes() == saved.to_bytes()
  for row in 0..=saved.size() { expect loaded.get(row) == saved.get(row) }
}

test "rows only load with their own outcomes and totals" {
  bytes = Rows.new(Codec.new(3, [8, 64], 0.1)).to_bytes()
  expect Rows.from_bytes(Codec.new(3, [64, 8], 0.5), bytes).size() == 0
  expect Rows.from_bytes(Codec.new(4, [8, 64], 0.1), bytes) fails :other_codec
  expect Rows.from_bytes(Codec.new(3, [8, 65], 0.1), bytes) fails :other_codec
  expect Rows.from_bytes(Codec.new(3, [8], 0.1), bytes) fails :other_codec
}

test "bytes that are cut short, or have any bit flipped, are refused" {
  var rng = random.new(1)
  codec = Codec.new(4, [5, 20, 90], 0.0)
  bytes = random_rows(edit rng, codec, 20).to_bytes()
  for at in 0..bytes.size {
    expected: BadBytes = if at < 4 { :not_rows } else { :damaged }
    expect refusal(codec, bytes[..at]) == expected
    for bit in 0..8 {
      expect refusal(codec, flipped(bytes, 8 * at + bit)) == expected
    }
  }
}

test "damage under a correct checksum is refused, or else gives whole tables that save the same" {
  var rng = random.new(2)
  codec = Codec.new(each(1, 4, 24), [5, 20, 90], 0.0)
  bytes = random_rows(edit rng, codec, 10).to_bytes()
  body = bytes[..bytes.size - 4]
  expect refusal(codec, with_checksum(bytes)) == :damaged
  for at in header_of(codec).size..body.size {
    expect refusal(codec, with_checksum(body[..at])) == :damaged
    for bit in 0..8 {
      forged = with_checksum(flipped(body, 8 * at + bit))
      loaded = Rows.from_bytes(codec, forged) catch :damaged { continue }
      var rebuilt = Rows.new(codec)
      loaded.each((_, unpacked) => rebuilt.push_shares(unpacked.shares))
      expect rebuilt.to_bytes() == forged
    }
  }
}

test "a few bytes can't stand for a vast number of rows" {
  codec = Codec.new(1, [1], 0.0)
  var body = header_of(codec)
  for number in [u64(1) << 50, 0, 0] { body.put_le64(number) }
  expect refusal(codec, with_checksum(body)) == :damaged
}

fn refusal(codec: Codec, bytes: [u8]) -> BadBytes? {
  _ = Rows.from_bytes(codec, bytes) catch problem { return problem }
  none
}

fn flipped(bytes: [u8], bit: Int) -> List<u8> {
  var changed = copy bytes
  changed[bit / 8] ^= u8(1) << (bit % 8)
  changed
}
