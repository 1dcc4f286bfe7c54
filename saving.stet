// Turns Rows into bytes, and back. Numbers are little-endian, and bits go lowest first.
//
//   4 bytes     "FWB1"
//   8 bytes     the number of outcomes
//   4 bytes     the number of offered totals, and then 4 bytes for each, smallest first
//   8 bytes     the number of rows
//   a bit list  each row's level, in the fewest bits that can hold the last level
//   a bit list  each row's rank, in the fewest bits that can hold its total's last rank, or in one
//   4 bytes     the CRC-32 of all that
//
// A bit list is its number of bits in 8 bytes, and then the bits, padded with zeros to a multiple
// of 64. Nearly any bits are some table's rank, so without the checksum most damage would go
// unnoticed.

part of fewbits

const signature = "FWB1"

// Why bytes can't be loaded.
pub type BadBytes = not_rows | damaged | other_codec

BadBytes is Shown {
  fn text(self) -> Text {
    match self {
      :not_rows => "these bytes aren't saved rows"
      :damaged => "the saved rows are damaged or incomplete"
      :other_codec => "the rows were saved with other outcomes or totals"
    }
  }
}

pub fn Rows.to_bytes(self) -> List<u8> {
  var output = @codec.header()
  @ranks.write_with(@queued_ranks(), edit output)
  output.put_le32(crc.crc32(0, output))
  output
}

// The codec needs the outcomes and totals that the rows were saved with. Its loss limit may differ,
// and only applies to rows that are added later.
pub fn Rows.from_bytes(take codec: Codec, bytes: [u8]) -> Rows fails BadBytes {
  if not bytes.starts_with(signature) { fail :not_rows }
  checked = bytes[..bytes.size - 4]
  if crc.crc32(0, checked) != bytes.load_le32(checked.size) { fail :damaged }

  body = checked.strip_prefix(codec.header()) else fail :other_codec
  var input = cursor.new(body)
  ranks = RankList.parse(codec.arrangements(), edit input) else fail :damaged
  if not input.is_at_end() { fail :damaged }
  Rows.holding(codec, ranks)
}

fn Codec.header(self) -> List<u8> {
  var header = copy signature.bytes
  header.put_le64(u64(@outcomes()))
  header.put_le32(u32(@totals.size))
  header.put_le32s(@totals, total => total)
  header
}
