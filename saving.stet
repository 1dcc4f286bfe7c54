// Turns Rows into bytes, and back. Numbers are little-endian, and bits go lowest first.
//
//   4 bytes     "FWB1"
//   the rates   only if the codec watches some
//   8 bytes     the number of outcomes
//   4 bytes     the number of offered totals, and then 4 bytes for each, smallest first
//   8 bytes     the number of rows
//   a bit list  each row's level, in the fewest bits that can hold the last level
//   a bit list  each row's rank, in the fewest bits that can hold its total's last rank, or in one
//   4 bytes     the CRC-32 of all that
//
// A bit list is its number of bits in 8 bytes, and then the bits, padded with zeros to a multiple
// of 64. Nearly any bits are some table's rank, so without the checksum most damage would go
// unnoticed.
//
// The rates are in words of 8 bytes. The first is 0, which no number of outcomes can be, and the
// next is the number of rates. Each rate then has its number of outcomes, those outcomes, its
// number of lines and those lines' bits. Outcomes and lines rise. The rates go by their number of
// outcomes, and then by their first one.

part of fewbits

const signature = "FWB1"

// Why bytes can't be loaded.
pub type BadBytes = not_rows | damaged | other_codec

BadBytes is Shown {
  fn text(self) -> Text {
    match self {
      :not_rows => "these bytes aren't saved rows"
      :damaged => "the saved rows are damaged or incomplete"
      :other_codec => "the rows were saved with other outcomes, totals or rates"
    }
  }
}

pub fn Rows.to_bytes(self) -> List<u8> {
  claim @codec.content_of(result) is some(content) and @is_saved_as(content)
  claim never panics except [queued_table_is_too_lossy]
  claim terminates

  var output = @codec.header()
  queued = @queued_ranks()
  proof @saves_with(queued)
  @ranks.write_with(queued, edit output)
  spec checked = output
  output.put_le32(crc.crc32(0, output))
  prove output[..output.size - 4] == checked
  output
}

// The codec needs the outcomes, totals and rates that the rows were saved with. Its loss limit may
// differ, and only applies to rows that are added later.
pub fn Rows.from_bytes(take codec: Codec, bytes: [u8]) -> Rows fails BadBytes {
  claim succeeds == (codec.content_of(bytes) is some(content) and codec.can_load(content))
  claim if succeeds {
    identical(result.codec, codec)
      and codec.content_of(bytes) == result.ranks.content()
      and result.queue.size == 0
  }

  claim never panics
  claim terminates

  if not bytes.starts_with(signature) { fail :not_rows }
  checked = bytes[..bytes.size - 4]
  if crc.crc32(0, checked) != bytes.load_le32(checked.size) { fail :damaged }

  body = checked.strip_prefix(codec.header()) else fail :other_codec
  counts = codec.arrangements()
  proof if codec.content_of(bytes) is some(content) { codec.valid_can_load(content, counts) }
  ranks = RankList.parse(counts, body) else fail :damaged
  Rows.holding(codec, ranks)
}

// The levels and the ranks' bits that some bytes hold, if they have the format above.
spec fn Codec.content_of(self, bytes: [u8]) -> rank_list.Content? {
  if not bytes.starts_with(signature) { return none }
  checked = bytes[..bytes.size - 4]
  if crc.crc32(0, checked) != bytes.load_le32(checked.size) { return none }

  body = try checked.strip_prefix(@header())
  rank_list.read_content(body, u64(@totals.size - 1).bit_width())
}

// Every row stands for a table, and no bits are left over.
spec fn Codec.can_load(self, content: rank_list.Content) -> Bool {
  fields.span(@widths(), content.levels) == content.bits.size
    and every row, level in content.levels {
      level < @totals.size
        and fields.field(@widths(), content.levels, content.bits, row) < @count_at(level)
    }
}

spec fn Codec.saved_table(self, content: rank_list.Content, row: Int) -> SpecTable {
  @ranked_table(
    content.levels.get(row) else 0,
    fields.field(@widths(), content.levels, content.bits, row),
  )
}

// The packed rows are saved as they are, and the queued ones are rounded faithfully.
spec fn Rows.is_saved_as(self, content: rank_list.Content) -> Bool {
  @codec.can_load(content)
    and content.levels.size == @ranks.size() + @queue.size
    and every row in 0..content.levels.size {
      saved = @codec.saved_table(content, row)
      if @is_queued(row) { is_faithful(saved, @queued(row)) } else { @packed(row) == saved }
    }
}

fn Codec.header(self) -> List<u8> {
  claim result == header_for(@outcomes(), @totals, @watchlist.words())
    and result.starts_with(signature)
  claim never panics

  proof @has_width(@totals.size - 1)
  header_for(@outcomes(), @totals, @watchlist.words())
}

fn header_for(outcomes: Size, totals: [u32], rate_words: [u64]) -> List<u8> {
  var header = copy signature.bytes
  for word in rate_words { header.put_le64(word) }
  header.put_le64(u64(outcomes))
  header.put_le32(u32(totals.size))
  header.put_le32s(totals, total => total)
  header
}
