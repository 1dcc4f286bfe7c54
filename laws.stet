// What's proved of several calls together.

part of fewbits

// The spec's three promises, for the shares that come back from an index.
pub proof fn unpacked_keeps_promises(codec: Codec, chances: [F64]) {
  claim if codec.pack(chances) returns index {
    keeps_promises(chances, codec.unpack(index).total, codec.unpack(index).shares)
  }
}

pub proof fn unpacked_keeps_bands(codec: Codec, chances: [F64]) {
  claim if codec.pack(chances) returns index {
    codec.keeps_bands(chances, codec.unpack(index).shares)
  }
}

pub proof fn unpack_undoes_pack_shares(codec: Codec, shares: [u32]) {
  claim if codec.pack_shares(shares) returns index { codec.unpack(index).shares == shares }
}

pub proof fn pack_shares_undoes_unpack(codec: Codec, index: Nat) {
  claim if codec.unpack(index) returns unpacked { codec.pack_shares(unpacked.shares) == index } by {
    unpacked = codec.unpack(index)
    packed = codec.pack_shares(unpacked.shares)
    codec.one_index_for_a_table(index.value(), packed.value())
    packed.equals_by_value(index)
  }
}

// Adding only totals above the largest leaves every index's meaning alone, whatever the two codecs'
// limits and rates are.
pub proof fn larger_totals_keep_indexes(codec: Codec, wider: Codec, index: Nat) {
  require wider.outcomes() == codec.outcomes(), wider.totals.size >= codec.totals.size
  require wider.totals[..codec.totals.size] == codec.totals

  claim if codec.unpack(index) returns unpacked { wider.unpack(index) == unpacked } by {
    codec.has_same_table(wider, index.value())
  }
}

// Saved rows always load, under any loss limit, and are the rows that were saved.
pub proof fn loading_undoes_saving(rows: Rows, bytes: [u8], codec: Codec) {
  require rows.to_bytes() returns _, rows.to_bytes() == bytes
  require codec.outcomes() == rows.codec.outcomes(), codec.totals == rows.codec.totals
  require codec.watches_like(rows.codec)

  spec loaded = Rows.from_bytes(codec, bytes)

  claim loaded.size() == rows.size() and loaded.keeps_rows_of(rows)

  codec.reads_like(rows.codec, bytes)
  prove codec.content_of(bytes) is some(content)
    and rows.is_saved_as(content)
    and codec.can_load(content)
  loaded.has_saved_rows(rows)
}

// No row takes more bits once it's shrunk.
pub proof fn shrinking_adds_no_bits(rows: Rows, max_loss: F64, row: Int, stored: Table) {
  require rows.shrunk(max_loss) returns _, rows.get(row) == stored

  claim rows.shrunk(max_loss).packed(row) is some(smaller)
    and rows.codec.rank_bits(smaller.total) <= rows.codec.rank_bits(stored.total)

  if rows.shrunk(max_loss).packed(row) is some(smaller) {
    rows.codec.rank_bits_rise(smaller.total, stored.total)
  }
}

// A shrunk row keeps the promises and the bands for the chances that were first given.
pub proof fn shrinking_keeps_promises(rows: Rows, max_loss: F64, row: Int, chances: [F64]) {
  require rows.shrunk(max_loss) returns _, rows.is_row_for(row, chances)

  claim rows.shrunk(max_loss).is_row_for(row, chances)

  if rows.get(row) is some(stored) and rows.shrunk(max_loss).packed(row) is some(smaller) {
    rows.codec.stays_faithful(chances, spec_table(stored), max_loss, smaller)
  }
}
