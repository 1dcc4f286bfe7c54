// What's proved of several calls together.

part of fewbits

// The spec's three promises, for the shares that come back from an index.
pub proof fn unpacked_keeps_promises(codec: Codec, chances: [F64]) {
  claim if codec.pack(chances) returns index {
    keeps_promises(chances, codec.unpack(index).total, codec.unpack(index).shares)
  }
}

pub proof fn unpack_undoes_pack_shares(codec: Codec, shares: [u32]) {
  claim if codec.pack_shares(shares) returns index { codec.unpack(index).shares == shares }
}

pub proof fn pack_shares_undoes_unpack(codec: Codec, index: Nat) {
  claim if codec.unpack(index) returns unpacked { codec.pack_shares(unpacked.shares) == index } by {
    unpacked = codec.unpack(index)
    packed = codec.pack_shares(unpacked.shares)
    prove codec.unpack(packed).total == unpacked.total
    codec.one_index_for_a_table(index.value(), packed.value())
    packed.equals_by_value(index)
  }
}
