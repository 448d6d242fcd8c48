// Moves bits between a capture's bytes and words, which hold 64 with the earliest in the highest
// place.

// Which bit of each byte went over the link first.
pub type BitOrder = msb_first | lsb_first

pub fn to_bytes(words: [u64], order: BitOrder) -> List<u8> {
  var bytes = List.filled(8 * words.size, u8(0))
  for i, word in words {
    bytes.store_le64(
      8 * i,
      if order is :msb_first { word.swap_bytes() } else { word.reverse_bits() },
    )
  }

  bytes
}

expect to_bytes([0x8003_0000_0000_0001], :msb_first) == [0x80, 0x03, 0, 0, 0, 0, 0, 0x01]
expect to_bytes([0x8003_0000_0000_0001], :lsb_first) == [0x01, 0xc0, 0, 0, 0, 0, 0, 0x80]
