// Finds the zero bytes with which a recorder filled out its last block.

// Zeros are passed over this many at a time.
const row_bytes = 256

// How many bytes there are up to the last that isn't zero.
pub spec fn unpadded_size(bytes: [u8]) -> Int {
  opaque

  claim 0 <= result <= bytes.size and every at in result..bytes.size { bytes[at] == 0 }
  claim result == 0 or bytes[result - 1] != 0

  if bytes.last() == 0 { unpadded_size(bytes[..bytes.size - 1]) } else { bytes.size }
}

// Where the zeros at the end of these bytes begin.
pub simd fn start(bytes: [u8]) -> Size {
  claim result == unpadded_size(bytes)

  var end: Size = bytes.size
  while end >= row_bytes and are_zeros(bytes[end - row_bytes..end]) { end -= row_bytes }
  while end > 0 and bytes[end - 1] == 0 { end -= 1 }
  end
}

// It doesn't stop early, so that it's vectorized.
inline fn are_zeros(bytes: [u8]) -> Bool {
  claim if result {
    every at in 0..bytes.size { bytes[at] == 0 }
  }

  var highest: u8 = 0
  for byte in bytes { highest = max(highest, byte) }
  highest == 0
}
