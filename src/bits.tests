import random
import ./plain

expect to_bytes([0x8003_0000_0000_0001], :msb_first) == [0x80, 0x03, 0, 0, 0, 0, 0, 0x01]
expect to_bytes([0x8003_0000_0000_0001], :lsb_first) == [0x01, 0xc0, 0, 0, 0, 0, 0, 0x80]

type Shift = Int where 0 <= it < 8

test "loading gives each bit in turn, and then zeros" (size: u8, shift: Shift, order: BitOrder) {
  var rng = random.new(size), words = List.filled(27, u64.max_value())
  bytes = rng.bytes(size)
  load(bytes, shift, order, edit words)

  padded = plain.unpack(bytes, order) + List.filled(2000, false)
  expect plain.bits_of(words) == padded[shift..shift + 64 * words.size]
}

test "a word or a bit can be read from anywhere" (words: [u64; 3]) {
  for at in 0..128 {
    expect plain.bits_of([word_at(words, at)]) == plain.bits_of(words)[at..at + 64]
    expect is_set(words, at) == plain.bits_of(words)[at]
  }
}
