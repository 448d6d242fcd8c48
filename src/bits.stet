// Moves bits between a capture's bytes and words, which hold 64 with the earliest in the highest
// place.
import ./compare { first_bits, is_one }

part proofs/bits

// Which bit of each byte went over the link first.
pub type BitOrder = msb_first | lsb_first

// The bit that went over the link at this position. It's 0 beyond the last byte.
pub spec fn bit_at(bytes: [u8], order: BitOrder, at: Int) -> Bool {
  0 <= at < 8 * bytes.size and bit_in(bytes[at / 8], order, at % 8)
}

spec fn bit_in(byte: u8, order: BitOrder, at: Int) -> Bool {
  0 <= at < 8 and ((byte >> (if order is :msb_first { 7 - at } else { at })) & 1) == 1
}

// Whether a word has the 64 bits that start at position `from`.
pub spec fn has_bits(word: u64, bytes: [u8], order: BitOrder, from: Int) -> Bool {
  opaque

  every at in 0..64 { is_one(word, at) == bit_at(bytes, order, from + at) }
}

// Turns eight bytes, read as a little-endian number, into a word, or a word back into them.
pub inline fn reorder(word: u64, order: BitOrder) -> u64 {
  if order is :msb_first { word.swap_bytes() } else { word.reverse_bits() }
}

pub spec fn is_reordered(word: u64, before: u64, order: BitOrder) -> Bool {
  opaque

  word == reorder(before, order)
}

pub simd fn reorder_all(edit words: [u64], order: BitOrder) {
  claim every i in 0..words.size { is_reordered(words[i], (old words)[i], order) }

  for i in 0..words.size {
    spec before = words[i]
    words[i] = reorder(words[i], order)
    prove is_reordered(words[i], before, order)
  }
}

pub fn to_bytes(words: [u64], order: BitOrder) -> List<u8> {
  var bytes = List.filled(8 * words.size, u8(0))
  for i, word in words { bytes.store_le64(8 * i, reorder(word, order)) }
  bytes
}

// The word that starts `shift` bits into some bytes, given the eight from the first and the eight
// from the second.
inline fn splice(first: u64, second: u64, shift: Int, order: BitOrder) -> u64 {
  require 0 <= shift < 8

  (reorder(first, order) <<% shift) | (reorder(second, order) >> (8 - shift))
}

// Loads rows of eight words for as long as the bytes last, and returns how many words that was.
inline fn load_rows(bytes: [u8], shift: Int, order: BitOrder, edit words: [u64]) -> Size {
  require 0 <= shift < 8
  claim result <= words.size
    and every i in 0..result { has_bits(words[i], bytes, order, 64 * i + shift) }

  var at: Size = 0
  while at + 8 <= words.size and 8 * at + 65 <= bytes.size {
    var first = [u64(0); 8], second = [u64(0); 8]
    for k in 0..8 { first[k] = bytes.load_le64(8 * at + 8 * k) }
    for k in 0..8 { second[k] = bytes.load_le64(8 * at + 1 + 8 * k) }
    for k in 0..8 { words[at + k] = splice(first[k], second[k], shift, order) }
    prove every i in at..at + 8 { has_bits(words[i], bytes, order, 64 * i + shift) } by {
      loaded_word_has_bytes(bytes, 8 * i)
      loaded_word_has_bytes(bytes, 8 * i + 1)
      splice_has_bits(
        bytes,
        8 * i,
        bytes.load_le64(8 * i),
        bytes.load_le64(8 * i + 1),
        shift,
        order,
      )
    }

    at += 8
  }

  at
}

fn padded_le64(bytes: [u8], at: Size) -> u64 {
  claim has_bytes(result, bytes, at, 8)

  var value: u64 = 0
  for i in at..min(at + 8, bytes.size) {
    invariant has_bytes(value, bytes, at, i - at)

    proof adds_one_byte(value, bytes[i], i - at)
    value |= u64(bytes[i]) << (8 * (i - at))
  }

  value
}

// Fills `words` with the bits that start `shift` bits into `bytes`, and with zeros after the last.
pub simd fn load(bytes: [u8], shift: Int, order: BitOrder, edit words: [u64]) {
  require 0 <= shift < 8
  claim every i in 0..words.size { has_bits(words[i], bytes, order, 64 * i + shift) }

  // Each order gets a loop of its own, with no test inside it.
  loaded = match order {
    :msb_first => load_rows(bytes, shift, :msb_first, edit words)
    :lsb_first => load_rows(bytes, shift, :lsb_first, edit words)
  }

  for i in loaded..words.size {
    invariant every done in 0..i { has_bits(words[done], bytes, order, 64 * done + shift) }

    (first, second) = (padded_le64(bytes, 8 * i), padded_le64(bytes, 8 * i + 1))
    proof splice_has_bits(bytes, 8 * i, first, second, shift, order)
    words[i] = splice(first, second, shift, order)
  }
}

// The 64 bits that start at bit `at`.
pub inline fn word_at(words: [u64], at: Size) -> u64 {
  require at / 64 + 1 < words.size
  claim every k in 0..64 {
    is_one(result, k) == is_one(words[(at + k) / 64], (at + k) % 64)
  } by {
    bit_across_words(words[at / 64], words[at / 64 + 1], at % 64, k)
  }

  (words[at / 64] <<% (at % 64)) | (words[at / 64 + 1] >> 1 >> (63 - at % 64))
}

pub inline fn is_set(words: [u64], at: Size) -> Bool {
  require at / 64 < words.size

  ((words[at / 64] >> (63 - at % 64)) & 1) == 1
}
