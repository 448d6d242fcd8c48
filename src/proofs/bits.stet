part of bits

pub proof fn reorder_keeps_count(word: u64, order: BitOrder) {
  claim reorder(word, order).count_ones() == word.count_ones()

  if order is :msb_first { swap_keeps_count(word, 8) } else { reversal_keeps_count(word, 64) }
}

pub proof fn reorders_back(word: u64, reordered: u64, order: BitOrder) {
  require reordered == reorder(word, order)
  claim reorder(reordered, order) == word
}

pub proof fn reorder_keeps_places(a: u64, b: u64, order: BitOrder) {
  claim reorder(a ^ b, order) == (reorder(a, order) ^ reorder(b, order))
  claim reorder(~a & b, order) == (~reorder(a, order) & reorder(b, order))
  claim reorder(0, order) == 0 and reorder(u64.max_value(), order) == u64.max_value()
}

// The first `count` bytes of the swapped word have as many ones as the last `count` of the word.
proof fn swap_keeps_count(word: u64, count: Int) {
  require 0 <= count <= 8
  claim (word.swap_bytes() & first_bits(8 * count)).count_ones()
    == (word & ~first_bits(64 - 8 * count)).count_ones()

  if count > 0 {
    swap_keeps_count(word, count - 1)
    (head, less_head) = (first_bits(8 * count), first_bits(8 * count - 8))
    (tail, less_tail) = (~first_bits(64 - 8 * count), ~first_bits(72 - 8 * count))
    prove (word.swap_bytes() & head & ~less_head).count_ones()
      == (word & tail & ~less_tail).count_ones()

    compare.count_in_parts(word.swap_bytes() & head, less_head)
    compare.count_in_parts(word & tail, less_tail)
    prove (word.swap_bytes() & head & less_head) == (word.swap_bytes() & less_head) by bits
    prove (word & tail & less_tail) == (word & less_tail) by bits
  }
}

proof fn reversal_keeps_count(word: u64, count: Int) {
  require 0 <= count <= 64
  claim (word.reverse_bits() & first_bits(count)).count_ones()
    == (word & ~first_bits(64 - count)).count_ones()

  if count > 0 {
    reversal_keeps_count(word, count - 1)
    (head, less_head) = (first_bits(count), first_bits(count - 1))
    (tail, less_tail) = (~first_bits(64 - count), ~first_bits(65 - count))
    prove (word.reverse_bits() & head & ~less_head).count_ones()
      == (word & tail & ~less_tail).count_ones() by bits
    compare.count_in_parts(word.reverse_bits() & head, less_head)
    compare.count_in_parts(word & tail, less_tail)
    prove (word.reverse_bits() & head & less_head) == (word.reverse_bits() & less_head) by bits
    prove (word & tail & less_tail) == (word & less_tail) by bits
  }
}

// Whether a number's lowest `count` bytes are those from `at` on, with zeros after the last.
spec fn has_bytes(value: u64, bytes: [u8], at: Int, count: Int) -> Bool {
  every k in 0..8 {
    byte_of(value, k) == if k < count { bytes.get(at + k) else 0 } else { 0 }
  }
}

proof fn adds_one_byte(value: u64, byte: u8, at: Int) {
  require 0 <= at < 8, byte_of(value, at) == 0
  claim every k in 0..8 {
    byte_of(value | (u64(byte) <<% (8 * at)), k) == if k == at { byte } else { byte_of(value, k) }
  } by bits
}

proof fn bit_of_reordered(value: u64, order: BitOrder, at: Int) {
  require 0 <= at < 64
  claim is_one(reorder(value, order), at) == bit_in(byte_of(value, at / 8), order, at % 8)
}

pub proof fn loaded_word_has_bits(bytes: [u8], order: BitOrder, from: Int) {
  require 0 <= from, from + 8 <= bytes.size
  claim has_bits(reorder(bytes.load_le64(from), order), bytes, order, 8 * from)

  reordered_has_bits(bytes.load_le64(from), bytes, order, from)
}

proof fn reordered_has_bits(value: u64, bytes: [u8], order: BitOrder, from: Int) {
  require from >= 0, has_bytes(value, bytes, from, 8)
  claim has_bits(reorder(value, order), bytes, order, 8 * from)

  prove every at in 0..64 {
    is_one(reorder(value, order), at) == bit_at(bytes, order, 8 * from + at)
  } by {
    bit_of_reordered(value, order, at)
    prove byte_of(value, at / 8) == (bytes.get(from + at / 8) else 0)
  }
}

proof fn splice_has_bits(
  bytes: [u8],
  from: Int,
  first: u64,
  second: u64,
  shift: Int,
  order: BitOrder,
) {
  require from >= 0, 0 <= shift < 8
  require has_bytes(first, bytes, from, 8), has_bytes(second, bytes, from + 1, 8)
  claim has_bits(splice(first, second, shift, order), bytes, order, 8 * from + shift)

  (early, late) = (reorder(first, order), reorder(second, order))
  reordered_has_bits(first, bytes, order, from)
  reordered_has_bits(second, bytes, order, from + 1)
  prove every at in 0..64 {
    is_one((early <<% shift) | (late >> (8 - shift)), at)
      == bit_at(bytes, order, 8 * from + shift + at)
  } by {
    compare.bit_of_mix(early <<% shift, late >> (8 - shift), at)
    compare.bit_of_shift(early, shift, at)
    compare.bit_of_shift(late, 8 - shift, at)
  }
}

proof fn bit_across_words(first: u64, second: u64, shift: Int, at: Int) {
  require 0 <= shift < 64, 0 <= at < 64
  claim is_one((first <<% shift) | (second >> 1 >> (63 - shift)), at)
    == (is_one(first, at + shift) or is_one(second, at + shift - 64))

  compare.bit_of_mix(first <<% shift, second >> 1 >> (63 - shift), at)
  if at + shift >= 63 { compare.bit_of_shift(second, 1, at + shift - 63) }
}
