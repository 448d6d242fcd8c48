part of by_bit

pub proof fn errors_in_parts(early: [Bool], late: [Bool], phase: Phase) {
  decreases late.size
  claim errors(early + late, phase)
    == errors(early, phase).plus(errors(late, phase.after(early.size)))

  if late.size > 0 {
    at = late.size - 1
    errors_in_parts(early, late[..at], phase)
    prbs.seen_from_later(phase, early.size, at)
  }
}

pub proof fn unpack_a_part(bytes: [u8], order: BitOrder, from: Int, to: Int) {
  require 0 <= from <= to <= bytes.size
  claim unpack(bytes[from..to], order) == unpack(bytes, order)[8 * from..8 * to]
}

// The errors up to byte `to` are those up to byte `from`, and those in between.
pub proof fn bytes_in_parts(bytes: [u8], order: BitOrder, phase: Phase, from: Int, to: Int) {
  require 0 <= from <= to <= bytes.size

  spec (early, late) = (unpack(bytes[..from], order), unpack(bytes[from..to], order))
  claim unpack(bytes[..to], order) == early + late
  claim errors(unpack(bytes[..to], order), phase)
    == errors(early, phase).plus(errors(late, phase.after(8 * from)))

  errors_in_parts(early, late, phase)
}

pub proof fn bytes_have_bits(
  capture: [u8],
  order: BitOrder,
  at: Int,
  bytes: [u8],
  from: Int,
  to: Int,
) {
  require appears_at(capture, bytes, at), 0 <= from <= to <= 8 * bytes.size
  claim has_at(capture, order, 8 * at + from, unpack(bytes, order)[from..to])
}

pub proof fn has_both(capture: [u8], order: BitOrder, from: Int, early: [Bool], late: [Bool]) {
  require has_at(capture, order, from, early), has_at(capture, order, from + early.size, late)
  claim has_at(capture, order, from, early + late)
}

// Whether the words begin with these bits.
pub spec fn are_packed(received: [Bool], words: [u64]) -> Bool {
  received.size <= 64 * words.size
    and every at in 0..received.size { received[at] == is_one(words[at / 64], at % 64) }
}

pub proof fn loaded_words_are_packed(
  bytes: [u8],
  order: BitOrder,
  from: Int,
  size: Int,
  words: [u64],
) {
  require from >= 0, size >= 0, from + size <= 8 * bytes.size, size / 64 < words.size
  require every i in 0..size / 64 + 1 {
    bits.has_bits(words[i], bytes[from / 8..], order, 64 * i + from % 8)
  }

  claim are_packed(unpack(bytes, order)[from..from + size], words)
}

// Comparing words with the generator's is comparing their bits with the pattern.
pub proof fn errors_in_words(received: [Bool], words: [u64], sent: [u64], phase: Phase) {
  require are_packed(received, words),
    phase.begins(sent, sent.size),
    received.size <= 64 * sent.size
  decreases received.size
  claim errors(received, phase) == Counts {
    zero_to_one: rises(sent, words, received.size),
    one_to_zero: rises(words, sent, received.size),
  }

  if received.size > 0 {
    at = received.size - 1
    errors_in_words(received[..at], words, sent, phase)
    prbs.bit_of_word(phase, 64 * (at / 64), at % 64)
  }
}
