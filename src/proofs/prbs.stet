part of prbs

proof fn shifts_add_up(prbs: Prbs, word: u64, first: Int, more: Int) {
  require first >= 0, more >= 0
  claim prbs.shifted(prbs.shifted(word, first), more) == prbs.shifted(word, first + more)

  if more > 0 { shifts_add_up(prbs, word, first, more - 1) }
}

proof fn bits_after_shift(prbs: Prbs, word: u64) {
  claim every at in 0..63 { is_one(prbs.shifted_once(word), at) == is_one(word, at + 1) }

  claim is_one(prbs.shifted_once(word), 63)
    == (is_one(word, 64 - prbs.degree) != is_one(word, 64 - prbs.tap))
}

// Whether a word's last `count` bits obey the rule among themselves.
spec fn ends_obeying(prbs: Prbs, word: u64, count: Int) -> Bool {
  every at in 64 - count + prbs.degree..64 {
    is_one(word, at) == (is_one(word, at - prbs.degree) != is_one(word, at - prbs.tap))
  }
}

proof fn obeys_one_more(prbs: Prbs, word: u64, count: Int) {
  require ends_obeying(prbs, word, count), prbs.degree <= count < 64
  claim ends_obeying(prbs, prbs.shifted_once(word), count + 1)

  bits_after_shift(prbs, word)
}

proof fn one_shift(prbs: Prbs, word: u64) {
  claim if prbs.is_obeyed_by(word) { prbs.is_obeyed_by(prbs.shifted_once(word)) } by {
    obeys_one_more(prbs, word, 63)
  }
}

proof fn stays_obeyed(prbs: Prbs, word: u64, times: Int) {
  require prbs.is_obeyed_by(word)
  claim prbs.is_obeyed_by(prbs.shifted(word, times))

  if times > 0 {
    stays_obeyed(prbs, word, times - 1)
    one_shift(prbs, prbs.shifted(word, times - 1))
  }
}

proof fn rule_is_linear(prbs: Prbs, a: u64, b: u64) {
  claim if prbs.is_obeyed_by(a) and prbs.is_obeyed_by(b) { prbs.is_obeyed_by(a ^ b) }

  prove every at in 0..64 { is_one(a ^ b, at) == (is_one(a, at) != is_one(b, at)) }
}

// The bit that's this far into the sequence that begins with `word`.
spec fn nth_bit(prbs: Prbs, word: u64, at: Int) -> Bool { is_one(prbs.shifted(word, at), 0) }

proof fn bit_after_shifts(prbs: Prbs, word: u64, times: Int, at: Int) {
  require times >= 0, 0 <= at < 64
  decreases at
  claim is_one(prbs.shifted(word, times), at) == nth_bit(prbs, word, times + at)

  if at > 0 {
    bit_after_shifts(prbs, word, times + 1, at - 1)
    bits_after_shift(prbs, prbs.shifted(word, times))
  }
}

// Whether these are the rule's distances, doubled any number of times.
spec fn is_rule(prbs: Prbs, far: Int, near: Int) -> Bool {
  decreases max(far, 0)
  claim if result { 0 < near < far }

  if far <= prbs.degree { return far == prbs.degree and near == prbs.tap }
  far % 2 == 0 and near % 2 == 0 and is_rule(prbs, far / 2, near / 2)
}

// The middle terms of a doubled rule cancel, which is why squaring doubles the exponents.
proof fn rule_holds(prbs: Prbs, word: u64, far: Int, near: Int, at: Int) {
  require prbs.is_obeyed_by(word), is_rule(prbs, far, near), at >= far
  decreases far
  claim nth_bit(prbs, word, at) == (nth_bit(prbs, word, at - far) != nth_bit(prbs, word, at - near))

  if far == prbs.degree {
    stays_obeyed(prbs, word, at - far)
    bit_after_shifts(prbs, word, at - far, far - near)
  } else {
    rule_holds(prbs, word, far / 2, near / 2, at)
    rule_holds(prbs, word, far / 2, near / 2, at - far / 2)
    rule_holds(prbs, word, far / 2, near / 2, at - near / 2)
  }
}

proof fn rule_for_shifts(prbs: Prbs, word: u64, far: Int, near: Int, from: Int) {
  require prbs.is_obeyed_by(word), is_rule(prbs, far, near), from >= far

  spec (a, b) = (prbs.shifted(word, from - far), prbs.shifted(word, from - near))
  claim prbs.shifted(word, from) == (a ^ b)

  prove every at in 0..64 { is_one(prbs.shifted(word, from), at) == is_one(a ^ b, at) } by {
    rule_holds(prbs, word, far, near, from + at)
    bit_after_shifts(prbs, word, from - far, at)
    bit_after_shifts(prbs, word, from - near, at)
  }
}

proof fn bit_of_leap(word: u64, mixed: u64, at: Int) {
  require 0 <= at < 64
  claim is_one((word <<% 16) | (mixed & 0xffff), at)
    == if at < 48 { is_one(word, at + 16) } else { is_one(mixed, at) } by bits
}

proof fn shifts_at_once(prbs: Prbs, word: u64) {
  require prbs.is_obeyed_by(word)

  spec (far, near) = (prbs.degree * prbs.scale, prbs.tap * prbs.scale)
  spec mixed = (word >> (far - 16)) ^ (word >> (near - 16))
  spec next = (word <<% 16) | (mixed & 0xffff)
  claim prbs.shifted(word, 16) == next

  prove is_rule(prbs, far, near) and 16 <= near and far <= 64
  prove every at in 0..64 { is_one(prbs.shifted(word, 16), at) == is_one(next, at) } by {
    bit_of_leap(word, mixed, at)
    bit_after_shifts(prbs, word, 16, at)
    if at < 48 {
      bit_after_shifts(prbs, word, 0, at + 16)
    } else {
      compare.bit_of_mix(word >> (far - 16), word >> (near - 16), at)
      compare.bit_of_shift(word, far - 16, at)
      compare.bit_of_shift(word, near - 16, at)
      rule_holds(prbs, word, far, near, at + 16)
      bit_after_shifts(prbs, word, 0, at + 16 - far)
      bit_after_shifts(prbs, word, 0, at + 16 - near)
    }
  }

  compare.same_bits(prbs.shifted(word, 16), next)
}

proof fn rule_for_bits(phase: Phase, far: Int, near: Int, at: Int) {
  require is_rule(phase.pattern.prbs, far, near), at >= far
  claim phase.bits_from(at)
    == (phase.bits_from(at - far) ^ phase.bits_from(at - near) ^ phase.pattern.inversion())

  rule_for_shifts(phase.pattern.prbs, phase.word, far, near, at)
}

proof fn rule_for_words(phase: Phase, i: Int) {
  spec prbs = phase.pattern.prbs

  require i >= prbs.degree

  claim phase.bits_from(64 * i)
    == (phase.bits_from(64 * (i - prbs.degree))
      ^ phase.bits_from(64 * (i - prbs.tap))
      ^ phase.pattern.inversion())

  rule_for_bits(phase, 64 * prbs.degree, 64 * prbs.tap, 64 * i)
}

// The rule also holds between rows of eight words.
pub proof fn rule_for_rows(phase: Phase, i: Int) {
  spec prbs = phase.pattern.prbs

  require i >= 8 * prbs.degree

  claim phase.bits_from(64 * i)
    == (phase.bits_from(64 * (i - 8 * prbs.degree))
      ^ phase.bits_from(64 * (i - 8 * prbs.tap))
      ^ phase.pattern.inversion())

  rule_for_bits(phase, 512 * prbs.degree, 512 * prbs.tap, 64 * i)
}

// Each bit of a word of the pattern is the one that's sent there.
pub proof fn bit_of_word(phase: Phase, from: Int, at: Int) {
  require from >= 0, 0 <= at < 64
  claim is_one(phase.bits_from(from), at) == phase.bit(from + at)

  prbs = phase.pattern.prbs
  bit_after_shifts(prbs, phase.word, from, at)
}

pub proof fn seen_from_later(phase: Phase, first: Int, more: Int) {
  require first >= 0, more >= 0
  claim phase.after(first).after(more) == phase.after(first + more)
  claim phase.after(first).bits_from(more) == phase.bits_from(first + more)
  claim phase.after(0) == phase
}

pub proof fn never_all_zeros(phase: Phase) { claim phase.bits_from(0) != 0 }

// A word with the bits that the generator put from bit `from` on is the pattern's word there.
pub proof fn word_within(phase: Phase, words: [u64], from: Int, word: u64) {
  require phase.begins(words, words.size), 0 <= from, from / 64 + 1 < words.size
  require every at in 0..64 {
    is_one(word, at) == is_one(words[(from + at) / 64], (from + at) % 64)
  }

  claim word == phase.bits_from(from)

  prove every at in 0..64 { is_one(word, at) == is_one(phase.bits_from(from), at) } by {
    bit_of_word(phase, 64 * ((from + at) / 64), (from + at) % 64)
  }

  compare.same_bits(word, phase.bits_from(from))
}
