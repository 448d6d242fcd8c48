part of sweep

// How many words it takes to generate all that follow.
spec fn lead_size(pattern: Pattern) -> Int { pattern.prbs.degree * row_words }

// The word of the pattern that a perfect link would put at this index of the capture.
spec fn laid(phase: Phase, order: BitOrder, i: Int) -> u64 {
  opaque

  bits.reorder(phase.bits_from(64 * i), order)
}

spec fn is_laid(words: [u64], phase: Phase, order: BitOrder, size: Int) -> Bool {
  size <= words.size and every i in 0..size { words[i] == laid(phase, order, i) }
}

spec fn words_of(bytes: [u8]) -> [u64] {
  opaque

  claim result.size == bytes.size / 8
  claim every i in 0..result.size { result[i] == bytes.load_le64(8 * i) }

  range_list(0, bytes.size / 8).map(i => bytes.le64(8 * i) else 0)
}

// Whether each of the first `size` words, after the lead, is what the rule makes of earlier ones.
spec fn follows_rule(words: [u64], pattern: Pattern, size: Int) -> Bool {
  size <= words.size and every i in lead_size(pattern)..size {
    words[i]
      == (words[i - lead_size(pattern)]
        ^ words[i - pattern.prbs.tap * row_words]
        ^ pattern.inversion())
  }
}

// Whether `words` have the lead of `earlier`, and `more` after it that follow the rule.
spec fn is_generated(words: [u64], earlier: [u64], pattern: Pattern, more: Int) -> Bool {
  words.size == earlier.size
    and more >= 0
    and follows_rule(words, pattern, lead_size(pattern) + more)
    and every i in 0..lead_size(pattern) { words[i] == earlier[i] }
}

proof fn rule_gives_pattern(words: [u64], phase: Phase, order: BitOrder, size: Int) {
  spec (pattern, lead) = (phase.pattern, lead_size(phase.pattern))

  require is_laid(words, phase, order, lead), follows_rule(words, pattern, size)
  decreases max(size, 0)

  claim is_laid(words, phase, order, size)

  if size > lead {
    (i, near) = (size - 1, pattern.prbs.tap * row_words)
    rule_gives_pattern(words, phase, order, i)
    laid_by_rule(phase, order, i)
  }
}

proof fn laid_by_rule(phase: Phase, order: BitOrder, i: Int) {
  spec (far, near) = (i - lead_size(phase.pattern), i - phase.pattern.prbs.tap * row_words)
  spec inversion = phase.pattern.inversion()

  require far >= 0

  claim laid(phase, order, i) == (laid(phase, order, far) ^ laid(phase, order, near) ^ inversion)

  prbs.rule_for_rows(phase, i)
}

// The words from index `from` are the lead of the phase there.
proof fn moves_up(words: [u64], lead: [u64], phase: Phase, order: BitOrder, from: Int) {
  spec size = lead_size(phase.pattern)

  require from >= 0, is_laid(words, phase, order, from + size), size <= lead.size
  require every i in 0..size { lead[i] == words[from + i] }

  claim is_laid(lead, phase.after(64 * from), order, size)

  prove every i in 0..size { lead[i] == laid(phase.after(64 * from), order, i) } by {
    laid_from_later(phase, order, from, i)
  }
}

proof fn laid_from_later(phase: Phase, order: BitOrder, from: Int, i: Int) {
  require from >= 0, i >= 0
  claim laid(phase.after(64 * from), order, i) == laid(phase, order, from + i)

  prbs.seen_from_later(phase, 64 * from, 64 * i)
  reordered_is_laid(phase, order, from + i, phase.after(64 * from).bits_from(64 * i))
}

proof fn reordered_is_laid(phase: Phase, order: BitOrder, i: Int, word: u64) {
  require word == phase.bits_from(64 * i)
  claim laid(phase, order, i) == bits.reorder(word, order)
}

// If a sweeper's first word is that of a phase, then it's at that phase.
proof fn resumes(sent: [u64], next: Phase?, order: BitOrder, phase: Phase) {
  require match next {
    some(known) => known.pattern == phase.pattern and is_laid(sent, known, order, 1)
    none => sent.first() == 0
  }

  claim if phase.bits_from(0) == bits.reorder(sent[0], order) { next == phase }

  prbs.never_all_zeros(phase)
  if next is some(known) and phase.bits_from(0) == bits.reorder(sent[0], order) {
    unfold laid(known, order, 0)
    bits.reorders_back(known.bits_from(0), sent[0], order)
  }
}

// A sweep that's at byte `at` takes `size` more, which `rest` begins with.
proof fn goes_on(bytes: [u8], order: BitOrder, phase: Phase, at: Int, rest: [u8], size: Int) {
  require at >= 0,
    0 <= size <= rest.size,
    at + rest.size <= bytes.size,
    rest == bytes[at..at + rest.size]
  claim phase.after(8 * at).after(8 * size) == phase.after(8 * (at + size))
  claim by_bit.errors(unpack(bytes[..at + size], order), phase)
    == by_bit.errors(unpack(bytes[..at], order), phase)
      .plus(by_bit.errors(unpack(rest[..size], order), phase.after(8 * at)))

  prbs.seen_from_later(phase, 8 * at, 8 * size)
  by_bit.bytes_in_parts(bytes, order, phase, at, at + size)
}

// Going one bit at a time, the errors in the first `size` words of the bytes.
spec fn errors_by_bit(bytes: [u8], sent: [u64], size: Int) -> Counts {
  if not (0 < size <= sent.size and 8 * size <= bytes.size) { return Counts {} }
  errors_by_bit(bytes, sent, size - 1)
    .plus(word_by_bit(bytes.load_le64(8 * (size - 1)), sent[size - 1]))
}

spec fn word_by_bit(got: u64, wanted: u64) -> Counts {
  Counts {
    zero_to_one: compare.rises([wanted], [got], 64),
    one_to_zero: compare.rises([got], [wanted], 64),
  }
}

// What population counts give for the words from `from` to `to`: the errors from 0 to 1, and all.
spec fn errors_by_word(bytes: [u8], sent: [u64], from: Int, to: Int) -> (Int, Int) {
  if not (0 <= from < to <= sent.size and 8 * to <= bytes.size) { return (0, 0) }
  got = bytes.load_le64(8 * (to - 1))
  wrong = got ^ sent[to - 1]
  (rises, total) = errors_by_word(bytes, sent, from, to - 1)
  (rises + (wrong & got).count_ones(), total + wrong.count_ones())
}

// They're what going a bit at a time would give.
proof fn words_count_bits(bytes: [u8], sent: [u64], size: Int) {
  require 0 <= size <= sent.size, 8 * size <= bytes.size

  spec found = errors_by_bit(bytes, sent, size)
  claim errors_by_word(bytes, sent, 0, size)
    == (found.zero_to_one, found.zero_to_one + found.one_to_zero)

  if size > 0 {
    words_count_bits(bytes, sent, size - 1)
    (wanted, got) = (sent[size - 1], bytes.load_le64(8 * (size - 1)))
    compare.rises_by_count(wanted, got)
  }
}

proof fn words_in_parts(bytes: [u8], sent: [u64], from: Int, to: Int) {
  require 0 <= from <= to <= sent.size, 8 * to <= bytes.size

  spec (early, late) = (errors_by_word(bytes, sent, 0, from), errors_by_word(bytes, sent, from, to))
  claim errors_by_word(bytes, sent, 0, to) == (early.0 + late.0, early.1 + late.1)

  if from < to { words_in_parts(bytes, sent, from, to - 1) }
}

proof fn same_words_same_errors(
  bytes: [u8],
  sent: [u64],
  other_bytes: [u8],
  other_sent: [u64],
  size: Int,
) {
  require 0 <= size <= min(sent.size, other_sent.size),
    8 * size <= bytes.size,
    bytes.is_prefix_of(other_bytes)
  require every i in 0..size { sent[i] == other_sent[i] }
  claim errors_by_bit(bytes, sent, size) == errors_by_bit(other_bytes, other_sent, size)
  claim errors_by_word(bytes, sent, 0, size) == errors_by_word(other_bytes, other_sent, 0, size)

  if size > 0 {
    same_words_same_errors(bytes, sent, other_bytes, other_sent, size - 1)
  }
}

// Generating a row changes nothing that has been compared.
proof fn one_more_row(
  bytes: [u8],
  first: [u64],
  before: [u64],
  sent: [u64],
  pattern: Pattern,
  at: Int,
) {
  spec (lead, near) = (lead_size(pattern), (pattern.prbs.degree - pattern.prbs.tap) * row_words)

  require is_generated(before, first, pattern, at), sent.size == before.size
  require at + lead + row_words <= sent.size, 8 * (at + row_words) <= bytes.size
  require sent[..at + lead] == before[..at + lead]
  require every i in at..at + row_words {
    sent[i + lead] == (before[i] ^ before[i + near] ^ pattern.inversion())
  }

  spec (early, late) =
    (errors_by_word(bytes, before, 0, at), errors_by_word(bytes, before, at, at + row_words))
  claim is_generated(sent, first, pattern, at + row_words)
  claim errors_by_word(bytes, sent, 0, at + row_words) == (early.0 + late.0, early.1 + late.1)

  words_in_parts(bytes, before, at, at + row_words)
  same_words_same_errors(bytes, before, bytes, sent, at + row_words)
}

proof fn counts_add_up(bytes: [u8], sent: [u64], counts: [Count], size: Int) {
  require are_counts(bytes, sent, counts, size)
  claim counts[..size].sum() == errors_by_word(bytes, sent, 0, size).1

  if size > 0 { counts_add_up(bytes, sent, counts, size - 1) }
}

proof fn right_words_have_no_errors(bytes: [u8], words: [u64], size: Int) {
  require words == words_of(bytes), 0 <= size <= words.size
  claim errors_by_bit(bytes, words, size) == Counts {}

  if size > 0 {
    right_words_have_no_errors(bytes, words, size - 1)
    compare.rises_by_count(words[size - 1], words[size - 1])
  }
}

// The order of the bits within a word doesn't change its counts.
proof fn rises_in_any_order(from: u64, to: u64, other_from: u64, other_to: u64, order: BitOrder) {
  require other_from == bits.reorder(from, order), other_to == bits.reorder(to, order)
  claim compare.rises([other_from], [other_to], 64) == compare.rises([from], [to], 64)

  compare.rises_by_count(from, to)
  bits.reorder_keeps_places(from, to, order)
  bits.reorder_keeps_count(~from & to, order)
}

proof fn word_as_laid(bytes: [u8], phase: Phase, order: BitOrder, i: Int) {
  require 0 <= i, 8 * i + 8 <= bytes.size

  spec received = unpack(bytes[8 * i..8 * i + 8], order)
  claim by_bit.errors(received, phase.after(64 * i))
    == word_by_bit(bytes.load_le64(8 * i), laid(phase, order, i))

  (got, wanted) = (bits.reorder(bytes.load_le64(8 * i), order), phase.bits_from(64 * i))
  bits.loaded_word_has_bits(bytes, order, 8 * i)
  by_bit.errors_in_words(received, [got], [wanted], phase.after(64 * i))
  bits.reorders_back(wanted, laid(phase, order, i), order)
  rises_in_any_order(bytes.load_le64(8 * i), laid(phase, order, i), got, wanted, order)
  rises_in_any_order(laid(phase, order, i), bytes.load_le64(8 * i), wanted, got, order)
}

// Comparing bytes with words that are laid like them is comparing their bits with the pattern.
proof fn errors_as_laid(bytes: [u8], sent: [u64], phase: Phase, order: BitOrder, size: Int) {
  require size >= 0, 8 * size <= bytes.size, is_laid(sent, phase, order, size)
  claim errors_by_bit(bytes, sent, size) == by_bit.errors(unpack(bytes[..8 * size], order), phase)

  if size > 0 {
    errors_as_laid(bytes, sent, phase, order, size - 1)
    word_as_laid(bytes, phase, order, size - 1)
    by_bit.bytes_in_parts(bytes, order, phase, 8 * size - 8, 8 * size)
  }
}
