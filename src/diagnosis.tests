import random
import ./prbs { Pattern }
import ./samples { words_from }

const size = 8192
const view_words = size / 64 + 2

// The first `at` bits of `before`, and the rest of `after`.
fn joined(before: [u64], after: [u64], at: Size) -> List<u64> {
  mask = compare.first_bits(at % 64)
  before[..at / 64] + [(before[at / 64] & mask) | (after[at / 64] & ~mask)] + after[at / 64 + 1..]
}

test "a clean block is steady" (pattern: Pattern, position: u32) {
  sent = words_from(pattern.origin().moved_by(position), view_words)
  expect diagnose(sent, sent, size, pattern.prbs)
    == Finding { aligned_bits: 1024, outcome: :steady }
  expect diagnose(sent, sent, 700, pattern.prbs) == Finding { aligned_bits: 700, outcome: :steady }
}

test "a slip is placed where it leaves no errors" (pattern: Pattern, position: u32, slip: Slip) {
  var rng = random.new(position)
  at = rng.between(1, 1023)
  phase = pattern.origin().moved_by(position)
  sent = words_from(phase, view_words)
  after = words_from(phase.moved_by(slip.dropped_bits() - slip.added_bits()), view_words)
  received = joined(sent, after, at)

  finding = diagnose(received, sent, size, pattern.prbs)
  expect finding.outcome == :slip(slip)
  expect finding.aligned_bits <= at
  for bit in finding.aligned_bits + slip.added_bits()..at {
    expect bits.is_set(received, bit) == bits.is_set(after, bit)
  }
}

test "trouble is a burst for 64 words, and a loss after that" (pattern: Pattern, position: u32) {
  sent = words_from(pattern.origin().moved_by(position), view_words)
  inverted = sent.map(word => ~word)
  expect diagnose(joined(joined(sent, inverted, 640), sent, 640 + 4096), sent, size, pattern.prbs)
    == Finding { aligned_bits: 640 + 4096 + 128, outcome: :steady }  // Up to the third clean word.
  expect diagnose(joined(joined(sent, inverted, 640), sent, 640 + 4160), sent, size, pattern.prbs)
    == Finding { aligned_bits: 640, outcome: :lost }
}

// The pattern, but a bit late from word 5 on, with this many errors in each of those words.
fn briefly_slipped(sent: [u64], late: [u64], errors: [Int]) -> List<u64> {
  var received = copy sent
  for i, count in errors {
    received[5 + i] = late[5 + i] ^ (~compare.first_bits(64 - count) << 20)
  }

  received
}

test "a slip with too much noise to bear it out still counts, if no loss follows" {
  pattern = Pattern { prbs: :prbs15 }
  sent = words_from(pattern.origin().moved_by(1000), view_words)
  received =
    briefly_slipped(sent, words_from(pattern.origin().moved_by(1001), view_words), [6, 6, 6, 6])

  // The link goes back to its alignment, or the capture ends.
  expect diagnose(received, sent, each(size, 64 * 9 + 16), pattern.prbs).outcome
    == :slip(:dropped(1))
  dead = joined(received, sent.map(word => ~word), 64 * 9)
  expect diagnose(dead, sent, size, pattern.prbs).outcome == :lost
}

test "a burst that resembles a nearby alignment for under two words isn't a slip" {
  pattern = Pattern { prbs: :prbs15 }
  sent = words_from(pattern.origin().moved_by(1000), view_words)
  late = words_from(pattern.origin().moved_by(1001), view_words)
  expect diagnose(briefly_slipped(sent, late, [0, 1]), sent, size, pattern.prbs).outcome == :steady
  expect diagnose(briefly_slipped(sent, late, [0, 0]), sent, size, pattern.prbs).outcome
    == :slip(:dropped(1))
}
