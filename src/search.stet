// Finds the pattern in bits whose alignment isn't known.
import ./bits
import ./compare { block_words }
import ./prbs { Pattern, Phase }

// Any two phases of a pattern differ in at least 243 bits of a block, and so do a phase and a dead
// line. PRBS31 sets that figure. Under half of it, a block can only match one of them.
const max_lock_errors = 120

// This many words without any error will do too, so that short stretches between slips are found.
const exact_lock_words = 3

// How far a lock reaches back from the word that gave it away.
pub const look_back_words = 64

// The pattern is at `phase` from bit `start` on.
pub data Lock { start: Size, phase: Phase }

// What came before the words that are searched, leaving aside any bits that were skipped.
pub type Before = nothing | no_pattern | loss

// Finds the pattern, and the bit where it starts. `is_end` says that no more words follow.
pub fn find_lock(
  received: [u64],
  pattern: Pattern,
  before: Before = :nothing,
  is_end: Bool = false,
) -> Lock? {
  claim if result is some(lock) {
    lock.start < 64 * received.size and lock.phase.pattern == pattern
  }

  seed = try find_seed(received, pattern, is_end)
  start = pattern_start(received, seed, before)
  Lock { start, phase: seed.phase.moved_by(start - 64 * seed.at) }
}

// Word `at` is the pattern at `phase`, and the words from there to `end` bear that out.
pub data Seed { at: Size, end: Size, phase: Phase }

// Finds the first seed. One that's less than a block from the end is left for later, unless
// `is_end`.
pub fn find_seed(received: [u64], pattern: Pattern, is_end: Bool) -> Seed? {
  seeds = received.size + 1 - (if is_end { exact_lock_words } else { block_words })
  var block = [u64(0); block_words], from: Size = 0
  while from < seeds {
    at = from + (try pattern.find_word(received[from..seeds]))
    from = at + 1
    phase = pattern.phase_of(received[at]) else panic("the seed is a word of the pattern")
    phase.fill(edit block)
    end = at + (words_bearing_out(received[at..], block) else continue)
    return Seed { at, end, phase }
  }

  none
}

// How many words it takes to show that these are the block, or none if they don't.
fn words_bearing_out(received: [u64], block: [u64]) -> Size? {
  if received[..exact_lock_words] == block[..exact_lock_words] { return exact_lock_words }
  if received.size < block_words { return none }
  if compare.block_errors(received, block, 0) <= max_lock_errors { block_words } else { none }
}

// The bit from which the seed's alignment is taken to hold.
fn pattern_start(received: [u64], seed: Seed, before: Before) -> Size {
  claim result < 64 * received.size

  first = max(seed.at - look_back_words, 0)
  wrong = wrong_bits(received[first..seed.end], seed.phase.moved_by(64 * (first - seed.at)))

  // A right word may lie in the midst of a loss, even if it's the seed, so this goes from the last.
  if before is :loss { return 64 * first + fitting_start(wrong, wrong.size - 1) }

  // Noise or a burst may have spoiled a capture's first blocks, so this reaches back over them.
  earliest_right = wrong.find(0) else panic("the seed is right")
  fits_from = fitting_start(wrong, earliest_right)

  // At the start of a capture, a few bits that don't fit are likelier errors than a late pattern.
  // But no pattern has 64 equal bits in a row, however well they fit.
  is_stuck = received[0] == 0 or received[0] == u64.max_value()
  if before is :nothing and 64 * first + fits_from < 64 and not is_stuck { return 0 }

  // What came before a late start may fit by chance, but never for 64 bits without an error.
  var start = fits_from
  while bits.word_at(wrong, start) != 0 { start += 1 }
  64 * first + start
}

fn wrong_bits(received: [u64], phase: Phase) -> List<u64> {
  var wrong = List.filled(received.size, u64(0))
  phase.fill(edit wrong)
  for i, word in received { wrong[i] ^= word }
  wrong
}

// Goes back from word `anchor` to where the bits stop fitting.
fn fitting_start(wrong: [u64], anchor: Size) -> Size {
  64 * anchor - compare.fitting_length(anchor, back => wrong[anchor - 1 - back].reverse_bits())
}
