// Finds the pattern in bits whose alignment isn't known.
import ./bits
import ./compare { block_words }
import ./prbs { Pattern, Phase }

// Any two phases of a pattern differ in at least 243 bits of a block, and so do a phase and a dead
// line. PRBS31 sets that figure. Under half of it, a block can only match one of them.
const max_lock_errors = 120

// This many words without any error will do too, so that short stretches between slips are found.
const exact_lock_words = 3

// How far a lock reaches back from the word that gave it away.
pub const look_back_words = 64

// The pattern is at `phase` from bit `start` on.
pub data Lock { start: Size, phase: Phase }

// Looks for a word that's wholly a piece of the pattern, and that the words after it bear out. One
// that's less than a block from the end is left for later, unless `is_end` says that no more
// follow.
pub fn find_lock(
  received: [u64],
  pattern: Pattern,
  is_end: Bool = false,
  after_loss: Bool = false,
) -> Lock? {
  claim if result is some(lock) {
    lock.start < 64 * received.size and lock.phase.pattern == pattern
  }

  seeds = received.size + 1 - (if is_end { exact_lock_words } else { block_words })
  var block = [u64(0); block_words], from: Size = 0
  while from < seeds {
    seed = from + (try pattern.find_word(received[from..seeds]))
    from = seed + 1
    phase = pattern.phase_of(received[seed]) else panic("the seed is a word of the pattern")
    phase.fill(edit block)
    end = seed + (words_bearing_out(received[seed..], block) else continue)

    first = max(seed - look_back_words, 0)
    var sent = List.filled(end - first, u64(0))
    phase.moved_by(64 * (first - seed)).fill(edit sent)
    start = 64 * first + pattern_start(received[first..end], sent, after_loss)
    return Lock { start, phase: phase.moved_by(start - 64 * seed) }
  }

  none
}

// How many words it takes to show that these are the block, or none if they don't.
fn words_bearing_out(received: [u64], block: [u64]) -> Size? {
  if received[..exact_lock_words] == block[..exact_lock_words] { return exact_lock_words }
  if received.size < block_words { return none }
  if compare.block_errors(received, block, 0) <= max_lock_errors { block_words } else { none }
}

// Goes back to where the bits stop fitting. Noise or a burst may have spoiled a capture's first
// blocks, so the first lock goes from the earliest word that matches exactly. After a loss, such a
// word may lie in the midst of the trouble, even if it's the seed, so a lock goes from the last
// word.
fn pattern_start(received: [u64], sent: [u64], after_loss: Bool) -> Size {
  require received.size == sent.size, received.size > 0
  claim result < 64 * received.size

  var anchor = 0
  if after_loss {
    anchor = received.size - 1
  } else {
    while received[anchor] != sent[anchor] { anchor += 1 }  // The seed matches, if no other does.
  }

  64 * anchor - compare.fitting_length(anchor, back => {
    (received[anchor - 1 - back] ^ sent[anchor - 1 - back]).reverse_bits()
  })
}

// Where a capture's pattern starts, given its first lock and the words that it was found in.
// `is_first_look` says that no bit before those was searched.
pub fn Lock.as_first(self, received: [u64], is_first_look: Bool) -> Lock {
  require @start < 64 * received.size
  claim result.start < 64 * received.size and result.phase.pattern == @phase.pattern

  // At the start of a capture, a few bits that don't fit are likelier errors than a late pattern.
  // But no pattern has 64 equal bits in a row, however well they fit.
  is_stuck = received[0] == 0 or received[0] == u64.max_value()
  if is_first_look and @start < 64 and not is_stuck {
    return Lock { start: 0, phase: @phase.moved_by(-@start) }
  }

  // What came before a late start may fit by chance, but never for 64 bits without an error.
  for start in @start..64 * (received.size - 1) {
    phase = @phase.pattern.phase_of(bits.word_at(received, start)) else continue
    if phase == @phase.moved_by(start - @start) { return Lock { start, phase } }
  }

  panic("a lock's seed is 64 right bits")
}
