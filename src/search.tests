import random
import ./prbs { Prbs }
import ./samples { flip, words_from }

test "a clean block is enough to find any position" (pattern: Pattern, position: u32) {
  phase = pattern.origin().moved_by(position)
  expect find_lock(words_from(phase, 16), pattern) == Lock { start: 0, phase }
  expect find_lock(words_from(phase, 15), pattern) is none
}

test "three clean words give a lock at the end of a capture" (pattern: Pattern, position: u32) {
  phase = pattern.origin().moved_by(position)
  expect find_lock(words_from(phase, 3), pattern, is_end: true) == Lock { start: 0, phase }
  expect find_lock(words_from(phase, 2), pattern, is_end: true) is none
}

test "a lock reaches back over early errors and a burst" (pattern: Pattern, position: u32) {
  phase = pattern.origin().moved_by(position)
  var words = words_from(phase, 40)
  words[0] ^= 0x0000_0100_0010_0001
  for i in 3..8 { words[i] = ~words[i] }
  expect fitting_start(wrong_bits(words, pattern.origin().moved_by(position)), 1) == 0
  expect find_lock(words, pattern) == Lock { start: 0, phase }
}

test "a lock starts at the bit where the pattern does" (pattern: Pattern, start: u8) {
  var words = words_from(pattern.origin().moved_by(1000), 40)
  for at in 0..Int(start) { flip(edit words, at) }
  expect find_lock(words, pattern, each(:no_pattern, :loss))
    == Lock { start, phase: pattern.origin().moved_by(1000 + Int(start)) }
}

test "noise, a dead line, a clock and other patterns give no lock" (pattern: Pattern, seed: u32) {
  var rng = random.new(seed)
  expect find_lock(List.filled_by(100, _ => rng.next()), pattern) is none
  for word in [u64(0), u64.max_value(), 0xaaaa_aaaa_aaaa_aaaa] {
    expect find_lock(List.filled(100, word), pattern) is none
  }

  other = Pattern { prbs: each(Prbs.all), is_inverted: each(false, true) }
  if other != pattern {
    expect find_lock(words_from(other.origin().moved_by(seed), 100), pattern) is none
  }
}

// PRBS31 has words with only two ones, and goes on being sparse for hundreds of bits after them.
test "a dead line with glitches isn't taken for a sparse stretch of PRBS31" {
  pattern = Pattern { prbs: :prbs31 }
  var words = List.filled(40, u64(0))
  words[0] = words_from(pattern.origin().moved_by(7 * each(0..150)), 1)[0]
  expect find_lock(words, pattern) is none
}

test "one right word gives a lock if its block has at most 120 errors" (
  pattern: Pattern,
  position: u32,
) {
  errors = each(120, 121)
  phase = pattern.origin().moved_by(position)
  var words = words_from(phase, block_words)
  for i in 0..errors { words[1 + i % 15] ^= u64(1) << (7 * (i / 15)) }
  expect find_lock(words, pattern)
    == if errors == 120 { some(Lock { start: 0, phase }) } else { none }
}
