import random
import ./plain
import ./samples { words_from }

test "the sequences begin as the published ones do" {
  expect words_from(Pattern { prbs: :prbs7 }.origin(), 1) == [0xfe04_1851_e459_d4fa]
  expect words_from(Pattern { prbs: :prbs9 }.origin(), 1) == [0xff83_df17_3209_4ed1]
  expect words_from(Pattern { prbs: :prbs31 }.origin(), 1) == [0xffff_fffe_0000_001c]
}

test "filling gives a shift register's bits, however many words there are" {
  pattern = Pattern { prbs: each(Prbs.all), is_inverted: each(false, true) }
  count = each(0, 1, 20, 100, 301)
  expect plain.bits_of(words_from(pattern.origin(), count))
    == plain.pattern_bits(pattern, 0, 64 * count)
}

test "a jump lands where the shift register would" (pattern: Pattern, start: u16) {
  phase = pattern.origin().moved_by(start)
  expect plain.bits_of(words_from(phase, 2)) == plain.pattern_bits(pattern, start, 128)
  expect phase.moved_by(-Int(start)) == pattern.origin()
}

test "a jump of whole periods comes back to where it began" (pattern: Pattern, start: u32) {
  phase = pattern.origin().moved_by(start)
  periods = each(-3, 1, 2, 1 << 24)
  expect phase.moved_by(periods * pattern.prbs.period()) == phase
}

test "a phase knows its position, even at either end of the period" {
  pattern = Pattern { prbs: each(Prbs.all) }
  period = pattern.prbs.period()
  position = each(0, 1, 100, period / 3, period - 1)
  expect pattern.origin().moved_by(position).position() == position
}

test "a phase anywhere in the pattern knows its position" (pattern: Pattern, seed: u32) {
  var rng = random.new(seed)
  position = rng.below(pattern.prbs.period())
  expect pattern.origin().moved_by(position).position() == position
}

test "a word of the pattern gives its phase, unless a bit is wrong" (pattern: Pattern, start: u32) {
  phase = pattern.origin().moved_by(start)
  word = words_from(phase, 1)[0]
  expect pattern.phase_of(word) == phase
  for bit in 0..64 { expect pattern.phase_of(word ^ (u64(1) << bit)) is none }
}

test "a dead line isn't part of any pattern" (pattern: Pattern) {
  expect pattern.phase_of(0) is none
  expect pattern.phase_of(u64.max_value()) is none
}

test "the first word of the pattern is found among dead and damaged ones" (
  pattern: Pattern,
  at: u8,
) {
  good = words_from(pattern.origin().moved_by(at), 300)
  var words = List.filled_by(300, i => [0, u64.max_value(), good[i] ^ (u64(1) << (i % 64))][i % 3])
  expect pattern.find_word(words) is none
  (words[at], words[299]) = (good[at], good[299])
  expect pattern.find_word(words) == Int(at)
}
