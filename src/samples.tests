// Pieces of a pattern, from the program's own generator, which can start anywhere at once. To check
// that generator, or not to rely on it, use `plain.pattern_bits`.
import ./bits { BitOrder }
import ./plain
import ./prbs { Phase }

pub fn words_from(phase: Phase, count: Size) -> List<u64> {
  var words = List.filled(count, u64(0))
  phase.fill(edit words)
  words
}

pub fn bits_from(phase: Phase, size: Size) -> List<Bool> {
  copy plain.bits_of(words_from(phase, size.ceil_div(64)))[..size]
}

// The bits at the positions in `wrong_at` are flipped.
pub fn bytes_from(
  phase: Phase,
  size: Size,
  order: BitOrder = :msb_first,
  wrong_at: [Int] = [],
) -> List<u8> {
  var words = words_from(phase, size.ceil_div(8))
  for at in wrong_at { flip(edit words, at) }
  copy bits.to_bytes(words, order)[..size]
}

pub fn flip(edit words: [u64], at: Size) { words[at / 64] ^= u64(1) << (63 - at % 64) }
