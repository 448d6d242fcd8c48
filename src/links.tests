// Draws captures with long calm stretches between their troubles, and setups to check them with.
import random
import ./bits
import ./bursts
import ./compare
import ./line_rate { LineRate }
import ./prbs { Pattern, Phase }
import ./samples { bytes_from, flip, words_from }
import ./tracker { Setup }

// Usually the default rule for bursts, and otherwise one from either side of a word's length.
pub fn drawn_setup(pattern: Pattern, edit rng: random.Rng) -> Setup {
  gap = [rng.between(1, 20), rng.between(1, 70), rng.between(40, 3000)][rng.below(3)]
  odd_rule = bursts.Rule { gap, min_errors: rng.between(2, [4, 60][rng.below(2)]) }
  Setup {
    pattern,
    order: if rng.chance(0.5) { :msb_first } else { :lsb_first },
    skip: if rng.chance(0.2) { rng.below(100_000) } else { 0 },
    burst_rule: if rng.chance(0.5) { bursts.Rule {} } else { odd_rule },
    max_listed: [0, 3, 100_000][rng.below(3)],
    line_rate: if rng.chance(0.8) { drawn_rate(edit rng) } else { none },
  }
}

// From many seconds in a word to many windows in a second. Powers of two meet their seams.
pub fn drawn_rate(edit rng: random.Rng) -> LineRate {
  if rng.chance(0.2) { return LineRate { bits: 1 << rng.between(3, 18) } }
  LineRate { bits: rng.between(1, [200, 3000, 20_000, 400_000][rng.below(4)]) }
}

// The bits so far. Those after the first `size` are all 0.
type Recording { words: List<u64> = [], size: Size = 0 }

fn Recording.add(edit self, words: [u64], size: Size) {
  @words.grow_to((@size + size) / 64 + 2, 0)
  for at in 0..size by 64 {
    word = words[at / 64] & compare.first_bits(min(size - at, 64))
    (index, shift) = ((@size + at) / 64, @size % 64)
    @words[index] |= word >> shift
    @words[index + 1] |= word <<% 1 <<% (63 - shift)
  }

  @size += size
}

// Flips about one in `one_in` of the bits from `from` to `to`.
fn Recording.scatter(edit self, from: Size, to: Size, one_in: Int, edit rng: random.Rng) {
  for _ in 0..(to - from + rng.below(one_in)) / one_in {
    at = from + rng.below(to - from)
    flip(edit @words, at)
  }
}

// The pattern from any position, with no error.
pub fn clean_capture(setup: Setup, size: Size, edit rng: random.Rng) -> List<u8> {
  bytes_from(setup.pattern.origin().moved_by(rng.below(1 << 31)), size, setup.order)
}

// A capture of at least `min_bytes`. Some of its noise is right at the limit of a calm block.
pub fn drawn_capture(setup: Setup, min_bytes: Size, edit rng: random.Rng) -> List<u8> {
  var recording = Recording {}, phase = setup.pattern.origin().moved_by(rng.below(1 << 31))
  while recording.size < 8 * min_bytes {
    (from, run) = (recording.size, rng.between(1, [3000, 60_000, 400_000][rng.below(3)]))
    recording.add(words_from(phase, run.ceil_div(64)), run)
    phase = phase.moved_by(run)
    one_in = [1_000_000_000, 100_000, 10_000, 1000, 100, 100, 60, 40][rng.below(8)]
    recording.scatter(from, from + run, one_in, edit rng)
    for _ in 0..rng.below(4) {
      start = from + rng.below(run)
      end = min(start + rng.between(1, [60, 1200][rng.below(2)]), from + run)
      recording.scatter(start, end, [3, 12, 30][rng.below(3)], edit rng)
    }

    size = rng.between(1, [16, 3000, 40_000][rng.below(3)])
    filler = [u64(0), u64.max_value(), rng.next()][rng.below(3)]
    match rng.below(4) {
      0 => phase = phase.moved_by([rng.between(1, 16), 32, 64][rng.below(3)])
      1 => recording.add([filler], rng.between(1, 20))
      2 => {
        recording.add(List.filled(size / 64 + 1, filler), size)
        phase = phase.moved_by(size)
      }
      else => {}
    }
  }

  copy bits.to_bytes(recording.words, setup.order)[..recording.size / 8]
}

// A clean or troubled capture, with runs of zero bytes in its midst and usually at its end.
pub fn padded_capture(setup: Setup, edit rng: random.Rng) -> List<u8> {
  size = rng.below([2, 1100, 40_000, 40_000][rng.below(4)])
  var bytes = if rng.chance(0.5) {
    clean_capture(setup, size, edit rng)
  } else {
    drawn_capture(setup, size, edit rng)
  }

  for _ in 0..rng.below(3) {
    from = rng.below(bytes.size + 1)
    to = min(from + drawn_zeros(edit rng), bytes.size)
    bytes[from..to].fill(0)
  }

  bytes.grow_by(drawn_zeros(edit rng), 0)
  if rng.chance(0.2) { bytes.push(1) }
  bytes
}

fn drawn_zeros(edit rng: random.Rng) -> Size { rng.below([3, 1000, 30_000][rng.below(3)]) }
