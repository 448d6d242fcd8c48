// Draws the tests' captures, the trouble in them, and setups to check them with.
import random
import ./bits
import ./bursts
import ./compare
import ./diagnosis { Slip }
import ./line_rate { LineRate }
import ./plain
import ./prbs { Pattern, Phase, Prbs }
import ./samples { bits_from, bytes_from, flip, words_from }
import ./tracker { Setup }

// ---- Setups

// Usually the default rule for bursts, and otherwise one from either side of a word's length.
pub fn drawn_setup(pattern: Pattern, edit rng: random.Rng) -> Setup {
  gap = [rng.between(1, 20), rng.between(1, 70), rng.between(40, 3000)][rng.below(3)]
  odd_rule = bursts.Rule { gap, min_errors: rng.between(2, [4, 60][rng.below(2)]) }
  Setup {
    pattern,
    order: if rng.chance(0.5) { :msb_first } else { :lsb_first },
    skip: if rng.chance(0.2) { rng.below(100_000) } else { 0 },
    burst_rule: if rng.chance(0.5) { bursts.Rule {} } else { odd_rule },
    max_listed: [0, 3, 100_000][rng.below(3)],
    line_rate: if rng.chance(0.8) { drawn_rate(edit rng) } else { none },
  }
}

// From many seconds in a word to many windows in a second. Powers of two meet their seams.
pub fn drawn_rate(edit rng: random.Rng) -> LineRate {
  if rng.chance(0.2) { return LineRate { bits: 1 << rng.between(3, 18) } }
  LineRate { bits: rng.between(1, [200, 3000, 20_000, 400_000][rng.below(4)]) }
}

// ---- Places in the pattern

// Where a pattern has the fewest ones, and so looks most like a dead line.
pub table sparsest_position(prbs: Prbs) -> Int {
  :prbs23 => 6_723_400
  :prbs31 => 262_200
  else    => 0
}

// Usually a place up to `reach` bits before the sparsest stretch, and otherwise any place at all.
pub fn drawn_phase(pattern: Pattern, reach: Size, edit rng: random.Rng) -> Phase {
  if rng.chance(0.25) {
    return pattern.origin().moved_by(rng.below(pattern.prbs.period()))
  }

  pattern.origin().moved_by(sparsest_position(pattern.prbs) - rng.below(reach))
}

// Two phases differ by a third one, so they're alike wherever that one is sparse.
pub fn phase_unlike(phase: Phase, difference: Phase) -> Phase? {
  phase.pattern.phase_of(words_from(phase, 1)[0] ^ words_from(difference, 1)[0])
}

pub fn is_within_a_slip(phase: Phase, other: Phase) -> Bool {
  for slip in -16..=16 {
    if phase.moved_by(slip) == other { return true }
  }

  false
}

// A place near which the pattern differs least from the pattern `shift` bits further on.
pub fn phase_most_like(pattern: Pattern, shift: Int, edit rng: random.Rng) -> Phase {
  origin = Pattern { prbs: pattern.prbs }.origin()
  difference = phase_unlike(origin, origin.moved_by(shift)) else panic("two phases differ")
  position = sparsest_position(pattern.prbs) + rng.between(-150, 50) - difference.position()
  pattern.origin().moved_by(position)
}

// ---- Trouble

pub fn noise(edit rng: random.Rng, size: Size) -> List<Bool> {
  List.filled_by(size, _ => rng.chance(0.5))
}

// What a link does to the pattern, from position `at` of the capture.
pub fn with_slip(sent: [Bool], at: Size, slip: Slip, edit rng: random.Rng) -> List<Bool> {
  sent[..at] + noise(edit rng, slip.added_bits()) + sent[at + slip.dropped_bits()..]
}

pub type Damage = garbled | inverted | stuck_low | stuck_high

pub fn damaged(
  sent: [Bool],
  from: Size,
  size: Size,
  damage: Damage,
  edit rng: random.Rng,
) -> List<Bool> {
  middle = sent[from..from + size].map(bit => match damage {
    :garbled => rng.chance(0.5)
    :inverted => not bit
    :stuck_low => false
    :stuck_high => true
  })

  sent[..from] + middle + sent[from + size..]
}

// `size` bits from some other place in the pattern, to stand for those at `phase`. Usually part of
// them is as close as can be to the pattern at a nearby alignment.
pub fn bits_from_elsewhere(phase: Phase, size: Size, edit rng: random.Rng) -> List<Bool> {
  loop {
    difference = drawn_phase(Pattern { prbs: phase.pattern.prbs }, size, edit rng)
    other = phase_unlike(phase.moved_by(rng.between(-16, 16)), difference) else continue
    if not is_within_a_slip(phase, other) { return bits_from(other, size) }
  }
}

// Bits to stand for those at `phase`, which mix a stuck line, random bits and jumps, each at least
// `shortest` long. Most of the jumps are to places that are as like the right one as can be.
pub fn mixed_trouble(phase: Phase, size: Size, shortest: Size, edit rng: random.Rng) -> List<Bool> {
  prbs = phase.pattern.prbs
  (spread, jumps) = ([0, 200, 1000, 4000][rng.below(4)], [0.5, 0.9, 1.0][rng.below(3)])
  var received = List<Bool>()
  while received.size < size {
    length = shortest + rng.between(0, spread)
    if rng.chance(jumps) {
      here = phase.moved_by(received.size)
      before = [0, length / 2, length][rng.below(3)] + rng.between(-100, 100)
      difference = Pattern { prbs }.origin().moved_by(sparsest_position(prbs) - before)
      there = phase_unlike(here, difference) else continue
      if not is_within_a_slip(here, there) { received.append(bits_from(there, length)) }
    } else if rng.chance(0.3) {
      received.append(noise(edit rng, length))
    } else {
      received.grow_by(length, rng.chance(0.5))
    }
  }

  copy received[..size]
}

// ---- Whole captures

// A link on which anything happens, at any distance from the last thing. It's short, since its bits
// come from the plain shift register.
pub fn troubled_capture(pattern: Pattern, edit rng: random.Rng) -> List<Bool> {
  sent = plain.pattern_bits(pattern, 300, 70_000)
  var received = List<Bool>(), at = 0
  for _ in 0..rng.between(1, 10) {
    size = rng.between(1, [20, 400, 6000][rng.below(3)])
    match rng.below(8) {
      0 => received.append(noise(edit rng, rng.between(1, 20)))
      1 => at += rng.between(1, 20)
      2 => {
        received.append(damaged(sent[at..at + size], 0, size, Damage.all[rng.below(4)], edit rng))
        at += size
      }
      else => {}
    }

    run = rng.between(1, [100, 3000, 6000][rng.below(3)])
    if at + run + 6020 > sent.size { break }
    rate = [0.0, 0.0, 0.001, 0.03, 0.2][rng.below(5)]
    received.append(sent[at..at + run].map(bit => bit != rng.chance(rate)))
    at += run
  }

  received.truncate(received.size / 8 * 8)
  received
}

// The bits so far. Those after the first `size` are all 0.
type Recording { words: List<u64> = [], size: Size = 0 }

fn Recording.add(edit self, words: [u64], size: Size) {
  @words.grow_to((@size + size) / 64 + 2, 0)
  for at in 0..size by 64 {
    word = words[at / 64] & compare.first_bits(min(size - at, 64))
    (index, shift) = ((@size + at) / 64, @size % 64)
    @words[index] |= word >> shift
    @words[index + 1] |= word <<% 1 <<% (63 - shift)
  }

  @size += size
}

// Flips about one in `one_in` of the bits from `from` to `to`.
fn Recording.scatter(edit self, from: Size, to: Size, one_in: Int, edit rng: random.Rng) {
  for _ in 0..(to - from + rng.below(one_in)) / one_in {
    at = from + rng.below(to - from)
    flip(edit @words, at)
  }
}

// The pattern from any position, with no error.
pub fn clean_capture(setup: Setup, size: Size, edit rng: random.Rng) -> List<u8> {
  bytes_from(setup.pattern.origin().moved_by(rng.below(1 << 31)), size, setup.order)
}

// A capture of at least `min_bytes`, with long calm stretches between its troubles. Some of its
// noise is right at the limit of a calm block.
pub fn drawn_capture(setup: Setup, min_bytes: Size, edit rng: random.Rng) -> List<u8> {
  var recording = Recording {}, phase = setup.pattern.origin().moved_by(rng.below(1 << 31))
  while recording.size < 8 * min_bytes {
    (from, run) = (recording.size, rng.between(1, [3000, 60_000, 400_000][rng.below(3)]))
    recording.add(words_from(phase, run.ceil_div(64)), run)
    phase = phase.moved_by(run)
    one_in = [1_000_000_000, 100_000, 10_000, 1000, 100, 100, 60, 40][rng.below(8)]
    recording.scatter(from, from + run, one_in, edit rng)
    for _ in 0..rng.below(4) {
      start = from + rng.below(run)
      end = min(start + rng.between(1, [60, 1200][rng.below(2)]), from + run)
      recording.scatter(start, end, [3, 12, 30][rng.below(3)], edit rng)
    }

    size = rng.between(1, [16, 3000, 40_000][rng.below(3)])
    filler = [u64(0), u64.max_value(), rng.next()][rng.below(3)]
    match rng.below(4) {
      0 => phase = phase.moved_by([rng.between(1, 16), 32, 64][rng.below(3)])
      1 => recording.add([filler], rng.between(1, 20))
      2 => {
        recording.add(List.filled(size / 64 + 1, filler), size)
        phase = phase.moved_by(size)
      }
      else => {}
    }
  }

  copy bits.to_bytes(recording.words, setup.order)[..recording.size / 8]
}

// A clean or troubled capture, with runs of zero bytes in its midst and usually at its end.
pub fn padded_capture(setup: Setup, edit rng: random.Rng) -> List<u8> {
  size = rng.below([2, 1100, 40_000, 40_000][rng.below(4)])
  var bytes = if rng.chance(0.5) {
    clean_capture(setup, size, edit rng)
  } else {
    drawn_capture(setup, size, edit rng)
  }

  for _ in 0..rng.below(3) {
    from = rng.below(bytes.size + 1)
    to = min(from + drawn_zeros(edit rng), bytes.size)
    bytes[from..to].fill(0)
  }

  bytes.grow_by(drawn_zeros(edit rng), 0)
  if rng.chance(0.2) { bytes.push(1) }
  bytes
}

fn drawn_zeros(edit rng: random.Rng) -> Size { rng.below([3, 1000, 30_000][rng.below(3)]) }
