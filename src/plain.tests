// Slow and obvious versions, one bit at a time, for the tests to compare with.
import ./bits { BitOrder }
import ./bursts { Cluster }
import ./compare { Errors }
import ./prbs { Pattern, Prbs }
import ./seconds { Kind, Run, Seconds }

// The exponents of each sequence's polynomial, from ITU-T O.150 and common use.
table polynomial(prbs: Prbs) -> (Int, Int) {
  :prbs7  => (7, 6)
  :prbs9  => (9, 5)
  :prbs11 => (11, 9)
  :prbs15 => (15, 14)
  :prbs23 => (23, 18)
  :prbs31 => (31, 28)
}

// `count` bits of the pattern, from position `start`.
pub fn pattern_bits(pattern: Pattern, start: Size, count: Size) -> List<Bool> {
  (degree, tap) = polynomial(pattern.prbs)
  var bits = List.filled(degree, true)
  while bits.size < start + count { bits.push(bits[bits.size - degree] != bits[bits.size - tap]) }
  bits[start..start + count].map(bit => bit != pattern.is_inverted)
}

pub fn bits_of(words: [u64]) -> List<Bool> {
  List.filled_by(64 * words.size, i => ((words[i / 64] >> (63 - i % 64)) & 1) == 1)
}

fn place_in_byte(index: Size, order: BitOrder) -> Int {
  if order is :msb_first { 7 - index % 8 } else { index % 8 }
}

pub fn unpack(bytes: [u8], order: BitOrder) -> List<Bool> {
  List.filled_by(8 * bytes.size, i => ((bytes[i / 8] >> place_in_byte(i, order)) & 1) == 1)
}

pub fn errors(received: [Bool], sent: [Bool]) -> Errors {
  var found = Errors {}
  for i, bit in received {
    if bit and not sent[i] { found.zero_to_one += 1 }
    if not bit and sent[i] { found.one_to_zero += 1 }
  }

  found
}

// How many bits there are before they stop fitting: the fewest that give the highest score, at 1
// for a right bit and -3 for a wrong one.
pub fn fitting_length(received: [Bool], sent: [Bool]) -> Size {
  var scores: List<Int> = [0]
  for i, bit in received {
    scores.push(scores[i] + (if bit == sent[i] { 1 } else { -3 }))
  }

  scores.find(scores.max() else 0) else 0
}

// Groups the positions of wrong bits wherever fewer than `gap` bits lie between two of them.
pub fn clusters(positions: [Int], gap: Int) -> List<Cluster> {
  var groups = List<List<Int>>()
  for i, at in positions {
    if i == 0 or at - positions[i - 1] - 1 >= gap { groups.push([]) }
    groups[groups.size - 1].push(at)
  }

  groups.map(group => Cluster { first: group[0], last: group[group.size - 1], errors: group.size })
}

// The bits that don't fill a last byte are left out.
pub fn pack(bits: [Bool], order: BitOrder) -> List<u8> {
  var bytes = List.filled(bits.size / 8, u8(0))
  for i in 0..8 * bytes.size {
    if bits[i] { bytes[i / 8] |= u8(1) << place_in_byte(i, order) }
  }

  bytes
}

// Where timing starts, and the positions of the bits that tell against their seconds. A bit is
// misaligned if it's unaligned, or a slip or loss is placed at it.
pub data Timed { start: Size, wrong_at: List<Int> = [], misaligned_at: List<Int> = [] }

// Each second of a capture of `size` bits, as it's judged on its own.
pub fn Timed.judge(self, size: Size, rate: Int) -> List<Run> {
  first = @start / rate
  count = (size - 1) / rate - first + 1
  var bits = List.filled(count, 0), wrong = List.filled(count, 0), upsets = List.filled(count, 0)
  for at in @start..size { bits[at / rate - first] += 1 }
  for at in @wrong_at { wrong[at / rate - first] += 1 }
  for at in @misaligned_at { upsets[at / rate - first] += 1 }

  List.filled_by(count, i => {
    is_severe = 1000 * wrong[i] >= bits[i] or upsets[i] > 0
    kind: Kind = if is_severe { :severe } else if wrong[i] > 0 { :errored } else { :error_free }
    Run { kind, first: first + i, count: 1, errors: wrong[i] }
  })
}

// Expects this to be the account of these single seconds, each of which is judged on its own bits.
pub fn expect_seconds(found: Seconds, judged: [Run], max_listed: Size) {
  var kinds = List<Kind>(), runs = List<Run>(), is_available = true
  for i, second in judged {
    if i + 10 <= judged.size {
      if judged[i..i + 10].all(next => next.kind == :severe) { is_available = false }
      if judged[i..i + 10].all(next => next.kind != :severe) { is_available = true }
    }

    kind: Kind = if is_available { second.kind } else { :unavailable }
    if kinds.last() == kind and runs.pop() is some(run) {
      runs.push(Run { ..run, count: run.count + 1, errors: run.errors + second.errors })
    } else {
      runs.push(Run { ..second, kind })
    }

    kinds.push(kind)
  }

  expect found.error_free == kinds.count(kind => kind == :error_free)
  expect found.errored == kinds.count(kind => kind is :errored | :severe)
  expect found.severe == kinds.count(kind => kind == :severe)
  expect found.unavailable == kinds.count(kind => kind == :unavailable)

  runs.retain(run => run.kind != :error_free)
  expect found.listed == runs.first_items(max_listed)
  unlisted = runs[found.listed.size..]
  expect (found.unlisted, found.unlisted_errors) == (unlisted.size, unlisted.sum(run => run.errors))
}
