import random
import ./compare { Errors }
import ./diagnosis { Slip }
import ./history { Event }
import ./links { Damage, damaged, drawn_phase, noise, sparsest_position, with_slip }
import ./model
import ./plain
import ./prbs { Prbs }
import ./samples { bits_from, bytes_from }

// ---- Helpers

const prbs31 = Pattern { prbs: :prbs31 }

fn track(received: [Bool], setup: Setup, piece: Size = 1 << 20) -> Tracker {
  track_bytes(plain.pack(received, setup.order), setup, piece)
}

// Feeds the tracker as a reader would, with at most `piece` new bytes at a time.
fn track_bytes(bytes: [u8], setup: Setup, piece: Size) -> Tracker {
  var tracker = Tracker.new(setup), done = 0, arrived = 0
  while arrived < bytes.size {
    arrived = min(arrived + piece, bytes.size)
    done += tracker.feed(bytes[done..arrived], false)
  }

  done += tracker.feed(bytes[done..], true)
  expect done == bytes.size and tracker.tally.received == 8 * bytes.size
  tracker
}

fn Tracker.start(self) -> (Int, Int)? {
  @history.first_lock.map(lock => (lock.at, lock.phase.position()))
}

fn Slip.shift(self) -> Int { @dropped_bits() - @added_bits() }

fn Slip.undone(self) -> Slip {
  match self {
    :added(count) => :dropped(count)
    :dropped(count) => :added(count)
  }
}

fn expect_slips_followed(pattern: Pattern, rate: F64, spacing: Size, seed: u32) {
  var rng = random.new(seed)
  sent = plain.pattern_bits(pattern, 5000, 12 * (spacing + 16))
  received = List.filled_by(12 * spacing, at => {
    sent[at + at / spacing * 16] != (at >= 192 and rng.chance(rate))
  })

  history = track(received, Setup { pattern }).history
  expect (history.slips, history.losses) == (11, 0)
}

// The capture is `before` up to bit `from`, and `after` from bit `to` on. That has to be one loss,
// with each edge where the bits stop fitting, and with no errors but those inside the edges.
fn expect_one_loss(
  tracker: Tracker,
  received: [Bool],
  before: Phase,
  from: Size,
  to: Size,
  after: Phase,
) {
  (early, late) = (bits_from(before, received.size), bits_from(after, received.size))
  lost_at = from + plain.fitting_length(received[from..], early[from..])
  end = max(to, lost_at)
  found_at =
    end - plain.fitting_length(received[lost_at..end].reversed(), late[lost_at..end].reversed())

  expect tracker.history.listed
    == [:lost(lost_at), :found_again(Found { at: found_at, phase: after.moved_by(found_at) })]
  expect tracker.tally.unaligned == found_at - lost_at
  expect tracker.tally.wrong
    == plain.errors(received[..lost_at] + received[found_at..], early[..lost_at] + late[found_at..])
}

// For each bit of a capture, what the reported events say was sent, or none if it was unaligned.
fn replay(history: History, pattern: Pattern, size: Size) -> List<Bool?> {
  var sent = List<Bool?>(), position: Int? = none
  first = history.first_lock else return List.filled(size, none)
  for event in [Event.found_again(first)] + history.listed + [Event.lost(size)] {
    at = match event {
      :found_again(found) => found.at
      :slipped(at, _) | :lost(at) => at
    }

    count = at - sent.size
    if position is some(from) {
      for bit in plain.pattern_bits(pattern, from, count) { sent.push(bit) }
    } else {
      sent.grow_by(count, none)
    }

    match event {
      :found_again(found) => position = found.phase.position()
      :lost(_) => position = none
      :slipped(_, slip) => {
        sent.grow_by(slip.added_bits(), none)
        position = (position else panic("only an aligned link slips")) + count + slip.dropped_bits()
      }
    }
  }

  sent
}

// ---- Counts

test "scattered errors are counted as a bit-by-bit comparison would" (
  pattern: Pattern,
  order: BitOrder,
  seed: u32,
) {
  var rng = random.new(seed)
  start = rng.below(2000)
  sent = plain.pattern_bits(pattern, start, 8 * rng.between(512, 4000))
  rate = [0.0, 0.0001, 0.001, 0.01, 0.02][rng.below(5)]
  received = sent.map(bit => bit != rng.chance(rate))

  tracker = track(received, Setup { pattern, order }, rng.between(1, 3000))
  expect tracker.history.first_lock == Found { at: 0, phase: pattern.origin().moved_by(start) }
  expect tracker.tally.wrong == plain.errors(received, sent)
  expect tracker.tally.unaligned == 0 and tracker.history.listed == []
  expect tracker.bursts.scattered_errors + tracker.bursts.errors_in_bursts
    == tracker.tally.wrong.total()
}

test "the first and last bits of a capture are compared too" {
  var received = plain.pattern_bits(prbs31, 0, each(1088, 1096, 8192, 8200, 300_000))
  received[0] = false
  received[received.size - 1] = not received[received.size - 1]
  tally = track(received, Setup { pattern: prbs31 }).tally
  expect (tally.wrong.total(), tally.unaligned) == (2, 0)
}

test "whatever happens, the counts are a bit-by-bit comparison at the reported alignments" (
  pattern: Pattern,
  order: BitOrder,
  seed: u32,
) {
  var rng = random.new(seed)
  received = links.troubled_capture(pattern, edit rng)
  tracker = track(received, Setup { pattern, order, max_listed: 100_000 }, rng.between(1, 3000))
  sent = replay(tracker.history, pattern, received.size)

  var correct = 0, wrong = Errors {}, unaligned = 0, wrong_at = List<Int>()
  for at, bit in received {
    match sent[at] {
      none => unaligned += 1
      some(wanted) if wanted == bit => correct += 1
      some(_) => {
        if bit { wrong.zero_to_one += 1 } else { wrong.one_to_zero += 1 }
        wrong_at.push(at)
      }
    }
  }

  tally = tracker.tally
  expect (tally.correct, tally.wrong, tally.unaligned) == (correct, wrong, unaligned)
  expect tracker.bursts.listed == plain.clusters(wrong_at, 16).filter(group => group.errors >= 4)
}

test "the results don't depend on how the input is cut up" (pattern: Pattern, seed: u32) {
  var rng = random.new(seed)
  received = links.troubled_capture(pattern, edit rng)
  setup = Setup { pattern, max_listed: 100_000 }
  (whole, pieces) = (track(received, setup), track(received, setup, rng.between(1, 100)))
  expect (whole.tally, whole.bursts) == (pieces.tally, pieces.bursts)
  model.expect_same_history(whole.history, pieces.history)
}

test "a troubled capture gets the plain model's account" (pattern: Pattern, seed: u32) {
  var rng = random.new(seed)
  setup = Setup { pattern, max_listed: 100_000 }
  bytes = plain.pack(links.troubled_capture(pattern, edit rng), setup.order)
  model.expect_account(track_bytes(bytes, setup, rng.between(1, 10_000)), bytes)
}

test "a long, mostly calm capture gets the plain model's account" (pattern: Pattern, seed: u32) {
  var rng = random.new(seed)
  setup = links.drawn_setup(pattern, edit rng)
  bytes = links.drawn_capture(setup, 60_000, edit rng)
  piece = rng.between(1, [5000, 100_000][rng.below(2)])
  model.expect_account(track_bytes(bytes, setup, piece), bytes)
}

// Where blocks begin only changes a report in borderline cases, which drawn captures seldom reach.
test "blocks keep their places through sweeps and stops" (seed: u32) {
  var rng = random.new(seed)
  setup = Setup { pattern: prbs31, skip: rng.below(3000) }
  bytes = bytes_from(prbs31.origin(), 25_000)
  var tracker = Tracker.new(setup), done = 0
  for _ in 0..4 {
    stop = rng.between(400, 5000)
    expect tracker.feed(bytes[done..], false, stop) == stop
    done += stop
    expect (tracker.tally.received + tracker.calm_bits - setup.skip) % block_bits == 0
  }
}

// ---- The start

test "a capture without the pattern is all unaligned" (size: u16) {
  var rng = random.new(size)
  tracker = track(noise(edit rng, size), Setup { pattern: prbs31 }, 700)
  expect tracker.history.first_lock is none
  expect (tracker.tally.correct, tracker.tally.wrong) == (0, Errors {})
}

test "skipped bits are unaligned, even if they're right" {
  received = plain.pattern_bits(prbs31, 0, 24_000)
  skip = each(1, 13, 9000)
  expect track(received, Setup { pattern: prbs31, skip }).start() == (skip, skip)
  expect track(received, Setup { pattern: prbs31, skip: 30_000 }).tally.unaligned == 24_000
}

test "bits before the pattern starts are unaligned" {
  lead_in = each(104, 5000, 8192, 20_000)
  before = plain.pattern_bits(prbs31, 30_000 - lead_in, lead_in).map(bit => not bit)
  received = before + plain.pattern_bits(prbs31, 30_000, 4000)
  tracker = track(received, Setup { pattern: prbs31 }, each(100, 10_000))
  expect tracker.start() == (lead_in, 30_000)
  expect (tracker.tally.unaligned, tracker.tally.correct) == (lead_in, 4000)
}

// Each of the first 64 words of the pattern has an error, so it's found from the 65th.
test "a lock reaches back 4,096 bits, even into the search's last window" {
  lead_in = 64 * each(1..140)
  sent = plain.pattern_bits(prbs31, 30_000 - lead_in, lead_in + 8192)
  received = List.filled_by(sent.size, at => {
    sent[at] != (at < lead_in or (at < lead_in + 4096 and at % 64 == 40))
  })

  // A late start then moves forward again, and the end of a loss doesn't.
  late = track(received, Setup { pattern: prbs31 })
  expect late.start() == (lead_in + 4073, 34_073) and late.tally.wrong.total() == 0

  before = plain.pattern_bits(prbs31, 30_000 - lead_in - 7680, 7680)
  dropout = before[..1280] + before[1280..].map(bit => not bit)
  tracker = track(dropout + received, Setup { pattern: prbs31 })
  expect tracker.history.listed is [:lost(1280), :found_again(found)]
    and (found.at, found.phase.position()) == (7680 + lead_in, 30_000)
  expect tracker.tally.wrong.total() == 64
}

// The start may be early, but only by bits that happen to be right.
test "whatever comes before a late start adds no errors" (
  pattern: Pattern,
  order: BitOrder,
  seed: u32,
) {
  var rng = random.new(seed)
  skip = [0, rng.below(3000)][rng.below(2)]
  begins_at = skip + rng.between(1800, 10_000)
  sent = bits_from(drawn_phase(pattern, begins_at + 2000, edit rng), begins_at.round_up(8) + 1000)
  received = damaged(sent, 0, begins_at, each(Damage.all), edit rng)
  var start = begins_at
  while received[start - 1] == sent[start - 1] { start -= 1 }

  tracker = track(received, Setup { pattern, order, skip }, rng.between(1, 3000))
  expect tracker.tally.wrong.total() == 0 and tracker.history.listed == []
  expect tracker.history.first_lock?.at == start and tracker.tally.unaligned == start
}

test "a line that's stuck at the start is late just if its first 64 bits are all the same" (
  is_inverted: Bool,
  level: Bool,
  seed: u32,
) {
  var rng = random.new(seed)
  pattern = Pattern { prbs: each(Prbs.all), is_inverted }
  skip = [0, rng.below(3000)][rng.below(2)]
  begins_at = skip + rng.between(1, [70, 200, 1800][rng.below(3)])
  phase = drawn_phase(pattern, begins_at - skip, edit rng).moved_by(-skip)
  sent = bits_from(phase, begins_at.round_up(8) + 1000)
  received = List.filled(begins_at, level) + sent[begins_at..]

  var start = skip
  if received[skip..skip + 64].all(bit => bit == level) {
    start = begins_at
    while received[start - 1] == sent[start - 1] { start -= 1 }
  }

  tracker = track(received, Setup { pattern, skip }, rng.between(1, 3000))
  expect tracker.history.first_lock?.at == start
  expect tracker.tally.wrong == plain.errors(received[start..], sent[start..])
}

test "a late start is at the first 64 right bits in a row" (pattern: Pattern, seed: u32) {
  var rng = random.new(seed)
  begins_at = rng.between(64, 10_000)
  sent = bits_from(drawn_phase(pattern, begins_at, edit rng), begins_at.round_up(8) + 4000)
  var received = damaged(sent, 0, begins_at, :inverted, edit rng), at = begins_at
  for _ in 0..rng.below(20) {
    at += rng.between(1, 64)
    received[at - 1] = not sent[at - 1]
  }

  // From here on, errors count.
  received[at + 64] = not sent[at + 64]
  tracker = track(received, Setup { pattern }, rng.between(1, 3000))
  expect tracker.history.first_lock?.at == at and tracker.tally.wrong.total() == 1
}

// ---- Slips

// These start in PRBS31's sparsest stretch, where nearby alignments are hardest to tell apart.
test "a slip causes no errors, wherever it falls" (pattern: Pattern, slip: Slip, seed: u32) {
  var rng = random.new(seed)
  at = rng.between(192, [1024, 10_000][rng.below(2)])
  sent = plain.pattern_bits(pattern, 0, at + rng.between(600, 10_000))
  tracker = track(with_slip(sent, at, slip, edit rng), Setup { pattern }, rng.between(1, 3000))
  expect tracker.history.listed is [:slipped(found_at, found)]
    and found == slip
    and at - 64 <= found_at <= at
  expect (tracker.tally.wrong.total(), tracker.tally.unaligned) == (0, slip.added_bits())
}

test "a bit that's added and soon dropped again makes two slips" {
  var rng = random.new(1)
  sent = plain.pattern_bits(prbs31, 100_000, 8000)
  at = 2000 + 37 * each(0..30)
  received = with_slip(with_slip(sent, at, :added(1), edit rng), at + 256, :dropped(1), edit rng)
  tracker = track(received, Setup { pattern: prbs31 })
  expect tracker.history.listed is [:slipped(_, :added(1)), :slipped(_, :dropped(1))]
  expect tracker.tally.wrong.total() == 0
}

test "a link that slips every 300 bits is followed from its first bit" (pattern: Pattern) {
  var received = List<Bool>()
  for at, bit in plain.pattern_bits(pattern, 100_000, 12_040) {
    if at % 301 != 300 { received.push(bit) }
  }

  tracker = track(received, Setup { pattern })
  expect (tracker.history.slips, tracker.history.bits_dropped) == (39, 39)
  expect tracker.tally.correct == 12_000
}

// Most of them are as close as they may be, and one is where it's hardest to see.
test "slips that are 256 bits from each other and the ends, or 320 in PRBS31, are all reported" (
  is_inverted: Bool,
  first: Slip,
  seed: u32,
) {
  var rng = random.new(seed), slips: List<Slip> = [first]
  pattern = Pattern { prbs: each(Prbs.all), is_inverted }
  for i in 0..rng.below(4) {
    size = rng.between(1, 16)
    slips.push([slips[i].undone(), slips[i].undone(), :added(size), :dropped(size)][rng.below(4)])
  }

  least = if pattern.prbs is :prbs31 { 320 } else { 256 }
  var gaps = List.filled_by(slips.size + 1, i => {
    is_outer = i == 0 or i == slips.size
    least + rng.below([1, 1, 100, if is_outer { 30_000 } else { 1000 }][rng.below(4)])
  })

  gaps[0] += (-gaps.sum() - slips.sum(slip => slip.added_bits())).floor_mod(8)
  hardest = rng.below(slips.size)
  before = gaps[..hardest + 1].sum() + slips[..hardest].sum(slip => slip.dropped_bits())
  var phase = links.phase_most_like(pattern, slips[hardest].shift(), edit rng).moved_by(-before)
  var received = bits_from(phase, gaps[0])
  for i, slip in slips {
    phase = phase.moved_by(gaps[i] + slip.dropped_bits())
    received.append(noise(edit rng, slip.added_bits()) + bits_from(phase, gaps[i + 1]))
  }

  tracker = track(received, Setup { pattern }, rng.between(1, 10_000))
  expect tracker.tally.wrong.total() == 0 and tracker.history.listed.size == slips.size
  expect tracker.tally.unaligned == slips.sum(slip => slip.added_bits())
  for i, event in tracker.history.listed {
    expect event is :slipped(_, found) and found == slips[i]
  }
}

// Their errors may be shared between two blocks, of which neither has many.
test "a slip that's undone after 256 bits, or 320 in PRBS31, is reported wherever blocks begin" (
  slip: Slip,
  seed: u32,
) {
  var rng = random.new(seed)
  (prbs, gap) = each((Prbs.prbs23, 256), (Prbs.prbs31, 320))
  at = block_bits * [1, 7, 8, 40][rng.below(4)] - rng.below(gap + 40)
  phase = links.phase_most_like(Pattern { prbs }, slip.shift(), edit rng).moved_by(-at)
  slipped = with_slip(bits_from(phase, at + 20_000), at, slip, edit rng)
  var received = with_slip(slipped, at + slip.added_bits() + gap, slip.undone(), edit rng)
  received.truncate(received.size.round_down(8))

  tracker = track(received, Setup { pattern: phase.pattern }, rng.between(1, 10_000))
  expect tracker.history.listed is [:slipped(_, first), :slipped(_, second)]
    and (first, second) == (slip, slip.undone())
  expect tracker.tally.wrong.total() == 0
}

test "a slip is found amid noise" (pattern: Pattern, slip: Slip, seed: u32) {
  var rng = random.new(seed)
  at = rng.between(3000, 5000)
  clean = with_slip(plain.pattern_bits(pattern, 0, 8000), at, slip, edit rng)
  tracker = track(clean.map(bit => bit != rng.chance(0.02)), Setup { pattern })
  expect tracker.history.listed is [:slipped(found_at, found)]
    and found == slip
    and (found_at - at).abs() <= 128
}

test "a noisy link that keeps slipping is followed, and isn't lost" (pattern: Pattern, seed: u32) {
  (rate, spacing) = each((0.05, 500), (0.1, 800), (0.15, 1400))
  expect_slips_followed(pattern, rate, spacing, seed)
}

test "a slipping link isn't lost for one word whose noise obeys the sequence's rule" {
  expect_slips_followed(prbs31, 0.1, 800, 2_457_754_293)
}

// ---- Bursts

test "a burst is counted as errors, and isn't a slip" (
  pattern: Pattern,
  damage: Damage,
  seed: u32,
) {
  var rng = random.new(seed)
  sent = plain.pattern_bits(pattern, 0, 8 * rng.between(1000, 2000))
  size = rng.between(1, 4000)
  received = damaged(sent, rng.between(192, sent.size - size), size, damage, edit rng)
  tracker = track(received, Setup { pattern }, rng.between(1, 3000))
  expect tracker.history.listed == [] and tracker.tally.unaligned == 0
  expect tracker.tally.wrong == plain.errors(received, sent)
}

test "a burst from elsewhere in the pattern isn't a slip, whatever alignment it resembles" (
  is_inverted: Bool,
  seed: u32,
) {
  var rng = random.new(seed), received = List<Bool>()
  pattern = Pattern { prbs: each(Prbs.all), is_inverted }
  phase = drawn_phase(pattern, 8000, edit rng)
  for _ in 0..rng.between(1, 5) {
    gap = rng.between(256, [256, 3000][rng.below(2)])
    received.append(bits_from(phase.moved_by(received.size), gap))
    size = rng.between(1, [600, 3500][rng.below(2)])
    received.append(links.bits_from_elsewhere(phase.moved_by(received.size), size, edit rng))
  }

  // The last burst may end the capture.
  received.append(bits_from(phase.moved_by(received.size), [0, 1000][rng.below(2)]))
  received.truncate(received.size.round_down(8))

  tracker = track(received, Setup { pattern }, rng.between(1, 3000))
  expect tracker.history.listed == [] and tracker.tally.unaligned == 0
  expect tracker.tally.wrong == plain.errors(received, bits_from(phase, received.size))
}

test "bursts never add up to a loss, even amid noise" (
  pattern: Pattern,
  damage: Damage,
  seed: u32,
) {
  var rng = random.new(seed)
  sent = bits_from(drawn_phase(pattern, 16_000, edit rng), 20_000)
  (rate, gap) = [(0.0, 256), (0.05, 1024), (0.15, 3000)][rng.below(3)]
  var received = List.filled_by(sent.size, at => sent[at] != (at >= 192 and rng.chance(rate)))
  var from = rng.between(192, 3000)
  while from + 3500 <= sent.size {
    size = [3500, rng.between(1, 3500)][rng.below(2)]
    received = damaged(received, from, size, damage, edit rng)
    from += size + gap
  }

  tracker = track(received, Setup { pattern }, rng.between(1, 3000))
  expect tracker.history.listed == [] and tracker.tally.unaligned == 0
  expect tracker.tally.wrong == plain.errors(received, sent)
}

test "trouble in a capture's last 4,096 bits is a burst" (
  pattern: Pattern,
  damage: Damage,
  seed: u32,
) {
  var rng = random.new(seed)
  sent = bits_from(drawn_phase(pattern, 8000, edit rng), 8 * rng.between(600, 1500))
  received = damaged(sent, sent.size - 4096, 4096, damage, edit rng)
  tracker = track(received, Setup { pattern }, rng.between(1, 3000))
  expect tracker.history.listed == [] and tracker.tally.wrong == plain.errors(received, sent)
}

// ---- Losses

test "a long dropout is unaligned, and the pattern is found again" (damage: Damage, seed: u32) {
  var rng = random.new(seed)
  (from, size) = (rng.between(1024, 5000), rng.between(4500, 20_000))
  sent = plain.pattern_bits(Pattern { prbs: :prbs23 }, 10_000, from + size + 2000)
  received = damaged(sent, from, size, damage, edit rng)
  tracker = track(received, Setup { pattern: Pattern { prbs: :prbs23 } }, rng.between(1, 3000))
  expect tracker.history.listed is [:lost(lost_at), :found_again(found)]
    and from <= lost_at < from + 128
    and from + size - 128 < found.at <= from + size
    and found.phase.position() == 10_000 + found.at
    and tracker.tally.unaligned == found.at - lost_at
}

// The second word begins a block with few enough errors to lock on to.
test "one right word late in a dropout isn't where the pattern is found again" {
  sent = plain.pattern_bits(prbs31, 100_000, 12_000)
  var received = List.filled_by(sent.size, at => sent[at] != (1024 <= at < 9200))
  word = each(7168, 9024)
  for at in word..word + 64 { received[at] = sent[at] }

  tracker = track(received, Setup { pattern: prbs31 })
  expect tracker.history.listed is [:lost(1024), :found_again(found)] and found.at == 9200
  expect tracker.tally.wrong.total() == 0
}

test "a dropout is one loss and adds no errors, whatever it resembles" (
  is_inverted: Bool,
  order: BitOrder,
  damage: Damage,
  seed: u32,
) {
  var rng = random.new(seed)
  pattern = Pattern { prbs: each(Prbs.all), is_inverted }
  from = rng.between(192, 3000)
  to = from + rng.between(if pattern.prbs is :prbs31 { 6000 } else { 5000 }, 9000)
  phase = drawn_phase(pattern, to, edit rng)
  sent = bits_from(phase, (to + 2000).round_up(8))
  var received = damaged(sent, from, to - from, damage, edit rng)

  // A few dozen bits here and there are right, or nearly so.
  for back in 0..to - from - 1000 by 1000 {
    if rng.chance(0.5) { continue }
    (start, is_exact) = (to - back - rng.between(96, 600), rng.chance(0.5))
    for at in start..start + rng.between(24, 96) {
      received[at] = sent[at] != (not is_exact and at % 32 == 0)
    }
  }

  tracker = track(received, Setup { pattern, order }, rng.between(1, 3000))
  expect_one_loss(tracker, received, phase, from, to, phase)
}

test "a jump that's too far for a slip is a loss of alignment" {
  sent = plain.pattern_bits(prbs31, 100_000, 16_000)
  tracker = track(sent[..3000] + sent[3017..], Setup { pattern: prbs31 })
  expect tracker.history.listed is [:lost(at), :found_again(found)]
    and 3000 <= at < 3032
    and found.at == at
    and found.phase.position() == 100_017 + at
  expect tracker.tally.unaligned == 0
}

test "a jump is one loss and adds no errors, however alike the two phases are" (
  is_inverted: Bool,
  order: BitOrder,
  seed: u32,
) {
  var rng = random.new(seed)
  pattern = Pattern { prbs: each(Prbs.all), is_inverted }
  from = rng.between(192, 3000)
  to = from + [0, 32, 64][rng.below(3)]  // Words may be added at the jump.
  before = drawn_phase(pattern, 8000, edit rng)
  difference = drawn_phase(Pattern { prbs: pattern.prbs }, from + 5000, edit rng)
  after = links.phase_unlike(before, difference) else return
  if links.is_within_a_slip(before, after) { return }

  received = bits_from(before, from) + noise(edit rng, to - from) + bits_from(after, 10_000)[to..]
  tracker = track(received, Setup { pattern, order }, rng.between(1, 3000))
  expect_one_loss(tracker, received, before, from, to, after)
}

// With 15 errors in each word before the jump, a view can end before it's known to be a loss.
test "a jump isn't a slip, however long the noise before it has left in doubt" (seed: u32) {
  var rng = random.new(seed)
  phase = drawn_phase(prbs31, 8000, edit rng)
  from = 64 * rng.between(16, 140)
  sent = bits_from(phase, from)
  noisy = List.filled_by(from, at => sent[at] != (at >= 1024 and at % 4 == 3 and at % 64 < 60))
  received = noisy + links.bits_from_elsewhere(phase.moved_by(from), 6400, edit rng)
  history = track(received, Setup { pattern: prbs31 }).history
  expect (history.slips, history.losses) == (0, 1)
}

// ---- 6,000 bits without the pattern

// The edges of this one can be taken for the pattern for longer than any others.
test "6,000 dead bits are a loss, wherever they meet PRBS31's sparsest stretch" {
  start = sparsest_position(:prbs31) - 7000 + 101 * each(0..85)
  sent = bits_from(prbs31.origin().moved_by(start - 1000), each(7000, 9000))
  received = sent[..1000] + List.filled(6000, false) + sent[7000..]
  expect track(received, Setup { pattern: prbs31 }).history.losses == 1
}

test "a few dozen right bits beside a sparse edge don't make 6,000 dead bits a burst" {
  sent = bits_from(prbs31.origin().moved_by(257_871 - 1263), 9256)
  received =
    List.filled_by(sent.size, at => sent[at] and (at < 1263 or 5379 <= at < 5475 or at >= 7263))
  expect track(received, Setup { pattern: prbs31 }).history.losses == 1
}

test "6,000 dead bits are a loss, however far chance carries both edges" (seed: u32) {
  var rng = random.new(seed)
  from = 8 * rng.between(24, 250)
  start = sparsest_position(:prbs31) - rng.between(4200, 4500)
  sent = bits_from(prbs31.origin().moved_by(start - from), from + each(6000, 8000))
  var received = sent[..from] + List.filled(6000, false) + sent[from + 6000..]
  for right in [from + rng.below(200), from + rng.between(3900, 4300)] {
    for at in right..right + 96 { received[at] = sent[at] }
  }

  expect track(received, Setup { pattern: prbs31 }).history.losses == 1
}

// With 15 errors in each word, a whole view passes with the link neither clear nor lost.
test "6,000 bad bits are a loss, however long the noise before them has left in doubt" {
  from = 1024 + 256 * each(0..70)
  sent = bits_from(prbs31.origin().moved_by(1_000_000), from + 8000)
  received = List.filled_by(sent.size, at => {
    is_noise = 1024 <= at < from and at % 4 == 3 and at % 64 < 60
    sent[at] != (is_noise or from <= at < from + 6000)
  })

  expect track(received, Setup { pattern: prbs31 }).history.losses == 1
}

test "any 6,000 bits that mix a stuck line, random bits and jumps are a loss" (
  is_inverted: Bool,
  seed: u32,
) {
  var rng = random.new(seed)
  pattern = Pattern { prbs: each(Prbs.all), is_inverted }
  from = 8 * rng.between(24, [400, 2500][rng.below(2)])
  phase = drawn_phase(pattern, 6000, edit rng).moved_by(-from)

  // Noise on top can make the shortest such jumps look just like more noise.
  (rate, shortest) = each((0.0, 128), (0.01, 400))
  mixed = links.mixed_trouble(phase.moved_by(from), 6000, shortest, edit rng)
  noisy = mixed.map(bit => bit != rng.chance(rate))

  // The pattern may come back, or the capture may end.
  after = bits_from(phase.moved_by(from + 6000), [0, 3000][rng.below(2)])
  tracker = track(bits_from(phase, from) + noisy + after, Setup { pattern }, rng.between(1, 3000))
  expect tracker.history.losses > 0
}

test "a mix of a stuck line, random bits and jumps that ends a capture is open trouble or a loss" (
  is_inverted: Bool,
  seed: u32,
) {
  var rng = random.new(seed)
  pattern = Pattern { prbs: each(Prbs.all), is_inverted }
  (from, size) = (8 * rng.between(24, 2500), 8 * rng.between(16, 749))
  phase = drawn_phase(pattern, size, edit rng).moved_by(-from)
  received = bits_from(phase, from) + links.mixed_trouble(phase.moved_by(from), size, 128, edit rng)
  tracker = track(received, Setup { pattern }, rng.between(1, 3000))
  expect tracker.history.losses > 0 or tracker.open_trouble_bits >= size
}
