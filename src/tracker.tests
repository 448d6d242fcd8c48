import random
import ./compare { Errors }
import ./plain

const prbs31 = Pattern { prbs: :prbs31 }

// Feeds the tracker as a reader would, with at most `piece` new bytes at a time.
fn track(received: [Bool], setup: Setup, piece: Size = 1 << 20) -> Tracker {
  bytes = plain.pack(received, setup.order)
  var tracker = Tracker.new(setup), done = 0, arrived = 0
  while arrived < bytes.size {
    arrived = min(arrived + piece, bytes.size)
    done += tracker.feed(bytes[done..arrived], false)
  }

  done += tracker.feed(bytes[done..], true)
  expect done == bytes.size and tracker.tally.received == 8 * bytes.size
  tracker
}

fn noise(edit rng: random.Rng, size: Size) -> List<Bool> {
  List.filled_by(size, _ => rng.chance(0.5))
}

fn Tracker.start(self) -> (Int, Int)? { @first_lock.map(lock => (lock.at, lock.phase.position())) }

test "scattered errors are counted as a bit-by-bit comparison would" (
  pattern: Pattern,
  order: BitOrder,
  seed: u32,
) {
  var rng = random.new(seed)
  start = rng.below(2000)
  sent = plain.pattern_bits(pattern, start, 8 * rng.between(512, 4000))
  rate = [0.0, 0.0001, 0.001, 0.01, 0.02][rng.below(5)]
  received = sent.map(bit => bit != rng.chance(rate))

  tracker = track(received, Setup { pattern, order }, rng.between(1, 3000))
  expect tracker.first_lock == Found { at: 0, phase: pattern.origin().moved_by(start) }
  expect tracker.tally.wrong == plain.errors(received, sent)
  expect tracker.tally.unaligned == 0
  expect tracker.bursts.scattered_errors + tracker.bursts.errors_in_bursts
    == tracker.tally.wrong.total()
}

test "the first and last bits of a capture are compared too" {
  var received = plain.pattern_bits(prbs31, 0, each(1088, 1096, 8192, 8200, 300_000))
  received[0] = false
  received[received.size - 1] = not received[received.size - 1]
  tally = track(received, Setup { pattern: prbs31 }).tally
  expect (tally.wrong.total(), tally.unaligned) == (2, 0)
}

test "bits before the pattern starts are unaligned" {
  lead_in = each(104, 5000, 8192, 20_000)
  before = plain.pattern_bits(prbs31, 30_000 - lead_in, lead_in).map(bit => not bit)
  received = before + plain.pattern_bits(prbs31, 30_000, 4000)
  tracker = track(received, Setup { pattern: prbs31 }, each(100, 10_000))
  expect tracker.start() == (lead_in, 30_000)
  expect (tracker.tally.unaligned, tracker.tally.correct) == (lead_in, 4000)
}

test "skipped bits are unaligned, even if they're right" {
  received = plain.pattern_bits(prbs31, 0, 24_000)
  skip = each(1, 13, 9000)
  expect track(received, Setup { pattern: prbs31, skip }).start() == (skip, skip)
  expect track(received, Setup { pattern: prbs31, skip: 30_000 }).tally.unaligned == 24_000
}

test "a capture without the pattern is all unaligned" (size: u16) {
  var rng = random.new(size)
  tracker = track(noise(edit rng, size), Setup { pattern: prbs31 }, 700)
  expect tracker.first_lock is none
  expect (tracker.tally.correct, tracker.tally.wrong) == (0, Errors {})
}
