import ./bursts
import ./model
import ./prbs { Pattern }
import ./samples { bytes_from }
import ./tracker { Tracker }

const prbs31 = Setup { pattern: Pattern { prbs: :prbs31 } }
const origin = prbs31.pattern.origin()

fn stretches_of(bytes: [u8], setup: Setup) -> List<Stretch> {
  var scout = Scout.new(setup, 0)
  scout.feed(bytes)
  scout.finish()
}

// Offers each stretch to a tracker, expects the model's account, and returns how many were taken.
fn count_taken(stretches: [Stretch], bytes: [u8], setup: Setup) -> Int {
  var tracked = Tracker.new(setup), taken = 0
  for stretch in stretches {
    from = tracked.tally.received / 8
    _ = tracked.feed(bytes[from..], true, stretch.start / 8 - from)
    before = tracked.tally.received
    tracked.pass_over(stretch)
    taken += Int(tracked.tally.received > before)
  }

  _ = tracked.feed(bytes[tracked.tally.received / 8..], true)
  model.expect_account(tracked, bytes)
  taken
}

test "the tracker takes the stretches on both sides of a burst, and they leave it little to read" {
  start = 150_000 + 333 * each(0..13)
  wrong_at = List.filled_by(each(40, 1000), i => start + 2 * i) + [20_000, 300_000]
  bytes = bytes_from(origin.moved_by(12_345), 40_000, wrong_at: wrong_at)
  stretches = stretches_of(bytes, prbs31)
  expect count_taken(stretches, bytes, prbs31) == 2
  expect stretches.sum(stretch => stretch.swept.size) >= bytes.size - 4500
}

test "a stretch at another alignment is turned down" {
  stretches = stretches_of(bytes_from(origin.moved_by(1), 40_000), prbs31)
  expect count_taken(stretches, bytes_from(origin, 40_000), prbs31) == 0
}

test "a stretch is turned down if a burst runs into it, or it's skipped in part" {
  bytes = bytes_from(origin, 40_000, wrong_at: [8190, 8191, 8256, 8257])
  for (setup, taken) in [
    (Setup { ..prbs31, burst_rule: bursts.Rule { gap: 64 } }, 1),
    (Setup { ..prbs31, burst_rule: bursts.Rule { gap: 65 } }, 0),
    (Setup { ..prbs31, skip: 8193 }, 0),
  ] {
    stretches = stretches_of(bytes, setup)
    expect stretches.map(stretch => stretch.start) == [8192]
    expect count_taken(stretches, bytes, setup) == taken
  }
}
