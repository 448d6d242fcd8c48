import random
import system { FakeDisk, FakeStdin }
import ./links
import ./model
import ./prbs { Pattern }

with Fs, Disk, FileInfo, FileControl = FakeDisk.new(), Stdin = FakeStdin.new([])

test "a file gets the plain model's account, however it's shared out" (
  pattern: Pattern,
  seed: u32,
) {
  var rng = random.new(seed)
  setup = links.drawn_setup(pattern, edit rng)
  bytes = links.drawn_capture(setup, 100_000, edit rng)
  Fs.files["capture"] = bytes
  cuts = Cuts {
    segment_bytes: rng.between(10_000, 99_999),
    piece_bytes: rng.between(tracker.min_feed_bytes, [3000, 50_000][rng.below(2)]),
  }

  model.expect_account(track("capture", setup, cuts), bytes)
}

test "a file's last bits are counted, wherever its last segment ends" {
  var rng = random.new(1)
  setup = Setup { pattern: Pattern { prbs: :prbs31 }, skip: each(0, 3) }
  size = 40_000 + each(-1, 0, 1, 511, 512, 1023, 1024, 1025, 1026, 12_000)
  bytes = links.clean_capture(setup, size, edit rng)
  Fs.files["capture"] = bytes
  tracked = track("capture", setup, Cuts { segment_bytes: 20_000 })
  expect tracked.tally.correct == 8 * size - setup.skip
  model.expect_account(tracked, bytes)
}

// A burst may end anywhere near the capture's end, and so may a segment or a read of the pipe.
test "the last 64 bits are counted, wherever the input is cut" (pattern: Pattern, seed: u32) {
  var rng = random.new(seed)
  setup = links.drawn_setup(pattern, edit rng)
  cut = 20_000 + rng.below(1024)
  var bytes = links.clean_capture(setup, cut + rng.below([12, 80, 1100][rng.below(3)]), edit rng)
  burst_end = bytes.size - rng.below([9, 50][rng.below(2)])
  for at in burst_end - rng.below(400)..burst_end { bytes[at] ^= u8(rng.below(256)) }
  bytes[bytes.size - rng.between(1, 9)] ^= u8(rng.below(256))

  Fs.files["capture"] = bytes
  model.expect_account(track("capture", setup, Cuts { segment_bytes: cut }), bytes)

  Stdin.after(1ms, bytes[..cut])
  if cut < bytes.size { Stdin.after(2ms, bytes[cut..]) }
  model.expect_account(track(none, setup), bytes)
}

test "a pipe gets the plain model's account, however it trickles" (pattern: Pattern, seed: u32) {
  var rng = random.new(seed), at = 0
  setup = links.drawn_setup(pattern, edit rng)
  bytes = links.drawn_capture(setup, 30_000, edit rng)
  while at < bytes.size {
    end = min(at + rng.between(1, [10, 1100, 20_000][rng.below(3)]), bytes.size)
    Stdin.after(Duration.from_ms(end), bytes[at..end])
    at = end
  }

  model.expect_account(track(none, setup), bytes)
}

test "a pipe that can't be read gives no account" {
  Stdin.read_into.answer_next(each(:failed(:other), :canceled, :timed_out, :malformed))
  expect track(none, Setup { pattern: Pattern { prbs: :prbs31 } }) fails io.Error { .. }
}

test "a file that shrinks or can't be read gives no account" {
  var rng = random.new(1)
  setup = Setup { pattern: Pattern { prbs: :prbs31 } }
  Fs.files["capture"] = links.drawn_capture(setup, 50_000, edit rng)
  Disk.read_at_yielding.answer_next(each(:ok(0), :failed(:denied)))
  expect track("capture", setup, Cuts { segment_bytes: 20_000 }) fails io.Error { .. }
}
