import random
import system { FakeDisk }
import ./links
import ./model
import ./prbs { Pattern }

with Fs, Disk, FileInfo, FileControl = FakeDisk.new()

test "a file gets the plain model's account, however it's shared out" (
  pattern: Pattern,
  seed: u32,
) {
  var rng = random.new(seed)
  setup = links.drawn_setup(pattern, edit rng)
  bytes = links.drawn_capture(setup, 100_000, edit rng)
  Fs.files["capture"] = bytes
  cuts = Cuts {
    segment_bytes: rng.between(10_000, 99_999),
    piece_bytes: rng.between(tracker.min_feed_bytes, [3000, 50_000][rng.below(2)]),
  }

  model.expect_account(track("capture", setup, cuts), bytes)
}

test "a file that shrinks or can't be read gives no account" {
  var rng = random.new(1)
  setup = Setup { pattern: Pattern { prbs: :prbs31 } }
  Fs.files["capture"] = links.drawn_capture(setup, 50_000, edit rng)
  Disk.read_at_yielding.answer_next(each(:ok(0), :failed(:denied)))
  expect track("capture", setup, Cuts { segment_bytes: 20_000 }) fails io.Error { .. }
}
