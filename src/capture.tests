import random
import system { FakeDisk, FakeStdin, OpenFile }
import ./line_rate { LineRate }
import ./links
import ./model
import ./prbs { Pattern }

with Fs, Disk, FileInfo, FileControl = FakeDisk.new(), Stdin = FakeStdin.new([])

test "a file gets the plain model's account, however it's shared out" (
  pattern: Pattern,
  seed: u32,
) {
  var rng = random.new(seed)
  setup = links.drawn_setup(pattern, edit rng)
  bytes = links.drawn_capture(setup, 100_000, edit rng)
  Fs.files["capture"] = bytes
  cuts = Cuts {
    segment_bytes: rng.between(10_000, 99_999),
    piece_bytes: rng.between(tracker.min_feed_bytes, [3000, 50_000][rng.below(2)]),
  }

  model.expect_account(track("capture", setup, cuts), bytes)
}

test "a large file is shared out, unless its line rate is under 8,192" {
  setup = Setup { pattern: Pattern { prbs: :prbs31 } }
  expect Cuts {}.shares_out(1 << 30, setup) and not Cuts {}.shares_out(16 << 20, setup)
  expect Cuts {}.shares_out(1 << 30, Setup { ..setup, line_rate: LineRate { bits: 8192 } })
  expect not Cuts {}.shares_out(1 << 30, Setup { ..setup, line_rate: LineRate { bits: 8191 } })
}

test "a file's last bits are counted, wherever its last segment ends" {
  var rng = random.new(1)
  setup = Setup { pattern: Pattern { prbs: :prbs31 }, skip: each(0, 3) }
  size = 40_000 + each(-1, 0, 1, 511, 512, 1023, 1024, 1025, 1026, 12_000)
  bytes = links.clean_capture(setup, size, edit rng)
  Fs.files["capture"] = bytes
  tracked = track("capture", setup, Cuts { segment_bytes: 20_000 })
  expect tracked.tally.correct == 8 * size - setup.skip
  model.expect_account(tracked, bytes)
}

// A burst may end anywhere near the capture's end, and so may a segment or a read of the pipe.
test "the last 64 bits are counted, wherever the input is cut" (pattern: Pattern, seed: u32) {
  var rng = random.new(seed)
  setup = links.drawn_setup(pattern, edit rng)
  cut = 20_000 + rng.below(1024)
  var bytes = links.clean_capture(setup, cut + rng.below([12, 80, 1100][rng.below(3)]), edit rng)
  burst_end = bytes.size - rng.below([9, 50][rng.below(2)])
  for at in burst_end - rng.below(400)..burst_end { bytes[at] ^= u8(rng.below(256)) }
  bytes[bytes.size - rng.between(1, 9)] ^= u8(rng.below(256))

  Fs.files["capture"] = bytes
  model.expect_account(track("capture", setup, Cuts { segment_bytes: cut }), bytes)

  Stdin.after(1ms, bytes[..cut])
  if cut < bytes.size { Stdin.after(2ms, bytes[cut..]) }
  model.expect_account(track(none, setup), bytes)
}

test "a pipe gets the plain model's account, however it trickles" (pattern: Pattern, seed: u32) {
  var rng = random.new(seed), at = 0
  setup = links.drawn_setup(pattern, edit rng)
  bytes = links.drawn_capture(setup, 30_000, edit rng)
  while at < bytes.size {
    end = min(at + rng.between(1, [10, 1100, 20_000][rng.below(3)]), bytes.size)
    Stdin.after(Duration.from_ms(end), bytes[at..end])
    at = end
  }

  model.expect_account(track(none, setup), bytes)
}

test "only the zeros at the end are padding, however they're read" (pattern: Pattern, seed: u32) {
  var rng = random.new(seed), at = 0
  setup = Setup { ..links.drawn_setup(pattern, edit rng), is_padded: true }
  bytes = links.padded_capture(setup, edit rng)
  Fs.files["capture"] = bytes
  cuts = Cuts {
    segment_bytes: rng.between(1000, 20_000),
    piece_bytes: rng.between(tracker.min_feed_bytes, 10_000),
  }

  model.expect_account(track("capture", setup, cuts), bytes)
  model.expect_account(track("capture", setup), bytes)

  while at < bytes.size {
    end = min(at + rng.between(1, [10, 1100, 20_000][rng.below(3)]), bytes.size)
    Stdin.after(Duration.from_ms(end), bytes[at..end])
    at = end
  }

  model.expect_account(track(none, setup), bytes)
}

test "padding may begin or end at the edge of a segment or a read, or be all that there is" {
  var rng = random.new(1)
  setup = Setup { pattern: Pattern { prbs: :prbs7 }, is_padded: true }
  (size, zeros) = (each(0, 1, 3999, 4000, 4001), each(0, 1, 1999, 2000, 2001, 6000))
  bytes = links.clean_capture(setup, size, edit rng) + List.filled(zeros, u8(0))
  Fs.files["capture"] = bytes
  tracked = track("capture", setup, Cuts { segment_bytes: 2000, piece_bytes: 2000 })
  expect (tracked.tally.received, tracked.padding_bits) == (8 * size, 8 * zeros)
  model.expect_account(tracked, bytes)
}

test "a pipe that can't be read gives no account" {
  Stdin.read_into.answer_next(each(:failed(:other), :canceled, :timed_out, :malformed))
  expect track(none, Setup { pattern: Pattern { prbs: :prbs31 } }) fails io.Error { .. }
}

test "a file that shrinks or can't be read gives no account" {
  var rng = random.new(1)
  setup = Setup { pattern: Pattern { prbs: :prbs31 } }
  Fs.files["capture"] = links.drawn_capture(setup, 50_000, edit rng)
  Disk.read_at_yielding.answer_next(:ok(0))
  expect track("capture", setup, Cuts { segment_bytes: 20_000 }) fails Shortened { .. }
  Disk.read_at_yielding.answer_next(:failed(:denied))
  expect track("capture", setup, Cuts { segment_bytes: 20_000 }) fails io.Error { .. }
}

// It cuts the capture down to `size` bytes, just before the first read that goes beyond byte `at`.
type Recorder { file: io.File, at: Size, size: Size }

Recorder is Disk {
  fn read_at_yielding(self, f: OpenFile, at: Int, edit into: [u8]) -> Disk.read_at_yielding {
    if at + into.size > @at { expect Disk.resize(@file.handle, @size) is :done }
    Disk.read_at_yielding(f, at, edit into)
  }

  forward open, size, stat_file, read_at, close, open_like, open_to_change, open_above
  forward save_target, draft, draft_in_turn, draft_like, create_to_replace, publish, copy_range
  forward write_at, sync, sync_yielding, resize, reserve, truncate_and_reopen, lock, is_locked
  forward sync_parent, unlink, keep_open, free_space, real_path
}

fn failure_of(path: Path?, setup: Setup, cuts: Cuts) -> Text {
  _ = track(path, setup, cuts) catch e { return "{e}" }
  "it didn't fail"
}

test "a file that's cut short is said to be, however it's read" (pattern: Pattern, seed: u32) {
  var rng = random.new(seed)
  setup = Setup { ..links.drawn_setup(pattern, edit rng), is_padded: each(false, true) }
  bytes = links.drawn_capture(setup, 50_000, edit rng)
  Fs.files["capture"] = bytes
  cuts = each(Cuts {}, Cuts { segment_bytes: rng.between(10_000, 49_999) })
  size = [0, bytes.size - 1, rng.below(bytes.size)][rng.below(3)]
  is_redirected = each(false, true)
  if is_redirected {
    file = io.open("capture")
    Stdin.stat_file.answer_next(:ok(file.stat()))
    Stdin.open_file.answer_next(:ok(file.into_handle()))
  }

  with Disk = Recorder { file: io.open_to_write("capture"), at: rng.below(bytes.size), size } {
    path: Path? = if is_redirected { none } else { "capture" }
    name = if is_redirected { "standard input" } else { "capture" }
    expect failure_of(path, setup, cuts) == "\"{name}\": it got shorter while it was being read"
  }
}

test "a file that is busy isn't said to be shorter" {
  Fs.files["capture"] = List.filled(50_000, u8(0))
  Disk.read_at_yielding.answer_next(:failed(:busy))
  cuts = each(Cuts {}, Cuts { segment_bytes: 20_000 })
  expect failure_of("capture", Setup { pattern: Pattern { prbs: :prbs31 } }, cuts)
    == `"capture": it's busy`
}
