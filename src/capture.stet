// Reads a capture into a tracker. A large file is scouted on all cores.
import cores
import io
import system
import ./bits { BitOrder }
import ./scout { Scout, Stretch }
import ./tracker { Setup, Tracker }

// A segment is one core's job, and a piece is one read. A piece stays in a second-level cache.
data Cuts { segment_bytes: Size = 16 << 20, piece_bytes: Size = 256 << 10 }

// The most that's read at once between stretches, which are seldom far apart.
const gap_bytes = 64 << 10

// As much as the runtime makes a pipe hold, and an aligned place to read it to.
const pipe_bytes = 256 << 10
const fresh_at = tracker.min_feed_bytes.round_up(4096)

// Reads standard input if there's no path.
pub fn track(path: Path?, setup: Setup, cuts: Cuts = Cuts {}) -> Tracker {
  // Scattered errors and errors in bursts add up to the wrong bits.
  claim if succeeds {
    result.bursts.scattered_errors + result.bursts.errors_in_bursts == result.tally.wrong.total()
  }

  // Whatever its size, a file that doesn't change meanwhile ends with exactly its bits counted.
  claim never uses files except [files.read]
  claim every contents: List<u8> {
    if succeeds and path is some(named) and io.holds(named.display(), contents) {
      result.tally.received == 8 * contents.size
    }
  }

  reader = io.reader_or_stdin(path)
  if reader.size() is some(size) and size > cuts.segment_bytes {
    opened = if path is some(named) { some(io.open(named)) } else { io.open_stdin() }
    if opened is some(file) { return track_file(file, file.size(), setup, cuts) }
  }

  if path is none and reader.size() is none { return track_pipe(reader.name, setup) }
  track_in_order(reader, setup)
}

// How many bytes have come from standard input.
spec fn piped() -> Int {
  Stdin.read_into.calls.sum(call => if call.result is some(:ok(size)) { size } else { 0 })
}

// A Reader takes 64 KB at a time. Emptying the pipe in one read leaves its writer room to go on
// while the bytes are checked.
fn track_pipe(name: Str, setup: Setup) -> Tracker {
  claim if succeeds { result.bursts.is_closed() }
  claim if succeeds {
    last Stdin.read_into returned :closed and result.tally.received == 8 * piped()
  }

  // The bytes that a feed leaves are kept just before the place where the next are read.
  var tracked = Tracker.new(setup), buffer = List.filled(fresh_at + pipe_bytes, u8(0)), kept = 0
  loop {
    invariant tracked.tally.received / 8 + kept == piped() and tracked.tally.received <= 8 * piped()

    size = match Stdin.read_into(edit buffer[fresh_at..]) {
      :ok(size) => size
      :closed => 0
      :failed(reason) => fail io.Error { path: name, reason }
      :canceled => fail io.Error { path: name, reason: :canceled }
      :timed_out => fail io.Error { path: name, reason: :busy }
      :malformed => fail io.Error { path: name, reason: :other }
    }

    kept += size - tracked.feed(buffer[fresh_at - kept..fresh_at + size], size == 0)
    if size == 0 { return tracked }
    buffer.copy_items(fresh_at + size - kept, fresh_at - kept, kept)
  }
}

fn track_in_order(take reader: io.Reader, setup: Setup) -> Tracker {
  proved require reader.position() == 0 and reader.end == system.no_limit
  claim if succeeds { result.bursts.is_closed() }
  claim every contents: List<u8> {
    if succeeds and io.holds(reader.name, contents) { result.tally.received == 8 * contents.size }
  }

  spec name = reader.name
  var tracked = Tracker.new(setup)
  loop {
    invariant reader.name == name and reader.end == system.no_limit
    invariant tracked.tally.received / 8 == reader.position()
    invariant every contents: List<u8> {
      if io.holds(name, contents) { reader.position() <= contents.size }
    }

    is_last = reader.fill(tracker.min_feed_bytes) < tracker.min_feed_bytes
    reader.skip(tracked.feed(reader.buffered(), is_last))
    if is_last { return tracked }
  }
}

// The tracker reads only what lies between the scouts' stretches.
fn track_file(file: io.File, size: Size, setup: Setup, cuts: Cuts) -> Tracker {
  claim if succeeds {
    result.tally.received == 8 * size and result.bursts.is_closed()
  }

  (follower, _) = cores.fold_stream(
    0,
    (edit from) => {
      if from == size { return none }
      to = min(from + cuts.segment_bytes, size)
      Segment { from: replace(edit from, to), to }
    },
    :in_order,
    Follower {
      tracker: Tracker.new(setup),
      buffer: List.filled(min(cuts.piece_bytes, gap_bytes), 0),
      size,
    },
    (take segment) => scout_segment(file, segment, setup, cuts),
    (edit follower, take scouted) => follower.follow(file, scouted),
  )

  take follower.tracker
}

data Segment { from: Size, to: Size }

// What a scout found in a segment that ends at byte `to`.
type Scouted { stretches: List<Stretch>, to: Size }
  claim every stretch in @stretches { stretch.end() < 8 * @to }

spec fn Scouted.is_from(self, capture: [u8], order: BitOrder) -> Bool {
  every stretch in @stretches { stretch.is_from(capture, order) }
}

fn scout_segment(file: io.File, segment: Segment, setup: Setup, cuts: Cuts) -> Scouted {
  claim if succeeds { result.to == segment.to }
  claim every contents: List<u8> {
    if succeeds and io.holds(file.name, contents) { result.is_from(contents, setup.order) }
  }

  var explorer = Scout.new(setup, segment.from), buffer = List.filled(cuts.piece_bytes, u8(0))
  while segment.to - explorer.at >= scout.min_feed_bytes {
    invariant explorer.is_within(segment.to) and explorer.setup == setup
    invariant every contents: List<u8> {
      if io.holds(file.name, contents) { explorer.has_read(contents) }
    }

    edit piece = buffer[..min(segment.to - explorer.at, buffer.size)]
    read_all(file, explorer.at, edit piece)
    explorer.feed(piece)
  }

  Scouted { stretches: explorer.finish(), to: segment.to }
}

type Follower { tracker: Tracker, buffer: List<u8>, size: Size }
  claim @tracker.tally.received <= 8 * @size
  claim @tracker.tally.received < 8 * @size or @tracker.bursts.is_closed()

// Takes the tracker through a segment, by way of its scout's stretches.
fn Follower.follow(edit self, file: io.File, scouted: Scouted) {
  require scouted.to <= @size
  claim @size == old @size and if succeeds { @tracker.tally.received >= 8 * scouted.to }

  for stretch in scouted.stretches {
    @read_up_to(file, stretch.start / 8)
    @tracker.pass_over(stretch)
  }

  @read_up_to(file, scouted.to)
}

// Feeds the tracker until it's at byte `stop` of the file, or past it.
fn Follower.read_up_to(edit self, file: io.File, stop: Size) {
  claim @size == old @size and if succeeds { @tracker.tally.received >= 8 * stop }

  while @tracker.tally.received < 8 * stop {
    from = @tracker.tally.received / 8
    to = min(min(stop + tracker.min_feed_bytes, @size), from + @buffer.size)
    read_all(file, from, edit @buffer[..to - from])
    _ = @tracker.feed(@buffer[..to - from], to == @size, stop - from)
  }
}

// Like a Reader, it fails if the file has become shorter.
fn read_all(file: io.File, at: Size, edit into: [u8]) {
  claim every contents: List<u8> {
    if succeeds and io.holds(file.name, contents) and into.size > 0 {
      appears_at(contents, into, at)
    }
  }

  if file.read_at(at, edit into) < into.size { fail file.error(:busy) }
}
