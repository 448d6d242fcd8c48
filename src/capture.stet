// Reads a capture into a tracker. A large file is scouted on all cores.
import cores
import io
import ./scout { Scout, Stretch }
import ./tracker { Setup, Tracker }

// A segment is one core's job, and a piece is one read. A piece stays in a second-level cache.
data Cuts { segment_bytes: Size = 16 << 20, piece_bytes: Size = 256 << 10 }

// The most that's read at once between stretches, which are seldom far apart.
const gap_bytes = 64 << 10

// As much as the runtime makes a pipe hold, and an aligned place to read it to.
const pipe_bytes = 256 << 10
const fresh_at = tracker.min_feed_bytes.round_up(4096)

// Reads standard input if there's no path.
pub fn track(path: Path?, setup: Setup, cuts: Cuts = Cuts {}) -> Tracker {
  reader = io.reader_or_stdin(path)
  if reader.size() is some(size) and size > cuts.segment_bytes {
    opened = if path is some(named) { some(io.open(named)) } else { io.open_stdin() }
    if opened is some(file) { return track_file(file, size, setup, cuts) }
  }

  if path is none and reader.size() is none { return track_pipe(reader.name, setup) }
  track_in_order(reader, setup)
}

// A Reader takes 64 KB at a time. Emptying the pipe in one read leaves its writer room to go on
// while the bytes are checked.
fn track_pipe(name: Str, setup: Setup) -> Tracker {
  // The bytes that a feed leaves are kept just before the place where the next are read.
  var tracked = Tracker.new(setup), buffer = List.filled(fresh_at + pipe_bytes, u8(0)), kept = 0
  loop {
    size = match Stdin.read_into(edit buffer[fresh_at..]) {
      :ok(size) => size
      :closed => 0
      :failed(reason) => fail io.Error { path: name, reason }
      :canceled => fail io.Error { path: name, reason: :canceled }
      :timed_out => fail io.Error { path: name, reason: :busy }
      :malformed => fail io.Error { path: name, reason: :other }
    }

    kept += size - tracked.feed(buffer[fresh_at - kept..fresh_at + size], size == 0)
    if size == 0 { return tracked }
    buffer.copy_items(fresh_at + size - kept, fresh_at - kept, kept)
  }
}

fn track_in_order(take reader: io.Reader, setup: Setup) -> Tracker {
  var tracked = Tracker.new(setup)
  loop {
    is_last = reader.fill(tracker.min_feed_bytes) < tracker.min_feed_bytes
    reader.skip(tracked.feed(reader.buffered(), is_last))
    if is_last { return tracked }
  }
}

// The tracker reads only what lies between the scouts' stretches.
fn track_file(file: io.File, size: Size, setup: Setup, cuts: Cuts) -> Tracker {
  (follower, _) = cores.fold_stream(
    0,
    (edit from) => {
      if from == size { return none }
      to = min(from + cuts.segment_bytes, size)
      Segment { from: replace(edit from, to), to }
    },
    :in_order,
    Follower {
      tracker: Tracker.new(setup),
      buffer: List.filled(min(cuts.piece_bytes, gap_bytes), 0),
      size,
    },
    (take segment) => (scout_segment(file, segment, setup, cuts), segment.to),
    (edit follower, take scouted) => {
      for stretch in scouted.0 {
        follower.read_up_to(file, stretch.start / 8)
        follower.tracker.pass_over(stretch)
      }

      follower.read_up_to(file, scouted.1)
    },
  )

  take follower.tracker
}

data Segment { from: Size, to: Size }

fn scout_segment(file: io.File, segment: Segment, setup: Setup, cuts: Cuts) -> List<Stretch> {
  var explorer = Scout.new(setup, segment.from), buffer = List.filled(cuts.piece_bytes, u8(0))
  while segment.to - explorer.at >= scout.min_feed_bytes {
    edit piece = buffer[..min(segment.to - explorer.at, buffer.size)]
    read_all(file, explorer.at, edit piece)
    explorer.feed(piece)
  }

  explorer.finish()
}

type Follower { tracker: Tracker, buffer: List<u8>, size: Size }

// Feeds the tracker until it's at byte `stop` of the file, or past it.
fn Follower.read_up_to(edit self, file: io.File, stop: Size) {
  while @tracker.tally.received < 8 * stop {
    from = @tracker.tally.received / 8
    to = min(min(stop + tracker.min_feed_bytes, @size), from + @buffer.size)
    read_all(file, from, edit @buffer[..to - from])
    _ = @tracker.feed(@buffer[..to - from], to == @size, stop - from)
  }
}

// Like a Reader, it fails if the file has become shorter.
fn read_all(file: io.File, at: Size, edit into: [u8]) {
  if file.read_at(at, edit into) < into.size { fail file.error(:busy) }
}
