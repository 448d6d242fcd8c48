// Reads a capture into a tracker, by the first of these ways that suits it. They all give the same
// account.
//
// 1. A large file is shared among the cores, by `segments.track`.
// 2. A pipe on standard input goes to `stream.track`, which can empty it in one read.
// 3. So does any other capture that may be padded, since a stream needn't keep the zeros.
// 4. The rest are checked in their Reader's own buffer, which saves a stream's copy of each byte.
import io
import system
import ./segments { Cuts, Shortened }
import ./stream
import ./tracker { Setup, Tracker }

// Reads standard input if there's no path.
pub fn track(path: Path?, setup: Setup, cuts: Cuts = Cuts {}) -> Tracker {
  // Scattered errors and errors in bursts add up to the wrong bits.
  claim if succeeds {
    result.bursts.scattered_errors + result.bursts.errors_in_bursts == result.tally.wrong.total()
  }

  // Whatever its size, a file that doesn't change meanwhile has each of its bits counted once, just
  // as a bit-by-bit comparison would at the reported alignments.
  claim never uses files except [files.read]
  claim every contents: List<u8> {
    if succeeds and path is some(named) and io.holds(named.display(), contents) {
      result.accounts_for(contents)
    }
  }

  claim if succeeds { result.setup == setup and result.is_finished() }
  claim if succeeds and not setup.is_padded { result.padding_bits == 0 }

  reader = io.reader_or_stdin(path)
  size = reader.size() else {
    if path is none { return stream.track(:pipe(reader.name), setup) }
    return track_reader(reader, setup)  // It's a named pipe or a device.
  }

  // Standard input can't be opened as a file if it's partly read, or open for writing too.
  opened = if path is some(named) { some(io.open(named)) } else { io.open_stdin() }
  file = opened else return track_reader(reader, setup)
  if cuts.shares_out(size, setup) { return segments.track(file, setup, cuts) }

  // A Reader says that a file is busy if it has become shorter.
  track_reader(file.reader(), setup) catch e {
    if e.reason is :busy and file.size() < size { fail Shortened { name: file.name } }
    fail e
  }
}

fn track_reader(take reader: io.Reader, setup: Setup) -> Tracker {
  proved require reader.position() == 0 and reader.end == system.no_limit
  claim if succeeds { result.setup == setup and result.is_finished() }
  claim if succeeds and not setup.is_padded { result.padding_bits == 0 }
  claim every contents: List<u8> {
    if succeeds and io.holds(reader.name, contents) { result.accounts_for(contents) }
  }

  if setup.is_padded { return stream.track(:reader(reader), setup) }

  spec name = reader.name
  var tracked = Tracker.new(setup)
  loop {
    invariant reader.name == name and reader.end == system.no_limit
    invariant tracked.tally.received / 8 == reader.position() and tracked.setup == setup
    invariant every contents: List<u8> {
      if io.holds(name, contents) {
        reader.position() <= contents.size and tracked.has_read(contents)
      }
    }

    is_last = reader.fill(tracker.min_feed_bytes) < tracker.min_feed_bytes
    spec before = tracked
    done = tracked.feed(reader.buffered(), is_last)
    prove every contents: List<u8> {
      if io.holds(name, contents) {
        tracked.has_read(contents) and (not is_last or tracked.accounts_for(contents))
      }
    } by {
      tracker.reads_on(before, tracked, reader.buffered(), contents)
      if is_last { tracker.has_read_it_all(tracked, contents) }
    }

    reader.skip(done)
    if is_last { return tracked }
  }
}
