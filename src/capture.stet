// Reads a capture into a tracker. A large file is scouted on all cores.
import io
import system
import ./padding
import ./segments { Cuts, Shortened }
import ./tracker { Setup, Tracker }

// As much as the runtime makes a pipe hold, and an aligned place to read it to. The room before
// that is for what a feed leaves, and for zeros that turn out not to be padding.
const pipe_bytes = 256 << 10
const fresh_at = 64 << 10

// Reads standard input if there's no path.
pub fn track(path: Path?, setup: Setup, cuts: Cuts = Cuts {}) -> Tracker {
  // Scattered errors and errors in bursts add up to the wrong bits.
  claim if succeeds {
    result.bursts.scattered_errors + result.bursts.errors_in_bursts == result.tally.wrong.total()
  }

  // Whatever its size, a file that doesn't change meanwhile has each of its bits counted once, just
  // as a bit-by-bit comparison would at the reported alignments.
  claim never uses files except [files.read]
  claim every contents: List<u8> {
    if succeeds and path is some(named) and io.holds(named.display(), contents) {
      result.accounts_for(contents)
    }
  }

  claim if succeeds { result.setup == setup and result.is_finished() }
  claim if succeeds and not setup.is_padded { result.padding_bits == 0 }

  reader = io.reader_or_stdin(path)
  if reader.size() is some(size) {
    opened = if path is some(named) { some(io.open(named)) } else { io.open_stdin() }
    if opened is some(file) {
      if cuts.shares_out(size, setup) { return segments.track(file, setup, cuts) }

      // A Reader says that a file is busy if it has become shorter.
      return track_in_order(file.reader(), setup) catch e {
        if e.reason is :busy and file.size() < size { fail Shortened { name: file.name } }
        fail e
      }
    }
  }

  if path is none and reader.size() is none { return track_pipe(reader.name, setup) }
  track_in_order(reader, setup)
}

// How many bytes have come from standard input.
spec fn piped() -> Int {
  Stdin.read_into.calls.sum(call => if call.result is some(:ok(size)) { size } else { 0 })
}

// Whether each read of the pipe gave the next of these bytes, and only the last gave none.
spec fn pipe_holds(contents: [u8]) -> Bool {
  every read_pipe(_, at, into) returned size {
    size <= into.size
      and appears_at(contents, into[..size], at)
      and (size > 0 or at == contents.size)
  }
}

// Reads what the pipe has after its first `at` bytes, and returns how many that was, or 0 at its
// end.
fn read_pipe(name: Str, _at: ProofOnly<Int>, edit into: [u8]) -> Size {
  claim if succeeds { result == piped() and result <= into.size }
  claim if succeeds and result == 0 { last Stdin.read_into returned :closed }

  match Stdin.read_into(edit into) {
    :ok(size) => size
    :closed => 0
    :failed(reason) => fail io.Error { path: name, reason }
    :canceled => fail io.Error { path: name, reason: :canceled }
    :timed_out => fail io.Error { path: name, reason: :busy }
    :malformed => fail io.Error { path: name, reason: :other }
  }
}

// A Reader takes 64 KB at a time. Emptying the pipe in one read leaves its writer room to go on
// while the bytes are checked.
fn track_pipe(name: Str, setup: Setup) -> Tracker {
  claim if succeeds { result.setup == setup and result.is_finished() }
  claim if succeeds and not setup.is_padded { result.padding_bits == 0 }
  claim if succeeds {
    last Stdin.read_into returned :closed
      and result.tally.received + result.padding_bits == 8 * piped()
  }

  claim before read_pipe(_, at, _) { at == piped() }
  claim every contents: List<u8> {
    if succeeds and pipe_holds(contents) { result.accounts_for(contents) }
  }

  var stream = Stream.new(setup)
  loop {
    invariant stream.size() == piped() and stream.tracker.setup == setup
    invariant every contents: List<u8> {
      if pipe_holds(contents) {
        stream.has_read(contents) and stream.holds_back_all(contents)
      }
    }

    size = read_pipe(name, proof_only(stream.size()), edit stream.buffer[fresh_at..])
    if size == 0 { return stream.finish() }
    stream.add(size)
  }
}

fn track_in_order(take reader: io.Reader, setup: Setup) -> Tracker {
  proved require reader.position() == 0 and reader.end == system.no_limit
  claim if succeeds { result.setup == setup and result.is_finished() }
  claim if succeeds and not setup.is_padded { result.padding_bits == 0 }
  claim every contents: List<u8> {
    if succeeds and io.holds(reader.name, contents) { result.accounts_for(contents) }
  }

  if setup.is_padded { return track_padded(reader, setup) }

  spec name = reader.name
  var tracked = Tracker.new(setup)
  loop {
    invariant reader.name == name and reader.end == system.no_limit
    invariant tracked.tally.received / 8 == reader.position() and tracked.setup == setup
    invariant every contents: List<u8> {
      if io.holds(name, contents) {
        reader.position() <= contents.size and tracked.has_read(contents)
      }
    }

    is_last = reader.fill(tracker.min_feed_bytes) < tracker.min_feed_bytes
    spec before = tracked
    done = tracked.feed(reader.buffered(), is_last)
    prove every contents: List<u8> {
      if io.holds(name, contents) {
        tracked.has_read(contents) and (not is_last or tracked.accounts_for(contents))
      }
    } by {
      tracker.reads_on(before, tracked, reader.buffered(), contents)
      if is_last { tracker.has_read_it_all(tracked, contents) }
    }

    reader.skip(done)
    if is_last { return tracked }
  }
}

// A Reader would have to keep all the zeros that may be padding, and a Stream only counts them.
fn track_padded(take reader: io.Reader, setup: Setup) -> Tracker {
  proved require reader.position() == 0 and reader.end == system.no_limit
  claim if succeeds { result.setup == setup and result.is_finished() }
  claim every contents: List<u8> {
    if succeeds and io.holds(reader.name, contents) { result.accounts_for(contents) }
  }

  spec name = reader.name
  var stream = Stream.new(setup)
  while reader.fill(1) > 0 {
    invariant reader.name == name and reader.end == system.no_limit
    invariant stream.size() == reader.position() and stream.tracker.setup == setup
    invariant every contents: List<u8> {
      if io.holds(name, contents) {
        stream.has_read(contents) and stream.holds_back_all(contents)
      }
    }

    size = min(reader.buffered().size, pipe_bytes)
    stream.buffer[fresh_at..fresh_at + size].copy_from(reader.buffered()[..size])
    stream.add(size)
    reader.skip(size)
  }

  stream.finish()
}

// Feeds a tracker bytes that come in order. They're put in the buffer at `fresh_at`.
type Stream {
  tracker: Tracker,
  buffer: List<u8>,
  kept: Size = 0,   // The bytes that the last feed left, which are just before `fresh_at`.
  zeros: Size = 0,  // The zero bytes after those, which are padding unless another byte follows.
}
  claim @buffer.size == fresh_at + pipe_bytes and @kept <= fresh_at
  claim @zeros == 0 or @tracker.setup.is_padded

// How many bytes it has taken.
spec fn Stream.size(self) -> Int { @tracker.tally.received / 8 + @kept + @zeros }

// Whether those are the first bytes of this capture.
spec fn Stream.has_read(self, capture: [u8]) -> Bool {
  @tracker.has_read(capture)
    and appears_at(capture, @buffer[fresh_at - @kept..fresh_at], @tracker.tally.received / 8)
    and @size() <= capture.size
    and every at in @size() - @zeros..@size() { capture[at] == 0 }
}

// Whether it holds back all of them that may be padding.
spec fn Stream.holds_back_all(self, capture: [u8]) -> Bool {
  not @tracker.setup.is_padded or capture.get(@size() - @zeros - 1) != 0
}

fn Stream.new(setup: Setup) -> Stream {
  Stream { tracker: Tracker.new(setup), buffer: List.filled(fresh_at + pipe_bytes, 0) }
}

// Takes `size` fresh bytes, and holds back any that may be padding.
fn Stream.add(edit self, size: Size) {
  require size <= pipe_bytes
  claim @size() == (old self).size() + size and @tracker.setup == old @tracker.setup
  claim every capture: List<u8> {
    if (old self).has_read(capture)
        and (old self).holds_back_all(capture)
        and appears_at(capture, (old @buffer)[fresh_at..fresh_at + size], (old self).size()) {
      @has_read(capture) and @holds_back_all(capture)
    }
  }

  fresh = @buffer[fresh_at..fresh_at + size]
  unpadded = if @tracker.setup.is_padded { padding.start(fresh) } else { size }
  if unpadded > 0 {
    while @zeros > 0 {
      invariant @buffer[fresh_at..] == (old @buffer)[fresh_at..]
      invariant every capture: List<u8> {
        if (old self).has_read(capture) { @has_read(capture) }
      }

      @keep_zeros(min(@zeros, fresh_at - @kept))
      @feed(0)
    }

    @feed(unpadded)
  }

  @zeros += size - unpadded
}

// Moves some of the zeros that were held back to the end of the kept bytes.
fn Stream.keep_zeros(edit self, count: Size) {
  claim @size() == (old self).size() and @buffer[fresh_at..] == (old @buffer)[fresh_at..]
  claim every capture: List<u8> {
    if (old self).has_read(capture) { @has_read(capture) }
  }

  @buffer.copy_items(fresh_at - @kept, fresh_at - @kept - count, @kept)
  @buffer[fresh_at - count..fresh_at].fill(0)
  @kept += count
  @zeros -= count
}

// Feeds the kept bytes, and the first `size` fresh ones.
fn Stream.feed(edit self, size: Size) {
  proved require size <= pipe_bytes, size == 0 or @zeros == 0
  claim @size() == (old self).size() + size and @tracker.setup == old @tracker.setup
  claim @buffer[fresh_at..] == (old @buffer)[fresh_at..]
  claim every capture: List<u8> {
    if (old self).has_read(capture)
        and appears_at(capture, (old @buffer)[fresh_at..fresh_at + size], (old self).size()) {
      @has_read(capture)
    }
  }

  end = fresh_at + size
  spec fed = @buffer[fresh_at - @kept..end]
  @kept += size - @tracker.feed(@buffer[fresh_at - @kept..end], false)
  prove every capture: List<u8> {
    if (old @tracker).has_read(capture)
        and appears_at(capture, fed, old @tracker.tally.received / 8) {
      @tracker.has_read(capture)
    }
  }

  @buffer.copy_items(end - @kept, fresh_at - @kept, @kept)
}

fn Stream.finish(take self) -> Tracker {
  claim result.setup == @tracker.setup and result.is_finished()
  claim result.padding_bits == 8 * @zeros and result.tally.received == 8 * (@size() - @zeros)
  claim every capture: List<u8> {
    if @has_read(capture) and @holds_back_all(capture) and @size() == capture.size {
      result.accounts_for(capture)
    }
  }

  spec before = self
  _ = @tracker.feed(@buffer[fresh_at - @kept..fresh_at], true)
  @tracker.set_padding(@zeros)
  prove every capture: List<u8> {
    if before.has_read(capture)
        and before.holds_back_all(capture)
        and before.size() == capture.size {
      @tracker.accounts_for(capture)
    }
  } by {
    tracker.has_read_it_all(@tracker, capture)
  }

  take @tracker
}
