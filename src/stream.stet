// Reads a capture in order through a buffer of its own, and holds back zeros that may be padding.
import io
import system
import ./padding
import ./tracker { Setup, Tracker }

// An aligned place in the buffer to read to. The room before it is for what a feed leaves, and for
// zeros that turn out not to be padding.
const fresh_at = 64 << 10

// A `pipe` is standard input, which is read with no Reader in between.
pub type Source = pipe(name: Text) | reader(io.Reader)

pub fn track(take source: Source, setup: Setup) -> Tracker {
  proved require if source is :reader(reader) {
    reader.position() == 0 and reader.end == system.no_limit
  }

  claim if succeeds { result.setup == setup and result.is_finished() }
  claim if succeeds and not setup.is_padded { result.padding_bits == 0 }
  claim if succeeds and source is :pipe(_) {
    last Stdin.read_into returned :closed
      and result.tally.received + result.padding_bits == 8 * piped()
  }

  claim before read_pipe(_, at, _) { at == piped() }
  claim every contents: List<u8> {
    if succeeds and source.holds(contents) { result.accounts_for(contents) }
  }

  var stream = Stream.new(setup, source.max_read_bytes())
  loop {
    invariant source.reader_name() == (old source).reader_name() and source.is_at(stream.size())
    invariant stream.tracker.setup == setup
    invariant every contents: List<u8> {
      if source.holds(contents) {
        stream.has_read(contents) and stream.holds_back_all(contents)
      }
    }

    size = match edit source {
      :pipe(name) => read_pipe(name, proof_only(stream.size()), edit stream.buffer[fresh_at..])
      :reader(reader) => read_from(edit reader, edit stream.buffer[fresh_at..])
    }

    if size == 0 { return stream.finish() }
    stream.add(size)
  }
}

fn Source.max_read_bytes(self) -> Size {
  match self {
    // That's all that the runtime makes a pipe hold. Emptying it in one read leaves its writer room
    // to go on while the bytes are checked.
    :pipe(_) => 256 << 10
    :reader(_) => 64 << 10  // A Reader takes no more at a time.
  }
}

spec fn Source.reader_name(self) -> Text? {
  if self is :reader(reader) { reader.name } else { none }
}

// Whether it has given this many bytes, and will go on to the capture's end.
spec fn Source.is_at(self, position: Int) -> Bool {
  match self {
    :pipe(_) => piped() == position
    :reader(reader) => reader.position() == position and reader.end == system.no_limit
  }
}

// Whether each read so far has agreed with these bytes.
pub spec fn Source.holds(self, contents: [u8]) -> Bool {
  match self {
    :pipe(_) => pipe_holds(contents)
    :reader(reader) => io.holds(reader.name, contents)
  }
}

// How many bytes have come from standard input.
spec fn piped() -> Int {
  Stdin.read_into.calls.sum(call => if call.result is some(:ok(size)) { size } else { 0 })
}

// Whether each read of the pipe gave the next of these bytes, and only the last gave none.
spec fn pipe_holds(contents: [u8]) -> Bool {
  every read_pipe(_, at, into) returned size {
    size <= into.size
      and appears_at(contents, into[..size], at)
      and (size > 0 or at == contents.size)
  }
}

// Reads what the pipe has after its first `at` bytes, and returns how many that was, or 0 at its
// end.
fn read_pipe(name: Str, _at: ProofOnly<Int>, edit into: [u8]) -> Size {
  claim if succeeds { result == piped() and result <= into.size }
  claim if succeeds and result == 0 { last Stdin.read_into returned :closed }

  match Stdin.read_into(edit into) {
    :ok(size) => size
    :closed => 0
    :failed(reason) => fail io.Error { path: name, reason }
    :canceled => fail io.Error { path: name, reason: :canceled }
    :timed_out => fail io.Error { path: name, reason: :busy }
    :malformed => fail io.Error { path: name, reason: :other }
  }
}

// Copies out a Reader's next bytes, and returns how many that was, or 0 at its end.
inline fn read_from(edit reader: io.Reader, edit into: [u8]) -> Size {
  size = min(reader.fill(1), into.size)
  into[..size].copy_from(reader.buffered()[..size])
  reader.skip(size)
  size
}

// Feeds a tracker bytes that come in order. They're put in the buffer at `fresh_at`.
type Stream {
  tracker: Tracker,
  buffer: List<u8>,
  kept: Size = 0,   // The bytes that the last feed left, which are just before `fresh_at`.
  zeros: Size = 0,  // The zero bytes after those, which are padding unless another byte follows.
}
  claim @kept <= fresh_at < @buffer.size
  claim @zeros == 0 or @tracker.setup.is_padded

// How many bytes it has taken.
spec fn Stream.size(self) -> Int { @tracker.tally.received / 8 + @kept + @zeros }

// Whether those are the first bytes of this capture.
spec fn Stream.has_read(self, capture: [u8]) -> Bool {
  @tracker.has_read(capture)
    and appears_at(capture, @buffer[fresh_at - @kept..fresh_at], @tracker.tally.received / 8)
    and @size() <= capture.size
    and every at in @size() - @zeros..@size() { capture[at] == 0 }
}

// Whether it holds back all of them that may be padding.
spec fn Stream.holds_back_all(self, capture: [u8]) -> Bool {
  not @tracker.setup.is_padded or capture.get(@size() - @zeros - 1) != 0
}

fn Stream.new(setup: Setup, max_read_bytes: Size) -> Stream {
  require max_read_bytes > 0

  Stream { tracker: Tracker.new(setup), buffer: List.filled(fresh_at + max_read_bytes, 0) }
}

// Takes `size` fresh bytes, and holds back any that may be padding.
fn Stream.add(edit self, size: Size) {
  require fresh_at + size <= @buffer.size
  claim @size() == (old self).size() + size and @tracker.setup == old @tracker.setup
  claim every capture: List<u8> {
    if (old self).has_read(capture)
        and (old self).holds_back_all(capture)
        and appears_at(capture, (old @buffer)[fresh_at..fresh_at + size], (old self).size()) {
      @has_read(capture) and @holds_back_all(capture)
    }
  }

  fresh = @buffer[fresh_at..fresh_at + size]
  unpadded = if @tracker.setup.is_padded { padding.start(fresh) } else { size }
  if unpadded > 0 {
    while @zeros > 0 {
      invariant @buffer[fresh_at..] == (old @buffer)[fresh_at..]
      invariant every capture: List<u8> {
        if (old self).has_read(capture) { @has_read(capture) }
      }

      @keep_zeros(min(@zeros, fresh_at - @kept))
      @feed(0)
    }

    @feed(unpadded)
  }

  @zeros += size - unpadded
}

// Moves some of the zeros that were held back to the end of the kept bytes.
fn Stream.keep_zeros(edit self, count: Size) {
  claim @size() == (old self).size() and @buffer[fresh_at..] == (old @buffer)[fresh_at..]
  claim every capture: List<u8> {
    if (old self).has_read(capture) { @has_read(capture) }
  }

  @buffer.copy_items(fresh_at - @kept, fresh_at - @kept - count, @kept)
  @buffer[fresh_at - count..fresh_at].fill(0)
  @kept += count
  @zeros -= count
}

// Feeds the kept bytes, and the first `size` fresh ones.
fn Stream.feed(edit self, size: Size) {
  proved require fresh_at + size <= @buffer.size, size == 0 or @zeros == 0
  claim @size() == (old self).size() + size and @tracker.setup == old @tracker.setup
  claim @buffer[fresh_at..] == (old @buffer)[fresh_at..]
  claim every capture: List<u8> {
    if (old self).has_read(capture)
        and appears_at(capture, (old @buffer)[fresh_at..fresh_at + size], (old self).size()) {
      @has_read(capture)
    }
  }

  end = fresh_at + size
  spec fed = @buffer[fresh_at - @kept..end]
  @kept += size - @tracker.feed(@buffer[fresh_at - @kept..end], false)
  prove every capture: List<u8> {
    if (old @tracker).has_read(capture)
        and appears_at(capture, fed, old @tracker.tally.received / 8) {
      @tracker.has_read(capture)
    }
  }

  @buffer.copy_items(end - @kept, fresh_at - @kept, @kept)
}

fn Stream.finish(take self) -> Tracker {
  claim result.setup == @tracker.setup and result.is_finished()
  claim result.padding_bits == 8 * @zeros and result.tally.received == 8 * (@size() - @zeros)
  claim every capture: List<u8> {
    if @has_read(capture) and @holds_back_all(capture) and @size() == capture.size {
      result.accounts_for(capture)
    }
  }

  spec before = self
  _ = @tracker.feed(@buffer[fresh_at - @kept..fresh_at], true)
  @tracker.set_padding(@zeros)
  prove every capture: List<u8> {
    if before.has_read(capture)
        and before.holds_back_all(capture)
        and before.size() == capture.size {
      @tracker.accounts_for(capture)
    }
  } by {
    tracker.has_read_it_all(@tracker, capture)
  }

  take @tracker
}
