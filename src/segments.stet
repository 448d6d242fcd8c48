// Shares a large file among the cores. Each scouts a segment, and one tracker takes their findings
// in order.
import cores
import io
import ./bits { BitOrder }
import ./padding
import ./scout { Scout, Stretch }
import ./tracker { Setup, Tracker }

// A segment is one core's job, and a piece is one read. A piece stays in a second-level cache.
pub data Cuts { segment_bytes: Size = 16 << 20, piece_bytes: Size = 256 << 10 }

// A scout keeps a bin for each of its segment's seconds that has an error, so a file isn't shared
// out if there could be more than this many.
const max_segment_seconds = 16_384

pub fn Cuts.shares_out(self, size: Int, setup: Setup) -> Bool {
  seconds = setup.line_rate.map(rate => rate.second_of(8 * @segment_bytes)) else 0
  size > @segment_bytes and seconds <= max_segment_seconds
}

// The most that's read at once between stretches, which are seldom far apart.
const gap_bytes = 64 << 10

// The file was cut short before it had all been read.
pub data Shortened { name: Text }

pub Shortened is Shown {
  fn text(self) -> LogLine { "{@name}: it got shorter while it was being read" }
}

// The tracker reads only what lies between the scouts' stretches.
pub fn track(file: io.File, setup: Setup, cuts: Cuts) -> Tracker {
  claim if succeeds { result.setup == setup and result.is_finished() }
  claim if succeeds and not setup.is_padded { result.padding_bits == 0 }
  claim every contents: List<u8> {
    if succeeds and io.holds(file.name, contents) { result.accounts_for(contents) }
  }

  whole_size = file.size()
  size = if setup.is_padded { find_padding(file, whole_size, cuts) } else { whole_size }
  (joiner, _) = cores.fold_stream(
    0,
    (edit from) => {
      if from == size { return none }
      to = min(from + cuts.segment_bytes, size)
      Segment { from: replace(edit from, to), to }
    },
    :in_order,
    Joiner {
      tracker: Tracker.new(setup),
      buffer: List.filled(min(cuts.piece_bytes, gap_bytes), 0),
      size,
    },
    (take segment) => scout_segment(file, segment, setup, cuts),
    (edit joiner, take scouted) => joiner.add_segment(file, scouted),
  )

  prove joiner.tracker.tally.received == 8 * size
  prove every contents: List<u8> {
    if io.holds(file.name, contents) { joiner.tracker.has_read(contents) }
  }

  var tracked = take joiner.tracker
  tracked.set_padding(whole_size - size)
  prove every contents: List<u8> {
    if io.holds(file.name, contents) { tracked.accounts_for(contents) }
  } by {
    tracker.has_read_it_all(tracked, contents)
  }

  tracked
}

// Reads back from the end of a file of this size, to where its padding begins.
fn find_padding(file: io.File, size: Size, cuts: Cuts) -> Size {
  claim every contents: List<u8> {
    if succeeds and io.holds(file.name, contents) and size == contents.size {
      result == padding.unpadded_size(contents)
    }
  }

  var end = size, buffer = List.filled(cuts.piece_bytes, u8(0))
  while end > 0 {
    invariant every contents: List<u8> {
      if io.holds(file.name, contents) and size == contents.size {
        padding.unpadded_size(contents) <= end
      }
    }

    from = max(end - buffer.size, 0)
    read_all(file, from, edit buffer[..end - from])
    spec piece = buffer[..end - from]
    prove every contents: List<u8> {
      if appears_at(contents, piece, from) and padding.unpadded_size(contents) <= end {
        max(padding.unpadded_size(contents), from) == from + padding.unpadded_size(piece)
      }
    }

    end = from + padding.start(buffer[..end - from])
    if end > from { break }
  }

  end
}

data Segment { from: Size, to: Size }

// What a scout found in a segment that ends at byte `to`.
type Scouted { stretches: List<Stretch>, to: Size }
  claim every stretch in @stretches { stretch.end() < 8 * @to }

spec fn Scouted.is_from(self, capture: [u8], order: BitOrder) -> Bool {
  every stretch in @stretches { stretch.is_from(capture, order) }
}

fn scout_segment(file: io.File, segment: Segment, setup: Setup, cuts: Cuts) -> Scouted {
  require cuts.piece_bytes >= scout.min_feed_bytes
  claim if succeeds { result.to == segment.to }
  claim every contents: List<u8> {
    if succeeds and io.holds(file.name, contents) { result.is_from(contents, setup.order) }
  }

  var explorer = Scout.new(setup, segment.from), buffer = List.filled(cuts.piece_bytes, u8(0))
  while segment.to - explorer.at >= scout.min_feed_bytes {
    invariant explorer.is_within(segment.to) and explorer.setup == setup
    invariant buffer.size == cuts.piece_bytes
    invariant every contents: List<u8> {
      if io.holds(file.name, contents) { explorer.has_read(contents) }
    }

    edit piece = buffer[..min(segment.to - explorer.at, buffer.size)]
    read_all(file, explorer.at, edit piece)

    // Without this step, the proof takes a long search.
    prove every contents: List<u8> {
      if io.holds(file.name, contents) {
        explorer.has_read(contents) and appears_at(contents, piece, explorer.at)
      }
    }

    explorer.feed(piece)
  }

  Scouted { stretches: explorer.finish(), to: segment.to }
}

// Joins the scouts' stretches into one account of a file's first `size` bytes.
type Joiner { tracker: Tracker, buffer: List<u8>, size: Size }
  claim @tracker.tally.received <= 8 * @size
  claim @tracker.tally.received < 8 * @size or @tracker.is_finished()

// Takes the tracker through a segment, by way of its scout's stretches.
fn Joiner.add_segment(edit self, file: io.File, scouted: Scouted) {
  require scouted.to <= @size
  claim @size == old @size and if succeeds { @tracker.tally.received >= 8 * scouted.to }
  claim @tracker.setup == old @tracker.setup
  claim every contents: List<u8> {
    if succeeds
        and io.holds(file.name, contents)
        and (old self).tracker.has_read(contents)
        and scouted.is_from(contents, @tracker.setup.order) {
      @tracker.has_read(contents)
    }
  }

  for stretch in scouted.stretches {
    invariant every contents: List<u8> {
      if io.holds(file.name, contents)
          and (old self).tracker.has_read(contents)
          and scouted.is_from(contents, @tracker.setup.order) {
        @tracker.has_read(contents)
      }
    }

    @read_up_to(file, stretch.start / 8)
    @tracker.pass_over(stretch)
  }

  @read_up_to(file, scouted.to)
}

// Feeds the tracker until it's at byte `stop` of the file, or past it.
fn Joiner.read_up_to(edit self, file: io.File, stop: Size) {
  claim @size == old @size and if succeeds { @tracker.tally.received >= 8 * stop }
  claim @tracker.setup == old @tracker.setup
  claim every contents: List<u8> {
    if succeeds and io.holds(file.name, contents) and (old self).tracker.has_read(contents) {
      @tracker.has_read(contents)
    }
  }

  while @tracker.tally.received < 8 * stop {
    from = @tracker.tally.received / 8
    to = min(min(stop + tracker.min_feed_bytes, @size), from + @buffer.size)
    read_all(file, from, edit @buffer[..to - from])
    spec before = @tracker
    _ = @tracker.feed(@buffer[..to - from], to == @size, stop - from)
    prove every contents: List<u8> {
      if io.holds(file.name, contents) and before.has_read(contents) { @tracker.has_read(contents) }
    } by {
      if to > from {
        tracker.reads_on(before, @tracker, @buffer[..to - from], contents)
      }
    }
  }
}

fn read_all(file: io.File, at: Size, edit into: [u8]) {
  claim every contents: List<u8> {
    if succeeds and io.holds(file.name, contents) and into.size > 0 {
      appears_at(contents, into, at)
    }
  }

  if file.read_at(at, edit into) < into.size { fail Shortened { name: file.name } }
}
