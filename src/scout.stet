// Sweeps a segment of a capture ahead of the tracker, so that the work can go to another core.
//
// A scout decides nothing. It guesses the alignment from a single word, and the tracker only takes
// a stretch if it gets there with that same alignment.
import ./bins { Bins }
import ./bits { BitOrder }
import ./bursts { Bursts }
import ./by_bit { Counts, unpack }
import ./compare { Errors }
import ./diagnosis
import ./prbs { Phase }
import ./sweep { Sweeper, Swept, group_bytes, row_bytes }
import ./tracker { Setup }

// Trouble is seldom still being diagnosed this far after its last error.
const settling_bytes = diagnosis.view_bits / 8

// It isn't worth the tracker's while to stop reading for less.
const min_stretch_bytes = 8192

// A calm stretch from bit `start`, where the pattern is at `phase`. Its first 64 bits are right.
pub type Stretch {
  pub readonly start: Size,
  pub readonly phase: Phase,
  pub readonly swept: Swept,
  pub readonly bursts: Bursts,
  pub readonly bins: Bins,
  pub readonly seen: ProofOnly<List<Bool>> = proof_only([]),  // The bits that were swept.
}
  claim @seen.size == 8 * @swept.size and Counts.of(@swept.errors) == by_bit.errors(@seen, @phase)
  claim @bursts.errors() == @swept.errors.total()
  claim if @bins.rate is not none { @bins.errors() == @swept.errors.total() }
  claim @swept.next == @phase.after(8 * @swept.size)

// The bit after its last.
pub spec fn Stretch.end(self) -> Int { @start + 8 * @swept.size }

// Whether it was swept from this capture, and from the place that it says.
pub spec fn Stretch.is_from(self, capture: [u8], order: BitOrder) -> Bool {
  by_bit.has_at(capture, order, @start, @seen)
}

type State = searching | settling | sweeping(Stretch)

pub type Scout {
  pub readonly setup: Setup,
  sweeper: Sweeper,
  pub readonly at: Size,  // The next byte of the capture that it needs.
  state: State = :searching,
  stretches: List<Stretch> = [],
}
  claim if @state is :sweeping(stretch) {
    stretch.end() == 8 * @at and stretch.phase.pattern == @setup.pattern
  }
  claim @sweeper.pattern == @setup.pattern and @sweeper.order == @setup.order
  claim every method { @setup == old @setup }

// No stretch that it has found gets as far as this byte of the capture.
pub spec fn Scout.is_within(self, end: Int) -> Bool {
  (every stretch in @stretches { stretch.end() < 8 * end })
    and if @state is :sweeping(stretch) { stretch.end() < 8 * end }
}

pub spec fn Scout.has_read(self, capture: [u8]) -> Bool {
  (every stretch in @stretches { stretch.is_from(capture, @setup.order) })
    and if @state is :sweeping(stretch) { stretch.is_from(capture, @setup.order) }
}

pub fn Scout.new(setup: Setup, at: Size) -> Scout {
  claim result.setup == setup and every capture: List<u8> { result.has_read(capture) }
  claim result.at == at and every end: Size { result.is_within(end) }

  Scout { setup, sweeper: Sweeper.new(setup.pattern, setup.order), at }
}

// It needs this many bytes to make progress.
pub const min_feed_bytes = sweep.min_bytes

// Takes the capture's bytes from `at` on, and leaves fewer than `min_feed_bytes` of them.
pub fn Scout.feed(edit self, bytes: [u8]) {
  claim every end: Size {
    if (old self).is_within(end) and old @at + bytes.size <= end { @is_within(end) }
  }

  claim every capture: List<u8> {
    if (old self).has_read(capture) and appears_at(capture, bytes, old @at) { @has_read(capture) }
  }

  origin = @at
  while bytes.size - (@at - origin) >= min_feed_bytes {
    invariant every end: Size {
      if (old self).is_within(end) and origin + bytes.size <= end { @is_within(end) }
    }

    invariant @setup == old @setup and every capture: List<u8> {
      if (old self).has_read(capture) and appears_at(capture, bytes, origin) { @has_read(capture) }
    }

    rest = bytes[@at - origin..]
    if @state is :sweeping(_) { @sweep(rest) } else { @search(rest) }
  }
}

// Looks at the first word of each row, so that a sweep's loads stay aligned.
fn Scout.search(edit self, bytes: [u8]) {
  proved require @state is not :sweeping(_)
  claim @stretches == old @stretches and @at >= old @at
  claim if @state is :sweeping(stretch) { @at < old @at + bytes.size and stretch.seen.is_empty() }

  for row in bytes.chunks(row_bytes) {
    invariant @at + _rest.remaining().sum(left => left.size) == old @at + bytes.size

    if row.size < row_bytes { return }
    if @setup.pattern.phase_of(bits.reorder(row.load_le64(0), @setup.order)) is some(phase) {
      if @state is :searching {
        @state = :settling
        @at += settling_bytes
      } else {
        swept = Swept { size: 0, errors: Errors {}, next: phase }
        found = Bursts.new(@setup.burst_rule, @setup.max_listed)
        bins = Bins.new(@setup.line_rate)
        @state = :sweeping(Stretch { start: 8 * @at, phase, swept, bursts: found, bins })
      }

      return
    }

    @at += row_bytes
  }
}

fn Scout.sweep(edit self, bytes: [u8]) {
  claim every capture: List<u8> {
    if (old self).has_read(capture) and appears_at(capture, bytes, old @at) { @has_read(capture) }
  }

  if edit @state is :sweeping(stretch) {
    more =
      @sweeper.sweep(bytes, stretch.swept.next, 8 * @at, edit stretch.bursts, edit stretch.bins)
    proof prbs.seen_from_later(stretch.phase, 8 * stretch.swept.size, 8 * more.size)
    spec (early, late) = (stretch.seen, unpack(bytes[..more.size], @setup.order))
    proof by_bit.errors_in_parts(early, late, stretch.phase)
    prove every capture: List<u8> {
      if by_bit.has_at(capture, @setup.order, stretch.start, early)
          and appears_at(capture, bytes, @at) {
        by_bit.has_at(capture, @setup.order, stretch.start, early + late)
      }
    } by {
      by_bit.bytes_have_bits(capture, @setup.order, @at, bytes[..more.size], 0, late.size)
      by_bit.has_both(capture, @setup.order, stretch.start, early, late)
    }

    stretch.seen = proof_only(early + late)
    stretch.swept = Swept {
      size: stretch.swept.size + more.size,
      errors: stretch.swept.errors.plus(more.errors),
      next: more.next,
    }

    @at += more.size
    if bytes.size - more.size < min_feed_bytes { return }
  }

  // The trouble that stopped it is in the next two groups.
  @end_stretch()
  @at += 2 * group_bytes
}

fn Scout.end_stretch(edit self) {
  if replace(edit @state, :searching) is :sweeping(stretch)
      and stretch.swept.size >= min_stretch_bytes {
    @stretches.push(stretch)
  }
}

pub fn Scout.finish(take self) -> List<Stretch> {
  claim every capture: List<u8> {
    if @has_read(capture) {
      every stretch in result { stretch.is_from(capture, @setup.order) }
    }
  }

  @end_stretch()
  take @stretches
}
