// Sweeps a segment of a capture ahead of the tracker, so that the work can go to another core.
//
// A scout decides nothing. It guesses the alignment from a single word, and the tracker only takes
// a stretch if it gets there with that same alignment.
import ./bits
import ./bursts { Bursts }
import ./compare { Errors }
import ./diagnosis
import ./prbs { Phase }
import ./sweep { Sweeper, Swept, group_bytes, row_bytes }
import ./tracker { Setup }

// Trouble is seldom still being diagnosed this far after its last error.
const settling_bytes = diagnosis.view_bits / 8

// It isn't worth the tracker's while to stop reading for less.
const min_stretch_bytes = 8192

// A calm stretch from bit `start`, where the pattern is at `phase`. Its first 64 bits are right.
pub data Stretch { start: Size, phase: Phase, swept: Swept, bursts: Bursts }

type State = searching | settling | sweeping(Stretch)

pub type Scout {
  setup: Setup,
  sweeper: Sweeper,
  pub readonly at: Size,  // The next byte of the capture that it needs.
  state: State = :searching,
  stretches: List<Stretch> = [],
}

pub fn Scout.new(setup: Setup, at: Size) -> Scout {
  Scout { setup, sweeper: Sweeper.new(setup.pattern, setup.order), at }
}

// It needs this many bytes to make progress.
pub const min_feed_bytes = sweep.min_bytes

// Takes the capture's bytes from `at` on, and leaves fewer than `min_feed_bytes` of them.
pub fn Scout.feed(edit self, bytes: [u8]) {
  origin = @at
  while bytes.size - (@at - origin) >= min_feed_bytes {
    rest = bytes[@at - origin..]
    if @state is :sweeping(_) { @sweep(rest) } else { @search(rest) }
  }
}

// Looks at the first word of each row, so that a sweep's loads stay aligned.
fn Scout.search(edit self, bytes: [u8]) {
  for row in bytes.chunks(row_bytes) {
    if row.size < row_bytes { return }
    if @setup.pattern.phase_of(bits.reorder(row.load_le64(0), @setup.order)) is some(phase) {
      if @state is :searching {
        @state = :settling
        @at += settling_bytes
      } else {
        swept = Swept { size: 0, errors: Errors {}, next: phase }
        found = Bursts.new(@setup.burst_rule, @setup.max_listed)
        @state = :sweeping(Stretch { start: 8 * @at, phase, swept, bursts: found })
      }

      return
    }

    @at += row_bytes
  }
}

fn Scout.sweep(edit self, bytes: [u8]) {
  if edit @state is :sweeping(stretch) {
    more = @sweeper.sweep(bytes, stretch.swept.next, 8 * @at, edit stretch.bursts)
    stretch.swept = Swept {
      size: stretch.swept.size + more.size,
      errors: stretch.swept.errors.plus(more.errors),
      next: more.next,
    }

    @at += more.size
    if bytes.size - more.size < min_feed_bytes { return }
  }

  // The trouble that stopped it is in the next two groups.
  @end_stretch()
  @at += 2 * group_bytes
}

fn Scout.end_stretch(edit self) {
  if replace(edit @state, :searching) is :sweeping(stretch)
      and stretch.swept.size >= min_stretch_bytes {
    @stretches.push(stretch)
  }
}

pub fn Scout.finish(take self) -> List<Stretch> {
  @end_stretch()
  take @stretches
}
