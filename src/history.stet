// What happened to the alignment over a capture. Positions are counted in the capture's bits.
import ./diagnosis { Slip }
import ./prbs { Phase }

// The pattern was at `phase` at this bit.
pub data Found { at: Size, phase: Phase }

pub type Event = slipped(at: Size, slip: Slip) | lost(at: Size) | found_again(Found)

pub type History {
  max_listed: Size,
  pub readonly first_lock: Found? = none,
  pub readonly listed: List<Event> = [],  // The earliest ones.
  pub readonly unlisted: Size = 0,
  pub readonly slips: Size = 0,
  pub readonly bits_added: Size = 0,
  pub readonly bits_dropped: Size = 0,
  pub readonly losses: Size = 0,
}

pub fn History.new(max_listed: Size) -> History { History { max_listed } }

pub fn History.add_lock(edit self, found: Found) {
  if @first_lock is none { @first_lock = found } else { @list(:found_again(found)) }
}

pub fn History.add_slip(edit self, at: Size, slip: Slip) {
  @slips += 1
  @bits_added += slip.added_bits()
  @bits_dropped += slip.dropped_bits()
  @list(:slipped(at, slip))
}

pub fn History.add_loss(edit self, at: Size) {
  @losses += 1
  @list(:lost(at))
}

fn History.list(edit self, event: Event) {
  if @listed.size < @max_listed { @listed.push(event) } else { @unlisted += 1 }
}

test "events that aren't listed are still counted" {
  var history = History.new(1)
  history.add_slip(10, :added(2))
  history.add_slip(20, :dropped(3))
  history.add_loss(30)
  expect history.listed == [:slipped(10, :added(2))] and history.unlisted == 2
  expect (history.slips, history.bits_added, history.bits_dropped, history.losses) == (2, 2, 3, 1)
}
