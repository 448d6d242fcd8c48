// What happened to the alignment over a capture. Positions are counted in the capture's bits.
import ./diagnosis { Slip }
import ./prbs { Phase }

// The pattern was at `phase` at this bit.
pub data Found { at: Size, phase: Phase }

pub type Event = slipped(at: Size, slip: Slip) | lost(at: Size) | found_again(Found)

pub spec fn Event.at(self) -> Int {
  match self {
    :slipped(at, _) | :lost(at) => at
    :found_again(found) => found.at
  }
}

// The first bit after any that it added.
pub spec fn Event.end(self) -> Int {
  if self is :slipped(at, :added(count)) { at + count } else { @at() }
}

pub type History {
  max_listed: Size,
  pub readonly first_lock: Found? = none,
  pub readonly listed: List<Event> = [],  // The earliest ones.
  pub readonly unlisted: Size = 0,
  pub readonly slips: Size = 0,
  pub readonly bits_added: Size = 0,
  pub readonly bits_dropped: Size = 0,
  pub readonly losses: Size = 0,
  // The first lock and then each event, whether it's listed or not.
  pub readonly changes: ProofOnly<List<Event>> = proof_only([]),
}
  // The report gives the earliest changes, and counts every slip and loss.
  claim match @first_lock {
    none => @changes.is_empty() and @listed.is_empty() and @unlisted == 0
    some(found) => @changes.first() == :found_again(found)
      and @listed == @changes[1..].first_items(@max_listed)
      and 1 + @listed.size + @unlisted == @changes.size
  }
  claim @slips == @changes.count(event => event is :slipped(_, _))
  claim @losses == @changes.count(event => event is :lost(_))
  claim @slips + @losses > 0 or @changes.size <= 1

pub fn History.new(max_listed: Size) -> History { History { max_listed } }

pub fn History.add_lock(edit self, found: Found) {
  proved require @first_lock is none or @losses > 0
  claim @first_lock == (old @first_lock else found)
  claim @changes == old @changes + [:found_again(found)]

  if @first_lock is not none { return @add(:found_again(found)) }
  @first_lock = found
  @changes = proof_only([:found_again(found)])
}

pub fn History.add_slip(edit self, at: Size, slip: Slip) {
  proved require @first_lock is not none
  claim @changes == old @changes + [:slipped(at, slip)]

  @add(:slipped(at, slip))
}

pub fn History.add_loss(edit self, at: Size) {
  proved require @first_lock is not none
  claim @changes == old @changes + [:lost(at)]

  @add(:lost(at))
}

fn History.add(edit self, event: Event) {
  proved require @first_lock is not none, event is not :found_again(_) or @losses > 0
  claim @changes == old @changes + [event] and @first_lock == old @first_lock

  match event {
    :slipped(_, slip) => {
      @slips += 1
      @bits_added += slip.added_bits()
      @bits_dropped += slip.dropped_bits()
    }
    :lost(_) => @losses += 1
    :found_again(_) => {}
  }

  if @listed.size < @max_listed { @listed.push(event) } else { @unlisted += 1 }
  @changes = proof_only(@changes + [event])
}

test "events that aren't listed are still counted" {
  var history = History.new(1)
  history.add_slip(10, :added(2))
  history.add_slip(20, :dropped(3))
  history.add_loss(30)
  expect history.listed == [:slipped(10, :added(2))] and history.unlisted == 2
  expect (history.slips, history.bits_added, history.bits_dropped, history.losses) == (2, 2, 3, 1)
}
