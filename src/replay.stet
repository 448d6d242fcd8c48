// What the claims mean by the right account of a capture: each bit in turn is compared with the
// pattern, at the alignment that the reported changes give it.
import ./by_bit { Counts }
import ./diagnosis { Slip }
import ./history { Event }
import ./prbs { Phase }
import ./tally { Tally }

part proofs/replay

// The place in the pattern that these changes line bit `at` up with, or none if it's unaligned.
pub spec fn phase_at(changes: [Event], at: Int) -> Phase? {
  latest = changes.last() else return none
  earlier = changes[..changes.size - 1]
  if at < latest.at() { return phase_at(earlier, at) }

  match latest {
    :found_again(found) => found.phase.after(at - found.at)
    :lost(_) => none
    :slipped(from, :added(count)) => if at < from + count {
      none
    } else {
      later(phase_at(earlier, from), at - from - count)
    }
    :slipped(from, :dropped(count)) => later(phase_at(earlier, from), at - from + count)
  }
}

pub spec fn later(phase: Phase?, bits: Int) -> Phase? {
  if phase is some(known) { known.after(bits) } else { none }
}

pub spec data Account { correct: Int = 0, wrong: Counts = Counts {}, unaligned: Int = 0 }

pub spec fn Account.of(tally: Tally) -> Account {
  Account { correct: tally.correct, wrong: Counts.of(tally.wrong), unaligned: tally.unaligned }
}

pub spec fn account(received: [Bool], changes: [Event]) -> Account {
  bit = received.last() else return Account {}
  at = received.size - 1
  before = account(received[..at], changes)
  match phase_at(changes, at) {
    none => Account { ..before, unaligned: before.unaligned + 1 }
    some(phase) => if bit == phase.bit(0) {
      Account { ..before, correct: before.correct + 1 }
    } else {
      Account { ..before, wrong: before.wrong.plus(by_bit.error_in(bit, phase.bit(0))) }
    }
  }
}

// How many of the last `count` bits are wrong.
pub spec fn errors_in_last(count: Int, received: [Bool], changes: [Event]) -> Int {
  earlier = received[..(received.size - count).clamp(0, received.size)]
  account(received, changes).wrong.total() - account(earlier, changes).wrong.total()
}
