part of replay

// Whether all the changes are over by bit `at`.
pub spec fn is_settled(changes: [Event], at: Int) -> Bool {
  if changes.last() is some(latest) { latest.end() <= at } else { true }
}

pub proof fn keeps_alignment(changes: [Event], at: Int, bits: Int) {
  require is_settled(changes, at), bits >= 0
  claim phase_at(changes, at + bits) == later(phase_at(changes, at), bits)

  if changes.last() is some(latest) {
    if latest is :slipped(from, slip)
        and phase_at(changes[..changes.size - 1], from) is some(phase) {
      prbs.seen_from_later(phase, at - latest.end() + slip.dropped_bits(), bits)
    }
  }
}

pub proof fn change_leaves_past(received: [Bool], changes: [Event], event: Event) {
  require received.size <= event.at()
  decreases received.size
  claim account(received, changes + [event]) == account(received, changes)

  if received.size > 0 {
    change_leaves_past(received[..received.size - 1], changes, event)
  }
}

pub proof fn adds_unaligned(capture: [Bool], changes: [Event], from: Int, to: Int) {
  require 0 <= from <= to <= capture.size, every at in from..to { phase_at(changes, at) is none }

  spec before = account(capture[..from], changes)
  claim account(capture[..to], changes)
    == Account { ..before, unaligned: before.unaligned + to - from }

  if from < to { adds_unaligned(capture, changes, from, to - 1) }
}

pub proof fn stays_unaligned(capture: [Bool], changes: [Event], from: Int, to: Int) {
  require 0 <= from <= to <= capture.size,
    is_settled(changes, from),
    phase_at(changes, from) is none

  spec before = account(capture[..from], changes)
  claim account(capture[..to], changes)
    == Account { ..before, unaligned: before.unaligned + to - from }
  claim phase_at(changes, to) is none

  adds_unaligned(capture, changes, from, to)
}

pub proof fn stays_aligned(capture: [Bool], changes: [Event], from: Int, to: Int, phase: Phase) {
  require 0 <= from <= to <= capture.size,
    is_settled(changes, from),
    phase_at(changes, from) == phase

  spec (before, errors) =
    (account(capture[..from], changes), by_bit.errors(capture[from..to], phase))
  claim account(capture[..to], changes) == Account {
    correct: before.correct + to - from - errors.zero_to_one - errors.one_to_zero,
    wrong: before.wrong.plus(errors),
    unaligned: before.unaligned,
  }

  claim phase_at(changes, to) == phase.after(to - from)

  keeps_alignment(changes, from, to - from)
  if from < to {
    stays_aligned(capture, changes, from, to - 1, phase)
    prbs.seen_from_later(phase, to - 1 - from, 0)
  }
}

// A slip at bit `at` leaves its added bits unaligned, and passes over the ones that it dropped.
pub proof fn slips(capture: [Bool], changes: [Event], at: Size, slip: Slip, phase: Phase) {
  spec (end, after) = (at + slip.added_bits(), changes + [Event.slipped(at, slip)])

  require end <= capture.size, phase_at(changes, at) == phase

  spec before = account(capture[..at], changes)
  claim account(capture[..end], after)
    == Account { ..before, unaligned: before.unaligned + slip.added_bits() }
  claim phase_at(after, end) == phase.after(slip.dropped_bits()) and is_settled(after, end)

  change_leaves_past(capture[..at], changes, :slipped(at, slip))
  adds_unaligned(capture, after, at, end)
}
