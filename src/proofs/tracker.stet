part of tracker

pub proof fn untroubled_is_one_run(tracker: Tracker, capture: [u8]) {
  spec (tally, history) = (tracker.tally, tracker.history)

  require tracker.accounts_for(capture), history.slips == 0, history.losses == 0
  require tally.unaligned <= tracker.setup.skip, tally.unaligned < tally.received

  claim tracker.is_one_run(capture)

  received = unpack(tracker.setup.unpadded(capture), tracker.setup.order)
  if history.first_lock is some(found) {
    replay.adds_unaligned(received, history.changes, 0, found.at)
    replay.stays_aligned(received, history.changes, found.at, received.size, found.phase)
  } else {
    replay.stays_unaligned(received, history.changes, 0, received.size)
  }
}

// With no slip or loss, the first lock says what the last 64 bits should be.
proof fn untroubled_ending(tracker: Tracker) {
  spec (seen, history) = (tracker.seen(), tracker.history)
  spec from = max(seen.size - 64, 0)

  require history.slips == 0, history.losses == 0

  claim match history.first_lock {
    none => tracker.errors_in_last(64) == 0
    some(found) => from < found.at
      or tracker.errors_in_last(64)
        == by_bit.errors(seen[from..], found.phase.after(from - found.at)).total()
  }

  if history.first_lock is some(found) {
    if found.at <= from {
      replay.stays_aligned(
        seen,
        history.changes,
        from,
        seen.size,
        found.phase.after(from - found.at),
      )
    }
  } else {
    replay.stays_unaligned(seen, history.changes, from, seen.size)
  }
}

// A feed of the capture's next bytes goes on through the capture.
pub proof fn reads_on(before: Tracker, after: Tracker, bytes: [u8], capture: [u8]) {
  spec (order, at) = (before.setup.order, before.tally.received / 8)
  spec (from, to) = (before.tally.received % 8, after.tally.received - 8 * at)

  require after.setup.order == order, from <= to <= 8 * bytes.size
  require after.seen() == before.seen() + unpack(bytes, order)[from..to]
  require before.has_read(capture), appears_at(capture, bytes, at)

  claim after.has_read(capture)
}

pub proof fn has_read_it_all(tracker: Tracker, capture: [u8]) {
  require tracker.has_read(capture),
    tracker.tally.received == 8 * tracker.setup.unpadded(capture).size
  require tracker.tally.received + tracker.padding_bits == 8 * capture.size
  claim tracker.accounts_for(capture)
}

// Whether the next `size` bits are in the window.
spec fn Tracker.has_loaded(self, size: Int) -> Bool {
  0 <= size
    and @tally.received + size <= @capture.size
    and by_bit.are_packed(@capture[@tally.received..@tally.received + size], @received)
}

// Whether the window has the next `size` bits, and the pattern that they're lined up with.
spec fn Tracker.can_count(self, size: Int) -> Bool {
  @has_loaded(size) and @phase is some(phase) and phase.begins(@sent, @sent.size)
}
