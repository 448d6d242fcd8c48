// What the claims mean by a count of errors: a comparison that takes one bit at a time.
import ./bits { BitOrder }
import ./compare { Errors, is_one, rises }
import ./prbs { Phase }

part proofs/by_bit

pub spec data Counts { zero_to_one: Int = 0, one_to_zero: Int = 0 }

pub spec fn Counts.of(errors: Errors) -> Counts {
  Counts { zero_to_one: errors.zero_to_one, one_to_zero: errors.one_to_zero }
}

pub spec fn Counts.total(self) -> Int { @zero_to_one + @one_to_zero }

pub spec fn Counts.plus(self, more: Counts) -> Counts {
  Counts {
    zero_to_one: @zero_to_one + more.zero_to_one,
    one_to_zero: @one_to_zero + more.one_to_zero,
  }
}

// The bits of some bytes, in the order that they went over the link.
pub spec fn unpack(bytes: [u8], order: BitOrder) -> [Bool] {
  opaque

  claim result.size == 8 * bytes.size
  claim every at in 0..result.size { result[at] == bits.bit_at(bytes, order, at) }

  range_list(0, 8 * bytes.size).map(at => bits.bit_at(bytes, order, at))
}

// Whether a capture has these bits from position `from` on.
pub spec fn has_at(capture: [u8], order: BitOrder, from: Int, seen: [Bool]) -> Bool {
  opaque

  claim if seen.is_empty() { result }

  seen.is_empty()
    or (0 <= from
      and from + seen.size <= 8 * capture.size
      and unpack(capture, order)[from..from + seen.size] == seen)
}

pub spec fn error_in(received: Bool, sent: Bool) -> Counts {
  Counts { zero_to_one: Int(received and not sent), one_to_zero: Int(sent and not received) }
}

// The errors in these bits, if the pattern was sent from `phase` on.
pub spec fn errors(received: [Bool], phase: Phase) -> Counts {
  if received.is_empty() { return Counts {} }
  at = received.size - 1
  errors(received[..at], phase).plus(error_in(received[at], phase.bit(at)))
}
