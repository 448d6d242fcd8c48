// The vector loops that compare received words with the ones that were sent.

pub const block_words = 16
pub const block_bits = 64 * block_words

// Wrong bits, by what was sent and what arrived.
pub data Errors { zero_to_one: Size = 0, one_to_zero: Size = 0 }

pub inline fn Errors.total(self) -> Int { @zero_to_one + @one_to_zero }

// A word whose first `count` bits are set.
pub inline fn first_bits(count: Int) -> u64 {
  require 0 <= count < 64

  ~(u64.max_value() >> count)
}

// Counts the errors in the first `size` bits.
pub simd fn count_errors(received: [u64], sent: [u64], size: Size) -> Errors {
  require size <= 64 * received.size, received.size == sent.size
  claim result.zero_to_one + result.one_to_zero <= size

  whole_words = size / 64
  var zero_to_one = 0, one_to_zero = 0
  for i in 0..whole_words {
    invariant 0 <= zero_to_one and 0 <= one_to_zero and zero_to_one + one_to_zero <= 64 * i

    wrong = received[i] ^ sent[i]
    zero_to_one += (wrong & received[i]).count_ones()
    one_to_zero += (wrong & sent[i]).count_ones()
  }

  if size % 64 > 0 {
    wrong = (received[whole_words] ^ sent[whole_words]) & first_bits(size % 64)
    zero_to_one += (wrong & received[whole_words]).count_ones()
    one_to_zero += (wrong & sent[whole_words]).count_ones()
  }

  Errors { zero_to_one, one_to_zero }
}

// The number of wrong bits in the block that starts at word `at`.
pub inline fn block_errors(received: [u64], sent: [u64], at: Size) -> Int {
  require at + block_words <= received.size, at + block_words <= sent.size

  var errors = 0
  for k in 0..block_words { errors += (received[at + k] ^ sent[at + k]).count_ones() }
  errors
}

// Adds up to more than zero over bits of which under a quarter are wrong. That's midway between a
// clean link and one that doesn't carry the pattern, so the sum peaks where one gives way to the
// other.
pub inline fn fit_score(is_wrong: Bool) -> Int {
  if is_wrong { -3 } else { 1 }
}

// Counts the whole blocks at the start that have fewer than `limit` errors each.
pub simd fn count_calm_blocks(received: [u64], sent: [u64], limit: Int) -> Size {
  require received.size <= sent.size
  claim result <= received.size / block_words

  blocks = received.size / block_words
  for block in 0..blocks {
    if block_errors(received, sent, block * block_words) >= limit { return block }
  }

  blocks
}
