// The vector loops that compare received words with the ones that were sent.
part proofs/compare

pub const block_words = 16
pub const block_bits = 64 * block_words

// A block with this many errors gets a closer look. A slip causes that many within 307 bits in
// PRBS31, and within 208 in the other patterns.
pub const soaring_errors = 32

// A seam has this many words from each of two blocks, so any 320 bits lie in a block or a seam.
const seam_words = 5

// Wrong bits, by what was sent and what arrived.
pub data Errors { zero_to_one: Size = 0, one_to_zero: Size = 0 }

pub inline fn Errors.total(self) -> Int { @zero_to_one + @one_to_zero }

pub inline fn Errors.plus(self, more: Errors) -> Errors {
  Errors {
    zero_to_one: @zero_to_one + more.zero_to_one,
    one_to_zero: @one_to_zero + more.one_to_zero,
  }
}

// A word whose first `count` bits are set.
pub inline fn first_bits(count: Int) -> u64 {
  require 0 <= count <= 64

  if count == 64 { u64.max_value() } else { ~(u64.max_value() >> count) }
}

// Bit 0 is the earliest, which is in the highest place.
pub spec fn is_one(word: u64, at: Int) -> Bool { 0 <= at < 64 and ((word >> (63 - at)) & 1) == 1 }

// Going one bit at a time, how many of the first `size` are 0 in `from` and 1 in `to`.
pub spec fn rises(from: [u64], to: [u64], size: Int) -> Int {
  claim result >= 0

  if size <= 0 or size > 64 * from.size or size > 64 * to.size { return 0 }
  (word, at) = ((size - 1) / 64, (size - 1) % 64)
  rises(from, to, size - 1) + Int(not is_one(from[word], at) and is_one(to[word], at))
}

// How many of the first `size` bits differ.
pub spec fn differences(received: [u64], sent: [u64], size: Int) -> Int {
  rises(sent, received, size) + rises(received, sent, size)
}

// Counts the errors in the first `size` bits.
pub simd fn count_errors(received: [u64], sent: [u64], size: Size) -> Errors {
  require size <= 64 * received.size, received.size == sent.size
  claim result.zero_to_one == rises(sent, received, size)
  claim result.one_to_zero == rises(received, sent, size)
  claim result.zero_to_one + result.one_to_zero <= size

  whole_words = size / 64
  var zero_to_one = 0, one_to_zero = 0
  for i in 0..whole_words {
    invariant zero_to_one == rises(sent, received, 64 * i)
    invariant one_to_zero == rises(received, sent, 64 * i)

    errors = word_errors(received, sent, i, 64)
    zero_to_one += errors.zero_to_one
    one_to_zero += errors.one_to_zero
  }

  if size % 64 > 0 {
    errors = word_errors(received, sent, whole_words, size % 64)
    zero_to_one += errors.zero_to_one
    one_to_zero += errors.one_to_zero
  }

  Errors { zero_to_one, one_to_zero }
}

// The errors in the first `count` bits of word `at`.
inline fn word_errors(received: [u64], sent: [u64], at: Size, count: Int) -> Errors {
  require at < received.size, received.size == sent.size, 0 <= count <= 64
  claim rises(sent, received, 64 * at + count)
    == rises(sent, received, 64 * at) + result.zero_to_one
  claim rises(received, sent, 64 * at + count)
    == rises(received, sent, 64 * at) + result.one_to_zero

  proof rises_in_word(sent, received, at, count)
  proof rises_in_word(received, sent, at, count)
  wrong = (received[at] ^ sent[at]) & first_bits(count)
  Errors {
    zero_to_one: (wrong & received[at]).count_ones(),
    one_to_zero: (wrong & sent[at]).count_ones(),
  }
}

// The number of wrong bits in the block that starts at word `at`.
pub inline fn block_errors(received: [u64], sent: [u64], at: Size) -> Int {
  require at + block_words <= received.size, at + block_words <= sent.size
  claim if result == 0 {
    every i in at..at + block_words { received[i] == sent[i] }
  }

  var errors = 0
  for k in 0..block_words {
    invariant errors >= 0
      and if errors == 0 {
        every i in at..at + k { received[i] == sent[i] }
      }

    errors += (received[at + k] ^ sent[at + k]).count_ones()
  }

  errors
}

// It's above zero for bits of which under a quarter are wrong. That's midway between a clean link
// and one that doesn't carry the pattern, so it peaks where one gives way to the other.
pub inline fn fit_score(size: Int, errors: Int) -> Int { size - 4 * errors }

// How many bits there are before they stop fitting: the fewest that give the highest fit score.
// `wrong` gives the wrong bits of each word in turn.
pub inline fn fitting_length(words: Size, wrong: fn(Size) -> u64) -> Size {
  claim result <= 64 * words

  var length: Size = 0, score = 0, best_score = 0
  for i in 0..words {
    var left = wrong(i)
    errors = left.count_ones()

    // The score peaks just before an error, or at the end of the word.
    if score + fit_score(64 - errors, 0) > best_score {
      for earlier in 0..=errors {
        at = left.leading_zeros()
        peak = score + fit_score(at, earlier)
        if peak > best_score { (length, best_score) = (64 * i + at, peak) }
        left &= ~first_bits(min(at + 1, 64))
      }
    }

    score += fit_score(64, errors)
  }

  length
}

// The number of wrong bits in the seam between the block at word `at` and the one before it.
inline fn seam_errors(received: [u64], sent: [u64], at: Size) -> Int {
  require seam_words <= at, at + seam_words <= received.size <= sent.size

  var errors = 0
  for i in at - seam_words..at + seam_words { errors += (received[i] ^ sent[i]).count_ones() }
  errors
}

// Counts the whole blocks at the start that have fewer than `limit` errors each, and fewer in each
// seam between them.
pub simd fn count_calm_blocks(received: [u64], sent: [u64], limit: Int) -> Size {
  require received.size <= sent.size
  claim result <= received.size / block_words

  blocks = received.size / block_words
  for block in 0..blocks {
    at = block * block_words
    if block_errors(received, sent, at) >= limit { return block }
    if block > 0 and seam_errors(received, sent, at) >= limit { return block }
  }

  blocks
}
