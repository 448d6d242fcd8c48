part of compare

proof fn one_more_bit(from: u64, to: u64, count: Int) {
  require 0 <= count < 64
  claim (~from & to & first_bits(count + 1)).count_ones()
    == (~from & to & first_bits(count)).count_ones()
      + Int(not is_one(from, count) and is_one(to, count)) by bits
}

// A population count does the work of `count` single comparisons.
proof fn rises_in_word(from: [u64], to: [u64], word: Int, count: Int) {
  require 0 <= word < from.size, from.size == to.size, 0 <= count <= 64
  claim rises(from, to, 64 * word + count)
    == rises(from, to, 64 * word) + (~from[word] & to[word] & first_bits(count)).count_ones()

  if count > 0 {
    rises_in_word(from, to, word, count - 1)
    one_more_bit(from[word], to[word], count - 1)
  }
}

// The same, for a whole word by itself.
pub proof fn rises_by_count(from: u64, to: u64) {
  claim rises([from], [to], 64) == (~from & to).count_ones()

  rises_in_word([from], [to], 0, 64)
}

pub proof fn count_in_parts(word: u64, mask: u64) {
  claim word.count_ones() == (word & mask).count_ones() + (word & ~mask).count_ones()
}

pub proof fn differences_in_word(received: [u64], sent: [u64], word: Int, count: Int) {
  require 0 <= word < received.size, received.size == sent.size, 0 <= count <= 64
  claim differences(received, sent, 64 * word + count)
    == differences(received, sent, 64 * word)
      + ((received[word] ^ sent[word]) & first_bits(count)).count_ones()

  rises_in_word(sent, received, word, count)
  rises_in_word(received, sent, word, count)
  (got, wanted, mask) = (received[word], sent[word], first_bits(count))
  prove ((got ^ wanted) & mask & ~wanted) == (~wanted & got & mask) by bits
}

pub proof fn no_differences(received: [u64], sent: [u64], from: Int, to: Int) {
  require 0 <= from <= to <= received.size, received.size == sent.size
  require every i in from..to { received[i] == sent[i] }
  claim differences(received, sent, 64 * to) == differences(received, sent, 64 * from)

  if from < to {
    no_differences(received, sent, from, to - 1)
    differences_in_word(received, sent, to - 1, 64)
  }
}

// The prover is quicker with words that are shifted and mixed if it takes a bit at a time.
pub proof fn same_bits(a: u64, b: u64) {
  require every at in 0..64 { is_one(a, at) == is_one(b, at) }
  claim a == b by bits
}

pub proof fn bit_of_mix(a: u64, b: u64, at: Int) {
  require 0 <= at < 64
  claim is_one(a ^ b, at) == (is_one(a, at) != is_one(b, at)) by bits
  claim is_one(a | b, at) == (is_one(a, at) or is_one(b, at)) by bits
}

pub proof fn bit_of_shift(word: u64, shift: Int, at: Int) {
  require 0 <= shift < 64, 0 <= at < 64
  claim is_one(word <<% shift, at) == is_one(word, at + shift) by bits
  claim is_one(word >> shift, at) == is_one(word, at - shift) by bits
}
