part of bits

pub proof fn reorder_keeps_count(word: u64, order: BitOrder) {
  claim reorder(word, order).count_ones() == word.count_ones()

  if order is :msb_first { swap_keeps_count(word, 8) } else { reversal_keeps_count(word, 64) }
}

// The first `count` bytes of the swapped word have as many ones as the last `count` of the word.
proof fn swap_keeps_count(word: u64, count: Int) {
  require 0 <= count <= 8
  claim (word.swap_bytes() & first_bits(8 * count)).count_ones()
    == (word & ~first_bits(64 - 8 * count)).count_ones()

  if count > 0 {
    swap_keeps_count(word, count - 1)
    (head, less_head) = (first_bits(8 * count), first_bits(8 * count - 8))
    (tail, less_tail) = (~first_bits(64 - 8 * count), ~first_bits(72 - 8 * count))
    prove (word.swap_bytes() & head & ~less_head).count_ones()
        == (word & tail & ~less_tail).count_ones() by {
      cases count
    }

    compare.count_in_parts(word.swap_bytes() & head, less_head)
    compare.count_in_parts(word & tail, less_tail)
    prove (word.swap_bytes() & head & less_head) == (word.swap_bytes() & less_head) by bits
    prove (word & tail & less_tail) == (word & less_tail) by bits
  }
}

proof fn reversal_keeps_count(word: u64, count: Int) {
  require 0 <= count <= 64
  claim (word.reverse_bits() & first_bits(count)).count_ones()
    == (word & ~first_bits(64 - count)).count_ones()

  if count > 0 {
    reversal_keeps_count(word, count - 1)
    (head, less_head) = (first_bits(count), first_bits(count - 1))
    (tail, less_tail) = (~first_bits(64 - count), ~first_bits(65 - count))
    prove (word.reverse_bits() & head & ~less_head).count_ones()
      == (word & tail & ~less_tail).count_ones() by bits
    compare.count_in_parts(word.reverse_bits() & head, less_head)
    compare.count_in_parts(word & tail, less_tail)
    prove (word.reverse_bits() & head & less_head) == (word.reverse_bits() & less_head) by bits
    prove (word & tail & less_tail) == (word & less_tail) by bits
  }
}
