// The fast lane: counts the errors in a calm stretch straight from the capture's bytes.
//
// Words here are eight bytes as they lie in the capture. The pattern is generated in that same
// layout, so no received bit has to be moved.
import cpu/simd512
import ./bits { BitOrder }
import ./bursts { Bursts }
import ./compare { Errors, block_words, soaring_errors }
import ./prbs { Pattern, Phase }
import ./sieve { Sieve }

// A row is one vector, and a group has as many words as a vector has bytes.
const row_words = 8
pub const row_bytes = 8 * row_words
pub const group_words = 64
pub const group_bytes = 8 * group_words

// A sweep goes on until it meets trouble, or fewer bytes than this are left.
pub const min_bytes = 2 * group_bytes

// A window's received and sent bytes fit in a first-level cache together.
pub const window_groups = 32

// The pattern is generated from this many rows, at most.
const max_degree = 31

// Counts of errors start this far into their list, after zeros that stand for the words before.
const counts_from = group_words

// The errors in a word.
pub type Count = u8 where it <= 64

// A stretch of `size` bytes, in which no 1,024 bits have soaring errors. Nor do any that end in the
// `group_bytes` after it. So the tracker keeps its alignment there, wherever its blocks begin.
pub data Swept { size: Size, errors: Errors, next: Phase }

pub type Sweeper {
  pattern: Pattern,
  order: BitOrder,
  sent: List<u64>,
  counts: List<Count>,
  sieve: Sieve,
}

pub fn Sweeper.new(pattern: Pattern, order: BitOrder) -> Sweeper {
  window_words = (window_groups + 1) * group_words
  Sweeper {
    pattern,
    order,
    sent: List.filled(window_words + max_degree * row_words, u64(0)),
    counts: List.filled(counts_from + window_words, 0),
    sieve: Sieve.new(),
  }
}

// Compares `bytes` with the pattern from `phase` on, for as long as they're calm. They begin at bit
// `start` of the capture.
pub fn Sweeper.sweep(
  edit self,
  bytes: [u8],
  phase: Phase,
  start: Size,
  edit bursts: Bursts,
) -> Swept {
  claim result.size == 0 or result.size < bytes.size
  claim bursts.errors() == (old bursts).errors() + result.errors.total()

  lead_words = @pattern.prbs.degree * row_words
  if @phase() != phase {
    phase.fill(edit @sent[..lead_words])
    bits.reorder_all(edit @sent[..lead_words], @order)
  }

  var at: Size = 0, errors = Errors {}
  while bytes.size - at >= min_bytes {
    invariant bursts.errors() == (old bursts).errors() + errors.total()

    at += @pass_clean_groups(bytes[at..])
    groups = min((bytes.size - at) / group_bytes - 1, window_groups)
    window = bytes[at..at + (groups + 1) * group_bytes]
    (size, found) = @sweep_window(window, start + 8 * at, edit bursts)
    at += size
    errors = errors.plus(found)
    if size < groups * group_bytes { break }
  }

  Swept { size: at, errors, next: @phase() else panic("the generator only makes the pattern") }
}

// Between windows, `sent` starts with the pattern's next `degree` rows.
fn Sweeper.phase(self) -> Phase? { @pattern.phase_of(bits.reorder(@sent[0], @order)) }

// Returns how many bytes at the start have no error at all, short of the last few groups of them.
fn Sweeper.pass_clean_groups(edit self, bytes: [u8]) -> Size {
  claim result <= max(bytes.size - min_bytes, 0)

  lead_words = @pattern.prbs.degree * row_words
  clean = clean_bytes(bytes, @sent[..lead_words], @pattern)
  size = max(clean - max(8 * lead_words, min_bytes), 0).round_down(group_bytes)
  if size > 0 {
    for i in 0..lead_words { @sent[i] = bytes.load_le64(size + 8 * i) }
  }

  size
}

// Once the `lead` has arrived intact, bytes are the pattern for as long as they obey its rule.
simd fn clean_bytes(bytes: [u8], lead: [u64], pattern: Pattern) -> Size {
  simd512.enable()
  lead_bytes = 8 * lead.size
  if bytes.size < lead_bytes { return 0 }

  var wrong: u64 = 0
  for i, word in lead { wrong |= word ^ bytes.load_le64(8 * i) }
  if wrong != 0 { return 0 }

  (tap_bytes, inversion) = (pattern.prbs.tap * row_bytes, pattern.inversion())
  var at = lead_bytes
  while at + group_bytes <= bytes.size {
    here = bytes[at..at + group_bytes]
    far = bytes[at - lead_bytes..at - lead_bytes + group_bytes]
    near = bytes[at - tap_bytes..at - tap_bytes + group_bytes]
    var breaks: u64 = 0
    for i in 0..group_words {
      breaks |= here.load_le64(8 * i) ^ far.load_le64(8 * i) ^ near.load_le64(8 * i) ^ inversion
    }

    if breaks != 0 { break }
    at += group_bytes
  }

  at
}

// Counts the calm groups at the start but the last of them, and returns their size and errors.
fn Sweeper.sweep_window(
  edit self,
  bytes: [u8],
  start: Size,
  edit bursts: Bursts,
) -> (Size, Errors) {
  proved require bytes.size % group_bytes == 0
  claim result.0 <= max(bytes.size - group_bytes, 0)
  claim bursts.errors() == (old bursts).errors() + result.1.total()

  (words, usual) = (bytes.size / 8, bytes.size / 8 - group_words)
  var errors = @compare(bytes, 0, usual)
  _ = @compare(bytes, usual, words)
  counted = max(calm_groups(@counts[..counts_from + words]) - 1, 0) * group_words
  if counted < usual { errors = @compare(bytes, 0, counted) }

  if errors.total() > 0 {
    window = sieve.Window {
      bytes,
      sent: @sent,
      counts: @counts[counts_from..],
      order: @order,
      size: counted,
      start,
    }

    @sieve.sift(window, errors.total(), edit bursts)
  }

  @sent.copy_items(counted, 0, @pattern.prbs.degree * row_words)
  (8 * counted, errors)
}

fn Sweeper.compare(edit self, bytes: [u8], from: Size, to: Size) -> Errors {
  claim @sent[..from] == old @sent[..from]
    and @counts[..counts_from + from] == old @counts[..counts_from + from]
  claim if from == 0 {
    are_counts(bytes, @sent, @counts[counts_from..], to)
      and result.total() == @counts[counts_from..][..to].sum()
  }

  compare_rows(
    bytes[8 * from..8 * to],
    @pattern,
    edit @sent[from..],
    edit @counts[counts_from + from..counts_from + to],
  )
}

// Going one bit at a time, the errors in as many of these bytes as there are words in `sent`.
spec fn errors_by_bit(bytes: [u8], sent: [u64]) -> (Int, Int) {
  if sent.size == 0 or bytes.size < 8 * sent.size { return (0, 0) }
  last = sent.size - 1
  (wanted, got) = (sent[last], bytes.load_le64(8 * last))
  (zero_to_one, one_to_zero) = errors_by_bit(bytes, sent[..last])
  (
    zero_to_one + compare.rises([wanted], [got], 64),
    one_to_zero + compare.rises([got], [wanted], 64),
  )
}

// What population counts give for the words from `from` to `to`: the errors from 0 to 1, and all.
spec fn errors_by_word(bytes: [u8], sent: [u64], from: Int, to: Int) -> (Int, Int) {
  if not (0 <= from < to <= sent.size and 8 * to <= bytes.size) { return (0, 0) }
  got = bytes.load_le64(8 * (to - 1))
  wrong = got ^ sent[to - 1]
  (rises, total) = errors_by_word(bytes, sent, from, to - 1)
  (rises + (wrong & got).count_ones(), total + wrong.count_ones())
}

// They're what going a bit at a time would add.
proof fn more_words(bytes: [u8], sent: [u64], from: Int, to: Int) {
  require 0 <= from <= to <= sent.size, 8 * to <= bytes.size

  spec before = errors_by_bit(bytes, sent[..from])
  spec after = errors_by_bit(bytes, sent[..to])
  claim errors_by_word(bytes, sent, from, to)
    == (after.0 - before.0, after.0 + after.1 - before.0 - before.1)

  if to > from {
    more_words(bytes, sent, from, to - 1)
    (wanted, got) = (sent[to - 1], bytes.load_le64(8 * (to - 1)))
    compare.rises_by_count(wanted, got)
    compare.rises_by_count(got, wanted)
  }
}

// Whether each of the first `size` words has as many errors as its count says.
pub spec fn are_counts(bytes: [u8], sent: [u64], counts: [Count], size: Int) -> Bool {
  0 <= size <= counts.size
    and size <= sent.size
    and 8 * size <= bytes.size
    and every i in 0..size { counts[i] == (bytes.load_le64(8 * i) ^ sent[i]).count_ones() }
}

proof fn counts_add_up(bytes: [u8], sent: [u64], counts: [Count], size: Int) {
  require are_counts(bytes, sent, counts, size)
  claim counts[..size].sum() == errors_by_word(bytes, sent, 0, size).1

  if size > 0 { counts_add_up(bytes, sent, counts, size - 1) }
}

// Compares each row with the one in `sent`, while it generates the row that's `degree` further on.
simd fn compare_rows(
  bytes: [u8],
  pattern: Pattern,
  edit sent: [u64],
  edit counts: [Count],
) -> Errors {
  require bytes.size == 8 * counts.size, counts.size + max_degree * row_words <= sent.size
  require counts.size % group_words == 0
  claim (result.zero_to_one, result.one_to_zero) == errors_by_bit(bytes, sent[..counts.size])
  claim are_counts(bytes, sent, counts, counts.size) and result.total() == counts.sum()

  simd512.enable()
  (degree, tap, inversion) = (pattern.prbs.degree, pattern.prbs.tap, pattern.inversion())
  (near, ahead) = ((degree - tap) * row_words, degree * row_words)
  var totals = [0; row_words], rises = [0; row_words]
  for group in 0..counts.size / group_words {
    invariant rises.sum() == errors_by_bit(bytes, sent[..group * group_words]).0
    invariant totals.sum() == rises.sum() + errors_by_bit(bytes, sent[..group * group_words]).1
    invariant are_counts(bytes, sent, counts, group * group_words)

    for row in 0..group_words / row_words {
      invariant every k in 0..row_words {
        0 <= totals[k] <= 512 * group + 64 * row and 0 <= rises[k] <= 512 * group + 64 * row
      }

      invariant rises.sum() == errors_by_bit(bytes, sent[..group * group_words + row * row_words]).0
      invariant totals.sum()
        == rises.sum() + errors_by_bit(bytes, sent[..group * group_words + row * row_words]).1
      invariant are_counts(bytes, sent, counts, group * group_words + row * row_words)

      at = group * group_words + row * row_words
      count_row(bytes, sent, at, edit counts, edit totals, edit rises)
      proof more_words(bytes, sent, at, at + row_words)
      generate_row(edit sent, at, near, ahead, inversion)
    }
  }

  proof counts_add_up(bytes, sent, counts, counts.size)
  proof more_words(bytes, sent, 0, counts.size)
  Errors { zero_to_one: rises.sum(), one_to_zero: totals.sum() - rises.sum() }
}

// Adds each word's errors to its own lane of `totals`, and those from 0 to 1 to `rises`.
inline fn count_row(
  bytes: [u8],
  sent: [u64],
  at: Size,
  edit counts: [Count],
  edit totals: [Int; row_words],
  edit rises: [Int; row_words],
) {
  require at + row_words <= counts.size <= sent.size, bytes.size == 8 * counts.size
  claim (rises.sum() - old rises.sum(), totals.sum() - old totals.sum())
      == errors_by_word(bytes, sent, at, at + row_words) by {
    unfold errors_by_word(bytes, sent, at, at + row_words) 9
  }

  claim every k in 0..row_words {
    0 <= totals[k] - old totals[k] <= 64 and 0 <= rises[k] - old rises[k] <= 64
  }

  claim counts[..at] == old counts[..at]
  claim every i in at..at + row_words {
    counts[i] == (bytes.load_le64(8 * i) ^ sent[i]).count_ones()
  }

  var got = [u64(0); row_words], wrong = [u64(0); row_words]
  for k in 0..row_words { got[k] = bytes.load_le64(8 * at + 8 * k) }
  for k in 0..row_words { wrong[k] = got[k] ^ sent[at + k] }
  for k in 0..row_words { counts[at + k] = u8(wrong[k].count_ones()) }
  for k in 0..row_words { totals[k] += wrong[k].count_ones() }
  for k in 0..row_words { rises[k] += (wrong[k] & got[k]).count_ones() }
}

inline fn generate_row(edit sent: [u64], at: Size, near: Size, ahead: Size, inversion: u64) {
  require near <= ahead, row_words <= ahead, at + ahead + row_words <= sent.size
  claim sent[..at + row_words] == old sent[..at + row_words]

  var next = [u64(0); row_words]
  for k in 0..row_words { next[k] = sent[at + k] ^ sent[at + near + k] ^ inversion }
  for k in 0..row_words { sent[at + ahead + k] = next[k] }
}

// How many groups there are before the first in which 1,024 bits with soaring errors might end.
simd fn calm_groups(counts: [Count]) -> Size {
  claim result <= max(counts.size - counts_from, 0) / group_words

  simd512.enable()
  groups = (counts.size - counts_from) / group_words
  for group in 0..groups {
    at = counts_from + group * group_words
    near = counts[at - block_words..at + group_words]

    // A block lies within three rows, and those seldom have too many even together.
    var columns = [u8(0); group_words], sums = [u64(0); row_words], suspects: u8 = 0
    for k in 0..group_words { columns[k] = near[k] + near[k + 8] + near[k + 16] }
    for k in 0..row_words { sums[k] = byte_sum(columns.load_le64(8 * k)) }
    for k in 0..row_words {
      suspects |= if sums[k] >= soaring_errors { u8(1) << k } else { 0 }
    }

    if suspects != 0 and not is_calm(near) { return group }
  }

  groups
}

// The multiplication adds four 16-bit numbers up in its top 16 bits.
inline fn byte_sum(word: u64) -> u64 {
  pairs = (word & 0x00ff_00ff_00ff_00ff) + ((word >> 8) & 0x00ff_00ff_00ff_00ff)
  (pairs *% 0x0001_0001_0001_0001) >> 48
}

// A block lies within 17 words.
fn is_calm(counts: [Count]) -> Bool {
  var errors = 0
  for i, count in counts {
    errors += count
    if errors >= soaring_errors { return false }
    if i >= block_words { errors -= counts[i - block_words] }
  }

  true
}
