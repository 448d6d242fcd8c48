// The fast lane: counts the errors in a calm stretch straight from the capture's bytes.
//
// Words here are eight bytes as they lie in the capture. The pattern is generated in that same
// layout, so no received bit has to be moved.
import cpu/simd512
import ./bins { Bins }
import ./bits { BitOrder }
import ./bursts { Bursts }
import ./by_bit { Counts, unpack }
import ./compare { Errors, block_words, soaring_errors }
import ./prbs { Pattern, Phase }
import ./sieve { Sieve }

part proofs/sweep

// A row is one vector, and a group has as many words as a vector has bytes.
const row_words = 8
pub const row_bytes = 8 * row_words
pub const group_words = 64
pub const group_bytes = 8 * group_words

// A sweep goes on until it meets trouble, or fewer bytes than this are left.
pub const min_bytes = 2 * group_bytes

// A window's received and sent bytes fit in a first-level cache together.
pub const window_groups = 32

// The pattern is generated from this many rows, at most.
const max_degree = 31

// Counts of errors start this far into their list, after zeros that stand for the words before.
const counts_from = group_words

// The errors in a word.
pub type Count = u8 where it <= 64

// A stretch of `size` bytes, in which no 1,024 bits have soaring errors. Nor do any that end in the
// `group_bytes` after it. So the tracker keeps its alignment there, wherever its blocks begin.
pub data Swept { size: Size, errors: Errors, next: Phase }

pub type Sweeper {
  pub readonly pattern: Pattern,
  pub readonly order: BitOrder,
  sent: List<u64>,
  counts: List<Count>,
  sieve: Sieve,
  next: ProofOnly<Phase?> = proof_only(none),
}
  // Once it has swept, `sent` starts with the pattern's next `degree` rows.
  claim match @next {
    some(phase) => phase.pattern == @pattern and is_laid(@sent, phase, @order, lead_size(@pattern))
    none => @sent.first() == 0
  }
  claim every method { @pattern == old @pattern and @order == old @order }

pub fn Sweeper.new(pattern: Pattern, order: BitOrder) -> Sweeper {
  claim result.pattern == pattern and result.order == order

  window_words = (window_groups + 1) * group_words
  Sweeper {
    pattern,
    order,
    sent: List.filled(window_words + max_degree * row_words, u64(0)),
    counts: List.filled(counts_from + window_words, 0),
    sieve: Sieve.new(),
  }
}

// Compares `bytes` with the pattern from `phase` on, for as long as they're calm. They begin at bit
// `start` of the capture.
pub fn Sweeper.sweep(
  edit self,
  bytes: [u8],
  phase: Phase,
  start: Size,
  edit bursts: Bursts,
  edit bins: Bins,
) -> Swept {
  proved require phase.pattern == @pattern
  claim result.size == 0 or result.size < bytes.size
  claim bursts.errors() == (old bursts).errors() + result.errors.total()
  claim bins.adds(old bins, result.errors.total())

  // Its counts are a bit-by-bit comparison of just the bytes that it takes.
  claim Counts.of(result.errors) == by_bit.errors(unpack(bytes[..result.size], @order), phase)
  claim result.next == phase.after(8 * result.size)

  lead_words = @pattern.prbs.degree * row_words
  proof resumes(@sent, @next, @order, phase)
  if @phase() != phase {
    phase.fill(edit @sent[..lead_words])
    spec filled = @sent[..lead_words]
    bits.reorder_all(edit @sent[..lead_words], @order)
    prove every i in 0..lead_words { @sent[i] == laid(phase, @order, i) } by {
      reordered_is_laid(phase, @order, i, filled[i])
      prove bits.is_reordered(@sent[i], filled[i], @order)
    }
  }

  @next = proof_only(phase)
  var at: Size = 0, errors = Errors {}
  while bytes.size - at >= min_bytes {
    invariant @next == phase.after(8 * at) and @pattern == old @pattern and @order == old @order
    invariant Counts.of(errors) == by_bit.errors(unpack(bytes[..at], @order), phase)

    clean = @pass_clean_groups(bytes[at..])
    proof goes_on(bytes, @order, phase, at, bytes[at..], clean)
    at += clean
    groups = min((bytes.size - at) / group_bytes - 1, window_groups)
    window = bytes[at..at + (groups + 1) * group_bytes]
    (size, found) = @sweep_window(window, start + 8 * at, edit bursts, edit bins)
    proof goes_on(bytes, @order, phase, at, window, size)
    at += size
    errors = errors.plus(found)
    if size < groups * group_bytes { break }
  }

  next = @phase() else panic("the generator only makes the pattern")
  proof resumes(@sent, @next, @order, next)
  Swept { size: at, errors, next }
}

fn Sweeper.phase(self) -> Phase? { @pattern.phase_of(bits.reorder(@sent[0], @order)) }

// Returns how many bytes at the start have no error at all, short of the last few groups of them.
fn Sweeper.pass_clean_groups(edit self, bytes: [u8]) -> Size {
  proved require @next is not none
  spec phase = old @next else never
  claim result <= max(bytes.size - min_bytes, 0) and @next == phase.after(8 * result)
  claim by_bit.errors(unpack(bytes[..result], @order), phase) == Counts {}

  lead_words = @pattern.prbs.degree * row_words
  clean = clean_bytes(bytes, @sent[..lead_words], @pattern)
  size = max(clean - max(8 * lead_words, min_bytes), 0).round_down(group_bytes)
  if size > 0 {
    spec words = words_of(bytes)
    proof rule_gives_pattern(words, phase, @order, clean / 8)
    proof right_words_have_no_errors(bytes, words, size / 8)
    proof errors_as_laid(bytes, words, phase, @order, size / 8)
    for i in 0..lead_words { @sent[i] = bytes.load_le64(size + 8 * i) }
    proof moves_up(words, @sent, phase, @order, size / 8)
    @next = proof_only(phase.after(8 * size))
  }

  size
}

// Once the `lead` has arrived intact, bytes are the pattern for as long as they obey its rule.
simd fn clean_bytes(bytes: [u8], lead: [u64], pattern: Pattern) -> Size {
  proved require lead.size == lead_size(pattern)
  claim result <= bytes.size and result % 8 == 0
  claim if result > 0 {
    lead.is_prefix_of(words_of(bytes)) and follows_rule(words_of(bytes), pattern, result / 8)
  }

  simd512.enable()
  lead_bytes = 8 * lead.size
  if bytes.size < lead_bytes { return 0 }

  spec words = words_of(bytes)
  var wrong: u64 = 0
  for i, word in lead {
    invariant if wrong == 0 {
      every done in 0..i { lead[done] == words[done] }
    }

    wrong |= word ^ bytes.load_le64(8 * i)
  }

  if wrong != 0 { return 0 }

  (tap_bytes, inversion) = (pattern.prbs.tap * row_bytes, pattern.inversion())
  var at = lead_bytes
  while at + group_bytes <= bytes.size {
    invariant lead_bytes <= at <= bytes.size
      and at % 8 == 0
      and follows_rule(words, pattern, at / 8)

    here = bytes[at..at + group_bytes]
    far = bytes[at - lead_bytes..at - lead_bytes + group_bytes]
    near = bytes[at - tap_bytes..at - tap_bytes + group_bytes]
    var breaks: u64 = 0
    for i in 0..group_words {
      invariant if breaks == 0 { follows_rule(words, pattern, at / 8 + i) }

      prove here.load_le64(8 * i) == words[at / 8 + i]
      prove far.load_le64(8 * i) == words[at / 8 + i - lead.size]
      prove near.load_le64(8 * i) == words[at / 8 + i - pattern.prbs.tap * row_words]
      breaks |= here.load_le64(8 * i) ^ far.load_le64(8 * i) ^ near.load_le64(8 * i) ^ inversion
    }

    if breaks != 0 { break }
    at += group_bytes
  }

  at
}

// Counts the calm groups at the start but the last of them, and returns their size and errors.
fn Sweeper.sweep_window(
  edit self,
  bytes: [u8],
  start: Size,
  edit bursts: Bursts,
  edit bins: Bins,
) -> (Size, Errors) {
  proved require bytes.size % group_bytes == 0, @next is not none
  spec phase = old @next else never
  claim result.0 <= max(bytes.size - group_bytes, 0) and @next == phase.after(8 * result.0)
  claim Counts.of(result.1) == by_bit.errors(unpack(bytes[..result.0], @order), phase)
  claim bursts.errors() == (old bursts).errors() + result.1.total()
  claim bins.adds(old bins, result.1.total())

  (words, usual) = (bytes.size / 8, bytes.size / 8 - group_words)
  var errors = @compare(bytes, 0, usual)
  spec early = @sent
  _ = @compare(bytes, usual, words)
  proof same_words_same_errors(bytes, early, bytes, @sent, usual)
  counted = max(calm_groups(@counts[..counts_from + words]) - 1, 0) * group_words
  if counted < usual { errors = @compare(bytes, 0, counted) }

  spec sent = @sent
  proof rule_gives_pattern(sent, phase, @order, counted + lead_size(@pattern))
  proof errors_as_laid(bytes, sent, phase, @order, counted)
  if errors.total() > 0 {
    window = sieve.Window {
      bytes,
      sent: @sent,
      counts: @counts[counts_from..],
      order: @order,
      size: counted,
      start,
    }

    @sieve.sift(window, errors.total(), edit bursts)
    window.bin_errors(errors.total(), edit bins)
  }

  @sent.copy_items(counted, 0, @pattern.prbs.degree * row_words)
  proof moves_up(sent, @sent, phase, @order, counted)
  @next = proof_only(phase.after(64 * counted))
  (8 * counted, errors)
}

fn Sweeper.compare(edit self, bytes: [u8], from: Size, to: Size) -> Errors {
  spec lead = lead_size(old @pattern)
  claim @next == old @next and @sent.size == old @sent.size and to + lead <= @sent.size
  claim every i in 0..from + lead { @sent[i] == (old @sent)[i] }
  claim @counts[..counts_from + from] == old @counts[..counts_from + from]
  claim if from == 0 {
    follows_rule(@sent, @pattern, to + lead)
      and Counts.of(result) == errors_by_bit(bytes, @sent, to)
      and are_counts(bytes, @sent, @counts[counts_from..], to)
      and result.total() == @counts[counts_from..][..to].sum()
  }

  errors = compare_rows(
    bytes[8 * from..8 * to],
    @pattern,
    edit @sent[from..],
    edit @counts[counts_from + from..counts_from + to],
  )

  proof if from == 0 {
    same_words_same_errors(bytes[..8 * to], @sent, bytes, @sent, to)
  }

  errors
}

// Whether each of the first `size` words has as many errors as its count says.
pub spec fn are_counts(bytes: [u8], sent: [u64], counts: [Count], size: Int) -> Bool {
  0 <= size <= counts.size
    and size <= sent.size
    and 8 * size <= bytes.size
    and every i in 0..size { counts[i] == (bytes.load_le64(8 * i) ^ sent[i]).count_ones() }
}

// Compares each row with the one in `sent`, while it generates the row that's `degree` further on.
simd fn compare_rows(
  bytes: [u8],
  pattern: Pattern,
  edit sent: [u64],
  edit counts: [Count],
) -> Errors {
  require bytes.size == 8 * counts.size, counts.size + max_degree * row_words <= sent.size
  require counts.size % group_words == 0
  claim Counts.of(result) == errors_by_bit(bytes, sent, counts.size)
  claim are_counts(bytes, sent, counts, counts.size) and result.total() == counts.sum()
  claim is_generated(sent, old sent, pattern, counts.size)

  simd512.enable()
  (degree, tap, inversion) = (pattern.prbs.degree, pattern.prbs.tap, pattern.inversion())
  (near, ahead) = ((degree - tap) * row_words, degree * row_words)
  var totals = [0; row_words], rises = [0; row_words]
  for group in 0..counts.size / group_words {
    invariant (rises.sum(), totals.sum()) == errors_by_word(bytes, sent, 0, group * group_words)
    invariant are_counts(bytes, sent, counts, group * group_words)
    invariant is_generated(sent, old sent, pattern, group * group_words)

    for row in 0..group_words / row_words {
      invariant every k in 0..row_words {
        0 <= totals[k] <= 512 * group + 64 * row and 0 <= rises[k] <= 512 * group + 64 * row
      }

      invariant (rises.sum(), totals.sum())
        == errors_by_word(bytes, sent, 0, group * group_words + row * row_words)
      invariant are_counts(bytes, sent, counts, group * group_words + row * row_words)
      invariant is_generated(sent, old sent, pattern, group * group_words + row * row_words)

      at = group * group_words + row * row_words
      count_row(bytes, sent, at, edit counts, edit totals, edit rises)
      spec before = sent
      generate_row(edit sent, at, near, ahead, inversion)
      proof one_more_row(bytes, old sent, before, sent, pattern, at)
    }
  }

  proof counts_add_up(bytes, sent, counts, counts.size)
  proof words_count_bits(bytes, sent, counts.size)
  Errors { zero_to_one: rises.sum(), one_to_zero: totals.sum() - rises.sum() }
}

// Adds each word's errors to its own lane of `totals`, and those from 0 to 1 to `rises`.
inline fn count_row(
  bytes: [u8],
  sent: [u64],
  at: Size,
  edit counts: [Count],
  edit totals: [Int; row_words],
  edit rises: [Int; row_words],
) {
  require at + row_words <= counts.size <= sent.size, bytes.size == 8 * counts.size
  claim (rises.sum() - old rises.sum(), totals.sum() - old totals.sum())
      == errors_by_word(bytes, sent, at, at + row_words) by {
    unfold errors_by_word(bytes, sent, at, at + row_words) 9
  }

  claim every k in 0..row_words {
    0 <= totals[k] - old totals[k] <= 64 and 0 <= rises[k] - old rises[k] <= 64
  }

  claim counts[..at] == old counts[..at]
  claim every i in at..at + row_words {
    counts[i] == (bytes.load_le64(8 * i) ^ sent[i]).count_ones()
  }

  var got = [u64(0); row_words], wrong = [u64(0); row_words]
  for k in 0..row_words { got[k] = bytes.load_le64(8 * at + 8 * k) }
  for k in 0..row_words { wrong[k] = got[k] ^ sent[at + k] }
  for k in 0..row_words { counts[at + k] = u8(wrong[k].count_ones()) }
  for k in 0..row_words { totals[k] += wrong[k].count_ones() }
  for k in 0..row_words { rises[k] += (wrong[k] & got[k]).count_ones() }
}

inline fn generate_row(edit sent: [u64], at: Size, near: Size, ahead: Size, inversion: u64) {
  require near <= ahead, row_words <= ahead, at + ahead + row_words <= sent.size
  claim sent[..at + ahead] == old sent[..at + ahead]
  claim every i in at..at + row_words {
    sent[i + ahead] == ((old sent)[i] ^ (old sent)[i + near] ^ inversion)
  }

  var next = [u64(0); row_words]
  for k in 0..row_words { next[k] = sent[at + k] ^ sent[at + near + k] ^ inversion }
  for k in 0..row_words { sent[at + ahead + k] = next[k] }
}

// How many groups there are before the first in which 1,024 bits with soaring errors might end.
simd fn calm_groups(counts: [Count]) -> Size {
  claim result <= max(counts.size - counts_from, 0) / group_words

  simd512.enable()
  groups = (counts.size - counts_from) / group_words
  for group in 0..groups {
    at = counts_from + group * group_words
    near = counts[at - block_words..at + group_words]

    // A block lies within three rows, and those seldom have too many even together.
    var columns = [u8(0); group_words], sums = [u64(0); row_words], suspects: u8 = 0
    for k in 0..group_words { columns[k] = near[k] + near[k + 8] + near[k + 16] }
    for k in 0..row_words { sums[k] = byte_sum(columns.load_le64(8 * k)) }
    for k in 0..row_words {
      suspects |= if sums[k] >= soaring_errors { u8(1) << k } else { 0 }
    }

    if suspects != 0 and not is_calm(near) { return group }
  }

  groups
}

// The multiplication adds four 16-bit numbers up in its top 16 bits.
inline fn byte_sum(word: u64) -> u64 {
  pairs = (word & 0x00ff_00ff_00ff_00ff) + ((word >> 8) & 0x00ff_00ff_00ff_00ff)
  (pairs *% 0x0001_0001_0001_0001) >> 48
}

// A block lies within 17 words.
fn is_calm(counts: [Count]) -> Bool {
  var errors = 0
  for i, count in counts {
    errors += count
    if errors >= soaring_errors { return false }
    if i >= block_words { errors -= counts[i - block_words] }
  }

  true
}
