// Finds the bursts in a calm stretch without visiting its scattered errors.
//
// A burst begins with a chain of errors that are close together. Words in which one could begin are
// picked out by their counts of errors, and then tested for a chain side by side. Only clusters
// that have one are measured. Each stage is a loop of its own, which keeps its branches
// predictable.
import masks
import cpu/simd512
import ./bins { Bins }
import ./bits { BitOrder }
import ./bursts { Bursts, Rule }
import ./compare { first_bits }
import ./sweep { Count, group_words, window_groups }

part proofs/sieve

// How many words are tested for a chain at once.
const lanes = 32

// Received bytes, the words that were sent in their place, and the errors in each of those. The
// first `size` words are to be sieved, and begin at position `start` of the capture. There's at
// least one more, which keeps their alignment.
pub data Window {
  bytes: [u8],
  sent: [u64],
  counts: [Count],
  order: BitOrder,
  size: Size,
  start: Size,
}

inline fn Window.wrong(self, word: Int) -> u64 { @bytes.load_le64(8 * word) ^ @sent[word] }

// The wrong bits among the 64 from bit `at`, up to the end of the words that are sieved.
inline fn Window.wrong_from(self, at: Size) -> u64 {
  pair = [bits.reorder(@wrong(at / 64), @order), bits.reorder(@wrong(at / 64 + 1), @order)]
  bits.word_at(pair, at % 64) & first_bits(min(64 * @size - at, 64))
}

// Notes which second each of the window's `errors` is in.
pub simd fn Window.bin_errors(self, errors: Size, edit bins: Bins) {
  claim bins.adds(old bins, errors)

  bins.add(@start, 64 * @size, errors, word => bits.reorder(@wrong(word), @order))
}

pub type Sieve {
  picked: List<u16>,
  heads: List<u64>,  // The wrong bits of each picked word, and later those that begin a chain.
  tails: List<u64>,  // The wrong bits of the word after it.
}

pub fn Sieve.new() -> Sieve {
  size = window_groups * group_words + lanes
  Sieve { picked: List.filled(size, 0), heads: List.filled(size, 0), tails: List.filled(size, 0) }
}

// Notes the window's `errors`, each as part of a burst or as scattered.
pub simd fn Sieve.sift(edit self, window: Window, errors: Size, edit bursts: Bursts) {
  proved require sweep.are_counts(window.bytes, window.sent, window.counts, window.size)
  proved require window.size % group_words == 0 and errors == window.counts[..window.size].sum()
  claim bursts.errors() == (old bursts).errors() + errors

  simd512.enable()

  // As many of a burst's first errors as are sure to end by the word after they begin.
  chain_length = min(bursts.rule.min_errors, 64 / bursts.rule.gap + 1)
  size = pick(window.counts[..window.size + 1], u8(chain_length), edit @picked)
  if chain_length == 1 {
    // The gap is over a word long, so no error can be passed over.
    for i, word in @picked[..size] {
      invariant bursts.errors()
        == (old bursts).errors() + errors_in(window.counts[..window.size + 1], @picked, i)

      proof bits.reorder_keeps_count(window.wrong(word), window.order)
      wrong = bits.reorder(window.wrong(word), window.order)
      bursts.add_word(wrong, window.start + 64 * Int(word))
    }

    return
  }

  gather(window, @picked[..size], edit @heads[..size], edit @tails[..size])
  padded = size.round_up(lanes)
  @heads[size..padded].fill(0)
  keep_chains(edit @heads[..padded], @tails[..padded], window.order, bursts.rule.gap, chain_length)

  var at: Size = 0, noted = 0
  if bursts.reaches(window.start) { noted += note_cluster(window, edit at, edit bursts) }
  for from in 0..size by lanes {
    invariant bursts.errors() == (old bursts).errors() + noted

    row = @heads[from..from + lanes]
    var flags = u64(masks.bitmask_x32(k => row[k] != 0))
    while flags != 0 {
      invariant bursts.errors() == (old bursts).errors() + noted

      lane = flags.trailing_zeros()
      flags = masks.clear_first_set_bit(flags)
      word_start = 64 * Int(@picked[from + lane])
      loop {
        invariant bursts.errors() == (old bursts).errors() + noted

        chains = row[lane] & ~first_bits((at - word_start).clamp(0, 64))
        if chains == 0 { break }
        at = word_start + chains.leading_zeros()
        noted += note_cluster(window, edit at, edit bursts)
      }
    }
  }

  bursts.add_scattered(errors - noted)
}

// Notes the cluster at bit `at` and moves past it. Returns how many errors that took in.
inline fn note_cluster(window: Window, edit at: Size, edit bursts: Bursts) -> Int {
  claim bursts.errors() == (old bursts).errors() + result

  var errors = 0
  loop {
    wrong = window.wrong_from(at)
    taken = bursts.add_first_cluster(wrong, window.start + at)
    errors += (wrong & first_bits(taken)).count_ones()
    at += taken
    if at >= 64 * window.size or not bursts.reaches(window.start + at) { return errors }
  }
}

// The errors in the first `size` of the picked words.
spec fn errors_in(counts: [Count], picked: [u16], size: Int) -> Int {
  picked[..size.clamp(0, picked.size)].sum(word => Int(counts.get(word) else 0))
}

// Lists the words that have `least` errors along with the next, and returns how many there are.
inline fn pick(counts: [Count], least: u8, edit picked: [u16]) -> Size {
  proved require counts.size % group_words == 1
  claim result <= picked.size and every word in picked[..result] { word < counts.size - 1 }
  claim if least <= 1 {
    errors_in(counts, picked, result) == counts[..counts.size - 1].sum()
  }

  groups = (counts.size - 1) / group_words
  var flags = [u64(0); window_groups], any_flags: u64 = 0
  for group in 0..groups {
    invariant every done in 0..group { flags_errors(counts, least, done, flags[done]) }
    invariant if least <= 1 and any_flags == 0 { counts[..group * group_words].sum() == 0 }

    near = counts[group * group_words..(group + 1) * group_words + 1]
    flags[group] = masks.bitmask_x64(k => near[k] + near[k + 1] >= least)
    any_flags |= flags[group]
  }

  if any_flags == 0 { return 0 }

  var size: Size = 0
  for group in 0..groups {
    invariant if least <= 1 {
      errors_in(counts, picked, size) == counts[..group * group_words].sum()
    }

    // They're written eight at a time, and any extra ones are written over, to save branches.
    var left = flags[group], to = size
    size += left.count_ones()
    proof passes_clean_words(counts, least, group, left, 0, left.trailing_zeros())
    loop {
      edit eight = picked[to..to + 8]
      for k in 0..8 {
        invariant is_listed(counts, least, group, flags[group], left, picked, to + k, size)

        spec before = picked
        eight[k] = u16(group * group_words + left.trailing_zeros())
        proof lists_one_more(counts, least, group, flags[group], left, before, picked, to + k, size)
        left = masks.clear_first_set_bit(left)
      }

      to += 8
      if to >= size { break }
    }
  }

  size
}

fn gather(window: Window, picked: [u16], edit heads: [u64], edit tails: [u64]) {
  require heads.size == picked.size, tails.size == picked.size
  require window.size < window.sent.size, 8 * window.size + 8 <= window.bytes.size

  for i, word in picked {
    if word >= window.size { panic("only the window's words are picked") }
    (heads[i], tails[i]) = (window.wrong(word), window.wrong(Int(word) + 1))
  }
}

// Leaves in `heads` the errors that begin a chain of this length.
inline fn keep_chains(edit heads: [u64], tails: [u64], order: BitOrder, gap: Int, length: Int) {
  require heads.size == tails.size, heads.size % lanes == 0

  for from in 0..heads.size by lanes {
    var head = [u64(0); lanes], tail = [u64(0); lanes]
    if order is :msb_first {
      for k in 0..lanes { head[k] = bits.reorder(heads[from + k], :msb_first) }
      for k in 0..lanes { tail[k] = bits.reorder(tails[from + k], :msb_first) }
    } else {
      for k in 0..lanes { head[k] = bits.reorder(heads[from + k], :lsb_first) }
      for k in 0..lanes { tail[k] = bits.reorder(tails[from + k], :lsb_first) }
    }

    // Each round keeps the errors that have a kept one within the gap after them.
    var high = copy head, low = copy tail
    for _ in 1..length {
      var reach = 1
      while reach < gap {
        step = min(reach, gap - reach)
        for k in 0..lanes { high[k] |= (high[k] <<% step) | (low[k] >> (64 - step)) }
        for k in 0..lanes { low[k] |= low[k] <<% step }
        reach += step
      }

      for k in 0..lanes { high[k] = head[k] & ((high[k] <<% 1) | (low[k] >> 63)) }
      for k in 0..lanes { low[k] = tail[k] & (low[k] <<% 1) }
    }

    for k in 0..lanes { heads[from + k] = high[k] }
  }
}
