// Tells bursts from scattered noise, by how close together the wrong bits are.
import ./compare

pub type Gap = Int where it >= 1, "has to be at least 1"
pub type MinErrors = Int where it >= 2, "has to be at least 2"

// A cluster of wrong bits ends at `gap` bits in a row with no error. It's a burst if it has at
// least `min_errors`, and otherwise its errors are scattered.
pub data Rule { gap: Gap = 16, min_errors: MinErrors = 4 }

// `first` and `last` are the positions in the capture of its first and last wrong bits.
pub data Cluster { first: Size, last: Size, errors: Size }

pub fn Cluster.length(self) -> Int { @last - @first + 1 }

pub type Bursts {
  pub readonly rule: Rule,
  max_listed: Size,
  open: Cluster? = none,
  pub readonly listed: List<Cluster> = [],  // The earliest ones.
  pub readonly count: Size = 0,
  pub readonly longest: Size = 0,
  pub readonly errors_in_bursts: Size = 0,
  pub readonly scattered_errors: Size = 0,
}

// All the errors that it has noted, with those of a cluster that isn't settled yet.
pub spec fn Bursts.errors(self) -> Int {
  @scattered_errors + @errors_in_bursts + (@open?.errors else 0)
}

// Whether every error so far is either scattered or in a burst.
pub spec fn Bursts.is_closed(self) -> Bool { @open is none }

pub fn Bursts.new(rule: Rule, max_listed: Size) -> Bursts { Bursts { rule, max_listed } }

// Ends the open cluster. Call this at the end of the capture, before reading the totals.
pub fn Bursts.close(edit self) {
  claim @errors() == (old self).errors() and @is_closed()

  cluster = @open.take() else return
  if cluster.errors < @rule.min_errors {
    @scattered_errors += cluster.errors
    return
  }

  @count += 1
  @errors_in_bursts += cluster.errors
  @longest = max(@longest, cluster.length())
  if @listed.size < @max_listed { @listed.push(cluster) }
}

// Whether an error at this position would join the open cluster.
pub inline fn Bursts.reaches(self, at: Size) -> Bool {
  @open is some(cluster) and at - cluster.last <= @rule.gap
}

inline fn Bursts.add_cluster(edit self, next: Cluster) {
  claim @errors() == (old self).errors() + next.errors

  if @reaches(next.first) and edit @open is some(cluster) {
    cluster.last = next.last
    cluster.errors += next.errors
    return
  }

  @close()
  @open = next
}

// Stretches each wrong bit over the `gap - 1` bits after it, so that a cluster is a run of ones.
inline fn joined_up(wrong: u64, gap: Gap) -> u64 {
  claim (wrong & ~result) == 0

  var joined = wrong, length = 1
  while length < min(gap, 64) {
    step = min(length, gap - length)
    joined |= joined >> step
    length += step
  }

  joined
}

proof fn run_ends_at_zero(wrong: u64, run: u64, end: Int) {
  require end == (~run).leading_zeros()
  claim if (wrong & ~run) == 0 {
    (wrong & compare.first_bits(min(end + 1, 64))) == (wrong & compare.first_bits(end))
  } by bits
}

// Notes the first run of `joined`, and returns where it ends. The word begins at position `start`.
inline fn Bursts.add_run(edit self, wrong: u64, joined: u64, start: Size) -> Int {
  require wrong != 0
  claim 0 <= result <= 64
  claim @errors() == (old self).errors() + (wrong & compare.first_bits(result)).count_ones()
  claim if (wrong & ~joined) == 0 {
    (wrong & compare.first_bits(min(result + 1, 64))) == (wrong & compare.first_bits(result))
  }

  first = wrong.leading_zeros()
  end = (~(joined | compare.first_bits(first))).leading_zeros()
  proof run_ends_at_zero(wrong, joined | compare.first_bits(first), end)
  members = wrong & compare.first_bits(end)
  last = 63 - members.trailing_zeros()
  @add_cluster(Cluster { first: start + first, last: start + last, errors: members.count_ones() })
  end
}

// Notes the first cluster of a word's wrong bits, and returns how many bits that settles.
pub inline fn Bursts.add_first_cluster(edit self, wrong: u64, start: Size) -> Int {
  claim 0 <= result <= 64
  claim @errors() == (old self).errors() + (wrong & compare.first_bits(result)).count_ones()

  if wrong == 0 {
    64
  } else {
    min(@add_run(wrong, joined_up(wrong, @rule.gap), start) + 1, 64)
  }
}

pub inline fn Bursts.add_word(edit self, wrong: u64, start: Size) {
  claim @errors() == (old self).errors() + wrong.count_ones()

  if wrong == 0 { return }

  joined = joined_up(wrong, @rule.gap)
  var left = wrong
  while left != 0 {
    invariant @errors() + left.count_ones() == (old self).errors() + wrong.count_ones()

    run = compare.first_bits(@add_run(left, joined, start))
    proof compare.count_in_parts(left, run)
    left &= ~run
  }
}

// Takes in the bursts that come next. No cluster may span the two.
pub fn Bursts.append(edit self, later: Bursts) {
  claim @errors() == (old self).errors() + later.errors()

  @close()
  @open = later.open
  @listed.extend(later.listed.first_items(@max_listed - @listed.size))
  @count += later.count
  @longest = max(@longest, later.longest)
  @errors_in_bursts += later.errors_in_bursts
  @scattered_errors += later.scattered_errors
}

// Counts errors that are known to be in no burst.
pub fn Bursts.add_scattered(edit self, errors: Size) { @scattered_errors += errors }

// Notes the errors in the first `size` bits, which begin at position `start` of the capture.
pub simd fn Bursts.scan(edit self, received: [u64], sent: [u64], size: Size, start: Size) {
  require size <= 64 * received.size, received.size == sent.size
  claim @errors() == (old self).errors() + compare.differences(received, sent, size)

  whole_words = size / 64
  for first in 0..whole_words by compare.block_words {
    // It has noted each error in the blocks so far.
    invariant @errors()
      == (old self).errors() + compare.differences(received, sent, 64 * min(first, whole_words))

    end = min(first + compare.block_words, whole_words)
    if end - first == compare.block_words and compare.block_errors(received, sent, first) == 0 {
      proof compare.no_differences(received, sent, first, end)
      continue
    }

    for i in first..end {
      invariant @errors() == (old self).errors() + compare.differences(received, sent, 64 * i)

      proof compare.differences_in_word(received, sent, i, 64)
      @add_word(received[i] ^ sent[i], start + 64 * i)
    }
  }

  if size % 64 > 0 {
    proof compare.differences_in_word(received, sent, whole_words, size % 64)
    wrong = (received[whole_words] ^ sent[whole_words]) & compare.first_bits(size % 64)
    @add_word(wrong, start + 64 * whole_words)
  }
}
