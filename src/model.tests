// The tracker at its plainest: a block at a time, with the whole capture in hand. However fast the
// real one goes, it has to give this account.
import ./bits
import ./bursts { Cluster }
import ./compare { block_bits }
import ./diagnosis { Finding, view_bits }
import ./history { Found, History }
import ./plain { Timed }
import ./prbs { Phase }
import ./samples { words_from }
import ./search
import ./tally { Tally }
import ./tracker { Setup, Tracker }
import ./trouble

type Model {
  setup: Setup,
  tally: Tally,
  history: History,
  phase: Phase? = none,
  wrong_at: List<Int> = [],
  misaligned_at: List<Int> = [],  // Slips, losses, and unaligned bits after the first lock.
  open_trouble_bits: Size = 0,
}

fn Model.add_unaligned(edit self, size: Size) {
  if @history.first_lock is not none {
    for i in 0..size { @misaligned_at.push(@tally.received + i) }
  }

  @tally.add_unaligned(size)
}

fn Model.hunt(edit self, received: [u64], size: Size, is_end: Bool) {
  seed = search.find_seed(received[..size / 64], @setup.pattern, is_end) else {
    @add_unaligned(if is_end { size } else { size - block_bits - 64 * search.look_back_words })
    return
  }

  sent = words_from(seed.phase.moved_by(-64 * seed.at), seed.end)
  (got, wanted) = (plain.bits_of(received[..seed.end]), plain.bits_of(sent))

  // It goes back as far as the bits fit, from the first right word, or after a loss the last word.
  (after_loss, first) = (@history.losses > 0, max(seed.at - search.look_back_words, 0))
  var anchor = if after_loss { seed.end - 1 } else { first }
  while not after_loss and received[anchor] != sent[anchor] { anchor += 1 }
  (from, to) = (64 * first, 64 * anchor)
  var start = to - plain.fitting_length(got[from..to].reversed(), wanted[from..to].reversed())

  is_prompt = @tally.received == @setup.skip and start < 64
  if is_prompt { start = 0 }
  if not after_loss and (not is_prompt or got[..64].all(bit => bit == got[0])) {
    while got[start..start + 64] != wanted[start..start + 64] { start += 1 }
  }

  phase = seed.phase.moved_by(start - 64 * seed.at)
  @add_unaligned(start)
  @history.add_lock(Found { at: @tally.received, phase })
  @phase = phase
}

fn Model.follow(edit self, received: [u64], size: Size, phase: Phase) {
  sent = words_from(phase, received.size)

  // These are the words of the next two blocks, and of the seam between them.
  is_calm = size >= 2 * block_bits and [(0, 16), (16, 32), (11, 21)].all(((from, to)) => {
    compare.count_errors(received[from..to], sent[from..to], 64 * (to - from)).total() < 32
  })

  finding = if is_calm {
    Finding { aligned_bits: block_bits, outcome: :steady }
  } else {
    diagnosis.diagnose(received, sent, size, phase.pattern.prbs)
  }

  aligned = finding.aligned_bits
  for word in 0..aligned.ceil_div(64) {
    if received[word] == sent[word] { continue }
    for at in 64 * word..min(64 * word + 64, aligned) {
      if bits.is_set(received, at) != bits.is_set(sent, at) { @wrong_at.push(@tally.received + at) }
    }
  }

  @tally.add_compared(aligned, compare.count_errors(received, sent, aligned))
  if finding.outcome != :steady { @misaligned_at.push(@tally.received) }
  match finding.outcome {
    :steady => {
      @phase = phase.moved_by(aligned)
      if aligned == size {
        @open_trouble_bits = trouble.open_bits(received, sent, size, phase.pattern.prbs)
      }
    }
    :slip(slip) => {
      @history.add_slip(@tally.received, slip)
      @add_unaligned(slip.added_bits())
      @phase = phase.moved_by(aligned + slip.dropped_bits())
    }
    :lost => {
      @history.add_loss(@tally.received)
      @phase = none
    }
  }
}

fn run(bytes: [u8], setup: Setup) -> Model {
  var model = Model { setup, tally: Tally.new(), history: History.new(setup.max_listed) }
  var received = List.filled(view_bits / 64 + 2, u64(0))
  model.tally.add_unaligned(min(setup.skip, 8 * bytes.size))
  while model.tally.received < 8 * bytes.size {
    at = model.tally.received
    size = min(8 * bytes.size - at, view_bits)
    bits.load(bytes[at / 8..], at % 8, setup.order, edit received)
    match model.phase {
      some(phase) => model.follow(received, size, phase)
      none => model.hunt(received, size, at + size == 8 * bytes.size)
    }
  }

  model
}

pub fn without_padding(bytes: [u8]) -> [u8] {
  bytes[..(bytes.find_last_where(byte => byte != 0) else -1) + 1]
}

// A History has no `==`, since it has a field that only proofs can read.
pub fn expect_same_history(a: History, b: History) {
  expect (a.first_lock, a.listed, a.unlisted) == (b.first_lock, b.listed, b.unlisted)
  expect (a.slips, a.bits_added, a.bits_dropped, a.losses)
    == (b.slips, b.bits_added, b.bits_dropped, b.losses)
}

// Expects a tracker that has been through these bytes to agree with the model in everything.
pub fn expect_account(tracked: Tracker, recorded: [u8]) {
  bytes = if tracked.setup.is_padded { without_padding(recorded) } else { recorded }
  expect tracked.padding_bits == 8 * (recorded.size - bytes.size)

  model = run(bytes, tracked.setup)
  expect tracked.tally == model.tally
  expect_same_history(tracked.history, model.history)

  if model.history.slips + model.history.losses == 0 {
    expect tracked.ending_errors == model.wrong_at.count(at => at >= 8 * bytes.size - 64)
    expect tracked.open_trouble_bits == model.open_trouble_bits
  }

  rule = tracked.setup.burst_rule
  wanted: List<Cluster> =
    plain.clusters(model.wrong_at, rule.gap).filter(group => group.errors >= rule.min_errors)
  found = tracked.bursts
  expect found.listed == wanted.first_items(tracked.setup.max_listed)
  expect (found.count, found.errors_in_bursts) == (wanted.size, wanted.sum(burst => burst.errors))
  expect found.longest == (wanted.map(burst => burst.length()).max() else 0)
  expect found.scattered_errors == model.wrong_at.size - found.errors_in_bursts

  if tracked.setup.line_rate is some(rate) and model.history.first_lock is some(lock) {
    timed = Timed { start: lock.at, wrong_at: model.wrong_at, misaligned_at: model.misaligned_at }
    judged = timed.judge(8 * bytes.size, rate.bits)
    plain.expect_seconds(tracked.seconds(), judged, tracked.setup.max_listed)
  } else {
    plain.expect_seconds(tracked.seconds(), [], 0)
  }
}
