// Works out why errors have soared: a burst, a slip to a nearby alignment, or a loss of alignment.
//
// It goes through the words in order, and keeps the lead that each nearby alignment has built up
// over the current one, in errors saved. That's the cumulative sum test for a change.
//
// These terms are used here, in trouble.stet and in the tracker:
// - calm: a block has too few errors to need a diagnosis. It's counted once the next is calm.
// - steady: a diagnosis found no slip or loss, so the bits keep their alignment, however many are
//   wrong.
// - settled: a word fits, and no other alignment has a lead. A slip is placed from the last one.
// - foreign: a word's errors look like those of a dead line or a jump, however few they are.
// - wary: a count of errors takes foreign words to be at least half wrong. A plain count doesn't.
// - clear: by the wary count, the words up to this one agree with the pattern well enough to end
//   any trouble. Unlike settling, that takes several words. A loss is placed from the last one.
import ./bits
import ./compare { block_words }
import ./prbs { Pattern, Prbs }
import ./trouble { Agreement, Trouble, WaryCount }

pub const max_slip_bits = 16

// A word with this many errors doesn't fit. More don't count against an alignment, so none can gain
// a lead by chance in a burst, where they're all wrong about half the time.
const misfit_errors = 16

// The lead that shows a slip, which takes at least two words that fit.
const slip_lead = 32

// The most that a diagnosis looks at.
pub const view_bits = 8192

// Trouble that starts in this many words is decided within the view, since that takes at most 87.
const decided_words = 32

pub type SlipSize = Int where 1 <= it <= max_slip_bits
pub type Slip = added(SlipSize) | dropped(SlipSize)

pub fn Slip.added_bits(self) -> Size {
  if self is :added(count) { count } else { 0 }
}

pub fn Slip.dropped_bits(self) -> Size {
  if self is :dropped(count) { count } else { 0 }
}

// What comes after the bits that keep the current alignment.
pub type Outcome = steady | slip(Slip) | lost

// The bit where a slip or loss is placed counts as misaligned, and so does any other that it adds.
pub fn Outcome.misaligned_bits(self) -> Size {
  match self {
    :steady => 0
    :slip(slip) => max(slip.added_bits(), 1)
    :lost => 1
  }
}

pub data Finding { aligned_bits: Size, outcome: Outcome }

inline fn cost(received: u64, sent: u64) -> Int {
  min((received ^ sent).count_ones(), misfit_errors)
}

// Two places in a sequence differ by a third, which may be sparse. So errors that are themselves a
// piece of the sequence come from elsewhere in it, and don't fit however few they are.
//
// Unlike `trouble.is_foreign`, this allows no stray bit. It judges each word alone, so a looser
// test would take some noise for a jump, and cost a real slip its lead.
inline fn slip_cost(received: u64, sent: u64, prbs: Prbs) -> Int {
  if Pattern { prbs }.has(received ^ sent) { misfit_errors } else { cost(received, sent) }
}

// What a word adds to the lead of an alignment that it costs `other`. If it's exactly right there
// and not at the current one, it counts in full, however few bits the two differ in.
inline fn lead_gain(current: Int, other: Int) -> Int {
  // This is kept apart from the test of `other`, since it's the same for every alignment.
  full = if current > 0 { misfit_errors } else { 0 }
  if other == 0 { full } else { current - other }
}

inline fn shifted(word: u64, next: u64, count: Int) -> u64 {
  require 1 <= count <= max_slip_bits

  (word <<% count) | (next >> (64 - count))
}

// The lead of each nearby alignment over the current one. Item k is for a slip of k + 1 bits.
type Leads {
  added: [Int; max_slip_bits] = [0; max_slip_bits],
  dropped: [Int; max_slip_bits] = [0; max_slip_bits],
}

spec fn Leads.are_at_most(self, most: Int) -> Bool {
  every k in 0..max_slip_bits { 0 <= @added[k] <= most and 0 <= @dropped[k] <= most }
}

// Takes word `i`, and returns the best lead.
inline fn Leads.add_word(edit self, received: [u64], sent: [u64], i: Size, prbs: Prbs) -> Int {
  // This shows that `+%` never wraps. With `+`, the leads keep a guard and aren't vectorized.
  proved require @are_at_most(misfit_errors * i)
  claim @are_at_most(misfit_errors * (i + 1))

  (got, next_got, wanted, next_wanted) = (received[i], received[i + 1], sent[i], sent[i + 1])
  current = cost(got, wanted)
  var best = 0
  for k in 0..max_slip_bits {
    if_added = slip_cost(shifted(got, next_got, k + 1), wanted, prbs)
    if_dropped = slip_cost(got, shifted(wanted, next_wanted, k + 1), prbs)
    @added[k] = max(@added[k] +% lead_gain(current, if_added), 0)
    @dropped[k] = max(@dropped[k] +% lead_gain(current, if_dropped), 0)
    best = max(best, max(@added[k], @dropped[k]))
  }

  best
}

// The smallest slip that has this lead.
fn Leads.leader(self, lead: Int) -> Slip {
  for k in 0..max_slip_bits {
    if @dropped[k] == lead { return :dropped(k + 1) }
    if @added[k] == lead { return :added(k + 1) }
  }

  panic("the best lead is one of the leads")
}

type SlipWatch {
  prbs: Prbs,
  leads: Leads = Leads {},
  best_lead: Int = 0,
  settled: Size = 0,  // The latest word that's settled. A slip is placed after its first bit.
  // A lead can come by chance in the midst of a loss, so the first slip waits until that's ruled
  // out.
  held: Finding? = none,
}

// Takes word `i`, and returns the slip that's held once the leading alignment is beyond chance.
inline fn SlipWatch.add_word(edit self, received: [u64], sent: [u64], i: Size) -> Finding? {
  proved require @leads.are_at_most(misfit_errors * i)

  @best_lead = @leads.add_word(received, sent, i, @prbs)
  if @best_lead == 0 and cost(received[i], sent[i]) < misfit_errors { @settled = i }
  if @best_lead < slip_lead { return none }

  slip = @leads.leader(@best_lead)
  at = slip_position(received, sent, 64 * @settled, 64 * (i + 1), slip)
  if @held is none { @held = Finding { aligned_bits: at, outcome: :slip(slip) } }
  if follows_slip(received, sent, at, 64 * (i + 1), slip, @prbs) { @held } else { none }
}

// Looks at the first `size` bits, and takes fewer than `view_bits` for the end of the capture.
pub simd fn diagnose(received: [u64], sent: [u64], size: Size, prbs: Prbs) -> Finding {
  require size >= 1, size / 64 + 2 <= received.size, received.size == sent.size
  claim 1 <= result.aligned_bits <= size
  claim if result.outcome is :slip(slip) { result.aligned_bits + slip.added_bits() <= size }

  var slips = SlipWatch { prbs }, trouble = Trouble.new(prbs), last_clear = 0
  for i in 0..(min(size, view_bits) - max_slip_bits) / 64 {
    // No word adds more than a misfit to a lead, so none can overflow.
    invariant slips.leads.are_at_most(misfit_errors * i)

    if slips.add_word(received, sent, i) is some(slip) { return slip }
    match trouble.add_word(received[i] ^ sent[i]) {
      :clear => {
        if slips.held is some(slip) { return slip }

        // A slip may hide in this word's last bits, so it's left for the next look.
        if slips.best_lead == 0 and i >= block_words {
          return Finding { aligned_bits: 64 * i, outcome: :steady }
        }

        last_clear = i
      }
      :unsure => {}
      :lost => {
        at = loss_position(received, sent, last_clear, i)
        return Finding { aligned_bits: at, outcome: :lost }
      }
    }
  }

  aligned_bits = if size < view_bits { size } else { 64 * decided_words }
  slips.held else Finding { aligned_bits, outcome: :steady }
}

// The earliest place that leaves the fewest errors if the slip happened there. It's after `from`,
// so that the tracker always moves on.
fn slip_position(received: [u64], sent: [u64], from: Size, to: Size, slip: Slip) -> Size {
  require from < to
  claim from < result <= to

  (added, dropped) = (slip.added_bits(), slip.dropped_bits())
  var position = from + 1, saved = 0, most_saved = 0
  for at in from + 1..to {
    is_wrong_before = bits.is_set(received, at) != bits.is_set(sent, at)
    is_wrong_after = bits.is_set(received, at + added) != bits.is_set(sent, at + dropped)
    saved += Int(is_wrong_after) - Int(is_wrong_before)
    if saved > most_saved { (position, most_saved) = (at + 1, saved) }
  }

  position
}

// Whether some of these bits agree with the slip's alignment by more than chance.
fn follows_slip(
  received: [u64],
  sent: [u64],
  from: Size,
  to: Size,
  slip: Slip,
  prbs: Prbs,
) -> Bool {
  var agreement = Agreement.new(), count = WaryCount.new(prbs)
  for at in from..to - 63 by 64 {
    got = bits.word_at(received, at + slip.added_bits())
    agreement.add_word(count.next(got ^ bits.word_at(sent, at + slip.dropped_bits())))
    if agreement.is_beyond_chance() { return true }
  }

  false
}

// The place where the words from `from` to `to` stop fitting. Their first bit is taken to be right,
// so that the tracker always moves on.
fn loss_position(received: [u64], sent: [u64], from: Size, to: Size) -> Size {
  require from < to
  claim 1 <= result <= 64 * to

  length = compare.fitting_length(to - from, i => {
    (received[from + i] ^ sent[from + i]) & ~compare.first_bits(Int(i == 0))
  })

  64 * from + max(length, 1)
}
