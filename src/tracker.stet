// Follows the pattern through a capture, a window of bits at a time, and accounts for each bit.
import ./bins { Bins }
import ./bits { BitOrder }
import ./bursts { Bursts }
import ./by_bit { Counts, unpack }
import ./compare { block_bits, block_words, soaring_errors }
import ./diagnosis
import ./history { Found, History }
import ./line_rate { LineRate }
import ./padding
import ./prbs { Pattern, Phase }
import ./replay { Account }
import ./scout { Stretch }
import ./search { Lock }
import ./seconds { Seconds }
import ./sweep { Sweeper, Swept }
import ./tally { Tally }
import ./timer { Timer }
import ./trouble
import ./verdict { Evidence, ending_bits }

part proofs/tracker

// No decision looks further ahead than this, and none is made with less in view unless the capture
// ends there. So the results don't depend on how the input is cut into pieces.
const min_window_bits = diagnosis.view_bits

// The window doubles for as long as the pattern isn't found.
const max_window_bits = 65_536

// Sweeps that keep meeting trouble cost more than they save, so they begin at least this far apart.
const sweep_spacing_bits = 65_536

pub const min_feed_bytes = min_window_bits / 8 + 1

pub data Setup {
  pattern: Pattern,
  order: BitOrder = :msb_first,
  skip: Size = 0,  // Bits at the start that are left unaligned without a look.
  burst_rule: bursts.Rule = bursts.Rule {},
  max_listed: Size = 20,
  line_rate: LineRate? = none,
  is_padded: Bool = false,  // Zero bytes at the end are the recorder's, and aren't fed.
}

// The bytes of a capture that come before any padding.
pub spec fn Setup.unpadded(self, capture: [u8]) -> [u8] {
  capture[..if @is_padded { padding.unpadded_size(capture) } else { capture.size }]
}

pub type Tracker {
  pub readonly setup: Setup,
  pub readonly tally: Tally,
  pub readonly bursts: Bursts,
  pub readonly history: History,
  // The wrong bits among the last `ending_bits`, once a capture has ended with no slip or loss.
  pub readonly ending_errors: Size = 0,
  // The length of any trouble that isn't known to be over when the capture ends. It only
  // matters if padding follows.
  pub readonly open_trouble_bits: Size = 0,
  pub readonly padding_bits: Size = 0,  // They come after the tally's, and aren't in it.
  phase: Phase? = none,                 // What the next bit should be, if that's known.
  // How many more bits are known to keep that alignment. A block begins there.
  calm_bits: Size = 0,
  is_sweeping: Bool = false,
  next_sweep_at: Int = 0,
  window_bits: Size = min_window_bits,
  received: List<u64>,
  sent: List<u64>,
  sweeper: Sweeper,
  timer: Timer? = none,  // With a line rate, it starts at the first lock.
  // The bits that it has been given. Those after the tally's will be given again.
  capture: ProofOnly<List<Bool>> = proof_only([]),
}
  // The tally is a bit-by-bit comparison of the bits so far, at the alignments in the history.
  claim @tally.received <= @capture.size
    and Account.of(@tally) == replay.account(@capture[..@tally.received], @history.changes)
  claim @phase == replay.phase_at(@history.changes, @tally.received)
  claim replay.is_settled(@history.changes, @tally.received)
  claim if @history.first_lock is some(found) {
    @setup.skip <= found.at <= @tally.received
      and found.phase.pattern == @setup.pattern
      and (@phase is not none or @history.losses > 0)
  }
  // Each wrong bit is scattered or in a burst, unless it's in the cluster that's still open.
  claim @bursts.errors() == @tally.wrong.total()
  // The timer has had every wrong bit, and has nothing else against a link that kept its alignment.
  claim match @timer {
    none => @setup.line_rate is none or (@history.first_lock is none and @tally.wrong.total() == 0)
    some(timer) => @setup.line_rate == timer.rate
      and @history.first_lock?.at == timer.start
      and timer.errors() == @tally.wrong.total()
      and (timer.is_flawless() or @tally.wrong.total() + @history.slips + @history.losses > 0)
  }
  claim @sweeper.pattern == @setup.pattern and @sweeper.order == @setup.order
  claim if @phase is some(phase) { phase.pattern == @setup.pattern }
  claim every method { @setup == old @setup }

// The bits that are in the tally.
pub spec fn Tracker.seen(self) -> [Bool] { @capture[..@tally.received] }

// Whether those are the first bits of this capture.
pub spec fn Tracker.has_read(self, capture: [u8]) -> Bool {
  by_bit.has_at(capture, @setup.order, 0, @seen())
}

// Whether the tally is a bit-by-bit comparison of this whole capture, at the reported alignments.
// Any padding is left out of that, and counted apart.
pub spec fn Tracker.accounts_for(self, capture: [u8]) -> Bool {
  received = unpack(@setup.unpadded(capture), @setup.order)
  @tally.received == received.size
    and @tally.received + @padding_bits == 8 * capture.size
    and @seen() == received
    and Account.of(@tally) == replay.account(received, @history.changes)
}

// Whether every bit of this capture that isn't skipped or padding was compared with one unbroken
// run of the pattern, and the tally has all the errors that there are in it.
pub spec fn Tracker.is_one_run(self, capture: [u8]) -> Bool {
  received = unpack(@setup.unpadded(capture), @setup.order)
  @history.first_lock is some(found)
    and found.phase.pattern == @setup.pattern
    and found.at == @setup.skip
    and @setup.skip <= received.size
    and @tally.received - @tally.unaligned == received.size - @setup.skip
    and Counts.of(@tally.wrong) == by_bit.errors(received[@setup.skip..], found.phase)
}

// How many of the last `count` bits in the tally are wrong, at the reported alignments.
pub spec fn Tracker.errors_in_last(self, count: Int) -> Int {
  replay.errors_in_last(count, @seen(), @history.changes)
}

// Whether it has settled all that has to wait for the capture's end.
pub spec fn Tracker.is_finished(self) -> Bool {
  @bursts.is_closed()
    and if @history.slips + @history.losses == 0 { @ending_errors == @errors_in_last(64) }
}

// Two spare words let 64 bits be read from anywhere in a window.
inline fn words_for(size: Size) -> Size { size / 64 + 2 }

pub fn Tracker.new(setup: Setup) -> Tracker {
  claim result.setup == setup and result.tally.received == 0 and result.is_finished()
  claim result.padding_bits == 0

  Tracker {
    setup,
    tally: Tally.new(),
    bursts: Bursts.new(setup.burst_rule, setup.max_listed),
    history: History.new(setup.max_listed),
    received: List.filled(words_for(max_window_bits), u64(0)),
    sent: List.filled(words_for(min_window_bits), u64(0)),
    sweeper: Sweeper.new(setup.pattern, setup.order),
  }
}

// Takes the next bytes of the capture, and returns how many it's done with. Pass the rest again,
// with more after them. It needs `min_feed_bytes` to make progress, unless `is_last`.
//
// It returns early once it reaches byte `stop`, and it lands right on that if the link is calm.
pub fn Tracker.feed(edit self, bytes: [u8], is_last: Bool, stop: Size? = none) -> Size {
  require bytes.size > 0 or @tally.received % 8 == 0

  // The tally keeps in step with the bytes, and ends up with exactly their bits.
  claim result <= bytes.size and @tally.received / 8 == old @tally.received / 8 + result
  claim old @tally.received <= @tally.received <= 8 * (old @tally.received / 8 + bytes.size)
  claim if is_last and stop is none {
    @tally.received == 8 * (old @tally.received / 8 + bytes.size)
  }

  // Its last cluster is settled then too, and the errors of its ending are counted.
  claim if is_last and @tally.received == 8 * (old @tally.received / 8 + bytes.size) {
    @is_finished()
  }

  // It takes the bits in order, from the first that it hasn't had.
  claim @seen()
    == (old self).seen()
      + unpack(bytes, @setup.order)[
        old @tally.received % 8..@tally.received - old @tally.received / 8 * 8
      ]

  origin = @tally.received / 8 * 8
  end = min(stop else bytes.size, bytes.size)
  untouched = bytes[(@tally.received % 8).ceil_div(8)..]
  spec (first, fed) = (@tally.received, unpack(bytes, @setup.order))
  spec capture = @seen() + fed[first % 8..]
  @capture = proof_only(capture)
  loop {
    invariant first <= @tally.received <= origin + 8 * bytes.size

    if @is_sweeping and @tally.received % 8 == 0 and @tally.received - origin < 8 * end {
      (from, to) = ((@tally.received - origin) / 8, min(end + sweep.group_bytes, bytes.size))
      @sweep(bytes[from..to])
    }

    at = @tally.received - origin
    left = 8 * bytes.size - at
    if at >= 8 * end or (left < min_window_bits and not is_last) {
      if is_last and left == 0 { @finish(untouched) }
      return at / 8
    }

    size = min(left, @window_bits)
    bits.load(bytes[at / 8..], at % 8, @setup.order, edit @received[..words_for(size)])
    proof by_bit.loaded_words_are_packed(bytes, @setup.order, at, size, @received)
    @step(size, min(size, 8 * end - at), is_last and size == left)
  }
}

// Settles the last cluster, and counts the errors of the ending. `bytes` are the capture's last.
fn Tracker.finish(edit self, bytes: [u8]) {
  proved require 8 * bytes.size <= @tally.received
    and @seen()[@tally.received - 8 * bytes.size..] == unpack(bytes, @setup.order)
  claim @is_finished() and @tally == old @tally and @capture == old @capture

  @bursts.close()
  @ending_errors = 0
  if @history.slips + @history.losses > 0 { return }
  proof untroubled_ending(self)
  found = @history.first_lock else return

  // A lock needs three words, and only a slip or a loss ends a step within the last one.
  from = @tally.received - ending_bits
  if from < found.at or 8 * bytes.size < ending_bits {
    panic("an unbroken run's ending is compared in its last feed")
  }

  last_bytes = bytes[bytes.size - ending_bits / 8..]
  proof by_bit.unpack_a_part(bytes, @setup.order, bytes.size - 8, bytes.size)
  @ending_errors = count_ending(last_bytes, @setup.order, found.phase.moved_by(from - found.at))
}

fn count_ending(bytes: [u8], order: BitOrder, phase: Phase) -> Size {
  proved require 8 * bytes.size == ending_bits
  claim result == by_bit.errors(unpack(bytes, order), phase).total()

  var received = [u64(0); 2], sent = [u64(0); 2]
  bits.load(bytes, 0, order, edit received)
  phase.fill(edit sent)
  proof by_bit.errors_in_words(unpack(bytes, order), received, sent, phase)
  compare.count_errors(received, sent, ending_bits).total()
}

// Notes how many bytes of padding followed the last that were fed.
pub fn Tracker.set_padding(edit self, size: Size) { @padding_bits = 8 * size }

// Takes a scout's word for the bits that come next, if they're what it saw. If not, they'll have to
// be fed.
pub fn Tracker.pass_over(edit self, stretch: Stretch) {
  claim (@tally.received == old @tally.received
      and @seen() == (old self).seen()
      and @bursts == old @bursts
      and @is_finished() == (old self).is_finished())
    or (old @tally.received == stretch.start
      and @tally.received == stretch.end()
      and @seen() == (old self).seen() + stretch.seen)

  claim every capture: List<u8> {
    if (old self).has_read(capture) and stretch.is_from(capture, @setup.order) {
      @has_read(capture)
    }
  }

  if @tally.received != stretch.start or @phase != stretch.phase { return }
  if @bursts.reaches(stretch.start + 64) { return }

  spec given = @seen() + stretch.seen
  proof replay.stays_aligned(given, @history.changes, stretch.start, stretch.end(), stretch.phase)
  @capture = proof_only(given)
  @bursts.append(stretch.bursts)
  if edit @timer is some(timer) { timer.add_errors(stretch.bins) }
  @tally.add_compared(8 * stretch.swept.size, stretch.swept.errors)
  @phase = stretch.swept.next
  @calm_bits = calm_bits_after(stretch.swept, @calm_bits)
}

// Accounts for some of the `size` bits that are loaded, and for at most `wanted` if they're calm.
// `is_end` says that no more follow them.
fn Tracker.step(edit self, size: Size, wanted: Size, is_end: Bool) {
  require wanted <= size
  proved require @has_loaded(size)
  claim old @tally.received <= @tally.received <= old @tally.received + size
  claim @capture == old @capture

  @is_sweeping = false
  if @tally.received < @setup.skip {
    @leave_unaligned(min(size, @setup.skip - @tally.received))
  } else if @phase is some(phase) {
    @follow(phase, size, wanted)
  } else {
    @hunt(size, is_end)
  }
}

fn Tracker.leave_unaligned(edit self, size: Size) {
  proved require @phase is none and @tally.received + size <= @capture.size
  claim @tally.received == old @tally.received + size
    and @capture == old @capture
    and @phase is none

  proof replay.stays_unaligned(@capture, @history.changes, @tally.received, @tally.received + size)
  if edit @timer is some(timer) { timer.add_misaligned(@tally.received, size) }
  @tally.add_unaligned(size)
}

fn Tracker.hunt(edit self, size: Size, is_end: Bool) {
  proved require @phase is none
    and @setup.skip <= @tally.received
    and @tally.received + size <= @capture.size
  claim old @tally.received <= @tally.received <= old @tally.received + size
  claim @capture == old @capture

  lock = search.find_lock(@received[..size / 64], @setup.pattern, @before_hunt(), is_end) else {
    // A later lock may still reach back into the end of this window.
    kept_words = block_words + search.look_back_words
    @leave_unaligned(if is_end { size } else { 64 * (size / 64 - kept_words) })
    @window_bits = min(2 * @window_bits, max_window_bits)
    return
  }

  Lock { start, phase } = lock
  @leave_unaligned(start)
  found = Found { at: @tally.received, phase }
  proof replay.change_leaves_past(@seen(), @history.changes, :found_again(found))
  proof prbs.seen_from_later(phase, 0, 0)
  @phase = phase
  @history.add_lock(found)
  @window_bits = min_window_bits
  if @timer is none and @setup.line_rate is some(rate) {
    @timer = Timer.new(rate, found.at, @setup.max_listed)
  }
}

fn Tracker.before_hunt(self) -> search.Before {
  if @history.losses > 0 { return :loss }
  if @tally.received == @setup.skip { :nothing } else { :no_pattern }
}

fn Tracker.follow(edit self, phase: Phase, size: Size, wanted: Size) {
  proved require @phase == phase and @has_loaded(size) and wanted <= size
  claim old @tally.received <= @tally.received <= old @tally.received + size
  claim @capture == old @capture

  phase.fill(edit @sent)
  if @calm_bits > 0 { return @count_calm(min(@calm_bits, wanted)) }

  calm_blocks = compare.count_calm_blocks(@received[..size / 64], @sent, soaring_errors)
  if calm_blocks >= 2 {
    // A slip late in a block only shows in the next one, so the last calm block has to wait.
    @calm_bits = (calm_blocks - 1) * block_bits

    // With no trouble in view, a sweep takes over from the next whole byte.
    @is_sweeping = calm_blocks == min_window_bits / block_bits and @tally.received >= @next_sweep_at
    counted = if @is_sweeping { (-@tally.received).floor_mod(8) } else { @calm_bits }
    return @count_calm(min(counted, wanted))
  }

  finding = diagnosis.diagnose(@received[..@sent.size], @sent, size, phase.pattern.prbs)
  aligned = finding.aligned_bits
  @count(aligned)
  at = @tally.received
  match finding.outcome {
    // Only at the capture's end does a diagnosis take all that it sees.
    :steady => if aligned == size {
      @open_trouble_bits = trouble.open_bits(@received, @sent, size, phase.pattern.prbs)
    }
    :slip(slip) => {
      proof replay.slips(@capture, @history.changes, @tally.received, slip, phase.after(aligned))
      proof prbs.seen_from_later(phase, aligned, slip.dropped_bits())
      @phase = phase_within(@sent, phase, aligned + slip.dropped_bits())
      @history.add_slip(@tally.received, slip)
      @tally.add_unaligned(slip.added_bits())
    }
    :lost => {
      proof replay.change_leaves_past(@seen(), @history.changes, :lost(@tally.received))
      @history.add_loss(@tally.received)
      @phase = none
    }
  }

  if edit @timer is some(timer) { timer.add_misaligned(at, finding.outcome.misaligned_bits()) }
}

fn Tracker.count_calm(edit self, size: Size) {
  proved require @can_count(size)
  claim @tally.received == old @tally.received + size and @capture == old @capture

  @count(size)
  @calm_bits -= size
}

fn Tracker.sweep(edit self, bytes: [u8]) {
  proved require @tally.received + 8 * bytes.size <= @capture.size
  proved require @capture[@tally.received..@tally.received + 8 * bytes.size]
    == unpack(bytes, @setup.order)
  claim old @tally.received <= @tally.received <= old @tally.received + 8 * bytes.size
  claim @capture == old @capture

  phase = @phase else panic("only aligned bits are calm")
  start = @tally.received
  var bins = Bins.new(@setup.line_rate)
  swept = @sweeper.sweep(bytes, phase, start, edit @bursts, edit bins)
  if edit @timer is some(timer) { timer.add_errors(bins) }
  proof by_bit.unpack_a_part(bytes, @setup.order, 0, swept.size)
  proof replay.stays_aligned(@capture, @history.changes, start, start + 8 * swept.size, phase)
  @tally.add_compared(8 * swept.size, swept.errors)
  @phase = swept.next
  @calm_bits = calm_bits_after(swept, @calm_bits)

  // If it only ran out of bytes, it goes on with the next ones.
  @is_sweeping = bytes.size - swept.size < sweep.min_bytes
  if not @is_sweeping { @next_sweep_at = start + sweep_spacing_bits }
}

// The blocks keep their places through a sweep, and the one that it ends in is calm.
fn calm_bits_after(swept: Swept, calm_bits: Size) -> Size {
  left = calm_bits - 8 * swept.size
  if left >= 0 { left } else { left.floor_mod(block_bits) }
}

// Compares the first `size` bits of the window with the pattern, and moves on past them.
fn Tracker.count(edit self, size: Size) {
  proved require @can_count(size)
  claim @tally.received == old @tally.received + size and @phase == replay.later(old @phase, size)
  claim @capture == old @capture and @sent == old @sent

  phase = @phase else panic("only aligned bits are counted")
  received = @received[..@sent.size]
  errors = compare.count_errors(received, @sent, size)
  spec (from, to) = (@tally.received, @tally.received + size)
  proof by_bit.errors_in_words(@capture[from..to], received, @sent, phase)
  proof replay.stays_aligned(@capture, @history.changes, from, to, phase)
  if errors.total() > 0 { @bursts.scan(received, @sent, size, @tally.received) }
  if edit @timer is some(timer) {
    var bins = Bins.new(@setup.line_rate)
    bins.add(@tally.received, size, errors.total(), word => received[word] ^ @sent[word])
    timer.add_errors(bins)
  }

  @tally.add_compared(size, errors)
  @phase = phase_within(@sent, phase, size)
}

// The phase at bit `at` of the words that were generated from `phase`. It's quicker than a jump.
fn phase_within(sent: [u64], phase: Phase, at: Size) -> Phase {
  proved require phase.begins(sent, sent.size)
  claim result == phase.after(at)

  word = bits.word_at(sent, at)
  found = phase.pattern.phase_of(word) else panic("the generator only makes words of the pattern")
  proof prbs.word_within(phase, sent, at, word)
  found
}

// The account of the whole capture, in which its padding is unaligned.
pub fn Tracker.whole_tally(self) -> Tally {
  claim result.received == @tally.received + @padding_bits
  claim result.correct == @tally.correct and result.wrong == @tally.wrong

  var whole = @tally
  whole.add_unaligned(@padding_bits)
  whole
}

// The account of the seconds so far. There are none without a line rate, or without the pattern.
pub fn Tracker.seconds(self) -> Seconds {
  // Each second from the first lock's to the last bit's is counted once.
  claim result.error_free + result.errored + result.unavailable
    == if @setup.line_rate is some(rate) and @history.first_lock is some(found) {
      (@tally.received - 1) / rate.bits - found.at / rate.bits + 1
    } else {
      0
    }

  // The runs' errors, listed or not, add up to the wrong bits.
  claim if @setup.line_rate is not none { result.errors() == @tally.wrong.total() }

  // A link with no wrong bit, slip or loss has only error-free seconds.
  claim if @tally.wrong.total() + @history.slips + @history.losses == 0 { result.is_flawless() }

  timer = @timer else return Seconds.new(@setup.max_listed)
  (copy timer).finish(@tally.received)
}

pub fn Tracker.evidence(self) -> Evidence {
  timed = @seconds()
  Evidence {
    compared: @tally.compared(),
    errors: @tally.wrong.total(),
    unaligned: @tally.unaligned,
    excused: @setup.skip,
    slips: @history.slips,
    losses: @history.losses,
    ending_errors: @ending_errors,
    open_trouble_bits: @open_trouble_bits,
    padding_bits: @padding_bits,
    errored_seconds: timed.errored,
    severe_seconds: timed.severe,
    unavailable_seconds: timed.unavailable,
  }
}
