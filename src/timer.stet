// Judges each second by what happened in it. It hears only of trouble, in the order that it came,
// so the seconds in between cost nothing however many there are.
import ./bins { Bins }
import ./line_rate { LineRate }
import ./seconds { Availability, Kind, Run, Seconds }

// A second is severe if at least one in this many of its bits is wrong.
const severe_one_in = 1000

// It's misaligned if it has an unaligned bit, a slip or a loss.
data Second { number: Size, errors: Size = 0, is_misaligned: Bool = false }

fn Second.kind(self, timed_bits: Size) -> Kind {
  require timed_bits > 0
  claim (result == :severe) == (@is_misaligned or 1000 * @errors >= timed_bits)
  claim (result == :error_free) == (not @is_misaligned and @errors == 0)

  if @is_misaligned or @errors >= timed_bits.ceil_div(severe_one_in) { return :severe }
  if @errors > 0 { :errored } else { :error_free }
}

pub type Timer {
  pub readonly rate: LineRate,
  pub readonly start: Size,  // The first bit that's timed.
  open: Second,              // The seconds before this one have been judged.
  judged: Availability,
}
  claim @judged.total() == @open.number - @start / @rate.bits

pub spec fn Timer.errors(self) -> Int { @judged.errors() + @open.errors }

pub spec fn Timer.is_flawless(self) -> Bool {
  @judged.is_flawless() and @open.errors == 0 and not @open.is_misaligned
}

pub fn Timer.new(rate: LineRate, start: Size, max_listed: Size) -> Timer {
  open = Second { number: rate.second_of(start) }
  Timer { rate, start, open, judged: Availability.new(max_listed) }
}

pub fn Timer.add_errors(edit self, bins: Bins) {
  require bins.rate == @rate
  claim @errors() == (old self).errors() + bins.errors()
  claim if (old self).is_flawless() and bins.errors() == 0 { @is_flawless() }

  for i, bin in bins.filled {
    invariant @errors() == (old self).errors() + bins.filled[..i].sum(done => done.errors)

    @move_to(bin.second, :error_free)
    @open.errors += bin.errors
  }
}

// Makes a second severe if it has any of the `size` bits from `at`.
pub fn Timer.add_misaligned(edit self, at: Size, size: Size) {
  claim @errors() == (old self).errors() and if size == 0 { identical(self, old self) }

  if size == 0 { return }

  @move_to(@rate.second_of(at), :error_free)
  @open.is_misaligned = true
  @move_to(@rate.second_of(at + size - 1), :severe)
  @open.is_misaligned = true
}

// The account of a capture that has `size` bits in all.
pub fn Timer.finish(take self, size: Size) -> Seconds {
  require size > @start
  claim size > old @start
    and result.total() == (size - 1) / old @rate.bits - old @start / old @rate.bits + 1
  claim result.errors() == (old self).errors()
  claim if (old self).is_flawless() { result.is_flawless() }

  @move_to(@rate.second_of(size - 1), :error_free)
  @judged.add(@judge_open(size))
  (take @judged).finish()
}

// Opens this second. Any between it and the one that was open are of the `passed` kind.
fn Timer.move_to(edit self, number: Size, passed: Kind) {
  require number >= @open.number
  claim @open.number == number and @errors() == (old self).errors()
  claim if (old self).is_flawless() and passed == :error_free { @is_flawless() }

  if number == @open.number { return }
  next = @open.number + 1
  @judged.add(@judge_open(@rate.start_of(next)))
  if number > next {
    @judged.add(Run { kind: passed, first: next, count: number - next })
  }

  @open = Second { number }
}

// Judges the open second, whose bits end just before `end`.
fn Timer.judge_open(self, end: Size) -> Run {
  kind = @open.kind(end - max(@rate.start_of(@open.number), @start))
  Run { kind, first: @open.number, count: 1, errors: @open.errors }
}
