// The account of a capture's seconds, in the manner of ITU-T G.821.

// This many severe seconds in a row make the link unavailable, and as many others bring it back.
const turning_seconds = 10

// Here `errored` means errored but not severe.
pub type Kind = error_free | errored | severe | unavailable

// `count` neighboring seconds of one kind, and the wrong bits in them all.
pub data Run { kind: Kind, first: Size, count: Size, errors: Size = 0 }
  where count > 0 and (errors == 0 or kind != :error_free)

pub type Seconds {
  max_listed: Size,
  pub readonly error_free: Size = 0,
  pub readonly errored: Size = 0,  // This includes the severe ones.
  pub readonly severe: Size = 0,
  pub readonly unavailable: Size = 0,
  pub readonly listed: List<Run> = [],  // The earliest whole runs that aren't error-free.
  pub readonly unlisted: Size = 0,
  pub readonly unlisted_errors: Size = 0,
  latest: Kind = :error_free,
}
  claim @severe <= @errored
  // Wrong bits never leave every second error-free.
  claim @errors() == 0 or not @is_flawless()

// The wrong bits in all the runs, listed or not.
pub spec fn Seconds.errors(self) -> Int { @listed.sum(run => run.errors) + @unlisted_errors }

pub spec fn Seconds.is_flawless(self) -> Bool { @errored + @unavailable == 0 }

pub fn Seconds.new(max_listed: Size) -> Seconds { Seconds { max_listed } }

pub fn Seconds.total(self) -> Int { @error_free + @errored + @unavailable }

fn Seconds.add(edit self, run: Run) {
  claim @total() == (old self).total() + run.count and @errors() == (old self).errors() + run.errors

  match run.kind {
    :error_free => @error_free += run.count
    :errored | :severe => @errored += run.count
    :unavailable => @unavailable += run.count
  }

  if run.kind == :severe { @severe += run.count }
  if run.kind != :error_free { @list(run) }
  @latest = run.kind
}

fn Seconds.list(edit self, run: Run) {
  proved require not @is_flawless()
  claim @errors() == (old self).errors() + run.errors

  is_new = run.kind != @latest
  if is_new and @listed.size < @max_listed {
    @listed.push(run)
  } else if is_new or @unlisted > 0 {
    @unlisted += Int(is_new)
    @unlisted_errors += run.errors
  } else {
    edit last = @listed[@listed.size - 1]
    last = Run { ..last, count: last.count + run.count, errors: last.errors + run.errors }
  }
}

// Holds seconds back until it's known whether the link was available in them.
pub type Availability {
  settled: Seconds,
  is_available: Bool = true,
  pending: List<Run> = [],  // The latest seconds, which change that if there come to be enough.
  pending_seconds: Size = 0,
}
  claim @pending_seconds == @pending.sum(run => run.count)

pub spec fn Availability.total(self) -> Int { @settled.total() + @pending_seconds }

pub spec fn Availability.errors(self) -> Int { @settled.errors() + @pending.sum(run => run.errors) }

pub spec fn Availability.is_flawless(self) -> Bool {
  @settled.is_flawless() and @is_available and every run in @pending { run.kind == :error_free }
}

pub fn Availability.new(max_listed: Size) -> Availability {
  Availability { settled: Seconds.new(max_listed) }
}

// Takes the next seconds, as they're judged on their own bits.
pub fn Availability.add(edit self, run: Run) {
  require run.kind != :unavailable
  claim @total() == (old self).total() + run.count and @errors() == (old self).errors() + run.errors
  claim if (old self).is_flawless() and run.kind == :error_free { @is_flawless() }

  @pending.push(run)
  @pending_seconds += run.count
  if (run.kind == :severe) == @is_available {
    if @pending_seconds < turning_seconds { return }
    @is_available = not @is_available
  }

  @settle()
}

fn Availability.settle(edit self) {
  claim @settled.total() == (old self).total() and @settled.errors() == (old self).errors()
  claim @pending.is_empty() and if (old self).is_flawless() { @is_flawless() }

  for i, run in @pending {
    invariant @settled.total() == (old @settled).total() + @pending[..i].sum(done => done.count)
    invariant @settled.errors() == (old @settled).errors() + @pending[..i].sum(done => done.errors)

    @settled.add(if @is_available { run } else { Run { ..run, kind: :unavailable } })
  }

  @pending.clear()
  @pending_seconds = 0
}

// The seconds that are pending at the capture's end are too few to change anything.
pub fn Availability.finish(take self) -> Seconds {
  claim result.total() == (old self).total() and result.errors() == (old self).errors()
  claim if (old self).is_flawless() { result.is_flawless() }

  @settle()
  take @settled
}
