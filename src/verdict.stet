// Decides whether the link passes.
import ./compare { block_bits }
import ./statistics { Goal }

// A capture ends in trouble if at least this many of its last `ending_bits` are wrong.
const troubled_ending_errors = 16
pub const ending_bits = 64

// A link that's dead for this long never passes, and padding looks just like a dead line.
const dead_link_bits = 6000

pub table Grade | label: Str     | exit_code: u8 {
  passed        | "PASS"         | 0
  failed        | "FAIL"         | 1
  inconclusive  | "INCONCLUSIVE" | 3
}

pub table Verdict  | grade: Grade  | reason: Str {
  meets_target     | :passed       | "the error rate is below the target"
  no_pattern       | :failed       | "the pattern wasn't found (see --pattern, --invert, --lsb-first)"
  lost_alignment   | :failed       | "the link lost alignment"
  slipped          | :failed       | "the link added or dropped bits"
  too_many_errors  | :failed       | "the error rate is above the target"
  unavailable      | :failed       | "the link was unavailable"
  too_many_severe  | :failed       | "too many severely errored seconds"
  too_many_errored | :failed       | "too many errored seconds"
  late_start       | :inconclusive | "the pattern starts late (--skip excuses the bits before it)"
  too_short        | :inconclusive | "the capture is too short for this target and confidence"
  ends_in_trouble  | :inconclusive | "the capture ends in trouble (the link may have died or slipped)"
  long_padding     | :inconclusive | "the padding is too long to tell from a dead link"
}

// Padding is in none of these counts but its own.
pub data Evidence {
  compared: Size,
  errors: Size = 0,
  unaligned: Size = 0,
  excused: Size = 0,  // How many unaligned bits the user asked to skip.
  slips: Size = 0,
  losses: Size = 0,
  ending_errors: Size = 0,      // How many of the errors are in the last `ending_bits`.
  open_trouble_bits: Size = 0,  // The length of any trouble that isn't known to be over by then.
  padding_bits: Size = 0,
  errored_seconds: Size = 0,
  severe_seconds: Size = 0,
  unavailable_seconds: Size = 0,
}
  where ending_errors <= errors
    and (errors > 0 or open_trouble_bits == 0)
    and (errors + slips + losses > 0 or errored_seconds + severe_seconds + unavailable_seconds == 0)

pub type Limit = Int where it >= 0, "has to be at least 0"

// The most seconds of each kind that are allowed.
pub data Limits { errored: Limit? = none, severe: Limit? = none }

pub spec fn Limits.allow(self, evidence: Evidence) -> Bool {
  evidence.unavailable_seconds == 0
    and (if @severe is some(most) { evidence.severe_seconds <= most })
    and (if @errored is some(most) { evidence.errored_seconds <= most })
}

pub fn Evidence.has_compared(self, bits: Int?) -> Bool {
  bits is some(needed) and @compared >= needed
}

pub fn Evidence.is_long_enough(self, goal: Goal) -> Bool {
  @has_compared(goal.bits_needed(@errors))
}

// Whether no pattern was found, and 6,000 bits or more are both padding and not skipped.
spec fn Evidence.is_unplugged(self) -> Bool {
  @compared == 0 and @unaligned + @padding_bits - max(@unaligned, @excused) >= 6000
}

// Whether the pattern is missing from enough bits to fail the link. Skipped bits don't count.
fn Evidence.shows_no_pattern(self) -> Bool {
  if @compared > 0 { return false }

  // In less than a block, a little noise is enough to hide the pattern.
  if @unaligned - @excused >= block_bits { return true }

  // An unplugged cable's zeros are all taken for padding. A skip that's longer than the bits before
  // the padding goes on into it.
  skipped_padding = max(@excused - @unaligned, 0)
  @padding_bits - skipped_padding >= dead_link_bits
}

fn Evidence.padding_may_hide_a_dead_link(self) -> Bool {
  @padding_bits > 0 and @open_trouble_bits + @padding_bits >= dead_link_bits
}

pub fn judge(evidence: Evidence, goal: Goal, limits: Limits = Limits {}) -> Verdict {
  // A capture that's too short never passes, even with no errors.
  claim if result.grade == :passed {
    goal.bits_needed(evidence.errors) is some(needed) and evidence.compared >= needed
  }

  // Nor does a link that slipped, dropped out or never carried the pattern.
  claim if result.grade == :passed {
    evidence.compared > 0
      and evidence.slips == 0
      and evidence.losses == 0
      and evidence.unaligned <= evidence.excused
  }

  // Nor does one whose capture ends in trouble.
  claim if result.grade == :passed { evidence.ending_errors < 16 }

  // Nor does one that may have been dead for its last 6,000 bits, with its padding among them.
  claim if result.grade == :passed and evidence.padding_bits > 0 {
    evidence.open_trouble_bits + evidence.padding_bits < 6000
  }

  // A slip or a loss is a failure, whatever the error rate and however short the capture.
  claim if evidence.slips + evidence.losses > 0 { result.grade == :failed }

  // So is a link that was unavailable, or is over a limit.
  claim if not limits.allow(evidence) { result.grade == :failed }

  // A link that never carried the pattern fails for that, if 6,000 bits of its padding lie beyond
  // those that were skipped.
  claim if evidence.is_unplugged() { result == :no_pattern }

  // A sound link isn't failed, and passes once the capture is long enough, unless its padding may
  // be a dead link.
  claim if evidence.errors + evidence.slips + evidence.losses == 0
      and not evidence.is_unplugged()
      and evidence.unaligned <= evidence.excused {
    is_shown = evidence.is_long_enough(goal) and evidence.padding_bits < 6000
    result.grade == if is_shown { Grade.passed } else { Grade.inconclusive }
  }

  if evidence.shows_no_pattern() { return :no_pattern }
  if evidence.losses > 0 { return :lost_alignment }
  if evidence.slips > 0 { return :slipped }
  if goal.is_refuted_by(evidence.errors, evidence.compared) { return :too_many_errors }
  if evidence.unavailable_seconds > 0 { return :unavailable }
  if limits.severe is some(most) and evidence.severe_seconds > most { return :too_many_severe }
  if limits.errored is some(most) and evidence.errored_seconds > most { return :too_many_errored }
  if not evidence.is_long_enough(goal) { return :too_short }
  if evidence.unaligned > evidence.excused { return :late_start }
  if evidence.ending_errors >= troubled_ending_errors { return :ends_in_trouble }
  if evidence.padding_may_hide_a_dead_link() { return :long_padding }
  :meets_target
}

// Unless the link was unplugged, padding changes no verdict but a pass, and that only if the link
// may have been dead for 6,000 bits. So it never helps a capture, and isn't a late start.
pub proof fn padding_only_withholds_a_pass(evidence: Evidence, goal: Goal, limits: Limits) {
  spec cut = Evidence { ..evidence, open_trouble_bits: 0, padding_bits: 0 }

  claim if not evidence.is_unplugged() and judge(cut, goal, limits) returns otherwise {
    is_withheld = otherwise.grade == :passed
      and evidence.padding_bits > 0
      and evidence.open_trouble_bits + evidence.padding_bits >= 6000
    judge(evidence, goal, limits) == if is_withheld { Verdict.long_padding } else { otherwise }
  }
}

// The ending changes no verdict but a pass, and that only with 16 or more wrong bits. It comes
// first if the padding would withhold that pass too.
pub proof fn ending_only_withholds_a_pass(evidence: Evidence, goal: Goal, limits: Limits) {
  claim if judge(Evidence { ..evidence, ending_errors: 0 }, goal, limits) returns otherwise {
    is_withheld =
      (otherwise.grade == :passed or otherwise == :long_padding) and evidence.ending_errors >= 16
    judge(evidence, goal, limits) == if is_withheld { Verdict.ends_in_trouble } else { otherwise }
  }
}

// Seconds can only turn a verdict into a failure. They leave a failure as it is, and any verdict on
// a link that was available and within its limits.
pub proof fn seconds_only_add_failures(evidence: Evidence, goal: Goal, limits: Limits) {
  spec untimed = Evidence {
    ..evidence,
    errored_seconds: 0,
    severe_seconds: 0,
    unavailable_seconds: 0,
  }

  claim if judge(untimed, goal, Limits {}) returns otherwise {
    if otherwise.grade == :failed or limits.allow(evidence) {
      judge(evidence, goal, limits) == otherwise
    } else {
      judge(evidence, goal, limits) is :unavailable | :too_many_severe | :too_many_errored
    }
  }
}
