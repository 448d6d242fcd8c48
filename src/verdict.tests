fn verdict_of(evidence: Evidence) -> Verdict {
  judge(evidence, Goal { target: 1e-6, confidence: 0.95 })
}

test verdict_of {
  Evidence { compared: 2_995_733 }                                 => :meets_target
  Evidence { compared: 2_995_732 }                                 => :too_short
  Evidence { compared: 0 }                                         => :too_short
  Evidence { compared: 0, unaligned: 1023 }                        => :too_short
  Evidence { compared: 0, unaligned: 1024 }                        => :no_pattern
  Evidence { compared: 0, unaligned: 9_000_000, excused: 10_000_000 } => :too_short
  Evidence { compared: 6_295_794, errors: 2 }                      => :meets_target
  Evidence { compared: 6_295_793, errors: 2 }                      => :too_short
  Evidence { compared: 355_361, errors: 2 }                        => :too_many_errors
  Evidence { compared: 9_000_000, slips: 1 }                       => :slipped
  Evidence { compared: 9_000_000, losses: 1 }                      => :lost_alignment
  Evidence { compared: 100, errors: 50, slips: 1, losses: 1 }      => :lost_alignment
  Evidence { compared: 100, errors: 50, slips: 1 }                 => :slipped
  Evidence { compared: 100, errors: 50, unaligned: 1 }             => :too_many_errors
  Evidence { compared: 9_000_000, unaligned: 100, excused: 99 }    => :late_start
  Evidence { compared: 9_000_000, unaligned: 100, excused: 100 }   => :meets_target
  Evidence { compared: 90_000_000, errors: 16, ending_errors: 15 } => :meets_target
  Evidence { compared: 90_000_000, errors: 16, ending_errors: 16 } => :ends_in_trouble
}

test "a link whose measured rate reaches the target never passes" (
  compared: Size,
  errors: u16,
  goal: Goal,
) {
  if judge(Evidence { compared, errors }, goal).grade == :passed {
    expect F64(errors) < goal.target * F64(compared)
  }
}

// The limits are 5 errored seconds and 2 severe ones.
fn timed_verdict(evidence: Evidence, errored: Size, severe: Size, unavailable: Size) -> Verdict {
  timed = Evidence {
    ..evidence,
    errored_seconds: errored,
    severe_seconds: severe,
    unavailable_seconds: unavailable,
  }

  judge(timed, Goal { target: 1e-6, confidence: 0.95 }, Limits { errored: 5, severe: 2 })
}

const sound = Evidence { compared: 90_000_000, errors: 20 }

test timed_verdict {
  sound, 5, 2, 0                                      => :meets_target
  sound, 6, 2, 0                                      => :too_many_errored
  sound, 6, 3, 0                                      => :too_many_severe
  sound, 6, 3, 10                                     => :unavailable
  Evidence { ..sound, slips: 1 }, 6, 3, 10            => :slipped
  Evidence { ..sound, compared: 1000 }, 6, 3, 10      => :too_many_errors
  Evidence { ..sound, compared: 20_000_000 }, 5, 2, 0 => :too_short
  Evidence { ..sound, compared: 20_000_000 }, 6, 2, 0 => :too_many_errored
  Evidence { ..sound, unaligned: 1 }, 6, 2, 0         => :too_many_errored
  Evidence { ..sound, ending_errors: 16 }, 6, 2, 0    => :too_many_errored
}

fn padded_verdict(evidence: Evidence, open_trouble_bits: Size, padding_bits: Size) -> Verdict {
  verdict_of(Evidence { ..evidence, open_trouble_bits, padding_bits })
}

test padded_verdict {
  sound, 0, 5992                                     => :meets_target
  sound, 0, 6000                                     => :long_padding
  sound, 999, 5000                                   => :meets_target
  sound, 1000, 5000                                  => :long_padding
  sound, 6000, 0                                     => :meets_target
  Evidence { ..sound, ending_errors: 16 }, 128, 6000 => :ends_in_trouble
  Evidence { ..sound, slips: 1 }, 0, 6000            => :slipped
  Evidence { compared: 2_995_732 }, 0, 8             => :too_short
  Evidence { compared: 0 }, 0, 9_000_000             => :no_pattern
  Evidence { compared: 0, unaligned: 1016 }, 0, 5992 => :too_short
  Evidence { compared: 0, unaligned: 8, excused: 16 }, 0, 6008 => :no_pattern
  Evidence { compared: 0, unaligned: 8, excused: 17 }, 0, 6008 => :too_short
  Evidence { compared: 192 }, 0, 9_000_000           => :too_short
}
