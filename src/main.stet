import cli
import io
import ./bits { BitOrder }
import ./bursts
import ./capture
import ./line_rate { LineRate }
import ./padding
import ./prbs { Pattern, Prbs }
import ./report
import ./statistics { Confidence, Goal, Rate }
import ./tracker { Setup }
import ./verdict

const trouble_exit_code: u8 = 2

// Counts the wrong bits in a captured test pattern.
data Options {
  pattern: Prbs = :prbs31,  // the test pattern
  invert: Bool,             // the pattern is sent inverted
  lsb_first: Bool,          // the lowest bit of each byte is the earliest
  command: Command,
}

type Command =
  | check(capture: cli.FileOrDash, Check)  // count a capture's errors (- is standard input)
  | generate(Generate)                     // write the pattern to standard output

data Check {
  target: Rate = 1e-12,  // the error rate that the link has to stay below
  confidence: Confidence = 0.95,  // how sure a pass has to be
  skip: Size = 0,  // leave this many bits at the start unaligned, and excuse them
  padded: Bool,  // zero bytes at the end are the recorder's padding, and aren't checked
  burst_gap: bursts.Gap = 16,  // this many good bits in a row end a burst
  burst_errors: bursts.MinErrors = 4,  // the fewest errors that make a burst
  list: Size = 20,  // how many bursts, changes of alignment and runs of seconds to list
  line_rate: LineRate?,  // the link's bits a second, to give results by the second
  max_errored: verdict.Limit?,  // the most errored seconds that are allowed
  max_severe: verdict.Limit?,  // the most severely errored seconds that are allowed
}
  where line_rate is not none or (max_errored is none and max_severe is none),
    "--max-errored and --max-severe need --line-rate"

data Generate {
  bytes: Size,      // how many bytes to write
  start: Size = 0,  // the position in the pattern of the first bit
}

Options is cli.Cli { pattern as "-p --pattern", command as "COMMAND" }

Check is cli.Cli {
  target as "-t --target RATE",
  confidence as "-c --confidence LEVEL",
  skip as "--skip BITS",
  burst_gap as "--burst-gap BITS",
  line_rate as "--line-rate N",
  max_errored as "--max-errored N",
  max_severe as "--max-severe N"
}

Generate is cli.Cli { bytes as "--bytes N", start as "--start BIT" }

fn check(path: Path?, pattern: Pattern, order: BitOrder, options: Check) -> u8 {
  // Exit code 0 means that the whole file, after `--skip` and before any padding, was compared with
  // one unbroken run of the pattern, and is long enough for every bit in it that differs.
  spec asked = Goal { target: options.target, confidence: options.confidence }
  claim never uses files except [files.read]
  claim every contents: List<u8> {
    if succeeds and result == 0 and path is some(named) and io.holds(named.display(), contents) {
      any capture.track(_, _, _) returned tracked {
        (tracked.setup.pattern, tracked.setup.order, tracked.setup.skip)
            == (pattern, order, options.skip)
          and tracked.setup.is_padded == options.padded
          and tracked.is_one_run(contents)
          and asked.bits_needed(tracked.tally.wrong.total()) is some(needed)
          and 8 * tracked.setup.unpadded(contents).size - options.skip >= needed
      }
    }
  }

  // From a pipe too, it means that the tally is long enough, and that no slip or loss was found.
  claim if succeeds and result == 0 {
    any capture.track(_, _, _) returned tracked {
      tracked.history.slips + tracked.history.losses == 0
        and tracked.tally.unaligned <= options.skip
        and asked.bits_needed(tracked.tally.wrong.total()) is some(needed)
        and tracked.tally.compared() >= needed
    }
  }

  // A capture with 16 or more of its last 64 bits wrong never passes.
  claim if succeeds and result == 0 {
    every capture.track(_, _, _) returned tracked { tracked.errors_in_last(64) < 16 }
  }

  // One with fewer is never said to end in trouble.
  claim before report.write(reported, _, given) {
    given != :ends_in_trouble or reported.errors_in_last(64) >= 16
  }

  // A link that's stuck at zero for the last 6,000 bits can't pass them off as padding.
  claim if succeeds and result == 0 {
    every capture.track(_, _, _) returned tracked { tracked.padding_bits < 6000 }
  }

  claim every contents: List<u8> {
    if succeeds and result == 0 and path is some(named) and io.holds(named.display(), contents) {
      not options.padded or contents.size - padding.unpadded_size(contents) < 750
    }
  }

  // Short of that, a capture that's found to be flawless does pass, once it's long enough.
  claim if succeeds and result != 0 {
    any capture.track(_, _, _) returned tracked {
      tracked.tally.wrong.total() + tracked.history.slips + tracked.history.losses > 0
        or tracked.tally.unaligned > options.skip
        or (options.padded and tracked.padding_bits >= 6000)
        or not (asked.bits_needed(0) is some(needed) and tracked.tally.compared() >= needed)
    }
  }

  // Any slip or loss that's found gives exit code 1.
  claim if succeeds and result != 1 {
    every capture.track(_, _, _) returned tracked {
      tracked.history.slips + tracked.history.losses == 0
    }
  }

  // So does a link that was unavailable, or has more severe or errored seconds than were allowed.
  claim if succeeds and result != 1 {
    every capture.track(_, _, _) returned tracked {
      tracked.setup.line_rate == options.line_rate
        and tracked.seconds().unavailable == 0
        and (if options.max_severe is some(most) { tracked.seconds().severe <= most })
        and (if options.max_errored is some(most) { tracked.seconds().errored <= most })
    }
  }

  // If no errored second is allowed, so does a single wrong bit.
  claim if succeeds and result != 1 and options.max_errored == 0 {
    every capture.track(_, _, _) returned tracked { tracked.tally.wrong.total() == 0 }
  }

  burst_rule = bursts.Rule { gap: options.burst_gap, min_errors: options.burst_errors }
  setup = Setup {
    pattern,
    order,
    skip: options.skip,
    burst_rule,
    max_listed: options.list,
    line_rate: options.line_rate,
    is_padded: options.padded,
  }

  goal = Goal { target: options.target, confidence: options.confidence }
  limits = verdict.Limits { errored: options.max_errored, severe: options.max_severe }

  tracked = capture.track(path, setup)
  outcome = verdict.judge(tracked.evidence(), goal, limits)
  prove every contents: List<u8> {
    if outcome.grade == :passed and tracked.accounts_for(contents) { tracked.is_one_run(contents) }
  } by {
    tracker.untroubled_is_one_run(tracked, contents)
  }

  io.write_stdout(report.write(tracked, goal, outcome))
  outcome.grade.exit_code
}

fn generate(pattern: Pattern, order: BitOrder, options: Generate) {
  io.with_stdout(add => {
    var words = List.filled(8192, u64(0)), phase = pattern.origin().moved_by(options.start)
    var left = options.bytes
    while left > 0 {
      phase.fill(edit words)
      size = min(left, 8 * words.size)
      add(bits.to_bytes(words, order)[..size])
      phase = phase.moved_by(8 * size)
      left -= size
    }
  })
}

fn run(options: Options) -> u8 {
  pattern = Pattern { prbs: options.pattern, is_inverted: options.invert }
  order: BitOrder = if options.lsb_first { :lsb_first } else { :msb_first }
  match options.command {
    :check(file, wanted) => check(file.path(), pattern, order, wanted)
    :generate(wanted) => {
      generate(pattern, order, wanted)
      0
    }
  }
}

fn main() -> u8 {
  options = cli.read<Options>("bert") catch e { return cli.report(e) }
  run(options) catch e { io.report(trouble_exit_code, "bert: {e}") }
}
