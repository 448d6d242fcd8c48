import cli
import io
import ./bits { BitOrder }
import ./prbs { Pattern, Prbs }

const trouble_exit_code: u8 = 2

// Counts the wrong bits in a captured test pattern.
data Options {
  pattern: Prbs = :prbs31,  // the test pattern
  invert: Bool,             // the pattern is sent inverted
  lsb_first: Bool,          // the lowest bit of each byte is the earliest
  command: Command,
}

type Command =
  | generate(Generate)  // write the pattern to standard output

data Generate {
  bytes: Size,      // how many bytes to write
  start: Size = 0,  // the position in the pattern of the first bit
}

Options is cli.Cli { pattern as "-p --pattern", command as "COMMAND" }
Generate is cli.Cli { bytes as "--bytes N", start as "--start BIT" }

fn generate(pattern: Pattern, order: BitOrder, options: Generate) {
  var words = List.filled(8192, u64(0)), phase = pattern.origin().moved_by(options.start)
  var left = options.bytes
  while left > 0 {
    phase.fill(edit words)
    size = min(left, 8 * words.size)
    io.write_stdout(bits.to_bytes(words, order)[..size])
    phase = phase.moved_by(8 * size)
    left -= size
  }
}

fn run(options: Options) -> u8 {
  pattern = Pattern { prbs: options.pattern, is_inverted: options.invert }
  order: BitOrder = if options.lsb_first { :lsb_first } else { :msb_first }
  match options.command {
    :generate(wanted) => {
      generate(pattern, order, wanted)
      0
    }
  }
}

fn main() -> u8 {
  options = cli.read<Options>("bert") catch e { return cli.report(e) }
  run(options) catch e { io.report(trouble_exit_code, "bert: {e}") }
}
