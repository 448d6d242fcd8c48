// These tests run the real main on a simulated machine.
import codec
import random
import server/scenarios { CommandResult, run_command, write_file }
import ./links
import ./model
import ./plain
import ./samples { bytes_from }

// ---- Captures

fn clean(size: Size) -> List<Bool> { plain.pattern_bits(Pattern { prbs: :prbs31 }, 0, size) }

// It has a stray error, a burst, an added bit, two dropped bits and a dropout.
fn troubled() -> List<Bool> {
  var sent = plain.pattern_bits(Pattern { prbs: :prbs15 }, 1234, 24_001)
  for at in [500, 3000, 3002, 3003, 3010, 3020] { sent[at] = not sent[at] }
  for at in 12_000..17_000 { sent[at] = not sent[at] }
  sent[..6000] + [not sent[6000]] + sent[6000..9000] + sent[9002..]
}

// What `bert generate` writes.
fn generated(
  start: Size,
  size: Size,
  order: BitOrder = :msb_first,
  prbs: Prbs = :prbs31,
) -> List<u8> {
  bytes_from(Pattern { prbs }.origin().moved_by(start), size, order)
}

// The owner's cases are written as text, so they start where PRBS31's next 24 bytes are all ASCII.
const ascii_start = 710_470_922
const lsb_ascii_start = 2_090_554_744  // It's such a place with `--lsb-first`.

// The 192 clean bits that it takes to find the pattern.
fn shortest_run() -> List<u8> { generated(ascii_start, 24) }

fn zeros(size: Size) -> List<u8> { List.filled(size, u8(0)) }

// PRBS11, with a number of bytes cleared at each of these places.
fn zeroed(size: Size, places: [(Size, Size)]) -> List<u8> {
  var bytes = generated(0, size, prbs: :prbs11)
  for (at, count) in places { bytes[at..at + count].fill(0) }
  bytes
}

fn from_hex(digits: Str) -> List<u8> { codec.from_hex(digits) else panic("it's hex") }

// One lane of eight is stuck at 0.
fn with_stuck_lane(bytes: [u8]) -> List<u8> { bytes.map(byte => byte & 0x7f) }

// ---- Running the command

fn with_tool(scene: fn()) { scenarios.run(main, autostart: false, scene) }

// Checks a capture, and expects the same from a file as from a pipe.
fn run_both_ways(options: Str, input: [u8]) -> CommandResult {
  write_file("capture", input)
  result = run_command("check capture {options}")
  expect run_command("check - {options}", input: input) == result
  result
}

fn run_check(options: Str, received: [Bool]) -> CommandResult {
  run_both_ways(options, plain.pack(received, :msb_first))
}

fn run_padded(options: Str, input: [u8]) -> CommandResult {
  run_both_ways("--padded {options}", input)
}

fn options_for(setup: Setup) -> Text {
  var text = "-p {setup.pattern.prbs.name} --skip {setup.skip} --list {setup.max_listed}"
  text.add(" --burst-gap {setup.burst_rule.gap} --burst-errors {setup.burst_rule.min_errors}")
  if setup.pattern.is_inverted { text.add(" --invert") }
  if setup.order is :lsb_first { text.add(" --lsb-first") }
  if setup.line_rate is some(rate) { text.add(" --line-rate {rate}") }
  text
}

// ---- Reading a report

const passes = "Verdict PASS: the error rate is below the target"
const no_pattern = "Verdict FAIL: the pattern wasn't found (see --pattern, --invert, --lsb-first)"
const lost_alignment = "Verdict FAIL: the link lost alignment"
const slipped = "Verdict FAIL: the link added or dropped bits"
const too_many_errors = "Verdict FAIL: the error rate is above the target"
const too_many_severe = "Verdict FAIL: too many severely errored seconds"
const too_short = "Verdict INCONCLUSIVE: the capture is too short for this target and confidence"
const long_padding = "Verdict INCONCLUSIVE: the padding is too long to tell from a dead link"

const late_start =
  "Verdict INCONCLUSIVE: the pattern starts late (--skip excuses the bits before it)"

const ends_in_trouble =
  "Verdict INCONCLUSIVE: the capture ends in trouble (the link may have died or slipped)"

fn found_at(bit: Int, position: Int, prbs: Prbs = :prbs31) -> Text {
  place = "bit {bit.with_commas()} (pattern position {position.with_commas()})"
  "Pattern {prbs.name}, found at {place}"
}

// The report's rows, with single spaces.
fn rows_of(result: CommandResult) -> List<Text> {
  result.stdout.lines().map(row => row.words().list().join(" "))
}

// Each item of `wanted` is a whole row, or several that are neighbors. The verdict comes last.
fn expect_rows(result: CommandResult, exit_code: Int, wanted: [Str]) {
  rows = rows_of(result)
  text = "\n" + rows.join("\n") + "\n"
  for row in wanted { expect text.contains("\n{row}\n") }
  expect rows.find_where(row => row.starts_with("Verdict")) == rows.size - 1
  expect result.stdout.ends_with("\n") and result.exit_code == exit_code
}

fn count_in(rows: [Text], label: Str) -> Int {
  row = rows.first_where(text => text.starts_with(label)) else panic("the report has that row")
  row[label.size + 1..].replace(",", "").to_int() else panic("it's a count")
}

// The exit code, and the report from its seconds on, without the rows about the error rate.
fn timed_report(options: Str, input: [u8]) -> Text {
  result = run_both_ways(options, input)
  rows = result.stdout.lines()
  from = rows.find_where(row => row.starts_with("Seconds")) else panic("it has a line rate")
  (rows[from..rows.size - 5] + rows.last_items(2)).join("\n") + "\nexit {result.exit_code}"
}

// A minute with a burst in each of seconds 10 to 19, a few errors in 25, and one more burst.
fn minute_with_last_burst_in(last: Size) -> Text {
  places =
    List.filled_by(11, i => (Size(8000 * (if i < 10 { 10 + i } else { last }) + 4000), Size(100)))
  timed_report("-p prbs11 -t 1e-2 --line-rate 64000", zeroed(480_000, places + [(204_000, 1)]))
}

// ---- The report and the options

test "the report on a troubled link" with scenarios {
  with_tool(() => {
    expect run_check("-p prbs15 -t 1e-3", troubled()) == CommandResult {
      exit_code: 1,
      stdout: """
        Pattern       prbs15, found at bit 0 (pattern position 1,234)
        Received bits 24,000
          correct     18,993
          wrong            6
            0 -> 1         3
            1 -> 0         3
          unaligned    5,001
        Scattered     1 error
        Bursts        1 (5 errors, longest 21 bits)
                      bits 3,000 to 3,020: 5 errors
        Slips         2 (1 bit added, 2 dropped)
        Losses        1
        Alignment     bit 5,999: 1 bit added
                      bit 9,001: 2 bits dropped
                      bit 11,999: lost
                      bit 16,999: found again (pattern position 18,234)
        Error rate    3.16e-4 measured, at most 6.24e-4 with 95% confidence
        Target        1e-3 with 95% confidence
        Length        long enough: with 6 errors, the target takes 11,843 aligned bits
        Verdict       FAIL: the link lost alignment

        """,
    }
  })
}

test "the report says what it leaves out, and gives no impossible figure" with scenarios {
  with_tool(() => {
    unlisted = run_check("-p prbs15 --list 0", troubled()).stdout
    expect unlisted.contains("longest 21 bits)\n              (1 event not listed)\nSlips")

    inverted = run_check("--invert -t 1e-300", clean(3000).map(bit => not bit)).stdout
    expect inverted.starts_with("Pattern       prbs31 inverted, found at bit 0 ")
    expect inverted.contains("the target takes over 9e18 aligned bits\n")

    // Nearly every bit is wrong, so the Poisson limit is above 1.
    sent = clean(4288)
    flipped = List.filled_by(sent.size, at => sent[at] != (at >= 192))
    expect run_check("-c 0.999999", flipped).stdout.contains("at most 1 with")
  })
}

test "the options for polarity, bit order, bursts and lists take effect" with scenarios {
  with_tool(() => {
    sent = plain.pattern_bits(Pattern { prbs: :prbs9, is_inverted: true }, 0, 4000)
    input = plain.pack(sent, :lsb_first)
    expect_rows(run_both_ways("-p prbs9 --invert --lsb-first -t 1e-3", input), 0, [passes])

    expect_rows(run_check("-p prbs15 --burst-gap 3 --burst-errors 3 --list 1", troubled()), 1, [
      "Scattered 3 errors",
      "bits 3,000 to 3,003: 3 errors",
      "Alignment bit 5,999: 1 bit added\n(3 events not listed)",
    ])
  })
}

test "a stuck lane's errors are scattered or in bursts, as the options say" with scenarios {
  input = with_stuck_lane(generated(645, 128, prbs: :prbs11))
  with_tool(() => {
    expect run_both_ways("-p prbs11 -t 0.1 -c 0.99 --burst-gap 7", input) == CommandResult {
      exit_code: 0,
      stdout: """
        Pattern       prbs11, found at bit 0 (pattern position 645)
        Received bits 1,024
          correct       964
          wrong          60
            0 -> 1        0
            1 -> 0       60
          unaligned       0
        Scattered     60 errors
        Bursts        0
        Slips         0
        Losses        0
        Error rate    5.86e-2 measured, at most 7.88e-2 with 99% confidence
        Target        1e-1 with 99% confidence
        Length        long enough: with 60 errors, the target takes 807 aligned bits
        Verdict       PASS: the error rate is below the target

        """,
    }

    options = "-p prbs11 -t 0.01 --burst-gap 8 --burst-errors 3 --list 2"
    expect run_both_ways(options, input) == CommandResult {
      exit_code: 1,
      stdout: """
        Pattern       prbs11, found at bit 0 (pattern position 645)
        Received bits 1,024
          correct       964
          wrong          60
            0 -> 1        0
            1 -> 0       60
          unaligned       0
        Scattered     36 errors
        Bursts        6 (24 errors, longest 41 bits)
                      bits 64 to 80: 3 errors
                      bits 208 to 224: 3 errors
                      (4 events not listed)
        Slips         0
        Losses        0
        Error rate    5.86e-2 measured, at most 7.27e-2 with 95% confidence
        Target        1e-2 with 95% confidence
        Length        too short: with 60 errors, the target takes 7,439 aligned bits
        Verdict       FAIL: the error rate is above the target

        """,
    }
  })
}

test "a bad option or a missing file gives no verdict" with scenarios {
  with_tool(() => {
    expect run_command("check x")
      == CommandResult { exit_code: 2, stderr: "bert: \"x\": no such file or folder\n" }
    for options in [
      "-t 0", "-t 2", "-t nan", "-c 1", "-c 95", "--burst-gap 0", "--skip -1", "-p prbs8",
    ] {
      result = run_check(options, clean(3000))
      expect result.exit_code == 2 and result.stdout == ""
    }
  })
}

test "generate writes the pattern from the position that's asked for" with scenarios {
  with_tool(() => {
    result = run_command("generate --start {ascii_start} --bytes 24")
    expect result.stdout.bytes == from_hex("13011301161316134d174d124b5a4b002310260277222c23")
    expect result.exit_code == 0
  })
}

// ---- Passing and failing

// 1e-3 takes 2,996 bits at 95% and 4,606 at 99%.
test "a clean capture passes only once it's long enough" with scenarios {
  with_tool(() => {
    passed = run_check("-t 1e-3", clean(3000))
    expect_rows(passed, 0, [passes])
    expect passed.stdout.contains("long enough")

    for result in [
      run_check("-t 1e-3", clean(2992)),
      run_check("-t 1e-3 -c 0.99", clean(4600)),
      run_check("-t 1e-3 --skip 5", clean(3000)),
      run_check("-t 1e-300", clean(3000)),
      run_check("-t 0.5", clean(184)),
      run_check("", []),
    ] {
      expect_rows(result, 3, [too_short])
    }
  })
}

test "a dead, noisy, slipping or dropping link fails, however long the capture" with scenarios {
  with_tool(() => {
    sent = clean(40_000)
    for (received, failure) in [
      (List.filled(40_000, false), no_pattern),
      (List.filled_by(40_000, i => sent[i] != (i % 300 == 0)), too_many_errors),
      (List.filled_by(40_000, i => sent[i] != (i % 64 == 5)), no_pattern),  // One lane is inverted.
      (sent[..20_000] + sent[20_001..], slipped),
      (sent[..30_000] + List.filled(10_000, true), lost_alignment),
    ] {
      expect_rows(run_check("-t 1e-3", received), 1, [failure])
    }
  })
}

test "the report on a capture of another pattern" with scenarios {
  input = with_stuck_lane(generated(645, 128, prbs: :prbs11))
  with_tool(() => {
    expect run_both_ways("-p prbs9 -t 1e-300", input) == CommandResult {
      exit_code: 1,
      stdout: """
        Pattern       prbs9, not found
        Received bits 1,024
          correct         0
          wrong           0
            0 -> 1        0
            1 -> 0        0
          unaligned   1,024
        Scattered     0 errors
        Bursts        0
        Slips         0
        Losses        0
        Target        1e-300 with 95% confidence
        Length        too short: with 0 errors, the target takes over 9e18 aligned bits
        Verdict       FAIL: the pattern wasn't found (see --pattern, --invert, --lsb-first)

        """,
    }
  })
}

test "trouble that's soon over counts as errors, and has to meet the target" with scenarios {
  sent = clean(40_000)
  received = each(
    sent[..20_000] + sent[20_001..20_121] + sent[20_120..],  // A slip is undone.
    sent[..20_000] + sent[20_032..23_532] + sent[23_500..],  // So is a jump.
    sent[..60] + sent[61..],
    List.filled(60, false) + sent[60..],
  )

  with_tool(() => {
    expect_rows(run_check("-t 0.1", received), 0, [passes])
    expect_rows(run_check("-t 1e-6", received), 1, [too_many_errors])
  })
}

// ---- Late starts

test "a late start has to be excused" with scenarios {
  with_tool(() => {
    received = List.filled(2000, false) + clean(8000)
    expect_rows(run_check("-t 1e-3", received), 3, [found_at(1997, 2_147_483_644), late_start])
    expect_rows(run_check("-t 1e-3 --skip 2000", received), 0, [passes])
  })
}

test "a perfect link has no errors if the recording began before the pattern" with scenarios {
  with_tool(() => {
    input = zeros(1000) + generated(3_000_000, 400_000)
    start = found_at(7999, 2_999_999)
    expect_rows(run_both_ways("", input), 3, [start, "wrong 0", "unaligned 7,999", too_short])
    expect_rows(run_both_ways("-t 1e-6 --skip 7999", input), 0, [start, "wrong 0"])

    sparse = run_both_ways("-t 1e-6", zeros(1000) + generated(391_000_000, 400_000))
    expect_rows(sparse, 3, [found_at(7998, 390_999_998), "wrong 0", late_start])
  })
}

test "what comes before a late start is unaligned and untimed" with scenarios {
  with_tool(() => {
    idle = zeros(32) + generated(lsb_ascii_start, 24, :lsb_first)
    start = found_at(255, lsb_ascii_start - 1)
    expect_rows(run_both_ways("--lsb-first", idle), 3, [start, "correct 193", "wrong 0", too_short])

    clock = List.filled(32, u8(0x55)) + generated(1_291_922_681, 24, :lsb_first)
    expect_rows(run_both_ways("--lsb-first -t 0.1 --line-rate 100 --max-errored 0", clock), 3, [
      found_at(256, 1_291_922_681),
      "wrong 0",
      "unaligned 256",
      "Seconds 3 at 100 bit/s",
      "error-free 3",
      late_start,
    ])
  })
}

test "a line that's dead at the start is a late start, though it resembles the pattern"
    with scenarios {
  with_tool(() => {
    input = zeros(78) + generated(6_723_903, 400_000, prbs: :prbs23)
    start = found_at(624, 6_723_903, :prbs23)
    expect_rows(run_both_ways("-p prbs23 -t 1e-4", input), 3, [start, "wrong 0", late_start])

    word = run_both_ways("-t 0.1", zeros(8) + shortest_run())
    expect_rows(word, 3, [found_at(57, ascii_start - 7), "correct 199", "wrong 0", late_start])

    idle = zeros(32) + generated(lsb_ascii_start, 24, :lsb_first)
    skipped = run_both_ways("--lsb-first -t 0.1 --skip 192", idle)
    expect_rows(skipped, 3, [
      found_at(255, lsb_ascii_start - 1),
      "correct 193",
      "wrong 0",
      late_start,
    ])
  })
}

test "errors in the first 64 bits aren't a late start if the line isn't stuck" with scenarios {
  with_tool(() => {
    input = from_hex("1c620b3f7e6d2500") + shortest_run()
    rows: [Str] = ["correct 251", "unaligned 0", "bits 16 to 56: 5 errors"]
    expect_rows(run_both_ways("-t 0.1", input), 0, rows)
  })
}

// ---- Slips

test "the report on a dropped bit amid errors" with scenarios {
  input = with_stuck_lane(shortest_run() + generated(ascii_start + 193, 80))
  with_tool(() => {
    expect run_both_ways("-t 0.2", input) == CommandResult {
      exit_code: 1,
      stdout: """
        Pattern       prbs31, found at bit 0 (pattern position 710,470,922)
        Received bits 832
          correct     795
          wrong        37
            0 -> 1      0
            1 -> 0     37
          unaligned     0
        Scattered     14 errors
        Bursts        4 (23 errors, longest 73 bits)
                      bits 288 to 360: 8 errors
                      bits 512 to 552: 4 errors
                      bits 648 to 672: 4 errors
                      bits 696 to 768: 7 errors
        Slips         1 (0 bits added, 1 dropped)
        Losses        0
        Alignment     bit 190: 1 bit dropped
        Error rate    4.45e-2 measured, at most 5.86e-2 with 95% confidence
        Target        2e-1 with 95% confidence
        Length        long enough: with 37 errors, the target takes 244 aligned bits
        Verdict       FAIL: the link added or dropped bits

        """,
    }
  })
}

test "the report on added bits in an inverted pattern" with scenarios {
  sent = generated(850, 140, prbs: :prbs15) + generated(850 + 1120 - 3, 60, prbs: :prbs15)
  var input = with_stuck_lane(sent.map(byte => ~byte))
  input[140] = 0x77  // Its first three bits are the added ones.
  with_tool(() => {
    expect run_both_ways("-p prbs15 --invert -t 0.2 --burst-errors 20", input) == CommandResult {
      exit_code: 1,
      stdout: """
        Pattern       prbs15 inverted, found at bit 0 (pattern position 850)
        Received bits 1,600
          correct     1,496
          wrong         101
            0 -> 1        0
            1 -> 0      101
          unaligned       3
        Scattered     101 errors
        Bursts        0
        Slips         1 (3 bits added, 0 dropped)
        Losses        0
        Alignment     bit 1,120: 3 bits added
        Error rate    6.33e-2 measured, at most 7.47e-2 with 95% confidence
        Target        2e-1 with 95% confidence
        Length        long enough: with 101 errors, the target takes 596 aligned bits
        Verdict       FAIL: the link added or dropped bits

        """,
    }
  })
}

// Here the two alignments differ in few bits.
test "slips that cause few errors are still reported, and fail the link" with scenarios {
  (options, input, slips) = each(
    (
      "-p prbs31",
      generated(0, 32_747) + generated(261_964, 49) + generated(262_368, 10_000),
      "Slips 2 (12 bits added, 12 dropped)",
    ),
    (
      "-p prbs23",
      generated(8_380_557, 1000, prbs: :prbs23)
        + generated(8_388_558, 38, prbs: :prbs23)
        + generated(8_388_861, 10_000, prbs: :prbs23),
      "Slips 2 (1 bit added, 1 dropped)",
    ),
    (
      "-p prbs31",
      generated(706_715_999 - 8 * 12_800, 12_800) + generated(706_716_004, 41),
      "Slips 1 (0 bits added, 5 dropped)",
    ),
  )

  with_tool(() => {
    rows: [Str] = [slips, "wrong 0", slipped]
    expect_rows(run_both_ways("{options} -t 1e-2", input), 1, rows)
  })
}

// For a few hundred bits, the stale ones are close to what the pattern has 3 bits further on.
test "a recorder that repeats a stale buffer has a burst, and no slip" with scenarios {
  with_tool(() => {
    input = generated(1_275_798_028, 128)
      + generated(1_275_799_052 - 4096, 256)
      + generated(1_275_801_100, 2000)
    rows: [Str] = ["bits 1,024 to 3,071: 1,041 errors", "Slips 0\nLosses 0"]
    expect_rows(run_both_ways("-t 0.1", input), 0, rows)
  })
}

// ---- Losses

// In each dead line, some 64 bits are close to what PRBS31 has there.
test "a link that dies is lost at that bit, with no errors" with scenarios {
  (start, order, filler, size) = each(
    (ascii_start, BitOrder.msb_first, u8(0), 1000),
    (lsb_ascii_start, BitOrder.lsb_first, u8(0), 1000),
    (1_291_922_681, BitOrder.lsb_first, u8(0), 760),
    (ascii_start, BitOrder.msb_first, u8(0x55), 1000),
  )

  with_tool(() => {
    input = generated(start, 24, order) + List.filled(size, filler)
    flag = if order is :lsb_first { " --lsb-first" } else { "" }
    expect run_both_ways("-t 0.1{flag}", input) == CommandResult {
      exit_code: 1,
      stdout: """
        Pattern       prbs31, found at bit 0 (pattern position {start.with_commas()})
        Received bits {(192 + 8 * size).with_commas()}
          correct       192
          wrong           0
            0 -> 1        0
            1 -> 0        0
          unaligned   {(8 * size).with_commas()}
        Scattered     0 errors
        Bursts        0
        Slips         0
        Losses        1
        Alignment     bit 192: lost
        Error rate    0 measured, at most 1.57e-2 with 95% confidence
        Target        1e-1 with 95% confidence
        Length        long enough: with 0 errors, the target takes 30 aligned bits
        Verdict       FAIL: the link lost alignment

        """,
    }
  })
}

test "a link that dies and comes back is unaligned in between" with scenarios {
  with_tool(() => {
    input = shortest_run() + zeros(1000) + generated(117_704_176, 24)
    expect run_both_ways("-t 0.1", input) == CommandResult {
      exit_code: 1,
      stdout: """
        Pattern       prbs31, found at bit 0 (pattern position 710,470,922)
        Received bits 8,384
          correct       384
          wrong           0
            0 -> 1        0
            1 -> 0        0
          unaligned   8,000
        Scattered     0 errors
        Bursts        0
        Slips         0
        Losses        1
        Alignment     bit 192: lost
                      bit 8,192: found again (pattern position 117,704,176)
        Error rate    0 measured, at most 7.81e-3 with 95% confidence
        Target        1e-1 with 95% confidence
        Length        long enough: with 0 errors, the target takes 30 aligned bits
        Verdict       FAIL: the link lost alignment

        """,
    }
  })
}

// The dead bits begin like the pattern, and the ones from elsewhere end like it.
test "a link that's dead and then elsewhere in the pattern, for 6,200 bits, is lost"
    with scenarios {
  with_tool(() => {
    input =
      generated(32, 32_744) + zeros(375) + generated(276_229_228, 400) + generated(268_184, 40_000)
    expect_rows(run_both_ways("-t 1e-2", input), 1, [lost_alignment])
  })
}

// ---- Endings

test "a link that dies just before the capture ends has a burst" with scenarios {
  with_tool(() => {
    input = shortest_run() + zeros(100)
    expect run_both_ways("-t 0.1", input) == CommandResult {
      exit_code: 1,
      stdout: """
        Pattern       prbs31, found at bit 0 (pattern position 710,470,922)
        Received bits 992
          correct     599
          wrong       393
            0 -> 1      0
            1 -> 0    393
          unaligned     0
        Scattered     0 errors
        Bursts        1 (393 errors, longest 799 bits)
                      bits 192 to 990: 393 errors
        Slips         0
        Losses        0
        Error rate    3.97e-1 measured, at most 4.31e-1 with 95% confidence
        Target        1e-1 with 95% confidence
        Length        too short: with 393 errors, the target takes 4,273 aligned bits
        Verdict       FAIL: the error rate is above the target

        """,
    }
  })
}

test "a link that's dead when the capture ends doesn't pass" with scenarios {
  with_tool(() => {
    input = shortest_run() + zeros(16)
    expect run_both_ways("-t 0.3", input) == CommandResult {
      exit_code: 3,
      stdout: """
        Pattern       prbs31, found at bit 0 (pattern position 710,470,922)
        Received bits 320
          correct     259
          wrong        61
            0 -> 1      0
            1 -> 0     61
          unaligned     0
        Scattered     0 errors
        Bursts        1 (61 errors, longest 128 bits)
                      bits 192 to 319: 61 errors
        Slips         0
        Losses        0
        Error rate    1.91e-1 measured, at most 2.36e-1 with 95% confidence
        Target        3e-1 with 95% confidence
        Length        long enough: with 61 errors, the target takes 252 aligned bits
        Verdict       INCONCLUSIVE: the capture ends in trouble (the link may have died or slipped)

        """,
    }
  })
}

test "a troubled ending takes 16 of the last 64 bits, and other verdicts come first"
    with scenarios {
  start = shortest_run()
  sixteen = start + from_hex("5c665e6c2e245337")
  fifteen = start + from_hex("646f3a7e7c241113")
  two_too_early = start + from_hex("1d1e035e7e26133017")
  lsb_first = generated(lsb_ascii_start, 24, :lsb_first) + from_hex("2957261a1e0d117b7a")
  late = List.filled(32, u8(0x55)) + sixteen
  with_tool(() => {
    for (input, options, burst, exit_code, outcome) in [
      (sixteen, "-t 0.2", "192 to 255: 16", 3, ends_in_trouble),
      (fifteen, "-t 0.2", "192 to 255: 15", 0, passes),
      (two_too_early, "-t 0.2", "192 to 254: 17", 0, passes),
      (lsb_first, "-t 0.2 --lsb-first", "200 to 263: 16", 3, ends_in_trouble),
      (sixteen, "-t 0.07", "192 to 255: 16", 3, too_short),
      (late, "-t 0.2", "448 to 511: 16", 3, late_start),
      (sixteen, "-t 0.01", "192 to 255: 16", 1, too_many_errors),
    ] {
      result = run_both_ways(options, input)
      expect_rows(result, exit_code, ["bits {burst} errors\nSlips 0\nLosses 0", outcome])
    }
  })
}

// With so loose a target and no line rate, nothing else stands in the way of a pass.
test "only the last 64 bits decide whether a capture ends in trouble" (pattern: Pattern, seed: u32)
    with scenarios {
  var rng = random.new(seed)
  setup = Setup { ..links.drawn_setup(pattern, edit rng), line_rate: none }
  size = setup.skip.ceil_div(8) + rng.between(1000, [1100, 20_000][rng.below(2)])
  var received = plain.unpack(links.clean_capture(setup, size, edit rng), setup.order)
  ending = received.size - 64
  for at in ending - rng.below([2, 100, 3000][rng.below(3)])..ending {
    if rng.chance(0.5) { received[at] = not received[at] }
  }

  var places = List.filled_by(64, i => ending + i)
  rng.shuffle(edit places)
  wrong = [15, 16, rng.between(0, 64)][rng.below(3)]
  for at in places[..wrong] { received[at] = not received[at] }

  input = plain.pack(received, setup.order)
  with_tool(() => {
    result = run_both_ways("-t 0.5 {options_for(setup)}", input)
    (exit_code, outcome) = if wrong >= 16 { (3, ends_in_trouble) } else { (0, passes) }
    expect_rows(result, exit_code, [outcome])
  })
}

// ---- Padding

test "a perfect capture passes, though it's filled out to a whole block" with scenarios {
  with_tool(() => {
    expect run_padded("-t 1e-6", generated(0, 400_000) + zeros(384)) == CommandResult {
      exit_code: 0,
      stdout: """
        Pattern       prbs31, found at bit 0 (pattern position 0)
        Received bits 3,203,072
          correct     3,200,000
          wrong               0
            0 -> 1            0
            1 -> 0            0
          unaligned       3,072
            padding       3,072
        Scattered     0 errors
        Bursts        0
        Slips         0
        Losses        0
        Error rate    0 measured, at most 9.37e-7 with 95% confidence
        Target        1e-6 with 95% confidence
        Length        long enough: with 0 errors, the target takes 2,995,733 aligned bits
        Verdict       PASS: the error rate is below the target

        """,
    }
  })
}

test "zeros are only padding with --padded, which always adds its row" with scenarios {
  start = shortest_run()
  with_tool(() => {
    padded = run_padded("-t 0.1", start + zeros(8))
    expect_rows(padded, 0, ["Received bits 256", "correct 192", "unaligned 64", "padding 64"])
    expect_rows(run_padded("-t 0.1", start), 0, ["correct 192", "unaligned 0", "padding 0"])

    blamed = run_both_ways("-t 0.1", start + zeros(8))
    expect_rows(blamed, 3, ["correct 222", "unaligned 0", "bits 192 to 254: 34 errors"])
    expect not blamed.stdout.contains("padding")
    expect run_command("check --help").stdout.contains("--padded")
  })
}

// 1e-3 takes 2,996 bits, and the pattern has a zero byte 15 after `ascii_start`.
test "a last zero byte is padding, even where the pattern has one" with scenarios {
  input = generated(ascii_start - 8 * 359, 375)
  with_tool(() => {
    expect_rows(run_both_ways("-t 1e-3", input), 0, ["correct 3,000"])
    expect_rows(run_padded("-t 1e-3", input), 3, ["correct 2,992", "padding 8"])
  })
}

test "padding doesn't make a capture long enough, and isn't timed" with scenarios {
  with_tool(() => {
    short = run_padded("-t 0.01", shortest_run() + zeros(104))
    expect_rows(short, 3, ["Received bits 1,024", "correct 192", "padding 832", too_short])
    expect_rows(run_padded("-t 0.5", zeros(700)), 3, ["padding 5,600", too_short])

    input = generated(lsb_ascii_start, 24, :lsb_first) + zeros(40)
    timed = run_padded("-t 0.1 --lsb-first --line-rate 100 --max-errored 0", input)
    expect_rows(timed, 0, ["padding 320", "Seconds 2 at 100 bit/s", "error-free 2"])
  })
}

test "padding hides no troubled ending or late start, and isn't one" with scenarios {
  start = shortest_run()
  with_tool(() => {
    expect_rows(run_padded("-t 0.5", start + zeros(7) + [1] + zeros(16)), 3, [
      "padding 128",
      "bits 192 to 255: 35 errors",
      ends_in_trouble,
    ])

    late = zeros(16) + start + zeros(24)
    expect_rows(run_padded("-t 0.1 --skip 128", late), 0, ["unaligned 320", "padding 192"])
    expect_rows(run_padded("-t 0.1", late), 3, ["unaligned 313", "padding 192", late_start])
  })
}

// Trouble at the end is under 5,600 bits, so 50 bytes are never too long, and 750 always are.
test "a capture gets the report that it would with its padding cut off" (
  pattern: Pattern,
  seed: u32,
) with scenarios {
  var rng = random.new(seed)
  setup = links.drawn_setup(pattern, edit rng)
  drawn = links.padded_capture(setup, edit rng)
  cut = model.without_padding(drawn)
  size = [0, rng.below(50), rng.between(750, 10_000)][rng.below(3)]
  options = "-t 0.1 {options_for(setup)}"
  with_tool(() => {
    unpadded = run_both_ways(options, cut)
    var wanted = rows_of(unpadded)
    wanted[1] = "Received bits {(8 * (cut.size + size)).with_commas()}"
    wanted[6] = "unaligned {(count_in(wanted, "unaligned") + 8 * size).with_commas()}"
    wanted.insert(7, "padding {(8 * size).with_commas()}")
    is_withheld = unpadded.exit_code == 0 and size >= 750
    if is_withheld { wanted[wanted.size - 1] = long_padding }
    unskipped = 8 * (cut.size + size) - max(8 * cut.size, setup.skip)
    is_unplugged = wanted[0].ends_with("not found") and unskipped >= 6000
    if is_unplugged { wanted[wanted.size - 1] = no_pattern }

    result = run_padded(options, cut + zeros(size))
    expect rows_of(result) == wanted
    expect result.exit_code
      == if is_unplugged { 1 } else if is_withheld { 3 } else { unpadded.exit_code }
  })
}

test "749 bytes of padding can pass, and 750 may be a dead link" with scenarios {
  start = shortest_run()
  with_tool(() => {
    expect_rows(run_padded("-t 0.1", start + zeros(749)), 0, ["padding 5,992"])
    dead = run_padded("-t 0.1", start + zeros(750))
    expect_rows(dead, 3, ["wrong 0", "padding 6,000", "Losses 0", long_padding])
  })
}

test "the report on padding that's too long" with scenarios {
  with_tool(() => {
    expect run_padded("-t 0.1", shortest_run() + zeros(750)) == CommandResult {
      exit_code: 3,
      stdout: """
        Pattern       prbs31, found at bit 0 (pattern position 710,470,922)
        Received bits 6,192
          correct       192
          wrong           0
            0 -> 1        0
            1 -> 0        0
          unaligned   6,000
            padding   6,000
        Scattered     0 errors
        Bursts        0
        Slips         0
        Losses        0
        Error rate    0 measured, at most 1.57e-2 with 95% confidence
        Target        1e-1 with 95% confidence
        Length        long enough: with 0 errors, the target takes 30 aligned bits
        Verdict       INCONCLUSIVE: the padding is too long to tell from a dead link

        """,
    }
  })
}

// What's left once the padding is cut off would pass, since its last bits resemble the pattern.
test "a link that's dead for its last 6,000 bits doesn't pass, if just some are padding"
    with scenarios {
  dead = each(8, 100, 450)
  with_tool(() => {
    start = generated(ascii_start - 8 * (10_000 + dead), 10_000)
    cut = start + zeros(dead) + generated(ascii_start, 6)
    expect run_both_ways("-t 0.1", cut).exit_code == 0
    expect_rows(run_padded("-t 0.1", cut + zeros(744 - dead)), 3, [long_padding])
    expect run_padded("-t 0.1", cut + zeros(720 - dead)).exit_code == 0
  })
}

// PRBS31 is at its sparsest near these positions.
test "padding hides no dead line with a stray bit, wherever it dies" (seed: u32) with scenarios {
  var rng = random.new(seed)
  dies_at = [rng.between(100_000, 1 << 31), 262_144, 1 << 31][rng.below(3)] - rng.below(1000)
  var input = generated(dies_at - 80_000, 10_000) + zeros(750)
  input[10_000 + rng.below([100, 750][rng.below(2)])] = 1
  with_tool(() => { expect run_padded("-t 0.5", input).exit_code != 0 })
}

test "padding hides no dead line whose first bits look like light noise" with scenarios {
  var input = generated(262_125 - 8 * 3123, 3123) + zeros(750)
  input[3123 + each(35, 55, 73)] = 1
  with_tool(() => expect_rows(run_padded("-t 0.5", input), 3, [long_padding]))
}

test "an unplugged cable has no pattern, though its zeros are padding" with scenarios {
  with_tool(() => {
    expect_rows(run_padded("", zeros(1_000_000)), 1, ["padding 8,000,000", no_pattern])
    expect_rows(run_padded("", zeros(750)), 1, ["unaligned 6,000", "padding 6,000", no_pattern])
    expect_rows(run_padded("", zeros(749)), 3, ["padding 5,992", too_short])
    expect_rows(run_padded("--skip 1", zeros(750)), 3, ["padding 6,000", too_short])
  })
}

// ---- Seconds

test "a line rate adds the seconds and the test time to the report" with scenarios {
  with_tool(() => {
    input = shortest_run()
    expect run_both_ways("-t 1e-9 --line-rate 2.048e6", input) == CommandResult {
      exit_code: 3,
      stdout: """
        Pattern       prbs31, found at bit 0 (pattern position 710,470,922)
        Received bits 192
          correct     192
          wrong         0
            0 -> 1      0
            1 -> 0      0
          unaligned     0
        Scattered     0 errors
        Bursts        0
        Slips         0
        Losses        0
        Seconds       1 at 2,048,000 bit/s
          error-free  1
          errored     0
            severe    0
          unavailable 0
        Error rate    0 measured, at most 1.57e-2 with 95% confidence
        Target        1e-9 with 95% confidence
        Length        too short: with 0 errors, the target takes 2,995,732,274 aligned bits
        Test time     the target takes 1,463 seconds, 1,463 more
        Verdict       INCONCLUSIVE: the capture is too short for this target and confidence

        """,
    }
  })
}

test "the seconds of fifteen minutes with a few errors, a dropout and a burst" with scenarios {
  with_tool(() => {
    input = zeroed(7_200_000, [(404_000, 1), (804_000, 96_000), (3_204_000, 100)])
    result = run_both_ways("-p prbs11 -t 1e-5 --line-rate 64000", input)
    expect result.stdout.contains("""
      Seconds       900 at 64,000 bit/s
        error-free  885
        errored       2
          severe      1
        unavailable  13
                    second 50: errored, 4 errors
                    seconds 100 to 112: unavailable, 0 errors
                    second 400: severe, 410 errors
      Error rate
      """)
    expect_rows(result, 1, ["Test time the target takes 702 seconds\n{lost_alignment}"])
  })
}

test "bits are timed from where the pattern is found, and none without it" with scenarios {
  with_tool(() => {
    input = List.filled(32, u8(0x55)) + shortest_run()
    expect_rows(run_both_ways("-t 0.2 --line-rate 10 --max-errored 0", input), 3, [
      "Seconds 20 at 10 bit/s\nerror-free 20\nerrored 0",
      "Test time the target takes 2 seconds\n{late_start}",
    ])

    dead = run_check("-t 1e-3 --line-rate 10", List.filled(each(0, 4000), false)).stdout
    expect dead.contains("Seconds       0 at 10 bit/s\n  error-free  0\n")
    expect dead.contains("  unavailable 0\nTarget") and dead.contains("300 seconds, 300 more\n")
  })
}

// 1e-3 takes 2,996 bits.
test "the test time is rounded up, and says what's lacking" with scenarios {
  with_tool(() => {
    for (options, time) in [
      ("--line-rate 2996", "1 second"),
      ("--line-rate 2995", "2 seconds"),
      ("--line-rate 1 --skip 4", "2,996 seconds"),
      ("--line-rate 1 --skip 2004", "2,996 seconds, 2,000 more"),
      ("--line-rate 1e13 --skip 5", "1 second, 1 more"),
    ] {
      text = run_check("-t 1e-3 {options}", clean(3000)).stdout
      expect text.contains("aligned bits\nTest time     the target takes {time}\nVerdict")
    }

    text = run_check("-t 1e-300 --line-rate 8", clean(3000)).stdout
    expect text.contains("over 9e18 aligned bits\nVerdict")
  })
}

test "a link that's over a limit fails, for its severe seconds first" with scenarios {
  start = shortest_run()
  with_tool(() => {
    short = start + from_hex("63661a7e7e24131217")
    expect timed_report("-t 0.2 --line-rate 50 --max-severe 3 --max-errored 1", short) == """
      Seconds       6 at 50 bit/s
        error-free  4
        errored     2
          severe    2
        unavailable 0
                    seconds 3 to 4: severe, 12 errors
      Test time     the target takes 2 seconds
      Verdict       FAIL: too many errored seconds
      exit 1
      """

    long = start + from_hex("63191a7e7e241312170017055e015e5f5c17594b795b2621")
    expect timed_report("-t 0.2 --list 1 --line-rate 8 --max-severe 2 --max-errored 2", long) == """
      Seconds       48 at 8 bit/s
        error-free  42
        errored      6
          severe     6
        unavailable  0
                    seconds 24 to 26: severe, 16 errors
                    (1 event not listed)
      Test time     the target takes 18 seconds
      Verdict       FAIL: too many severely errored seconds
      exit 1
      """
  })
}

test "a second is severe at 1 in 1,000, whether it's whole or partly skipped" with scenarios {
  input = zeroed(10_000, [(2100, 1)])
  with_tool(() => {
    for (options, total, listed, outcome) in [
      ("--line-rate 3000", 27, "second 5: severe", too_many_severe),
      ("--line-rate 3001", 27, "second 5: errored", passes),
      ("--line-rate 6000 --skip 15000", 12, "second 2: severe", too_many_severe),
      ("--line-rate 6000 --skip 14999", 12, "second 2: errored", passes),
    ] {
      result = run_both_ways("-p prbs11 -t 1e-3 --max-severe 0 {options}", input)
      expect_rows(result, if outcome == passes { 0 } else { 1 }, ["{listed}, 3 errors", outcome])
      expect result.stdout.contains("Seconds       {total} at")
    }
  })
}

test "nine severe seconds at the end can pass, and ten make the link unavailable" with scenarios {
  nine = shortest_run() + from_hex("1c671a7f7e24131316")
  with_tool(() => {
    expect timed_report("-t 0.2 --line-rate 8 --max-severe 9", nine) == """
      Seconds       33 at 8 bit/s
        error-free  24
        errored      9
          severe     9
        unavailable  0
                    seconds 24 to 32: severe, 9 errors
      Test time     the target takes 10 seconds
      Verdict       PASS: the error rate is below the target
      exit 0
      """

    expect timed_report("-t 0.05 --line-rate 8 --max-severe 0", nine + from_hex("01")) == """
      Seconds       34 at 8 bit/s
        error-free  24
        errored      0
          severe     0
        unavailable 10
                    seconds 24 to 33: unavailable, 10 errors
      Test time     the target takes 43 seconds, 9 more
      Verdict       FAIL: the link was unavailable
      exit 1
      """
  })
}

test "ten seconds that aren't severe make the link available again, and nine don't" with scenarios {
  with_tool(() => {
    expect minute_with_last_burst_in(30) == """
      Seconds       60 at 64,000 bit/s
        error-free  48
        errored      2
          severe     1
        unavailable 10
                    seconds 10 to 19: unavailable, 4,010 errors
                    second 25: errored, 6 errors
                    second 30: severe, 410 errors
      Test time     the target takes 8 seconds
      Verdict       FAIL: the link was unavailable
      exit 1
      """

    expect minute_with_last_burst_in(29) == """
      Seconds       60 at 64,000 bit/s
        error-free  40
        errored      0
          severe     0
        unavailable 20
                    seconds 10 to 29: unavailable, 4,405 errors
      Test time     the target takes 8 seconds
      Verdict       FAIL: the link was unavailable
      exit 1
      """
  })
}

test "a bad line rate, or a limit without one, gives no report" with scenarios {
  with_tool(() => {
    for (options, named) in [
      ("--line-rate 1200.5", "--line-rate"),
      ("--line-rate 0", "--line-rate"),
      ("--line-rate -8", "--line-rate"),
      ("--line-rate 1.1e13", "--line-rate"),
      ("--line-rate", "--line-rate"),
      ("--max-severe 0", "--line-rate"),
      ("--max-errored 0", "--line-rate"),
      ("--line-rate 8 --max-errored -1", "--max-errored"),
    ] {
      result = run_both_ways(options, shortest_run())
      expect result.exit_code == 2 and result.stdout == "" and result.stderr.contains(named)
    }
  })
}

test "a line rate changes no other row, and can only add a failure" (pattern: Pattern, seed: u32)
    with scenarios {
  var rng = random.new(seed)
  untimed = Setup { ..links.drawn_setup(pattern, edit rng), line_rate: none }
  timed = Setup { ..untimed, line_rate: links.drawn_rate(edit rng) }
  input = links.drawn_capture(untimed, [1, 20_000][rng.below(2)], edit rng)
  with_tool(() => {
    before = run_both_ways("-t 1e-2 {options_for(untimed)}", input)
    after = run_both_ways("-t 1e-2 {options_for(timed)} --max-errored 3", input)
    (rows, timed_rows) = (before.stdout.lines(), after.stdout.lines())
    expect Set.of(timed_rows).has_all(Set.of(rows[..rows.size - 1]))
    expect (after.exit_code, timed_rows.last()) == (before.exit_code, rows.last())
      or (after.exit_code == 1 and before.exit_code != 1)
  })
}
