#!/bin/sh
# Gives the built program, $PROGRAM, long captures whose trouble resembles the pattern.
set -eu
. "$(dirname "$0")/helpers.sh"

# Checks standard input with these options, and expects the same report from a file of it.
check() {
  tee capture | run - "$@" > report
  run capture "$@" | cmp - report
}

prbs23() { pattern -p prbs23 --start "$1" --bytes "$2"; }

slipped='Verdict FAIL: the link added or dropped bits'

# Two slips are 392 or 304 bits apart, or one is 328 bits before the end.
{ prbs31 0 32747; prbs31 261964 49; prbs31 262368 10000000; } | check -t 1e-6
expect_lines 'Slips 2 (12 bits added, 12 dropped)' 'wrong 0' "$slipped" 'exit 1'
{ prbs23 8380557 1000; prbs23 8388558 38; prbs23 8388861 10000000; } | check -p prbs23 -t 1e-6
expect_lines 'Slips 2 (1 bit added, 1 dropped)' 'wrong 0' "$slipped" 'exit 1'
{ prbs31 546715999 20000000; prbs31 706716004 41; } | check -t 1e-6
expect_lines 'Slips 1 (0 bits added, 5 dropped)' 'wrong 0' "$slipped" 'exit 1'

# The line is dead for 3,000 bits, and then elsewhere in the pattern for 3,200.
{ prbs31 32 32744; zeros 375; prbs31 276229228 400; prbs31 268184 40000000; } | check -t 1e-5
expect_lines 'Verdict FAIL: the link lost alignment' 'exit 1'

# It's dead for its first 624 bits.
{ zeros 78; prbs23 6723903 4000000; } | check -p prbs23 -t 1e-5
expect_lines 'Pattern prbs23, found at bit 624 (pattern position 6,723,903)' 'wrong 0' 'exit 3' \
  'Verdict INCONCLUSIVE: the pattern starts late (--skip excuses the bits before it)'

# A dropout of 4,680 bits is within README.md's limit for a burst in this pattern.
{ prbs23 6711223 1000; zeros 585; prbs23 6723903 40000000; } | check -p prbs23 -t 1e-5
expect_lines 'wrong 2,187' 'Losses 0' 'exit 0'
