#!/bin/sh
# Pipes dropouts and dropped words through the built program, $PROGRAM.
set -eu
. "$(dirname "$0")/helpers.sh"

# Checks standard input with the given options, and expects lost alignment and no slip.
check() {
  run - "$@" > report
  expect_lines 'Verdict FAIL: the link lost alignment' 'Slips 0' 'exit 1'
}

# The line is dead for 8,032 bits, in a capture that's long enough to absorb them as errors.
{
  pattern -p prbs15 --start 9958 --bytes 2375
  zeros 1004
  pattern -p prbs15 --start 36990 --bytes 100000000
} | check -p prbs15 -t 1e-5

expect_lines 'Losses 1'
expect_lines 'Alignment bit 19,002: lost'
expect_lines 'bit 27,031: found again (pattern position 4,222)'
expect_lines 'wrong 0'
expect_lines 'unaligned 8,029'

# A perfect link drops 32 bits.
{
  pattern --start 556767615 --bytes 1977
  pattern --start 556783463 --bytes 100000
} | check -t 1e-5

expect_lines 'Losses 1'
expect_lines 'Alignment bit 15,816: lost'
expect_lines 'bit 15,816: found again (pattern position 556,783,463)'
expect_lines 'wrong 0'
expect_lines 'unaligned 0'

# It drops 32 bits after every 800,000. A file of that gets the same report as the pipe.
for k in $(seq 0 100); do
  pattern -p prbs11 --start $((k * 800032)) --bytes 100000
done | tee capture | check -p prbs11 --list 200

expect_lines 'Losses 100'
tr -d , < report | awk '
  $1 == "wrong" { wrong = $2 }
  $NF == "lost" { off = $(NF - 1) - 800000 * ++losses; if (off < -64 || off > 64) misplaced++ }
  END { exit !(losses == 100 && !misplaced && wrong < 100) }
' || fail "each loss within 64 bits of its place, and under 100 wrong bits,"
run capture -p prbs11 --list 200 | cmp - report
