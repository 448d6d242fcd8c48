#!/bin/sh
# Pipes captures of more than 2^32 bits through the built program, $PROGRAM.
set -eu

# Checks standard input at the given target, and expects the given exit code.
check() {
  code=0
  "$PROGRAM" check - --target "$1" > report || code=$?
  [ "$code" = "$2" ] || { echo "expected exit code $2, but got $code"; cat report; exit 1; }
}

expect_line() {
  tr -s ' ' < report | sed 's/^ //' | grep -qxF -- "$1" ||
    { echo "expected the line '$1' in:"; cat report; exit 1; }
}

pattern() { "$PROGRAM" generate "$@"; }

# A target of 1e-9 takes 2,995,732,274 bits. These fall just either side of that.
pattern --bytes 374466534 | check 1e-9 3
pattern --bytes 374466535 | check 1e-9 0

# The pattern wraps around twice. Then come 64 inverted bits, a dropped bit and a dropout.
{
  pattern --start 2000000000 --bytes 600000000
  pattern --start 6800000000 --bytes 8 --invert
  pattern --start 6800000064 --bytes 99999992
  pattern --start 7600000001 --bytes 100000000
  pattern --start 8400000001 --bytes 100000000 --invert
  pattern --start 9200000001 --bytes 100000000
} | check 1e-9 1

expect_line 'Pattern prbs31, found at bit 0 (pattern position 2,000,000,000)'
expect_line 'Received bits 8,000,000,000'
expect_line 'correct 7,199,999,936'
expect_line 'wrong 64'
expect_line 'unaligned 800,000,000'
expect_line 'bits 4,800,000,000 to 4,800,000,063: 64 errors'
expect_line 'Slips 1 (0 bits added, 1 dropped)'
expect_line 'bit 6,400,000,000: lost'
expect_line 'bit 7,200,000,000: found again (pattern position 610,065,413)'
