#!/bin/sh
# Pipes captures of more than 2^32 bits through the built program, $PROGRAM.
set -eu

# Checks standard input at the given target, and expects the given exit code. Options may follow.
check() {
  target=$1 wanted=$2 code=0
  shift 2
  "$PROGRAM" check - --target "$target" "$@" > report || code=$?
  [ "$code" = "$wanted" ] ||
    { echo "expected exit code $wanted, but got $code"; cat report; exit 1; }
}

expect_line() {
  tr -s ' ' < report | sed 's/^ //' | grep -qxF -- "$1" ||
    { echo "expected the line '$1' in:"; cat report; exit 1; }
}

pattern() { "$PROGRAM" generate "$@"; }

# A target of 1e-9 takes 2,995,732,274 bits. These fall just either side of that.
pattern --bytes 374466534 | check 1e-9 3
pattern --bytes 374466535 | check 1e-9 0

# The pattern wraps around twice. Then come 64 inverted bits, a dropped bit and a dropout.
{
  pattern --start 2000000000 --bytes 600000000
  pattern --start 6800000000 --bytes 8 --invert
  pattern --start 6800000064 --bytes 99999992
  pattern --start 7600000001 --bytes 100000000
  pattern --start 8400000001 --bytes 100000000 --invert
  pattern --start 9200000001 --bytes 100000000
} | check 1e-9 1

expect_line 'Pattern prbs31, found at bit 0 (pattern position 2,000,000,000)'
expect_line 'Received bits 8,000,000,000'
expect_line 'correct 7,199,999,936'
expect_line 'wrong 64'
expect_line 'unaligned 800,000,000'
expect_line 'bits 4,800,000,000 to 4,800,000,063: 64 errors'
expect_line 'Slips 1 (0 bits added, 1 dropped)'
expect_line 'bit 6,400,000,000: lost'
expect_line 'bit 7,200,000,000: found again (pattern position 610,065,413)'

# A jump and a slip leave no wrong or unaligned bit, but their seconds are severe.
{
  pattern --bytes 2000000000
  pattern --start 16000000032 --bytes 1000000000
  pattern --start 24000000033 --bytes 1000000000
} | check 1e-12 1 --line-rate 10.3125e9

expect_line 'wrong 0'
expect_line 'unaligned 0'
expect_line 'Seconds 4 at 10,312,500,000 bit/s'
expect_line 'error-free 2'
expect_line 'errored 2'
expect_line 'severe 2'
expect_line 'seconds 1 to 2: severe, 0 errors'
expect_line 'Test time the target takes 291 seconds, 288 more'
expect_line 'Verdict FAIL: the link lost alignment'
