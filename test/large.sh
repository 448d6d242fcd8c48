#!/bin/sh
# Pipes captures of more than 2^32 bits through the built program, $PROGRAM.
set -eu
. "$(dirname "$0")/helpers.sh"

# A target of 1e-9 takes 2,995,732,274 bits. These fall just either side of that.
pattern --bytes 374466534 | run - --target 1e-9 > report
expect_lines 'exit 3'
pattern --bytes 374466535 | run - --target 1e-9 > report
expect_lines 'exit 0'

# The pattern wraps around twice. Then come 64 inverted bits, a dropped bit and a dropout.
{
  pattern --start 2000000000 --bytes 600000000
  pattern --start 6800000000 --bytes 8 --invert
  pattern --start 6800000064 --bytes 99999992
  pattern --start 7600000001 --bytes 100000000
  pattern --start 8400000001 --bytes 100000000 --invert
  pattern --start 9200000001 --bytes 100000000
} | run - --target 1e-9 > report

expect_lines 'exit 1'
expect_lines 'Pattern prbs31, found at bit 0 (pattern position 2,000,000,000)'
expect_lines 'Received bits 8,000,000,000'
expect_lines 'correct 7,199,999,936'
expect_lines 'wrong 64'
expect_lines 'unaligned 800,000,000'
expect_lines 'bits 4,800,000,000 to 4,800,000,063: 64 errors'
expect_lines 'Slips 1 (0 bits added, 1 dropped)'
expect_lines 'bit 6,400,000,000: lost'
expect_lines 'bit 7,200,000,000: found again (pattern position 610,065,413)'

# A jump and a slip leave no wrong or unaligned bit, but their seconds are severe.
{
  pattern --bytes 2000000000
  pattern --start 16000000032 --bytes 1000000000
  pattern --start 24000000033 --bytes 1000000000
} | run - --target 1e-12 --line-rate 10.3125e9 > report

expect_lines 'exit 1'
expect_lines 'wrong 0'
expect_lines 'unaligned 0'
expect_lines 'Seconds 4 at 10,312,500,000 bit/s'
expect_lines 'error-free 2'
expect_lines 'errored 2'
expect_lines 'severe 2'
expect_lines 'seconds 1 to 2: severe, 0 errors'
expect_lines 'Test time the target takes 291 seconds, 288 more'
expect_lines 'Verdict FAIL: the link lost alignment'
