#!/bin/sh
# Gives the built program, $PROGRAM, large captures with padding, in each way that it can read them.
set -eu
. "$(dirname "$0")/helpers.sh"

# Checks the capture with --padded and these options, and expects the same report however it's read.
check() {
  set -- --padded "$@"
  run capture "$@" > report
  (export STET_CORES=1; run capture "$@") | cmp - report
  run - "$@" < capture | cmp - report
  cat capture | run - "$@" | cmp - report
  cat capture > fifo &
  run fifo "$@" | cmp - report
  wait
}

mkfifo fifo

# The padding lies across two cores' shares.
{ pattern --invert --bytes 33554400; zeros 100; } > capture
check --invert -t 1e-7 --line-rate 2684352 --max-errored 0
expect_lines 'Received bits 268,436,000' 'correct 268,435,200' 'unaligned 800' 'padding 800' \
  'Seconds 100 at 2,684,352 bit/s' 'error-free 100' 'exit 0'

# A link that dies for good doesn't pass.
{ pattern --bytes 400000; zeros 40000000; } > capture
check -t 1e-6
expect_lines 'correct 3,200,000' 'padding 320,000,000' 'Losses 0' 'exit 3' \
  'Verdict INCONCLUSIVE: the padding is too long to tell from a dead link'

# Once it comes back, those zeros are checked just as they are without the option.
pattern --bytes 400000 >> capture
check -t 1e-6 --line-rate 1e6
expect_lines 'padding 0' 'Losses 1' 'exit 1'
grep -v padding report > unpadded
run capture -t 1e-6 --line-rate 1e6 | cmp - unpadded
