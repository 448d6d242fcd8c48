#!/bin/sh
# Gives the built program, $PROGRAM, large captures with padding, in each way that it can read them.
set -eu

fail() {
  echo "expected $1 in:"
  cat report
  exit 1
}

expect_lines() {
  for line in "$@"; do
    tr -s ' ' < report | sed 's/^ //' | grep -qxF -- "$line" || fail "the line '$line'"
  done
}

# Prints the report, and then the exit code.
run() {
  code=0
  "$PROGRAM" check --padded "$@" || code=$?
  echo "exit $code"
}

# Checks the capture with these options, and expects the same report however it's read.
check() {
  run capture "$@" > report
  (export STET_CORES=1; run capture "$@") | cmp - report
  run - "$@" < capture | cmp - report
  cat capture | run - "$@" | cmp - report
  cat capture > fifo &
  run fifo "$@" | cmp - report
  wait
}

pattern() { "$PROGRAM" generate "$@"; }
zeros() { head -c "$1" /dev/zero; }

mkfifo fifo

# The padding lies across two cores' shares.
{ pattern --invert --bytes 33554400; zeros 100; } > capture
check --invert -t 1e-7 --line-rate 2684352 --max-errored 0
expect_lines 'Received bits 268,436,000' 'correct 268,435,200' 'unaligned 800' 'padding 800' \
  'Seconds 100 at 2,684,352 bit/s' 'error-free 100' 'exit 0'

# A link that dies for good doesn't pass.
{ pattern --bytes 400000; zeros 40000000; } > capture
check -t 1e-6
expect_lines 'correct 3,200,000' 'padding 320,000,000' 'Losses 0' 'exit 3' \
  'Verdict INCONCLUSIVE: the padding is too long to tell from a dead link'

# Once it comes back, those zeros are checked just as they are without the option.
pattern --bytes 400000 >> capture
check -t 1e-6 --line-rate 1e6
expect_lines 'padding 0' 'Losses 1' 'exit 1'
grep -v -e padding -e exit report > unpadded
"$PROGRAM" check capture -t 1e-6 --line-rate 1e6 | cmp - unpadded
