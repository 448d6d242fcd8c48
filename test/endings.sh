#!/bin/sh
# Gives the built program, $PROGRAM, long captures that have trouble near their ends.
set -eu
. "$(dirname "$0")/helpers.sh"

# Checks standard input at target $1, and expects exit code $2, verdict $3, and one burst that has
# $4 errors in $5 bits.
check() {
  run - -t "$1" > report
  expect_lines "exit $2" "Verdict $3" "Bursts 1 ($4 errors, longest $5 bits)" 'Slips 0' \
    'Losses 0' 'unaligned 0'
}

trouble='INCONCLUSIVE: the capture ends in trouble (the link may have died or slipped)'

# The line is dead for the last 4,000 bits.
{ prbs31 1000000000 1000000000; zeros 500; } | check 1e-6 3 "$trouble" 2,001 3,999

# It drops a 32-bit word, or a bit, shortly before the end.
{ prbs31 1000000000 1000000; prbs31 1008000032 400; } | check 1e-3 3 "$trouble" 1,647 3,200
{ prbs31 1000000000 1000000; prbs31 1008000001 16; } | check 1e-4 3 "$trouble" 67 124

# It comes back for the last 64 bits.
{ prbs31 1000000000 1000000; zeros 400; prbs31 1008003200 8; } |
  check 1e-3 0 'PASS: the error rate is below the target' 1,568 3,198

# In a file, the last 64 bits lie across two cores' shares.
{ prbs31 8731568512 33553936; zeros 500; } | tee capture | check 1e-4 3 "$trouble" 2,001 3,999
for cores in 1 2 7; do
  (export STET_CORES=$cores; run capture -t 1e-4) | cmp - report
done
