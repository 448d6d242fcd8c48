#!/bin/sh
# A file that's large enough to be shared among the cores gets the same report as a pipe does.
set -eu
. "$(dirname "$0")/helpers.sh"

# Each round has a burst, a dropped bit or word, and a dropout. It's 2,800,008 bytes long.
at=0
for k in $(seq 1 24); do
  pattern --start $at --bytes 900000
  pattern --start $((at + 7200000)) --bytes 8 --invert
  pattern --start $((at + 7200064)) --bytes 900000
  at=$((at + 14400064 + 1 + k % 2 * 31))
  pattern --start $at --bytes 900000
  zeros 50000
  pattern --start $((at + 7600000)) --bytes 50000
  at=$((at + 8000000))
done > capture

cat capture | run - > report
expect_lines 'Received bits 537,601,536' 'Slips 12 (0 bits added, 12 dropped)' 'Losses 36' 'exit 1'

run capture | cmp - report
run - < capture | cmp - report
for cores in 1 2 7; do
  (export STET_CORES=$cores; run capture) | cmp - report
done

# So do its seconds, whether a dropout lasts many of them or one spans several cores' shares.
for rate in 7 8192 30011 1e6 2e8; do
  cat capture | run - --line-rate $rate > report
  expect_lines 'exit 1'
  for cores in 1 2 7; do
    (export STET_CORES=$cores; run capture --line-rate $rate) | cmp - report
  done
done

# If a script has read a header from standard input, the capture is only what's left.
tail -c +1002 capture | run - > report
expect_lines 'exit 1'
{ dd bs=1001 count=1 of=header 2> /dev/null; run -; } < capture | cmp - report
