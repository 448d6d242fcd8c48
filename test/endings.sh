#!/bin/sh
# Gives the built program, $PROGRAM, long captures that have trouble near their ends.
set -eu

fail() {
  echo "expected $1 in:"
  cat report
  exit 1
}

expect_line() { tr -s ' ' < report | sed 's/^ //' | grep -q -- "^$1" || fail "the line '$1'"; }

# Checks standard input at target $1, and expects exit code $2, verdict $3 and a burst of $4 errors.
check() {
  code=0
  "$PROGRAM" check - -t "$1" > report || code=$?
  [ "$code" = "$2" ] || fail "exit code $2, and not $code,"
  for line in "Verdict $3" "Bursts 1 ($4 errors" 'Slips 0' 'Losses 0' 'unaligned 0'; do
    expect_line "$line"
  done
}

pattern() { "$PROGRAM" generate --start "$1" --bytes "$2"; }

trouble='INCONCLUSIVE: the capture ends in trouble (the link may have died or slipped)'

# The line is dead for the last 4,000 bits.
{ pattern 1000000000 1000000000; head -c 500 /dev/zero; } | check 1e-6 3 "$trouble" 2,001

# It drops a 32-bit word, or a bit, shortly before the end.
{ pattern 1000000000 1000000; pattern 1008000032 400; } | check 1e-3 3 "$trouble" 1,647
{ pattern 1000000000 1000000; pattern 1008000001 16; } | check 1e-4 3 "$trouble" 67

# It comes back for the last 64 bits.
{ pattern 1000000000 1000000; head -c 400 /dev/zero; pattern 1008003200 8; } |
  check 1e-3 0 PASS 1,568

# In a file, the last 64 bits lie across two cores' shares.
{ pattern 8731568512 33553936; head -c 500 /dev/zero; } | tee capture |
  check 1e-4 3 "$trouble" 2,001
for cores in 1 2 7; do
  STET_CORES=$cores "$PROGRAM" check capture -t 1e-4 | cmp - report
done
