#!/bin/sh
# Tests what the built program, $PROGRAM, writes for `generate`.
set -eu
. "$(dirname "$0")/helpers.sh"

# Expects the bytes $1, in hex, from the options that follow.
expect_bytes() {
  wanted=$1
  shift
  pattern "$@" | od -An -v -tx1 | tr -d ' ' > report
  echo "$wanted" | cmp -s - report || fail "just $wanted, from $*,"
}

expect_bytes fe041851e4 -p prbs7 --bytes 5
expect_bytes e041 -p prbs7 --bytes 2 --start 4
expect_bytes 80df -p prbs7 --bytes 2 --invert --lsb-first

# The pattern runs on unbroken from one buffer to the next.
pattern --bytes 200000 | tail -c 1000 > end
pattern --bytes 1000 --start 1592000 | cmp - end
