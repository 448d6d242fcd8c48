#!/bin/sh
# Tests the output and exit codes of the built program, $PROGRAM. It runs in an empty folder.
set -eu

fail() {
  echo "$1"
  exit 1
}

hex() { od -An -v -tx1 | tr -d ' \n'; }

[ "$("$PROGRAM" generate -p prbs7 --bytes 5 | hex)" = fe041851e4 ] || fail "prbs7"
[ "$("$PROGRAM" generate -p prbs7 --bytes 2 --start 4 | hex)" = e041 ] || fail "--start"
[ "$("$PROGRAM" generate -p prbs7 --bytes 2 --invert --lsb-first | hex)" = 80df ] || fail "flags"

# The pattern runs on unbroken from one buffer to the next.
"$PROGRAM" generate --bytes 200000 | tail -c 1000 > end
"$PROGRAM" generate --bytes 1000 --start 1592000 | cmp - end
