#!/bin/sh
# Cuts a file short while the built program, $PROGRAM, is checking it.
set -eu
. "$(dirname "$0")/helpers.sh"

[ -r /proc/self/io ] || { echo "it needs /proc/PID/io" > "$SKIP_FILE"; exit 0; }

bytes_read() { awk '$1 == "rchar:" { print $2 }' "/proc/$1/io"; }

# Checks the operand $1, empties the file once that's under way, and expects it to be called $2. The
# file is one hole, so it takes no room, and it's too long to be read before then.
check() {
  truncate -s 100G big.bin
  "$PROGRAM" check "$1" < big.bin > report 2> message &
  while [ "$(bytes_read $!)" -lt 10000000 ]; do sleep 0.01; done
  : > big.bin

  code=0
  wait $! || code=$?
  [ "$code" = 2 ] || { echo "expected exit code 2, but got $code"; exit 1; }
  [ ! -s report ] || { echo "expected no report, but got:"; cat report; exit 1; }
  echo "bert: \"$2\": it got shorter while it was being read" | diff - message
}

check big.bin big.bin
check - 'standard input'
