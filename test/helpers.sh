# What the scripts here share. Each runs in an empty folder, with the built program in $PROGRAM.

pattern() { "$PROGRAM" generate "$@"; }
prbs31() { pattern --start "$1" --bytes "$2"; }
zeros() { head -c "$1" /dev/zero; }

# Checks a capture with these arguments. It prints the report, and then a line such as "exit 0".
run() {
  code=0
  "$PROGRAM" check "$@" || code=$?
  echo "exit $code"
}

fail() {
  echo "expected $1 in:"
  cat report
  exit 1
}

# Expects each argument to be a whole line of the file `report`, with single spaces and no indent.
expect_lines() {
  for line in "$@"; do
    tr -s ' ' < report | sed 's/^ //' | grep -qxF -- "$line" || fail "the line '$line'"
  done
}
