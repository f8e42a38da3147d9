# What the scripts share. Each expectation says what went wrong, and ends the script.

fail() {
  echo "$*"
  exit 1
}

# The start of a file, which may be far too large to show.
start_of() { head -c 500 "$1"; }

# Runs a command, saves what it prints in the files out and err, and checks its exit code.
expect_exit() {
  expected_code=$1
  shift
  code=0
  "$@" > out 2> err || code=$?
  [ "$code" = "$expected_code" ] ||
    fail "$*: expected exit code $expected_code, but got $code: $(start_of err)"
}

# expect_output FILE
expect_output() { cmp "$1" out || fail "expected the labels in $1, but got: $(start_of out)"; }

expect_no_output() { [ ! -s out ] || fail "expected no labels, but got: $(start_of out)"; }

# expect_line FILE REGEX
expect_line() {
  grep -q -- "$2" "$1" || fail "expected a line like '$2' in $1, but got: $(start_of "$1")"
}

# expect_lines COUNT FILE REGEX
expect_lines() {
  count=$(grep -c -- "$3" "$2") || true
  [ "$count" = "$1" ] || fail "expected $1 lines like '$3' in $2, but got $count"
}
