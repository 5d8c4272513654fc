#!/bin/sh
# Tests the output and exit codes of the built program, $PROGRAM. It runs in an empty folder.
set -eu

# Runs a command, saves what it prints in the files out and err, and checks its exit code.
expect_exit() {
  expected_code=$1
  shift
  code=0
  "$@" > out 2> err || code=$?
  if [ "$code" != "$expected_code" ]; then
    echo "$*: expected exit code $expected_code, but got $code: $(cat err)"
    exit 1
  fi
}

expect_text() {
  grep -qF -- "$2" "$1" || { echo "expected '$2' in $1, but got: $(cat "$1")"; exit 1; }
}

cat > fees.rules <<'RULES'
input weight: number

table fees: single
| weight  || fee: number |
| (0..2]  || 4.50        |
| (2..10] || 9.00        |
| >= 10   || 20.00       |
RULES

expect_exit 0 "$PROGRAM" fees.rules weight=2
expect_text out 'fees (single): fee = 4.50'
expect_text out 'near miss  row 2, line 6: weight = 2, and the test is (2..10]'

expect_exit 1 "$PROGRAM" fees.rules weight=10
expect_text out 'FAILED, rows 2 and 3 both apply'

expect_exit 1 "$PROGRAM" fees.rules
expect_text out 'FAILED, needs weight'

cat > cities.rules <<'RULES'
input city: text

table fees: first
| city   || fee: number |
| Zürich || 2.00        |
| -      || 9.00        |
RULES

expect_exit 0 "$PROGRAM" cities.rules city=Zürich
expect_text out 'fees (first): fee = 2.00'

# The same city in Latin-1.
expect_exit 2 "$PROGRAM" cities.rules "$(printf 'city=Z\374rich')"
expect_text err "isn't UTF-8 text"

expect_exit 2 "$PROGRAM" missing
expect_text err 'no such file or folder'

expect_exit 0 "$PROGRAM" --help
expect_text out usage
expect_text out '--total NAME'
