#!/bin/sh
# Tests the output and exit codes of the built program, $PROGRAM. It runs in an empty folder.
set -eu

# Runs a command, saves what it prints in the files out and err, and checks its exit code.
expect_exit() {
  expected_code=$1
  shift
  code=0
  "$@" > out 2> err || code=$?
  if [ "$code" != "$expected_code" ]; then
    echo "$*: expected exit code $expected_code, but got $code: $(cat err)"
    exit 1
  fi
}

expect_text() {
  grep -qF -- "$2" "$1" || { echo "expected '$2' in $1, but got: $(cat "$1")"; exit 1; }
}

cat > plan <<'END'
wall hall: 0,0 800,0 800,400 0,400 0,0
table Dice: 350,70 450,70 450,310 350,310 chairs 0 50 0 50
entrance: 150,200
destination Stage: 650,200
END

expect_exit 1 "$PROGRAM" plan
expect_text out '90.0 cm  FAIL     barrier A'

expect_exit 0 "$PROGRAM" --width 90 < plan
expect_text out '90.0 cm  pass     barrier A'

# Output that's lost isn't taken for a verdict.
if [ -w /dev/full ]; then
  expect_exit 3 sh -c '"$PROGRAM" --width 90 plan > /dev/full'
  expect_text err 'the output is incomplete'
fi

expect_exit 2 "$PROGRAM" missing
expect_text err 'no such file or folder'

expect_exit 0 "$PROGRAM" --help
expect_text out usage
