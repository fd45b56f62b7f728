#!/bin/sh
# Tests the output and exit codes of the built program, $PROGRAM. It runs in an empty folder.
set -eu

# Runs a command, saves what it prints in the files out and err, and checks its exit code.
expect_exit() {
  expected_code=$1
  shift
  code=0
  "$@" > out 2> err || code=$?
  if [ "$code" != "$expected_code" ]; then
    echo "$*: expected exit code $expected_code, but got $code: $(cat err)"
    exit 1
  fi
}

expect_text() {
  grep -qF -- "$2" "$1" || { echo "expected '$2' in $1, but got: $(cat "$1")"; exit 1; }
}

expect_exit 0 "$PROGRAM" --help
expect_text out usage

printf '[ignore]\nnew\n' > rules
printf 'id,name\nnyc,New York\n' > places
expect_exit 0 "$PROGRAM" check rules places
expect_text out 'Found no problems.'

printf 'yrk,York\n' >> places
expect_exit 1 "$PROGRAM" check rules places
expect_text out 'asking for New York [nyc] leads to York [yrk]'

expect_exit 0 "$PROGRAM" trace rules 'New York'
expect_text out 'Searched as "york".'

expect_exit 2 "$PROGRAM" check rules missing
expect_text err 'missing: no such file or folder'

if [ -w /dev/full ]; then
  expect_exit 3 sh -c '"$PROGRAM" check rules places > /dev/full'
  expect_text err 'the output is incomplete'
fi
