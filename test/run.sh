#!/bin/sh
# Tests the output and exit codes of the built program, $PROGRAM. It runs in an empty folder.
set -eu

# Runs a command, saves what it prints in the files out and err, and checks its exit code.
expect_exit() {
  expected_code=$1
  shift
  code=0
  "$@" > out 2> err || code=$?
  if [ "$code" != "$expected_code" ]; then
    echo "$*: expected exit code $expected_code, but got $code: $(cat err)"
    exit 1
  fi
}

expect_text() {
  grep -qF -- "$2" "$1" || { echo "expected '$2' in $1, but got: $(cat "$1")"; exit 1; }
}

# readme.py checks what these print.
cp -R "$(dirname "$0")/../example" .
expect_exit 0 "$PROGRAM" rules example/rules.json
expect_exit 0 "$PROGRAM" load 2026-01 example/2026-01
expect_exit 0 "$PROGRAM" load 2026-02 example/2026-02
expect_exit 0 "$PROGRAM" withdraw FL-9 --reason "failed its audit"

# A ledger in another folder, with a report that's asked for all that's missing.
mkdir elsewhere
mv ledger.json elsewhere/
expect_exit 0 "$PROGRAM" report --ledger elsewhere/ledger.json --top 9223372036854775807
expect_text out '(3 of 3)'

expect_exit 1 "$PROGRAM" rules missing
expect_text err 'no such file or folder'

expect_exit 0 "$PROGRAM" --help
expect_text out usage
