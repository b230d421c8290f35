#!/bin/sh
# Tests the output and exit codes of the built program, $PROGRAM. It runs in an empty folder.
set -eu

# Runs a command, saves what it prints in the files out and err, and checks its exit code.
expect_exit() {
  expected_code=$1
  shift
  code=0
  "$@" > out 2> err || code=$?
  if [ "$code" != "$expected_code" ]; then
    echo "$*: expected exit code $expected_code, but got $code: $(cat err)"
    exit 1
  fi
}

expect_text() {
  grep -qF -- "$2" "$1" || { echo "expected '$2' in $1, but got: $(cat "$1")"; exit 1; }
}

# The example in README.md.
cp -R "$(dirname "$0")/../example" .
expect_exit 0 "$PROGRAM" rules example/rules.json
expect_exit 0 "$PROGRAM" load 2026-01 example/2026-01
expect_text out '2026-01 Sedan: 81.00%'
expect_exit 0 "$PROGRAM" load 2026-02 example/2026-02
expect_exit 0 "$PROGRAM" project --options example/options.csv
expect_text out '70.32%  -11,212,500.00  SHORT   2026-11-20'
expect_exit 0 "$PROGRAM" end FL-9 2026-06-30 --reason "the pump moves abroad"
expect_text out 'Statement FL-9 now ends on 2026-06-30.'
expect_exit 0 "$PROGRAM" report
expect_text out 'Flow      pump  2026-07-01'
expect_exit 0 "$PROGRAM" withdraw FL-9 --reason "failed its audit"
expect_text out '2026-01 Sedan is revised, because of the withdrawal of FL-9'
expect_exit 0 "$PROGRAM" report
expect_text out 'Running share: 72.90%, which is short of the threshold'
expect_text out 'Share needed from now on: 75.42%'
expect_text out 'Sourcing room: NONE; 804.00 a vehicle'

# A ledger in another folder, with a report that's asked for all that's missing.
mkdir elsewhere
mv ledger.json elsewhere/
expect_exit 0 "$PROGRAM" report --ledger elsewhere/ledger.json --top 9223372036854775807
expect_text out '(3 of 3)'

expect_exit 1 "$PROGRAM" rules missing
expect_text err 'no such file or folder'

expect_exit 0 "$PROGRAM" --help
expect_text out usage
