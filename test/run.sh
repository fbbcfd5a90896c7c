#!/bin/sh
# Tests the output and exit codes of the built program, $PROGRAM. It runs in an empty folder.
set -eu

# Runs a command, saves what it prints in the files out and err, and checks its exit code.
expect_exit() {
  expected_code=$1
  shift
  code=0
  "$@" > out 2> err || code=$?
  if [ "$code" != "$expected_code" ]; then
    echo "$*: expected exit code $expected_code, but got $code: $(cat err)"
    exit 1
  fi
}

expect_text() {
  grep -qF -- "$2" "$1" || { echo "expected '$2' in $1, but got: $(cat "$1")"; exit 1; }
}

cp "$(dirname "$0")"/../examples/* .

expect_exit 0 "$PROGRAM" two-rooms.json
expect_text out G.01

expect_exit 1 "$PROGRAM" annex.json --out model.json
expect_text out 'room G.04 has no door'
expect_text model.json '"thickness": 105'

cp two-rooms.json plan.json
expect_exit 2 "$PROGRAM" - --out plan.json < plan.json
expect_text err '--out would replace the plan'
cmp plan.json two-rooms.json
expect_exit 0 "$PROGRAM" - --out model.json < plan.json
expect_exit 0 "$PROGRAM" - --out new.json < plan.json
expect_exit 3 "$PROGRAM" - --out plan.json/model.json < plan.json

expect_exit 2 "$PROGRAM" missing
expect_text err 'no such file or folder'

expect_exit 0 "$PROGRAM" --help
expect_text out usage
