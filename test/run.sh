#!/bin/sh
# Tests the output and exit codes of the built program, $PROGRAM. It runs in an empty folder.
set -eu

# Runs a command, saves what it prints in the files out and err, and checks its exit code.
expect_exit() {
  expected_code=$1
  shift
  code=0
  "$@" > out 2> err || code=$?
  if [ "$code" != "$expected_code" ]; then
    echo "$*: expected exit code $expected_code, but got $code: $(cat err)"
    exit 1
  fi
}

expect_text() {
  grep -qF -- "$2" "$1" || { echo "expected '$2' in $1, but got: $(cat "$1")"; exit 1; }
}

# Files are readable by every analyst and writable by none, whatever their author's umask.
umask 077
expect_exit 0 "$PROGRAM" init shared --threshold 5 --age-bands 0-17,18-64,65+ North South East
test "$(stat -c %a shared/policy.json)" = 444
test "$(ls -A shared)" = policy.json
expect_exit 0 "$PROGRAM" add-district shared West
test "$(stat -c %a shared/district-000001.json)" = 444

expect_exit 0 "$PROGRAM" --help
expect_text out usage
