#!/bin/sh
# Tests the output and exit codes of the built program, $PROGRAM. It runs in an empty folder.
set -eu

# Runs a command, saves what it prints in the files out and err, and checks its exit code.
expect_exit() {
  expected_code=$1
  shift
  code=0
  "$@" > out 2> err || code=$?
  if [ "$code" != "$expected_code" ]; then
    echo "$*: expected exit code $expected_code, but got $code: $(cat err)"
    exit 1
  fi
}

expect_text() {
  grep -qF -- "$2" "$1" || { echo "expected '$2' in $1, but got: $(cat "$1")"; exit 1; }
}

samples=$(dirname "$0")/../samples
expect_exit 0 "$PROGRAM" "$samples/lake.txt"
diff "$samples/lake.out" out

printf 'range \377\n' > in
expect_exit 1 "$PROGRAM" in
expect_text err "isn't UTF-8"

expect_exit 2 "$PROGRAM" missing
expect_text err 'no such file or folder'

expect_exit 3 sh -c '"$PROGRAM" "$1" > /dev/full' sh "$samples/lake.txt"
expect_text err 'output was lost'

# A reader that stops early ends it quietly, as it does other commands.
awk 'BEGIN { print "range 1\nradio A 0 0"; for (i = 0; i < 50000; i++) print "send A to A at 0" }' > in
{ "$PROGRAM" in 2> err || echo $? > code; } | head -n 1 > out
test "$(cat code)" = 141
test ! -s err

expect_exit 0 "$PROGRAM" --help
expect_text out usage
