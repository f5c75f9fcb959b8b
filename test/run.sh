#!/bin/sh
# Tests the output and exit codes of the built program, $PROGRAM. It runs in an empty folder.
set -eu

# Runs a command, saves what it prints in the files out and err, and checks its exit code.
expect_exit() {
  expected_code=$1
  shift
  code=0
  "$@" > out 2> err || code=$?
  if [ "$code" != "$expected_code" ]; then
    echo "$*: expected exit code $expected_code, but got $code: $(cat err)"
    exit 1
  fi
}

expect_text() {
  grep -qF -- "$2" "$1" || { echo "expected '$2' in $1, but got: $(cat "$1")"; exit 1; }
}

expect_exit 0 "$PROGRAM" --help
expect_text out usage

expect_exit 0 "$PROGRAM" serve session -- sh -c 'tty > name'
expect_text name /dev/pts/

expect_exit 1 "$PROGRAM" serve session no-such-program
expect_text err "can't run no-such-program"

expect_exit 1 "$PROGRAM" host session ann
expect_text err 'needs a terminal'

expect_exit 2 "$PROGRAM" attach session 'two words'
expect_text err 'one word'

expect_exit 2 "$PROGRAM" serve session --turn 0s
expect_text err 'at least 1s'

expect_exit 0 "$PROGRAM" host --help
expect_text out '--idle TIME'

mkdir -m 755 open
expect_exit 1 "$PROGRAM" serve open true
expect_text err 'other users have access'
