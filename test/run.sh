#!/bin/sh
# Tests the output and exit codes of the built program, $PROGRAM. It runs in an empty folder.
set -eu

# Runs a command, saves what it prints in the files out and err, and checks its exit code.
expect_exit() {
  expected_code=$1
  shift
  code=0
  "$@" > out 2> err || code=$?
  if [ "$code" != "$expected_code" ]; then
    echo "$*: expected exit code $expected_code, but got $code: $(cat err)"
    exit 1
  fi
}

expect_text() {
  grep -qF -- "$2" "$1" || { echo "expected '$2' in $1, but got: $(cat "$1")"; exit 1; }
}

# Checks all that `ptk log` prints for a folder, less the times.
expect_log() {
  expect_exit 0 "$PROGRAM" log "$1"
  [ "$(cut -d ' ' -f 3- out)" = "$2" ] || { echo "expected '$2', but got: $(cat out)"; exit 1; }
}

# A command that's refused makes no file or folder.
expect_exit 2 "$PROGRAM" attach s abcdefghijklmnopqrstu
expect_text err 'has to be one word of up to 20 characters'
expect_exit 2 "$PROGRAM" serve s --grace=-1s
expect_text err --grace
expect_exit 1 "$PROGRAM" log s
expect_text err 'no such file or folder'
[ "$(ls -A | paste -s -d ,)" = err,out ] || { echo "something was made: $(ls -A)"; exit 1; }

expect_exit 0 env SHELL=/bin/true "$PROGRAM" serve s
expect_text out 'ptk: the session is ready'
expect_log s 'session started: /bin/true
session ended: the program exited with code 0'

# With no SHELL the program is sh, which waits for input until the session is stopped.
env -u SHELL "$PROGRAM" serve plain | { read -r _ && "$PROGRAM" stop plain; }
expect_log plain 'session started: sh
session ended: the session was stopped'

expect_exit 0 "$PROGRAM" --help
expect_text out usage

expect_exit 0 "$PROGRAM" serve session -- sh -c 'tty > name'
expect_text name /dev/pts/

expect_exit 1 "$PROGRAM" serve session no-such-program
expect_text err "can't run no-such-program"

expect_exit 1 "$PROGRAM" host session ann
expect_text err 'needs a terminal'

expect_exit 2 "$PROGRAM" attach session 'two words'
expect_text err 'one word'

expect_exit 2 "$PROGRAM" serve session --turn 0s
expect_text err 'at least 1s'

expect_exit 0 "$PROGRAM" host --help
expect_text out '--idle TIME'

mkdir -m 755 open
expect_exit 1 "$PROGRAM" serve open true
expect_text err 'other users have access'
