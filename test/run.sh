#!/bin/sh
# Runs the built program, $PROGRAM, on real processes that don't work in rounds.
set -eu

# Runs a command, saves what it prints in the files out and err, and checks its exit code.
expect_exit() {
  expected_code=$1
  shift
  code=0
  "$@" > out 2> err || code=$?
  if [ "$code" != "$expected_code" ]; then
    echo "$*: expected exit code $expected_code, but got $code: $(cat out err)"
    exit 1
  fi
}

expect_text() {
  grep -qF -- "$2" "$1" || { echo "expected '$2' in $1, but got: $(cat "$1")"; exit 1; }
}

expect_exit 0 "$PROGRAM" --help
expect_text out usage
expect_text out '--block ROWS'

# No process ID is this high.
expect_exit 2 "$PROGRAM" $$ 99999999
expect_text err 'there is no process 99999999'

sleep 3 &
sleeper=$!
expect_exit 1 "$PROGRAM" $$ $sleeper --for 1m
expect_text err "process $sleeper exited"
expect_text out 'No rounds were found'

sleep 3 &
expect_exit 1 "$PROGRAM" $$ $! --neighbors --for 1m
expect_text out 'No rounds were found'

# A report that can't be printed is an error, whatever it would have said.
sleep 3 &
expect_exit 2 sh -c '"$@" > /dev/full' sh "$PROGRAM" $$ $! --for 100ms
expect_text err 'the disk is full'

# The largest grid has two of these blocks, and the largest block is all of it.
sleep 3 &
largest="$$ $! --widths 9223372036854775806,1"
expect_exit 2 "$PROGRAM" $largest --block 9223372036854775807
expect_text err 'fewer blocks than workers'
expect_exit 1 "$PROGRAM" $largest --block 9223372036854775806 --for 1m
