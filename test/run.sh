#!/bin/sh
# Tries each command on the built program, $PROGRAM. It runs in an empty folder.
set -eu

# Runs a command on the page, and compares all that it prints with the first argument.
expect() {
  expected=$1
  shift
  "$PROGRAM" page "$@" > out
  [ "$(cat out)" = "$expected" ] || { echo "$*: expected '$expected', but got '$(cat out)'"; exit 1; }
}

expect '' new 100000 100000
expect '4 pixels changed' draw rect 255 255 2 2
expect '.##.' export 254 256 4 1
expect 'undone, 0 steps left' undo
expect '....' export 254 256 4 1
