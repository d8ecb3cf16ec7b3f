#!/bin/sh
# Tries each command on the built program, $PROGRAM, at the far corner of the largest page that
# there can be. It runs in an empty folder.
set -eu

# Runs a command on the page, and compares all that it prints with the first argument.
expect() {
  expected=$1
  shift
  "$PROGRAM" page "$@" > out
  [ "$(cat out)" = "$expected" ] || { echo "$*: expected '$expected', but got '$(cat out)'"; exit 1; }
}

last=2147483646
near=$((last - 999))
top='--layer 65535'
printf '#.#\n' > grid

expect '' new $((last + 1)) $((last + 1)) --layers 65535
expect '1000 pixels changed' draw line $near $last $last $near $top
expect '499500 pixels changed' fill $last $last $top
expect '2 pixels changed' draw grid $((last - 2)) $last grid --erase $top
expect '1 pixel changed' draw rect $((last - 4)) $last 1 1 --erase $top
expect '#.#.#.' export $((last - 5)) $last 6 1 $top
expect 'undone, 3 steps left' undo
expect 'undone, 2 steps left' undo
expect '######' export $((last - 5)) $last 6 1 $top
expect '......' export $((last - 5)) $last 6 1
expect '1 pixel changed' draw rect $((last - 5)) $last 1 1 --layer 2
expect '6 pixels changed' draw rect $((last - 5)) $((last - 1)) 6 1 --layer 65534
expect '4 pixels changed' fill $last $last --lines 65534,2 --tone grid
expect '###.##' export $((last - 5)) $last 6 1 --layer 1,2

code=0
echo '#' | "$PROGRAM" page draw grid 0 0 /dev/stdin 2> err || code=$?
[ "$code" = 3 ] || { echo "a grid from a pipe gave exit code $code, and not 3"; exit 1; }
code=0
echo '#' | "$PROGRAM" page fill $last $last --erase --tone /dev/stdin 2> err || code=$?
[ "$code" = 3 ] || { echo "a tone from a pipe gave exit code $code, and not 3"; exit 1; }
expect '.' export 0 0 1 1

# The export has the page's lock once it has printed, and keeps it, since the rest doesn't fit in a
# pipe.
code=0
"$PROGRAM" page export 0 0 2000 2000 |
  { head -c 1 > /dev/null; timeout 60 "$PROGRAM" page draw grid 0 0 /dev/stdin 2> err; } || code=$?
[ "$code" = 3 ] || { echo "a grid from an export gave exit code $code, and not 3"; exit 1; }
