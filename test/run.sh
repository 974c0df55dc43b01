#!/bin/sh
# Tries each command of the built program, $PROGRAM, in an empty folder.
set -eu

# Usage: expect CODE OUTPUT ARGUMENTS...
expect() {
  wanted="$1 $(printf "$2")"
  shift 2
  code=0
  output=$("$PROGRAM" "$@" 2> err) || code=$?
  if [ "$code $output" != "$wanted" ]; then
    echo "$*: expected '$wanted', but got '$code $output' $(cat err)"
    exit 1
  fi
}

expect 2 '' near fleet 0 0 0 1
expect 0 '' init fleet
expect 0 'ok' report fleet 7 1000 5000 3000 10 -5
expect 0 'ok' report fleet 3 1000 6200 2500 0 0
expect 1 'stale' report fleet 3 999 0 0 0 0
expect 0 'found 2\n3 6200 2500\n7 6200 2400' near fleet 1120 6200 2400 500
expect 0 '' checkpoint fleet
expect 0 'ok' remove fleet 3
expect 0 'found 1\n7 6200 2400' within fleet 1120 6000 2000 7000 3000
expect 0 'found 1\n7 6200 2400 2' nearest fleet 1120 6201 2401 500 1000 5
expect 0 'booked 7' book fleet 900 1120 6200 2400 500 1000
expect 1 'none' book fleet 901 1120 6200 2400 500 1000
expect 0 'booked 900 6200 2400' where fleet 7 1120
expect 0 'ok' release fleet 900
expect 1 'missing' release fleet 900
expect 0 'free 6200 2400' where fleet 7 1120
expect 0 'booked 7' assign fleet 900 7
expect 1 'none' assign fleet 901 7
expect 2 '' assign fleet 900 9223372036854775808
