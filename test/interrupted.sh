#!/bin/sh
# Runs the built program on searches that take minutes, and doesn't let them finish.
set -eu

# Waits for a line to reach a file, while the search goes on.
shows() {
  line=$1
  shift
  : > out
  timeout 60 "$PROGRAM" "$@" > out &
  search=$!
  until grep -q "$line" out || ! kill -0 $search; do sleep 0.1; done
  kill $search
  wait $search || true
  grep -q "$line" out
}

shows '^Packed: ' 26x3
shows '^Player 1 is to move, and wins' 23x3 --all
shows '^The last curve loses' 26x3 --misere

# There's no search for an answer that can't be written.
code=0
timeout 60 "$PROGRAM" 26x3 > /dev/full 2> err || code=$?
test "$code" = 101
grep -q 'standard output' err
