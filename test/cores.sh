#!/bin/sh
# Checks that the built program's search goes the same way on any number of cores.
set -eu

for game in '14x3 -p 1-2' '6x3 --misere --all --value'; do
  "$PROGRAM" $game --stats > out
  for cores in 1 2 3 4; do
    STET_CORES=$cores "$PROGRAM" $game --stats | cmp - out
  done
done
