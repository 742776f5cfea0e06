#!/bin/sh
# Runs the built program on games that fill its table.
set -eu

table_bytes() { sed -n 's/.* in \(.*\) bytes\.$/\1/p' out | tr -d ,; }

"$PROGRAM" 13x3 --table 1 --stats > out
grep -qx 'Player 1 is to move, and player 2 wins.' out
test "$(table_bytes)" -le 1048576

# These games need more than 1 MiB of records, so some are forgotten on the way. The quick search
# takes the first, and the plain one takes the other two.
for game in 28x3 '62x1 3x2' '6x4 --misere'; do
  "$PROGRAM" $game --stats > out
  test "$(table_bytes)" -gt 1048576
  winner=$(grep '^Player' out)
  "$PROGRAM" $game --table 1 --stats > out
  grep -qx "$winner" out
  test "$(table_bytes)" -le 1048576
done
