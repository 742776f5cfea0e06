#!/bin/sh
# Tests the output and exit codes of the built program, $PROGRAM. It runs in an empty folder.
set -eu

"$PROGRAM" --help | grep -q usage

code=0
"$PROGRAM" 2x3 --new-dot 4 > out 2> err || code=$?
test "$code" = 2
test ! -s out
grep -q forever err

# The first player wins Sprouts when the number of dots is 3, 4 or 5 more than a multiple of 6. Each
# winning move is played, and has to leave the other player lost.
for count in 1 2 3 4 5 6 7 8 9 10 11 17; do
  "$PROGRAM" "${count}x3" > out
  if [ $((count % 6)) -lt 3 ]; then
    grep -qx 'Player 1 is to move, and player 2 wins.' out
  else
    grep -qx 'Player 1 is to move, and wins.' out
    "$PROGRAM" "${count}x3" --play "$(sed -n 's/^Winning move: //p' out)" > after
    grep -qx 'Player 2 is to move, and player 1 wins.' after
  fi
done
