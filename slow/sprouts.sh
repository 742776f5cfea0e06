#!/bin/sh
# Checks the largest games of Sprouts that $PROGRAM solves within a minute each. As published, the
# first player wins when the number of dots is 3, 4 or 5 more than a multiple of 6.
set -eu

for count in 12 14 18 19 20 25; do
  "$PROGRAM" "${count}x3" | grep -x 'Player 1 is to move, and player 2 wins.'
done

for count in 16 22 23 28 29; do
  "$PROGRAM" "${count}x3" | grep '^Winning move: '
done

# As published, the first player wins these in misère play.
for count in 10 11; do
  "$PROGRAM" "${count}x3" --misere | grep '^Winning move: '
done
