#!/bin/sh
# Runs the built program on games with very many dots, up to the limit and past it.
set -eu

# Each move uses up two dots, so this game lasts 2,501 moves, and the first player makes the last.
"$PROGRAM" 5002x1 --new-dot 2 | grep -qx 'Winning move: 1-2'
"$PROGRAM" 5002x1 --new-dot 2 --misere | grep -qx 'Player 1 is to move, and player 2 wins.'

# Dead dots change only the numbers of the others.
"$PROGRAM" 100000x0 3x3 | grep -qx 'Winning move: 100001-100001/100002'

# A game can have a million dots, and one with more is refused before they take any memory.
"$PROGRAM" 999997x0 3x3 | grep -qx 'Winning move: 999998-999998/999999'
for dots in '999998x0 3x3' 100000000x3 4294967295x3; do
  code=0
  timeout 2 "$PROGRAM" $dots > out 2> err || code=$?
  test "$code" = 2
  test ! -s out
  grep -qx 'curves: a game can start with at most 1,000,000 dots' err
done
