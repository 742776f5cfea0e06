#!/bin/sh
# Runs the built program on games that fill its table, or that are very long.
set -eu

# Thirteen dots need more than 1 MiB of records, so some are forgotten on the way.
"$PROGRAM" 13x3 --table 1 --stats > out
grep -qx 'Player 1 is to move, and player 2 wins.' out
bytes=$(sed -n 's/.* in \(.*\) bytes\.$/\1/p' out | tr -d ,)
test "$bytes" -le 1048576

# Each move uses up two dots, so this game lasts 2,501 moves.
"$PROGRAM" 5002x1 --new-dot 2 | grep -qx 'Winning move: 1-2'

# Dead dots change only the numbers of the others.
"$PROGRAM" 100000x0 3x3 | grep -qx 'Winning move: 100001-100001/100002'
