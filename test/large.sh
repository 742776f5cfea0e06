#!/bin/sh
# Runs the built program on games that fill its table, or that are very long.
set -eu

table_bytes() { sed -n 's/.* in \(.*\) bytes\.$/\1/p' out | tr -d ,; }

"$PROGRAM" 13x3 --table 1 --stats > out
grep -qx 'Player 1 is to move, and player 2 wins.' out
test "$(table_bytes)" -le 1048576

# These games need more than 1 MiB of records, so some are forgotten on the way. The second has too
# many dots for the quick search.
for dots in 28x3 '62x1 3x2'; do
  "$PROGRAM" $dots --stats > out
  test "$(table_bytes)" -gt 1048576
  winner=$(grep '^Player' out)
  "$PROGRAM" $dots --table 1 --stats > out
  grep -qx "$winner" out
  test "$(table_bytes)" -le 1048576
done

# The search goes the same way on any number of cores.
"$PROGRAM" 14x3 -p 1-2 --stats > out
for cores in 1 2 3 4; do
  STET_CORES=$cores "$PROGRAM" 14x3 -p 1-2 --stats | cmp - out
done

# Each move uses up two dots, so this game lasts 2,501 moves.
"$PROGRAM" 5002x1 --new-dot 2 | grep -qx 'Winning move: 1-2'

# Dead dots change only the numbers of the others.
"$PROGRAM" 100000x0 3x3 | grep -qx 'Winning move: 100001-100001/100002'

# A game can have a million dots, and one with more is refused before they take any memory.
"$PROGRAM" 999997x0 3x3 | grep -qx 'Winning move: 999998-999998/999999'
for dots in '999998x0 3x3' 100000000x3 4294967295x3; do
  code=0
  timeout 2 "$PROGRAM" $dots > out 2> err || code=$?
  test "$code" = 2
  test ! -s out
  grep -qx 'curves: a game can start with at most 1,000,000 dots' err
done

# A misère game that needs more than 1 MiB of records has the same winner when it has to forget.
"$PROGRAM" 6x4 --misere --stats > out
test "$(table_bytes)" -gt 1048576
winner=$(grep '^Player' out)
"$PROGRAM" 6x4 --misere --table 1 --stats > out
grep -qx "$winner" out
test "$(table_bytes)" -le 1048576

"$PROGRAM" 6x3 --misere --all --value --stats > out
for cores in 1 2 3 4; do
  STET_CORES=$cores "$PROGRAM" 6x3 --misere --all --value --stats | cmp - out
done

# The first player draws the last of these 2,501 curves.
"$PROGRAM" 5002x1 --new-dot 2 --misere | grep -qx 'Player 1 is to move, and player 2 wins.'

# Dot 1 gets 300 places on one boundary, so the last move has 90,000 choices, and none is legal.
star="303 300x1 --new-dot 2 $(seq -f '-p 1-%g' 2 301)"
"$PROGRAM" $star --short | grep -qx 'Winning move: 1-1'
code=0
"$PROGRAM" $star -p 1-1/2 2> err || code=$?
test "$code" = 2
grep -q 'no choice of places' err
