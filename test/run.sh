#!/bin/sh
# Tests the output and exit codes of the built program, $PROGRAM. It runs in an empty folder.
set -eu

"$PROGRAM" --help | grep -q usage

code=0
"$PROGRAM" 2x3 --new-dot 4 > out 2> err || code=$?
test "$code" = 2
test ! -s out
grep -q forever err

# The first player wins Sprouts when the number of dots is 3, 4 or 5 more than a multiple of 6. Each
# winning move is played, and has to leave the other player lost.
for count in 1 2 3 4 5 6 7 8 9 10 11 12 13 14 15 16 17; do
  "$PROGRAM" "${count}x3" > out
  if [ $((count % 6)) -lt 3 ]; then
    grep -qx 'Player 1 is to move, and player 2 wins.' out
  else
    grep -qx 'Player 1 is to move, and wins.' out
    "$PROGRAM" "${count}x3" --play "$(sed -n 's/^Winning move: //p' out)" > after
    grep -qx 'Player 2 is to move, and player 1 wins.' after
  fi
done

# These are the answers that the plain search gave, when it was the only one.
ends_with() {
  expected=$1
  shift
  test "$("$PROGRAM" "$@" | sed -n '/^Player/,$p' | tr '\n' ' ')" = "$expected "
}

lost='Player 1 is to move, and player 2 wins.'
won='Player 1 is to move, and wins. Winning moves:'
ends_with "$lost" 16x2
ends_with "$lost" 1 2 3 4 5 6
ends_with "$won 1-1 1-1/2 1-1/2,3,4 1-1/2,3,4,5 Sprague-Grundy value: 1" 10x3 --all --value
ends_with "$won 1-1/2,3 1-1/2,3,4,5,6 Sprague-Grundy value: 1" 11x3 --all --value
"$PROGRAM" 6x4 | grep -qx 'Player 1 is to move, and wins.'
"$PROGRAM" 2x2 4x3 2x4 1x5 | grep -qx 'Player 1 is to move, and wins.'
"$PROGRAM" 14x3 -p 1-2 | grep -qx 'Player 2 is to move, and wins.'
"$PROGRAM" 12x3 -p 1-2 -p 3-3/4,5,6 -p 7-8 | grep -qx 'Player 2 is to move, and wins.'

# The published winners of misère Sprouts, each within ten seconds.
for count in 2 3 4 7 8 9; do
  timeout 10 "$PROGRAM" "${count}x3" --misere > out
  grep -qx 'Player 1 is to move, and player 2 wins.' out
done

for count in 1 5 6; do
  timeout 10 "$PROGRAM" "${count}x3" --misere > out
  "$PROGRAM" "${count}x3" --misere --play "$(sed -n 's/^Winning move: //p' out)" > after
  grep -qx 'Player 2 is to move, and player 1 wins.' after
done

# Short advice can be copied into the next --play, in either kind of play. Some of these moves would
# lose by their dots alone.
for game in '3x3 -p 1-1/2 -p 1-2' '3 4 -p 2-2/1' '2x4 -p 2-2/1 --misere' '2x3 -p 2-1 -p 2-3.2'; do
  moves=$("$PROGRAM" $game --all --short | sed -n 's/^Winning moves: //p')
  test -n "$moves"
  for move in $moves; do
    "$PROGRAM" $game --play "$move" | grep -qx 'Player . is to move, and player . wins.'
  done
done
