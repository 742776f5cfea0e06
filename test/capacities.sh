#!/bin/sh
# Runs the built program on dots of large capacity, which only the plain search can take.
set -eu

# Each has ten seconds. The lines of the output are joined by bars.
prints() {
  expected=$1
  shift
  timeout 10 "$PROGRAM" "$@" > out
  test "$(paste -s -d '|' out)" = "$expected"
}

one='Region 1: (1)|Free connections: 1'
won='Player 1 is to move, and wins.|Winning move: 1-1'
lost='Player 1 is to move, and player 2 wins.'
prints "$one=64|Packed: 070200|$won" 64
prints "$one=65|Packed: 070600|$won" 65
prints "$one=70|Packed: 071a00|$won" 70
prints "Region 1: (1) (2)|Free connections: 1=64 2=1|Packed: b54000|$lost" 64 1 --all
prints "$one=50|Packed: 0725|The last curve loses.|$won" 50 --misere
prints "$one=1000|Packed: 07103d|$lost" 1000 --new-dot 2

# So do their neighbors, in each kind of play, alone or beside another dot.
solves() {
  timeout 10 "$PROGRAM" "$@" > out
  grep -q '^Player 1 is to move' out
}

for capacity in $(seq 60 72); do solves "$capacity"; done
for capacity in $(seq 40 2 60); do solves "$capacity" --misere; done
solves 63 1 --value
solves 65 1 --new-dot 2
solves 40 1 --misere

# When new dots are dead, a lone dot lasts for half as many moves as its capacity.
for capacity in 250 501 1002 1503; do
  solves "$capacity" --new-dot 2
  test "$(grep -c 'player 2 wins' out)" = $((1 - capacity / 2 % 2))
  solves "$capacity" --new-dot 2 --misere
  test "$(grep -c 'player 2 wins' out)" = $((capacity / 2 % 2))
done
