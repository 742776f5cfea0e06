#!/bin/sh
# Runs the built program on boards with many copies of one small drawing.
set -eu

# Writes the moves for some copies of a three-dot drawing, in a game that starts with this many dots.
copies() {  # COPIES DOTS
  for index in $(seq 0 $(($1 - 1))); do
    a=$((3 * index + 1)) b=$((3 * index + 2)) c=$((3 * index + 3))
    echo "-p $b-$c -p $a-$b -p $a-$c -p $a-$(($2 + 4 * index + 1))"
  done
}

# The Packed line comes within a second, however long a winner then takes.
for count in 10 17 30; do
  timeout 1 "$PROGRAM" "$((3 * count))x3" $(copies $count $((3 * count))) > out || test $? = 124
  grep -qx 'Packed: [0-9a-f]*' out
done

# Two equal lands of 16 copies cancel, so there's nothing to search.
timeout 10 "$PROGRAM" 96x3 2 2x1 $(copies 32 99) -p "97-97/$(seq -s, 1 3 46),98" -p 228-98 > out
test "$(sed -n '/^Packed/,$p' out)" = 'Packed: nothing
Player 1 is to move, and player 2 wins.'
