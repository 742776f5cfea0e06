#!/bin/sh
# Runs the built program on bare moves that have very many places to choose from.
set -eu

# Dot 1 gets 300 places on one boundary, so the last move has 90,000 choices, and none is legal.
star="303 300x1 --new-dot 2 $(seq -f '-p 1-%g' 2 301)"
"$PROGRAM" $star --short | grep -qx 'Winning move: 1-1'
code=0
"$PROGRAM" $star -p 1-1/2 2> err || code=$?
test "$code" = 2
grep -q 'no choice of places' err
