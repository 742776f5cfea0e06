#!/bin/sh
# Tests the output and exit codes of the built program, $PROGRAM. It runs in an empty folder.
set -eu

"$PROGRAM" --help | grep -q usage

code=0
"$PROGRAM" 2x3 --new-dot 4 > out 2> err || code=$?
test "$code" = 2
test ! -s out
grep -q forever err
