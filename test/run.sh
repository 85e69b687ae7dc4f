#!/bin/sh
# Tries the built program, $PROGRAM. It runs in an empty folder.
set -eu

"$PROGRAM" --help > out
grep -q usage out

code=0
"$PROGRAM" -r 15 twelve > out 2> err || code=$?
test "$code" = 2
grep -q 'expected divisions' err
