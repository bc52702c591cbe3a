#!/bin/sh
# Runs the built program, $PROGRAM, on the example. It starts in an empty folder.
set -eu
tests=$(dirname "$0")

cp -R "$tests/../example" in
"$PROGRAM" in --into EUR > out
diff "$tests/example.txt" out

echo 'Tokyo,1000,1,' >> in/movements.csv
code=0
"$PROGRAM" in --into EUR > out 2> err || code=$?
test "$code" = 1
test ! -s out
grep -qF "Tokyo: the movements don't balance" err
