#!/bin/sh
# Runs the built program, $PROGRAM, on the example. It starts in an empty folder.
set -eu
tests=$(dirname "$0")

cp -R "$tests/../example" in
"$PROGRAM" in --into EUR > out
diff "$tests/example.txt" out

# A file can't grow past the limit, so the new folder can't be written, and nothing is left of it.
code=0
(ulimit -f 0; "$PROGRAM" in --into EUR --next 2027-Q1 --to next > /dev/null 2>&1) || code=$?
test "$code" = 3
test "$(ls -A | tr "\n" " ")" = "in out "

# The rest of the team can read the new folder.
(umask 022; "$PROGRAM" in --into EUR --next 2027-Q1 --to next > out)
diff "$tests/example.txt" out
ls -ld next | grep -q '^drwxr-.r-x'
ls -l next/opening.csv | grep -q '^-rw-r--r--'

# A broken link doesn't turn off the check of the opening values.
ln -s gone.csv in/carried.csv
code=0
"$PROGRAM" in --into EUR > out 2> err || code=$?
test "$code" = 2
rm in/carried.csv

echo 'Tokyo,1000,1,' >> in/movements.csv
code=0
"$PROGRAM" in --into EUR > out 2> err || code=$?
test "$code" = 1
test ! -s out
grep -qF "Tokyo: the movements don't balance" err
