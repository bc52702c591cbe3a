#!/bin/sh
# Runs README.md's commands in order, with $PROGRAM as out/translate, and checks that they print
# each line of its sample reports. It starts in an empty folder.
set -eu
project=$(dirname "$0")/..

cp -R "$project/example" example
mkdir out
ln -s "$PROGRAM" out/translate

grep '^    out/translate ' "$project/README.md" > commands
sh -e commands > printed

sed -n '/^```/,/^```/p' "$project/README.md" | grep -v '^```' > shown
test -s shown
if grep -vxFf printed shown; then
  echo "README.md shows those lines, but its commands don't print them"
  exit 1
fi
