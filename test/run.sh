#!/bin/sh
# Runs the built program, $PROGRAM, on the README's examples. It starts in an empty folder.
set -eu

project=$(dirname "$0")/..
cp "$project"/examples/* .

"$PROGRAM" north-wall.txt finds.csv > out
"$PROGRAM" north-wall.txt context-finds.csv --contexts contexts.csv >> out
"$PROGRAM" north-wall.txt finds.csv --no-cuts >> out
sed -n '/^Unit  /,/^```/p' "$project/README.md" | sed '/^```/d' | diff - out

printf 'AA\nBB\n' | "$PROGRAM" - > out
printf 'Unit  Directly after\nA     B\nB     -\n' | diff - out

# Output that's lost is reported.
if [ -w /dev/full ]; then
  code=0
  "$PROGRAM" north-wall.txt > /dev/full 2> err || code=$?
  test "$code" -eq 3
  grep -q 'the output is incomplete' err
fi
