#!/bin/sh
# Runs the built program, $PROGRAM, in an empty folder.
set -eu

printf 'AA\nBB\n' | "$PROGRAM" - > out
echo 'A is later than B' | diff - out
