#!/bin/sh
# Runs the built program, $PROGRAM, in an empty folder.
set -eu

printf 'AA\nBB\n' | "$PROGRAM" - > out
printf 'Unit  Directly after\nA     B\nB     -\n' | diff - out
