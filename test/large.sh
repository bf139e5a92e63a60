#!/bin/sh
# Runs the built program, $PROGRAM, on 10,000 pits with one fill and 100,000 finds.
set -eu

awk 'function row(fill, is_floor,   pit, inside) {
  for (pit = 10001; pit <= 20000; pit++) {
    inside = is_floor ? pit : "FFFFF"
    printf "%s", (fill == "" ? "B[" inside "]" : fill)
  }
  print ""
}
BEGIN { row("AAAAAAAA"); row("", 0); row("", 1); row("CCCCCCCC") }' > wall

awk 'BEGIN {
  print "deposit,object,earliest"
  for (year = 100000; year >= 1; year--) print "C,flint," year " BC"
}' > finds

"$PROGRAM" wall finds > out
test "$(wc -l < out)" -eq 10005
test "$(grep -c '^pit [0-9]*  1 BC  *flint in C  B$' out)" -eq 10000

# The fill's long list of pits mustn't pad every other row.
test "$(wc -c < out)" -lt 1000000

# 10,000 pointed ditches side by side, each with its own number.
awk 'function row(pattern,   pit, text) {
  for (pit = 10001; pit <= 20000; pit++) {
    text = pattern
    sub(/#/, pit, text)
    printf "%s", text
  }
  print ""
}
BEGIN { row("AAAAAA"); row("B\\FF/B"); row("BB\\/BB"); row("B#") }' > wall

"$PROGRAM" wall > out
test "$(wc -l < out)" -eq 10004
test "$(grep -c '^pit [0-9]*  B$' out)" -eq 10000

# 10,000 pits whose numbers run on under the side of the next, which goes on down to its floor.
awk 'function row(pattern,   pit, text) {
  for (pit = 10001; pit <= 20000; pit++) {
    text = pattern
    gsub(/#/, pit, text)
    sub(/%/, pit + 10000, text)
    printf "%s", text
  }
  print ""
}
BEGIN { row("BBBBB[FFFF]\\GGGGGGG/"); row(".#.#\\%/.") }' > wall

"$PROGRAM" wall > out
test "$(wc -l < out)" -eq 20004
test "$(grep '^G ' out | tr ',' '\n' | wc -l)" -eq 10000

# 10,000 pits in corners, each with a left side in one wall and a right side in the next.
awk 'BEGIN {
  for (pit = 10001; pit <= 20000; pit++) print "B[FFGG\n." pit "\n\nHHFF]B\n" pit "\n"
}' > wall

"$PROGRAM" wall > out
test "$(wc -l < out)" -eq 10005
test "$(grep '^[GH] ' out | tr ',' '\n' | wc -l)" -eq 20000
