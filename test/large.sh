#!/bin/sh
# Runs the built program, $PROGRAM, on 10,000 pits with one fill and 100,000 finds.
set -eu

awk 'function row(fill, is_floor,   pit, inside) {
  for (pit = 10001; pit <= 20000; pit++) {
    inside = is_floor ? pit : "FFFFF"
    printf "%s", (fill == "" ? "B[" inside "]" : fill)
  }
  print ""
}
BEGIN { row("AAAAAAAA"); row("", 0); row("", 1); row("CCCCCCCC") }' > wall

awk 'BEGIN {
  print "deposit,object,earliest"
  for (year = 100000; year >= 1; year--) print "C,flint," year " BC"
}' > finds

"$PROGRAM" wall finds > out
test "$(wc -l < out)" -eq 10005
test "$(grep -c '^pit [0-9]*  1 BC  *flint in C  B$' out)" -eq 10000

# The fill's long list of pits mustn't pad every other row.
test "$(wc -c < out)" -lt 1000000

# Without the pits, the ground that they all cut is named once.
"$PROGRAM" wall finds --no-cuts > out
test "$(wc -l < out)" -eq 5
grep -q '^F     1 BC  *flint in C  B$' out

# 10,000 pointed ditches side by side, each with its own number.
awk 'function row(pattern,   pit, text) {
  for (pit = 10001; pit <= 20000; pit++) {
    text = pattern
    sub(/#/, pit, text)
    printf "%s", text
  }
  print ""
}
BEGIN { row("AAAAAA"); row("B\\FF/B"); row("BB\\/BB"); row("B#") }' > wall

"$PROGRAM" wall > out
test "$(wc -l < out)" -eq 10004
test "$(grep -c '^pit [0-9]*  B$' out)" -eq 10000

# 10,000 pits whose numbers run on under the side of the next, which goes on down to its floor.
awk 'function row(pattern,   pit, text) {
  for (pit = 10001; pit <= 20000; pit++) {
    text = pattern
    gsub(/#/, pit, text)
    sub(/%/, pit + 10000, text)
    printf "%s", text
  }
  print ""
}
BEGIN { row("BBBBB[FFFF]\\GGGGGGG/"); row(".#.#\\%/.") }' > wall

"$PROGRAM" wall > out
test "$(wc -l < out)" -eq 20004
test "$(grep '^G ' out | tr ',' '\n' | wc -l)" -eq 10000

# 10,000 floors that each break off at a stone, just above an older pit's side.
awk 'BEGIN {
  for (pit = 10001; pit <= 20000; pit++) print "[" pit "." pit "__]\n......[FFFFF]\n......[" pit + 10000 "]\n"
}' > wall

"$PROGRAM" wall > out
test "$(wc -l < out)" -eq 20002
test "$(grep -c '^pit [0-9]*  F$' out)" -eq 10000

# 10,000 pits in corners, each with a left side in one wall and a right side in the next.
awk 'BEGIN {
  for (pit = 10001; pit <= 20000; pit++) print "B[FFGG\n." pit "\n\nHHFF]B\n" pit "\n"
}' > wall

"$PROGRAM" wall > out
test "$(wc -l < out)" -eq 10005
test "$(grep '^[GH] ' out | tr ',' '\n' | wc -l)" -eq 20000

# 10,000 contexts that aren't drawn, each after the 200 before it, and with one find in the oldest.
printf 'A\n' > wall
awk 'BEGIN {
  print "context,type,drawn,after"
  for (context = 10000; context >= 1; context--) {
    printf "%d,layer,,", context
    for (older = context - 1; older >= 1 && older >= context - 200; older--) printf " %d", older
    print ""
  }
}' > sheet
printf 'deposit,object,earliest\n1,coin,43\n' > finds

"$PROGRAM" wall finds --contexts sheet > out
test "$(wc -l < out)" -eq 10002
test "$(awk '/AD 43  *coin in 1 / && $NF == $1 - 1' out | wc -l)" -eq 9999

# A loop through all of them is given in full.
sed '$s/$/10000/' sheet | sed 's/,, \([0-9]*\) .*/,,\1/' > looped
code=0
"$PROGRAM" wall --contexts looped > out 2> err || code=$?
test "$code" -eq 1
test ! -s out
test "$(tr ';' '\n' < err | grep -c 'is later than')" -eq 10000

# 10,000 pits, of which the sheet joins each pair as one cut.
awk 'BEGIN { for (pit = 10001; pit <= 20000; pit++) print "B[FFFFF]B\nB[" pit "]B\n" }' > wall
awk 'BEGIN {
  print "context,type,drawn,after"
  for (cut = 1; cut <= 5000; cut++) print cut ",cut," cut + 10000 " " cut + 15000 ","
}' > sheet

"$PROGRAM" wall --contexts sheet > out
test "$(wc -l < out)" -eq 5003
test "$(grep -c '^cut [0-9]*   *B$' out)" -eq 5000

# 5,000 cuts, each after the last cut and a layer of its own, and one fill that's after them all.
printf 'A\n' > wall
awk 'BEGIN {
  print "context,type,drawn,after"
  for (cut = 1; cut <= 5000; cut++) {
    print cut + 5000 ",layer,,"
    print cut ",cut,," cut + 5000 (cut > 1 ? " " (cut - 1) : "")
  }
  print "0,fill,A,5000"
}' > sheet

"$PROGRAM" wall --contexts sheet --no-cuts > out
test "$(wc -l < out)" -eq 5002
test "$(grep '^0 ' out | tr ',' '\n' | wc -l)" -eq 5000
