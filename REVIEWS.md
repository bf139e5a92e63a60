# Reviews

## 2027-01-08, at cdd0f21
One small bug: a good file is refused. No crash, and no wrong order or date outside the gaps below.

Tried, with the built program:
- 40,000 sites from a separate generator, with ledges, humps, recuts and pits that run off the wall,
  checked against their true history. Each was also scribbled on, to look for a crash.
- For each site that was read, a random sheet and finds, with and without `--no-cuts`, against a separate model.
- Odd CSV: byte-order marks, CR LF, quotes, blank and short rows, control characters, huge numbers, 1 BC and AD 1.
- Odd drawings and options, the same wall twice, a link, a pipe, its own output as input, and a full disk.
- 4 million cells (0.2 s), a million finds (2.4 s) and large sheets (see 5 below).

### Bug: a blank row above the header isn't skipped
A spreadsheet whose first row is empty saves it as bare commas. With a wall of `A` over `B`, and these finds,

```
,,
deposit,object,earliest
B,coin,43
```

A and B should both be dated AD 43, since NOTES.md says "A blank row in the list of finds or the sheet is
skipped". It exits with 1 and says `line 1: the header has no column "deposit"`, though the header has one.
A sheet that begins with `,,,` is refused likewise, and so is a list whose first line is a space. An empty
first line is skipped, and so is `,,` below the header.

### For the owner to decide
In 1 to 3, the finds are `B,coin,1200` and `H,flint,3000 BC`, and the run exits with 0 and no warning.

1. **Some fill isn't put after its pit, and so is dated too early.** In each of these walls, H is fill of
   pit 1, which cuts B. By SPEC.md it's not before AD 1200, but the table says 3000 BC. README.md names these
   limits, and this review added the last. About 1 in 30 of the made-up sites that were read had such fill.
   Should it be ordered, or warned of?

   ```
   a low rim    the numbers' row   a stone      a ledge     a later pit
   AAAAAAAAA    AAAAAAA            AAAAAAAAAA   AAAAAAAAA   AAAAAAAAAA
   B[FFHH...    B[FFF]B            BBB[FF.HHH   B\_FFHHHH   B[FF[G]HHH
   B[FF..]CC    B1HHH1B            CCC1......   CCC[F....   B1..[2]...
   B1....1CC                                    CCC1.....
   ```

2. **Old ground under a hump can be taken for fill, and so is dated too late.** H is the hump in each of
   these, but it's put after pit 1 and dated AD 1200. NOTES.md names the first, where later pits took the
   hump's sides. The same happens where stones hide them. Should such a wall be refused, or warned of?

   ```
   AAAAAAAAAAAAAAA     AAAAAAAAAAAA
   B[FF[G]HH[J]F]B     B[FF.HH.FF]B
   B[1_[2]HH[3]1]B     B[1_.HH._1]B
   ```

3. **A cut whose number was forgotten can become its neighbor** (NOTES.md, rule 9). Here the cut on the
   right gets no row, and its fill H is put after pit 12 and dated AD 1200. Is that acceptable?

   ```
   AAAAAAAA
   B[FF][HH
   C12.12..
   ```

4. **A title or key with no `# ` is read as soil.** `North wall` directly over a wall adds the deposits
   N, o, r, t, h, w, a and l, each later than what's under it. A wall that uses one of those letters would
   get that order too. The extra rows are the only sign.

5. **A very large sheet is slow.** 30,000 contexts in shallow sequences take 1 s, and 100,000 take 8 s, or
   11 s with `--no-cuts`. If each is after three of the 50 before it, 100,000 take 55 s, or nearly 2 minutes
   with `--no-cuts`. No real site is likely to be that deep, so this isn't counted as a bug.

## 2027-01-08, a second review, at 9773d56
Two bugs, both in which pit an edge belongs to. One gives a wrong order and date with no warning. No crash.

The first review checked the sites that were read, so this one looked at those that are refused too. Tried:
- Over 260,000 small, crowded walls of up to three pits, with overhangs, ledges, points and every piece of
  edge numbered. Each link was checked against the true history, and the smallest refusals of each kind by hand.
- The mirror image of each, also with a mark or two changed. It always gave the same links, or was refused too.
- Hand-typed CSV: ditto and inch marks, lone CRs, semicolons, and line numbers after a cell of several lines.
- A folder, closed input and output, a file name that isn't UTF-8, and an option given twice.
- 960 letters that all touch (0.1 s), a stake-hole of 200,000 rows (0.3 s), and 10,000 contexts with nearly
  a million links of which none is redundant (5 s, or 7.5 s with `--no-cuts`).

Unless others are given, the finds below are `C,coin,1200` and `F,flint,3000 BC`.

### Bug 1: a pit is put after its own fill, if its number takes up all that's left of its floor
Pit 3 has cut most of pit 12 away. Two cells of floor are left, under the fill F, and they hold the number.

```
AAAAAAAAA
F\GGGGG/B
12\GGG/BB
CCC\3/CCC
```

README.md says to write the number in the floor, and to number each piece. So the order should be C, pit 12,
F, pit 3, and F isn't before AD 1200. That's the answer with `_1` in place of `12`. A refusal would be fair
too, since `12` has no `_` beside it. But the run exits with 0, gives pit 3's top left mark to pit 12, and prints

```
G       AD 1200     coin in C   pit 12, pit 3
pit 12  3000 BC     flint in F  F
F       3000 BC     flint in F  -
pit 3   AD 1200     coin in C   B
```

That breaks rule 2 of NOTES.md. Nor does README.md allow it as another reading: if the top `\` were pit 12's,
two pits' left sides would touch, which it says is refused. The test "a side ends on a number that no other
side could take" expects this reading, so it disagrees with README.md too.

About 1 in 500 of the crowded walls got a false link, and none did once such floors were left out. More
often such a floor is refused, with `this number isn't on a pit's edge`, as it is if pit 3's side is upright.

### Bug 2: a good wall is refused, if a floor breaks off just above another pit's side
Pit 2 has cut the top off pit 1. A stone hides one cell of its floor, and both pieces are numbered.

```
AAAAAAAAAAA
B[GGGGGG]BB
B[_2_.2_]BB
CCCCC[F]CCC
CCCCC[1]CCC
```

It's drawn and numbered as README.md says, and no two sides touch, so by rule 8 it should be read, with pit 2
after F. It exits with 1 and says `line 5, column 7: pit 1's edge runs into pit 2's, so leave a gap in the
older one`. That place is pit 1's number, and not where the edges meet. It's read if the stone is one column
to the left, or if the `[` under it is a `.` too. About 1 in 1,400 of the crowded walls were refused so, or as a fork.

### For the owner to decide
Each of these exits with 0 and no warning, and gives a date that's too early or none.

1. **A second `--contexts` drops the first.** With `--contexts one.csv --contexts two.csv`, the order in
   one.csv is lost, and the file needn't even exist. A second list of finds is refused. Should this be?

2. **Ditto marks in a hand-typed file swallow rows.** CSV reads all from one `"` to the next as one cell. So
   here the penny is lost, and B is dated AD 50. Nothing shows it, since the column is ignored. A sheet loses
   contexts likewise. A spreadsheet would have saved the marks safely.

   ```
   deposit,object,earliest,note
   B,coin,43,sieved
   B,jug,50,"
   B,penny,1200,"
   ```

3. **The numbers of two pits that are back to back run together.** Pits 1 and 2 each have their number under
   their last mark, but they're read as one pit 12. F loses the AD 1200 that pit 1 gets in the second wall.
   Unlike 3 in the first review, no number was forgotten. Should README.md say to leave a column between them?

   ```
   AAAAAA
   FF][GG
   ..12..

   AAAAAA
   CC[HHH
   CC1...
   ```

4. **The layer that seals a thin stake-hole isn't put after it.** `[]` has no fill, and gives no order to what's
   above it. So if a sheet dates this cut, A doesn't get the date. Without the row `B[]B`, it does.

   ```
   AAAA
   B[]B
   C\/C
   D1DD
   ```
