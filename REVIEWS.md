# Reviews

## 2027-01-08, at cdd0f21
One small bug: a good file is refused. No crash, and no wrong order or date outside the gaps below.

Tried, with the built program:
- 40,000 sites from a separate generator, with ledges, humps, recuts and pits that run off the wall,
  checked against their true history. Each was also scribbled on, to look for a crash.
- For each site that was read, a random sheet and finds, with and without `--no-cuts`, against a separate model.
- Odd CSV: byte-order marks, CR LF, quotes, blank and short rows, control characters, huge numbers, 1 BC and AD 1.
- Odd drawings and options, the same wall twice, a link, a pipe, its own output as input, and a full disk.
- 4 million cells (0.2 s), a million finds (2.4 s) and large sheets (see 5 below).

### Bug: a blank row above the header isn't skipped
A spreadsheet whose first row is empty saves it as bare commas. With a wall of `A` over `B`, and these finds,

```
,,
deposit,object,earliest
B,coin,43
```

A and B should both be dated AD 43, since NOTES.md says "A blank row in the list of finds or the sheet is
skipped". It exits with 1 and says `line 1: the header has no column "deposit"`, though the header has one.
A sheet that begins with `,,,` is refused likewise, and so is a list whose first line is a space. An empty
first line is skipped, and so is `,,` below the header.

### For the owner to decide
In 1 to 3, the finds are `B,coin,1200` and `H,flint,3000 BC`, and the run exits with 0 and no warning.

1. **Some fill isn't put after its pit, and so is dated too early.** In each of these walls, H is fill of
   pit 1, which cuts B. By SPEC.md it's not before AD 1200, but the table says 3000 BC. README.md names these
   limits, and this review added the last. About 1 in 30 of the made-up sites that were read had such fill.
   Should it be ordered, or warned of?

   ```
   a low rim    the numbers' row   a stone      a ledge     a later pit
   AAAAAAAAA    AAAAAAA            AAAAAAAAAA   AAAAAAAAA   AAAAAAAAAA
   B[FFHH...    B[FFF]B            BBB[FF.HHH   B\_FFHHHH   B[FF[G]HHH
   B[FF..]CC    B1HHH1B            CCC1......   CCC[F....   B1..[2]...
   B1....1CC                                    CCC1.....
   ```

2. **Old ground under a hump can be taken for fill, and so is dated too late.** H is the hump in each of
   these, but it's put after pit 1 and dated AD 1200. NOTES.md names the first, where later pits took the
   hump's sides. The same happens where stones hide them. Should such a wall be refused, or warned of?

   ```
   AAAAAAAAAAAAAAA     AAAAAAAAAAAA
   B[FF[G]HH[J]F]B     B[FF.HH.FF]B
   B[1_[2]HH[3]1]B     B[1_.HH._1]B
   ```

3. **A cut whose number was forgotten can become its neighbor** (NOTES.md, rule 9). Here the cut on the
   right gets no row, and its fill H is put after pit 12 and dated AD 1200. Is that acceptable?

   ```
   AAAAAAAA
   B[FF][HH
   C12.12..
   ```

4. **A title or key with no `# ` is read as soil.** `North wall` directly over a wall adds the deposits
   N, o, r, t, h, w, a and l, each later than what's under it. A wall that uses one of those letters would
   get that order too. The extra rows are the only sign.

5. **A very large sheet is slow.** 30,000 contexts in shallow sequences take 1 s, and 100,000 take 8 s, or
   11 s with `--no-cuts`. If each is after three of the 50 before it, 100,000 take 55 s, or nearly 2 minutes
   with `--no-cuts`. No real site is likely to be that deep, so this isn't counted as a bug.
