# Notes

## Rules that must always hold
1. A deposit that lies on another is later than it.
2. A pit is later than everything it cuts, and earlier than its fill, also where a wall shows only one
   side of it. The README says what counts as fill.
3. Deposits that only sit side by side get no order from that contact, inside a pit too.
4. The sequence has just the order that follows from the drawing and any sheet of contexts together,
   with no redundant link.
5. No unit's earliest date precedes that of a find within it, under any of its names, or of a unit known
   to be older, drawn or not.
6. Every date comes from a real find, in that deposit or an older one.
7. A drawing that contradicts itself, or a find that can't be placed, is refused and never guessed at.
8. A cut that's drawn and numbered as the README says is read, whether it ends in a floor, in a point
   or at the bottom of the dig.
9. A pointed cut never takes another pit's number, and is refused if it has none of its own. The limit is
   that an unnumbered piece of edge that lines up with another pit's may be read as that pit's.
10. No contact passes through a comment.
11. Every order that the drawing shows still holds with a sheet, or the run is refused. So two letters or
    pits can't be one context if one is later than the other.
12. With a sheet, a bare number in the list of finds means a context, and never a pit in the drawing.
13. With `--no-cuts`, no pit or cut has a row or is named under `Directly after`.
14. Every deposit has the same date, for the same reason, with `--no-cuts` and without it.
15. A side that could be either of two pits' is refused, and never given to a number that has no other edge.
    The limit is that below a numbered ledge with a stone beside it, an unnumbered side that touches another
    pit's edge or number is read as that pit's.
16. No sheet, find or context is dropped in silence by a repeated option or a ditto mark. The limit is that
    a ditto mark with words after it opens a quoted cell, so a later bare one can swallow the rows between.
17. A blank row in the finds or the sheet changes no table, wherever it is.

## Other rules
- Each mark says which of its sides is inside the pit, and each edge carries its pit's number, so that
  pits can cut one another.
- A letter in two separate patches is one deposit, since a pit splits a layer in two.
- When a drawing contradicts itself, the refusal names the contacts at fault.
- The ground under a hump is fill once later pits have cut both the hump's sides away, as B is in
  `[F[G]B[H]F]`. If the hump's top is drawn, the wall is refused as a contradiction.
- A number that's under a pointed cut and another edge too, as `12` is under the middle of `\/\/`, is refused.
- `[]` directly over a numbered point is the upper part of the same thin stake-hole.
- Where a long number runs on under another pit's side, that side goes on down if it can. If either pit
  comes to a point, the drawing is refused.
- A side that's alone over a number ends on it, even with another pit's side beside that number, if that
  pit's edge comes down from a mark of its own, as with `[[G]` over `7[3]`. Otherwise rule 15 refuses it,
  even if the same number is written on another edge too.
- Two sides may end on one number, as in a narrow pit or a hump. So a side that was left without a number
  takes a neighbor's long one, unless its row shows that it's another pit's.
- A piece of edge with no number joins the edge that it touches, wherever the two look like one line, as
  with `\` directly over `[`, or a side just below the end of a floor.
- A pit or a cut has its own row and date, except with `--no-cuts`. It holds no finds, under any of its names.
- Rule 4 holds with `--no-cuts` too. A deposit that's reached through several cuts is named once, and one
  that's older than another deposit in the same cell isn't named.
- Two pits whose edges touch are ordered by that only if both edges agree that one is inside the other.
- A number that stands under a side or a point, and not in a floor, shows no contact.
- A number is refused if several sides stand over it and they all go on down.
- A number that several sides end on is refused if, going inward from one of them, the next side in
  the row is another pit's far side or a near side of its own.
- Two pits that each have a side within the other are a contradiction.
- A second copy of a column that's read is refused, in the list of finds or the sheet.
- A ditto mark may have spaces before it too, and tabs and no-break spaces count as spaces.
- A file that isn't UTF-8 counts as a mistake in it, and not as a file that can't be read.
- Leading zeros count toward a context's nine digits, so `0000000007` is refused wherever it's written.
- A pit's number in `drawn` is read as in the drawing, so `01` is pit 1, and it may have over nine digits.
- A letter or pit that's repeated within one `drawn` is refused. A repeat within one `after` is accepted.
- A context that's after itself is a contradiction.
- If finds tie for a unit's date, its own is named before an older unit's.
- Line breaks, tabs and runs of spaces in an object's name are printed as one space.
- A find with no object or no year is refused. There's no year 0, and a minus sign isn't read as BC.
- Only the first mistake that's found is reported, and then no table is printed. The drawing is checked
  first, then the sheet, and then the finds. In the sheet, every row is checked by itself before any `after`
  is looked up, since the row that it names may be the one at fault. Contradictions come after that.
