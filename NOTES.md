# Notes

## Rules that must always hold
1. A deposit that lies on another is later than it.
2. A pit is later than everything it cuts, and earlier than its fill, also where a wall shows only one
   side of it. The README says what counts as fill.
3. Deposits that only sit side by side get no order from that contact, inside a pit too.
4. No contact passes through a comment.
5. The sequence has just the order that follows from the drawing and any sheet of contexts together,
   with no redundant link. That holds with `--no-cuts` too.
6. Every order that the drawing shows still holds with a sheet, or the run is refused. So two letters or
   pits can't be one context if one is later than the other.
7. No unit's earliest date precedes that of a find within it, under any of its names, or of a unit known
   to be older, drawn or not. Every date comes from a real find, in that deposit or an older one.
8. With `--no-cuts`, no pit or cut has a row or is named under `Directly after`, and every deposit has the
   same date, for the same reason, as without it.
9. A drawing that contradicts itself, or a find that can't be placed, is refused and never guessed at.
10. A cut that's drawn and numbered as the README says is read, whether it ends in a floor, in a point
    or at the bottom of the dig.
11. A side that could be either of two pits' is refused, and never given to a number that has no other edge.
    A pointed cut never takes another pit's number, and is refused if it has none of its own.
    The limit is that an unnumbered piece of edge that touches another pit's edge or number may be read as
    that pit's. Below a numbered ledge with a stone beside it, such a side is read so, despite the ledge's number.
12. With a sheet, a bare number in the list of finds means a context, and never a pit in the drawing.
13. No sheet, find or context is dropped in silence by a repeated option or a ditto mark. The limit is that
    a ditto mark with words after it opens a quoted cell, so a later bare one can swallow the rows between.
14. A blank row in the finds or the sheet changes no table, wherever it is.

## Other rules
### The drawing
- A number that stands under a side or a point, and not in a floor, shows no contact.
- A side that's alone over such a number ends on it, even with another pit's side beside the number, if that
  pit's edge comes down from a mark of its own, as with `[[G]` over `7[3]`. Otherwise rule 11 refuses it,
  even if the same number is written on another edge too.
- Of several sides over such a number, each that can go on down does, and the rest end on it, as in a narrow
  pit or a hump. The number is refused if they all go on, or if it's under both a pointed cut and another edge,
  as `12` is under the middle of `\/\/`. It's also refused if several end on it and, going inward from one of
  them, the next side in the row is another pit's far side or a near side of its own.
- Two pits whose edges touch are ordered by that only if both edges agree that one is inside the other.
- Two pits that each have a side within the other are a contradiction.

### The finds and the sheet
- A second copy of a column that's read is refused.
- A ditto mark may have spaces before it too, and tabs and no-break spaces count as spaces.
- A find with no object or no year is refused. There's no year 0, and a minus sign isn't read as BC.
- A find in a pit or a cut is refused under any of its names. Spelled another way, as `pit 01` is for pit 1,
  it's refused as being in a deposit that isn't drawn.
- If finds tie for a unit's date, its own is named before an older unit's.
- Line breaks, tabs and runs of spaces in an object's name are printed as one space.
- Leading zeros count toward a context's nine digits, so `0000000007` is refused wherever it's written.
- A pit's number in `drawn` is read as in the drawing, so `01` is pit 1, and it may have over nine digits.
- A letter or pit that's repeated within one `drawn` is refused. A repeat within one `after` is accepted.

### Refusals
- When a drawing contradicts itself, the refusal names the contacts at fault.
- A file that isn't UTF-8 counts as a mistake in it, and not as a file that can't be read.
- Only the first mistake that's found is reported, and then no table is printed. The drawing is checked
  first, then the sheet, and then the finds. In the sheet, every row is checked by itself before any `after`
  is looked up, since the row that it names may be the one at fault. Contradictions come after that.
