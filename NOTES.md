# Notes

## Open questions about the spec
- **Is the ground under a hump fill, once later pits have cut both the hump's sides away?** Here it is,
  as B is in `[F[G]B[H]F]`, since the row looks like any other of the pit's. If the hump's top is
  drawn, the wall is refused as a contradiction.
- **How is a pit drawn?** The spec only says "special edges". Here each mark says which of its sides
  is inside the pit, and each edge carries its pit's number, so that pits can cut one another.
- **Is a letter in two separate patches one deposit?** Here it is, since a pit splits a layer in two.
- **What if the drawing contradicts itself?** Here it's refused, and the contacts at fault are named.
- **Whose is a number that's under a pointed cut and another edge too,** as `12` is under the middle
  of `\/\/`? Any digit under a point numbers it, but that could give it another pit's number (rule 9).
  Here the drawing is refused.
- **Is `[]` directly over a numbered point a cut of its own?** Here it's the upper part of the same
  thin stake-hole (rule 8). A second cut that's drawn just so, with no number, can't be told from that.
- **Should a long number be refused when it runs on under another pit's side?** Here that side goes on
  down if it can (rule 8). If either pit comes to a point, the drawing is refused, as above.
- **May two sides end on one number?** Here they may, as in a narrow pit or a hump. So a side that was
  left without a number takes a neighbor's long one, unless its row shows that it's another pit's.
- **Should a piece of edge with no number join the edge that it touches?** Here it does, wherever the
  two look like one line, as with `\` directly over `[`, or a side just below the end of a floor. If
  it's another pit's, and was left with neither a number nor a gap, it's misread. That breaks rule 9
  for a pointed cut. Asking for a number under every point would refuse one that's numbered on a ledge.

## Rules that must always hold
1. A deposit that lies on another is later than it.
2. A pit is later than everything it cuts, and earlier than its fill, also where a wall shows only one
   side of it. The README says what counts as fill.
3. Deposits that only sit side by side get no order from that contact, inside a pit too.
4. The sequence holds all the order that the contacts show and no more, with no redundant link.
5. No deposit's earliest date precedes that of a find within it, or of a deposit known to be older.
6. Every date comes from a real find, in that deposit or an older one.
7. A drawing that contradicts itself, or a find that can't be placed, is refused and never guessed at.
8. A cut that's drawn and numbered as the README says is read, whether it ends in a floor, in a point
   or at the bottom of the dig.
9. A pointed cut never takes another pit's number, and is refused if it has none of its own.
10. No contact passes through a comment.

## Other rules
- A pit has its own row and date in the sequence, but holds no finds.
- Two pits whose edges touch are ordered by that only if both edges agree that one is inside the other.
- A number that stands under a side or a point, and not in a floor, shows no contact.
- A number is refused if several sides stand over it and they all go on down.
- A number that several sides end on is refused if, going inward from one of them, the next side in
  the row is another pit's far side or a near side of its own.
- Two pits that each have a side within the other are a contradiction.
- A blank row in the list of finds is skipped. A second `deposit`, `object` or `earliest` column is refused.
- If finds tie for a unit's date, its own is named before an older unit's.
- Line breaks, tabs and runs of spaces in an object's name are printed as one space.
- A find with no object or no year is refused. There's no year 0, and a minus sign isn't read as BC.
- Only the first mistake in the input is reported, and then no table is printed.
