# Trench Wall Layer Reader

`trench` is a command for archaeologists. It reads a character drawing of an excavation wall, works out
which layers and pits are later than which, and prints that order without redundant links. Given a list of
finds, it also prints the earliest date of each. Given the site's sheet of contexts, it uses the dig's own
numbers and the order that was seen in plan.

It refuses most drawings that are unclear, and says where the trouble is. Before you rely on a table, read
[Ways to get a wrong table with no warning](#ways-to-get-a-wrong-table-with-no-warning).

## Running it
From the top of this project, build the program and run it on a drawing and a list of finds:

    stet build
    tmp/main examples/north-wall.txt examples/finds.csv

In the drawing, each letter is a deposit of soil, and each numbered line of marks is the edge of a pit:

```
# Trench 4, north wall
AAAAAAAAAAAAAAAAAAAAAAAAAAAAAAAA
BBB\FFFFFFF[HHHHHHH]BBBBBBCCCCCC
DDDD\GGGGGG[HHHHHHH]DDDDDDDDDDDD
DDDDD\__1__[JJJJJJJ]DDDDDDDDDDDD
EEEEEEEEEEE\___2___/EEEEEEEEEEEE
EEEEEEEEEEEEEEEEEEEEEEEEEEEEEEEE
```

The list says which deposit held each find, and the earliest year that it could be from:

```
deposit,object,earliest
D,bronze pin,300 BC
G,coin of Claudius,AD 41
J,flint scraper,3000 BC
H,glazed jug,1250
C,belt buckle,600
A,clay pipe,1610
```

The program prints a row for each *unit*, which is a deposit or a pit:

```
Unit   Not before  Because of             Directly after
A      AD 1610     clay pipe in A         H, C
H      AD 1250     glazed jug in H        J
C      AD 600      belt buckle in C       D
J      AD 41       coin of Claudius in G  pit 2
pit 2  AD 41       coin of Claudius in G  F
F      AD 41       coin of Claudius in G  G
G      AD 41       coin of Claudius in G  pit 1
pit 1  300 BC      bronze pin in D        B
B      300 BC      bronze pin in D        D
D      300 BC      bronze pin in D        E
E      -           -                      -
```

Each unit is listed above all that are older, but only the last column says what's known. B and C
sit side by side, so they have no order, and C's buckle doesn't date B. The flint in J is older than
the coin below it, so the coin dates J.

The list of finds is optional, and `-` reads the drawing from standard input. The program exits with 1
for a mistake in any file, with 2 for a wrong command line or a file that can't be read, and with 3 if
output was lost.

## Drawing a wall
- Each letter is one deposit, wherever it appears. `a` and `A` differ, and if 52 aren't enough, any
  letter that's one column wide will do, such as `é` or `λ`.
- A deposit is later than those directly under it. Touching at a side or a corner gives no order.
- A space or `.` is air, stone or anything else that isn't recorded. No contact passes through it.
- A blank row is one that's empty, or has only spaces and dots. Blank rows part a file into walls.
- A line that begins with `# ` is a comment. A comment, or several in a row, is refused if it's directly
  between two rows and neither is blank. So leave an empty line between two walls, even if each has a title.

A pit's edge is a line of these marks. Whatever is between its two sides is its fill.

| Mark | Is | The fill is | What it cut is |
|-|-|-|-|
| `[` | a left side that's upright or overhangs | right | left |
| `\` | a left side that slopes | right, above | left, below |
| `_` | the floor, or a ledge | above | below |
| `/` | a right side that slopes | left, above | right, below |
| `]` | a right side that's upright or overhangs | left | right |

- Write the pit's number in its floor, as in `\__12__/`. If a side has no floor, write the number
  directly under its last mark. If a later pit has split the edge, number each piece.
- A long number may run on under another pit's side, if that side goes on down past it and neither
  pit comes to a point. Two sides may end on one number only if they're the same pit's.
- Where the two sides meet in a point (`\/`, `\]`, `[/` or `[]`), the cut ends, and one number in the
  next row does for both. Any of its digits may be under either mark, but none under another edge's side.
- A thin stake-hole may be `[]` for several rows, straight down to its numbered point.
- A number is part of a floor if it has `_`, `[` or `\` just to its left, or `_`, `]` or `/` just to
  its right. It then belongs to that floor alone, even if a point or a side stands over it.
- A side moves by at most one column from row to row. For a gentler slope, use ledges.
- A floor may break off, as at a stone, just above another pit's side. They're separate edges if that piece
  of floor has its number in it, and the side has its own further down. A floor with no number is read as
  that side's ledge.
- A floor that ends in soil doesn't break off. So `[2FF]` over `..[1]` is one edge with two numbers, and
  is refused.
- If two left sides or two right sides touch, it's unclear which goes on, and the drawing is refused.
  Put a `.` in place of the older pit's mark there.

```
A\_FFFFFFF_/AA[GG]AAA[HHH]A
BBB\_1___/BBB[GGGG]BB[HHH]B
CCCCCCCCCCCCC[__2_]CC3HHH3C
```

This V-shaped ditch and these two stake-holes all come to a point:

```
AAAAAAAAAAAAAAAAAA
B\FFFF/BB[H]BB[J]B
CC\GG/CCC[/CCC[]CC
DDD\/DDDD5DDDD\/DD
DDDD4DDDDDDDDD6DDD
```

If a later pit has left just enough of a floor to hold its number, as on the left, the side over that
number could end on it, or go on down as the later pit's. The wall is refused, with the number's line and
column. Put a `_` beside the number, as on the right, to show that it's a floor.

```
AAAAAAAAA     AAAAAAAAAA
F\GGGGG/B     FF\GGGGG/B
12\GGG/BB     _12\GGG/BB
CCC\3/CCC     CCCC\3/CCC
```

### A pit with one side
A pit may run off the end of a wall, or lose its far side to a later pit. It's one-sided in a wall if
all its side marks there are left sides, or all are right sides. Each wall is judged alone, since a pit
in a trench's corner shows one side in each of two.

From each side mark of such a pit, every deposit along the row on the fill's hand is its fill, up to
the first mark, digit, space or dot, or the row's end. So both F and H are later than pit 1 here:

```
AAAAAAAAAA
BBB[FFFFFF
CCC[FFFHHH
CCC1......
```

If that makes a contradiction, as `B[FFB` does, the wall is refused.

### A hump in a pit's floor
A hump's unnumbered flat top goes a row above its sides, so `/_\` is refused. Draw it like this:

```
B[FFF_FFF]B
B[_1/B\__]B
```

## Listing finds
The list is CSV, with the columns `deposit`, `object` and `earliest`. Others are ignored. A year is
written as `1250`, `AD 43`, `43 CE`, `300 BC` or `300 BCE`. A find from a pit goes under its fill's letter.

Blank rows are skipped, here and in the sheet, above the header too. They count in a refusal's line numbers.

Ditto marks (`"`) must be written out, here and in the sheet, since CSV reads all from one to the next as
one cell. So in any column, a quoted cell can't begin with a comma or a line break, even after spaces. One
that does is refused, with its line. Any other quoted cell is read, also over several lines.

## Listing contexts
`--contexts SHEET` reads the site's sheet, with or without a list of finds. It's CSV too, with a row for
each context. There's only one sheet, so a second `--contexts` is a wrong command line. Columns other than
these four are ignored.

| Column | Holds |
|-|-|
| `context` | 1 to 9 digits. `007` and `7` are one context, which is printed as its own row writes it. |
| `type` | `cut`, or else `deposit`, `layer` or `fill`, which all mean a deposit. Case is ignored. |
| `drawn` | A deposit's letters or a cut's pit numbers, parted by spaces, or nothing. They become one unit. |
| `after` | The contexts that this one is later than, parted by spaces, or nothing. They may be on any row. |

A find's `deposit` may then be a letter or a context's number. A bare number never means a pit in the
drawing, and a find in a cut or in an unlisted context is refused. With the first example's wall,

    tmp/main examples/north-wall.txt examples/context-finds.csv --contexts examples/contexts.csv

reads

```
context,type,drawn,after,description
101,layer,A,,topsoil
102,layer,B C,,plough soil
103,cut,1,,ditch
104,fill,F,,upper fill of the ditch
105,cut,2,106,rubbish pit
106,layer,,104,hearth seen only in plan
```
```
deposit,object,earliest
D,bronze pin,300 BC
C,belt buckle,600
104,coin of Claudius,AD 41
106,silver penny,1180
H,glazed jug,1250
```

and prints

```
Unit     Not before  Because of           Directly after
101      AD 1250     glazed jug in H      H
H        AD 1250     glazed jug in H      J
J        AD 1180     silver penny in 106  cut 105
cut 105  AD 1180     silver penny in 106  106
106      AD 1180     silver penny in 106  104
104      AD 600      belt buckle in 102   G
G        AD 600      belt buckle in 102   cut 103
cut 103  AD 600      belt buckle in 102   102
102      AD 600      belt buckle in 102   D
D        300 BC      bronze pin in D      E
E        -           -                    -
```

B and C are now one layer, so C's buckle dates the ditch that cuts B. The hearth isn't in the wall, but
its penny dates the pit that was dug through it. Letters and pits that aren't listed keep their names.

The drawing is read first, and the sheet never overrules it. If together they make a unit later than
itself, the run is refused with each step of the loop. Had 102 listed `B D`, it would say

    trench: examples/contexts.csv: these steps contradict each other: B is later than D at line 3, column 1 of the drawing; D and B are joined as 102 at line 3 of the sheet

A sheet is also refused, with the line, for a context, letter or pit that's listed twice, a letter or pit
that isn't drawn or is under the wrong type, and an `after` that names a context with no row.

## Leaving out the cuts
A cut never holds a find, so `--no-cuts` leaves every pit and cut out of the table. It works with or
without a list of finds or a sheet. With the first example's files,

    tmp/main examples/north-wall.txt examples/finds.csv --no-cuts

prints

```
Unit  Not before  Because of             Directly after
A     AD 1610     clay pipe in A         H, C
H     AD 1250     glazed jug in H        J
C     AD 600      belt buckle in C       D
J     AD 41       coin of Claudius in G  F
F     AD 41       coin of Claudius in G  G
G     AD 41       coin of Claudius in G  B
B     300 BC      bronze pin in D        D
D     300 BC      bronze pin in D        E
E     -           -                      -
```

The deposits keep their order, dates and reasons. The last column looks through a cut, and any cuts
beneath it, to the deposits that came before, so J is now directly after F. There's still no redundant
link: a deposit isn't named twice in a cell, or beside one that's later than it. Whatever is refused
without the option is refused with it, in the same words.

## Ways to get a wrong table with no warning
In each of these cases the program prints a table and exits with 0.

**An order can be missed, so that a date is too early.** Give the missing order under `after` in a sheet.
- Some fill is ordered only by what it touches, so it may get no date from the ground that its pit cuts.
  - That's so in a row that shows one side of the pit, if the pit shows both hands anywhere in that wall.
    It does where one rim is lower than the other, or where it has a whole hump, whose sides count as its own.
  - It's so in the row of numbers, as for J in `3JJJ3`.
  - In a one-sided pit, it's so beyond a stone, a ledge or a later pit, as for H in `[FF.HH`, `\_FFHH`
    and `[FF[G]HH`.
- The layer over a thin `[]` stake-hole isn't put after it, unless the hole's top row is drawn with some
  fill, as `[F]`.

**Old ground can be taken for fill, so that its date is too late.**
- The ground under a hump is read as fill if its row shows both of the pit's sides and neither of the
  hump's. Stones may hide those, or later pits may have cut them away, as around B in `[F[G]B[H]F]`. If the
  hump's top is drawn, the wall is refused as a contradiction instead.

**An edge can be given to the wrong pit.**
- A piece of edge that's left without its number isn't always refused. It joins another pit's edge wherever
  the two look like one line, as with `\` directly over `[`, or a side just below the end of a floor. It can
  also take a neighbor's long number that runs on under it. Number each piece.
- Below a numbered ledge with a stone beside it, an unnumbered side that touches another pit's edge or
  number is read as that pit's. Number the side.
- Two pits' numbers with no column between them are read as one number, so `1` and `2` under `][` make
  one pit 12. Leave a column between them, as with `1.2` under `].[`.

**Deposits can be made up, and finds or contexts can be lost.**
- A title or key without `# ` is read as soil. Begin each of its lines with `# `.
- A ditto mark with words after it, as in `" but burnt`, opens a quoted cell. A later bare one can close
  that, and swallow the rows between. Write each ditto mark out.

## What's proved, and what's tested
The proofs take it as given that the files were read rightly, and that each edge mark was traced to the
right pit. They stop before the table is printed, and they don't rule out a crash. A *contact* below is
one piece of evidence in the drawing that one unit is later than another.

These rules are proved of the drawing:
- No contact passes through a comment.
- Two deposits have a contact just when one lies on the other, and the upper is the later. Sitting
  side by side gives no order.
- Soil that touches an edge mark is later than the pit if it's on the fill's side, and older if it's on
  the side that was cut.
- Where a row shows two sides of a pit that face each other, with no other side of it between, all that's
  between them is later than the pit, even if it touches no edge.
- If a pit is one-sided in a wall, the soil that runs unbroken into it from a side mark is later than it.
- There are no other contacts, except between two edges that touch.

That's less than "a pit is earlier than all its fill, and later than all it cuts". The gaps are among the
[ways to get a wrong table](#ways-to-get-a-wrong-table-with-no-warning).

These are proved of the sequence and its dates:
- The sequence has just the order that follows from the contacts. One unit is directly after another
  just when it's the later and no unit comes between them.
- A wall is refused as a contradiction just when its contacts make some unit later than itself.
- With a sheet, the units are its contexts and the letters and pits that it doesn't list. The two rules
  above then hold for the drawing's contacts and the sheet's `after`s together.
- Every order that the drawing shows still holds with a sheet, or the run is refused. It's always
  refused if the sheet joins two letters or pits of which one is the later.
- A unit's date is that of the latest find in it or in an older unit, drawn or not. So it never precedes
  the date of an older unit.
- With `--no-cuts`, the rows are just those of the deposits, in the same order, and each is dated by the
  same find as without it. A row is directly after just the older deposits that have no other deposit
  between, so never after a pit or a cut.

The sorting isn't proved, so it's checked on every run: each unit is listed once, above those that it's
directly after, and a contradiction that's reported is a real loop. The proofs about the sequence rest
on those checks, which stop the program if they fail.

The rest is only tested:
- Tests cover reading the options and the three files, including a repeated option, ditto marks, blank rows,
  years BC and AD, and which lines are comments.
- They cover which pit a mark belongs to, and the order of two edges that touch each other.
- They cover which context a letter or pit is part of, and which unit a find is in.
- They check that the command hands each step's answer to the next, and that `--no-cuts` changes no refusal.
- They check the printed table, which find is named in a tie, and that no name is repeated under
  `Directly after`.
- They check the wording of refusals, with the places and joins that those give.

Besides examples that were written by hand, the tests make up their own:
- Thousands of made-up sites, whose true history is known, are checked for every mark's pit, for any
  link that's made up, and for any that's missed although the rules above give it. Their pits end in a
  floor, in a point or at the bottom of the dig, their layers and fills lie side by side, and stones
  hide parts of their floors. Their numbers run on under other pits' sides, or take up all that's left of
  a floor. Each has to be read unless two edges look like one line or a number is in doubt. None has a hump,
  or the ledge and stone that can give a side to the wrong pit.
- The whole table, with its dates, is compared with a slow model, on walls of layers and on such sites.
- Hundreds of made-up sheets are compared with it too, with finds under letters and numbers. Where one is
  refused, each step has to be true and lead on to the next. A sheet with only a header has to change no table.
- Those sites and sheets are run with `--no-cuts` too, and compared with the whole table or the refusal.
- Cuts of each ending are tried in every position beside a few others.
- Made-up CSV, with quoted cells, ditto marks and blank rows, has to give every row with its line, or be
  refused at the first ditto mark.
