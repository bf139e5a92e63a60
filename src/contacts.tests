// The links that a drawing shows, each written as "later>older".
fn links_in(text: Str) -> Text {
  links = Contacts.of(Drawing.read(text)).links.keys()
  links.map(link => "{link.later.label()}>{link.older.label()}").sorted().join(", ")
}

test "a deposit is later than those that it lies on" {
  expect links_in("AAAA\nBBCC\nDDDD") == "A>B, A>C, B>D, C>D"
}

test "deposits that are side by side, corner to corner or apart get no order" {
  expect links_in(each("AB\nAB", "A.\n.B", "A\n.\nB", "A\n\nB", "A\nA")) == ""
}

test "a link keeps the first place that shows it" {
  contacts = Contacts.of(Drawing.read("# wall\nAAA\n.BB"))
  expect contacts.links.values().map(evidence => evidence.source)
    == [:drawing(Place { line: 2, column: 2 })]
  expect contacts.units.keys() == [:deposit('A'), :deposit('B')]
}

fn links_in_rows(rows: [Str]) -> Text { links_in(rows.join("\n")) }

test "a pit is later than what it cuts, and earlier than its fill" {
  expect links_in_rows([`A[F]B`, `C\1/D`, `EGHIJ`])
    == "A>C, B>D, C>E, D>J, F>pit 1, pit 1>A, pit 1>B, pit 1>C, pit 1>D, pit 1>G, pit 1>H, pit 1>I"
}

test "a layer over a slope seals the pit" {
  expect links_in_rows([`A.B`, `\1/`]) == "A>pit 1, B>pit 1"
}

test "a pointed cut is ordered by its sides, and its number shows no contact" {
  expect links_in_rows([`A[FG]B`, `.C\/D.`, `..1E..`, `..H...`])
    == "F>pit 1, G>pit 1, pit 1>A, pit 1>B, pit 1>C, pit 1>D, pit 1>E"
}

test "the ground that overhangs a pit was cut by it" {
  expect links_in_rows([`A[F]A`, `[FFF]`, `[_1_]`]) == "F>pit 1, pit 1>A"
}

test "fill that touches no edge is still later than its pit" {
  expect links_in_rows([`A[FPF]A`, `.1...1.`]) == "F>pit 1, P>pit 1, pit 1>A"
  expect links_in_rows([`[.P.[G].]`, `1...[2].1`]) == "G>pit 2, P>pit 1, pit 2>pit 1"
}

test "a one-sided pit's fill runs to the row's end, and gets no order from sitting side by side" {
  expect links_in_rows([`BA[FGH`, `..1`]) == "F>pit 1, G>pit 1, H>pit 1, pit 1>A"
  expect links_in_rows([`HGF]AB`, `...1`]) == "F>pit 1, G>pit 1, H>pit 1, pit 1>A"
}

test "a space, a dot, a mark or a digit ends a one-sided pit's fill" {
  expect links_in_rows([each(`[FG H`, `[FG.H`), `1`]) == "F>pit 1, G>pit 1"
  expect links_in_rows([`[FG_2H`, `1`]) == "F>pit 1, G>pit 1"
  expect links_in_rows([`...[]`, `[FG2H`, `1`]) == "F>pit 1, G>pit 1"
  expect links_in_rows([`[FG[HJ`, `1..2`]) == "F>pit 1, G>pit 1, H>pit 2, J>pit 2, pit 2>G"
  expect links_in_rows([`\_FG`, `..[`, `..1`]) == ""
}

test "a pit may be one-sided in one wall, and show both sides in another" {
  expect links_in_rows([`[1]`, each("", " ", ". ."), `[FG`, `1`]) == "F>pit 1, G>pit 1"
  expect links_in_rows([`[1]`, `...A`, `[FG`, `1`]) == "F>pit 1"
}

test "soil that's only in the row of numbers isn't counted as fill" {
  expect links_in_rows([`[HHH]`, `3JJJ3`]) == "H>J, H>pit 3"
  expect links_in_rows([`[HHH`, `3JJJ`]) == "H>J, H>pit 3"
}

test "what's between the sides of two pits that cross is later than both" {
  expect links_in_rows([`[.A.[.B.].C.]`, `1...2...1...2`])
    == "A>pit 1, B>pit 1, C>pit 2, pit 1>pit 2, pit 2>pit 1"
}

test "the ground between two pits, or under a hump, isn't fill" {
  expect links_in_rows([`[1]A[2]`]) == "pit 1>A, pit 2>A"
  expect links_in_rows([`[FF___FF]`, `[1/AAA\_]`]) == "F>pit 1, pit 1>A"
}

test "the ground under two humps isn't fill, even if later pits have taken a side from each" {
  expect links_in_rows([`[F[G]B[F]C[H]F]`, `[1[2]B[1]C[3]1]`])
    == "F>pit 1, G>pit 2, H>pit 3, pit 1>B, pit 1>C, pit 2>B, pit 2>F, pit 3>C, pit 3>F"
  expect links_in_rows([`[F[G]B.[F].C[H]F]`, `[1[2]B.[1].C[3]1]`])
    == "F>pit 1, G>pit 2, H>pit 3, pit 2>B, pit 2>F, pit 3>C, pit 3>F"
}

test "a pit is later than an older pit's fill that it cuts" {
  expect links_in_rows([`[FF[G]`, `[_1[2]`]) == "F>pit 1, G>pit 2, pit 2>F"
}

test "edges that touch are ordered only if one is inside the other" {
  expect links_in_rows([`.[F].`, `.[2].`, `[_1_]`]) == "F>pit 2, pit 2>pit 1"
  expect links_in_rows([`[F][G]`, `[1][2]`]) == "F>pit 1, G>pit 2"
}
