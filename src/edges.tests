// Redraws the rows with each cell of an edge shown as its pit's number, and the rest as dots.
fn traced(rows: [Str]) -> List<Text> {
  wall = Drawing.read("{rows.join("\n")}\nZ")
  edges = trace_edges(wall)
  List.filled_by(rows.size, y => {
    row = List.filled_by(rows[y].size, x => edges.get(Spot { y, x }).map(edge => "{edge.pit}"))
    row.map(pit => pit else ".").join("")
  })
}

fn refusal(rows: [Str]) -> Text {
  _ = traced(rows) catch EdgeError(e) { return e.message() }
  "accepted"
}

test "sides may slope, step in by a ledge or bulge out" {
  expect traced([`\   /`, ` \1/ `]) == ["1...1", ".111."]
  expect traced([`\_     _/`, `  [_1_]  `]) == ["11.....11", "..11111.."]
  expect traced([` [ ] `, `[   ]`, `[_1_]`]) == [".1.1.", "1...1", "11111"]
}

test "a floor may have a hump" {
  expect traced([`[   _   ]`, `[_1/ \__]`]) == ["1...1...1", "1111.1111"]
}

test "pits that touch at the rim stay apart" { expect traced([`\1/\2/[3][4]`]) == ["111222333444"] }

test "a floor ends where it meets another pit's side" {
  expect traced([`[  [ ]  ]`, `[_1[ ]1_]`, `   \2/   `]) == ["1..2.2..1", "1112.2111", "...222..."]
}

test "sides that touch are refused until there's a gap between them" {
  fork = "the edge forks below here, so leave a gap in the older pit's edge"
  expect refusal([`\    /`, `[\_2/ `, `[1]   `]) == "line 1, column 1: {fork}"
  expect refusal([`[ [ ]`, ` [_2]`]) == "line 1, column 3: {fork}"
  expect traced([`\    /`, ` \_2/ `, `[1]   `]) == ["2....2", ".2222.", "111..."]
}

test "a side that could belong to either of two ledges is refused" {
  expect refusal([`[4 `, `[3[`, `  [`])
    == "line 2, column 2: the edge forks below here, so leave a gap in the older pit's edge"
}

test "a numbered floor that breaks off is apart from a side that has its own number" {
  expect traced([`[2.2]`, each(`  [1]`, `  \1/`)]) == ["22.22", "..111"]
  expect traced([`[2.2]`, `[1]  `]) == ["22.22", "111.."]
  expect traced([`[2_`, `   [F]`, `   1 1`]) == ["222", "...1.1", "......"]
  expect traced([`[3.`, `  [`, `  5`]) == ["33.", "..5", "..."]
  expect traced([`\1  /`, `  \/ `, `  2  `]) == ["11..2", "..22.", "....."]
  expect traced([`[2.2__]`, each(`  [_FF]`, `  [_..]`), `    [1]`])
    == ["22.2222", "..11..1", "....111"]
  expect traced([`[3`, `  [2`, `    [1]`]) == ["33", "..22", "....111"]
  expect traced([`[1.[F]`, `  [_2]`]) == ["11.2.2", "..2222"]
}

test "a floor is a ledge of the side below it, unless it breaks off and each has its own number" {
  expect traced([`[2..]`, each(`  [_]`, `  [2]`)]) == ["22..2", "..222"]
  expect traced([`[_.2]`, `  [1 `]) == ["11.22", "..11."]
  expect refusal([`[2FF]`, `  [1]`])
    == "line 2, column 4: pit 1's edge runs into pit 2's, so leave a gap in the older one"
}

// This is a limit that the README gives. The side may really be pit 1's.
test "an unnumbered side below a ledge and a stone goes to another pit whose edge it touches" {
  expect traced([`\1.F`, `  [F`, `   \2/`]) == ["11..", "..2.", "...222"]
}

test "a side with no number, under two pits' broken floors, is refused" {
  expect refusal([`[2...3]`, `  [_]  `])
    == "line 1, column 6: pit 3's edge runs into pit 2's, so leave a gap in the older one"
}

test "a side under a broken floor is refused if it could go on past its number" {
  expect refusal([`[2.2__]`, `  \FFF/`, `  7\3/ `])
    .starts_with("line 3, column 3: the side over this number may be another pit's")
}

test "a side with no floor takes the number below it" {
  expect traced([`[   ]`, `12  12`]) == ["12...12", "......"]
  expect traced([`\  `, ` \ `, ` 7 `]) == ["7..", ".7.", "..."]
}

test "a side goes on down past a long number that's another side's" {
  expect traced([` [ ]\   /`, `07 07\3/ `]) == [".7.73...3", ".....333."]
  expect traced([`\   /[ ] `, ` \3/07 07`]) == ["3...37.7.", ".333....."]
  expect refusal([` [ ]\   /`, `07 07\_/ `])
    == `line 1, column 5: this edge isn't joined to a pit's number, as in \_1_/ or [_1_]`
}

test "a side that could end on a number or go on as another pit's is refused at the number" {
  doubt = "the side over this number may be another pit's"
  expect refusal([each(`\`, `[`), each(`7\3/`, `7[3]`)]).starts_with("line 2, column 1: {doubt}")
  expect refusal([`   /`, `\3/007`]).starts_with("line 2, column 4: {doubt}")
  expect refusal([`\  /`, `7\/ `, ` 3  `]).starts_with("line 2, column 1: {doubt}")
  expect refusal([`\   /   ]`, `7\3/_7__]`]).starts_with("line 2, column 1: {doubt}")
}

test "a side ends on its number if it can't be another pit's" {
  expect traced([`\    `, `7 \3/`]) == ["7....", "..333"]
  expect traced([`\   `, `7\7/`]) == ["7...", ".777"]
  expect traced([`[[ ]`, `7[3]`]) == ["73.3", ".333"]
}

test "a number is refused if both the sides over it go on down" {
  expect refusal([`\   /\   /`, ` \1/77\2/ `])
    == "line 2, column 5: this number isn't on a pit's edge"
}

test "two sides of one pit may end on the same number" {
  expect traced([`[ ]`, `007`]) == ["7.7", "..."]
  expect traced([`\ /\ /`, `7 07 7`]) == ["7.77.7", "......"]
  expect traced([`\ /\ [1]`, `7 07`]) == ["7.77.111", "...."]
}

test "a side that ends on a shared number is refused if its row shows that it's another pit's" {
  shared = "this number is under the sides of two pits, so give each its own"
  expect refusal([`[ ][ ]`, `1 12 2`]) == "line 2, column 3: {shared}"
  expect refusal([` [ ][ ]`, `11 11 2`]) == "line 2, column 4: {shared}"
  expect refusal([`[ ][ ]`, `2 11 11`]) == "line 2, column 3: {shared}"
  expect refusal([`[[`, `11`]) == "line 2, column 1: {shared}"
}

test "a point takes a number that has any digit under either mark" {
  point = each(` \/ `, ` \] `, ` [/ `, ` [] `)
  expect traced([point, each(` 7  `, `  7 `, `07  `, ` 07 `, `  07`, `0007`)]) == [".77.", "...."]
  expect refusal([point, each(`7   `, `   7`, `_7  `, ` [7]`, ` \7/`)])
    == `line 1, column 2: this edge isn't joined to a pit's number, as in \_1_/ or [_1_]`
}

test "a thin stake-hole goes on down to its point" {
  expect traced([`[ ]`, ` []`, ` []`, each(` []`, ` \/`), `  7`])
    == ["7.7", ".77", ".77", ".77", "..."]
  expect traced([`[  []  ]`, `[_1[]1_]`, `   \/   `, `   2    `])
    == ["1..22..1", "11122111", "...22...", "........"]
}

test "a point with no number doesn't take that of a cut below it" {
  unnumbered = `line 1, column 1: this edge isn't joined to a pit's number, as in \_1_/ or [_1_]`
  expect refusal([each(`\/`, `\]`, `[/`), each(`\/`, `[]`), `1 `]) == unnumbered
  expect refusal([each(`\/`, `[]`), `[ ]`, `[1]`]) == unnumbered
}

test "a point with no number doesn't take that of a cut above it" {
  expect refusal([`\1_ /`, `   []`, `   \/`])
    == `line 3, column 4: this edge isn't joined to a pit's number, as in \_1_/ or [_1_]`
}

test "points that touch keep their own numbers" {
  expect traced([`\/\/`, `1  2`]) == ["1122", "...."]
  expect traced([`\/`, `1 `, `\/`, ` 2`]) == ["11", "..", "22", ".."]
}

test "a point may be numbered on a ledge too, but not differently" {
  expect traced([`\1  /`, `  \/ `, `  1  `]) == ["11..1", "..11.", "....."]
  expect refusal([`\1FF/`, `  \/ `, `  2  `])
    == "line 3, column 3: pit 2's edge runs into pit 1's, so leave a gap in the older one"
}

test "a pointed cut shares a number only with its own edge" {
  shared = "this number is under both a pointed cut and another edge, so give each its own"
  expect refusal([`\/\/`, ` 12 `]) == "line 2, column 2: {shared}"
  expect refusal([` [ ]\/`, `12 12 `]) == "line 2, column 4: {shared}"
  expect refusal([` [ ]\  /`, `12 12\/ `, `     3  `]) == "line 2, column 4: {shared}"
  expect traced([`\  _  /`, ` \/ \/ `, `  007  `]) == ["7..7..7", ".77.77.", "......."]
}

test refusal {
  [`\_/`]                   => `line 1, column 1: this edge isn't joined to a pit's number, as in \_1_/ or [_1_]`
  [`\1_ _/`]                => `line 1, column 5: this edge isn't joined to a pit's number, as in \_1_/ or [_1_]`
  [`/ \`, `\1/`]            => `line 1, column 1: this edge isn't joined to a pit's number, as in \_1_/ or [_1_]`
  [`\1_2/`]                 => "line 1, column 4: pit 2's edge runs into pit 1's, so leave a gap in the older one"
  [`\1_01/`]                => "accepted"
  [`A12A`]                  => "line 1, column 2: this number isn't on a pit's edge"
  [`[9223372036854775808]`] => "line 1, column 2: this number is too large"
}
