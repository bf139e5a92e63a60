// These tests run the real main on a simulated machine.
import random
import server/scenarios { CommandResult, run_command, write_file }
import ./model { Century }
import ./paperwork { made_up_paperwork }
import ./site/checks { expect_read_or_fairly_refused, refusal_of }
import ./site/making { Style, made_up_site }
import ./site/truth { model_of }

pub const one_pit: List<Str> = ["AAAAAAA", "B[FFF]B", "C[_1_]C", "CCCCCCC"]
const coin_and_flint: List<Str> = ["C,coin,1200", "F,flint,3000 BC"]

// Runs `scene` on a machine that has these rows in the file "wall".
pub fn with_wall(rows: [Str], scene: fn()) {
  scenarios.run(main, autostart: false, files: [("wall", rows.join("\n"))], scene)
}

// The same, with the file "sheet" too, which is given its header.
pub fn with_sheet(wall_rows: [Str], sheet_rows: [Str], scene: fn()) {
  with_wall(wall_rows, () => {
    write_file("sheet", "context,type,drawn,after\n{text_of(sheet_rows)}")
    scene()
  })
}

fn text_of(lines: [Str]) -> Text { "{lines.join("\n")}\n" }

pub fn write_lines(name: Str, lines: [Str]) { write_file(name, text_of(lines)) }

pub fn write_finds(rows: [Str]) {
  write_file("finds", "deposit,object,earliest\n{text_of(rows)}")
}

pub fn printed(lines: [Str]) -> CommandResult { CommandResult { stdout: text_of(lines) } }

pub fn refused(exit_code: u8, message: Str) -> CommandResult {
  CommandResult { exit_code, stderr: "trench: {message}\n" }
}

pub fn expect_table(rows: [Str], table_lines: [Str]) {
  with_wall(rows, () => { expect run_command("wall") == printed(table_lines) })
}

pub fn expect_dated_table(rows: [Str], finds: [Str], table_lines: [Str]) {
  with_wall(rows, () => {
    write_finds(finds)
    expect run_command("wall finds") == printed(table_lines)
  })
}

pub fn expect_contradiction(rows: [Str], steps: [Str]) {
  with_wall(rows, () => {
    expect run_command("wall")
      == refused(1, "wall: these contacts contradict each other: {steps.join("; ")}")
  })
}

test "reads a wall from a file or from standard input" with scenarios {
  with_wall(["AA", each("BC", "BC\n")], () => {
    expected = printed(["Unit  Directly after", "A     B, C", "B     -", "C     -"])
    expect run_command("wall") == expected
    expect run_command("-", input: "AA\nBC\n") == expected
  })
}

test "a wall that can't be read is refused" with scenarios {
  with_wall(["A?"], () => {
    expect run_command("wall")
      == refused(1, "wall: line 1, column 2: '?' has no meaning in a drawing")
    expect run_command("-") == refused(1, "standard input: the drawing has no deposits")
    expect run_command("lost") == refused(2, "lost: no such file or folder")
    expect run_command("").exit_code == 2

    write_file("latin1", [0xe4])
    expect run_command("latin1") == refused(1, "latin1: the file isn't UTF-8 text")
  })
}

test "two walls with only a title between them are refused" with scenarios {
  with_wall(["# North wall", "AAAA", "BBBB", "# South wall", "CCCC", "DDDD"], () => {
    complaint = "a comment can't part two rows, so leave an empty line between two walls"
    expect run_command("wall") == refused(1, "wall: line 4: {complaint}")
  })
}

test "a link that others imply isn't printed" with scenarios {
  expect_table(["AAA", "BAA", "CCC"], ["Unit  Directly after", "A     B", "B     C", "C     -"])
}

test "a contradiction is refused, with the place of each contact in it" with scenarios {
  expect_contradiction(
    ["AA", "BB", ".C", ".A"],
    [
      "C is later than A at line 3, column 2",
      "A is later than B at line 1, column 1",
      "B is later than C at line 2, column 2",
    ],
  )
}

test "a pit's broken edge is refused" with scenarios {
  with_wall(["A[F]A", "A[_]A"], () => {
    message =
      `wall: line 1, column 2: this edge isn't joined to a pit's number, as in \_1_/ or [_1_]`
    expect run_command("wall") == refused(1, message)
  })
}

test "a letter on both sides of a pit's edge is a contradiction" with scenarios {
  expect_contradiction(
    ["A[A]A", "A[1]A"],
    ["pit 1 is later than A at line 1, column 1", "A is later than pit 1 at line 1, column 2"],
  )
}

test "two pits that each have a side within the other are a contradiction" with scenarios {
  expect_contradiction(
    ["[A[B]CDE]", "1.2.1...2"],
    [
      "pit 2 is later than A at line 1, column 2",
      "A is later than pit 1 at line 1, column 1",
      "pit 1 is later than C at line 1, column 5",
      "C is later than pit 2 at line 1, column 6",
    ],
  )
}

test "dates are carried up through a pit, but not to the deposit beside" with scenarios {
  rows = ["A[F]A.", "A[1]A.", "BBBBCD"]
  finds = ["F,flint,3000 BC", "C,coin,AD 270", "B,pin,50 BC"]
  expect_dated_table(rows, finds, [
    "Unit   Not before  Because of  Directly after",
    "F      AD 270      coin in C   pit 1",
    "pit 1  AD 270      coin in C   A",
    "A      AD 270      coin in C   B, C",
    "B      50 BC       pin in B    -",
    "C      AD 270      coin in C   -",
    "D      -           -           -",
  ])
}

test "an object's name is printed on one line, however it was typed" with scenarios {
  space = each("\n", "\r\n", "\t", " \n ")
  rows = ["A"]
  finds = ["A,\"rim,{space}burnt\",43"]
  expect_dated_table(rows, finds, [
    "Unit  Not before  Because of       Directly after",
    "A     AD 43       rim, burnt in A  -",
  ])
}

test "a find that can't be placed is refused, and nothing is printed" with scenarios {
  with_wall(["A"], () => {
    write_finds(["A,coin,43", "Q,pin,43"])
    expect run_command("wall finds") == refused(1, `finds: line 3: the drawing has no deposit "Q"`)
    expect run_command("wall lost") == refused(2, "lost: no such file or folder")
  })
}

test "a ditch that comes to a point takes the number under either mark" with scenarios {
  rows = [`AAAAAAAA`, `B\FFFF/B`, `CC\GG/CC`, `DDD\/DDD`, each(`DDDD1DDD`, `DDD1DDDD`)]
  expect_table(rows, [
    "Unit   Directly after",
    "A      F",
    "F      G",
    "G      pit 1",
    "pit 1  B",
    "B      C",
    "C      D",
    "D      -",
  ])
}

test "dates are carried up through a pointed ditch" with scenarios {
  rows = [`AAAAAAAA`, `B\FFFF/B`, `CC\GG/CC`, `DDD\/DDD`, `DDD12DDD`]
  finds = ["C,coin,AD 43", "G,flint,3000 BC", "F,samian,120"]
  expect_dated_table(rows, finds, [
    "Unit    Not before  Because of   Directly after",
    "A       AD 120      samian in F  F",
    "F       AD 120      samian in F  G",
    "G       AD 43       coin in C    pit 12",
    "pit 12  AD 43       coin in C    B",
    "B       AD 43       coin in C    C",
    "C       AD 43       coin in C    D",
    "D       -           -            -",
  ])
}

test "a stake-hole may have one upright side" with scenarios {
  expect_table(
    [`AAAAAAA`, `BB[F/BB`, `CC[/CCC`, `CC7CCCC`],
    ["Unit   Directly after", "A      F", "F      pit 7", "pit 7  B", "B      C", "C      -"],
  )
}

test "a pointed cut may end in another pit's fill" with scenarios {
  rows = [
    `AAAAAAAAAAAA`,
    `B[FF\GG/FF]B`,
    `B[FFF\/FFF]B`,
    `B[FFF2FFFF]B`,
    `B[FFFFFFFF]B`,
    `C[___1____]C`,
  ]

  expect_table(rows, [
    "Unit   Directly after",
    "A      G",
    "G      pit 2",
    "pit 2  F",
    "F      pit 1",
    "pit 1  B",
    "B      C",
    "C      -",
  ])
}

test "a pointed cut with no number is refused, even over a floor's number" with scenarios {
  complaint = `this edge isn't joined to a pit's number, as in \_1_/ or [_1_]`
  with_wall([`AAAAAA`, `B\FF/B`, `CC\/CC`, `CCCCCC`], () => {
    expect run_command("wall") == refused(1, "wall: line 2, column 2: {complaint}")

    write_lines("nested", [`AAAAAAAAAA`, `B[F\GG/F]B`, `B[FF\/FF]B`, `C[___1__]C`])
    expect run_command("nested") == refused(1, "nested: line 2, column 4: {complaint}")
  })
}

test "a long number doesn't make the next pit's fill later than its own pit" with scenarios {
  expect_table(
    [`.[F]\GGG/`, `12.12\3/`],
    ["Unit    Directly after", "F       pit 12", "pit 12  -", "G       pit 3", "pit 3   -"],
  )
}

test "the fill of a pit that runs off the wall is dated by the ground that it cuts" with scenarios {
  rows = [`AAAAAAAAAA`, `BBB[FFFFFF`, `CCC[FFFHHH`, `CCC1......`]
  finds = ["B,coin,1200", "H,flint,3000 BC"]
  expect_dated_table(rows, finds, [
    "Unit   Not before  Because of  Directly after",
    "A      AD 1200     coin in B   F",
    "F      AD 1200     coin in B   H",
    "H      AD 1200     coin in B   pit 1",
    "pit 1  AD 1200     coin in B   B",
    "B      AD 1200     coin in B   C",
    "C      -           -           -",
  ])
}

test "a pit that shows only its right side is earlier than its fill" with scenarios {
  expect_table(
    [`AAAAAAAAAA`, `FFFFFF/BBB`, `HHHFF/CCCC`, `.....1CCCC`],
    [
      "Unit   Directly after",
      "A      F",
      "F      H",
      "H      pit 1",
      "pit 1  B",
      "B      C",
      "C      -",
    ],
  )
}

test "a pit whose far side a later pit has cut away is earlier than its fill" with scenarios {
  expect_table(
    [`AAAAAAAAAAAA`, `B[FFFFF[G]BB`, `C[FFHHH[G]CC`, `C1.....[2]CC`],
    [
      "Unit   Directly after",
      "A      G",
      "G      pit 2",
      "pit 2  F",
      "F      H",
      "H      pit 1",
      "pit 1  B",
      "B      C",
      "C      -",
    ],
  )
}

test "a pit that shows one side in each of two walls is earlier than its fill" with scenarios {
  rows = [
    `# North wall`,
    `AAAAAAAA`,
    `B[FFFFFF`,
    `C[FFHHHH`,
    `C1......`,
    each("", "  ", ". ......"),
    `# East wall`,
    `AAAAAAAA`,
    `HHHHHH]B`,
    `JJJJHH]C`,
    `......1C`,
  ]

  expect_table(rows, [
    "Unit   Directly after",
    "A      F",
    "F      H",
    "H      J",
    "J      pit 1",
    "pit 1  B",
    "B      C",
    "C      -",
  ])
}

test "a pit with one rim lower than the other isn't one-sided" with scenarios {
  expect_table(
    [`AAAAAAAAA`, `B[FFFFXXX`, `C[FFF]CCC`, `C[_1_]CCC`],
    [
      "Unit   Directly after",
      "A      F, X",
      "F      pit 1",
      "pit 1  B",
      "B      C",
      "X      C",
      "C      -",
    ],
  )
}

test "soil beyond a stone isn't counted as a one-sided pit's fill" with scenarios {
  expect_table(
    [`AAAAAAAAAA`, `BBB[FFFFFF`, `CCC[FF.HHH`, `CCC1......`],
    [
      "Unit   Directly after",
      "A      F",
      "F      pit 1, H",
      "pit 1  B",
      "B      C",
      "C      -",
      "H      -",
    ],
  )
}

test "a one-sided pit whose fill runs on into the ground that it cut is refused" with scenarios {
  expect_contradiction(
    [`AAAAAAAAAA`, `BBB[FFFBBB`, `CCC1......`],
    ["pit 1 is later than B at line 2, column 3", "B is later than pit 1 at line 2, column 8"],
  )
}

fn expect_site_as_modeled(seed: u64, style: Style, finds: [(u8, Century)]) {
  dug = made_up_site(seed, style)
  expect_read_or_fairly_refused(dug)
  expected = model_of(dug, finds)
  with_wall([dug.text()], () => {
    write_file("finds", expected.finds_csv())
    outcome = run_command("wall finds")
    if refusal_of(dug) is none {
      expect outcome.exit_code == 0 and outcome.stderr == ""
      expected.expect_table(outcome.stdout)
      without_cuts = run_command("wall finds --no-cuts")
      expected.expect_table_without_cuts(outcome.stdout, without_cuts.stdout)
    } else {
      expect outcome.exit_code == 1 and outcome.stdout == ""
    }
  })
}

test "the table for a wall with pits matches the model" (
  seed: u64,
  style: Style,
  finds: List<(u8, Century)>,
) with scenarios {
  expect_site_as_modeled(seed, style, finds)
}

test "the table for a site with finds scattered all through it matches the model" with scenarios {
  seed = u64(each(0..100))
  var rng = random.new(seed)
  centuries: List<Century> = [-3, -2, -1, 1, 2, 3]
  finds = List.filled_by(8, _ => (u8(rng.below(256)), centuries[rng.below(centuries.size)]))
  style = Style { has_gaps: each(true, false), has_every_ending: true, has_split_deposits: true }
  expect_site_as_modeled(seed, style, finds)
}

test "a pit that was dug out again comes directly after the first" with scenarios {
  expect_table(
    [`A.[F].A`, `A.[2].A`, `A[_1_]A`],
    ["Unit   Directly after", "F      pit 2", "pit 2  pit 1", "pit 1  A", "A      -"],
  )
}

table Ink     | character: Char {
  a           | 'A'
  b           | 'B'
  blank       | '.'
  left_wall   | '['
  left_slope  | '\\'
  floor       | '_'
  right_slope | '/'
  right_wall  | ']'
  one         | '1'
  two         | '2'
  next_row    | '\n'
}

test "any scribble gives a table or a one-line refusal" (inks: List<Ink>) with scenarios {
  with_wall([inks.map(ink => "{ink.character}").join("")], () => {
    outcome = run_command("wall")
    if outcome.exit_code == 0 {
      expect outcome.stdout.starts_with("Unit") and outcome.stderr == ""
    } else {
      expect outcome.exit_code == 1 and outcome.stdout == "" and outcome.stderr.lines().size == 1
    }
  })
}

test "an after orders deposits that sit side by side, and isn't printed if it's implied"
    with scenarios {
  rows = ["1,layer,A,2 5", "2,layer,B,3 3", "3,layer,C,", "4,layer,D,5", "5,layer,E,"]
  with_sheet(["AAAA", "BBCC", "..DD", "....", "EEEE"], rows, () => {
    expect run_command("wall --contexts sheet")
      == printed(["Unit  Directly after", "1     2", "2     3", "3     4", "4     5", "5     -"])
  })
}

test "a context may have the number of a pit that the sheet doesn't list" with scenarios {
  with_sheet(["A[F]A[G]A", "A[1]A[2]A"], ["1,cut,2,", "2,fill,F,"], () => {
    expect run_command("wall --contexts sheet") == printed([
      "Unit   Directly after",
      "2      pit 1",
      "pit 1  A",
      "G      cut 1",
      "cut 1  A",
      "A      -",
    ])
  })
}

fn expect_loop(wall_rows: [Str], sheet_rows: [Str], steps: [Str]) {
  with_sheet(wall_rows, sheet_rows, () => {
    expect run_command("wall --contexts sheet")
      == refused(1, "sheet: these steps contradict each other: {steps.join("; ")}")
  })
}

test "an after that goes against the wall is refused, with each step of the loop" with scenarios {
  expect_loop(
    ["AAAA", "BBBB", "CCCC"],
    ["1,layer,A,", "3,layer,C,4", "4,layer,,1"],
    [
      "4 is later than 1 at line 4 of the sheet",
      "A is listed as 1 at line 2 of the sheet",
      "A is later than B at line 1, column 1 of the drawing",
      "B is later than C at line 2, column 1 of the drawing",
      "C is listed as 3 at line 3 of the sheet",
      "3 is later than 4 at line 3 of the sheet",
    ],
  )
}

test "a letter can't be joined to the one that it lies on" with scenarios {
  expect_loop(
    ["AAAA", "BBBB", "CCCC"],
    ["1,layer,A,", "2,layer,B C,"],
    [
      "B is later than C at line 2, column 1 of the drawing",
      "C and B are joined as 2 at line 3 of the sheet",
    ],
  )
}

test "a pit can't be joined to one that it was dug into" with scenarios {
  expect_loop(
    [`A.[F].A`, `A.[2].A`, `A[_1_]A`],
    ["09,cut,1 2,"],
    [
      "pit 2 is later than pit 1 at line 2, column 4 of the drawing",
      "pit 1 and pit 2 are joined as cut 09 at line 2 of the sheet",
    ],
  )
}

test "a loop gives the joins that it depends on, and no others" with scenarios {
  expect_loop(
    ["AD.X", "BE.X", "C"],
    ["1,layer,A E,", "2,layer,B X,", "3,layer,C D,"],
    [
      "B is later than C at line 2, column 1 of the drawing",
      "C and D are joined as 3 at line 4 of the sheet",
      "D is later than E at line 1, column 2 of the drawing",
      "E and A are joined as 1 at line 2 of the sheet",
      "A is later than B at line 1, column 1 of the drawing",
    ],
  )
}

test "a context can't be after itself" with scenarios {
  expect_loop(["A"], ["7,layer,A,007"], ["7 is later than 7 at line 2 of the sheet"])
}

test "a context that's listed twice is refused at the repeat" with scenarios {
  with_sheet(["AAAA", "BBCC"], ["1,layer,B,", "2,layer,C,", "01,layer,A,"], () => {
    expect run_command("wall --contexts sheet")
      == refused(1, "sheet: line 4: context 1 is listed twice, first at line 2")
  })
}

test "the drawing's mistake is reported first, then the sheet's, then the finds'" with scenarios {
  with_sheet(["A", "B"], ["1,layer,A B,"], () => {
    write_file("looped", "A\nB\nA\n")
    write_file("empty", "")
    write_file("latin1", [0xe4])
    expect run_command("looped empty --contexts {each("empty", "lost")}") == run_command("looped")
    expect run_command("wall empty --contexts lost") == refused(2, "lost: no such file or folder")
    expect run_command("wall lost --contexts latin1")
      == refused(1, "latin1: the file isn't UTF-8 text")
    expect run_command("wall lost --contexts empty")
      == refused(1, `empty: line 1: the header has no column "context"`)
    expect run_command("wall empty --contexts sheet").stderr
      .starts_with("trench: sheet: these steps")
  })
}

test "a sheet with only a header changes no table" (
  seed: u64,
  style: Style,
  finds: List<(u8, Century)>,
) with scenarios {
  dug = made_up_site(seed, style)
  with_sheet([dug.text()], [], () => {
    write_file("finds", model_of(dug, finds).finds_csv())
    files = each("wall", "wall finds")
    expect run_command("{files} --contexts sheet") == run_command(files)
  })
}

test "a find goes under a letter or a context's number, and never a pit's" with scenarios {
  sheet_lines = [
    "Context,Description,Type,Drawn,After",
    "001,topsoil,Layer,A,",
    `002,"silt, grey",fill,F,`,
    ",,,,",
    "003,rubbish pit,CUT,1,",
    "004,clay,deposit, B ,",
  ]

  with_wall(one_pit, () => {
    write_file("sheet", sheet_lines.join("\n"))
    write_finds(["1,clay pipe,1610", "F,flint,3000 BC", "04,coin,AD 43", "C,pin,300 BC"])
    expect run_command("wall finds --contexts sheet") == printed([
      "Unit     Not before  Because of        Directly after",
      "001      AD 1610     clay pipe in 001  002",
      "002      AD 43       coin in 004       cut 003",
      "cut 003  AD 43       coin in 004       004",
      "004      AD 43       coin in 004       C",
      "C        300 BC      pin in C          -",
    ])
  })
}

test "a context that's drawn in two walls has the contacts and finds of both" with scenarios {
  north = ["# North wall", "AAAAAAA", "B[FFF]B", "B[_1_]B"]
  east = ["# East wall", "DDDDDDD", "E[GGG]E", "E[GGG]E", "H[_2_]H"]
  rows = ["101,layer,A D,", "102,fill,F G,", "103,cut,1 2,", "104,layer,B E,", "105,layer,H,"]
  with_sheet([north.join("\n"), "", east.join("\n")], rows, () => {
    write_finds(["F,samian,70", "H,coin,117", "D,jug,1250"])
    expect run_command("wall finds --contexts sheet") == printed([
      "Unit     Not before  Because of   Directly after",
      "101      AD 1250     jug in 101   102",
      "102      AD 117      coin in 105  cut 103",
      "cut 103  AD 117      coin in 105  104",
      "104      AD 117      coin in 105  105",
      "105      AD 117      coin in 105  -",
    ])
  })
}

test "a context that isn't drawn is ordered and dated like any other" with scenarios {
  rows = ["20,layer,B,21", "21,fill,,22", "22,cut,,030", "30,layer,C,"]
  with_sheet(["AAAA", "BBBB", "CCCC"], rows, () => {
    write_finds(["B,samian,70", "21,coin,306", "30,pin,300 BC"])
    expect run_command("wall finds --contexts sheet") == printed([
      "Unit    Not before  Because of  Directly after",
      "A       AD 306      coin in 21  20",
      "20      AD 306      coin in 21  21",
      "21      AD 306      coin in 21  cut 22",
      "cut 22  300 BC      pin in 30   30",
      "30      300 BC      pin in 30   -",
    ])
  })
}

test "a find in a cut is refused, under any of its names" with scenarios {
  with_sheet(one_pit, ["7,cut,1,", "8,fill,F,"], () => {
    write_finds(["{each("7", "007", "cut 7", "pit 1")},coin,AD 43"])
    expect run_command("wall finds --contexts sheet")
      == refused(1, "finds: line 2: cut 7 holds no finds, so give the letter or number of its fill")
  })
}

test "a find in an unlisted context is refused, even if a pit has that number" with scenarios {
  with_sheet(["A[F]A[GGGGGGGGGG]A", "A[1]A[1234567890]A"], [each("", "7,fill,F,")], () => {
    number = each("1", "9", "1234567890", "0000000007")
    write_finds(["{number},coin,AD 43"])
    expect run_command("wall finds --contexts sheet")
      == refused(1, "finds: line 2: the sheet has no context {number}")
  })
}

// Returns whether the made-up sheet was accepted.
fn is_sheet_accepted_as_modeled(seed: u64) -> Bool {
  dug = made_up_site(seed, Style {
    has_gaps: true,
    has_every_ending: true,
    has_split_deposits: true,
  })

  var paperwork = made_up_paperwork(seed, model_of(dug, []))
  expected = paperwork.model()
  write_file("wall", dug.text())
  write_file("sheet", paperwork.sheet())
  write_file("finds", expected.finds_csv())

  outcome = run_command("wall finds --contexts sheet")
  without_cuts = run_command("wall finds --contexts sheet --no-cuts")
  if expected.units.any(unit => expected.is_later(unit, unit)) {
    expect outcome.exit_code == 1 and outcome.stdout == ""
    paperwork.expect_real_loop(outcome.stderr)
    expect without_cuts == outcome
    return false
  }

  expect outcome.exit_code == 0 and outcome.stderr == ""
  expected.expect_table(outcome.stdout)
  expected.expect_table_without_cuts(outcome.stdout, without_cuts.stdout)
  true
}

test "a site with a sheet matches the model, or is refused with a real loop" with scenarios {
  set_time_limit(120s)
  with_wall([], () => {
    var accepted = 0
    for seed in 0..400 {
      if is_sheet_accepted_as_modeled(u64(seed)) { accepted += 1 }
    }

    expect 100 < accepted < 300
  })
}

test "with --no-cuts, a fill is directly after all that its pit was" with scenarios {
  with_wall(one_pit, () => {
    expect run_command("wall --no-cuts")
      == printed(["Unit  Directly after", "A     F", "F     B", "B     C", "C     -"])
    expect run_command("--no-cuts -", input: "AAAAAAA\nB[FFF]D\nC[_1_]C\nCCCCCCC\n")
      == printed(["Unit  Directly after", "A     F", "F     B, D", "B     C", "D     C", "C     -"])
  })
}

test "with --no-cuts, dates are still carried up through the pits" with scenarios {
  rows = [
    `# Trench 4, north wall`,
    `AAAAAAAAAAAAAAAAAAAAAAAAAAAAAAAA`,
    `BBB\FFFFFFF[HHHHHHH]BBBBBBCCCCCC`,
    `DDDD\GGGGGG[HHHHHHH]DDDDDDDDDDDD`,
    `DDDDD\__1__[JJJJJJJ]DDDDDDDDDDDD`,
    `EEEEEEEEEEE\___2___/EEEEEEEEEEEE`,
    `EEEEEEEEEEEEEEEEEEEEEEEEEEEEEEEE`,
  ]

  finds = [
    "D,bronze pin,300 BC",
    "G,coin of Claudius,AD 41",
    "J,flint scraper,3000 BC",
    "H,glazed jug,1250",
    "C,belt buckle,600",
    "A,clay pipe,1610",
  ]

  with_wall(rows, () => {
    write_finds(finds)
    expect run_command("wall finds --no-cuts") == printed([
      "Unit  Not before  Because of             Directly after",
      "A     AD 1610     clay pipe in A         H, C",
      "H     AD 1250     glazed jug in H        J",
      "C     AD 600      belt buckle in C       D",
      "J     AD 41       coin of Claudius in G  F",
      "F     AD 41       coin of Claudius in G  G",
      "G     AD 41       coin of Claudius in G  B",
      "B     300 BC      bronze pin in D        D",
      "D     300 BC      bronze pin in D        E",
      "E     -           -                      -",
    ])
  })
}

test "--no-cuts looks through a cut beneath a cut, drawn or not" with scenarios {
  rows = [
    "101,layer,A,", "102,fill,F,", "103,cut,1,104", "104,cut,,105", "105,layer,,106",
    "106,layer,B,",
  ]
  with_sheet(one_pit, rows, () => {
    write_finds(["102,flint,3000 BC", "105,coin,AD 43", "C,pin,300 BC"])
    expect run_command("wall finds --no-cuts --contexts sheet") == printed([
      "Unit  Not before  Because of   Directly after",
      "101   AD 43       coin in 105  102",
      "102   AD 43       coin in 105  105",
      "105   AD 43       coin in 105  106",
      "106   300 BC      pin in C     C",
      "C     300 BC      pin in C     -",
    ])
  })
}

test "--no-cuts shows a dash where no deposit is beneath a cut" with scenarios {
  with_sheet(["AAAA", "BBBB"], ["7,fill,B,8", "8,cut,,", "9,cut,,7"], () => {
    expect run_command("wall --contexts sheet --no-cuts")
      == printed(["Unit  Directly after", "A     7", "7     -"])
  })
}

test "a cut that --no-cuts leaves out doesn't widen a column" with scenarios {
  with_sheet(one_pit, ["120045,cut,1,", "120044,fill,F,"], () => {
    expect run_command("wall --contexts sheet --no-cuts") == printed([
      "Unit    Directly after",
      "A       120044",
      "120044  B",
      "B       C",
      "C       -",
    ])
  })
}

// F is directly after pit 1 and H. The pit leads to B, but so does H.
test "--no-cuts gives no redundant link where it looks through a cut" with scenarios {
  with_wall(["B[F]B", "B[1]B", "", "F", "H", "B"], () => {
    expect run_command("wall --no-cuts")
      == printed(["Unit  Directly after", "F     H", "H     B", "B     -"])
  })
}

// 4 gets the coin by way of the cut. Dated by the links that are printed, it would get the pin.
test "--no-cuts doesn't change which find is named in a tie" with scenarios {
  with_sheet(["A"], ["1,layer,A,", "2,cut,,1", "3,layer,,1", "4,fill,,2 3"], () => {
    write_finds(["1,coin,43", "3,pin,43"])
    expect run_command("wall finds --contexts sheet").stdout
      .contains("4      AD 43       coin in 1")
    expect run_command("wall finds --contexts sheet --no-cuts") == printed([
      "Unit  Not before  Because of  Directly after",
      "4     AD 43       coin in 1   3",
      "3     AD 43       pin in 3    1",
      "1     AD 43       coin in 1   -",
    ])
  })
}

fn expect_same_refusal(arguments: Str, words: Str) {
  outcome = run_command("{arguments} --no-cuts")
  expect outcome.exit_code == 1 and outcome.stdout == "" and outcome.stderr.contains(words)
  expect outcome == run_command(arguments)
}

test "--no-cuts changes no refusal, even one that names a cut" with scenarios {
  with_sheet(one_pit, ["7,cut,1,"], () => {
    write_file("looped", "context,type,drawn,after\n7,cut,1,8\n8,cut,,7\n")
    expect_same_refusal("wall --contexts looped", "contradict")

    write_finds(["7,coin,AD 43"])
    expect_same_refusal("wall finds --contexts sheet", "cut 7")

    write_file("muddled", "A[A]A\nA[1]A\n")
    expect_same_refusal("muddled", "pit 1")
  })
}

test "--no-cuts is in the help, and takes no value" with scenarios {
  with_wall(["A"], () => {
    expect run_command("--help").stdout.contains("--no-cuts")
    expect run_command("wall --no-cuts={each("true", "false", "")}").exit_code == 2
  })
}

test "a number that's all that's left of a floor doesn't take a later pit's side" with scenarios {
  (rows, column) = each(
    ([`AAAAAAAAA`, `F\GGGGG/B`, `12\GGG/BB`, `CCC\3/CCC`], 1),
    ([`AAAAAAAAA`, `B\GGGGG/F`, `BB\GGG/12`, `CCC\3/CCC`], 8),
  )

  with_wall(rows, () => {
    write_finds(coin_and_flint)
    doubt = "the side over this number may be another pit's"
    remedy = "so put a _ beside the number if it's a floor's, or else leave a gap in the older edge"
    expect run_command("wall finds")
      == refused(1, "wall: line 3, column {column}: {doubt}, {remedy}")
  })
}

test "a pit with only a _ and a number left of its floor is earlier than its fill" with scenarios {
  rows = [`AAAAAAAAAA`, `FF\GGGGG/C`, `_12\GGG/CC`, `CCCC\3/CCC`]
  expect_dated_table(rows, coin_and_flint, [
    "Unit    Not before  Because of  Directly after",
    "A       AD 1200     coin in C   G",
    "G       AD 1200     coin in C   pit 3",
    "pit 3   AD 1200     coin in C   F",
    "F       AD 1200     coin in C   pit 12",
    "pit 12  AD 1200     coin in C   C",
    "C       AD 1200     coin in C   -",
  ])
}

test "a second sheet is refused, and doesn't take the place of the first" with scenarios {
  with_sheet(["AB"], ["1,layer,A,2", "2,layer,B,"], () => {
    write_file("second", "context,type,drawn,after\n3,layer,,\n")
    first = each("--contexts sheet", "--contexts=sheet")
    second = "--contexts{each(" ", "=")}{each("second", "sheet")}"
    outcome = run_command(each("wall {first} {second}", "{first} wall --no-cuts {second}"))
    expect outcome.exit_code == 2 and outcome.stdout == ""
    expect outcome.stderr.contains("--contexts was given twice")
  })
}

test "--no-cuts may be repeated" with scenarios {
  with_wall(one_pit, () => {
    expect run_command("--no-cuts wall --no-cuts")
      == printed(["Unit  Directly after", "A     F", "F     B", "B     C", "C     -"])
  })
}

const ditto_complaint =
  "ditto marks must be written out, and a quoted cell can't begin with a comma or a line break"

test "ditto marks are refused, and don't swallow a find or a context" with scenarios {
  with_wall(["A", "B"], () => {
    finds = ["deposit,object,earliest,note", "B,coin,43,sieved", `B,jug,50,"`, `B,penny,1200,"`]
    write_lines("finds", finds)
    expect run_command("wall finds") == refused(1, "finds: line 3: {ditto_complaint}")

    sheet = [
      "context,type,drawn,after,soil,area",
      "1,layer,A,,clay,north",
      `2,layer,B,," ,north`,
      `3,layer,,1,",north`,
    ]

    write_lines("sheet", sheet)
    expect run_command("wall --contexts sheet") == refused(1, "sheet: line 3: {ditto_complaint}")
  })
}

test "a quoted cell that isn't a ditto mark is read, also over several lines" with scenarios {
  finds = [
    "deposit,object,earliest,note",
    `B,"nail, 6"", bent",43,"marked ""x""`,
    `then washed"`,
    `B,jug,20,""""`,
    `A,penny,1200,""`,
  ]

  with_wall(["A", "B"], () => {
    write_lines("finds", finds)
    expect run_command("wall finds") == printed([
      "Unit  Not before  Because of           Directly after",
      "A     AD 1200     penny in A           B",
      `B     AD 43       nail, 6", bent in B  -`,
    ])
  })
}

test "a blank row above a header is skipped, and counts as a line" with scenarios {
  with_wall(["A", "B"], () => {
    write_file("finds", ",,\n \ndeposit,object,earliest\nB,coin,43\n")
    write_file("sheet", ",,,\ncontext,type,drawn,after\n101,layer,A,\n")
    expect run_command("wall finds --contexts sheet") == printed([
      "Unit  Not before  Because of  Directly after",
      "101   AD 43       coin in B   B",
      "B     AD 43       coin in B   -",
    ])

    write_file("finds", ",,\n \ndeposit,object\nB,coin\n")
    expect run_command("wall finds")
      == refused(1, `finds: line 3: the header has no column "earliest"`)

    write_file("finds", ",,\n \ndeposit,object,earliest\nQ,coin,43\n")
    expect run_command("wall finds") == refused(1, `finds: line 4: the drawing has no deposit "Q"`)
  })
}

test "a floor may break off at a stone, just above an older pit's side" with scenarios {
  [floor, older_pit, older_floor] = each(
    [`C[_2_.2_]CC`, `CCCCC[F]CCC`, `CCCCC[1]CCC`],
    [`C[_2._2_]CC`, `CCCCC[F]CCC`, `CCCCC[1]CCC`],
    [`C[_2._2_]CC`, `CC[F]CCCCCC`, `CC[1]CCCCCC`],
  )

  rows = [`AAAAAAAAAAA`, `C[GGGGGG]CC`, floor, older_pit, older_floor]
  expect_dated_table(rows, coin_and_flint, [
    "Unit   Not before  Because of  Directly after",
    "A      AD 1200     coin in C   G",
    "G      AD 1200     coin in C   pit 2",
    "pit 2  AD 1200     coin in C   F",
    "F      AD 1200     coin in C   pit 1",
    "pit 1  AD 1200     coin in C   C",
    "C      AD 1200     coin in C   -",
  ])
}
