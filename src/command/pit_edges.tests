// Runs the command on walls whose pits are hard to trace.
import server/scenarios { run_command }
import /src/main { expect_dated_table, expect_table, refused, with_wall, write_finds, write_lines }

const coin_and_flint: List<Str> = ["C,coin,1200", "F,flint,3000 BC"]

test "a pit's broken edge is refused" with scenarios {
  with_wall(["A[F]A", "A[_]A"], () => {
    message =
      `wall: line 1, column 2: this edge isn't joined to a pit's number, as in \_1_/ or [_1_]`
    expect run_command("wall") == refused(1, message)
  })
}

test "a ditch that comes to a point takes the number under either mark" with scenarios {
  rows = [`AAAAAAAA`, `B\FFFF/B`, `CC\GG/CC`, `DDD\/DDD`, each(`DDDD1DDD`, `DDD1DDDD`)]
  expect_table(rows, [
    "Unit   Directly after",
    "A      F",
    "F      G",
    "G      pit 1",
    "pit 1  B",
    "B      C",
    "C      D",
    "D      -",
  ])
}

test "dates are carried up through a pointed ditch" with scenarios {
  rows = [`AAAAAAAA`, `B\FFFF/B`, `CC\GG/CC`, `DDD\/DDD`, `DDD12DDD`]
  finds = ["C,coin,AD 43", "G,flint,3000 BC", "F,samian,120"]
  expect_dated_table(rows, finds, [
    "Unit    Not before  Because of   Directly after",
    "A       AD 120      samian in F  F",
    "F       AD 120      samian in F  G",
    "G       AD 43       coin in C    pit 12",
    "pit 12  AD 43       coin in C    B",
    "B       AD 43       coin in C    C",
    "C       AD 43       coin in C    D",
    "D       -           -            -",
  ])
}

test "a stake-hole may have one upright side" with scenarios {
  expect_table(
    [`AAAAAAA`, `BB[F/BB`, `CC[/CCC`, `CC7CCCC`],
    ["Unit   Directly after", "A      F", "F      pit 7", "pit 7  B", "B      C", "C      -"],
  )
}

test "a pointed cut may end in another pit's fill" with scenarios {
  rows = [
    `AAAAAAAAAAAA`,
    `B[FF\GG/FF]B`,
    `B[FFF\/FFF]B`,
    `B[FFF2FFFF]B`,
    `B[FFFFFFFF]B`,
    `C[___1____]C`,
  ]

  expect_table(rows, [
    "Unit   Directly after",
    "A      G",
    "G      pit 2",
    "pit 2  F",
    "F      pit 1",
    "pit 1  B",
    "B      C",
    "C      -",
  ])
}

test "a pointed cut with no number is refused, even over a floor's number" with scenarios {
  complaint = `this edge isn't joined to a pit's number, as in \_1_/ or [_1_]`
  with_wall([`AAAAAA`, `B\FF/B`, `CC\/CC`, `CCCCCC`], () => {
    expect run_command("wall") == refused(1, "wall: line 2, column 2: {complaint}")

    write_lines("nested", [`AAAAAAAAAA`, `B[F\GG/F]B`, `B[FF\/FF]B`, `C[___1__]C`])
    expect run_command("nested") == refused(1, "nested: line 2, column 4: {complaint}")
  })
}

test "a long number doesn't make the next pit's fill later than its own pit" with scenarios {
  expect_table(
    [`.[F]\GGG/`, `12.12\3/`],
    ["Unit    Directly after", "F       pit 12", "pit 12  -", "G       pit 3", "pit 3   -"],
  )
}

test "a number that's all that's left of a floor doesn't take a later pit's side" with scenarios {
  (rows, column) = each(
    ([`AAAAAAAAA`, `F\GGGGG/B`, `12\GGG/BB`, `CCC\3/CCC`], 1),
    ([`AAAAAAAAA`, `B\GGGGG/F`, `BB\GGG/12`, `CCC\3/CCC`], 8),
  )

  with_wall(rows, () => {
    write_finds(coin_and_flint)
    doubt = "the side over this number may be another pit's"
    remedy = "so put a _ beside the number if it's a floor's, or else leave a gap in the older edge"
    expect run_command("wall finds")
      == refused(1, "wall: line 3, column {column}: {doubt}, {remedy}")
  })
}

test "a pit with only a _ and a number left of its floor is earlier than its fill" with scenarios {
  rows = [`AAAAAAAAAA`, `FF\GGGGG/C`, `_12\GGG/CC`, `CCCC\3/CCC`]
  expect_dated_table(rows, coin_and_flint, [
    "Unit    Not before  Because of  Directly after",
    "A       AD 1200     coin in C   G",
    "G       AD 1200     coin in C   pit 3",
    "pit 3   AD 1200     coin in C   F",
    "F       AD 1200     coin in C   pit 12",
    "pit 12  AD 1200     coin in C   C",
    "C       AD 1200     coin in C   -",
  ])
}

test "a floor may break off at a stone, just above an older pit's side" with scenarios {
  [floor, older_pit, older_floor] = each(
    [`C[_2_.2_]CC`, `CCCCC[F]CCC`, `CCCCC[1]CCC`],
    [`C[_2._2_]CC`, `CCCCC[F]CCC`, `CCCCC[1]CCC`],
    [`C[_2._2_]CC`, `CC[F]CCCCCC`, `CC[1]CCCCCC`],
  )

  rows = [`AAAAAAAAAAA`, `C[GGGGGG]CC`, floor, older_pit, older_floor]
  expect_dated_table(rows, coin_and_flint, [
    "Unit   Not before  Because of  Directly after",
    "A      AD 1200     coin in C   G",
    "G      AD 1200     coin in C   pit 2",
    "pit 2  AD 1200     coin in C   F",
    "F      AD 1200     coin in C   pit 1",
    "pit 1  AD 1200     coin in C   C",
    "C      AD 1200     coin in C   -",
  ])
}

test "a pit may have ledges and a hump, and a list with no finds gives no dates" with scenarios {
  rows = [
    `AAAAAAAAAAAAAAA`,
    `B\_FFFFFFFFF_/B`,
    `BBB[FFFFFFF]BBB`,
    `CC[GGGG_GGGG]CC`,
    `CC[__1/C\___]CC`,
  ]
  expect_dated_table(
    rows,
    [],
    [
      "Unit   Directly after",
      "A      F",
      "F      G",
      "G      pit 1",
      "pit 1  B",
      "B      C",
      "C      -",
    ],
  )
}

test "a thin stake-hole runs down to its point, whose number may begin with 0" with scenarios {
  rows = [`AAAAA`, `B[F]B`, `CC[]C`, `CC[]C`, `DD\/D`, `DD06D`]
  expect_table(rows, [
    "Unit   Directly after",
    "A      F",
    "F      pit 6",
    "pit 6  B",
    "B      C",
    "C      D",
    "D      -",
  ])
}

test "two numbers on one edge are reported before an earlier edge that has none" with scenarios {
  complaint = "pit 1's edge runs into pit 2's, so leave a gap in the older one"
  with_wall([`A\_/A`, `AAAAA`, `[2FF]`, `..[1]`], () => {
    expect run_command("wall") == refused(1, "wall: line 4, column 4: {complaint}")
  })
}

test "a number that's under two pointed cuts is refused" with scenarios {
  complaint = "this number is under both a pointed cut and another edge, so give each its own"
  with_wall([`AAAAAA`, `B\/\/B`, `BB12BB`], () => {
    expect run_command("wall") == refused(1, "wall: line 3, column 3: {complaint}")
  })
}
