// Runs the command on walls that show only one side of a pit.
import server/scenarios
import /src/main { expect_contradiction, expect_dated_table, expect_table }

test "the fill of a pit that runs off the wall is dated by the ground that it cuts" with scenarios {
  rows = [`AAAAAAAAAA`, `BBB[FFFFFF`, `CCC[FFFHHH`, `CCC1......`]
  finds = ["B,coin,1200", "H,flint,3000 BC"]
  expect_dated_table(rows, finds, [
    "Unit   Not before  Because of  Directly after",
    "A      AD 1200     coin in B   F",
    "F      AD 1200     coin in B   H",
    "H      AD 1200     coin in B   pit 1",
    "pit 1  AD 1200     coin in B   B",
    "B      AD 1200     coin in B   C",
    "C      -           -           -",
  ])
}

test "a pit that shows only its right side is earlier than its fill" with scenarios {
  expect_table(
    [`AAAAAAAAAA`, `FFFFFF/BBB`, `HHHFF/CCCC`, `.....1CCCC`],
    [
      "Unit   Directly after",
      "A      F",
      "F      H",
      "H      pit 1",
      "pit 1  B",
      "B      C",
      "C      -",
    ],
  )
}

test "a pit whose far side a later pit has cut away is earlier than its fill" with scenarios {
  expect_table(
    [`AAAAAAAAAAAA`, `B[FFFFF[G]BB`, `C[FFHHH[G]CC`, `C1.....[2]CC`],
    [
      "Unit   Directly after",
      "A      G",
      "G      pit 2",
      "pit 2  F",
      "F      H",
      "H      pit 1",
      "pit 1  B",
      "B      C",
      "C      -",
    ],
  )
}

test "a pit that shows one side in each of two walls is earlier than its fill" with scenarios {
  rows = [
    `# North wall`,
    `AAAAAAAA`,
    `B[FFFFFF`,
    `C[FFHHHH`,
    `C1......`,
    each("", "  ", ". ......"),
    `# East wall`,
    `AAAAAAAA`,
    `HHHHHH]B`,
    `JJJJHH]C`,
    `......1C`,
  ]

  expect_table(rows, [
    "Unit   Directly after",
    "A      F",
    "F      H",
    "H      J",
    "J      pit 1",
    "pit 1  B",
    "B      C",
    "C      -",
  ])
}

test "a pit with one rim lower than the other isn't one-sided" with scenarios {
  expect_table(
    [`AAAAAAAAA`, `B[FFFFXXX`, `C[FFF]CCC`, `C[_1_]CCC`],
    [
      "Unit   Directly after",
      "A      F, X",
      "F      pit 1",
      "pit 1  B",
      "B      C",
      "X      C",
      "C      -",
    ],
  )
}

test "soil beyond a stone isn't counted as a one-sided pit's fill" with scenarios {
  expect_table(
    [`AAAAAAAAAA`, `BBB[FFFFFF`, `CCC[FF.HHH`, `CCC1......`],
    [
      "Unit   Directly after",
      "A      F",
      "F      pit 1, H",
      "pit 1  B",
      "B      C",
      "C      -",
      "H      -",
    ],
  )
}

test "a one-sided pit whose fill runs on into the ground that it cut is refused" with scenarios {
  expect_contradiction(
    [`AAAAAAAAAA`, `BBB[FFFBBB`, `CCC1......`],
    ["pit 1 is later than B at line 2, column 3", "B is later than pit 1 at line 2, column 8"],
  )
}
