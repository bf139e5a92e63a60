// Runs the command on walls with no finds or sheet, to see their order or their contradictions.
import server/scenarios { run_command }
import /src/main { expect_contradiction, expect_table, refused, with_wall }

test "a link that others imply isn't printed" with scenarios {
  expect_table(["AAA", "BAA", "CCC"], ["Unit  Directly after", "A     B", "B     C", "C     -"])
}

test "a pit that was dug out again comes directly after the first" with scenarios {
  expect_table(
    [`A.[F].A`, `A.[2].A`, `A[_1_]A`],
    ["Unit   Directly after", "F      pit 2", "pit 2  pit 1", "pit 1  A", "A      -"],
  )
}

test "two walls with only a title between them are refused" with scenarios {
  with_wall(["# North wall", "AAAA", "BBBB", "# South wall", "CCCC", "DDDD"], () => {
    complaint = "a comment can't part two rows, so leave an empty line between two walls"
    expect run_command("wall") == refused(1, "wall: line 4: {complaint}")
  })
}

test "a contradiction is refused, with the place of each contact in it" with scenarios {
  expect_contradiction(
    ["AA", "BB", ".C", ".A"],
    [
      "C is later than A at line 3, column 2",
      "A is later than B at line 1, column 1",
      "B is later than C at line 2, column 2",
    ],
  )
}

test "a letter on both sides of a pit's edge is a contradiction" with scenarios {
  expect_contradiction(
    ["A[A]A", "A[1]A"],
    ["pit 1 is later than A at line 1, column 1", "A is later than pit 1 at line 1, column 2"],
  )
}

test "two pits that each have a side within the other are a contradiction" with scenarios {
  expect_contradiction(
    ["[A[B]CDE]", "1.2.1...2"],
    [
      "pit 2 is later than A at line 1, column 2",
      "A is later than pit 1 at line 1, column 1",
      "pit 1 is later than C at line 1, column 5",
      "C is later than pit 2 at line 1, column 6",
    ],
  )
}
