// Runs the command with a sheet of contexts.
import server/scenarios { run_command }
import /src/main { printed, refused, with_sheet }

fn expect_loop(wall_rows: [Str], sheet_rows: [Str], steps: [Str]) {
  with_sheet(wall_rows, sheet_rows, () => {
    expect run_command("wall --contexts sheet")
      == refused(1, "sheet: these steps contradict each other: {steps.join("; ")}")
  })
}

test "an after orders deposits that sit side by side, and isn't printed if it's implied"
    with scenarios {
  rows = ["1,layer,A,2 5", "2,layer,B,3 3", "3,layer,C,", "4,layer,D,5", "5,layer,E,"]
  with_sheet(["AAAA", "BBCC", "..DD", "....", "EEEE"], rows, () => {
    expect run_command("wall --contexts sheet")
      == printed(["Unit  Directly after", "1     2", "2     3", "3     4", "4     5", "5     -"])
  })
}

test "a context may have the number of a pit that the sheet doesn't list" with scenarios {
  with_sheet(["A[F]A[G]A", "A[1]A[2]A"], ["1,cut,2,", "2,fill,F,"], () => {
    expect run_command("wall --contexts sheet") == printed([
      "Unit   Directly after",
      "2      pit 1",
      "pit 1  A",
      "G      cut 1",
      "cut 1  A",
      "A      -",
    ])
  })
}

test "a sheet may list a pit whose number runs on under another's side" with scenarios {
  with_sheet([`.[F]\GGG/`, `12.12\3/`], ["1,cut,12,2", "2,fill,G,"], () => {
    expect run_command("wall --contexts=sheet")
      == printed(["Unit   Directly after", "F      cut 1", "cut 1  2", "2      pit 3", "pit 3  -"])
  })
}

test "a context that's listed twice is refused at the repeat" with scenarios {
  with_sheet(["AAAA", "BBCC"], ["1,layer,B,", "2,layer,C,", "01,layer,A,"], () => {
    expect run_command("wall --contexts sheet")
      == refused(1, "sheet: line 4: context 1 is listed twice, first at line 2")
  })
}

test "an after that goes against the wall is refused, with each step of the loop" with scenarios {
  expect_loop(
    ["AAAA", "BBBB", "CCCC"],
    ["1,layer,A,", "3,layer,C,4", "4,layer,,1"],
    [
      "4 is later than 1 at line 4 of the sheet",
      "A is listed as 1 at line 2 of the sheet",
      "A is later than B at line 1, column 1 of the drawing",
      "B is later than C at line 2, column 1 of the drawing",
      "C is listed as 3 at line 3 of the sheet",
      "3 is later than 4 at line 3 of the sheet",
    ],
  )
}

test "a letter can't be joined to the one that it lies on" with scenarios {
  expect_loop(
    ["AAAA", "BBBB", "CCCC"],
    ["1,layer,A,", "2,layer,B C,"],
    [
      "B is later than C at line 2, column 1 of the drawing",
      "C and B are joined as 2 at line 3 of the sheet",
    ],
  )
}

test "a pit can't be joined to one that it was dug into" with scenarios {
  expect_loop(
    [`A.[F].A`, `A.[2].A`, `A[_1_]A`],
    ["09,cut,1 2,"],
    [
      "pit 2 is later than pit 1 at line 2, column 4 of the drawing",
      "pit 1 and pit 2 are joined as cut 09 at line 2 of the sheet",
    ],
  )
}

test "a loop gives the joins that it depends on, and no others" with scenarios {
  expect_loop(
    ["AD.X", "BE.X", "C"],
    ["1,layer,A E,", "2,layer,B X,", "3,layer,C D,"],
    [
      "B is later than C at line 2, column 1 of the drawing",
      "C and D are joined as 3 at line 4 of the sheet",
      "D is later than E at line 1, column 2 of the drawing",
      "E and A are joined as 1 at line 2 of the sheet",
      "A is later than B at line 1, column 1 of the drawing",
    ],
  )
}

test "a context can't be after itself" with scenarios {
  expect_loop(["A"], ["7,layer,A,007"], ["7 is later than 7 at line 2 of the sheet"])
}
