// Runs the command with a list of finds.
import server/scenarios { run_command, write_file }
import /src/main {
  expect_dated_table, one_pit, printed, refused, with_sheet, with_wall, write_finds,
}

test "dates are carried up through a pit, but not to the deposit beside" with scenarios {
  rows = ["A[F]A.", "A[1]A.", "BBBBCD"]
  finds = ["F,flint,3000 BC", "C,coin,AD 270", "B,pin,50 BC"]
  expect_dated_table(rows, finds, [
    "Unit   Not before  Because of  Directly after",
    "F      AD 270      coin in C   pit 1",
    "pit 1  AD 270      coin in C   A",
    "A      AD 270      coin in C   B, C",
    "B      50 BC       pin in B    -",
    "C      AD 270      coin in C   -",
    "D      -           -           -",
  ])
}

test "of finds that tie, a unit's own is named, and the first that's listed" with scenarios {
  rows = ["\u{feff}λλ\r", "aa\r", "AA\r", "éé\r", ""]
  finds = ["é,pin,1 BCE", "A,coin,43 CE", `a,"rim,   burnt",AD 43`, "a,jug,43", "λ,flint,3000 bc"]
  expect_dated_table(rows, finds, [
    "Unit  Not before  Because of       Directly after",
    "λ     AD 43       rim, burnt in a  a",
    "a     AD 43       rim, burnt in a  A",
    "A     AD 43       coin in A        é",
    "é     1 BC        pin in é         -",
  ])
}

test "a tie between two older deposits goes to the contact that's drawn first" with scenarios {
  finds = ["C,pin,43", "B,coin,43"]
  expect_dated_table(["AAAA", "BBCC"], finds, [
    "Unit  Not before  Because of  Directly after",
    "A     AD 43       coin in B   B, C",
    "B     AD 43       coin in B   -",
    "C     AD 43       pin in C    -",
  ])
}

test "an object's name is printed on one line, however it was typed" with scenarios {
  space = each("\n", "\r\n", "\t", " \n ")
  finds = ["A,\"rim,{space}burnt\",43"]
  expect_dated_table(["A"], finds, [
    "Unit  Not before  Because of       Directly after",
    "A     AD 43       rim, burnt in A  -",
  ])
}

test "a find that can't be placed is refused, and nothing is printed" with scenarios {
  with_wall(["A"], () => {
    write_finds(["A,coin,43", "Q,pin,43"])
    expect run_command("wall finds") == refused(1, `finds: line 3: the drawing has no deposit "Q"`)
    expect run_command("wall lost") == refused(2, "lost: no such file or folder")
  })
}

test "a find under 01 isn't taken to be in pit 1" with scenarios {
  with_wall(["A[F]A", "A[1]A"], () => {
    write_finds(["01,coin,43"])
    expect run_command("wall finds") == refused(1, `finds: line 2: the drawing has no deposit "01"`)
  })
}

test "a find goes under a letter or a context's number, and never a pit's" with scenarios {
  sheet_lines = [
    "Context,Description,Type,Drawn,After",
    "001,topsoil,Layer,A,",
    `002,"silt, grey",fill,F,`,
    ",,,,",
    "003,rubbish pit,CUT,1,",
    "004,clay,deposit, B ,",
  ]

  with_wall(one_pit, () => {
    write_file("sheet", sheet_lines.join("\n"))
    write_finds(["1,clay pipe,1610", "F,flint,3000 BC", "04,coin,AD 43", "C,pin,300 BC"])
    expect run_command("wall finds --contexts sheet") == printed([
      "Unit     Not before  Because of        Directly after",
      "001      AD 1610     clay pipe in 001  002",
      "002      AD 43       coin in 004       cut 003",
      "cut 003  AD 43       coin in 004       004",
      "004      AD 43       coin in 004       C",
      "C        300 BC      pin in C          -",
    ])
  })
}

test "a context that's drawn in two walls has the contacts and finds of both" with scenarios {
  north = ["# North wall", "AAAAAAA", "B[FFF]B", "B[_1_]B"]
  east = ["# East wall", "DDDDDDD", "E[GGG]E", "E[GGG]E", "H[_2_]H"]
  rows = ["101,layer,A D,", "102,fill,F G,", "103,cut,1 2,", "104,layer,B E,", "105,layer,H,"]
  with_sheet([north.join("\n"), "", east.join("\n")], rows, () => {
    write_finds(["F,samian,70", "H,coin,117", "D,jug,1250"])
    expect run_command("wall finds --contexts sheet") == printed([
      "Unit     Not before  Because of   Directly after",
      "101      AD 1250     jug in 101   102",
      "102      AD 117      coin in 105  cut 103",
      "cut 103  AD 117      coin in 105  104",
      "104      AD 117      coin in 105  105",
      "105      AD 117      coin in 105  -",
    ])
  })
}

test "a context that isn't drawn is ordered and dated like any other" with scenarios {
  rows = ["20,layer,B,21", "21,fill,,22", "22,cut,,030", "30,layer,C,"]
  with_sheet(["AAAA", "BBBB", "CCCC"], rows, () => {
    write_finds(["B,samian,70", "21,coin,306", "30,pin,300 BC"])
    expect run_command("wall finds --contexts sheet") == printed([
      "Unit    Not before  Because of  Directly after",
      "A       AD 306      coin in 21  20",
      "20      AD 306      coin in 21  21",
      "21      AD 306      coin in 21  cut 22",
      "cut 22  300 BC      pin in 30   30",
      "30      300 BC      pin in 30   -",
    ])
  })
}

test "a find in a cut is refused, under any of its names" with scenarios {
  with_sheet(one_pit, ["7,cut,1,", "8,fill,F,"], () => {
    write_finds(["{each("7", "007", "cut 7", "pit 1")},coin,AD 43"])
    expect run_command("wall finds --contexts sheet")
      == refused(1, "finds: line 2: cut 7 holds no finds, so give the letter or number of its fill")
  })
}

test "a find in an unlisted context is refused, even if a pit has that number" with scenarios {
  with_sheet(["A[F]A[GGGGGGGGGG]A", "A[1]A[1234567890]A"], [each("", "7,fill,F,")], () => {
    number = each("1", "9", "1234567890", "0000000007")
    write_finds(["{number},coin,AD 43"])
    expect run_command("wall finds --contexts sheet")
      == refused(1, "finds: line 2: the sheet has no context {number}")
  })
}
