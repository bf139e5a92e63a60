// Runs the command with --no-cuts.
import server/scenarios { run_command, write_file }
import /src/main { one_pit, printed, with_sheet, with_wall, write_finds }

test "with --no-cuts, a fill is directly after all that its pit was" with scenarios {
  with_wall(one_pit, () => {
    expect run_command("wall --no-cuts")
      == printed(["Unit  Directly after", "A     F", "F     B", "B     C", "C     -"])
    expect run_command("--no-cuts -", input: "AAAAAAA\nB[FFF]D\nC[_1_]C\nCCCCCCC\n")
      == printed(["Unit  Directly after", "A     F", "F     B, D", "B     C", "D     C", "C     -"])
  })
}

test "with --no-cuts, dates are still carried up through the pits" with scenarios {
  rows = [
    `# Trench 4, north wall`,
    `AAAAAAAAAAAAAAAAAAAAAAAAAAAAAAAA`,
    `BBB\FFFFFFF[HHHHHHH]BBBBBBCCCCCC`,
    `DDDD\GGGGGG[HHHHHHH]DDDDDDDDDDDD`,
    `DDDDD\__1__[JJJJJJJ]DDDDDDDDDDDD`,
    `EEEEEEEEEEE\___2___/EEEEEEEEEEEE`,
    `EEEEEEEEEEEEEEEEEEEEEEEEEEEEEEEE`,
  ]

  finds = [
    "D,bronze pin,300 BC",
    "G,coin of Claudius,AD 41",
    "J,flint scraper,3000 BC",
    "H,glazed jug,1250",
    "C,belt buckle,600",
    "A,clay pipe,1610",
  ]

  with_wall(rows, () => {
    write_finds(finds)
    expect run_command("wall finds --no-cuts") == printed([
      "Unit  Not before  Because of             Directly after",
      "A     AD 1610     clay pipe in A         H, C",
      "H     AD 1250     glazed jug in H        J",
      "C     AD 600      belt buckle in C       D",
      "J     AD 41       coin of Claudius in G  F",
      "F     AD 41       coin of Claudius in G  G",
      "G     AD 41       coin of Claudius in G  B",
      "B     300 BC      bronze pin in D        D",
      "D     300 BC      bronze pin in D        E",
      "E     -           -                      -",
    ])
  })
}

test "--no-cuts looks through a cut beneath a cut, drawn or not" with scenarios {
  rows = [
    "101,layer,A,", "102,fill,F,", "103,cut,1,104", "104,cut,,105", "105,layer,,106",
    "106,layer,B,",
  ]
  with_sheet(one_pit, rows, () => {
    write_finds(["102,flint,3000 BC", "105,coin,AD 43", "C,pin,300 BC"])
    expect run_command("wall finds --no-cuts --contexts sheet") == printed([
      "Unit  Not before  Because of   Directly after",
      "101   AD 43       coin in 105  102",
      "102   AD 43       coin in 105  105",
      "105   AD 43       coin in 105  106",
      "106   300 BC      pin in C     C",
      "C     300 BC      pin in C     -",
    ])
  })
}

test "--no-cuts shows a dash where no deposit is beneath a cut" with scenarios {
  with_sheet(["AAAA", "BBBB"], ["7,fill,B,8", "8,cut,,", "9,cut,,7"], () => {
    expect run_command("wall --contexts sheet --no-cuts")
      == printed(["Unit  Directly after", "A     7", "7     -"])
  })
}

test "a cut that --no-cuts leaves out doesn't widen a column" with scenarios {
  with_sheet(one_pit, ["120045,cut,1,", "120044,fill,F,"], () => {
    expect run_command("wall --contexts sheet --no-cuts") == printed([
      "Unit    Directly after",
      "A       120044",
      "120044  B",
      "B       C",
      "C       -",
    ])
  })
}

// F is directly after pit 1 and H. The pit leads to B, but so does H.
test "--no-cuts gives no redundant link where it looks through a cut" with scenarios {
  with_wall(["B[F]B", "B[1]B", "", "F", "H", "B"], () => {
    expect run_command("wall --no-cuts")
      == printed(["Unit  Directly after", "F     H", "H     B", "B     -"])
  })
}

// 4 gets the coin by way of the cut. Dated by the links that are printed, it would get the pin.
test "--no-cuts doesn't change which find is named in a tie" with scenarios {
  with_sheet(["A"], ["1,layer,A,", "2,cut,,1", "3,layer,,1", "4,fill,,2 3"], () => {
    write_finds(["1,coin,43", "3,pin,43"])
    expect run_command("wall finds --contexts sheet").stdout
      .contains("4      AD 43       coin in 1")
    expect run_command("wall finds --contexts sheet --no-cuts") == printed([
      "Unit  Not before  Because of  Directly after",
      "4     AD 43       coin in 1   3",
      "3     AD 43       pin in 3    1",
      "1     AD 43       coin in 1   -",
    ])
  })
}

fn expect_same_refusal(arguments: Str, words: Str) {
  outcome = run_command("{arguments} --no-cuts")
  expect outcome.exit_code == 1 and outcome.stdout == "" and outcome.stderr.contains(words)
  expect outcome == run_command(arguments)
}

test "--no-cuts changes no refusal, even one that names a cut" with scenarios {
  with_sheet(one_pit, ["7,cut,1,"], () => {
    write_file("looped", "context,type,drawn,after\n7,cut,1,8\n8,cut,,7\n")
    expect_same_refusal("wall --contexts looped", "contradict")

    write_finds(["7,coin,AD 43"])
    expect_same_refusal("wall finds --contexts sheet", "cut 7")

    write_file("muddled", "A[A]A\nA[1]A\n")
    expect_same_refusal("muddled", "pit 1")
  })
}
