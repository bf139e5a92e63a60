// Runs the command on CSV that was typed by hand, as the finds or the sheet.
import server/scenarios { run_command, write_file }
import /src/main { printed, refused, with_wall, write_lines }

const ditto_complaint =
  "ditto marks must be written out, and a quoted cell can't begin with a comma or a line break"

test "ditto marks are refused, and don't swallow a find or a context" with scenarios {
  with_wall(["A", "B"], () => {
    finds = ["deposit,object,earliest,note", "B,coin,43,sieved", `B,jug,50,"`, `B,penny,1200,"`]
    write_lines("finds", finds)
    expect run_command("wall finds") == refused(1, "finds: line 3: {ditto_complaint}")

    sheet = [
      "context,type,drawn,after,soil,area",
      "1,layer,A,,clay,north",
      `2,layer,B,," ,north`,
      `3,layer,,1,",north`,
    ]

    write_lines("sheet", sheet)
    expect run_command("wall --contexts sheet") == refused(1, "sheet: line 3: {ditto_complaint}")
  })
}

test "a quoted cell that isn't a ditto mark is read, also over several lines" with scenarios {
  finds = [
    "deposit,object,earliest,note",
    `B,"nail, 6"", bent",43,"marked ""x""`,
    `then washed"`,
    `B,jug,20,""""`,
    `A,penny,1200,""`,
  ]

  with_wall(["A", "B"], () => {
    write_lines("finds", finds)
    expect run_command("wall finds") == printed([
      "Unit  Not before  Because of           Directly after",
      "A     AD 1200     penny in A           B",
      `B     AD 43       nail, 6", bent in B  -`,
    ])
  })
}

test "a blank row above a header is skipped, and counts as a line" with scenarios {
  with_wall(["A", "B"], () => {
    write_file("finds", ",,\n \ndeposit,object,earliest\nB,coin,43\n")
    write_file("sheet", ",,,\ncontext,type,drawn,after\n101,layer,A,\n")
    expect run_command("wall finds --contexts sheet") == printed([
      "Unit  Not before  Because of  Directly after",
      "101   AD 43       coin in B   B",
      "B     AD 43       coin in B   -",
    ])

    write_file("finds", ",,\n \ndeposit,object\nB,coin\n")
    expect run_command("wall finds")
      == refused(1, `finds: line 3: the header has no column "earliest"`)

    write_file("finds", ",,\n \ndeposit,object,earliest\nQ,coin,43\n")
    expect run_command("wall finds") == refused(1, `finds: line 4: the drawing has no deposit "Q"`)
  })
}
