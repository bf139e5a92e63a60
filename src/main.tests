// These tests run the real main on a simulated machine. Those here are about the command line. The
// rest are in command/, a file to a subject, and use these helpers.
import server/scenarios { CommandResult, run_command, write_file }

pub const one_pit: List<Str> = ["AAAAAAA", "B[FFF]B", "C[_1_]C", "CCCCCCC"]

// Runs `scene` on a machine that has these rows in the file "wall".
pub fn with_wall(rows: [Str], scene: fn()) {
  scenarios.run(main, autostart: false, files: [("wall", rows.join("\n"))], scene)
}

// The same, with the file "sheet" too, which is given its header.
pub fn with_sheet(wall_rows: [Str], sheet_rows: [Str], scene: fn()) {
  with_wall(wall_rows, () => {
    write_file("sheet", "context,type,drawn,after\n{text_of(sheet_rows)}")
    scene()
  })
}

fn text_of(lines: [Str]) -> Text { "{lines.join("\n")}\n" }

pub fn write_lines(name: Str, lines: [Str]) { write_file(name, text_of(lines)) }

pub fn write_finds(rows: [Str]) {
  write_file("finds", "deposit,object,earliest\n{text_of(rows)}")
}

pub fn printed(lines: [Str]) -> CommandResult { CommandResult { stdout: text_of(lines) } }

pub fn refused(exit_code: u8, message: Str) -> CommandResult {
  CommandResult { exit_code, stderr: "trench: {message}\n" }
}

pub fn expect_table(rows: [Str], table_lines: [Str]) {
  with_wall(rows, () => { expect run_command("wall") == printed(table_lines) })
}

pub fn expect_dated_table(rows: [Str], finds: [Str], table_lines: [Str]) {
  with_wall(rows, () => {
    write_finds(finds)
    expect run_command("wall finds") == printed(table_lines)
  })
}

pub fn expect_contradiction(rows: [Str], steps: [Str]) {
  with_wall(rows, () => {
    expect run_command("wall")
      == refused(1, "wall: these contacts contradict each other: {steps.join("; ")}")
  })
}

test "reads a wall from a file or from standard input" with scenarios {
  with_wall(["AA", each("BC", "BC\n")], () => {
    expected = printed(["Unit  Directly after", "A     B, C", "B     -", "C     -"])
    expect run_command("wall") == expected
    expect run_command("-", input: "AA\nBC\n") == expected
  })
}

test "a wall that can't be read is refused" with scenarios {
  with_wall(["A?"], () => {
    expect run_command("wall")
      == refused(1, "wall: line 1, column 2: '?' has no meaning in a drawing")
    expect run_command("-") == refused(1, "standard input: the drawing has no deposits")
    expect run_command("lost") == refused(2, "lost: no such file or folder")
    expect run_command("").exit_code == 2

    write_file("latin1", [0xe4])
    expect run_command("latin1") == refused(1, "latin1: the file isn't UTF-8 text")
  })
}

test "the drawing's mistake is reported first, then the sheet's, then the finds'" with scenarios {
  with_sheet(["A", "B"], ["1,layer,A B,"], () => {
    write_file("looped", "A\nB\nA\n")
    write_file("empty", "")
    write_file("latin1", [0xe4])
    expect run_command("looped empty --contexts {each("empty", "lost")}") == run_command("looped")
    expect run_command("wall empty --contexts lost") == refused(2, "lost: no such file or folder")
    expect run_command("wall lost --contexts latin1")
      == refused(1, "latin1: the file isn't UTF-8 text")
    expect run_command("wall lost --contexts empty")
      == refused(1, `empty: line 1: the header has no column "context"`)
    expect run_command("wall empty --contexts sheet").stderr
      .starts_with("trench: sheet: these steps")
  })
}

test "a second sheet is refused, and doesn't take the place of the first" with scenarios {
  with_sheet(["AB"], ["1,layer,A,2", "2,layer,B,"], () => {
    write_file("second", "context,type,drawn,after\n3,layer,,\n")
    first = each("--contexts sheet", "--contexts=sheet")
    second = "--contexts{each(" ", "=")}{each("second", "sheet")}"
    outcome = run_command(each("wall {first} {second}", "{first} wall --no-cuts {second}"))
    expect outcome.exit_code == 2 and outcome.stdout == ""
    expect outcome.stderr.contains("--contexts was given twice")
  })
}

test "--no-cuts is in the help, and takes no value" with scenarios {
  with_wall(["A"], () => {
    expect run_command("--help").stdout.contains("--no-cuts")
    expect run_command("wall --no-cuts={each("true", "false", "")}").exit_code == 2
  })
}

test "--no-cuts may be repeated" with scenarios {
  with_wall(one_pit, () => {
    expect run_command("--no-cuts wall --no-cuts")
      == printed(["Unit  Directly after", "A     F", "F     B", "B     C", "C     -"])
  })
}
