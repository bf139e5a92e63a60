// Types out made-up rows, and checks that each one is read back, or that the file is refused.

// A cell as it's typed, and what it holds. A ditto mark holds nothing that can be read.
table Cell         | typed: Str       | holds: Str? {
  plain            | "clay"           | "clay"
  empty            | ""               | ""
  quoted_empty     | `""`             | ""
  quoted_space     | `" "`            | " "
  quoted_ditto     | `""""`           | `"`
  indented         | `" silt, grey"`  | " silt, grey"
  inches           | `"6"", bent"`    | `6", bent`
  quote_then_comma | `""",x"`         | `",x`
  ends_in_comma    | `"silt,"`        | "silt,"
  ends_in_break    | "\"silt\n\""     | "silt\n"
  quotes_on_a_line | "\"a\n\"\"\nb\"" | "a\n\"\nb"
  ditto            | `"`              | none
  spaced_ditto     | `"  `            | none
  tabbed_ditto     | "\"\t\u{a0}"     | none
  indented_ditto   | ` "`             | none
}

// The line and cells of each row that's handed over, and then any refusal.
fn reading(text: Str) -> List<Text> {
  var seen = List<Text>()
  each_row(
    text,
    ["first", "last"],
    (line, cells) => seen.push("line {line}: {cells.join("|")}"),
  ) catch e {
    seen.push(e.message().cut(',').0)
  }

  seen
}

fn expect_every_row(rows: [[Cell; 3]]) {
  line_end = each("\n", "\r\n")
  var text = "first,ignored,last", expected = List<Text>(), is_refused = false
  for row in rows {
    text.add(line_end)
    line = text.count("\n") + 1
    for column, cell in row {
      if cell.holds is none and not is_refused {
        expected.push("line {text.count("\n") + 1}: ditto marks must be written out")
        is_refused = true
      }

      text.add(if column == 0 { "{cell.typed}" } else { ",{cell.typed}" })
    }

    held = row.filter_map(cell => cell.holds)
    if not is_refused and not held.join("").is_blank() {
      expected.push("line {line}: {held[0]}|{held[2]}")
    }
  }

  expect reading(text + each("", line_end)) == expected
}

test "every row is read, up to the first ditto mark, which is refused" (rows: List<[Cell; 3]>) {
  expect_every_row(each(rows, rows.filter(row => row.all(cell => cell.holds is not none))))
}

test "no two cells in a column swallow the row between them" {
  column = each(0..3)
  var rows = [[Cell.plain; 3]; 3]
  rows[0][column] = each(Cell.all)
  rows[2][column] = each(Cell.all)
  expect_every_row(rows)
}

test "a ditto mark is refused in the header too" {
  expect reading("{each("", "\u{feff}")}\",first,last\n\",a,b\n")
    == ["line 1: ditto marks must be written out"]
}

// This is a limit that the README gives.
test "a ditto mark with words after it opens a quoted cell, which a later bare one closes" {
  expect reading("first,last\na,\" but burnt\nb,x\nc,\"\n") == ["line 2: a| but burnt\nb,x\nc,"]
}

test "a mistake above a ditto mark is reported first" {
  expect reading("first,last\na\nb,\"\n")
    == ["line 2: a row has a different number of cells than the header"]
  expect reading("first,last\n6\",a\nb,\"\n") == ["line 2: an unquoted cell contains a quote"]
}

table Blank | typed: Str {
  empty     | ""
  spaces    | " \t"
  comma     | ","
  commas    | ", ,,,"
  quoted    | `""," "`
}

test "blank rows change nothing but the line numbers, wherever they are" (gaps: [List<Blank>; 4]) {
  rows: List<Str> = ["first,last", "a,b", "c,d"]
  var lines = List<Str>(), expected = List<Text>()
  for index, gap in gaps {
    for blank in gap { lines.push(blank.typed) }
    row = rows.get(index) else continue
    lines.push(row)
    if index > 0 { expected.push("line {lines.size}: {row.replace(",", "|")}") }
  }

  expect reading("{each("", "\u{feff}")}{lines.join(each("\n", "\r\n"))}") == expected
}

test "a file of blank rows is refused as an empty one is" (blanks: List<Blank>) {
  expect reading(blanks.map(blank => "{blank.typed}\n").join(""))
    == [`line 1: the header has no column "first"`]
}
