fn refusal(text: Str) -> Text {
  _ = Drawing.read(text) catch e { return e.message() }
  "accepted"
}

test "letters are deposits, and spaces, dots and the outside are blank" {
  wall = Drawing.read("A .ä\nb")
  expect wall.rows[0].cells == [:soil('A'), :blank, :blank, :soil('ä')]
  expect wall.at(1, 0) == :soil('b')
  expect wall.at(each(-1, 2), 0) == :blank
  expect wall.at(1, each(-1, 1)) == :blank
}

test "a comment isn't a row, but counts as a line" {
  wall = Drawing.read("# north wall\nA\n\n#\nB\n")
  expect wall.rows.size == 3
  expect wall.place(2, 0) == Place { line: 5, column: 1 }
}

test "a comment may have a blank row, or an end of the file, on either hand" {
  blank = each("", "  ", ". .", "\r")
  expect refusal("# north\nA\n{blank}\n# south\n#\nB\n# end") == "accepted"
  expect refusal("A\n# south\n#\n{blank}\nB") == "accepted"
}

test "of a misplaced comment and another mistake in a line, the first is reported" {
  expect refusal(each("A\n#\n#\nB\n#\nC", "A\n#\nB?", "A\n#\n\t")).starts_with("line 2: a comment ")
  expect refusal("A?\n#\nB").starts_with("line 1, column 2: ")
}

table Line | text: Str {
  soil     | ".A"
  edge     | "_"
  number   | " 1"
  empty    | ""
  dots     | " . "
  title    | "# wall"
  hash     | "#"
}

// The number of the first line of the first run of comments that has a drawn row on either hand.
fn first_misplaced_comment(lines: [Line]) -> Int? {
  for above in 0..lines.size {
    for below in above + 2..lines.size {
      are_drawn = [above, below].all(at => lines[at] is :soil | :edge | :number)
      if are_drawn and lines[above + 1..below].all(line => line is :title | :hash) {
        return above + 2
      }
    }
  }

  none
}

test "comments are refused just when they stand between two rows that aren't blank" (
  lines: List<Line>,
) {
  text = lines.map(line => "{line.text}\n").join("")
  if first_misplaced_comment(lines) is some(number) {
    expect refusal(text).starts_with("line {number}: a comment ")
  } else if lines.has(:soil) {
    numbers = List.filled_by(lines.size, at => at + 1)
    expect Drawing.read(text).rows.map(row => row.line)
      == numbers.filter(number => lines[number - 1] is not :title | :hash)
  } else {
    expect refusal(text) == "the drawing has no deposits"
  }
}

expect Drawing.read("\u{feff}A\r\nB\r\n") == Drawing.read("A\nB")

test refusal {
  "AA\nA?"      => "line 2, column 2: '?' has no meaning in a drawing"
  "|"           => "line 1, column 1: '|' doesn't say which side the pit is on, so use [ on its left and ] on its right"
  "##AA"        => "line 1, column 1: '#' has no meaning in a drawing"
  "\tA"         => "line 1, column 1: a tab has no fixed width, so use spaces"
  "é土"         => "line 1, column 2: U+571F isn't a letter that's one column wide"
  "e\u{301}"    => "line 1, column 2: U+0301 isn't a letter that's one column wide"
  ""            => "the drawing has no deposits"
  "# A\n . .\n" => "the drawing has no deposits"
}
