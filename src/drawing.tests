fn refusal(text: Str) -> Text {
  _ = Drawing.read(text) catch e { return e.message() }
  "accepted"
}

test "letters are deposits, and spaces, dots and the outside are blank" {
  wall = Drawing.read("A .ä\nb")
  expect wall.rows[0].cells == [:soil('A'), :blank, :blank, :soil('ä')]
  expect wall.at(1, 0) == :soil('b')
  expect wall.at(each(-1, 2), 0) == :blank
  expect wall.at(1, each(-1, 1)) == :blank
}

test "a comment isn't a row, but counts as a line" {
  wall = Drawing.read("# north wall\nA\n#\nB\n")
  expect wall.rows.size == 2
  expect wall.place(1, 0) == Place { line: 4, column: 1 }
}

expect Drawing.read("\u{feff}A\r\nB\r\n") == Drawing.read("A\nB")

test refusal {
  "AA\nA?"      => "line 2, column 2: '?' has no meaning in a drawing"
  "|"           => "line 1, column 1: '|' doesn't say which side the pit is on, so use [ on its left and ] on its right"
  "##AA"        => "line 1, column 1: '#' has no meaning in a drawing"
  "\tA"         => "line 1, column 1: a tab has no fixed width, so use spaces"
  "é土"         => "line 1, column 2: U+571F isn't a letter that's one column wide"
  "e\u{301}"    => "line 1, column 2: U+0301 isn't a letter that's one column wide"
  ""            => "the drawing has no deposits"
  "# A\n . .\n" => "the drawing has no deposits"
}
