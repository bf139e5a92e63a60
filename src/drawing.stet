// Reads the text of a wall's drawing into a grid of cells.
import unicode

// A piece of a pit's edge.
pub type Mark = left_wall | left_slope | floor | right_slope | right_wall

// A side of a pit. `inward` is the step in columns that leads from it into the pit.
pub table Side | inward: Int {
  left         | 1
  right        | -1
}

pub fn Side.opposite(self) -> Side {
  match self {
    :left => :right
    :right => :left
  }
}

pub fn Mark.side(self) -> Side? {
  match self {
    :left_wall | :left_slope => :left
    :right_wall | :right_slope => :right
    :floor => none
  }
}

pub type Cell = blank | soil(Char) | mark(Mark) | digit(Char)

// A position in the drawing's file, counted from 1 as an editor shows it.
pub data Place { line: Int, column: Int }

Place is Shown {
  fn text(self) -> Text { "line {@line}, column {@column}" }
}

// Rows may differ in length. `line` is kept because comments take up lines but aren't rows.
pub data Row { line: Int, cells: List<Cell> }

fn Row.is_blank(self) -> Bool { @cells.all(cell => cell is :blank) }

pub type Drawing { pub readonly rows: List<Row> }
  // Rows that touch are on adjacent lines of the file, so no contact passes through a comment.
  claim every y in 1..@rows.size {
    @rows[y - 1].is_blank() or @rows[y].is_blank() or @rows[y].line == @rows[y - 1].line + 1
  }

spec fn Drawing.is_blank_row(self, y: Int) -> Bool {
  @rows.get(y) is some(row) and every cell in row.cells { cell is :blank }
}

// Blank rows part a drawing into walls. Each counts here as the top of the wall below it.
pub spec fn Drawing.is_same_wall(self, first: Int, second: Int) -> Bool {
  every y in min(first, second) + 1..=max(first, second) { not @is_blank_row(y) }
}

pub type DrawingError =
  | unknown_character(Place, Char)
  | comment_between_rows(line: Int)
  | no_deposits

pub fn DrawingError.message(self) -> Text {
  match self {
    :unknown_character(place, character) => "{place}: {complaint_about(character)}"
    :comment_between_rows(line) =>
      "line {line}: a comment can't part two rows, so leave an empty line between two walls"
    :no_deposits => "the drawing has no deposits"
  }
}

fn complaint_about(character: Char) -> Text {
  match character {
    '\t' => "a tab has no fixed width, so use spaces"
    '|' => "'|' doesn't say which side the pit is on, so use [ on its left and ] on its right"
    '!'..='~' => "'{character}' has no meaning in a drawing"
    else => "U+{Int(character).hex(4).upper_ascii()} isn't a letter that's one column wide"
  }
}

// A wide letter would make the columns that the drafter sees differ from those that are read.
fn is_deposit_letter(character: Char) -> Bool {
  unicode.is_letter(character) and unicode.char_width(character) == 1
}

fn cell_for(character: Char) -> Cell? {
  match character {
    ' ' | '.' => :blank
    '[' => :mark(:left_wall)
    '\\' => :mark(:left_slope)
    '_' => :mark(:floor)
    '/' => :mark(:right_slope)
    ']' => :mark(:right_wall)
    '0'..='9' => :digit(character)
    _ if is_deposit_letter(character) => :soil(character)
    else => none
  }
}

// The space is required so that a row with stones drawn as ## is refused, and not skipped.
fn is_comment(text: Str) -> Bool { text == "#" or text.starts_with("# ") }

fn is_blank_line(text: Str) -> Bool {
  text.chars.all(character => cell_for(character) == Cell.blank)
}

fn read_row(line: Int, text: Str) -> Row {
  claim if succeeds { result.line == line }
  claim if succeeds and is_blank_line(text) { result.is_blank() }

  var cells = List<Cell>()
  for character in text.chars {
    place = Place { line, column: cells.size + 1 }
    cell = cell_for(character) else fail DrawingError.unknown_character(place, character)
    cells.push(cell)
  }

  Row { line, cells }
}

pub fn Drawing.read(text: Str) -> Drawing {
  var rows = List<Row>()
  for index, line_text in text.trim_prefix("\u{feff}").lines() {
    if is_comment(line_text) { continue }

    // Nothing tells a second wall's title from a remark inside a wall. This is asked before the row
    // is read, so that the earlier of two mistakes is reported.
    line = index + 1
    if rows.last() is some(above)
        and line != above.line + 1
        and not above.is_blank()
        and not is_blank_line(line_text) {
      fail DrawingError.comment_between_rows(above.line + 1)
    }

    rows.push(read_row(line, line_text))
  }

  if not rows.any(row => row.cells.any(cell => cell is :soil(_))) { fail DrawingError.no_deposits }
  Drawing { rows }
}

// Everything outside the drawing is blank.
pub fn Drawing.at(self, row: Int, column: Int) -> Cell {
  if 0 <= row < @rows.size and 0 <= column < @rows[row].cells.size {
    @rows[row].cells[column]
  } else {
    :blank
  }
}

// For each row, the top row of its wall.
pub fn Drawing.wall_tops(self) -> List<Size> {
  claim result.size == @rows.size
  claim every first in 0..@rows.size, second in 0..@rows.size {
    (result[first] == result[second]) == @is_same_wall(first, second)
  }

  var tops = List<Size>(), top: Size = 0
  for y, row in @rows {
    invariant top == (tops.last() else 0)
    invariant every done in 0..y { tops[done] <= done and @is_same_wall(tops[done], done) }
    invariant every done in 0..y { tops[done] == 0 or @is_blank_row(tops[done]) }

    if row.is_blank() { top = y }
    tops.push(top)
  }

  tops
}

pub fn Drawing.place(self, row: Size, column: Size) -> Place {
  require row < @rows.size

  Place { line: @rows[row].line, column: column + 1 }
}
