// Reads CSV as a spreadsheet saves it, with a header that names the columns.
import csv
import unicode

// A mistake in a file, in words for the user.
pub data RowError { line: Int, complaint: Text }

pub fn RowError.message(self) -> Text { "line {@line}: {@complaint}" }

fn bad_csv(line: Int, kind: csv.ErrorKind) -> RowError {
  RowError { line, complaint: "{kind.message()}" }
}

// The names are matched here, since csv's own reader refuses a repeat even in columns that we skip.
fn column_named(line: Int, header: [Text], wanted: Str) -> Size {
  names = header.map(name => name.trim().lower_ascii())
  if names.count(name => name == wanted) > 1 { fail bad_csv(line, :duplicate_column) }
  names.find_where(name => name == wanted)
    else fail RowError { line, complaint: "the header has no column \"{wanted}\"" }
}

// A ditto mark's line, and the line that its row begins on.
data Ditto { line: Int, row_line: Int }

fn Ditto.refusal(self) -> RowError {
  complaint =
    "ditto marks must be written out, and a quoted cell can't begin with a comma or a line break"
  RowError { line: @line, complaint }
}

// CSV reads all from one ditto mark to the next as one cell. This looks at the text itself, since
// csv's reader doesn't say how a cell was quoted, and gives no cells for a row that it refuses.
fn first_ditto(text: Str) -> Ditto? {
  if not text.has('"') { return none }
  var is_quoted = false, row_line = 1
  for index, line in text.trim_prefix("\u{feff}").lines() {
    if not is_quoted { row_line = index + 1 }
    for piece in line.split(',') {
      if not is_quoted and unicode.trim(piece) == `"` { return Ditto { line: index + 1, row_line } }
      if piece.count(`"`) % 2 == 1 { is_quoted = not is_quoted }
    }
  }

  none
}

// A ditto mark is refused only when it's reached, so that the earlier of two mistakes is reported.
fn next_row(edit reader: csv.Reader, ditto: Ditto?) -> Bool {
  has_row = reader.next() catch e {
    if ditto is some(mark) and mark.line <= e.line { fail mark.refusal() }
    fail bad_csv(e.line, e.kind)
  }

  if ditto is some(mark) and mark.row_line <= reader.line { fail mark.refusal() }
  has_row
}

// A spreadsheet saves an empty row as bare commas.
fn next_filled_row(edit reader: csv.Reader, ditto: Ditto?) -> Bool {
  while next_row(edit reader, ditto) {
    if not reader.row.all(entry => entry.is_blank()) { return true }
  }

  false
}

// Gives `handle` each row's line, and its cells in the columns `names`, in that order.
pub fn each_row(text: Str, names: [Str], handle: fn(Int, [Str]) fails RowError) {
  var reader = csv.reader(text, ',')
  ditto = first_ditto(text)
  has_header = next_filled_row(edit reader, ditto)
  (line, header) = if has_header { (reader.line, copy reader.row) } else { (1, List<Text>()) }
  columns = names.map(name => column_named(line, header, name))
  while next_filled_row(edit reader, ditto) {
    if reader.row.size != header.size { fail bad_csv(reader.line, :wrong_cell_count) }

    var cells = List<Str>()
    for column in columns { cells.push(reader.row[column]) }
    handle(reader.line, cells)
  }
}
