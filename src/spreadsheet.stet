// Reads CSV as a spreadsheet saves it, with a header that names the columns.
import csv

// A mistake in a file, in words for the user.
pub data RowError { line: Int, complaint: Text }

pub fn RowError.message(self) -> Text { "line {@line}: {@complaint}" }

fn bad_csv(line: Int, kind: csv.ErrorKind) -> RowError {
  RowError { line, complaint: "{kind.message()}" }
}

// The names are matched here, since csv's own reader refuses a repeat even in columns that we skip.
fn column_named(line: Int, header: [Text], wanted: Str) -> Size {
  names = header.map(name => name.trim().lower_ascii())
  if names.count(name => name == wanted) > 1 { fail bad_csv(line, :duplicate_column) }
  names.find_where(name => name == wanted)
    else fail RowError { line, complaint: "the header has no column \"{wanted}\"" }
}

fn next_row(edit reader: csv.Reader) -> Bool {
  reader.next() catch e { fail bad_csv(e.line, e.kind) }
}

// Gives `handle` each row's line, and its cells in the columns `names`, in that order.
pub fn each_row(text: Str, names: [Str], handle: fn(Int, [Str]) fails RowError) {
  var reader = csv.reader(text, ',')
  header = if next_row(edit reader) { copy reader.row } else { List<Text>() }
  columns = names.map(name => column_named(reader.line, header, name))
  while next_row(edit reader) {
    // A spreadsheet saves an empty row as bare commas.
    if reader.row.all(entry => entry.is_blank()) { continue }
    if reader.row.size != header.size { fail bad_csv(reader.line, :wrong_cell_count) }

    var cells = List<Str>()
    for column in columns { cells.push(reader.row[column]) }
    handle(reader.line, cells)
  }
}
