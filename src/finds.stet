// Reads the registrar's list of finds, which is CSV.
import csv
import unicode
import ./contacts { Unit }
import ./years { Year, read_year }

// `unit` is the rank of the deposit that the object was found in.
pub data Find { unit: Size, object: Text, earliest: Year }

pub type Problem =
  | bad_csv(csv.ErrorKind)
  | missing_column(Text)
  | unknown_deposit(Text)
  | in_a_pit(Text)
  | no_object
  | bad_year(Text)

pub data FindsError { line: Int, problem: Problem }

pub fn FindsError.message(self) -> Text {
  complaint = match @problem {
    :bad_csv(kind) => "{kind.message()}"
    :missing_column(name) => "the header has no column \"{name}\""
    :unknown_deposit(name) => "the drawing has no deposit \"{name}\""
    :in_a_pit(name) => "{name} is only a cut, so give the letter of the fill that held the find"
    :no_object => "the object has no name"
    :bad_year(text) => "\"{text}\" isn't a year such as 1250, AD 43 or 300 BC"
  }

  "line {@line}: {complaint}"
}

// Where each cell that's read is in a row, and how many cells a row has.
data Columns { deposit: Size, object: Size, earliest: Size, count: Size }

// The names are matched here, since csv's own reader refuses a repeat even in columns that we skip.
fn read_header(header: [Text]) -> Columns {
  names = header.map(name => name.trim().lower_ascii())
  Columns {
    deposit: column_named(names, "deposit"),
    object: column_named(names, "object"),
    earliest: column_named(names, "earliest"),
    count: names.size,
  }
}

fn column_named(names: [Text], wanted: Str) -> Size {
  if names.count(name => name == wanted) > 1 { fail Problem.bad_csv(:duplicate_column) }
  names.find_where(name => name == wanted) else fail Problem.missing_column(wanted)
}

fn read_find(row: [Text], columns: Columns, units: [Unit], ranks: Map<Text, Size>) -> Find {
  if row.size != columns.count { fail Problem.bad_csv(:wrong_cell_count) }

  name = unicode.trim(row[columns.deposit])
  unit = (ranks.get(name) else ranks.get("pit {name}")) else fail Problem.unknown_deposit(name)
  if units[unit] is :pit(_) { fail Problem.in_a_pit(units[unit].label()) }

  object = unicode.words(row[columns.object]).join(" ")
  if object.is_empty() { fail Problem.no_object }

  year = unicode.trim(row[columns.earliest])
  earliest = read_year(year) else fail Problem.bad_year(year)
  Find { unit, object, earliest }
}

fn read_rows(text: Str, units: [Unit]) -> List<Find> {
  var reader = csv.reader(text, ',')
  header = if reader.next() { copy reader.row } else { List<Text>() }
  columns = read_header(header) catch problem { fail FindsError { line: reader.line, problem } }

  var ranks = Map<Text, Size>(), finds = List<Find>()
  for rank, unit in units { ranks[unit.label()] = rank }
  while reader.next() {
    // A spreadsheet saves an empty row as bare commas.
    if reader.row.all(entry => entry.is_blank()) { continue }
    find = read_find(reader.row, columns, units, ranks) catch problem {
      fail FindsError { line: reader.line, problem }
    }

    finds.push(find)
  }

  finds
}

// `units` are those of the wall, by rank.
pub fn read_finds(text: Str, units: [Unit]) -> List<Find> {
  read_rows(text, units) catch csv.ParseError(e) {
    fail FindsError { line: e.line, problem: :bad_csv(e.kind) }
  }
}
