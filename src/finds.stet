// Reads the registrar's list of finds, which is CSV.
import csv
import unicode
import ./contacts { Unit }
import ./years { Year, read_year }

// `unit` is the rank of the deposit that the object was found in.
pub data Find { unit: Size, object: Text, earliest: Year }

pub type Problem =
  | bad_csv(csv.ErrorKind)
  | missing_column(Text)
  | unknown_deposit(Text)
  | in_a_pit(Text)
  | no_object
  | bad_year(Text)

pub data FindsError { line: Int, problem: Problem }

pub fn FindsError.message(self) -> Text {
  complaint = match @problem {
    :bad_csv(kind) => "{kind.message()}"
    :missing_column(name) => "the header has no column \"{name}\""
    :unknown_deposit(name) => "the drawing has no deposit \"{name}\""
    :in_a_pit(name) => "{name} is only a cut, so give the letter of the fill that held the find"
    :no_object => "the object has no name"
    :bad_year(text) => "\"{text}\" isn't a year such as 1250, AD 43 or 300 BC"
  }

  "line {@line}: {complaint}"
}

const columns: List<Text> = ["deposit", "object", "earliest"]

fn cell(reader: csv.Reader, column: Str) -> Str {
  unicode.trim(reader.get(column) else panic("the header was checked"))
}

fn read_find(reader: csv.Reader, units: [Unit], ranks: Map<Text, Size>) -> Find {
  name = cell(reader, "deposit")
  unit = (ranks.get(name) else ranks.get("pit {name}")) else fail Problem.unknown_deposit(name)
  if units[unit] is :pit(_) { fail Problem.in_a_pit(units[unit].label()) }

  object = cell(reader, "object")
  if object.is_empty() { fail Problem.no_object }

  year = cell(reader, "earliest")
  earliest = read_year(year) else fail Problem.bad_year(year)
  Find { unit, object, earliest }
}

fn read_rows(text: Str, units: [Unit]) -> List<Find> {
  var reader = csv.named_reader(text, ',')
  reader.rename_columns(name => name.trim().lower_ascii())
  if columns.first_where(name => not reader.names.has(name)) is some(name) {
    fail FindsError { line: reader.line, problem: :missing_column(name) }
  }

  var ranks = Map<Text, Size>(), finds = List<Find>()
  for rank, unit in units { ranks[unit.label()] = rank }
  while reader.next() {
    // A spreadsheet saves an empty row as bare commas.
    if reader.row.all(entry => entry.is_blank()) { continue }
    find = read_find(reader, units, ranks) catch problem {
      fail FindsError { line: reader.line, problem }
    }

    finds.push(find)
  }

  finds
}

// `units` are those of the wall, by rank.
pub fn read_finds(text: Str, units: [Unit]) -> List<Find> {
  read_rows(text, units) catch csv.ParseError(e) {
    fail FindsError { line: e.line, problem: :bad_csv(e.kind) }
  }
}
