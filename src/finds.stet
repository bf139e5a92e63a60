// Reads the registrar's list of finds, which is CSV.
import unicode
import ./sheet { Sheet, context_number }
import ./spreadsheet { RowError, each_row }
import ./stratigraphy { Unit }
import ./years { Year, read_year }

// `unit` is the rank of the deposit that the object was found in.
pub data Find { unit: Size, object: Text, earliest: Year }

type Problem =
  | unknown_deposit(Text)
  | unknown_context(Text)
  | in_a_pit(Text)
  | in_a_cut(Text)
  | no_object
  | bad_year(Text)

fn Problem.complaint(self) -> Text {
  match self {
    :unknown_deposit(name) => "the drawing has no deposit \"{name}\""
    :unknown_context(number) => "the sheet has no context {number}"
    :in_a_pit(name) => "{name} is only a cut, so give the letter of the fill that held the find"
    :in_a_cut(name) => "{name} holds no finds, so give the letter or number of its fill"
    :no_object => "the object has no name"
    :bad_year(text) => "\"{text}\" isn't a year such as 1250, AD 43 or 300 BC"
  }
}

// A letter or pit that the sheet lists has its context's rank.
fn ranks_by_label(units: [Unit], sheet: Sheet?) -> Map<Text, Size> {
  var ranks = Map<Text, Size>()
  for rank, unit in units { ranks[unit.label()] = rank }
  if sheet is some(listed) {
    for unit, _ in listed.owners { ranks[unit.label()] = ranks[listed.unit_for(unit).label()] }
  }

  ranks
}

// A bare number means a context if there's a sheet, and otherwise a pit.
fn rank_named(name: Str, ranks: Map<Text, Size>, sheet: Sheet?) -> Size {
  is_number = not name.is_empty() and name.bytes.all(byte => byte.is_digit())
  if not is_number {
    return ranks.get(name) else fail Problem.unknown_deposit(name)
  }

  listed = sheet else return ranks.get("pit {name}") else fail Problem.unknown_deposit(name)
  number = context_number(name) else fail Problem.unknown_context(name)
  entry = listed.entries.get(number) else fail Problem.unknown_context(name)
  ranks[Unit.context(entry.context).label()]
}

fn read_find(cells: [Str], units: [Unit], ranks: Map<Text, Size>, sheet: Sheet?) -> Find {
  [deposit_cell, object_cell, year_cell] = cells else panic("three columns were asked for")

  unit = rank_named(unicode.trim(deposit_cell), ranks, sheet)
  match units[unit] {
    :pit(_) => fail Problem.in_a_pit(units[unit].label())
    :context(context) if context.is_cut => fail Problem.in_a_cut(units[unit].label())
    :deposit(_) | :context(_) => {}
  }

  object = unicode.words(object_cell).join(" ")
  if object.is_empty() { fail Problem.no_object }

  year = unicode.trim(year_cell)
  earliest = read_year(year) else fail Problem.bad_year(year)
  Find { unit, object, earliest }
}

// `units` are those of the sequence, by rank, once any sheet has been applied.
pub fn read_finds(text: Str, units: [Unit], sheet: Sheet? = none) -> List<Find> {
  ranks = ranks_by_label(units, sheet)
  var finds = List<Find>()
  each_row(text, ["deposit", "object", "earliest"], (line, cells) => {
    find = read_find(cells, units, ranks, sheet) catch problem {
      fail RowError { line, complaint: problem.complaint() }
    }

    finds.push(find)
  })

  finds
}
