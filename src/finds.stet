// Reads the registrar's list of finds, which is CSV.
import unicode
import ./contacts { Unit }
import ./spreadsheet { RowError, each_row }
import ./years { Year, read_year }

// `unit` is the rank of the deposit that the object was found in.
pub data Find { unit: Size, object: Text, earliest: Year }

type Problem = unknown_deposit(Text) | in_a_pit(Text) | no_object | bad_year(Text)

fn Problem.complaint(self) -> Text {
  match self {
    :unknown_deposit(name) => "the drawing has no deposit \"{name}\""
    :in_a_pit(name) => "{name} is only a cut, so give the letter of the fill that held the find"
    :no_object => "the object has no name"
    :bad_year(text) => "\"{text}\" isn't a year such as 1250, AD 43 or 300 BC"
  }
}

fn read_find(cells: [Str], units: [Unit], ranks: Map<Text, Size>) -> Find {
  [deposit_cell, object_cell, year_cell] = cells else panic("three columns were asked for")

  name = unicode.trim(deposit_cell)
  unit = (ranks.get(name) else ranks.get("pit {name}")) else fail Problem.unknown_deposit(name)
  if units[unit] is :pit(_) { fail Problem.in_a_pit(units[unit].label()) }

  object = unicode.words(object_cell).join(" ")
  if object.is_empty() { fail Problem.no_object }

  year = unicode.trim(year_cell)
  earliest = read_year(year) else fail Problem.bad_year(year)
  Find { unit, object, earliest }
}

// `units` are those of the wall, by rank.
pub fn read_finds(text: Str, units: [Unit]) -> List<Find> {
  var ranks = Map<Text, Size>(), finds = List<Find>()
  for rank, unit in units { ranks[unit.label()] = rank }
  each_row(text, ["deposit", "object", "earliest"], (line, cells) => {
    find = read_find(cells, units, ranks) catch problem {
      fail RowError { line, complaint: problem.complaint() }
    }

    finds.push(find)
  })

  finds
}
