// Reads the registrar's list of finds, which is CSV.
import unicode
import ./sequence { ranks_of }
import ./sheet { Sheet }
import ./spreadsheet { RowError, each_row }
import ./stratigraphy { Unit, deposit_named }
import ./years { Year, read_year }

// `unit` is the rank of the deposit that the object was found in.
pub data Find { unit: Size, object: Text, earliest: Year }

type Problem =
  | unknown_deposit(Text)
  | unknown_context(Text)
  | in_a_pit(Text)
  | in_a_cut(Text)
  | no_object
  | bad_year(Text)

fn Problem.at(self, line: Int) -> RowError {
  complaint = match self {
    :unknown_deposit(name) => "the drawing has no deposit \"{name}\""
    :unknown_context(number) => "the sheet has no context {number}"
    :in_a_pit(name) => "{name} is only a cut, so give the letter of the fill that held the find"
    :in_a_cut(name) => "{name} holds no finds, so give the letter or number of its fill"
    :no_object => "the object has no name"
    :bad_year(text) => "\"{text}\" isn't a year such as 1250, AD 43 or 300 BC"
  }

  RowError { line, complaint }
}

fn is_number(text: Str) -> Bool {
  not text.is_empty() and text.bytes.all(byte => byte.is_digit())
}

// Unlike the drawing and the sheet, this list doesn't take 01 for pit 1.
fn pit_numbered(digits: Str) -> Unit? {
  if digits.size > 1 and digits.starts_with("0") { return none }
  Unit.pit(try digits.parse_digits(10))
}

// After the word "cut", a number has to have as many digits as in its own row of the sheet.
fn cut_numbered(digits: Str, sheet: Sheet) -> Unit? {
  context = try sheet.context_numbered(digits)
  if context.is_cut and context.width == digits.size { Unit.context(context) } else { none }
}

// A bare number means a context if there's a sheet, and otherwise a pit.
fn unit_named(name: Str, sheet: Sheet?) -> Unit? {
  if is_number(name) {
    listed = sheet else return pit_numbered(name)
    context = listed.context_numbered(name) else fail Problem.unknown_context(name)
    return Unit.context(context)
  }

  if name.strip_prefix("pit ") is some(digits) { return pit_numbered(digits) }
  if name.strip_prefix("cut ") is some(digits) { return cut_numbered(digits, try sheet) }
  deposit_named(name)
}

// A letter or pit that the sheet lists has its context's rank.
fn rank_named(name: Str, ranks: Map<Unit, Size>, sheet: Sheet?) -> Size {
  named = unit_named(name, sheet) else fail Problem.unknown_deposit(name)
  unit = if sheet is some(listed) { listed.unit_for(named) } else { named }
  ranks.get(unit) else fail Problem.unknown_deposit(name)
}

fn read_find(cells: [Str], units: [Unit], ranks: Map<Unit, Size>, sheet: Sheet?) -> Find {
  [deposit_cell, object_cell, year_cell] = cells else panic("three columns were asked for")

  unit = rank_named(unicode.trim(deposit_cell), ranks, sheet)
  match units[unit] {
    :pit(_) => fail Problem.in_a_pit(units[unit].label())
    :context(context) if context.is_cut => fail Problem.in_a_cut(units[unit].label())
    :deposit(_) | :context(_) => {}
  }

  object = unicode.words(object_cell).join(" ")
  if object.is_empty() { fail Problem.no_object }

  year = unicode.trim(year_cell)
  earliest = read_year(year) else fail Problem.bad_year(year)
  Find { unit, object, earliest }
}

// `units` are those of the sequence, by rank, once any sheet has been applied.
pub fn read_finds(text: Str, units: [Unit], sheet: Sheet? = none) -> List<Find> {
  ranks = ranks_of(units)
  var finds = List<Find>()
  each_row(text, ["deposit", "object", "earliest"], (line, cells) => {
    find = read_find(cells, units, ranks, sheet) catch problem { fail problem.at(line) }
    finds.push(find)
  })

  finds
}
