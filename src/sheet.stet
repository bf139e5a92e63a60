// Reads the site's sheet of contexts, which is CSV.
import unicode
import ./spreadsheet { RowError, each_row }
import ./stratigraphy { Context, Link, Unit, deposit_named }

const max_digits = 9

// A context, and the line that its row begins on.
pub data Entry { context: Context, line: Int }

pub data Sheet {
  entries: Map<u32, Entry> = Map(),  // by number
  owners: Map<Unit, Entry> = Map(),  // of each letter and pit that's listed
  afters: Map<Link, Int> = Map(),    // each with its line
}

// The unit that this one is part of. A letter or pit that isn't listed stays as it is.
pub fn Sheet.unit_for(self, unit: Unit) -> Unit {
  if @owners.get(unit) is some(entry) { :context(entry.context) } else { unit }
}

type Problem =
  | bad_number(Text)
  | bad_type(Text)
  | repeated(name: Text, first_line: Int)
  | not_drawn(Text)
  | letter_under_cut(Text)
  | pit_under_deposit(Text)
  | no_row(u32)

fn Problem.at(self, line: Int) -> RowError {
  complaint = match self {
    :bad_number(text) => "\"{text}\" isn't a context's number, which is 1 to {max_digits} digits"
    :bad_type(text) => "\"{text}\" isn't a type, which is cut, deposit, layer or fill"
    :repeated(name, first_line) => "{name} is listed twice, first at line {first_line}"
    :not_drawn(text) => "the drawing has no letter or pit \"{text}\""
    :letter_under_cut(name) => "{name} is a deposit's letter, so it can't be listed under a cut"
    :pit_under_deposit(name) => "{name} is a cut, so it can't be listed under a deposit"
    :no_row(number) => "this is after context {number}, which has no row"
  }

  RowError { line, complaint }
}

fn context_number(text: Str) -> u32? {
  if text.size > max_digits { return none }
  u32(try text.parse_digits(10))
}

pub fn Sheet.context_numbered(self, digits: Str) -> Context? {
  @entries.get(try context_number(digits))?.context
}

fn read_number(text: Str) -> u32 { context_number(text) else fail Problem.bad_number(text) }

fn read_context(number_text: Str, type_text: Str) -> Context {
  number = read_number(number_text)
  is_cut = match type_text.lower_ascii() {
    "cut" => true
    "deposit" | "layer" | "fill" => false
    else => fail Problem.bad_type(type_text)
  }

  Context { number, width: u8(number_text.size), is_cut }
}

fn letter_or_pit(word: Str) -> Unit? {
  if word.parse_digits(10) is some(number) { return Unit.pit(number) }
  deposit_named(word)
}

fn Sheet.add_drawn(edit self, entry: Entry, word: Str, drawn: Set<Unit>) {
  unit = letter_or_pit(word) else fail Problem.not_drawn(word)
  if not drawn.has(unit) { fail Problem.not_drawn(word) }
  if unit is :deposit(_) and entry.context.is_cut { fail Problem.letter_under_cut(unit.label()) }
  if unit is :pit(_) and not entry.context.is_cut { fail Problem.pit_under_deposit(unit.label()) }
  if @owners.get(unit) is some(first) { fail Problem.repeated(unit.label(), first.line) }
  @owners[unit] = entry
}

// A row whose `after` is still to be looked up, since it may name rows further down.
data Pending { entry: Entry, after: List<u32> }

fn Sheet.add_row(edit self, line: Int, cells: [Str], drawn: Set<Unit>) -> Pending {
  [number_cell, type_cell, drawn_cell, after_cell] = cells else panic("four columns were asked for")

  context = read_context(unicode.trim(number_cell), unicode.trim(type_cell))
  if @entries.get(context.number) is some(first) {
    fail Problem.repeated("context {context.number}", first.line)
  }

  entry = Entry { context, line }
  @entries[context.number] = entry
  for word in unicode.words(drawn_cell) { @add_drawn(entry, word, drawn) }
  Pending { entry, after: unicode.words(after_cell).map(word => read_number(word)) }
}

// `drawn` are the letters and pits of the drawing.
pub fn Sheet.read(text: Str, drawn: Set<Unit>) -> Sheet {
  var sheet = Sheet {}, rows = List<Pending>()
  each_row(text, ["context", "type", "drawn", "after"], (line, cells) => {
    row = sheet.add_row(line, cells, drawn) catch problem { fail problem.at(line) }
    rows.push(row)
  })

  for row in rows {
    Entry { context, line } = row.entry
    for number in row.after {
      older = sheet.entries.get(number) else fail Problem.no_row(number).at(line)
      sheet.afters[Link { later: :context(context), older: :context(older.context) }] = line
    }
  }

  sheet
}
