// Compares the whole report with a slow model that's written from the spec's words.
import ./contacts { Contacts }
import ./drawing { Drawing }
import ./finds { read_finds }
import ./report
import ./sequence { Contradiction, Sequence }
import ./stratigraphy { Context, Link, Unit }

pub type Century = Int where -3 <= it <= 3 and it != 0

// `bag` tells apart finds of the same date, and `label` is the name that the list of finds gives
// the unit.
data Pot { bag: Int, unit: Size, label: Text, century: Century }

// A unit is known by its position in `units`.
pub type Model {
  pub readonly units: List<Unit>,
  is_after: List<List<Bool>>,  // by the later unit, and then the older
  pots: List<Pot> = [],
}

pub fn Model.new(take units: List<Unit>, links: Set<Link>) -> Model {
  var is_after = units.map(later => units.map(older => links.has(Link { later, older })))
  for middle in 0..units.size {
    for later in 0..units.size {
      for older in 0..units.size {
        if is_after[later][middle] and is_after[middle][older] { is_after[later][older] = true }
      }
    }
  }

  Model { units, is_after }
}

pub fn Model.is_later(self, later: Unit, older: Unit) -> Bool {
  @is_after[@position(later)][@position(older)]
}

pub fn Model.bury_in(edit self, unit: Unit, label: Str, century: Century) {
  @pots.push(Pot { bag: @pots.size, unit: @position(unit), label, century })
}

// Each find comes with a number that picks one of the deposits.
pub fn Model.bury(edit self, finds: [(u8, Century)]) {
  deposits = @units.filter(unit => unit is :deposit(_))
  for (pick, century) in finds {
    unit = deposits[Int(pick) % deposits.size]
    @bury_in(unit, name_of(unit), century)
  }
}

fn Model.position(self, unit: Unit) -> Size {
  @units.find(unit) else panic("the model has that unit")
}

fn Model.every_unit(self) -> List<Size> { List.filled_by(@units.size, unit => unit) }

fn Model.name(self, unit: Size) -> Text { name_of(@units[unit]) }

pub fn digits_of(context: Context) -> Text { "{context.number}".pad_start(context.width, '0') }

pub fn name_of(unit: Unit) -> Text {
  match unit {
    :deposit(letter) => "{letter}"
    :pit(number) => "pit {number}"
    :context(context) if context.is_cut => "cut {digits_of(context)}"
    :context(context) => digits_of(context)
  }
}

fn date_text(century: Int) -> Text {
  if century < 0 { "{-century}00 BC" } else { "AD {century}00" }
}

pub fn Model.finds_csv(self) -> Text {
  lines = @pots.map(pot => "{pot.label},pot {pot.bag},{date_text(pot.century)}\n")
  "deposit,object,earliest\n{lines.join("")}"
}

fn Model.is_directly_after(self, later: Size, older: Size) -> Bool {
  @is_after[later][older]
    and not @every_unit().any(middle => @is_after[later][middle] and @is_after[middle][older])
}

// What a unit's two cells of dating may say. There's a choice only if finds tie.
fn Model.datings(self, unit: Size) -> List<Text> {
  if @pots.is_empty() { return [""] }
  binding = @pots.filter(pot => pot.unit == unit or @is_after[unit][pot.unit])
  latest = binding.map(pot => pot.century).max() else return ["-|-"]
  var reasons = binding.filter(pot => pot.century == latest)
  if reasons.any(pot => pot.unit == unit) { reasons.retain(pot => pot.unit == unit) }
  reasons.map(pot => "{date_text(latest)}|pot {pot.bag} in {@name(pot.unit)}")
}

fn cells_of(line: Str) -> List<Text> {
  line.split_text("  ").filter(cell => not cell.is_blank()).map(cell => "{cell.trim()}")
}

pub fn Model.expect_table(self, printed: Str) {
  rows = printed.lines()[1..].map(line => cells_of(line))
  names = @every_unit().map(unit => @name(unit))
  expect rows.map(row => row[0]).sorted() == names.sorted()

  listed = rows.filter_map(row => names.find(row[0]))
  for position, unit in listed {
    row = rows[position]
    expect not listed[..=position].any(above => @is_after[unit][above])

    direct = listed.filter(older => @is_directly_after(unit, older)).map(older => @name(older))
    expect row[row.size - 1] == if direct.is_empty() { "-" } else { direct.join(", ") }
    expect @datings(unit).has(row[1..row.size - 1].join("|"))
  }
}

fn names_a_cut(name: Str) -> Bool { name.starts_with("pit ") or name.starts_with("cut ") }

// The deposits that a unit is directly after, looking through any cuts.
fn Model.looked_through(self, unit: Size) -> List<Size> {
  @every_unit()
    .filter(older => @is_directly_after(unit, older))
    .flat_map(older => if names_a_cut(@name(older)) { @looked_through(older) } else { [older] })
}

// `whole` is the table that's printed without --no-cuts.
pub fn Model.expect_table_without_cuts(self, whole: Str, printed: Str) {
  var rows = whole.lines().map(line => cells_of(line)).filter(row => not names_a_cut(row[0]))
  names = @every_unit().map(unit => @name(unit))
  listed = rows[1..].filter_map(row => names.find(row[0]))
  for position, unit in listed {
    reached = @looked_through(unit)
    direct = listed
      .filter(older => reached.has(older) and not reached.any(other => @is_after[other][older]))
      .map(older => @name(older))

    edit row = rows[position + 1]
    row[row.size - 1] = if direct.is_empty() { "-" } else { direct.join(", ") }
  }

  expect printed.lines().map(line => cells_of(line)) == rows
}

const letters = "ABCDEF."
const gap = 6

type Soil = Int where 0 <= it <= gap  // a position in `letters`

// A wall of layers as columns, each from the top down. Walls with pits are made in site/.
type Columns = List<[Soil; 4]>

fn letter_of(soil: Soil) -> Char { Char(letters[soil]) }

fn wall_text(columns: Columns) -> Text {
  List.filled_by(4, y => columns.map(column => "{letter_of(column[y])}").join("")).join("\n")
}

fn model_of(columns: Columns) -> Model {
  var units = Set<Unit>(), links = Set<Link>()
  for column in columns {
    for y, upper in column {
      if upper == gap { continue }
      units.add(:deposit(letter_of(upper)))
      if column.get(y + 1) is some(lower) and lower != upper and lower != gap {
        links.add(Link { later: :deposit(letter_of(upper)), older: :deposit(letter_of(lower)) })
      }
    }
  }

  Model.new(units.keys(), links)
}

fn expect_as_modeled(columns: Columns, finds: [(u8, Century)]) {
  var model = model_of(columns)
  if model.units.is_empty() { return }

  sequence = Sequence.of(Contacts.of(Drawing.read(wall_text(columns)))) catch Contradiction(_) {
    expect model.every_unit().any(unit => model.is_after[unit][unit])
    return
  }

  model.bury(finds)
  model.expect_table(report.sequence_table(sequence, read_finds(model.finds_csv(), sequence.units)))
}

test "any wall of layers matches the model" (columns: Columns, finds: List<(u8, Century)>) {
  expect_as_modeled(columns, finds)
}

// Most walls that are drawn at random contradict themselves, and these never do.
test "a wall whose layers are in order matches the model" (
  columns: Columns,
  finds: List<(u8, Century)>,
) {
  var orderly = copy columns
  for edit column in orderly { column.sort() }
  expect_as_modeled(orderly, finds)
}
