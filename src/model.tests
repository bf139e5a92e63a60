// Compares the whole report with a slow model that's written from the spec's words.
import ./contacts { Contacts }
import ./drawing { Drawing }
import ./finds { read_finds }
import ./report
import ./sequence { Contradiction, Sequence }

const letters = "ABCDEF"
const gap = 6

type Soil = Int where 0 <= it <= gap  // a position in `letters`, or a gap
type Deposit = Int where 0 <= it < gap
type Century = Int where -3 <= it <= 3 and it != 0

// The wall as columns, each from the top down.
type Columns = List<[Soil; 4]>

fn name(soil: Soil) -> Text {
  if soil == gap { "." } else { "{Char(letters[soil])}" }
}

fn wall_text(columns: Columns) -> Text {
  List.filled_by(4, y => columns.map(column => name(column[y])).join("")).join("\n")
}

// Every pair (later, older).
fn known_order(columns: Columns) -> Set<(Int, Int)> {
  var pairs = Set<(Int, Int)>()
  for column in columns {
    for y in 0..3 {
      (upper, lower) = (column[y], column[y + 1])
      if upper != lower and upper != gap and lower != gap { pairs.add((upper, lower)) }
    }
  }

  for middle in 0..gap {
    for later in 0..gap {
      for older in 0..gap {
        if pairs.has((later, middle)) and pairs.has((middle, older)) { pairs.add((later, older)) }
      }
    }
  }

  pairs
}

fn date_text(century: Int) -> Text {
  if century < 0 { "{-century}00 BC" } else { "AD {century}00" }
}

fn cells_of(line: Str) -> List<Text> {
  line.split_text("  ").filter(cell => not cell.is_blank()).map(cell => "{cell.trim()}")
}

fn expect_as_modeled(columns: Columns, offered: [(Deposit, Century)]) {
  drawn = List.filled_by(gap, soil => soil).filter(soil => columns.any(column => column.has(soil)))
  if drawn.is_empty() { return }

  order = known_order(columns)
  sequence = Sequence.of(Contacts.of(Drawing.read(wall_text(columns)))) catch Contradiction(_) {
    expect drawn.any(soil => order.has((soil, soil)))
    return
  }

  finds = offered.filter(((soil, _)) => drawn.has(soil))
  lines = finds.map(((soil, century)) => "{name(soil)},pot {century},{date_text(century)}\n")
  register = read_finds("deposit,object,earliest\n{lines.join("")}", sequence.units)
  rows = report.sequence_table(sequence, register).lines()[1..].map(line => cells_of(line))
  listed = rows.map(row => letters.find(row[0][0]) else panic("a row starts with its letter"))
  expect listed.sorted() == drawn

  for position, unit in listed {
    row = rows[position]
    expect not listed[..=position].any(above => order.has((unit, above)))

    direct = listed.filter(older => {
      order.has((unit, older))
        and not drawn.any(middle => order.has((unit, middle)) and order.has((middle, older)))
    })

    expect row[row.size - 1]
      == if direct.is_empty() { "-" } else { direct.map(soil => name(soil)).join(", ") }

    binding = finds.filter(((soil, _)) => soil == unit or order.has((unit, soil)))
    if binding.map(((_, century)) => century).max() is some(latest) {
      expect row[1] == date_text(latest)
      expect binding.any(((soil, century)) => {
        century == latest and row[2] == "pot {century} in {name(soil)}"
      })
    } else {
      expect row[1..row.size - 1].join(" ") == if finds.is_empty() { "" } else { "- -" }
    }
  }
}

test "any wall of layers matches the model" (columns: Columns, finds: List<(Deposit, Century)>) {
  expect_as_modeled(columns, finds)
}

// Most walls that are drawn at random contradict themselves, and these never do.
test "so does an orderly one" (columns: Columns, finds: List<(Deposit, Century)>) {
  var orderly = copy columns
  for edit column in orderly { column.sort() }
  expect_as_modeled(orderly, finds)
}
