// Lays out the sequence and its dates as a table.
import unicode
import ./dating { limiting_finds }
import ./finds { Find }
import ./sequence { Sequence }
import ./years { year_text }

const nothing = "-"

fn links_cell(sequence: Sequence, rank: Size) -> Text {
  latest_first = sequence.order.below[rank].sorted().reversed()
  if latest_first.is_empty() { return nothing }
  latest_first.map(older => sequence.units[older].label()).join(", ")
}

fn date_cells(sequence: Sequence, finds: [Find], limit: Size?) -> List<Text> {
  if finds.is_empty() { return [] }
  index = limit else return [nothing, nothing]
  find = finds[index]
  [year_text(find.earliest), "{find.object} in {sequence.units[find.unit].label()}"]
}

// Has a row for each unit, above the rows of all that are older. With no finds, it has no dates.
// The links come last, where one long list doesn't pad every other row.
pub fn sequence_table(sequence: Sequence, finds: [Find]) -> Text {
  header: List<Text> = if finds.is_empty() {
    ["Unit", "Directly after"]
  } else {
    ["Unit", "Not before", "Because of", "Directly after"]
  }

  limits = limiting_finds(sequence.order, finds)
  var rows: List<List<Text>> = [header]
  for rank, unit in reverse sequence.units {
    var row: List<Text> = [unit.label()]
    row.append(date_cells(sequence, finds, limits[rank]))
    row.push(links_cell(sequence, rank))
    rows.push(row)
  }

  unicode.format_table(rows, [])
}
