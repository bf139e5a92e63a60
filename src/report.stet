// Lays out the sequence and its dates as a table.
import unicode
import ./dating { limiting_finds }
import ./finds { Find }
import ./sequence { Sequence }
import ./years { year_text }

const nothing = "-"

fn links_cell(sequence: Sequence, rank: Size) -> Text {
  latest_first = sequence.order.below[rank].sorted().reversed()
  if latest_first.is_empty() { return nothing }
  latest_first.map(older => sequence.units[older].label()).join(", ")
}

fn date_cells(sequence: Sequence, find: Find) -> List<Text> {
  [year_text(find.earliest), "{find.object} in {sequence.units[find.unit].label()}"]
}

// Has a row for each unit, above the rows of all that are older. With no finds, it has no dates.
pub fn sequence_table(sequence: Sequence, finds: [Find]) -> Text {
  var header: List<Text> = ["Unit", "Directly after"]
  if not finds.is_empty() { header.append(["Not before", "Because of"]) }

  limits = limiting_finds(sequence.order, finds)
  var rows: List<List<Text>> = [header]
  for rank, unit in reverse sequence.units {
    var row: List<Text> = [unit.label(), links_cell(sequence, rank)]
    if limits[rank] is some(index) {
      row.append(date_cells(sequence, finds[index]))
    } else if not finds.is_empty() {
      row.append([nothing, nothing])
    }

    rows.push(row)
  }

  unicode.format_table(rows, [])
}
