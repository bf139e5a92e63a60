// Lays out the sequence as a table.
import unicode
import ./sequence { Sequence }

const nothing = "-"

fn links_cell(sequence: Sequence, rank: Size) -> Text {
  latest_first = sequence.order.below[rank].sorted().reversed()
  if latest_first.is_empty() { return nothing }
  latest_first.map(older => sequence.units[older].label()).join(", ")
}

// Has a row for each unit, above the rows of all that are older.
pub fn sequence_table(sequence: Sequence) -> Text {
  var rows: List<List<Text>> = [["Unit", "Directly after"]]
  for rank, unit in reverse sequence.units { rows.push([unit.label(), links_cell(sequence, rank)]) }
  unicode.format_table(rows, [])
}
