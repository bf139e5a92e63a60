// Lays out the sequence and its dates as a table.
import unicode
import ./dating { limiting_finds }
import ./finds { Find }
import ./sequence { Sequence }
import ./stratigraphy { Unit }
import ./years { year_text }

const nothing = "-"

// `limit` is the position of the find that dates the unit, and `links` are the ranks of the units
// that it's directly after.
data Row { rank: Size, limit: Size?, links: List<Size> }

spec fn is_deposit(unit: Unit) -> Bool {
  unit is :deposit(_) or (unit is :context(context) and not context.is_cut)
}

// Whether `older` is a deposit that came before `later`, with no other deposit between them.
spec fn is_previous_deposit(sequence: Sequence, later: Int, older: Int) -> Bool {
  sequence.order.is_after(later, older)
    and is_deposit(sequence.units[older])
    and not any middle in 0..sequence.units.size {
      is_deposit(sequence.units[middle])
        and sequence.order.is_after(later, middle)
        and sequence.order.is_after(middle, older)
    }
}

fn rows_of(sequence: Sequence, finds: [Find], no_cuts: Bool) -> List<Row> {
  // Every deposit has a row, and so does every cut unless they're left out. The order is the same.
  claim every row in result { row.rank < sequence.units.size }
  claim every rank, unit in sequence.units {
    result.any(row => row.rank == rank) == (is_deposit(unit) or not no_cuts)
  }

  claim every second in 0..result.size, first in 0..second {
    result[first].rank > result[second].rank
  }

  // Leaving the cuts out doesn't change which find dates a unit.
  claim every row in result { row.limit == limiting_finds(sequence.order, finds)[row.rank] }

  claim if not no_cuts {
    every row in result { row.links == sequence.order.below[row.rank] }
  }

  // Without the cuts, no link leads to one, and none is redundant or missing.
  claim if no_cuts {
    every row in result, older: Size {
      row.links.has(older) == is_previous_deposit(sequence, row.rank, older)
    }
  }

  limits = limiting_finds(sequence.order, finds)
  is_shown = sequence.units.map(unit => not (no_cuts and unit.is_cut()))
  shown = if no_cuts { sequence.order.among(is_shown) } else { sequence.order }

  var rows = List<Row>()
  for rank in reverse 0..sequence.units.size {
    if is_shown[rank] {
      rows.push(Row { rank, limit: limits[rank], links: shown.below[rank] })
    }
  }

  rows
}

fn links_cell(sequence: Sequence, links: [Size]) -> Text {
  latest_first = links.sorted().reversed()
  if latest_first.is_empty() { return nothing }
  latest_first.map(older => sequence.units[older].label()).join(", ")
}

fn date_cells(sequence: Sequence, finds: [Find], limit: Size?) -> List<Text> {
  if finds.is_empty() { return [] }
  index = limit else return [nothing, nothing]
  find = finds[index]
  [year_text(find.earliest), "{find.object} in {sequence.units[find.unit].label()}"]
}

// Has a row for each unit, or with `no_cuts` for each deposit, above the rows of all that are
// older. With no finds, it has no dates.
// The links come last, where one long list doesn't pad every other row.
pub fn sequence_table(sequence: Sequence, finds: [Find], no_cuts: Bool = false) -> Text {
  header: List<Text> = if finds.is_empty() {
    ["Unit", "Directly after"]
  } else {
    ["Unit", "Not before", "Because of", "Directly after"]
  }

  var lines: List<List<Text>> = [header]
  for row in rows_of(sequence, finds, no_cuts) {
    var cells: List<Text> = [sequence.units[row.rank].label()]
    cells.append(date_cells(sequence, finds, row.limit))
    cells.push(links_cell(sequence, row.links))
    lines.push(cells)
  }

  unicode.format_table(lines, [])
}
