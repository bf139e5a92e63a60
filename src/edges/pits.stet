// The last stages of tracing: giving each finished line to a pit, and then each of its cells.
part of edges

// The pit that each numbered line belongs to.
fn Lines.pits(edit self, marks: Marks) -> Map<Line, Int> {
  var pits = Map<Line, Int>()
  for start, number in marks.numbers {
    pit = pits.get_or_insert(@at(start), number.pit)
    if pit != number.pit {
      fail EdgeError.two_numbers(place_of(marks.wall, start), pit, number.pit)
    }
  }

  // Whether a side was right to end on its tag depends on whose the edges beside it are.
  @check_sides_that_share_a_tag(marks, pits)
  @check_sides_alone_over_a_tag(marks, pits)
  pits
}

// The next side that's met in going from this one into its pit.
fn next_side_inward(wall: Drawing, side: Side, start: Spot) -> (Side, Spot)? {
  var spot = start.inward(side)
  while 0 <= spot.x < wall.rows[spot.y].cells.size {
    if side_at(wall, spot) is some(next) { return (next, spot) }
    spot = spot.inward(side)
  }

  none
}

// Sides that end on one number have to be one pit's. Going into a pit, the next side is either its
// own far side or the near side of a later pit, so anything else shows that they aren't.
fn Lines.check_sides_that_share_a_tag(edit self, marks: Marks, pits: Map<Line, Int>) {
  for start, number in marks.numbers {
    ending = number.sides_over.filter(over => not number.is_passed_by(over))
    if ending.size < 2 { continue }
    for over in ending {
      (next_side, next_spot) = next_side_inward(marks.wall, over.side, over.spot) else continue
      next_pit = pits.get(@at(next_spot)) else continue
      is_own_far_side = next_pit == number.pit and next_side == over.side.opposite()
      is_later_near_side = next_pit != number.pit and next_side == over.side
      if not is_own_far_side and not is_later_near_side {
        fail EdgeError.number_under_sides_of_two_pits(place_of(marks.wall, start))
      }
    }
  }
}

// A number with one side over it may be all that's left of a floor. So that side mustn't be able to
// go on down as another pit's, which it can unless that pit's edge comes down from another mark.
fn Lines.check_sides_alone_over_a_tag(edit self, marks: Marks, pits: Map<Line, Int>) {
  for start, number in marks.numbers {
    [over] = number.sides_over else continue
    onward = over.onward else continue
    if @reached.has(onward) { continue }
    if pits.get(@at(onward)) is some(pit) and pit != number.pit {
      fail EdgeError.side_of_two_pits(place_of(marks.wall, start))
    }
  }
}

// Gives each cell of an edge its pit. Every line needs a number, and every number a line.
fn Lines.edges(edit self, marks: Marks, pits: Map<Line, Int>) -> Map<Spot, Edge> {
  var edges = Map<Spot, Edge>(), drawn_lines = Set<Line>()
  for y, row in marks.wall.rows {
    for x, cell in row.cells {
      spot = Spot { y, x }
      mark = match cell {
        :mark(drawn) => drawn
        :digit(_) if not marks.tags.has(spot) => Mark.floor
        else => continue
      }

      line = @at(spot)
      pit = pits.get(line) else fail EdgeError.no_number(place_of(marks.wall, spot))
      edges[spot] = Edge { pit, mark }
      drawn_lines.add(line)
    }
  }

  for start, _ in marks.numbers {
    if not drawn_lines.has(@at(start)) { fail EdgeError.stray_number(place_of(marks.wall, start)) }
  }

  edges
}
