// Where a wall shows only one side of a pit, the soil that runs inward from that side is its fill.
part of contacts

// Whether all of the pit's side marks in this row's wall are on the one side.
spec fn is_one_sided(wall: Drawing, edges: Map<Spot, Edge>, y: Int, pit: Int, side: Side) -> Bool {
  every spot, edge in edges {
    if edge.pit == pit and wall.is_same_wall(y, spot.y) and edge.mark.side() is some(other) {
      other == side
    }
  }
}

// Whether this cell is on the fill's hand of a side mark, with only soil from the mark up to it.
spec fn is_in_reach(wall: Drawing, mark: Spot, side: Side, x: Int) -> Bool {
  Spot { y, x: start } = mark
  match side {
    :left => start < x and every column in start + 1..=x { wall.at(y, column) is :soil(_) }
    :right => x < start and every column in x..start { wall.at(y, column) is :soil(_) }
  }
}

spec fn reaches(wall: Drawing, mark: Spot, side: Side, unit: Unit) -> Bool {
  unit is :deposit(letter) and wall.rows.get(mark.y) is some(row) and any x in 0..row.cells.size {
    row.cells[x] == :soil(letter) and is_in_reach(wall, mark, side, x)
  }
}

// Whether the link's older unit is a one-sided pit, whose side mark here reaches the later one.
spec fn is_fill_from(wall: Drawing, edges: Map<Spot, Edge>, mark: Spot, link: Link) -> Bool {
  edges.get(mark) is some(edge)
    and link.older == :pit(edge.pit)
    and edge.mark.side() is some(side)
    and is_one_sided(wall, edges, mark.y, edge.pit, side)
    and reaches(wall, mark, side, link.later)
}

spec fn is_one_sided_fill(wall: Drawing, edges: Map<Spot, Edge>, link: Link) -> Bool {
  any spot, _ in edges { is_fill_from(wall, edges, spot, link) }
}

// Puts the unbroken run of soil on the fill's hand of a side mark after its pit.
fn Contacts.note_reached(edit self, wall: Drawing, mark: Spot, side: Side, pit: Int) {
  require 0 <= mark.y < wall.rows.size
  claim identical(@units, old @units)
  claim every link: Link {
    @links.has(link)
      == ((old @links).has(link)
        or (link.older == :pit(pit) and reaches(wall, mark, side, link.later)))
  }

  Spot { y, x: start } = mark
  var x = start + side.inward
  while wall.at(y, x) is :soil(letter) {
    invariant x - side.inward == start or is_in_reach(wall, mark, side, x - side.inward)
    invariant every link: Link {
      if (old @links).has(link) {
        @links.has(link)
      } else {
        not @links.has(link) or (link.older == :pit(pit) and reaches(wall, mark, side, link.later))
      }
    }

    invariant every done in min(start, x) + 1..max(start, x) {
      if wall.at(y, done) is :soil(passed) {
        @links.has(Link { later: :deposit(passed), older: :pit(pit) })
      }
    }

    @note(Link { later: :deposit(letter), older: :pit(pit) }, wall.place(y, x))
    x += side.inward
  }
}

// A side that a pit shows in a wall, which is known by its top row.
data ShownSide { top: Size, pit: Int, side: Side }

fn shown_sides(tops: [Size], edges: Map<Spot, Edge>) -> Set<ShownSide> {
  claim every spot, edge in edges {
    if edge.mark.side() is some(side) {
      tops.get(spot.y) is some(top) and result.has(ShownSide { top, pit: edge.pit, side })
    }
  }

  claim every shown in result {
    any spot, edge in edges {
      tops.get(spot.y) == shown.top and edge.pit == shown.pit and edge.mark.side() == shown.side
    }
  }

  var sides = Set<ShownSide>()
  for spot, edge in edges {
    side = edge.mark.side() else continue
    sides.add(ShownSide { top: tops[spot.y], pit: edge.pit, side })
  }

  sides
}

// Each wall is judged alone, since a pit in a trench's corner shows one side in each of two.
fn Contacts.note_one_sided_fill(edit self, wall: Drawing, edges: Map<Spot, Edge>) {
  claim identical(@units, old @units)
  claim every link: Link {
    @links.has(link) == ((old @links).has(link) or is_one_sided_fill(wall, edges, link))
  }

  tops = wall.wall_tops()
  shown = shown_sides(tops, edges)
  for spot, edge in edges {
    invariant every link: Link {
      @links.has(link)
        == ((old @links).has(link) or any done, _ in edges {
          not _rest.has(done) and is_fill_from(wall, edges, done, link)
        })
    }

    side = edge.mark.side() else continue
    far_side = ShownSide { top: tops[spot.y], pit: edge.pit, side: side.opposite() }
    prove is_one_sided(wall, edges, spot.y, edge.pit, side) == not shown.has(far_side)
    if not shown.has(far_side) { @note_reached(wall, spot, side, edge.pit) }
  }
}
