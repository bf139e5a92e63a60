// Two cells that touch are ordered by which is on top, or by which is inside a pit's edge.
part of contacts

// Where a cell's neighbor is.
type Direction = left | right | above | below

table opposite(direction: Direction) -> Direction {
  :left  => :right
  :right => :left
  :above => :below
  :below => :above
}

// How a neighbor's age compares with a cell's own.
type Age = later | older | unknown

// What's inside a pit is later than it, and what's outside was cut by it. A wall may overhang, so
// it says nothing about what's above or below it.
table age_beside_edge(mark: Mark, direction: Direction) -> Age {
  :left_wall or :left_slope             | :right => :later
  :left_wall or :left_slope             | :left  => :older
  :right_wall or :right_slope           | :left  => :later
  :right_wall or :right_slope           | :right => :older
  :left_slope or :floor or :right_slope | :above => :later
  :left_slope or :floor or :right_slope | :below => :older
  _                                     | _      => :unknown
}

table age_beside_soil(direction: Direction) -> Age {
  :above          => :later
  :below          => :older
  :left or :right => :unknown
}

table inverse(age: Age) -> Age {
  :later   => :older
  :older   => :later
  :unknown => :unknown
}

fn age_of_neighbor(feature: Feature, neighbor: Feature, direction: Direction) -> Age {
  match (feature, neighbor) {
    (:soil(_), :soil(_)) => age_beside_soil(direction)
    (:edge(edge), :soil(_)) => age_beside_edge(edge.mark, direction)
    (:soil(_), :edge(edge)) => inverse(age_beside_edge(edge.mark, opposite(direction)))
    (:edge(edge), :edge(other)) => {
      // Pits that are back to back each have the other outside, which shows nothing.
      age = age_beside_edge(edge.mark, direction)
      if age == inverse(age_beside_edge(other.mark, opposite(direction))) { age } else { :unknown }
    }
  }
}

spec fn faces_inward(mark: Mark, direction: Direction) -> Bool {
  match mark {
    :left_wall => direction is :right
    :left_slope => direction is :right | :above
    :floor => direction is :above
    :right_slope => direction is :left | :above
    :right_wall => direction is :left
  }
}

// A pit is to the right of its left side, and to the left of its right side.
claim every mark: Mark {
  (mark.side() == Side.left) == faces_inward(mark, :right)
    and (mark.side() == Side.right) == faces_inward(mark, :left)
}

// The order, if any, that's shown by two cells that touch.
fn link_between(feature: Feature, neighbor: Feature, direction: Direction) -> Link? {
  // Of two deposits, the upper is the later, and those that are side by side get no order.
  claim if feature is :soil(letter) and neighbor is :soil(other) {
    match direction {
      _ if letter == other => result is none
      :left | :right => result is none
      :below => result == Link { later: :deposit(letter), older: :deposit(other) }
      :above => result == Link { later: :deposit(other), older: :deposit(letter) }
    }
  }

  // A pit is earlier than the soil that's inside its edge, and later than the soil that's outside.
  claim if feature is :edge(edge) and neighbor is :soil(letter) {
    if faces_inward(edge.mark, direction) {
      result == Link { later: :deposit(letter), older: :pit(edge.pit) }
    } else if faces_inward(edge.mark, opposite(direction)) {
      result == Link { later: :pit(edge.pit), older: :deposit(letter) }
    } else {
      result is none
    }
  }

  if feature.unit() == neighbor.unit() { return none }
  match age_of_neighbor(feature, neighbor, direction) {
    :later => Link { later: neighbor.unit(), older: feature.unit() }
    :older => Link { later: feature.unit(), older: neighbor.unit() }
    :unknown => none
  }
}

// A contact reads the same from either cell, so it's enough to look right and down.
claim every first: Feature, second: Feature {
  link_between(first, second, :right) == link_between(second, first, :left)
    and link_between(first, second, :below) == link_between(second, first, :above)
}

// Whether a cell shows this link, with the cell on its right or the one below it.
spec fn touches(row: [Feature?], row_below: [Feature?], x: Int, link: Link) -> Bool {
  row.get(x) is some(some(feature))
    and ((row.get(x + 1) is some(some(next)) and link_between(feature, next, :right) == link)
      or (row_below.get(x) is some(some(under)) and link_between(feature, under, :below) == link))
}

spec fn Contacts.has_touching(self, row: [Feature?], row_below: [Feature?]) -> Bool {
  every link: Link {
    every x in 0..row.size {
      if touches(row, row_below, x, link) { @links.has(link) }
    }
  }
}

fn Contacts.note_touching(edit self, line: Int, row: [Feature?], row_below: [Feature?]) {
  claim every unit: Unit {
    @units.has(unit) == ((old @units).has(unit) or any x in 0..row.size { unit_in(row, x) == unit })
  }

  claim every link: Link {
    @links.has(link)
      == ((old @links).has(link) or any x in 0..row.size { touches(row, row_below, x, link) })
  }

  for x, cell in row {
    invariant every link: Link {
      @links.has(link)
        == ((old @links).has(link) or any done in 0..x { touches(row, row_below, done, link) })
    }

    feature = cell else continue
    place = Place { line, column: x + 1 }
    @units.add(feature.unit())
    if row.get(x + 1) is some(some(next)) and link_between(feature, next, :right) is some(link) {
      @note(link, place)
    }

    if row_below.get(x) is some(some(next)) and link_between(feature, next, :below) is some(link) {
      @note(link, place)
    }
  }
}
