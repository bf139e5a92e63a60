// Finds the contacts in a drawing that put one unit after another.
import ./drawing { Drawing, Mark, Place, Side }
import ./edges { Edge, Spot, trace_edges }

// Something that has a place in the sequence. A pit is the act of digging, apart from its fill.
pub type Unit = deposit(Char) | pit(Int)

pub fn Unit.label(self) -> Text {
  match self {
    :deposit(letter) => "{letter}"
    :pit(number) => "pit {number}"
  }
}

pub data Link { later: Unit, older: Unit }

pub data Contacts {
  units: Set<Unit> = Set(),         // in reading order
  links: Map<Link, Place> = Map(),  // each with the first place that shows it
}

// Whether at most `length` contacts lead from `later` down to `older`, one after another.
pub spec fn Contacts.has_chain(self, later: Unit, older: Unit, length: Int) -> Bool {
  decreases length

  length > 0
    and (@links.has(Link { later, older }) or any middle: Unit {
      @has_chain(later, middle, length - 1) and @links.has(Link { later: middle, older })
    })
}

pub spec data Chain { length: Int }

// Whether it follows from the contacts that one unit is later than another.
pub spec fn Contacts.shows_after(self, later: Unit, older: Unit) -> Bool {
  any chain: Chain { @has_chain(later, older, chain.length) }
}

// What a cell shows, once the edges are traced.
type Feature = soil(Char) | edge(Edge)

fn Feature.unit(self) -> Unit {
  match self {
    :soil(letter) => :deposit(letter)
    :edge(edge) => :pit(edge.pit)
  }
}

// Where a cell's neighbor is.
type Direction = left | right | above | below

table opposite(direction: Direction) -> Direction {
  :left  => :right
  :right => :left
  :above => :below
  :below => :above
}

// How a neighbor's age compares with a cell's own.
type Age = later | older | unknown

// What's inside a pit is later than it, and what's outside was cut by it. A wall may overhang, so
// it says nothing about what's above or below it.
table age_beside_edge(mark: Mark, direction: Direction) -> Age {
  :left_wall or :left_slope             | :right => :later
  :left_wall or :left_slope             | :left  => :older
  :right_wall or :right_slope           | :left  => :later
  :right_wall or :right_slope           | :right => :older
  :left_slope or :floor or :right_slope | :above => :later
  :left_slope or :floor or :right_slope | :below => :older
  _                                     | _      => :unknown
}

table age_beside_soil(direction: Direction) -> Age {
  :above          => :later
  :below          => :older
  :left or :right => :unknown
}

table inverse(age: Age) -> Age {
  :later   => :older
  :older   => :later
  :unknown => :unknown
}

fn age_of_neighbor(feature: Feature, neighbor: Feature, direction: Direction) -> Age {
  match (feature, neighbor) {
    (:soil(_), :soil(_)) => age_beside_soil(direction)
    (:edge(edge), :soil(_)) => age_beside_edge(edge.mark, direction)
    (:soil(_), :edge(edge)) => inverse(age_beside_edge(edge.mark, opposite(direction)))
    (:edge(edge), :edge(other)) => {
      // Pits that are back to back each have the other outside, which shows nothing.
      age = age_beside_edge(edge.mark, direction)
      if age == inverse(age_beside_edge(other.mark, opposite(direction))) { age } else { :unknown }
    }
  }
}

spec fn faces_inward(mark: Mark, direction: Direction) -> Bool {
  match mark {
    :left_wall => direction is :right
    :left_slope => direction is :right | :above
    :floor => direction is :above
    :right_slope => direction is :left | :above
    :right_wall => direction is :left
  }
}

// The order, if any, that's shown by two cells that touch.
fn link_between(feature: Feature, neighbor: Feature, direction: Direction) -> Link? {
  // Of two deposits, the upper is the later, and those that are side by side get no order.
  claim if feature is :soil(letter) and neighbor is :soil(other) {
    match direction {
      _ if letter == other => result is none
      :left | :right => result is none
      :below => result == Link { later: :deposit(letter), older: :deposit(other) }
      :above => result == Link { later: :deposit(other), older: :deposit(letter) }
    }
  }

  // A pit is earlier than the soil that's inside its edge, and later than the soil that's outside.
  claim if feature is :edge(edge) and neighbor is :soil(letter) {
    if faces_inward(edge.mark, direction) {
      result == Link { later: :deposit(letter), older: :pit(edge.pit) }
    } else if faces_inward(edge.mark, opposite(direction)) {
      result == Link { later: :pit(edge.pit), older: :deposit(letter) }
    } else {
      result is none
    }
  }

  if feature.unit() == neighbor.unit() { return none }
  match age_of_neighbor(feature, neighbor, direction) {
    :later => Link { later: neighbor.unit(), older: feature.unit() }
    :older => Link { later: feature.unit(), older: neighbor.unit() }
    :unknown => none
  }
}

// A contact reads the same from either cell, so it's enough to look right and down.
claim every first: Feature, second: Feature {
  link_between(first, second, :right) == link_between(second, first, :left)
    and link_between(first, second, :below) == link_between(second, first, :above)
}

fn features_in_row(wall: Drawing, edges: Map<Spot, Edge>, y: Size) -> List<Feature?> {
  row = wall.rows.get(y) else return []
  List.filled_by(row.cells.size, x => match row.cells[x] {
    :soil(letter) => some(Feature.soil(letter))
    :mark(_) | :digit(_) => edges.get((y, x)).map(edge => Feature.edge(edge))
    :blank => none
  })
}

fn Contacts.note(edit self, link: Link, place: Place) {
  if not @links.has(link) { @links[link] = place }
}

fn Contacts.note_touching(edit self, line: Int, row: [Feature?], row_below: [Feature?]) {
  for x, cell in row {
    feature = cell else continue
    place = Place { line, column: x + 1 }
    @units.add(feature.unit())
    if row.get(x + 1) is some(some(next)) and link_between(feature, next, :right) is some(link) {
      @note(link, place)
    }

    if row_below.get(x) is some(some(next)) and link_between(feature, next, :below) is some(link) {
      @note(link, place)
    }
  }
}

// All that's between a pit's two sides is later than it, even what doesn't touch the edge or rest
// on other fill, as where the floor wasn't reached.
fn Contacts.note_enclosed(edit self, line: Int, row: [Feature?]) {
  var passed = List<(Unit, Size)>()    // each with its column
  var open_pits = List<(Int, Size)>()  // each with the column of its left side
  for x, cell in row {
    feature = cell else continue
    if feature is :edge(edge) and edge.mark.side() == Side.left {
      open_pits.push((edge.pit, x))
    } else if feature is :edge(edge) and edge.mark.side() == Side.right {
      // Pits that began inside this one stay open. If one ends outside it, that's a contradiction.
      if open_pits.find_last_where(open => open.0 == edge.pit) is some(depth) {
        (_, left) = open_pits.remove(depth)
        @note_fill(line, edit passed, edge.pit, left)
      }
    }

    passed.push((feature.unit(), x))
  }
}

// Takes all that's beyond the pit's left side out of `passed`. From here on the pit stands for
// those, since they're later than it.
fn Contacts.note_fill(edit self, line: Int, edit passed: List<(Unit, Size)>, pit: Int, left: Size) {
  outside = (passed.find_last_where(((_, x)) => x <= left) else -1) + 1
  for (unit, x) in passed[outside..] {
    if unit != :pit(pit) {
      @note(Link { later: unit, older: :pit(pit) }, Place { line, column: x + 1 })
    }
  }

  passed.truncate(outside)
}

pub fn Contacts.of(wall: Drawing) -> Contacts {
  edges = trace_edges(wall)
  var contacts = Contacts {}
  var features = features_in_row(wall, edges, 0)
  for y, row in wall.rows {
    features_below = features_in_row(wall, edges, y + 1)
    contacts.note_touching(row.line, features, features_below)
    contacts.note_enclosed(row.line, features)
    features = features_below
  }

  contacts
}
