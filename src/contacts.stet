// Finds the contacts in a drawing that put one unit after another.
import ./drawing { Cell, Drawing, Mark, Place, Side }
import ./edges { Edge, Spot, trace_edges }
import ./stratigraphy { Evidence, Link, Unit }

part proofs/contacts

pub data Contacts {
  units: Set<Unit> = Set(),            // in reading order
  links: Map<Link, Evidence> = Map(),  // each with the first evidence for it
}

// Whether at most `length` contacts lead from `later` down to `older`, one after another.
pub spec fn Contacts.has_chain(self, later: Unit, older: Unit, length: Int) -> Bool {
  decreases length

  length > 0
    and (@links.has(Link { later, older }) or any middle: Unit {
      @has_chain(later, middle, length - 1) and @links.has(Link { later: middle, older })
    })
}

pub spec data Chain { length: Int }

// Whether it follows from the contacts that one unit is later than another.
pub spec fn Contacts.shows_after(self, later: Unit, older: Unit) -> Bool {
  any chain: Chain { @has_chain(later, older, chain.length) }
}

// What a cell shows, once the edges are traced.
type Feature = soil(Char) | edge(Edge)

fn Feature.unit(self) -> Unit {
  match self {
    :soil(letter) => :deposit(letter)
    :edge(edge) => :pit(edge.pit)
  }
}

// Where a cell's neighbor is.
type Direction = left | right | above | below

table opposite(direction: Direction) -> Direction {
  :left  => :right
  :right => :left
  :above => :below
  :below => :above
}

// How a neighbor's age compares with a cell's own.
type Age = later | older | unknown

// What's inside a pit is later than it, and what's outside was cut by it. A wall may overhang, so
// it says nothing about what's above or below it.
table age_beside_edge(mark: Mark, direction: Direction) -> Age {
  :left_wall or :left_slope             | :right => :later
  :left_wall or :left_slope             | :left  => :older
  :right_wall or :right_slope           | :left  => :later
  :right_wall or :right_slope           | :right => :older
  :left_slope or :floor or :right_slope | :above => :later
  :left_slope or :floor or :right_slope | :below => :older
  _                                     | _      => :unknown
}

table age_beside_soil(direction: Direction) -> Age {
  :above          => :later
  :below          => :older
  :left or :right => :unknown
}

table inverse(age: Age) -> Age {
  :later   => :older
  :older   => :later
  :unknown => :unknown
}

fn age_of_neighbor(feature: Feature, neighbor: Feature, direction: Direction) -> Age {
  match (feature, neighbor) {
    (:soil(_), :soil(_)) => age_beside_soil(direction)
    (:edge(edge), :soil(_)) => age_beside_edge(edge.mark, direction)
    (:soil(_), :edge(edge)) => inverse(age_beside_edge(edge.mark, opposite(direction)))
    (:edge(edge), :edge(other)) => {
      // Pits that are back to back each have the other outside, which shows nothing.
      age = age_beside_edge(edge.mark, direction)
      if age == inverse(age_beside_edge(other.mark, opposite(direction))) { age } else { :unknown }
    }
  }
}

spec fn faces_inward(mark: Mark, direction: Direction) -> Bool {
  match mark {
    :left_wall => direction is :right
    :left_slope => direction is :right | :above
    :floor => direction is :above
    :right_slope => direction is :left | :above
    :right_wall => direction is :left
  }
}

// A pit is to the right of its left side, and to the left of its right side.
claim every mark: Mark {
  (mark.side() == Side.left) == faces_inward(mark, :right)
    and (mark.side() == Side.right) == faces_inward(mark, :left)
}

// The order, if any, that's shown by two cells that touch.
fn link_between(feature: Feature, neighbor: Feature, direction: Direction) -> Link? {
  // Of two deposits, the upper is the later, and those that are side by side get no order.
  claim if feature is :soil(letter) and neighbor is :soil(other) {
    match direction {
      _ if letter == other => result is none
      :left | :right => result is none
      :below => result == Link { later: :deposit(letter), older: :deposit(other) }
      :above => result == Link { later: :deposit(other), older: :deposit(letter) }
    }
  }

  // A pit is earlier than the soil that's inside its edge, and later than the soil that's outside.
  claim if feature is :edge(edge) and neighbor is :soil(letter) {
    if faces_inward(edge.mark, direction) {
      result == Link { later: :deposit(letter), older: :pit(edge.pit) }
    } else if faces_inward(edge.mark, opposite(direction)) {
      result == Link { later: :pit(edge.pit), older: :deposit(letter) }
    } else {
      result is none
    }
  }

  if feature.unit() == neighbor.unit() { return none }
  match age_of_neighbor(feature, neighbor, direction) {
    :later => Link { later: neighbor.unit(), older: feature.unit() }
    :older => Link { later: feature.unit(), older: neighbor.unit() }
    :unknown => none
  }
}

// A contact reads the same from either cell, so it's enough to look right and down.
claim every first: Feature, second: Feature {
  link_between(first, second, :right) == link_between(second, first, :left)
    and link_between(first, second, :below) == link_between(second, first, :above)
}

spec fn feature_at(wall: Drawing, edges: Map<Spot, Edge>, y: Int, x: Int) -> Feature? {
  if not (0 <= y < wall.rows.size and 0 <= x < wall.rows[y].cells.size) { return none }
  match wall.rows[y].cells[x] {
    :soil(letter) => Feature.soil(letter)
    :mark(_) | :digit(_) => Feature.edge(try edges.get(Spot { y, x }))
    :blank => none
  }
}

spec fn row_at(wall: Drawing, edges: Map<Spot, Edge>, y: Int) -> [Feature?] {
  row = wall.rows.get(y) else return []
  range_list(0, row.cells.size).map(x => feature_at(wall, edges, y, x))
}

spec fn unit_in(row: [Feature?], x: Int) -> Unit? {
  if row.get(x) is some(some(feature)) { feature.unit() } else { none }
}

// Whether a cell shows this link, with the cell on its right or the one below it.
spec fn touches(row: [Feature?], row_below: [Feature?], x: Int, link: Link) -> Bool {
  row.get(x) is some(some(feature))
    and ((row.get(x + 1) is some(some(next)) and link_between(feature, next, :right) == link)
      or (row_below.get(x) is some(some(under)) and link_between(feature, under, :below) == link))
}

spec fn is_side(row: [Feature?], x: Int, side: Side, pit: Unit) -> Bool {
  row.get(x) is some(some(:edge(edge))) and pit == :pit(edge.pit) and edge.mark.side() == side
}

// Whether the pit has a left side here, and no other side from there up to `end`.
spec fn is_open(row: [Feature?], pit: Unit, left: Int, end: Int) -> Bool {
  is_side(row, left, :left, pit) and every x in left + 1..end {
    not is_side(row, x, :left, pit) and not is_side(row, x, :right, pit)
  }
}

// Whether these two sides of the pit face each other, with no other side of it between them.
spec fn spans(row: [Feature?], pit: Unit, left: Int, right: Int) -> Bool {
  is_open(row, pit, left, right) and is_side(row, right, :right, pit)
}

// Whether a cell is the link's later unit, and lies between two facing sides of the older one.
spec fn is_flanked(row: [Feature?], x: Int, link: Link) -> Bool {
  unit_in(row, x) == link.later
    and any left in 0..x, right in x + 1..row.size { spans(row, link.older, left, right) }
}

spec fn is_drawn(row: [Feature?], unit: Unit) -> Bool {
  any x in 0..row.size { unit_in(row, x) == unit }
}

spec fn is_shown(row: [Feature?], row_below: [Feature?], link: Link) -> Bool {
  any x in 0..row.size { touches(row, row_below, x, link) or is_flanked(row, x, link) }
}

// Whether all of the pit's side marks in this row's wall are on the one side.
spec fn is_one_sided(wall: Drawing, edges: Map<Spot, Edge>, y: Int, pit: Int, side: Side) -> Bool {
  every spot, edge in edges {
    if edge.pit == pit and wall.is_same_wall(y, spot.y) and edge.mark.side() is some(other) {
      other == side
    }
  }
}

// Whether this cell is on the fill's hand of a side mark, with only soil from the mark up to it.
spec fn is_in_reach(wall: Drawing, mark: Spot, side: Side, x: Int) -> Bool {
  Spot { y, x: start } = mark
  match side {
    :left => start < x and every column in start + 1..=x { wall.at(y, column) is :soil(_) }
    :right => x < start and every column in x..start { wall.at(y, column) is :soil(_) }
  }
}

spec fn reaches(wall: Drawing, mark: Spot, side: Side, unit: Unit) -> Bool {
  unit is :deposit(letter) and wall.rows.get(mark.y) is some(row) and any x in 0..row.cells.size {
    row.cells[x] == :soil(letter) and is_in_reach(wall, mark, side, x)
  }
}

// Whether the link's older unit is a one-sided pit, whose side mark here reaches the later one.
spec fn is_fill_from(wall: Drawing, edges: Map<Spot, Edge>, mark: Spot, link: Link) -> Bool {
  edges.get(mark) is some(edge)
    and link.older == :pit(edge.pit)
    and edge.mark.side() is some(side)
    and is_one_sided(wall, edges, mark.y, edge.pit, side)
    and reaches(wall, mark, side, link.later)
}

spec fn is_one_sided_fill(wall: Drawing, edges: Map<Spot, Edge>, link: Link) -> Bool {
  any spot, _ in edges { is_fill_from(wall, edges, spot, link) }
}

spec fn Contacts.has_touching(self, row: [Feature?], row_below: [Feature?]) -> Bool {
  every link: Link {
    every x in 0..row.size {
      if touches(row, row_below, x, link) { @links.has(link) }
    }
  }
}

spec fn Contacts.has_fill_in_order(self, row: [Feature?]) -> Bool {
  every right in 0..row.size, left in 0..right, x in left + 1..right {
    if unit_in(row, right) is some(pit)
        and spans(row, pit, left, right)
        and unit_in(row, x) is some(unit) {
      unit == pit or @shows_after(unit, pit)
    }
  }
}

fn features_in_row(wall: Drawing, edges: Map<Spot, Edge>, y: Size) -> List<Feature?> {
  claim result == row_at(wall, edges, y)

  row = wall.rows.get(y) else return []
  List.filled_by(row.cells.size, x => match row.cells[x] {
    :soil(letter) => some(Feature.soil(letter))
    :mark(_) | :digit(_) => edges.get(Spot { y, x }).map(edge => Feature.edge(edge))
    :blank => none
  })
}

fn Contacts.note(edit self, link: Link, place: Place) {
  if not @links.has(link) { @links[link] = Evidence { link, source: :drawing(place) } }
}

fn Contacts.note_touching(edit self, line: Int, row: [Feature?], row_below: [Feature?]) {
  claim every unit: Unit {
    @units.has(unit) == ((old @units).has(unit) or any x in 0..row.size { unit_in(row, x) == unit })
  }

  claim every link: Link {
    @links.has(link)
      == ((old @links).has(link) or any x in 0..row.size { touches(row, row_below, x, link) })
  }

  for x, cell in row {
    invariant every link: Link {
      @links.has(link)
        == ((old @links).has(link) or any done in 0..x { touches(row, row_below, done, link) })
    }

    feature = cell else continue
    place = Place { line, column: x + 1 }
    @units.add(feature.unit())
    if row.get(x + 1) is some(some(next)) and link_between(feature, next, :right) is some(link) {
      @note(link, place)
    }

    if row_below.get(x) is some(some(next)) and link_between(feature, next, :below) is some(link) {
      @note(link, place)
    }
  }
}

// All that's between a pit's two sides is later than it, even what doesn't touch the edge or rest
// on other fill, as where the floor wasn't reached.
fn Contacts.note_enclosed(edit self, line: Int, row: [Feature?]) {
  claim identical(@units, old @units)
  claim adds_only_fill(old self, self, row)
  claim has_heirs(self, row, row.size)

  var passed = List<(Unit, Size)>()  // each with its column
  var open_pits = Map<Int, Size>()   // each with the column of its nearest left side
  for x, cell in row {
    invariant every entry in passed { entry.1 < x and unit_in(row, entry.1) == entry.0 }
    invariant every pit, left in open_pits { left < x and is_open(row, :pit(pit), left, x) }
    invariant every done in 0..x {
      if unit_in(row, done) is some(unit) {
        passed.has((unit, done)) or has_heir(self, row, done, x - 1)
      }
    }

    invariant every left in 0..x {
      if unit_in(row, left) is some(:pit(pit)) and is_open(row, :pit(pit), left, x) {
        open_pits.get(pit) == left
      }
    }

    feature = cell else continue
    if feature is :edge(edge) and edge.mark.side() == Side.left {
      open_pits[edge.pit] = x
    } else if feature is :edge(edge) and edge.mark.side() == Side.right {
      // Pits that began inside this one stay open. If one ends outside it, that's a contradiction.
      if open_pits.swap_remove(edge.pit) is some(left) {
        @note_fill(line, edit passed, edge.pit, left)
      }
    }

    passed.push((feature.unit(), x))
  }
}

// Takes all that's beyond the pit's left side out of `passed`. From here on the pit stands for
// those, since they're later than it.
fn Contacts.note_fill(edit self, line: Int, edit passed: List<(Unit, Size)>, pit: Int, left: Size) {
  claim identical(@units, old @units)
  proved require is_left_to_right(passed)
  claim passed.is_prefix_of(old passed)
  claim every link: Link {
    if (old @links).has(link) { @links.has(link) }
  }

  claim every link: Link {
    if @links.has(link) and not (old @links).has(link) {
      link.older == :pit(pit)
        and any entry in old passed { entry.0 == link.later and entry.1 > left }
    }
  }

  claim every entry in old passed {
    if entry.1 <= left {
      passed.has(entry)
    } else {
      entry.0 == :pit(pit) or @links.has(Link { later: entry.0, older: :pit(pit) })
    }
  }

  outside = (passed.find_last_where(((_, x)) => x <= left) else -1) + 1
  for (unit, x) in passed[outside..] {
    if unit != :pit(pit) {
      @note(Link { later: unit, older: :pit(pit) }, Place { line, column: x + 1 })
    }
  }

  passed.truncate(outside)
}

// Puts the unbroken run of soil on the fill's hand of a side mark after its pit.
fn Contacts.note_reached(edit self, wall: Drawing, mark: Spot, side: Side, pit: Int) {
  require 0 <= mark.y < wall.rows.size
  claim identical(@units, old @units)
  claim every link: Link {
    @links.has(link)
      == ((old @links).has(link)
        or (link.older == :pit(pit) and reaches(wall, mark, side, link.later)))
  }

  Spot { y, x: start } = mark
  var x = start + side.inward
  while wall.at(y, x) is :soil(letter) {
    invariant x - side.inward == start or is_in_reach(wall, mark, side, x - side.inward)
    invariant every link: Link {
      if (old @links).has(link) {
        @links.has(link)
      } else {
        not @links.has(link) or (link.older == :pit(pit) and reaches(wall, mark, side, link.later))
      }
    }

    invariant every done in min(start, x) + 1..max(start, x) {
      if wall.at(y, done) is :soil(passed) {
        @links.has(Link { later: :deposit(passed), older: :pit(pit) })
      }
    }

    @note(Link { later: :deposit(letter), older: :pit(pit) }, wall.place(y, x))
    x += side.inward
  }
}

// A side that a pit shows in a wall, which is known by its top row.
data ShownSide { top: Size, pit: Int, side: Side }

fn shown_sides(tops: [Size], edges: Map<Spot, Edge>) -> Set<ShownSide> {
  claim every spot, edge in edges {
    if edge.mark.side() is some(side) {
      tops.get(spot.y) is some(top) and result.has(ShownSide { top, pit: edge.pit, side })
    }
  }

  claim every shown in result {
    any spot, edge in edges {
      tops.get(spot.y) == shown.top and edge.pit == shown.pit and edge.mark.side() == shown.side
    }
  }

  var sides = Set<ShownSide>()
  for spot, edge in edges {
    side = edge.mark.side() else continue
    sides.add(ShownSide { top: tops[spot.y], pit: edge.pit, side })
  }

  sides
}

// Each wall is judged alone, since a pit in a trench's corner shows one side in each of two.
fn Contacts.note_one_sided_fill(edit self, wall: Drawing, edges: Map<Spot, Edge>) {
  claim identical(@units, old @units)
  claim every link: Link {
    @links.has(link) == ((old @links).has(link) or is_one_sided_fill(wall, edges, link))
  }

  tops = wall.wall_tops()
  shown = shown_sides(tops, edges)
  for spot, edge in edges {
    invariant every link: Link {
      @links.has(link)
        == ((old @links).has(link) or any done, _ in edges {
          not _rest.has(done) and is_fill_from(wall, edges, done, link)
        })
    }

    side = edge.mark.side() else continue
    far_side = ShownSide { top: tops[spot.y], pit: edge.pit, side: side.opposite() }
    prove is_one_sided(wall, edges, spot.y, edge.pit, side) == not shown.has(far_side)
    if not shown.has(far_side) { @note_reached(wall, spot, side, edge.pit) }
  }
}

fn contacts_in(wall: Drawing, edges: Map<Spot, Edge>) -> Contacts {
  // The units are just those that are drawn.
  claim every unit: Unit {
    result.units.has(unit) == any y in 0..wall.rows.size { is_drawn(row_at(wall, edges, y), unit) }
  }

  // No contact between two cells is missed.
  claim every y in 0..wall.rows.size {
    result.has_touching(row_at(wall, edges, y), row_at(wall, edges, y + 1))
  }

  // All that's between a pit's sides is later than the pit.
  claim every y in 0..wall.rows.size { result.has_fill_in_order(row_at(wall, edges, y)) } by {
    fill_is_in_order(result, row_at(wall, edges, y))
  }

  // A pit is earlier than its fill where a wall shows only one side of it, too.
  claim every link: Link {
    if is_one_sided_fill(wall, edges, link) { result.links.has(link) }
  }

  // Nothing else makes a link.
  claim every link: Link {
    if result.links.has(link) {
      is_one_sided_fill(wall, edges, link) or any y in 0..wall.rows.size {
        is_shown(row_at(wall, edges, y), row_at(wall, edges, y + 1), link)
      }
    }
  }

  var contacts = Contacts {}
  var features = features_in_row(wall, edges, 0)
  for y, row in wall.rows {
    // Each row's features are carried over from the turn before, where it was the row below.
    invariant features == row_at(wall, edges, y)

    // A later row only adds links, so those of the rows that are done stay.
    invariant every done in 0..y {
      contacts.has_touching(row_at(wall, edges, done), row_at(wall, edges, done + 1))
    }

    invariant every done in 0..y {
      has_heirs(contacts, row_at(wall, edges, done), row_at(wall, edges, done).size)
    }

    features_below = features_in_row(wall, edges, y + 1)
    contacts.note_touching(row.line, features, features_below)
    contacts.note_enclosed(row.line, features)
    features = features_below
  }

  contacts.note_one_sided_fill(wall, edges)
  contacts
}

spec fn lies_on(wall: Drawing, y: Int, x: Int, upper: Char, lower: Char) -> Bool {
  wall.rows.get(y) is some(row)
    and row.cells.get(x) == Cell.soil(upper)
    and wall.rows.get(y + 1) is some(row_below)
    and row_below.cells.get(x) == Cell.soil(lower)
}

pub fn Contacts.of(wall: Drawing) -> Contacts {
  claim if trace_edges(wall) returns edges { succeeds and result == contacts_in(wall, edges) }

  // Two deposits are linked just when one lies on the other, so never for being side by side.
  claim if succeeds {
    every upper: Char, lower: Char {
      result.links.has(Link { later: :deposit(upper), older: :deposit(lower) })
        == (upper != lower and any y in 0..wall.rows.size, x in 0..wall.rows[y].cells.size {
          lies_on(wall, y, x, upper, lower)
        })
    }
  }

  contacts_in(wall, trace_edges(wall))
}
