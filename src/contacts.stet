// Finds the contacts in a drawing that put one unit after another. There are three rules, each
// in a part of its own with the spec functions that state it: two cells that touch, what's between
// a pit's two sides, and the fill of a pit that shows only one.
import ./drawing { Cell, Drawing, Mark, Place, Side }
import ./edges { Edge, Spot, trace_edges }
import ./stratigraphy { Evidence, Link, Unit }

part contacts/touching, contacts/between_sides, contacts/one_sided, proofs/contacts

pub data Contacts {
  units: Set<Unit> = Set(),            // in reading order
  links: Map<Link, Evidence> = Map(),  // each with the first evidence for it
}

fn Contacts.note(edit self, link: Link, place: Place) {
  if not @links.has(link) { @links[link] = Evidence { link, source: :drawing(place) } }
}

// Whether at most `length` contacts lead from `later` down to `older`, one after another.
pub spec fn Contacts.has_chain(self, later: Unit, older: Unit, length: Int) -> Bool {
  decreases length

  length > 0
    and (@links.has(Link { later, older }) or any middle: Unit {
      @has_chain(later, middle, length - 1) and @links.has(Link { later: middle, older })
    })
}

pub spec data Chain { length: Int }

// Whether it follows from the contacts that one unit is later than another.
pub spec fn Contacts.shows_after(self, later: Unit, older: Unit) -> Bool {
  any chain: Chain { @has_chain(later, older, chain.length) }
}

// What a cell shows, once the edges are traced.
type Feature = soil(Char) | edge(Edge)

fn Feature.unit(self) -> Unit {
  match self {
    :soil(letter) => :deposit(letter)
    :edge(edge) => :pit(edge.pit)
  }
}

spec fn feature_at(wall: Drawing, edges: Map<Spot, Edge>, y: Int, x: Int) -> Feature? {
  if not (0 <= y < wall.rows.size and 0 <= x < wall.rows[y].cells.size) { return none }
  match wall.rows[y].cells[x] {
    :soil(letter) => Feature.soil(letter)
    :mark(_) | :digit(_) => Feature.edge(try edges.get(Spot { y, x }))
    :blank => none
  }
}

spec fn row_at(wall: Drawing, edges: Map<Spot, Edge>, y: Int) -> [Feature?] {
  row = wall.rows.get(y) else return []
  range_list(0, row.cells.size).map(x => feature_at(wall, edges, y, x))
}

spec fn unit_in(row: [Feature?], x: Int) -> Unit? {
  if row.get(x) is some(some(feature)) { feature.unit() } else { none }
}

fn features_in_row(wall: Drawing, edges: Map<Spot, Edge>, y: Size) -> List<Feature?> {
  claim result == row_at(wall, edges, y)

  row = wall.rows.get(y) else return []
  List.filled_by(row.cells.size, x => match row.cells[x] {
    :soil(letter) => some(Feature.soil(letter))
    :mark(_) | :digit(_) => edges.get(Spot { y, x }).map(edge => Feature.edge(edge))
    :blank => none
  })
}

spec fn is_drawn(row: [Feature?], unit: Unit) -> Bool {
  any x in 0..row.size { unit_in(row, x) == unit }
}

spec fn is_shown(row: [Feature?], row_below: [Feature?], link: Link) -> Bool {
  any x in 0..row.size { touches(row, row_below, x, link) or is_flanked(row, x, link) }
}

fn contacts_in(wall: Drawing, edges: Map<Spot, Edge>) -> Contacts {
  // The units are just those that are drawn.
  claim every unit: Unit {
    result.units.has(unit) == any y in 0..wall.rows.size { is_drawn(row_at(wall, edges, y), unit) }
  }

  // No contact between two cells is missed.
  claim every y in 0..wall.rows.size {
    result.has_touching(row_at(wall, edges, y), row_at(wall, edges, y + 1))
  }

  // All that's between a pit's sides is later than the pit.
  claim every y in 0..wall.rows.size { result.has_fill_in_order(row_at(wall, edges, y)) } by {
    fill_is_in_order(result, row_at(wall, edges, y))
  }

  // A pit is earlier than its fill where a wall shows only one side of it, too.
  claim every link: Link {
    if is_one_sided_fill(wall, edges, link) { result.links.has(link) }
  }

  // Nothing else makes a link.
  claim every link: Link {
    if result.links.has(link) {
      is_one_sided_fill(wall, edges, link) or any y in 0..wall.rows.size {
        is_shown(row_at(wall, edges, y), row_at(wall, edges, y + 1), link)
      }
    }
  }

  var contacts = Contacts {}
  var features = features_in_row(wall, edges, 0)
  for y, row in wall.rows {
    // Each row's features are carried over from the turn before, where it was the row below.
    invariant features == row_at(wall, edges, y)

    // A later row only adds links, so those of the rows that are done stay.
    invariant every done in 0..y {
      contacts.has_touching(row_at(wall, edges, done), row_at(wall, edges, done + 1))
    }

    invariant every done in 0..y {
      has_heirs(contacts, row_at(wall, edges, done), row_at(wall, edges, done).size)
    }

    features_below = features_in_row(wall, edges, y + 1)
    contacts.note_touching(row.line, features, features_below)
    contacts.note_enclosed(row.line, features)
    features = features_below
  }

  contacts.note_one_sided_fill(wall, edges)
  contacts
}

spec fn lies_on(wall: Drawing, y: Int, x: Int, upper: Char, lower: Char) -> Bool {
  wall.rows.get(y) is some(row)
    and row.cells.get(x) == Cell.soil(upper)
    and wall.rows.get(y + 1) is some(row_below)
    and row_below.cells.get(x) == Cell.soil(lower)
}

pub fn Contacts.of(wall: Drawing) -> Contacts {
  claim if trace_edges(wall) returns edges { succeeds and result == contacts_in(wall, edges) }

  // Two deposits are linked just when one lies on the other, so never for being side by side.
  claim if succeeds {
    every upper: Char, lower: Char {
      result.links.has(Link { later: :deposit(upper), older: :deposit(lower) })
        == (upper != lower and any y in 0..wall.rows.size, x in 0..wall.rows[y].cells.size {
          lies_on(wall, y, x, upper, lower)
        })
    }
  }

  contacts_in(wall, trace_edges(wall))
}
