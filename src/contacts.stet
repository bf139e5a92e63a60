// Finds the contacts in a drawing that put one unit after another.
import ./drawing { Cell, Drawing, Place }

// Something that has a place in the sequence.
pub type Unit = deposit(Char)

pub fn Unit.label(self) -> Text {
  match self {
    :deposit(letter) => "{letter}"
  }
}

pub data Link { later: Unit, older: Unit }

pub data Contacts {
  units: Set<Unit> = Set(),         // in reading order
  links: Map<Link, Place> = Map(),  // each with the first place that shows it
}

// Where a cell's neighbor is.
type Direction = right | below

fn unit_of(cell: Cell) -> Unit? {
  match cell {
    :blank | :mark(_) | :digit(_) => none
    :soil(letter) => :deposit(letter)
  }
}

// The order, if any, that's shown by two cells that touch.
fn link_between(cell: Cell, neighbor: Cell, direction: Direction) -> Link? {
  own = try unit_of(cell)
  other = try unit_of(neighbor)
  if own == other or direction == :right { return none }
  Link { later: own, older: other }
}

fn Contacts.note(edit self, link: Link?, place: Place) {
  if link is some(found) and not @links.has(found) { @links[found] = place }
}

pub fn Contacts.of(wall: Drawing) -> Contacts {
  var contacts = Contacts {}
  for y, row in wall.rows {
    for x, cell in row.cells {
      if unit_of(cell) is some(unit) { contacts.units.add(unit) }
      contacts.note(link_between(cell, wall.at(y, x + 1), :right), wall.place(y, x))
      contacts.note(link_between(cell, wall.at(y + 1, x), :below), wall.place(y, x))
    }
  }

  contacts
}
