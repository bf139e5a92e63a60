// Puts the units of a wall in sequence, or finds that its contacts contradict each other.
import graph
import ./contacts { Contacts, Link, Unit }
import ./drawing { Place }
import ./order { Order }

// A unit's position in `units` is its rank in `order`, so the oldest come first.
pub data Sequence { units: List<Unit>, order: Order } where units.size == order.below.size

// Links that lead round in a loop, each with a place that shows it.
pub data Contradiction { steps: List<(Link, Place)> }

pub fn Contradiction.message(self) -> Text {
  steps = @steps.map(((link, place)) => {
    "{link.later.label()} is later than {link.older.label()} at {place}"
  })

  "these contacts contradict each other: {steps.join("; ")}"
}

fn contradiction_in(contacts: Contacts, cycle: [Unit]) -> Contradiction {
  var steps = List<(Link, Place)>()
  for index, later in cycle {
    link = Link { later, older: cycle[(index + 1) % cycle.size] }
    place = contacts.links.get(link) else panic("a cycle is made of the links that were given")
    steps.push((link, place))
  }

  Contradiction { steps }
}

// Starting from the bottom of the drawing keeps the report close to the wall's own order.
fn oldest_first(contacts: Contacts) -> List<Unit> {
  edges = contacts.links.map((link, _) => (link.later, link.older))
  match graph.dependency_order(contacts.units.keys().reversed(), edges) {
    :sorted(units) => units
    :cycle(units) => fail contradiction_in(contacts, units)
  }
}

fn ranks_of(units: [Unit]) -> Map<Unit, Size> {
  claim every unit, rank in result { rank < units.size and units[rank] == unit }

  var ranks = Map<Unit, Size>()
  for rank, unit in units { ranks[unit] = rank }
  ranks
}

// The same links, between the ranks that their units have in `units`.
fn order_by_rank(units: [Unit], links: [Link]) -> Order {
  claim result.below.size == units.size
  claim every link in links {
    any later in 0..units.size {
      units[later] == link.later and result.below[later].any(older => units[older] == link.older)
    }
  }

  claim every later in 0..units.size, older in result.below[later] {
    links.has(Link { later: units[later], older: units[older] })
  }

  ranks = ranks_of(units)
  var below = List.filled(units.size, List<Size>())
  for link in links {
    invariant every later in 0..units.size, older in below[later] {
      older < units.size and links.has(Link { later: units[later], older: units[older] })
    }

    later = ranks.get(link.later) else panic("every linked unit was sorted")
    older = ranks.get(link.older) else panic("every linked unit was sorted")
    below[later].push(older)
  }

  Order { below }
}

pub fn Sequence.of(contacts: Contacts) -> Sequence {
  units = oldest_first(contacts)
  order = order_by_rank(units, contacts.links.keys())
  Sequence { units, order: order.without_redundant_links() }
}
