// Puts the units of a wall in sequence, or finds that its contacts contradict each other.
import graph
import ./contacts { Chain, Contacts, chain_grows }
import ./order { Order }
import ./stratigraphy { Evidence, Link, Unit }

part proofs/sequence

// A unit's position in `units` is its rank in `order`, so the oldest come first.
pub data Sequence { units: List<Unit>, order: Order } where units.size == order.below.size

// The evidence for each of some links that lead round in a loop.
pub data Contradiction { steps: List<Evidence> }

pub fn Contradiction.message(self) -> Text {
  steps = @steps.map(step => step.statement())
  "these contacts contradict each other: {steps.join("; ")}"
}

fn contradiction_in(contacts: Contacts, cycle: [Unit]) -> Contradiction {
  require not cycle.is_empty()
  claim contacts.shows_after(cycle[0], cycle[0])

  var steps = List<Evidence>()
  for index, later in cycle {
    invariant index == 0 or contacts.shows_after(cycle[0], cycle[index % cycle.size])

    link = Link { later, older: cycle[(index + 1) % cycle.size] }
    step = contacts.links.get(link) else panic("a cycle is made of the links that were given")
    steps.push(step)
    proof chain_grows(contacts, cycle[0], link)
  }

  Contradiction { steps }
}

pub spec fn lists_each_once(listed: [Unit], units: Set<Unit>) -> Bool {
  (every unit: Unit { listed.has(unit) == units.has(unit) })
    and every second in 0..listed.size, first in 0..second { listed[first] != listed[second] }
}

// Starting from the bottom of the drawing keeps the report close to the wall's own order.
fn oldest_first(contacts: Contacts) -> List<Unit> {
  claim if fails {
    any unit: Unit { contacts.shows_after(unit, unit) }
  }

  edges = contacts.links.map((link, _) => (link.later, link.older))
  match graph.dependency_order(contacts.units.keys().reversed(), edges) {
    :sorted(units) => units
    :cycle(units) => fail contradiction_in(contacts, units)
  }
}

pub fn ranks_of(units: [Unit]) -> Map<Unit, Size> {
  claim every rank, unit in units { result.get(unit) == rank }
  claim every unit, rank in result { rank < units.size and units[rank] == unit }

  var ranks = Map<Unit, Size>()
  for rank, unit in units {
    if ranks.has(unit) { panic("sorting lists no unit twice") }
    ranks[unit] = rank
  }

  ranks
}

// The same links, between the ranks that their units have in `units`.
fn order_by_rank(units: [Unit], links: [Link]) -> Order {
  claim result.below.size == units.size
  claim every second in 0..units.size, first in 0..second { units[first] != units[second] }
  claim every link in links {
    any later in 0..units.size {
      units[later] == link.later and result.below[later].any(older => units[older] == link.older)
    }
  }

  claim every later in 0..units.size, older in result.below[later] {
    links.has(Link { later: units[later], older: units[older] })
  }

  ranks = ranks_of(units)
  var below = List.filled(units.size, List<Size>())
  for link in links {
    later = ranks.get(link.later) else panic("every linked unit was sorted")
    older = ranks.get(link.older) else panic("every linked unit was sorted")
    below[later].push(older)
  }

  Order { below }
}

pub spec fn is_directly_after(contacts: Contacts, later: Unit, older: Unit) -> Bool {
  contacts.shows_after(later, older) and not any middle: Unit {
    contacts.shows_after(later, middle) and contacts.shows_after(middle, older)
  }
}

pub fn Sequence.of(contacts: Contacts) -> Sequence {
  // A wall is refused just when its contacts make some unit later than itself.
  claim fails == any unit: Unit { contacts.shows_after(unit, unit) }
  claim if succeeds { lists_each_once(result.units, contacts.units) }

  // The sequence has all the order that the contacts show, and no more.
  claim if succeeds {
    every later in 0..result.units.size, older in 0..result.units.size {
      result.order.is_after(later, older)
        == contacts.shows_after(result.units[later], result.units[older])
    }
  }

  // Two units are linked just when the contacts order them, and put no third unit between them.
  claim if succeeds {
    every later in 0..result.units.size, older in 0..result.units.size {
      result.order.below[later].has(older)
        == is_directly_after(contacts, result.units[later], result.units[older])
    }
  }

  units = oldest_first(contacts)
  if Set.of(units) != contacts.units { panic("sorting neither adds a unit nor drops one") }
  full = order_by_rank(units, contacts.links.keys())
  order = full.without_redundant_links()
  proof ranking_keeps_order(contacts, units, full)
  proof links_are_direct(contacts, units, order)
  Sequence { units, order }
}
