// Lemmas that match chains of contacts between units with chains of links between their ranks.
part of sequence

// Whether `order` has a link for each contact and no others, with `units` giving the ranks.
spec fn is_ranking(contacts: Contacts, units: [Unit], order: Order) -> Bool {
  order.below.size == units.size
    and lists_each_once(units, contacts.units)
    and (every link: Link {
      if contacts.links.has(link) { units.has(link.later) and units.has(link.older) }
    })
    and every later in 0..units.size, older in 0..units.size {
      order.below[later].has(older)
        == contacts.links.has(Link { later: units[later], older: units[older] })
    }
}

proof fn order_is_shown(contacts: Contacts, units: [Unit], order: Order, later: Int, older: Int) {
  require is_ranking(contacts, units, order), order.is_after(later, older)
  claim contacts.shows_after(units[later], units[older])
  decreases later - older

  prove every last in older + 1..=later {
    if (last == later or order.is_after(later, last)) and order.below[last].has(older) {
      contacts.shows_after(units[later], units[older])
    }
  } by {
    if last != later { order_is_shown(contacts, units, order, later, last) }
    chain_grows(contacts, units[later], Link { later: units[last], older: units[older] })
  }
}

proof fn chain_is_ranked(contacts: Contacts, units: [Unit], order: Order, length: Int) {
  require is_ranking(contacts, units, order)
  claim every later: Unit, older: Unit {
    if contacts.has_chain(later, older, length) { units.has(older) }
  }

  claim every later in 0..units.size, older in 0..units.size {
    if contacts.has_chain(units[later], units[older], length) { order.is_after(later, older) }
  }

  decreases length

  if length > 0 { chain_is_ranked(contacts, units, order, length - 1) }
}

spec fn has_same_order(contacts: Contacts, units: [Unit], order: Order) -> Bool {
  order.below.size == units.size
    and (every later: Unit, older: Unit {
      if contacts.shows_after(later, older) { units.has(older) }
    })
    and every later in 0..units.size, older in 0..units.size {
      order.is_after(later, older) == contacts.shows_after(units[later], units[older])
    }
}

proof fn ranking_keeps_order(contacts: Contacts, units: [Unit], order: Order) {
  require is_ranking(contacts, units, order)
  claim has_same_order(contacts, units, order)
  claim every unit: Unit { not contacts.shows_after(unit, unit) }

  prove every later in 0..units.size, older in 0..units.size {
    if order.is_after(later, older) { contacts.shows_after(units[later], units[older]) }
  } by {
    order_is_shown(contacts, units, order, later, older)
  }

  prove every chain: Chain {
    every later in 0..units.size, older in 0..units.size {
      if contacts.has_chain(units[later], units[older], chain.length) {
        order.is_after(later, older)
      }
    }
  } by {
    chain_is_ranked(contacts, units, order, chain.length)
  }
}

proof fn links_are_direct(contacts: Contacts, units: [Unit], order: Order) {
  require has_same_order(contacts, units, order)
  require every later in 0..units.size, older in order.below[later] {
    not order.has_between(later, older)
  }

  claim every later in 0..units.size, older in 0..units.size {
    order.below[later].has(older) == is_directly_after(contacts, units[later], units[older])
  }
}
