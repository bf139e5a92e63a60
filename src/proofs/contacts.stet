// Lemmas that lead from a pit's fill to the pit, by way of any pits that are inside it.
part of contacts

pub proof fn chain_grows(contacts: Contacts, top: Unit, link: Link) {
  require contacts.links.has(link), top == link.later or contacts.shows_after(top, link.later)
  claim contacts.shows_after(top, link.older)

  prove contacts.has_chain(link.later, link.older, Chain { length: 1 }.length)
  prove every chain: Chain {
    if contacts.has_chain(top, link.later, chain.length) { contacts.shows_after(top, link.older) }
  } by {
    prove contacts.has_chain(top, link.older, Chain { length: chain.length + 1 }.length)
  }
}

spec fn is_left_to_right(passed: [(Unit, Size)]) -> Bool {
  every second in 0..passed.size, first in 0..second { passed[first].1 < passed[second].1 }
}

spec fn adds_only_fill(before: Contacts, after: Contacts, row: [Feature?]) -> Bool {
  every link: Link {
    if before.links.has(link) {
      after.links.has(link)
    } else {
      not after.links.has(link) or any x in 0..row.size { is_flanked(row, x, link) }
    }
  }
}

// A cell's heir is one further right, up to `last`, that's the same unit or one that it's linked
// to.
spec fn has_heir(contacts: Contacts, row: [Feature?], x: Int, last: Int) -> Bool {
  any heir in x + 1..=last { is_heir(contacts, row, x, heir) }
}

spec fn is_heir(contacts: Contacts, row: [Feature?], x: Int, heir: Int) -> Bool {
  unit_in(row, x) is some(later)
    and unit_in(row, heir) is some(older)
    and (later == older or contacts.links.has(Link { later, older }))
}

// Whether all that's in a pit has an heir in that pit, for the pits that close before `end`.
spec fn has_heirs(contacts: Contacts, row: [Feature?], end: Int) -> Bool {
  every right in 0..end, left in 0..right, x in left + 1..right {
    if unit_in(row, right) is some(pit)
        and spans(row, pit, left, right)
        and unit_in(row, x) is not none {
      has_heir(contacts, row, x, right)
    }
  }
}

// Going from heir to heir ends at the pit's right side.
proof fn heirs_lead_to_pit(contacts: Contacts, row: [Feature?], top: Unit, x: Int, right: Int) {
  require x <= right
  require every cell in x..right {
    if unit_in(row, cell) is not none { has_heir(contacts, row, cell, right) }
  }

  require unit_in(row, x) is some(unit) and (top == unit or contacts.shows_after(top, unit))
  claim unit_in(row, right) is some(pit) and (top == pit or contacts.shows_after(top, pit))
  decreases right - x

  prove every heir in x + 1..=right {
    if is_heir(contacts, row, x, heir) {
      unit_in(row, right) is some(pit) and (top == pit or contacts.shows_after(top, pit))
    }
  } by {
    if unit_in(row, x) is some(later) and unit_in(row, heir) is some(older) and later != older {
      chain_grows(contacts, top, Link { later, older })
    }

    heirs_lead_to_pit(contacts, row, top, heir, right)
  }
}

proof fn fill_is_in_order(contacts: Contacts, row: [Feature?]) {
  require has_heirs(contacts, row, row.size)
  claim contacts.has_fill_in_order(row)

  prove every right in 0..row.size, left in 0..right, x in left + 1..right {
    if unit_in(row, right) is some(pit)
        and spans(row, pit, left, right)
        and unit_in(row, x) is some(unit) {
      unit == pit or contacts.shows_after(unit, pit)
    }
  } by {
    if unit_in(row, x) is some(top) { heirs_lead_to_pit(contacts, row, top, x, right) }
  }
}
