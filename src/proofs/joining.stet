// Lemmas that carry a chain of the drawing's contacts over to the contexts that they're part of.
part of joining

spec fn keeps_contacts(drawn: Contacts, sheet: Sheet, joined: Contacts) -> Bool {
  every contact, _ in drawn.links {
    joined.links.has(Link {
      later: sheet.unit_for(contact.later),
      older: sheet.unit_for(contact.older),
    })
  }
}

proof fn chain_survives(drawn: Contacts, sheet: Sheet, joined: Contacts, length: Int) {
  require keeps_contacts(drawn, sheet, joined)
  claim every later: Unit, older: Unit {
    if drawn.has_chain(later, older, length) {
      joined.has_chain(sheet.unit_for(later), sheet.unit_for(older), length)
    }
  }

  decreases length

  if length > 0 { chain_survives(drawn, sheet, joined, length - 1) }
}

proof fn order_survives(drawn: Contacts, sheet: Sheet, joined: Contacts) {
  require keeps_contacts(drawn, sheet, joined)
  claim every later: Unit, older: Unit {
    if drawn.shows_after(later, older) {
      joined.shows_after(sheet.unit_for(later), sheet.unit_for(older))
    }
  }

  prove every chain: Chain, later: Unit, older: Unit {
    if drawn.has_chain(later, older, chain.length) {
      joined.has_chain(sheet.unit_for(later), sheet.unit_for(older), chain.length)
    }
  } by {
    chain_survives(drawn, sheet, joined, chain.length)
  }
}
