// Joins the drawing's contacts with the sheet of contexts, into one sequence.
import ./contacts { Chain, Contacts }
import ./sequence { Contradiction, Sequence }
import ./sheet { Sheet }
import ./stratigraphy { Evidence, Link, Unit }

part proofs/joining

// Whether the link is an `after`, or a contact in the drawing between parts of its two units.
spec fn is_given(drawn: Contacts, sheet: Sheet, link: Link) -> Bool {
  sheet.afters.has(link) or any contact, _ in drawn.links {
    link.later == sheet.unit_for(contact.later) and link.older == sheet.unit_for(contact.older)
  }
}

// A contact between two parts of one context is kept, as a loop of one link, so that it's refused.
fn joined_contacts(drawn: Contacts, sheet: Sheet) -> Contacts {
  // The units are the contexts, drawn or not, and the letters and pits that the sheet doesn't list.
  claim every part in drawn.units { result.units.has(sheet.unit_for(part)) }
  claim every _, entry in sheet.entries { result.units.has(:context(entry.context)) }
  claim every unit in result.units {
    (any part in drawn.units { unit == sheet.unit_for(part) })
      or any _, entry in sheet.entries { unit == :context(entry.context) }
  }

  // No link of either file is lost, and none is made up.
  claim keeps_contacts(drawn, sheet, result)
  claim every link, _ in sheet.afters { result.links.has(link) }
  claim every link, _ in result.links { is_given(drawn, sheet, link) }

  var units = Set<Unit>()
  for part in drawn.units { units.add(sheet.unit_for(part)) }
  for _, entry in sheet.entries { units.add(:context(entry.context)) }

  var links = Map<Link, Evidence>()
  for contact, evidence in drawn.links {
    link = Link { later: sheet.unit_for(contact.later), older: sheet.unit_for(contact.older) }
    if not links.has(link) { links[link] = evidence }
  }

  for link, line in sheet.afters {
    if not links.has(link) { links[link] = Evidence { link, source: :sheet(line) } }
  }

  Contacts { units, links }
}

pub fn sequence_of(drawn: Contacts, sheet: Sheet) -> Sequence {
  // So all that's claimed of a sequence holds for the two files together.
  claim fails == any unit: Unit { joined_contacts(drawn, sheet).shows_after(unit, unit) }
  claim if Sequence.of(joined_contacts(drawn, sheet)) returns whole { succeeds and result == whole }

  // Nothing that's drawn goes missing.
  claim if succeeds {
    every part in drawn.units { result.units.has(sheet.unit_for(part)) }
  }

  // The sheet never overrules the wall: every order that the drawing shows still holds.
  claim if succeeds {
    every later: Unit, older: Unit {
      if drawn.shows_after(later, older) {
        every high in 0..result.units.size, low in 0..result.units.size {
          if result.units[high] == sheet.unit_for(later)
              and result.units[low] == sheet.unit_for(older) {
            result.order.is_after(high, low)
          }
        }
      }
    }
  }

  // Nor can it hide one, by joining two units of which one is the later.
  claim every later: Unit, older: Unit {
    if drawn.shows_after(later, older) and sheet.unit_for(later) == sheet.unit_for(older) { fails }
  }

  joined = joined_contacts(drawn, sheet)
  proof order_survives(drawn, sheet, joined)
  Sequence.of(joined)
}

// What makes two different names one unit. One of them may be the context itself.
fn join_statement(sheet: Sheet, first: Unit, second: Unit) -> Text {
  entry = (sheet.owners.get(first) else sheet.owners.get(second))
    else panic("only the sheet gives a unit a second name")

  context = Unit.context(entry.context).label()
  join = match (first, second) {
    (:context(_), name) | (name, :context(_)) => "{name.label()} is listed as {context}"
    else => "{first.label()} and {second.label()} are joined as {context}"
  }

  "{join} at line {entry.line} of the sheet"
}

// Gives each step in its own file's names, and a join wherever the next goes on under another name.
pub fn explain(contradiction: Contradiction, sheet: Sheet) -> Text {
  var statements = List<Text>()
  for index, step in contradiction.steps {
    statements.push(match step.source {
      :drawing(_) => "{step.statement()} of the drawing"
      :sheet(_) => "{step.statement()} of the sheet"
    })

    next = contradiction.steps[(index + 1) % contradiction.steps.size]
    if step.link.older != next.link.later {
      statements.push(join_statement(sheet, step.link.older, next.link.later))
    }
  }

  "these steps contradict each other: {statements.join("; ")}"
}
