// Joins the drawing's contacts with the sheet of contexts, into one sequence.
import ./contacts { Contacts, Evidence, Link, Unit }
import ./sequence { Contradiction, Sequence }
import ./sheet { Sheet }

// A contact between two parts of one context is kept, as a loop of one link, so that it's refused.
fn joined_contacts(drawn: Contacts, sheet: Sheet) -> Contacts {
  var joined = Contacts {}
  for unit in drawn.units { joined.units.add(sheet.unit_for(unit)) }
  for _, entry in sheet.entries { joined.units.add(:context(entry.context)) }

  for contact, evidence in drawn.links {
    link = Link { later: sheet.unit_for(contact.later), older: sheet.unit_for(contact.older) }
    if not joined.links.has(link) { joined.links[link] = evidence }
  }

  for link, line in sheet.afters {
    if not joined.links.has(link) { joined.links[link] = Evidence { link, source: :sheet(line) } }
  }

  joined
}

pub fn sequence_of(drawn: Contacts, sheet: Sheet) -> Sequence {
  Sequence.of(joined_contacts(drawn, sheet))
}

// What makes two different names one unit. One of them may be the context itself.
fn join_statement(sheet: Sheet, first: Unit, second: Unit) -> Text {
  entry = (sheet.owners.get(first) else sheet.owners.get(second))
    else panic("only the sheet gives a unit a second name")

  context = Unit.context(entry.context).label()
  join = match (first, second) {
    (:context(_), name) | (name, :context(_)) => "{name.label()} is listed as {context}"
    else => "{first.label()} and {second.label()} are joined as {context}"
  }

  "{join} at line {entry.line} of the sheet"
}

// Gives each step in its own file's names, and a join wherever the next goes on under another name.
pub fn explain(contradiction: Contradiction, sheet: Sheet) -> Text {
  var statements = List<Text>()
  for index, step in contradiction.steps {
    statements.push(match step.source {
      :drawing(_) => "{step.statement()} of the drawing"
      :sheet(_) => "{step.statement()} of the sheet"
    })

    next = contradiction.steps[(index + 1) % contradiction.steps.size]
    if step.link.older != next.link.later {
      statements.push(join_statement(sheet, step.link.older, next.link.later))
    }
  }

  "these steps contradict each other: {statements.join("; ")}"
}
