// Holds what the program makes of a made-up site's wall against its history.
import graph
import /src/contacts { Contacts }
import /src/drawing { Drawing }
import /src/edges { EdgeError, Spot, trace_edges }
import /src/stratigraphy { Link, Unit }
import /src/verdict { WrongAnswer }
import ./making { Site }
import ./refusals { may_be_refused }
import ./truth { true_links }

fn older_units(links: [Link], unit: Unit) -> Set<Unit> {
  graph.reachable(
    [unit],
    later => links.filter(link => link.later == later).map(link => link.older),
  )
}

// What the program gets wrong about this site, if anything. It fails if the wall is refused.
fn misreading(site: Site) -> Text? {
  wall = Drawing.read(site.text())
  edges = trace_edges(wall)
  for spot, edge in edges {
    Spot { y, x } = spot
    if site.history[site.cells[y][x].event] != :pit(edge.pit) { return "the wrong pit at {(y, x)}" }
  }

  links = Contacts.of(wall).links
  for link, evidence in links {
    later = site.history.find(link.later) else panic("every unit has a history")
    older = site.history.find(link.older) else panic("every unit has a history")
    if later <= older {
      return "an order that's against history at {evidence.source}"
    }
  }

  shown_links = true_links(site)
  for link, evidence in links {
    if not shown_links.has(link) {
      return "an order that the wall doesn't show at {evidence.source}"
    }
  }

  // What's in a pit that's inside another need only be linked to the inner one.
  for link in shown_links {
    if not links.has(link) and not older_units(links.keys(), link.later).has(link.older) {
      return "no order between {link.later.label()} and {link.older.label()}"
    }
  }

  // A floor shows both what's over it and what's under it, and so does a side for left and right.
  for spot, edge in edges {
    Spot { y, x } = spot
    neighbors: [(Int, Int); 2] = if edge.mark == :floor {
      [(y - 1, x), (y + 1, x)]
    } else {
      [(y, x - 1), (y, x + 1)]
    }

    for (row, column) in neighbors {
      if wall.at(row, column) is not :soil(_) { continue }
      events = [site.cells[y][x].event, site.cells[row][column].event].sorted()
      link = Link { later: site.history[events[1]], older: site.history[events[0]] }
      if not links.has(link) { return "a missed contact at {(y, x)}" }
    }
  }

  none
}

// Why the program refuses this site's wall, if it does. This checks nothing.
pub fn refusal_of(site: Site) -> EdgeError? {
  _ = trace_edges(Drawing.read(site.text())) catch EdgeError(e) { return e }
  none
}

// The wall has to be read, and just as its history made it.
pub fn expect_read(site: Site) {
  found = misreading(site) catch EdgeError(e) { "a needless refusal at {e.message()}" }
  if found is some(mistake) { fail WrongAnswer { mistake, wall: site.text() } }
}

// A wall may be refused if its edges are tangled or a number is in doubt, but never misread.
pub fn expect_read_or_fairly_refused(site: Site) {
  if refusal_of(site) is some(error) and may_be_refused(site, error) { return }
  expect_read(site)
}
