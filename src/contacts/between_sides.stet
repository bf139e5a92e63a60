// Where a row shows two sides of a pit that face each other, what's between them is its fill.
part of contacts

spec fn is_side(row: [Feature?], x: Int, side: Side, pit: Unit) -> Bool {
  row.get(x) is some(some(:edge(edge))) and pit == :pit(edge.pit) and edge.mark.side() == side
}

// Whether the pit has a left side here, and no other side from there up to `end`.
spec fn is_open(row: [Feature?], pit: Unit, left: Int, end: Int) -> Bool {
  is_side(row, left, :left, pit) and every x in left + 1..end {
    not is_side(row, x, :left, pit) and not is_side(row, x, :right, pit)
  }
}

// Whether these two sides of the pit face each other, with no other side of it between them.
spec fn spans(row: [Feature?], pit: Unit, left: Int, right: Int) -> Bool {
  is_open(row, pit, left, right) and is_side(row, right, :right, pit)
}

// Whether a cell is the link's later unit, and lies between two facing sides of the older one.
spec fn is_flanked(row: [Feature?], x: Int, link: Link) -> Bool {
  unit_in(row, x) == link.later
    and any left in 0..x, right in x + 1..row.size { spans(row, link.older, left, right) }
}

spec fn Contacts.has_fill_in_order(self, row: [Feature?]) -> Bool {
  every right in 0..row.size, left in 0..right, x in left + 1..right {
    if unit_in(row, right) is some(pit)
        and spans(row, pit, left, right)
        and unit_in(row, x) is some(unit) {
      unit == pit or @shows_after(unit, pit)
    }
  }
}

// All that's between a pit's two sides is later than it, even what doesn't touch the edge or rest
// on other fill, as where the floor wasn't reached.
fn Contacts.note_enclosed(edit self, line: Int, row: [Feature?]) {
  claim identical(@units, old @units)
  claim adds_only_fill(old self, self, row)
  claim has_heirs(self, row, row.size)

  var passed = List<(Unit, Size)>()  // each with its column
  var open_pits = Map<Int, Size>()   // each with the column of its nearest left side
  for x, cell in row {
    invariant every entry in passed { entry.1 < x and unit_in(row, entry.1) == entry.0 }
    invariant every pit, left in open_pits { left < x and is_open(row, :pit(pit), left, x) }
    invariant every done in 0..x {
      if unit_in(row, done) is some(unit) {
        passed.has((unit, done)) or has_heir(self, row, done, x - 1)
      }
    }

    invariant every left in 0..x {
      if unit_in(row, left) is some(:pit(pit)) and is_open(row, :pit(pit), left, x) {
        open_pits.get(pit) == left
      }
    }

    feature = cell else continue
    if feature is :edge(edge) and edge.mark.side() == Side.left {
      open_pits[edge.pit] = x
    } else if feature is :edge(edge) and edge.mark.side() == Side.right {
      // Pits that began inside this one stay open. If one ends outside it, that's a contradiction.
      if open_pits.swap_remove(edge.pit) is some(left) {
        @note_fill(line, edit passed, edge.pit, left)
      }
    }

    passed.push((feature.unit(), x))
  }
}

// Takes all that's beyond the pit's left side out of `passed`. From here on the pit stands for
// those, since they're later than it.
fn Contacts.note_fill(edit self, line: Int, edit passed: List<(Unit, Size)>, pit: Int, left: Size) {
  claim identical(@units, old @units)
  proved require is_left_to_right(passed)
  claim passed.is_prefix_of(old passed)
  claim every link: Link {
    if (old @links).has(link) { @links.has(link) }
  }

  claim every link: Link {
    if @links.has(link) and not (old @links).has(link) {
      link.older == :pit(pit)
        and any entry in old passed { entry.0 == link.later and entry.1 > left }
    }
  }

  claim every entry in old passed {
    if entry.1 <= left {
      passed.has(entry)
    } else {
      entry.0 == :pit(pit) or @links.has(Link { later: entry.0, older: :pit(pit) })
    }
  }

  outside = (passed.find_last_where(((_, x)) => x <= left) else -1) + 1
  for (unit, x) in passed[outside..] {
    if unit != :pit(pit) {
      @note(Link { later: unit, older: :pit(pit) }, Place { line, column: x + 1 })
    }
  }

  passed.truncate(outside)
}
