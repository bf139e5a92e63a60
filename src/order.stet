// The order of units, which are known here only by their rank. Ranks count from 0, and an older
// unit always has the lower one, so the links can't form a loop.
part proofs/order

// `below[unit]` lists the units that `unit` has a link down to. Their order in that list matters:
// if finds in older units tie for its date, the one that comes by the earlier link is named.
pub data Order { below: List<List<Size>> } where points_down(below)

fn points_down(below: [List<Size>]) -> Bool {
  every unit in 0..below.size { below[unit].all(older => older < unit) }
}

// Whether a chain of one or more links leads from `later` down to `older`.
pub spec fn Order.is_after(self, later: Int, older: Int) -> Bool {
  decreases later - older

  0 <= older < later < @below.size
    and (@below[later].has(older)
      or any middle in older + 1..later { @is_after(later, middle) and @below[middle].has(older) })
}

// Whether some third unit comes between the two, which makes a link between them redundant.
pub spec fn Order.has_between(self, later: Int, older: Int) -> Bool {
  any middle in older + 1..later { @is_after(later, middle) and @is_after(middle, older) }
}

fn flag_all(edit flags: [Bool], units: [Size]) {
  claim flags.size == (old flags).size
  claim every other in 0..flags.size { flags[other] == ((old flags)[other] or units.has(other)) }

  for unit in units { flags[unit] = true }
}

// Flags each unit that `unit` reaches by a chain of two or more links. It follows only the links
// that were `kept` for the older units, since a sheet may give far more that are redundant.
fn Order.indirectly_below(self, unit: Size, kept: [List<Size>]) -> List<Bool> {
  require unit < @below.size, kept.size == unit
  proved require every done in 0..unit { keeps_needed_links(self, done, kept[done]) }
  claim result.size == unit
  claim every older in 0..unit { result[older] == @has_between(unit, older) }

  var is_direct = List.filled(unit, false), is_indirect = List.filled(unit, false)
  flag_all(edit is_direct, @below[unit])

  // Links only point down, so a unit's flags are final by the time that the sweep gets to it.
  for middle in reverse 0..unit {
    invariant every older in 0..unit {
      is_indirect[older]
        == any done in middle..unit { @is_after(unit, done) and kept[done].has(older) }
    }

    prove (is_direct[middle] or is_indirect[middle]) == @is_after(unit, middle) by {
      between_by_last_link(self, kept, unit, middle)
      prove is_direct[middle] == @below[unit].has(middle)
    }

    if is_indirect[middle] or is_direct[middle] { flag_all(edit is_indirect, kept[middle]) }
  }

  is_indirect
}

// Drops each link that a chain of other links implies. The rest stay in the order that they had.
pub fn Order.without_redundant_links(self) -> Order {
  claim result.below.size == @below.size

  // No order is lost, and none is made up.
  claim every later in 0..@below.size, older in 0..@below.size {
    result.is_after(later, older) == @is_after(later, older)
  }

  // No link is redundant.
  claim every later in 0..@below.size, older in result.below[later] {
    not result.has_between(later, older)
  }

  var below = List<List<Size>>()
  for unit in 0..@below.size {
    invariant below.size == unit

    // The older units are done, so the sweep can rely on the links that they've kept.
    invariant every done in 0..unit { keeps_needed_links(self, done, below[done]) }

    is_implied = @indirectly_below(unit, below)
    below.push(@below[unit].filter(older => not is_implied[older]))
  }

  reduced = Order { below }
  proof reduction_is_right(self, reduced)
  reduced
}

pub spec fn Order.has_kept_between(self, is_kept: [Bool], later: Int, older: Int) -> Bool {
  any middle in 0..is_kept.size {
    is_kept[middle] and @is_after(later, middle) and @is_after(middle, older)
  }
}

// The kept units that are older than `unit`, with no other kept unit between.
//
// This sweeps down the ranks as `indirectly_below` does, but neither can stand in for the other.
// That one only sifts a unit's own links, which keeps their order, and it counts any unit as coming
// between. This one makes new links through the units that are left out, so it has to carry two
// flags down: whether a unit is older at all, and whether a kept one is on the way to it.
fn Order.nearest_kept(self, unit: Size, is_kept: [Bool]) -> List<Size> {
  require unit < @below.size, is_kept.size == @below.size
  claim lists_nearest(self, is_kept, unit, 0, result)

  var is_older = List.filled(unit, false), is_implied = List.filled(unit, false)
  flag_all(edit is_older, @below[unit])

  var nearest = List<Size>()
  for middle in reverse 0..unit {
    invariant every older in 0..unit {
      is_older[older]
        == (@below[unit].has(older)
          or any done in middle..unit { @is_after(unit, done) and @below[done].has(older) })
    }

    invariant every older in 0..unit {
      is_implied[older] == any done in middle..unit {
        meets_kept(self, is_kept, unit, done) and @below[done].has(older)
      }
    }

    // Links only point down, so this unit's two flags are now final.
    prove is_older[middle] == @is_after(unit, middle)
    prove is_implied[middle] == @has_kept_between(is_kept, unit, middle) by {
      kept_between_by_last_link(self, is_kept, unit, middle)
    }

    if is_older[middle] {
      if is_kept[middle] and not is_implied[middle] { nearest.push(middle) }
      flag_all(edit is_older, @below[middle])
      if is_kept[middle] or is_implied[middle] { flag_all(edit is_implied, @below[middle]) }
    }
  }

  nearest
}

// The order of just the kept units, without redundant links. Ranks don't change, so the other units
// are still there, with no link to or from them. Each unit's links are now in order of rank, so
// dating by the result could name another find in a tie.
pub fn Order.among(self, is_kept: [Bool]) -> Order {
  require is_kept.size == @below.size
  claim result.below.size == @below.size

  // Two units are linked just when both are kept, and they're in order with no kept unit between.
  claim every later in 0..@below.size, older in 0..@below.size {
    result.below[later].has(older)
      == (is_kept[later]
        and is_kept[older]
        and @is_after(later, older)
        and not @has_kept_between(is_kept, later, older))
  }

  // No order between kept units is lost, and none is made up.
  claim every later in 0..@below.size, older in 0..@below.size {
    result.is_after(later, older) == (is_kept[later] and is_kept[older] and @is_after(later, older))
  }

  var below = List<List<Size>>()
  for unit in 0..@below.size {
    below.push(if is_kept[unit] { @nearest_kept(unit, is_kept) } else { [] })
  }

  narrowed = Order { below }
  prove every later in 0..@below.size, older in 0..@below.size {
    narrowed.is_after(later, older)
      == (is_kept[later] and is_kept[older] and @is_after(later, older))
  } by {
    narrowing_keeps_order(self, is_kept, narrowed, later, older)
  }

  narrowed
}
