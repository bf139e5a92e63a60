// The order of units, which are known here only by their rank. Ranks count from 0, and an older
// unit always has the lower one, so the links can't form a loop.

// `below[unit]` lists the units that `unit` has a link down to.
pub data Order { below: List<List<Size>> } where points_down(below)

fn points_down(below: [List<Size>]) -> Bool {
  every unit in 0..below.size { below[unit].all(older => older < unit) }
}

// Flags each unit that `unit` reaches by a chain of two or more links.
fn Order.indirectly_below(self, unit: Size) -> List<Bool> {
  require unit < @below.size

  var is_direct = List.filled(unit, false), is_indirect = List.filled(unit, false)
  for older in @below[unit] { is_direct[older] = true }

  // Links only point down, so a unit's flags are final by the time that the sweep gets to it.
  for middle in reverse 0..unit {
    if is_direct[middle] or is_indirect[middle] {
      for older in @below[middle] { is_indirect[older] = true }
    }
  }

  is_indirect
}

// Drops each link that a chain of other links implies.
pub fn Order.without_redundant_links(self) -> Order {
  var below = List<List<Size>>()
  for unit in 0..@below.size {
    is_implied = @indirectly_below(unit)
    below.push(@below[unit].filter(older => not is_implied[older]))
  }

  Order { below }
}
