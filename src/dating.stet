// Carries the dates of finds up through the sequence.
import ./finds { Find }
import ./order { Order, after_is_transitive }

part proofs/dating

// Which of two finds, given by their positions in `finds`, sets the later limit. `held` wins a tie.
fn later_find(finds: [Find], held: Size?, offered: Size?) -> Size? {
  held_index = held else return offered
  offered_index = offered else return held
  if finds[offered_index].earliest > finds[held_index].earliest { offered } else { held }
}

// Whether the first limit is at least as late as the second. Having none is the earliest of all.
spec fn is_no_earlier(finds: [Find], first: Size?, second: Size?) -> Bool {
  second_index = second else return true
  first_index = first else return false
  first_index < finds.size
    and second_index < finds.size
    and finds[first_index].earliest >= finds[second_index].earliest
}

// For each unit, the latest of the finds that are in it.
fn own_limits(unit_count: Size, finds: [Find]) -> List<Size?> {
  require finds.all(find => find.unit < unit_count)
  claim result.size == unit_count
  claim every unit, limit in result {
    if limit is some(index) { index < finds.size and finds[index].unit == unit }
  }

  claim every index, find in finds { is_no_earlier(finds, result[find.unit], index) }

  var limits = List<Size?>.filled(unit_count, none)
  for index, find in finds {
    limits[find.unit] = later_find(finds, limits[find.unit], index)
  }

  limits
}

// For each unit, the position in `finds` of the find that sets its earliest date. That's the latest
// of those in it or in an older unit, and one of its own if there's a tie.
pub fn limiting_finds(order: Order, finds: [Find]) -> List<Size?> {
  require finds.all(find => find.unit < order.below.size)
  claim result.size == order.below.size

  // No unit's date precedes that of a find in it, or in an older unit.
  claim every unit in 0..result.size, find in finds {
    if find.unit == unit or order.is_after(unit, find.unit) {
      result[unit] is some(index) and finds[index].earliest >= find.earliest
    }
  }

  // Nor does it precede the date of an older unit.
  claim every unit in 0..result.size, older in 0..result.size {
    if order.is_after(unit, older) { is_no_earlier(finds, result[unit], result[older]) }
  }

  // Every date comes from a find in that unit or an older one.
  claim every unit, limit in result {
    if limit is some(index) {
      index < finds.size and (finds[index].unit == unit or order.is_after(unit, finds[index].unit))
    }
  }

  var limits = own_limits(order.below.size, finds)

  // Older units have lower ranks, so their limits are final by the time that they're read.
  for unit, links in order.below {
    invariant every rank, limit in limits { has_source(order, finds, rank, limit) }

    // A limit only ever rises, so it never falls below one of the unit's own finds.
    invariant every index, find in finds { is_no_earlier(finds, limits[find.unit], index) }
    invariant every rank in 0..unit, older in order.below[rank] {
      is_no_earlier(finds, limits[rank], limits[older])
    }

    var limit = limits[unit]
    for older in links {
      invariant has_source(order, finds, unit, limit) and is_no_earlier(finds, limit, limits[unit])

      proof source_carries_up(order, finds, unit, older, limits[older])
      limit = later_find(finds, limit, limits[older])
    }

    limits[unit] = limit
  }

  prove every unit in 0..limits.size, older in 0..limits.size {
    if order.is_after(unit, older) { is_no_earlier(finds, limits[unit], limits[older]) }
  } by {
    limits_rise(order, finds, limits, unit, older)
  }

  limits
}
