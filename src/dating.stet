// Carries the dates of finds up through the sequence.
import ./finds { Find }
import ./order { Order }

// Which of two finds, given by their positions in `finds`, sets the later limit. `held` wins a tie.
fn later_find(finds: [Find], held: Size?, offered: Size?) -> Size? {
  held_index = held else return offered
  offered_index = offered else return held
  if finds[offered_index].earliest > finds[held_index].earliest { offered } else { held }
}

// For each unit, the position in `finds` of the find that sets its earliest date. That's the latest
// of those in it or in an older unit, and one of its own if there's a tie.
pub fn limiting_finds(order: Order, finds: [Find]) -> List<Size?> {
  require finds.all(find => find.unit < order.below.size)

  var limits = List<Size?>.filled(order.below.size, none)
  for index, find in finds {
    limits[find.unit] = later_find(finds, limits[find.unit], index)
  }

  // Older units have lower ranks, so their limits are final by the time that they're read.
  for unit, links in order.below {
    for older in links {
      limits[unit] = later_find(finds, limits[unit], limits[older])
    }
  }

  limits
}
