// Lemmas about chains of links.
part of order

pub proof fn after_is_transitive(order: Order, top: Int, middle: Int, bottom: Int) {
  require order.is_after(top, middle), order.is_after(middle, bottom)
  claim order.is_after(top, bottom)
  decreases middle - bottom
  prove every step in bottom + 1..middle {
    if order.is_after(middle, step) { order.is_after(top, step) }
  } by {
    after_is_transitive(order, top, middle, step)
  }
}

// If any unit comes between two others, then so does one that has kept a link to the older.
proof fn between_by_last_link(order: Order, kept: [List<Size>], later: Int, older: Int) {
  require 0 <= older < later < order.below.size, later <= kept.size
  require every done in 0..kept.size { keeps_needed_links(order, done, kept[done]) }
  claim order.has_between(later, older)
    == any last in 0..later { order.is_after(later, last) and kept[last].has(older) }

  decreases later - older

  prove every middle in older + 1..later {
    if order.is_after(later, middle) and order.is_after(middle, older) {
      any last in 0..later { order.is_after(later, last) and kept[last].has(older) }
    }
  } by {
    between_by_last_link(order, kept, middle, older)
    prove every last in 0..middle {
      if order.is_after(middle, last) { order.is_after(later, last) }
    } by {
      after_is_transitive(order, later, middle, last)
    }
  }
}

spec fn keeps_needed_links(full: Order, unit: Int, kept: [Size]) -> Bool {
  0 <= unit < full.below.size
    and (every older in kept { older < unit })
    and every older in 0..unit {
      kept.has(older) == (full.below[unit].has(older) and not full.has_between(unit, older))
    }
}

spec fn is_reduction(full: Order, reduced: Order) -> Bool {
  reduced.below.size == full.below.size
    and every unit in 0..full.below.size { keeps_needed_links(full, unit, reduced.below[unit]) }
}

proof fn nothing_made_up(full: Order, reduced: Order, later: Int, older: Int) {
  require is_reduction(full, reduced), reduced.is_after(later, older)
  claim full.is_after(later, older)
  decreases later - older
  prove every middle in older + 1..later {
    if reduced.is_after(later, middle) { full.is_after(later, middle) }
  } by {
    nothing_made_up(full, reduced, later, middle)
  }
}

// A link that was dropped has a unit between its ends, and both halves are shorter.
proof fn nothing_lost(full: Order, reduced: Order, later: Int, older: Int) {
  require is_reduction(full, reduced), full.is_after(later, older)
  claim reduced.is_after(later, older)
  decreases later - older

  prove every middle in older + 1..later {
    if full.is_after(later, middle) and full.is_after(middle, older) {
      reduced.is_after(later, older)
    }
  } by {
    nothing_lost(full, reduced, later, middle)
    nothing_lost(full, reduced, middle, older)
    after_is_transitive(reduced, later, middle, older)
  }
}

proof fn reduction_is_right(full: Order, reduced: Order) {
  require is_reduction(full, reduced)
  claim every later in 0..full.below.size, older in 0..full.below.size {
    reduced.is_after(later, older) == full.is_after(later, older)
  } by {
    if reduced.is_after(later, older) { nothing_made_up(full, reduced, later, older) }
    if full.is_after(later, older) { nothing_lost(full, reduced, later, older) }
  }

  claim every later in 0..full.below.size, older in reduced.below[later] {
    not reduced.has_between(later, older)
  }
}

// Whether `listed` has just the kept units, of rank `lowest` or more, that are nearest below
// `unit`.
spec fn lists_nearest(
  order: Order,
  is_kept: [Bool],
  unit: Int,
  lowest: Int,
  listed: [Size],
) -> Bool {
  0 <= lowest
    and unit <= is_kept.size
    and (every older in listed { lowest <= older < unit })
    and every older in lowest..unit {
      listed.has(older)
        == (is_kept[older]
          and order.is_after(unit, older)
          and not order.has_kept_between(is_kept, unit, older))
    }
}

// Whether some chain from `later` down to `unit` meets a kept unit, on the way or at its end.
spec fn meets_kept(order: Order, is_kept: [Bool], later: Int, unit: Int) -> Bool {
  0 <= unit < is_kept.size
    and order.is_after(later, unit)
    and (is_kept[unit] or order.has_kept_between(is_kept, later, unit))
}

proof fn kept_between_by_last_link(order: Order, is_kept: [Bool], later: Int, older: Int) {
  require 0 <= older < later < order.below.size, is_kept.size == order.below.size
  claim order.has_kept_between(is_kept, later, older) == any last in older + 1..later {
    meets_kept(order, is_kept, later, last) and order.below[last].has(older)
  }

  prove every middle in 0..later, last in 0..middle {
    if order.is_after(later, middle) and order.is_after(middle, last) {
      order.is_after(later, last)
    }
  } by {
    after_is_transitive(order, later, middle, last)
  }
}

spec fn is_narrowing(full: Order, is_kept: [Bool], narrowed: Order) -> Bool {
  narrowed.below.size == full.below.size
    and is_kept.size == full.below.size
    and every later in 0..full.below.size, older in 0..full.below.size {
      narrowed.below[later].has(older)
        == (is_kept[later]
          and is_kept[older]
          and full.is_after(later, older)
          and not full.has_kept_between(is_kept, later, older))
    }
}

// Two kept units that are in order are linked, or else a third parts them into two shorter chains.
proof fn narrowing_keeps_order(
  full: Order,
  is_kept: [Bool],
  narrowed: Order,
  later: Int,
  older: Int,
) {
  require is_narrowing(full, is_kept, narrowed)
  require 0 <= later < is_kept.size, 0 <= older < is_kept.size
  claim narrowed.is_after(later, older)
    == (is_kept[later] and is_kept[older] and full.is_after(later, older))
  decreases later - older

  prove every middle in older + 1..later {
    if is_kept[later]
        and is_kept[middle]
        and is_kept[older]
        and full.is_after(later, middle)
        and full.is_after(middle, older) {
      narrowed.is_after(later, older)
    }
  } by {
    narrowing_keeps_order(full, is_kept, narrowed, later, middle)
    narrowing_keeps_order(full, is_kept, narrowed, middle, older)
    after_is_transitive(narrowed, later, middle, older)
  }

  prove every middle in older + 1..later {
    if narrowed.is_after(later, middle) and narrowed.below[middle].has(older) {
      is_kept[later] and full.is_after(later, older)
    }
  } by {
    narrowing_keeps_order(full, is_kept, narrowed, later, middle)
  }
}
