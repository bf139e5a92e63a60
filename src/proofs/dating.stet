// Lemmas that extend what holds across one link to a whole chain.
part of dating

// Whether the limit, if any, is a find in this unit or an older one.
spec fn has_source(order: Order, finds: [Find], unit: Int, limit: Size?) -> Bool {
  index = limit else return true
  index < finds.size and (finds[index].unit == unit or order.is_after(unit, finds[index].unit))
}

proof fn source_carries_up(order: Order, finds: [Find], unit: Size, older: Size, limit: Size?) {
  require unit < order.below.size, order.below[unit].has(older)
  require has_source(order, finds, older, limit)
  claim has_source(order, finds, unit, limit)

  if limit is some(index) and finds[index].unit != older {
    after_is_transitive(order, unit, older, finds[index].unit)
  }
}

proof fn limits_rise(order: Order, finds: [Find], limits: [Size?], later: Int, older: Int) {
  require limits.size == order.below.size, order.is_after(later, older)
  require every unit in 0..limits.size, next in order.below[unit] {
    is_no_earlier(finds, limits[unit], limits[next])
  }

  claim is_no_earlier(finds, limits[later], limits[older])
  decreases later - older
  prove every middle in older + 1..later {
    if order.is_after(later, middle) { is_no_earlier(finds, limits[later], limits[middle]) }
  } by {
    limits_rise(order, finds, limits, later, middle)
  }
}
