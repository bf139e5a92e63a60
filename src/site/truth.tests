// Works out from a made-up site's history what order its wall shows. Nothing that the program reads
// from the wall goes into this.
import /src/model { Century, Model }
import /src/stratigraphy { Link }
import ./making {
  Site, floor_or_digits, height, left_sides, right_sides, sides, upright_sides, width,
}

// The pairs of events that the wall puts in order. It's the history that says which is the later.
pub fn true_links(site: Site) -> Set<Link> {
  var pairs = Set<(Size?, Size?)>()
  for y in 0..height {
    for x in 0..width {
      event = site.event_at(y, x) else continue
      if site.is_contact_with_right(y, x) { pairs.add((event, site.event_at(y, x + 1))) }
      if site.is_contact_with_below(y, x) { pairs.add((event, site.event_at(y + 1, x))) }
      for column in x + 1..(site.far_side(y, x) else x) {
        pairs.add((event, site.event_at(y, column)))
      }

      for column in site.one_sided_fill(y, x) { pairs.add((event, site.event_at(y, column))) }
    }
  }

  Set.of(pairs.filter_map(((first, second)) => site.link_by_history(try first, try second)))
}

// A side orders what's beside it, unless that's a floor or a side that faces the other way.
fn Site.is_contact_with_right(self, y: Int, x: Int) -> Bool {
  pair = [x, x + 1]
  has_left = pair.any(column => @has_one_of(left_sides, y, column))
  has_right = pair.any(column => @has_one_of(right_sides, y, column))
  has_left != has_right and not pair.any(column => @has_one_of(floor_or_digits, y, column))
}

// Anything orders what's under it, unless either is an upright side.
fn Site.is_contact_with_below(self, y: Int, x: Int) -> Bool {
  not @has_one_of(upright_sides, y, x) and not @has_one_of(upright_sides, y + 1, x)
}

fn Site.link_by_history(self, first: Size, second: Size) -> Link? {
  if first == second { return none }
  Link { later: @history[max(first, second)], older: @history[min(first, second)] }
}

// If this cell is a pit's left side, the column where the same row shows its right side.
fn Site.far_side(self, y: Int, x: Int) -> Int? {
  if not @has_one_of(left_sides, y, x) { return none }
  event = @cells[y][x].event
  @cells[y].find_where(cell => cell.event == event and right_sides.chars.has(cell.character))
}

// If this cell is a side of a one-sided pit, the columns of the soil that runs inward from it.
fn Site.one_sided_fill(self, y: Int, x: Int) -> List<Int> {
  if not @has_one_of(sides, y, x) { return [] }
  (step, far_marks) = if @has_one_of(left_sides, y, x) {
    (1, right_sides)
  } else {
    (-1, left_sides)
  }

  event = @cells[y][x].event
  has_far_side = @lines[event].any(((row, column)) => {
    @shows(event, row, column) and @has_one_of(far_marks, row, column)
  })

  if has_far_side { return [] }
  var columns = List<Int>(), next = x + step
  while 0 <= next < width and @has_soil(y, next) {
    columns.push(next)
    next += step
  }

  columns
}

pub fn model_of(site: Site, finds: [(u8, Century)]) -> Model {
  events = Set.of(site.cells.flat_map(row => row.filter_map(cell => Size.of(cell.event))))
  var expected = Model.new(events.map(event => site.history[event]), true_links(site))
  expected.bury(finds)
  expected
}
