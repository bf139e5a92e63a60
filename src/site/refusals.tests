// Says from a made-up site's history when its wall is unclear, so that it's fair to refuse it.
import /src/edges { EdgeError }
import ./making { Drawn, Overrun, Site, floor_or_digits, left_sides, right_sides, sides }

// A number is in doubt if the side over it ends there, or if either pit comes to a point.
pub fn is_in_doubt(site: Site, overrun: Overrun) -> Bool {
  Overrun { event, y, x } = overrun
  other = site.event_at(y, x) else return false
  marks = if site.has_one_of(left_sides, y, x) { left_sides } else { right_sides }
  goes_on = [x - 1, x + 1].any(column => {
    (site.shows(other, y + 1, column) and site.has_one_of(marks, y + 1, column))
      or (site.shows(other, y, column) and site.has_one_of(floor_or_digits, y, column))
  })

  not goes_on or site.pointed_pits.has(event) or site.pointed_pits.has(other)
}

// A side mark that comes just below the end of another pit's floor.
pub data Junction { y: Int, x: Int, has_numbered_floor: Bool }

fn Site.junction_at(self, y: Int, x: Int) -> Junction? {
  if y == 0 or not @has_one_of(sides, y, x) { return none }
  outward = if @has_one_of(left_sides, y, x) { -1 } else { 1 }
  var floor = List<Drawn>()
  while @has_one_of(floor_or_digits, y - 1, x + outward * (floor.size + 1)) {
    floor.push(@cells[y - 1][x + outward * (floor.size + 1)])
  }

  end = try floor.first()
  if end.event == @cells[y][x].event or @shows(end.event, y - 1, x) { return none }
  Junction { y, x, has_numbered_floor: floor.any(cell => cell.character.is_digit()) }
}

// It may be a ledge if soil lies over the side, or unless each has a number of its own.
fn Site.looks_like_ledge(self, junction: Junction) -> Bool {
  Junction { y, x, has_numbered_floor } = junction
  @has_soil(y - 1, x) or not has_numbered_floor or @number_rows[(y, x)] < y
}

pub fn junctions(site: Site) -> List<Junction> {
  site.number_rows.keys().filter_map(((y, x)) => site.junction_at(y, x))
}

// Whether this is a left side that touches another pit's in the next row, or a right side that
// does.
fn Site.touches_side_below(self, y: Int, x: Int) -> Bool {
  marks = if @has_one_of(left_sides, y, x) { left_sides } else { right_sides }
  @has_one_of(marks, y, x) and [x - 1, x, x + 1].any(column => {
    @has_one_of(marks, y + 1, column) and not @shows(@cells[y][x].event, y + 1, column)
  })
}

// Whether two pits' edges look like one line anywhere.
fn Site.is_tangled(self) -> Bool {
  @number_rows.keys().any(((y, x)) => @touches_side_below(y, x))
    or junctions(self).any(junction => @looks_like_ledge(junction))
}

// Whether the site has something in it that accounts for this refusal. Gaps keep edges apart, but
// don't keep a number from running on under another pit's side.
pub fn may_be_refused(site: Site, error: EdgeError) -> Bool {
  has_doubt = site.overruns.any(overrun => is_in_doubt(site, overrun))
  may_touch = not site.style.has_gaps
  is_tangled = may_touch and site.is_tangled()
  match error {
    // Where two edges look like one line, it branches, or leads a piece away from its own number.
    :fork(_) | :no_number(_) => is_tangled

    // A line gets a second number by running into another edge, or by ending on another pit's
    // number. That's one that ran on under its side, or a bare one that the side touches.
    :two_numbers(place, _, _) =>
      is_tangled or has_doubt or (may_touch and site.bare_numbers.has(place))

    // Another pit's edge is over the number. Either the number ran on under it, or it's bare, and
    // so seems to belong to whatever is over it.
    :number_under_point_and_other_edge(place) | :number_under_sides_of_two_pits(place) =>
      has_doubt or site.bare_numbers.has(place)

    // The side touches another pit's in the next row, or its own edge goes on past a bare number.
    :side_of_two_pits(place) => is_tangled or (may_touch and site.bare_numbers.has(place))

    // Nothing shows that a bare number is a floor, and there may be no side over it.
    :stray_number(place) if site.bare_numbers.has(place) => true

    // A number that ran on under a second side has no edge left if its own seems to go on down too.
    :stray_number(_) => (may_touch and has_doubt) or (is_tangled and not site.overruns.is_empty())

    // No site has a number over 888.
    :number_too_large(_) => false
  }
}
