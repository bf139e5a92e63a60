// The second stage of tracing: joining the marks and numbers into lines.
part of edges

// The end of a floor that may or may not be a ledge of the side below it.
data FloorEnd { spot: Spot, side_below: Spot, doubt: Doubt }

// Stands for one line, until that's joined to another.
type Line = Size

type Lines {
  ids: Map<Spot, Size> = Map(),  // of each mark and digit, for `joined`
  joined: UnionFind = UnionFind.new(),
  reached: Set<Spot> = Set(),  // the cells that a line comes down to from the row above
}

fn Lines.of(marks: Marks) -> Lines {
  // The sure joins come first, since a floor's end is judged by where the side below it leads.
  var lines = Lines {}, floor_ends = List<FloorEnd>()
  for y in 0..marks.wall.rows.size {
    lines.join_along_row(marks.wall, y)
    for side in Side.all { lines.join_to_next_row(marks, side, y, edit floor_ends) }
  }

  lines.join_broken_floors(marks, floor_ends)

  // Points get their tags last, since joining a tag to two lines would hide that they were two.
  lines.check_tags_under_pointed_cuts(marks)
  lines.join_points_to_tags(marks)

  // A floor that's cut off is never joined, so it's judged by the finished lines.
  lines.check_cut_floors(marks, floor_ends)
  lines
}

fn Lines.id(edit self, spot: Spot) -> Size { @ids.get_or_insert(spot, @ids.size) }

fn Lines.at(edit self, spot: Spot) -> Line { @joined.find(@id(spot)) }

fn Lines.join(edit self, first: Spot, second: Spot) { _ = @joined.union(@id(first), @id(second)) }

fn Lines.join_along_row(edit self, wall: Drawing, y: Size) {
  for x in 0..wall.rows[y].cells.size {
    spot = Spot { y, x }
    if joins_inward(wall, spot, :left) { @join(spot, spot.right()) }
  }
}

// A fork is refused, since nothing in the drawing says for sure which branch goes on. A floor whose
// end is in doubt isn't joined, but added to `floor_ends`.
fn Lines.join_to_next_row(
  edit self,
  marks: Marks,
  side: Side,
  y: Size,
  edit floor_ends: List<FloorEnd>,
) {
  for x, cell in marks.wall.rows[y].cells {
    if cell is :soil(_) | :blank { continue }
    spot = Spot { y, x }
    steps = marks.steps_down(side, spot)
    if steps.size > 1 { fail EdgeError.fork(place_of(marks.wall, spot)) }
    next = steps.first() else continue
    match marks.doubt_about(side, spot, next) {
      some(doubt) => floor_ends.push(FloorEnd { spot, side_below: next, doubt })
      none => @step_down(marks.wall, spot, next)
    }
  }
}

// Two lines that come down to one cell are a fork too.
fn Lines.step_down(edit self, wall: Drawing, spot: Spot, next: Spot) {
  if @reached.has(next) { fail EdgeError.fork(place_of(wall, spot)) }
  @reached.add(next)
  @join(spot, next)
}

data LowestNumber { y: Int, pit: Int }

// Each line's lowest number, counting a tag under its point even if they aren't joined yet.
fn Lines.lowest_numbers(edit self, marks: Marks) -> Map<Line, LowestNumber> {
  var by_line = Map<Line, LowestNumber>()
  for start, number in marks.numbers {
    lowest = LowestNumber { y: start.y, pit: number.pit }
    by_line[@at(start)] = lowest
    for point in number.points_over { by_line[@at(point)] = lowest }
  }

  by_line
}

// A floor that breaks off is a ledge of the side below, unless that has another pit's number
// further down. All are judged before any is joined, since a ledge's number isn't a side's own.
fn Lines.join_broken_floors(edit self, marks: Marks, floor_ends: [FloorEnd]) {
  lowest_numbers = @lowest_numbers(marks)
  var ledges = List<FloorEnd>()
  for end in floor_ends {
    :broken_off(pit) = end.doubt else continue
    is_other_pits = lowest_numbers.get(@at(end.side_below)) is some(lowest)
      and lowest.y > end.spot.y
      and lowest.pit != pit
    if not is_other_pits { ledges.push(end) }
  }

  for ledge in ledges { @step_down(marks.wall, ledge.spot, ledge.side_below) }
}

// The side below a floor that was cut off has to have a number further down. Otherwise it might
// be that floor's own side, and the floor a ledge.
fn Lines.check_cut_floors(edit self, marks: Marks, floor_ends: [FloorEnd]) {
  lowest_numbers = @lowest_numbers(marks)
  for end in floor_ends {
    if end.doubt is not :cut_off { continue }
    if lowest_numbers.get(@at(end.side_below)) is some(lowest) and lowest.y <= end.spot.y {
      fail EdgeError.fork(place_of(marks.wall, end.spot))
    }
  }
}

// A tag that's under a pointed cut and another edge too might be the other pit's. A side that could
// go on past the tag counts as the line that it would go on to.
fn Lines.check_tags_under_pointed_cuts(edit self, marks: Marks) {
  var pointed_lines = Set<Line>()
  for point in marks.points { pointed_lines.add(@at(point)) }
  for start, number in marks.numbers {
    var lines_over = Set<Line>()
    for point in number.points_over { lines_over.add(@at(point)) }
    for over in number.sides_over { lines_over.add(@at(over.onward else over.spot)) }
    if lines_over.size > 1 and lines_over.any(line => pointed_lines.has(line)) {
      fail EdgeError.number_under_point_and_other_edge(place_of(marks.wall, start))
    }
  }
}

fn Lines.join_points_to_tags(edit self, marks: Marks) {
  for start, number in marks.numbers {
    for point in number.points_over { @join(point, start) }
  }
}
