// Joins the edge marks of a drawing into lines, and finds which pit each line belongs to.
//
// A line runs down a pit's left side, along its floor and up its right side. Where the sides meet
// with no floor between them, it comes to a point. Each line has to carry one pit's number, so one
// that's broken, or that runs into another, is refused and not misread.
import graph { UnionFind }
import ./drawing { Cell, Drawing, Mark, Place, Side }

// A cell's row and column in the grid. It may be outside the drawing, where all is blank.
pub data Spot { y: Int, x: Int }

fn Spot.above(self) -> Spot { Spot { y: @y - 1, x: @x } }
fn Spot.below(self) -> Spot { Spot { y: @y + 1, x: @x } }
fn Spot.left(self) -> Spot { Spot { y: @y, x: @x - 1 } }
fn Spot.right(self) -> Spot { Spot { y: @y, x: @x + 1 } }

// The next cell along the row, going into a pit from one of its sides, or out of it.
fn Spot.inward(self, side: Side) -> Spot { Spot { y: @y, x: @x + side.inward } }
fn Spot.outward(self, side: Side) -> Spot { Spot { y: @y, x: @x - side.inward } }

pub data Edge { pit: Int, mark: Mark }

pub type EdgeError =
  | no_number(Place)
  | fork(Place)
  | two_numbers(Place, Int, Int)
  | number_under_point_and_other_edge(Place)
  | number_under_sides_of_two_pits(Place)
  | side_of_two_pits(Place)
  | stray_number(Place)
  | number_too_large(Place)

pub fn EdgeError.message(self) -> Text {
  match self {
    :no_number(place) => "{place}: this edge isn't joined to a pit's number, as in \\_1_/ or [_1_]"
    :fork(place) => "{place}: the edge forks below here, so leave a gap in the older pit's edge"
    :two_numbers(place, first, second) =>
      "{place}: pit {second}'s edge runs into pit {first}'s, so leave a gap in the older one"
    :number_under_point_and_other_edge(place) =>
      "{place}: this number is under both a pointed cut and another edge, so give each its own"
    :number_under_sides_of_two_pits(place) =>
      "{place}: this number is under the sides of two pits, so give each its own"
    :side_of_two_pits(place) =>
      "{place}: the side over this number may be another pit's, so put a _ beside the number if "
        + "it's a floor's, or else leave a gap in the older edge"
    :stray_number(place) => "{place}: this number isn't on a pit's edge"
    :number_too_large(place) => "{place}: this number is too large"
  }
}

fn cell_at(wall: Drawing, spot: Spot) -> Cell { wall.at(spot.y, spot.x) }

fn place_of(wall: Drawing, spot: Spot) -> Place { wall.place(spot.y, spot.x) }

fn side_at(wall: Drawing, spot: Spot) -> Side? {
  if cell_at(wall, spot) is :mark(mark) { mark.side() } else { none }
}

fn is_floor(wall: Drawing, spot: Spot) -> Bool { cell_at(wall, spot) is :mark(:floor) | :digit(_) }

// Whether the line goes on along the row, from this cell to the next one inward from `side`.
fn joins_inward(wall: Drawing, spot: Spot, side: Side) -> Bool {
  next = spot.inward(side)
  (is_floor(wall, spot) or side_at(wall, spot) == side)
    and (is_floor(wall, next) or side_at(wall, next) == side.opposite())
}

// Whether this cell is a side that meets the opposite one.
fn is_point(wall: Drawing, spot: Spot) -> Bool {
  side_at(wall, spot) is some(side) and side_at(wall, spot.inward(side)) == side.opposite()
}

// A side that stands over a tag, and isn't part of a point or joined to a floor. `onward` is the
// mark beside the tag where it could go on down instead of ending there.
data SideOverTag { spot: Spot, side: Side, onward: Spot? }

fn side_over_tag(wall: Drawing, spot: Spot) -> SideOverTag? {
  side = try side_at(wall, spot)
  if joins_inward(wall, spot, side) { return none }
  next = spot.below().inward(side)
  SideOverTag { spot, side, onward: if side_at(wall, next) == side { next } else { none } }
}

// A pit's number, which is either part of a floor or a tag. A tag stands apart, and names the marks
// that are over its digits. A number in a floor names none of those, so its lists are empty.
data Number {
  start: Spot,
  pit: Int,
  points_over: List<Spot> = [],
  sides_over: List<SideOverTag> = [],
}

// A long number may run on under another edge's side. If that side can go on down, it does.
fn Number.is_passed_by(self, over: SideOverTag) -> Bool {
  @sides_over.size > 1 and over.onward is not none
}

// A floor that ends just above a side is usually that side's ledge. These are the two exceptions.
type Doubt =
  | cut_off               // it runs up against a side that passes straight down
  | broken_off(pit: Int)  // it has this number in it, and no soil beside its end

// The end of such a floor. It's settled by the numbers on the side below, once that's been traced.
data FloorEnd { spot: Spot, side_below: Spot, doubt: Doubt }

type Tracer {
  wall: read Drawing,
  ids: Map<Spot, Size> = Map(),  // of each mark and digit, for `lines`
  lines: UnionFind = UnionFind.new(),
  numbers: Map<Spot, Number> = Map(),  // by the spots of their first digits
  tags: Set<Spot> = Set(),             // the digits of the numbers that aren't part of a floor
  points: Set<Spot> = Set(),           // both marks of each point
  shafts: Set<Spot> = Set(),           // those of them that go on down: see `find_shafts`
  passing: Set<Spot> = Set(),          // the sides that go on past another's number
  reached: Set<Spot> = Set(),          // the sides that go on from a mark in the row above
  floor_ends: List<FloorEnd> = [],
}

fn Tracer.id(edit self, spot: Spot) -> Size { @ids.get_or_insert(spot, @ids.size) }

fn Tracer.line_at(edit self, spot: Spot) -> Size { @lines.find(@id(spot)) }

fn Tracer.join(edit self, first: Spot, second: Spot) { _ = @lines.union(@id(first), @id(second)) }

fn Tracer.read_number(edit self, start: Spot) {
  var digits = "", end = start
  while cell_at(@wall, end) is :digit(digit) {
    digits.push_char(digit)
    end = end.right()
  }

  pit = digits.to_int() else fail EdgeError.number_too_large(place_of(@wall, start))
  var number = Number { start, pit }
  is_in_floor = joins_inward(@wall, start, :right) or joins_inward(@wall, end.left(), :left)
  if not is_in_floor {
    for x in start.x..end.x {
      digit = Spot { y: start.y, x }
      @tags.add(digit)
      if is_point(@wall, digit.above()) { number.points_over.push(digit.above()) }
      if side_over_tag(@wall, digit.above()) is some(over) { number.sides_over.push(over) }
    }
  }

  for over in number.sides_over {
    if number.is_passed_by(over) { @passing.add(over.spot) }
  }

  @numbers[start] = number
}

fn Tracer.join_along_row(edit self, y: Size) {
  for x in 0..@wall.rows[y].cells.size {
    spot = Spot { y, x }
    if joins_inward(@wall, spot, :left) {
      @join(spot, spot.right())
      if is_point(@wall, spot) { @points.extend([spot, spot.right()]) }
    }

    if cell_at(@wall, spot) is :digit(_) and cell_at(@wall, spot.left()) is not :digit(_) {
      @read_number(spot)
    }
  }
}

// A thin stake-hole's upright sides run down together to its numbered point. Any other sides end
// where they meet, since what's below them may be another pit's.
fn Tracer.find_shafts(edit self) {
  for point in copy @points {
    if side_at(@wall, point) != :left { continue }
    if not @tags.has(point.below()) and not @tags.has(point.below().right()) { continue }
    var spot = point.above()
    while cell_at(@wall, spot) is :mark(:left_wall)
        and cell_at(@wall, spot.right()) is :mark(:right_wall) {
      @shafts.extend([spot, spot.right()])
      spot = spot.above()
    }
  }
}

// The cells in the next row where this side could go on, from a mark of its own or from a ledge.
fn Tracer.steps_down(self, side: Side, spot: Spot) -> List<Spot> {
  below = spot.below()
  if joins_inward(@wall, spot, side) {
    return if @shafts.has(spot) { [below] } else { [] }
  }

  if is_floor(@wall, spot) and not @tags.has(spot) {
    return [below.inward(side)].filter(next => side_at(@wall, next) == side)
  }

  if side_at(@wall, spot) != side { return [] }
  if @tags.has(below) and not @passing.has(spot) { return [below] }
  [below.left(), below, below.right()].filter(next => side_at(@wall, next) == side)
}

// A fork is refused, since nothing in the drawing says for sure which branch goes on.
fn Tracer.step_down(edit self, spot: Spot, next: Spot) {
  if @reached.has(next) { fail EdgeError.fork(place_of(@wall, spot)) }
  @reached.add(next)
  @join(spot, next)
}

// Why this cell may not lead on to the side below it, if it's the end of a floor.
fn Tracer.doubt_about(self, side: Side, spot: Spot, side_below: Spot) -> Doubt? {
  if not is_floor(@wall, spot) { return none }
  beside = spot.inward(side)
  if @steps_down(side, beside).has(side_below) { return :cut_off }
  if cell_at(@wall, beside) is :soil(_) { return none }
  :broken_off(try @number_in_floor(side, spot))
}

fn Tracer.join_to_next_row(edit self, side: Side, y: Size) {
  for x in 0..@wall.rows[y].cells.size {
    spot = Spot { y, x }
    steps = @steps_down(side, spot)
    if steps.size > 1 { fail EdgeError.fork(place_of(@wall, spot)) }
    next = steps.first() else continue
    match @doubt_about(side, spot, next) {
      some(doubt) => @floor_ends.push(FloorEnd { spot, side_below: next, doubt })
      none => @step_down(spot, next)
    }
  }
}

// The nearest number that's written in the floor, if any, that ends here above a side.
fn Tracer.number_in_floor(self, side: Side, end: Spot) -> Int? {
  var spot = end
  while is_floor(@wall, spot) {
    if @numbers.get(spot) is some(number) { return number.pit }
    spot = spot.outward(side)
  }

  none
}

// The row and pit of each line's lowest number, counting one under a point that isn't joined yet.
fn Tracer.lowest_numbers(edit self) -> Map<Size, (Int, Int)> {
  var lowest = Map<Size, (Int, Int)>()
  for _, number in copy @numbers {
    lowest[@line_at(number.start)] = (number.start.y, number.pit)
    for point in number.points_over { lowest[@line_at(point)] = (number.start.y, number.pit) }
  }

  lowest
}

// A floor that breaks off is a ledge of the side below, unless that has another pit's number
// further down. All are judged before any is joined, since a ledge's number isn't a side's own.
fn Tracer.join_broken_floors(edit self) {
  lowest_numbers = @lowest_numbers()
  var ledges = List<FloorEnd>()
  for end in copy @floor_ends {
    :broken_off(floor_pit) = end.doubt else continue
    lowest = lowest_numbers.get(@line_at(end.side_below))
    if lowest is some((row, pit)) and row > end.spot.y and pit != floor_pit { continue }
    ledges.push(end)
  }

  for ledge in ledges { @step_down(ledge.spot, ledge.side_below) }
}

// A number that's under a pointed cut and another edge too might be the other pit's. A side that
// could go on past the number counts as the line that it would go on to.
fn Tracer.check_shared_tags(edit self) {
  var pointed_lines = Set<Size>()
  for spot in copy @points { pointed_lines.add(@line_at(spot)) }
  for start, number in copy @numbers {
    var lines = Set<Size>()
    for point in number.points_over { lines.add(@line_at(point)) }
    for over in number.sides_over { lines.add(@line_at(over.onward else over.spot)) }
    if lines.size > 1 and lines.any(line => pointed_lines.has(line)) {
      fail EdgeError.number_under_point_and_other_edge(place_of(@wall, start))
    }
  }
}

// This comes after the sides are traced, since joining a shared number would hide that it's shared.
fn Tracer.number_points(edit self) {
  @check_shared_tags()
  for point in copy @points {
    if @tags.has(point.below()) { @join(point, point.below()) }
  }
}

// The side below a floor that was cut off has to have a number further down. Otherwise it might
// be that floor's own side, and the floor a ledge.
fn Tracer.check_cut_floors(edit self) {
  lowest_numbers = @lowest_numbers()
  for end in copy @floor_ends {
    if end.doubt is not :cut_off { continue }
    if lowest_numbers.get(@line_at(end.side_below)) is some((row, _)) and row <= end.spot.y {
      fail EdgeError.fork(place_of(@wall, end.spot))
    }
  }
}

// The pit that each numbered line belongs to.
fn Tracer.pits_by_line(edit self) -> Map<Size, Int> {
  var pits = Map<Size, Int>()
  for start, number in copy @numbers {
    pit = pits.get_or_insert(@line_at(start), number.pit)
    if pit != number.pit {
      fail EdgeError.two_numbers(place_of(@wall, start), pit, number.pit)
    }
  }

  pits
}

// The next side that's met in going from this one into its pit.
fn next_side_inward(wall: Drawing, side: Side, start: Spot) -> (Side, Spot)? {
  var spot = start.inward(side)
  while 0 <= spot.x < wall.rows[spot.y].cells.size {
    if side_at(wall, spot) is some(next) { return (next, spot) }
    spot = spot.inward(side)
  }

  none
}

// Sides that end on one number have to be one pit's. Going into a pit, the next side is either its
// own far side or the near side of a later pit, so anything else shows that they aren't.
fn Tracer.check_shared_sides(edit self, pits: Map<Size, Int>) {
  for start, number in copy @numbers {
    ending = number.sides_over.filter(over => not number.is_passed_by(over))
    if ending.size < 2 { continue }
    for over in ending {
      (next_side, next_spot) = next_side_inward(@wall, over.side, over.spot) else continue
      next_pit = pits.get(@line_at(next_spot)) else continue
      is_own_far_side = next_pit == number.pit and next_side == over.side.opposite()
      is_later_near_side = next_pit != number.pit and next_side == over.side
      if not is_own_far_side and not is_later_near_side {
        fail EdgeError.number_under_sides_of_two_pits(place_of(@wall, start))
      }
    }
  }
}

// A number with one side over it may be all that's left of a floor. So that side mustn't be able to
// go on down as another pit's, which it can unless that pit's edge comes down from another mark.
fn Tracer.check_lone_sides(edit self, pits: Map<Size, Int>) {
  for start, number in copy @numbers {
    [over] = number.sides_over else continue
    onward = over.onward else continue
    if @reached.has(onward) { continue }
    if pits.get(@line_at(onward)) is some(pit) and pit != number.pit {
      fail EdgeError.side_of_two_pits(place_of(@wall, start))
    }
  }
}

// Returns each cell of an edge. A number in a floor counts as floor, and any other is left out.
pub fn trace_edges(wall: Drawing) -> Map<Spot, Edge> {
  var tracer = Tracer { wall }
  for y in 0..wall.rows.size { tracer.join_along_row(y) }
  tracer.find_shafts()
  for y in 0..wall.rows.size {
    for side in Side.all { tracer.join_to_next_row(side, y) }
  }

  tracer.join_broken_floors()
  tracer.number_points()
  tracer.check_cut_floors()
  pits = tracer.pits_by_line()
  tracer.check_shared_sides(pits)
  tracer.check_lone_sides(pits)
  var edges = Map<Spot, Edge>(), drawn_lines = Set<Size>()
  for y, row in wall.rows {
    for x, cell in row.cells {
      spot = Spot { y, x }
      mark = match cell {
        :mark(drawn) => drawn
        :digit(_) if not tracer.tags.has(spot) => Mark.floor
        else => continue
      }

      line = tracer.line_at(spot)
      pit = pits.get(line) else fail EdgeError.no_number(wall.place(y, x))
      edges[spot] = Edge { pit, mark }
      drawn_lines.add(line)
    }
  }

  for start, _ in copy tracer.numbers {
    if not drawn_lines.has(tracer.line_at(start)) {
      fail EdgeError.stray_number(place_of(wall, start))
    }
  }

  edges
}
