// Joins the edge marks of a drawing into lines, and finds which pit each line belongs to.
//
// A line runs down a pit's left side, along its floor and up its right side. Where the sides meet
// with no floor between them, it comes to a point. Each line has to carry one pit's number, so one
// that's broken, or that runs into another, is refused and not misread.
import graph { UnionFind }
import ./drawing { Cell, Drawing, Mark, Place, Side }

// A cell's row and column in the grid.
pub type Spot = (Size, Size)

pub data Edge { pit: Int, mark: Mark }

pub type EdgeError =
  | no_number(Place)
  | fork(Place)
  | two_numbers(Place, Int, Int)
  | shared_number(Place)
  | number_of_two_pits(Place)
  | side_of_two_pits(Place)
  | stray_number(Place)
  | number_too_large(Place)

pub fn EdgeError.message(self) -> Text {
  match self {
    :no_number(place) => "{place}: this edge isn't joined to a pit's number, as in \\_1_/ or [_1_]"
    :fork(place) => "{place}: the edge forks below here, so leave a gap in the older pit's edge"
    :two_numbers(place, first, second) =>
      "{place}: pit {second}'s edge runs into pit {first}'s, so leave a gap in the older one"
    :shared_number(place) =>
      "{place}: this number is under both a pointed cut and another edge, so give each its own"
    :number_of_two_pits(place) =>
      "{place}: this number is under the sides of two pits, so give each its own"
    :side_of_two_pits(place) =>
      "{place}: the side over this number may be another pit's, so put a _ beside the number if "
        + "it's a floor's, or else leave a gap in the older edge"
    :stray_number(place) => "{place}: this number isn't on a pit's edge"
    :number_too_large(place) => "{place}: this number is too large"
  }
}

fn side_of(cell: Cell) -> Side? {
  if cell is :mark(mark) { mark.side() } else { none }
}

fn is_floor(cell: Cell) -> Bool { cell is :mark(:floor) | :digit(_) }

// Whether the line goes on from this cell to the one on its right.
fn joins_right(wall: Drawing, y: Int, x: Int) -> Bool {
  cell = wall.at(y, x)
  next = wall.at(y, x + 1)
  (is_floor(cell) or side_of(cell) == :left) and (is_floor(next) or side_of(next) == :right)
}

// Whether this cell and the one on its right are two sides that meet.
fn starts_point(wall: Drawing, y: Int, x: Int) -> Bool {
  side_of(wall.at(y, x)) == :left and side_of(wall.at(y, x + 1)) == :right
}

// The end of a pit's numbered floor, which breaks off just above the side in `column`.
data BrokenFloor { end: Spot, column: Int, pit: Int }

type Tracer {
  wall: read Drawing,
  ids: Map<(Int, Int), Size> = Map(),  // of each mark and digit, for `lines`
  lines: UnionFind = UnionFind.new(),
  numbers: Map<Spot, Int> = Map(),     // by the spots of their first digits
  cut_floors: List<(Spot, Int)> = [],  // each with the column of the side that's below its end
  tags: Set<(Int, Int)> = Set(),       // the digits of the numbers that aren't part of a floor
  points: Set<(Int, Int)> = Set(),     // both marks of each point
  shafts: Set<(Int, Int)> = Set(),     // those of them that go on down: see `find_shafts`
  passing: Set<(Int, Int)> = Set(),    // the sides that go on past another's number
  reached: Set<(Int, Int)> = Set(),    // the sides that go on from a mark in the row above
  broken_floors: List<BrokenFloor> = [],
}

fn Tracer.id(edit self, spot: (Int, Int)) -> Size { @ids.get_or_insert(spot, @ids.size) }

fn Tracer.line_at(edit self, spot: (Int, Int)) -> Size { @lines.find(@id(spot)) }

fn Tracer.join(edit self, first: (Int, Int), second: (Int, Int)) {
  _ = @lines.union(@id(first), @id(second))
}

fn Tracer.read_number(edit self, y: Size, start: Size) {
  var digits = "", end: Int = start
  while @wall.at(y, end) is :digit(digit) {
    digits.push_char(digit)
    end += 1
  }

  number = digits.to_int() else fail EdgeError.number_too_large(@wall.place(y, start))
  @numbers[(y, start)] = number
  if not joins_right(@wall, y, start - 1) and not joins_right(@wall, y, end - 1) {
    for x in start..end { @tags.add((y, x)) }
  }
}

fn Tracer.join_along_row(edit self, y: Size) {
  for x in 0..@wall.rows[y].cells.size {
    if joins_right(@wall, y, x) {
      @join((y, x), (y, x + 1))
      if starts_point(@wall, y, x) { @points.extend([(y, x), (y, x + 1)]) }
    }

    if @wall.at(y, x) is :digit(_) and @wall.at(y, x - 1) is not :digit(_) { @read_number(y, x) }
  }
}

// A thin stake-hole's upright sides run down together to its numbered point. Any other sides end
// where they meet, since what's below them may be another pit's.
fn Tracer.find_shafts(edit self) {
  for (y, x) in copy @points {
    if not starts_point(@wall, y, x) { continue }
    if not @tags.has((y + 1, x)) and not @tags.has((y + 1, x + 1)) { continue }
    var row = y - 1
    while @wall.at(row, x) is :mark(:left_wall) and @wall.at(row, x + 1) is :mark(:right_wall) {
      @shafts.extend([(row, x), (row, x + 1)])
      row -= 1
    }
  }
}

// The columns in the next row where this side could go on, from a mark of its own or from a ledge.
fn Tracer.steps_down(self, side: Side, y: Int, x: Int) -> List<Int> {
  cell = @wall.at(y, x)
  inward = x + side.inward
  if joins_right(@wall, y, min(x, inward)) {
    return if @shafts.has((y, x)) { [x] } else { [] }
  }

  if @tags.has((y, x)) { return [] }
  if is_floor(cell) {
    return [inward].filter(column => side_of(@wall.at(y + 1, column)) == side)
  }

  if side_of(cell) != side { return [] }
  if @tags.has((y + 1, x)) and not @passing.has((y, x)) { return [x] }
  [x - 1, x, x + 1].filter(column => side_of(@wall.at(y + 1, column)) == side)
}

// The side that stands over a tag's digit and could take it.
fn Tracer.side_over_tag(self, y: Int, x: Int) -> Side? {
  side = try side_of(@wall.at(y - 1, x))
  if joins_right(@wall, y - 1, min(x, x + side.inward)) { none } else { side }
}

// The sides that stand over the tag that begins here, each with its column.
fn Tracer.sides_over(self, y: Int, start: Int) -> List<(Side, Int)> {
  var sides = List<(Side, Int)>(), x = start
  while @tags.has((y, x)) {
    if @side_over_tag(y, x) is some(side) { sides.push((side, x)) }
    x += 1
  }

  sides
}

// A long number may run on under another edge's side. If that side can go on down, it does.
fn Tracer.find_passing_sides(edit self) {
  for (y, start), _ in copy @numbers {
    sides = @sides_over(y, start)
    if sides.size < 2 { continue }
    for (side, x) in sides {
      if side_of(@wall.at(y, x + side.inward)) == side { @passing.add((y - 1, x)) }
    }
  }
}

// A fork is refused, since nothing in the drawing says for sure which branch goes on.
fn Tracer.step_down(edit self, spot: Spot, column: Int) {
  (y, x) = spot
  if @reached.has((y + 1, column)) { fail EdgeError.fork(@wall.place(y, x)) }
  @reached.add((y + 1, column))
  @join((y, x), (y + 1, column))
}

// A floor that ends just above a side isn't always its ledge. It may run up against a side that
// passes straight down, or break off with no fill beside it. Those two are settled later.
fn Tracer.join_to_next_row(edit self, side: Side, y: Size) {
  for x in 0..@wall.rows[y].cells.size {
    for branch, column in @steps_down(side, y, x) {
      if branch > 0 { fail EdgeError.fork(@wall.place(y, x)) }
      if is_floor(@wall.at(y, x)) and @steps_down(side, y, column).has(column) {
        @cut_floors.push(((y, x), column))
      } else if @wall.at(y, column) is not :soil(_) and @number_in_floor(side, y, x) is some(pit) {
        @broken_floors.push(BrokenFloor { end: (y, x), column, pit })
      } else {
        @step_down((y, x), column)
      }
    }
  }
}

// The nearest number that's written in the floor, if any, that ends here above a side.
fn Tracer.number_in_floor(self, side: Side, y: Size, end: Size) -> Int? {
  var x: Int = end
  while is_floor(@wall.at(y, x)) {
    if @numbers.get((y, x)) is some(number) { return number }
    x -= side.inward
  }

  none
}

// The row and pit of each line's lowest number, counting one under a point that isn't joined yet.
fn Tracer.lowest_numbers(edit self) -> Map<Size, (Size, Int)> {
  var lowest = Map<Size, (Size, Int)>()
  for (y, start), number in copy @numbers {
    lowest[@line_at((y, start))] = (y, number)
    var x: Int = start
    while @tags.has((y, x)) {
      if @points.has((y - 1, x)) { lowest[@line_at((y - 1, x))] = (y, number) }
      x += 1
    }
  }

  lowest
}

// A floor that breaks off is a ledge of the side below, unless that has another pit's number
// further down. All are judged before any is joined, since a ledge's number isn't a side's own.
fn Tracer.join_broken_floors(edit self) {
  lowest_numbers = @lowest_numbers()
  var ledges = List<BrokenFloor>()
  for floor in copy @broken_floors {
    y = floor.end.0
    lowest = lowest_numbers.get(@line_at((y + 1, floor.column)))
    if lowest is some((row, pit)) and row > y and pit != floor.pit { continue }
    ledges.push(floor)
  }

  for ledge in ledges { @step_down(ledge.end, ledge.column) }
}

// The line that could take a tag's digit from the row above. If that's a side that could also go on
// past the tag, it's the line that the side would go on to.
fn Tracer.line_over_tag(edit self, y: Int, x: Int) -> Size? {
  if @points.has((y - 1, x)) { return @line_at((y - 1, x)) }
  side = try @side_over_tag(y, x)
  onward = x + side.inward
  @line_at(if side_of(@wall.at(y, onward)) == side { (y, onward) } else { (y - 1, x) })
}

// A number that's under a pointed cut and another edge too might be the other pit's.
fn Tracer.check_shared_tags(edit self) {
  var pointed_lines = Set<Size>()
  for spot in copy @points { pointed_lines.add(@line_at(spot)) }
  for (y, start), _ in copy @numbers {
    var lines = Set<Size>(), x: Int = start
    while @tags.has((y, x)) {
      if @line_over_tag(y, x) is some(line) { lines.add(line) }
      x += 1
    }

    if lines.size > 1 and lines.any(line => pointed_lines.has(line)) {
      fail EdgeError.shared_number(@wall.place(y, start))
    }
  }
}

// This comes after the sides are traced, since joining a shared number would hide that it's shared.
fn Tracer.number_points(edit self) {
  @check_shared_tags()
  for (y, x) in copy @points {
    if @tags.has((y + 1, x)) { @join((y, x), (y + 1, x)) }
  }
}

// The side below a floor that was cut off has to have a number further down. Otherwise it might
// be that floor's own side, and the floor a ledge.
fn Tracer.check_cut_floors(edit self) {
  lowest_numbers = @lowest_numbers()
  for ((y, x), column) in copy @cut_floors {
    if lowest_numbers.get(@line_at((y + 1, column))) is some((row, _)) and row <= y {
      fail EdgeError.fork(@wall.place(y, x))
    }
  }
}

// The pit that each numbered line belongs to.
fn Tracer.pits_by_line(edit self) -> Map<Size, Int> {
  var pits = Map<Size, Int>()
  for (y, x), number in copy @numbers {
    pit = pits.get_or_insert(@line_at((y, x)), number)
    if pit != number { fail EdgeError.two_numbers(@wall.place(y, x), pit, number) }
  }

  pits
}

// The next side that's met in going from this one into its pit, and its column.
fn next_side_inward(wall: Drawing, side: Side, y: Int, start: Int) -> (Side, Int)? {
  var x = start + side.inward
  while 0 <= x < wall.rows[y].cells.size {
    if side_of(wall.at(y, x)) is some(next) { return (next, x) }
    x += side.inward
  }

  none
}

// Sides that end on one number have to be one pit's. Going into a pit, the next side is either its
// own far side or the near side of a later pit, so anything else shows that they aren't.
fn Tracer.check_shared_sides(edit self, pits: Map<Size, Int>) {
  for (y, start), number in copy @numbers {
    ending = @sides_over(y, start).filter(((_, x)) => not @passing.has((y - 1, x)))
    if ending.size < 2 { continue }
    for (side, x) in ending {
      (next, column) = next_side_inward(@wall, side, y - 1, x) else continue
      next_pit = pits.get(@line_at((y - 1, column))) else continue
      if (next_pit == number) != (next != side) {
        fail EdgeError.number_of_two_pits(@wall.place(y, start))
      }
    }
  }
}

// A number with one side over it may be all that's left of a floor. So that side mustn't be able to
// go on down as another pit's, which it can unless that pit's edge comes down from another mark.
fn Tracer.check_lone_sides(edit self, pits: Map<Size, Int>) {
  for (y, start), number in copy @numbers {
    [(side, x)] = @sides_over(y, start) else continue
    onward = x + side.inward
    if side_of(@wall.at(y, onward)) != side or @reached.has((y, onward)) { continue }
    if pits.get(@line_at((y, onward))) is some(pit) and pit != number {
      fail EdgeError.side_of_two_pits(@wall.place(y, start))
    }
  }
}

// Returns each cell of an edge. A number in a floor counts as floor, and any other is left out.
pub fn trace_edges(wall: Drawing) -> Map<Spot, Edge> {
  var tracer = Tracer { wall }
  for y in 0..wall.rows.size { tracer.join_along_row(y) }
  tracer.find_shafts()
  tracer.find_passing_sides()
  for y in 0..wall.rows.size {
    for side in Side.all { tracer.join_to_next_row(side, y) }
  }

  tracer.join_broken_floors()
  tracer.number_points()
  tracer.check_cut_floors()
  pits = tracer.pits_by_line()
  tracer.check_shared_sides(pits)
  tracer.check_lone_sides(pits)
  var edges = Map<Spot, Edge>(), drawn_lines = Set<Size>()
  for y, row in wall.rows {
    for x, cell in row.cells {
      mark = match cell {
        :mark(drawn) => drawn
        :digit(_) if not tracer.tags.has((y, x)) => Mark.floor
        else => continue
      }

      line = tracer.line_at((y, x))
      pit = pits.get(line) else fail EdgeError.no_number(wall.place(y, x))
      edges[(y, x)] = Edge { pit, mark }
      drawn_lines.add(line)
    }
  }

  for (y, x), _ in copy tracer.numbers {
    if not drawn_lines.has(tracer.line_at((y, x))) { fail EdgeError.stray_number(wall.place(y, x)) }
  }

  edges
}
