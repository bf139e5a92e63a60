// The first stage of tracing: what the marks and numbers show before any of them is joined.
part of edges

fn cell_at(wall: Drawing, spot: Spot) -> Cell { wall.at(spot.y, spot.x) }

fn place_of(wall: Drawing, spot: Spot) -> Place { wall.place(spot.y, spot.x) }

fn side_at(wall: Drawing, spot: Spot) -> Side? {
  if cell_at(wall, spot) is :mark(mark) { mark.side() } else { none }
}

fn is_floor(wall: Drawing, spot: Spot) -> Bool { cell_at(wall, spot) is :mark(:floor) | :digit(_) }

// Whether the line goes on along the row, from this cell to the next one inward from `side`.
fn joins_inward(wall: Drawing, spot: Spot, side: Side) -> Bool {
  next = spot.inward(side)
  (is_floor(wall, spot) or side_at(wall, spot) == side)
    and (is_floor(wall, next) or side_at(wall, next) == side.opposite())
}

// Whether this cell is a side that meets the opposite one.
fn is_point(wall: Drawing, spot: Spot) -> Bool {
  side_at(wall, spot) is some(side) and side_at(wall, spot.inward(side)) == side.opposite()
}

// A side that stands over a tag, and isn't part of a point or joined to a floor. `onward` is the
// mark beside the tag where it could go on down instead of ending there.
data SideOverTag { spot: Spot, side: Side, onward: Spot? }

fn side_over_tag(wall: Drawing, spot: Spot) -> SideOverTag? {
  side = try side_at(wall, spot)
  if joins_inward(wall, spot, side) { return none }
  next = spot.below().inward(side)
  SideOverTag { spot, side, onward: if side_at(wall, next) == side { next } else { none } }
}

// A pit's number, which is either part of a floor or a tag. A tag stands apart, and names the marks
// that are over its digits. A number in a floor names none of those, so its lists are empty.
data Number { pit: Int, points_over: List<Spot> = [], sides_over: List<SideOverTag> = [] }

// A long number may run on under another edge's side. If that side can go on down, it does.
fn Number.is_passed_by(self, over: SideOverTag) -> Bool {
  @sides_over.size > 1 and over.onward is not none
}

type Marks {
  wall: read Drawing,
  numbers: Map<Spot, Number> = Map(),  // by their first digits, in reading order
  tags: Set<Spot> = Set(),  // every digit of each tag
  passing: Set<Spot> = Set(),  // the sides that go on down past a tag
  points: List<Spot> = [],  // the left mark of each point
  shafts: Set<Spot> = Set(),  // both marks of each point that goes on down, as a thin stake-hole
}

fn Marks.of(wall: Drawing) -> Marks {
  var marks = Marks { wall }
  for y, row in wall.rows {
    for x, cell in row.cells {
      spot = Spot { y, x }
      match cell {
        :digit(_) if cell_at(wall, spot.left()) is not :digit(_) => marks.read_number(spot)
        :mark(mark) if mark.side() == :left and is_point(wall, spot) => marks.points.push(spot)
        else => {}
      }
    }
  }

  marks.shafts = marks.find_shafts()
  marks
}

fn Marks.read_number(edit self, start: Spot) {
  var digits = "", end = start
  while cell_at(@wall, end) is :digit(digit) {
    digits.push_char(digit)
    end = end.right()
  }

  pit = digits.to_int() else fail EdgeError.number_too_large(place_of(@wall, start))
  var number = Number { pit }
  is_in_floor = joins_inward(@wall, start, :right) or joins_inward(@wall, end.left(), :left)
  if not is_in_floor {
    for x in start.x..end.x {
      digit = Spot { y: start.y, x }
      @tags.add(digit)
      if is_point(@wall, digit.above()) { number.points_over.push(digit.above()) }
      if side_over_tag(@wall, digit.above()) is some(over) { number.sides_over.push(over) }
    }
  }

  for over in number.sides_over {
    if number.is_passed_by(over) { @passing.add(over.spot) }
  }

  @numbers[start] = number
}

// A thin stake-hole's upright sides run down together to its numbered point. Any other sides end
// where they meet, since what's below them may be another pit's.
fn Marks.find_shafts(self) -> Set<Spot> {
  var shafts = Set<Spot>()
  for point in @points {
    if not @tags.has(point.below()) and not @tags.has(point.below().right()) { continue }
    var spot = point.above()
    while cell_at(@wall, spot) is :mark(:left_wall)
        and cell_at(@wall, spot.right()) is :mark(:right_wall) {
      shafts.extend([spot, spot.right()])
      spot = spot.above()
    }
  }

  shafts
}

// The cells in the next row where this side could go on, from a mark of its own or from a ledge.
fn Marks.steps_down(self, side: Side, spot: Spot) -> List<Spot> {
  below = spot.below()
  if joins_inward(@wall, spot, side) {
    return if @shafts.has(spot) { [below] } else { [] }
  }

  if is_floor(@wall, spot) and not @tags.has(spot) {
    return [below.inward(side)].filter(next => side_at(@wall, next) == side)
  }

  if side_at(@wall, spot) != side { return [] }
  if @tags.has(below) and not @passing.has(spot) { return [below] }
  [below.left(), below, below.right()].filter(next => side_at(@wall, next) == side)
}

// A floor that ends just above a side is usually that side's ledge. In two cases it may not be.
type Doubt =
  | cut_off               // it runs up against a side that passes straight down
  | broken_off(pit: Int)  // it has this number in it, and no soil beside its end

// Why this cell may not lead on to the side below it, if it's the end of a floor.
fn Marks.doubt_about(self, side: Side, spot: Spot, side_below: Spot) -> Doubt? {
  if not is_floor(@wall, spot) { return none }
  beside = spot.inward(side)
  if @steps_down(side, beside).has(side_below) { return :cut_off }
  if cell_at(@wall, beside) is :soil(_) { return none }
  :broken_off(try @number_in_floor(side, spot))
}

// The nearest number that's written in the floor, if any, that ends here above a side.
fn Marks.number_in_floor(self, side: Side, end: Spot) -> Int? {
  var spot = end
  while is_floor(@wall, spot) {
    if @numbers.get(spot) is some(number) { return number.pit }
    spot = spot.outward(side)
  }

  none
}
