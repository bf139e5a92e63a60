// Makes up a site's history, and draws its wall.
import random
import unicode
import /src/drawing { Place }
import /src/stratigraphy { Unit }

pub const width = 30
pub const height = 12

// A to Z, then a to z, and then accented letters.
const letters = List
  .filled_by(0x180, code => Char.of(u32(code)) else '.')
  .filter(character => unicode.is_letter(character))

// These are written out from the README, and not taken from the program that they check.
pub const left_sides = `[\`
pub const right_sides = `]/`
pub const sides = left_sides + right_sides
pub const upright_sides = "[]"
const plain_floor = "_"
pub const floor_or_digits = plain_floor + "0123456789"
const marks_and_digits = sides + floor_or_digits
const joins_rightward = left_sides + floor_or_digits
const joins_leftward = right_sides + floor_or_digits

// `event` is the position in the history of the deposit or pit that made this cell.
pub data Drawn { character: Char, event: Int }

pub const air = Drawn { character: '.', event: -1 }

// How a pit ends. An open one goes on below the bottom of the dig.
type Ending = floor | point | open

// What a site may have in it. An option that's off draws no random numbers, so that a seed in a
// test gives the same site after another option is added.
pub data Style {
  has_gaps: Bool = false,            // between the edges of pits that touch
  has_every_ending: Bool = false,    // and not only floors
  has_split_deposits: Bool = false,  // layers and fills that lie side by side
  has_long_numbers: Bool = false,    // which may run on under another edge's side
  has_bare_numbers: Bool = false,    // which take up all that's left of a floor
  has_stones: Bool = false,          // which hide cells of floors and ledges
}

// Where another edge's side stands over the number of the pit that `event` dug.
pub data Overrun { event: Int, y: Int, x: Int }

pub type Site {
  rng: random.Rng,
  pub readonly style: Style,
  // a row for numbers
  pub readonly cells: List<List<Drawn>> = List.filled(height + 1, List.filled(width, air)),
  surface: Int = height,  // the top row that has ground
  pub readonly history: List<Unit> = [],
  // each pit's edge from rim to rim, by its event
  pub readonly lines: Map<Int, List<(Int, Int)>> = Map(),
  pub readonly pointed_pits: Set<Int> = Set(),  // by their events
  pub readonly overruns: List<Overrun> = [],
  pub readonly bare_numbers: List<Place> = [],
  // where each mark's piece of edge is numbered
  pub readonly number_rows: Map<(Int, Int), Int> = Map(),
}

fn Site.new_deposit(edit self) -> Drawn {
  letter = letters[@history.count(unit => unit is :deposit(_))]
  @history.push(:deposit(letter))
  Drawn { character: letter, event: @history.size - 1 }
}

// A row of new soil. It may be up to three deposits, which meet between the two columns.
fn Site.new_band(edit self, left: Int, right: Int) -> List<Drawn> {
  var band = List.filled(width, @new_deposit())
  if not @style.has_split_deposits { return band }
  for _ in 0..@rng.below(3) {
    deposit = @new_deposit()
    for x in left + @rng.below(max(right - left, 1))..width { band[x] = deposit }
  }

  band
}

fn Site.lay_layer(edit self) {
  @surface -= 1
  layer = @new_band(0, width)
  @cells[@surface] = layer
}

// The marks of one side from the rim down, as (row, steps inward, character of a left side).
fn Site.make_up_side(edit self, depth: Int) -> List<(Int, Int, Char)> {
  var marks = List<(Int, Int, Char)>(), inset = 0, has_bulged = false
  for y in @surface..@surface + depth {
    is_last = y == @surface + depth - 1
    shape = if is_last { @rng.below(2) } else { @rng.below(4) }
    marks.push((y, inset, if shape == 0 and not has_bulged { '\\' } else { '[' }))
    has_bulged = shape == 2
    match shape {
      0 => inset += 1
      2 => inset -= 1
      3 => {
        marks.push((y, inset + 1, '_'))
        inset += 2
      }
      else => {}
    }
  }

  marks
}

table mirrored(character: Char) -> Char {
  '['  => ']'
  '\\' => '/'
  else => '_'
}

fn Site.dig_pit(edit self) {
  ending = if @style.has_every_ending { Ending.all[@rng.below(Ending.all.size)] } else { :floor }
  depth = if ending == :open {
    height - @surface
  } else {
    1 + @rng.below(min(5, height - @surface))
  }

  bottom = @surface + depth - 1
  left = @rng.below(width)
  var right = left + 2 + @rng.below(14)
  left_side = @make_up_side(depth).map(((y, inset, mark)) => (y, left + inset, mark))
  right_marks = @make_up_side(depth)
  if ending == :point {
    right = left_side[left_side.size - 1].1 + 1 + right_marks[right_marks.size - 1].1
  }

  right_side = right_marks.map(((y, inset, mark)) => (y, right - inset, mirrored(mark)))
  inner_left = Map.of(left_side, ((y, x, _)) => (y, x))
  inner_right = Map.of(right_side, ((y, x, _)) => (y, x))

  // The sides of a thin stake-hole may run straight down together, until they reach its point.
  var last_wide_row = bottom
  while ending == :point
      and inner_left.get(last_wide_row) == inner_left[bottom]
      and inner_right.get(last_wide_row) == inner_right[bottom] {
    last_wide_row -= 1
  }

  if inner_left.any((y, x) => y <= last_wide_row and inner_right[y] - x < 2) { return }

  floor = List.filled_by(inner_right[bottom] - inner_left[bottom] - 1, step => {
    (bottom, inner_left[bottom] + 1 + step, '_')
  })

  // A pit may run off either end of the wall.
  event = @history.size
  scale = if ending == :floor { 1 } else { [1, 11, 111][@rng.below(3)] }
  @history.push(:pit((@lines.size + 1) * scale))
  if ending == :point { @pointed_pits.add(event) }
  line = left_side + floor + right_side.reversed()
  @lines[event] = line.map(((y, x, _)) => (y, x))
  for (y, x, character) in line {
    if 0 <= x < width { @cells[y][x] = Drawn { character, event } }
  }

  // The fill of an open pit takes the place of its floor.
  var fill = List<Drawn>()
  for y in reverse @surface..if ending == :open { height } else { bottom } {
    if fill.is_empty() or @rng.below(3) == 0 { fill = @new_band(left, right) }
    for x in max(inner_left[y] + 1, 0)..min(inner_right[y], width) { @cells[y][x] = fill[x] }
  }
}

pub fn Site.shows(self, event: Int, y: Int, x: Int) -> Bool {
  0 <= y < height and 0 <= x < width and @cells[y][x].event == event
}

// The event that a cell is evidence of. Air isn't, and nor is a number that's not in a floor.
pub fn Site.event_at(self, y: Int, x: Int) -> Size? {
  if y < height and x < width { Size.of(@cells[y][x].event) } else { none }
}

pub fn Site.has_one_of(self, characters: Str, y: Int, x: Int) -> Bool {
  0 <= x < width and characters.chars.has(@cells[y][x].character)
}

pub fn Site.has_soil(self, y: Int, x: Int) -> Bool { unicode.is_letter(@cells[y][x].character) }

fn around(y: Int, x: Int) -> List<(Int, Int)> {
  [y - 1, y, y + 1].flat_map(row => [x - 1, x, x + 1].map(column => (row, column)))
}

// Rubs out each mark that touches the edge of a later pit.
fn Site.leave_gaps(edit self) {
  for event, line in copy @lines {
    for (y, x) in line {
      if not @shows(event, y, x) { continue }
      for (row, column) in around(y, x) {
        if @lines.any((older, _) => older < event and @shows(older, row, column)) {
          @cells[row][column] = air
        }
      }
    }
  }
}

fn Site.drop_stones(edit self) {
  for y in 0..height {
    for x in 0..width {
      if @has_one_of(plain_floor, y, x) and @rng.below(4) == 0 { @cells[y][x] = air }
    }
  }
}

// Whether this is a ledge with no soil beside it, above an edge that touches another pit's edge or
// number. A piece's only number is never put there, so the sites leave out a known limit: the
// unnumbered side below may be read as the other pit's. The README gives it, and edges.tests has a
// case of it.
fn Site.is_loose_ledge(self, piece: [(Int, Int)], y: Int, x: Int) -> Bool {
  end = [x - 1, x + 1].first_where(next => piece.has((y + 1, next)) and not piece.has((y, next)))
    else return false
  if @has_soil(y, end) { return false }

  nearby = piece.filter(spot => spot.0 > y).flat_map(((row, column)) => around(row, column))
  nearby.any(spot => not piece.has(spot) and @has_one_of(marks_and_digits, spot.0, spot.1))
}

// This and the next two return false if there's no room.
fn Site.write_in_floor(edit self, piece: [(Int, Int)], digits: Str) -> Bool {
  (y, x) = piece.first_where(((row, start)) => {
    fits = every column in start..start + digits.size {
      piece.has((row, column)) and @has_one_of(plain_floor, row, column)
    }

    fits
      and (piece.has((row, start - 1)) or piece.has((row, start + digits.size)))
      and not @is_loose_ledge(piece, row, start)
  }) else return false

  for step, digit in digits.bytes { @cells[y][x + step].character = Char(digit) }
  for spot in piece { @number_rows[spot] = y }
  true
}

fn Site.write_over_floor(edit self, piece: [(Int, Int)], digits: Str) -> Bool {
  if piece.size < digits.size or not piece.all(((y, x)) => @has_one_of(plain_floor, y, x)) {
    return false
  }

  (y, x) = piece[0]
  padded = digits.pad_start(piece.size, '0')
  for step, digit in padded.bytes {
    @cells[y][x + step] = Drawn { ..air, character: Char(digit) }
  }

  @bare_numbers.push(Place { line: y + 1, column: x + 1 })
  true
}

fn Site.write_below(edit self, piece: [(Int, Int)], digits: Str) -> Bool {
  y = piece.map(spot => spot.0).max() else return false
  last_marks = piece.filter(spot => spot.0 == y).map(spot => spot.1)
  if last_marks.any(x => @has_one_of(plain_floor, y, x)) { return false }

  var starts = last_marks.flat_map(x => List.filled_by(digits.size, step => x - step))
  @rng.shuffle(edit starts)
  if @style.has_long_numbers {
    starts.sort_by(x => @other_sides(piece, y, x, x + digits.size).is_empty())
  }

  start = starts.first_where(x => @has_room_below(piece, y, x, x + digits.size)) else return false
  for step, digit in digits.bytes {
    @cells[y + 1][start + step] = Drawn { ..air, character: Char(digit) }
  }

  for spot in piece { @number_rows[spot] = y + 1 }
  for x in @other_sides(piece, y, start, start + digits.size) {
    @overruns.push(Overrun { event: @cells[y][last_marks[0]].event, y, x })
  }

  true
}

// The columns from `start` up to `end` where this row has a side that isn't part of `piece`.
fn Site.other_sides(self, piece: [(Int, Int)], y: Int, start: Int, end: Int) -> List<Int> {
  columns = List.filled_by(end - start, step => start + step)
  columns.filter(x => @has_one_of(sides, y, x) and not piece.has((y, x)))
}

// A number mustn't join a floor or another number.
fn Site.has_room_below(self, piece: [(Int, Int)], y: Int, start: Int, end: Int) -> Bool {
  0 <= start
    and end <= width
    and not @has_one_of(joins_rightward, y + 1, start - 1)
    and not @has_one_of(joins_leftward, y + 1, end)
    and (@style.has_long_numbers or @other_sides(piece, y, start, end).is_empty())
    and every x in start..end { not @has_one_of(marks_and_digits, y + 1, x) }
}

// A thin stake-hole has to be numbered under its point, so a ledge won't do.
fn Site.is_thin(self, piece: [(Int, Int)]) -> Bool {
  piece.any(((y, x)) => {
    piece.has((y, x + 1))
      and piece.has((y + 1, x))
      and @has_one_of("[", y, x)
      and @has_one_of("]", y, x + 1)
  })
}

// Numbers what's left of each edge. A scrap with no room for a number is rubbed out.
fn Site.number_edges(edit self) {
  for event, line in copy @lines {
    :pit(number) = @history[event] else panic("only a pit has an edge")
    pieces = line.split_where(((y, x)) => not @shows(event, y, x)).map(piece => copy piece)
    for piece in pieces {
      if @style.has_bare_numbers and @write_over_floor(piece, "{number}") { continue }
      if @style.has_every_ending and @write_below(piece, "{number}") { continue }
      if not @is_thin(piece) and @write_in_floor(piece, "{number}") { continue }
      for (y, x) in piece { @cells[y][x] = air }
    }
  }
}

pub fn made_up_site(seed: u64, style: Style) -> Site {
  var site = Site { rng: random.new(seed), style }
  for _ in 0..4 { site.lay_layer() }
  for _ in 0..8 {
    if site.rng.below(4) == 0 { site.lay_layer() } else { site.dig_pit() }
  }

  if style.has_gaps { site.leave_gaps() }
  if style.has_stones { site.drop_stones() }
  site.number_edges()
  site
}

pub fn Site.text(self) -> Text {
  @cells.map(row => row.map(cell => "{cell.character}").join("")).join("\n")
}
