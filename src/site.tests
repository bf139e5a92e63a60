// Makes up a site's history, draws its wall, and checks what's read against what happened.
import graph
import random
import unicode
import ./contacts { Contacts }
import ./drawing { Drawing, Place }
import ./edges { EdgeError, Spot, trace_edges }
import ./model { Century, Model }
import ./stratigraphy { Link, Unit }

const width = 30
const height = 12

// A to Z, then a to z, and then accented letters.
const letters = List
  .filled_by(0x180, code => Char.of(u32(code)) else '.')
  .filter(character => unicode.is_letter(character))

// `event` is the position in the history of the deposit or pit that made this cell.
data Drawn { character: Char, event: Int }

const air = Drawn { character: '.', event: -1 }

// How a pit ends. An open one goes on below the bottom of the dig.
type Ending = floor | point | open

// What a site may have in it. An option that's off draws no random numbers, so that a seed in a
// test gives the same site after another option is added.
pub data Style {
  has_gaps: Bool = false,            // between the edges of pits that touch
  has_every_ending: Bool = false,    // and not only floors
  has_split_deposits: Bool = false,  // layers and fills that lie side by side
  has_long_numbers: Bool = false,    // which may run on under another edge's side
  has_bare_numbers: Bool = false,    // which take up all that's left of a floor
  has_stones: Bool = false,          // which hide cells of floors and ledges
}

// Where another edge's side stands over the number of the pit that `event` dug.
data Overrun { event: Int, y: Int, x: Int }

pub type Site {
  rng: random.Rng,
  style: Style,
  cells: List<List<Drawn>> = List.filled(height + 1, List.filled(width, air)),  // a row for numbers
  surface: Int = height,  // the top row that has ground
  history: List<Unit> = [],
  lines: Map<Int, List<(Int, Int)>> = Map(),  // each pit's edge from rim to rim, by its event
  pointed_pits: Set<Int> = Set(),             // by their events
  overruns: List<Overrun> = [],
  bare_numbers: List<Place> = [],
  number_rows: Map<(Int, Int), Int> = Map(),  // where each mark's piece of edge is numbered
}

fn Site.new_deposit(edit self) -> Drawn {
  letter = letters[@history.count(unit => unit is :deposit(_))]
  @history.push(:deposit(letter))
  Drawn { character: letter, event: @history.size - 1 }
}

// A row of new soil. It may be up to three deposits, which meet between the two columns.
fn Site.new_band(edit self, left: Int, right: Int) -> List<Drawn> {
  var band = List.filled(width, @new_deposit())
  if not @style.has_split_deposits { return band }
  for _ in 0..@rng.below(3) {
    deposit = @new_deposit()
    for x in left + @rng.below(max(right - left, 1))..width { band[x] = deposit }
  }

  band
}

fn Site.lay_layer(edit self) {
  @surface -= 1
  layer = @new_band(0, width)
  @cells[@surface] = layer
}

// The marks of one side from the rim down, as (row, steps inward, character of a left side).
fn Site.make_up_side(edit self, depth: Int) -> List<(Int, Int, Char)> {
  var marks = List<(Int, Int, Char)>(), inset = 0, has_bulged = false
  for y in @surface..@surface + depth {
    is_last = y == @surface + depth - 1
    shape = if is_last { @rng.below(2) } else { @rng.below(4) }
    marks.push((y, inset, if shape == 0 and not has_bulged { '\\' } else { '[' }))
    has_bulged = shape == 2
    match shape {
      0 => inset += 1
      2 => inset -= 1
      3 => {
        marks.push((y, inset + 1, '_'))
        inset += 2
      }
      else => {}
    }
  }

  marks
}

table mirrored(character: Char) -> Char {
  '['  => ']'
  '\\' => '/'
  else => '_'
}

fn Site.dig_pit(edit self) {
  ending = if @style.has_every_ending { Ending.all[@rng.below(Ending.all.size)] } else { :floor }
  depth = if ending == :open {
    height - @surface
  } else {
    1 + @rng.below(min(5, height - @surface))
  }

  bottom = @surface + depth - 1
  left = @rng.below(width)
  var right = left + 2 + @rng.below(14)
  left_side = @make_up_side(depth).map(((y, inset, mark)) => (y, left + inset, mark))
  right_marks = @make_up_side(depth)
  if ending == :point {
    right = left_side[left_side.size - 1].1 + 1 + right_marks[right_marks.size - 1].1
  }

  right_side = right_marks.map(((y, inset, mark)) => (y, right - inset, mirrored(mark)))
  inner_left = Map.of(left_side, ((y, x, _)) => (y, x))
  inner_right = Map.of(right_side, ((y, x, _)) => (y, x))

  // The sides of a thin stake-hole may run straight down together, until they reach its point.
  var last_wide_row = bottom
  while ending == :point
      and inner_left.get(last_wide_row) == inner_left[bottom]
      and inner_right.get(last_wide_row) == inner_right[bottom] {
    last_wide_row -= 1
  }

  if inner_left.any((y, x) => y <= last_wide_row and inner_right[y] - x < 2) { return }

  floor = List.filled_by(inner_right[bottom] - inner_left[bottom] - 1, step => {
    (bottom, inner_left[bottom] + 1 + step, '_')
  })

  // A pit may run off either end of the wall.
  event = @history.size
  scale = if ending == :floor { 1 } else { [1, 11, 111][@rng.below(3)] }
  @history.push(:pit((@lines.size + 1) * scale))
  if ending == :point { @pointed_pits.add(event) }
  line = left_side + floor + right_side.reversed()
  @lines[event] = line.map(((y, x, _)) => (y, x))
  for (y, x, character) in line {
    if 0 <= x < width { @cells[y][x] = Drawn { character, event } }
  }

  // The fill of an open pit takes the place of its floor.
  var fill = List<Drawn>()
  for y in reverse @surface..if ending == :open { height } else { bottom } {
    if fill.is_empty() or @rng.below(3) == 0 { fill = @new_band(left, right) }
    for x in max(inner_left[y] + 1, 0)..min(inner_right[y], width) { @cells[y][x] = fill[x] }
  }
}

fn Site.shows(self, event: Int, y: Int, x: Int) -> Bool {
  0 <= y < height and 0 <= x < width and @cells[y][x].event == event
}

fn around(y: Int, x: Int) -> List<(Int, Int)> {
  [y - 1, y, y + 1].flat_map(row => [x - 1, x, x + 1].map(column => (row, column)))
}

// Rubs out each mark that touches the edge of a later pit.
fn Site.leave_gaps(edit self) {
  for event, line in copy @lines {
    for (y, x) in line {
      if not @shows(event, y, x) { continue }
      for (row, column) in around(y, x) {
        if @lines.any((older, _) => older < event and @shows(older, row, column)) {
          @cells[row][column] = air
        }
      }
    }
  }
}

fn Site.drop_stones(edit self) {
  for y in 0..height {
    for x in 0..width {
      if @has_one_of("_", y, x) and @rng.below(4) == 0 { @cells[y][x] = air }
    }
  }
}

// A number on a ledge that has no fill beside it doesn't do for the edge below, if that touches
// another.
fn Site.is_loose_ledge(self, piece: [(Int, Int)], y: Int, x: Int) -> Bool {
  end = [x - 1, x + 1].first_where(next => piece.has((y + 1, next)) and not piece.has((y, next)))
    else return false
  if unicode.is_letter(@cells[y][end].character) { return false }

  nearby = piece.filter(spot => spot.0 > y).flat_map(((row, column)) => around(row, column))
  nearby.any(spot => not piece.has(spot) and @has_one_of(`[\_/]0123456789`, spot.0, spot.1))
}

// Each of these returns false if there's no room.
fn Site.write_in_floor(edit self, piece: [(Int, Int)], digits: Str) -> Bool {
  (y, x) = piece.first_where(((row, start)) => {
    fits = every column in start..start + digits.size {
      piece.has((row, column)) and @cells[row][column].character == '_'
    }

    fits
      and (piece.has((row, start - 1)) or piece.has((row, start + digits.size)))
      and not @is_loose_ledge(piece, row, start)
  }) else return false

  for step, digit in digits.bytes { @cells[y][x + step].character = Char(digit) }
  for spot in piece { @number_rows[spot] = y }
  true
}

fn Site.write_over_floor(edit self, piece: [(Int, Int)], digits: Str) -> Bool {
  if piece.size < digits.size or not piece.all(((y, x)) => @has_one_of("_", y, x)) { return false }

  (y, x) = piece[0]
  padded = digits.pad_start(piece.size, '0')
  for step, digit in padded.bytes {
    @cells[y][x + step] = Drawn { ..air, character: Char(digit) }
  }

  @bare_numbers.push(Place { line: y + 1, column: x + 1 })
  true
}

fn Site.write_below(edit self, piece: [(Int, Int)], digits: Str) -> Bool {
  y = piece.map(spot => spot.0).max() else return false
  last_marks = piece.filter(spot => spot.0 == y).map(spot => spot.1)
  if last_marks.any(x => @cells[y][x].character == '_') { return false }

  var starts = last_marks.flat_map(x => List.filled_by(digits.size, step => x - step))
  @rng.shuffle(edit starts)
  if @style.has_long_numbers {
    starts.sort_by(x => @other_sides(piece, y, x, x + digits.size).is_empty())
  }

  start = starts.first_where(x => @has_room_below(piece, y, x, x + digits.size)) else return false
  for step, digit in digits.bytes {
    @cells[y + 1][start + step] = Drawn { ..air, character: Char(digit) }
  }

  for spot in piece { @number_rows[spot] = y + 1 }
  for x in @other_sides(piece, y, start, start + digits.size) {
    @overruns.push(Overrun { event: @cells[y][last_marks[0]].event, y, x })
  }

  true
}

// The columns from `start` up to `end` where this row has a side that isn't part of `piece`.
fn Site.other_sides(self, piece: [(Int, Int)], y: Int, start: Int, end: Int) -> List<Int> {
  columns = List.filled_by(end - start, step => start + step)
  columns.filter(x => @has_one_of(`[\/]`, y, x) and not piece.has((y, x)))
}

// A number mustn't join a floor or another number.
fn Site.has_room_below(self, piece: [(Int, Int)], y: Int, start: Int, end: Int) -> Bool {
  0 <= start
    and end <= width
    and not @has_one_of(`[\_0123456789`, y + 1, start - 1)
    and not @has_one_of(`]/_0123456789`, y + 1, end)
    and (@style.has_long_numbers or @other_sides(piece, y, start, end).is_empty())
    and every x in start..end { not @has_one_of(`[\_/]0123456789`, y + 1, x) }
}

fn Site.has_one_of(self, characters: Str, y: Int, x: Int) -> Bool {
  0 <= x < width and characters.chars.has(@cells[y][x].character)
}

// A thin stake-hole has to be numbered under its point, so a ledge won't do.
fn Site.is_thin(self, piece: [(Int, Int)]) -> Bool {
  piece.any(((y, x)) => {
    piece.has((y, x + 1))
      and piece.has((y + 1, x))
      and @has_one_of("[", y, x)
      and @has_one_of("]", y, x + 1)
  })
}

// Numbers what's left of each edge. A scrap with no room for a number is rubbed out.
fn Site.number_edges(edit self) {
  for event, line in copy @lines {
    :pit(number) = @history[event] else panic("only a pit has an edge")
    pieces = line.split_where(((y, x)) => not @shows(event, y, x)).map(piece => copy piece)
    for piece in pieces {
      if @style.has_bare_numbers and @write_over_floor(piece, "{number}") { continue }
      if @style.has_every_ending and @write_below(piece, "{number}") { continue }
      if not @is_thin(piece) and @write_in_floor(piece, "{number}") { continue }
      for (y, x) in piece { @cells[y][x] = air }
    }
  }
}

pub fn made_up_site(seed: u64, style: Style) -> Site {
  var site = Site { rng: random.new(seed), style }
  for _ in 0..4 { site.lay_layer() }
  for _ in 0..8 {
    if site.rng.below(4) == 0 { site.lay_layer() } else { site.dig_pit() }
  }

  if style.has_gaps { site.leave_gaps() }
  site.number_edges()
  site
}

pub fn Site.text(self) -> Text {
  @cells.map(row => row.map(cell => "{cell.character}").join("")).join("\n")
}

// The event that a cell is evidence of. Air isn't, and nor is a number that's not in a floor.
fn Site.event_at(self, y: Int, x: Int) -> Size? {
  if y < height and x < width { Size.of(@cells[y][x].event) } else { none }
}

// The pairs of events that the wall puts in order. It's the history that says which is the later.
fn Site.true_links(self) -> Set<Link> {
  var pairs = Set<(Size?, Size?)>()
  for y in 0..height {
    for x in 0..width {
      event = @event_at(y, x) else continue
      if @is_contact_with_right(y, x) { pairs.add((event, @event_at(y, x + 1))) }
      if @is_contact_with_below(y, x) { pairs.add((event, @event_at(y + 1, x))) }
      for column in x + 1..(@far_side(y, x) else x) { pairs.add((event, @event_at(y, column))) }
      for column in @one_sided_fill(y, x) { pairs.add((event, @event_at(y, column))) }
    }
  }

  Set.of(pairs.filter_map(((first, second)) => @link_by_history(try first, try second)))
}

// A side orders what's beside it, unless that's a floor or a side that faces the other way.
fn Site.is_contact_with_right(self, y: Int, x: Int) -> Bool {
  pair = @cells[y][x..min(x + 2, width)]
  has_left = pair.any(cell => cell.character is '[' | '\\')
  has_right = pair.any(cell => cell.character is ']' | '/')
  has_left != has_right and not pair.any(cell => cell.character is '_' | '0'..='9')
}

// Anything orders what's under it, unless either is an upright side.
fn Site.is_contact_with_below(self, y: Int, x: Int) -> Bool {
  not @has_one_of("[]", y, x) and not @has_one_of("[]", y + 1, x)
}

fn Site.link_by_history(self, first: Size, second: Size) -> Link? {
  if first == second { return none }
  Link { later: @history[max(first, second)], older: @history[min(first, second)] }
}

// If this cell is a pit's left side, the column where the same row shows its right side.
fn Site.far_side(self, y: Int, x: Int) -> Int? {
  if not @has_one_of(`[\`, y, x) { return none }
  @cells[y].find_where(cell => cell.event == @cells[y][x].event and cell.character is ']' | '/')
}

// If this cell is a side of a one-sided pit, the columns of the soil that runs inward from it.
fn Site.one_sided_fill(self, y: Int, x: Int) -> List<Int> {
  if not @has_one_of(`[\/]`, y, x) { return [] }
  (step, far_marks) = if @has_one_of(`[\`, y, x) { (1, `]/`) } else { (-1, `[\`) }
  event = @cells[y][x].event
  has_far_side = @lines[event].any(((row, column)) => {
    @shows(event, row, column) and @has_one_of(far_marks, row, column)
  })

  if has_far_side { return [] }
  var columns = List<Int>(), next = x + step
  while 0 <= next < width and unicode.is_letter(@cells[y][next].character) {
    columns.push(next)
    next += step
  }

  columns
}

fn older_units(links: [Link], unit: Unit) -> Set<Unit> {
  graph.reachable(
    [unit],
    later => links.filter(link => link.later == later).map(link => link.older),
  )
}

// What the program gets wrong about this site, if anything.
fn Site.misreading(self) -> Text? {
  wall = Drawing.read(@text())
  edges = trace_edges(wall)
  for spot, edge in edges {
    Spot { y, x } = spot
    if @history[@cells[y][x].event] != :pit(edge.pit) { return "the wrong pit at {(y, x)}" }
  }

  links = Contacts.of(wall).links
  for link, evidence in links {
    later = @history.find(link.later) else panic("every unit has a history")
    older = @history.find(link.older) else panic("every unit has a history")
    if later <= older {
      return "an order that's against history at {evidence.source}"
    }
  }

  true_links = @true_links()
  for link, evidence in links {
    if not true_links.has(link) {
      return "an order that the wall doesn't show at {evidence.source}"
    }
  }

  // What's in a pit that's inside another need only be linked to the inner one.
  for link in true_links {
    if not links.has(link) and not older_units(links.keys(), link.later).has(link.older) {
      return "no order between {link.later.label()} and {link.older.label()}"
    }
  }

  // A floor shows both what's over it and what's under it, and so does a side for left and right.
  for spot, edge in edges {
    Spot { y, x } = spot
    neighbors: [(Int, Int); 2] = if edge.mark == :floor {
      [(y - 1, x), (y + 1, x)]
    } else {
      [(y, x - 1), (y, x + 1)]
    }

    for (row, column) in neighbors {
      if wall.at(row, column) is not :soil(_) { continue }
      events = [@cells[y][x].event, @cells[row][column].event].sorted()
      link = Link { later: @history[events[1]], older: @history[events[0]] }
      if not links.has(link) { return "a missed contact at {(y, x)}" }
    }
  }

  none
}

// A number is in doubt if the side over it ends there, or if either pit comes to a point.
fn Site.is_in_doubt(self, overrun: Overrun) -> Bool {
  Overrun { event, y, x } = overrun
  other = @event_at(y, x) else return false
  marks = if @has_one_of(`[\`, y, x) { `[\` } else { `]/` }
  goes_on = [x - 1, x + 1].any(column => {
    (@shows(other, y + 1, column) and @has_one_of(marks, y + 1, column))
      or (@shows(other, y, column) and @has_one_of("_0123456789", y, column))
  })

  not goes_on or @pointed_pits.has(event) or @pointed_pits.has(other)
}

// A side mark that comes just below the end of another pit's floor.
data Junction { y: Int, x: Int, has_numbered_floor: Bool }

fn Site.junction_at(self, y: Int, x: Int) -> Junction? {
  if y == 0 or not @has_one_of(`[\/]`, y, x) { return none }
  outward = if @has_one_of(`[\`, y, x) { -1 } else { 1 }
  var floor = List<Drawn>()
  while @has_one_of("_0123456789", y - 1, x + outward * (floor.size + 1)) {
    floor.push(@cells[y - 1][x + outward * (floor.size + 1)])
  }

  end = try floor.first()
  if end.event == @cells[y][x].event or @shows(end.event, y - 1, x) { return none }
  Junction { y, x, has_numbered_floor: floor.any(cell => cell.character.is_digit()) }
}

// It may be a ledge if soil lies over the side, or unless each has a number of its own.
fn Site.looks_like_ledge(self, junction: Junction) -> Bool {
  Junction { y, x, has_numbered_floor } = junction
  unicode.is_letter(@cells[y - 1][x].character)
    or not has_numbered_floor
    or @number_rows[(y, x)] < y
}

fn Site.junctions(self) -> List<Junction> {
  @number_rows.keys().filter_map(((y, x)) => @junction_at(y, x))
}

// Whether this is a left side that touches another pit's in the next row, or a right side that
// does.
fn Site.touches_side_below(self, y: Int, x: Int) -> Bool {
  marks = if @has_one_of(`[\`, y, x) { `[\` } else { `]/` }
  @has_one_of(marks, y, x) and [x - 1, x, x + 1].any(column => {
    @has_one_of(marks, y + 1, column) and not @shows(@cells[y][x].event, y + 1, column)
  })
}

// Whether two pits' edges look like one line anywhere.
fn Site.is_tangled(self) -> Bool {
  @number_rows.keys().any(((y, x)) => @touches_side_below(y, x))
    or @junctions().any(junction => @looks_like_ledge(junction))
}

fn Site.may_be_refused(self, error: EdgeError) -> Bool {
  has_doubt = @overruns.any(overrun => @is_in_doubt(overrun))
  match error {
    :fork(_) | :no_number(_) => not @style.has_gaps and @is_tangled()
    :two_numbers(place, _, _) =>
      has_doubt or (not @style.has_gaps and (@is_tangled() or @bare_numbers.has(place)))
    :number_under_point_and_other_edge(place) | :number_under_sides_of_two_pits(place) =>
      @bare_numbers.has(place) or has_doubt
    :side_of_two_pits(place) => not @style.has_gaps and (@is_tangled() or @bare_numbers.has(place))
    :stray_number(place) if @bare_numbers.has(place) => true
    :stray_number(_) =>
      not @style.has_gaps and (has_doubt or (not @overruns.is_empty() and @is_tangled()))
    :number_too_large(_) => false
  }
}

// A wall may be refused if its edges are tangled or a number is in doubt, but never misread.
pub fn is_read_truly(seed: u64, style: Style) -> Bool {
  site = made_up_site(seed, style)
  misreading = site.misreading() catch EdgeError(e) {
    if not site.may_be_refused(e) { expect "{e.message()} in\n{site.text()}" == "" }
    return false
  }

  expect misreading.map(problem => "{problem} in\n{site.text()}") == none
  true
}

test "a wall is read as its history made it" (seed: u64, style: Style) {
  _ = is_read_truly(seed, style)
}

test "every wall with gaps is read, and so are most without" {
  set_time_limit(120s)
  style = each(
    Style {},
    Style { has_every_ending: true },
    Style { has_every_ending: true, has_split_deposits: true },
  )

  var read_without_gaps = 0
  for seed in 0..2000 {
    expect is_read_truly(u64(seed), Style { ..style, has_gaps: true })
    if is_read_truly(u64(seed), style) { read_without_gaps += 1 }
  }

  expect read_without_gaps > 1500
}

test "a number that runs on under another edge's side never gives it to the wrong pit" {
  set_time_limit(120s)
  style = Style { has_gaps: each(true, false), has_every_ending: true, has_long_numbers: true }
  var read_with_passing_side = 0
  for seed in 0..4000 {
    site = made_up_site(u64(seed), style)
    overruns = site.overruns.filter(overrun => site.event_at(overrun.y, overrun.x) is not none)
    if overruns.is_empty() { continue }
    if is_read_truly(u64(seed), style) and not overruns.any(overrun => site.is_in_doubt(overrun)) {
      read_with_passing_side += 1
    }
  }

  expect read_with_passing_side > 25
}

test "a number that's all that's left of a floor never gets another pit's mark" {
  set_time_limit(120s)
  style = Style { has_every_ending: each(true, false), has_bare_numbers: true }
  var tried = 0
  for seed in 0..4000 {
    if made_up_site(u64(seed), style).bare_numbers.is_empty() { continue }
    _ = is_read_truly(u64(seed), style)
    tried += 1
  }

  expect tried > 100
}

test "a site where such a number once took a later pit's side is refused" {
  site = made_up_site(25, Style { has_split_deposits: true, has_bare_numbers: true })
  expect site.misreading() fails EdgeError.side_of_two_pits(Place { line: 10, column: 19 })
}

test "a wall with stones in its floors is read, unless two edges look like one line" {
  set_time_limit(120s)
  style = Style { has_every_ending: each(true, false), has_stones: true }
  var read_with_stone_over_side = 0
  for seed in 0..20_000 {
    site = made_up_site(u64(seed), style)
    if not site.junctions().any(junction => site.cells[junction.y - 1][junction.x] == air) {
      continue
    }

    if is_read_truly(u64(seed), style) { read_with_stone_over_side += 1 }
  }

  expect read_with_stone_over_side > 25
}

test "a side that's alone in ending on its number keeps it, whatever it faces across a gap" {
  style = Style { has_every_ending: true, has_long_numbers: true }
  expect is_read_truly(each(33682, 71026), Style { ..style, has_gaps: true })
  expect is_read_truly(36989, style)
}

test "a number is refused when its own side touches another pit's, and so seems to go on too" {
  style = Style { has_every_ending: true, has_long_numbers: true }
  site = made_up_site(each(525394, 570774), style)
  expect site.misreading() fails EdgeError.stray_number(_)
  expect not is_read_truly(1072298, Style { ..style, has_stones: true })
}

test "a wall is read when a thin stake-hole has no room for its number, and is rubbed out" {
  expect is_read_truly(223136, Style { has_gaps: true, has_every_ending: true })
}

// Earlier ways of tracing gave a mark of these walls to the wrong pit.
test "crowded junctions aren't misread" {
  _ = is_read_truly(each(136, 557, 2047, 2299, 9387, 13747, 296535, 317183, 521499), Style {})
}

// Nothing that the program reads from the wall goes into this.
pub fn Site.model(self, finds: [(u8, Century)]) -> Model {
  events = Set.of(@cells.flat_map(row => row.filter_map(cell => Size.of(cell.event))))
  var expected = Model.new(events.map(event => @history[event]), @true_links())
  expected.bury(finds)
  expected
}
