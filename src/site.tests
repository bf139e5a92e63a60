// Makes up a site's history, draws its wall, and checks what's read against what happened.
import random
import ./contacts { Contacts, Link, Unit }
import ./drawing { Drawing }
import ./edges { EdgeError, trace_edges }

const width = 30
const height = 12
const letters = "ABCDEFGHIJKLMNOPQRSTUVWXYZabcdefghijklmnopqrstuvwxyz"

// `event` is the position in the history of the deposit or pit that made this cell.
data Drawn { character: Char, event: Int }

const air = Drawn { character: '.', event: -1 }

type Site {
  rng: random.Rng,
  cells: List<List<Drawn>> = List.filled(height, List.filled(width, air)),
  surface: Int = height,  // the top row that has ground
  history: List<Unit> = [],
  lines: Map<Int, List<(Int, Int)>> = Map(),  // each pit's edge from rim to rim, by its event
}

fn Site.new_deposit(edit self) -> Drawn {
  letter = Char(letters[@history.count(unit => unit is :deposit(_))])
  @history.push(:deposit(letter))
  Drawn { character: letter, event: @history.size - 1 }
}

fn Site.lay_layer(edit self) {
  @surface -= 1
  layer = @new_deposit()
  @cells[@surface] = List.filled(width, layer)
}

// The marks of one side from the rim down, as (row, steps inward, character of a left side).
fn Site.make_up_side(edit self, depth: Int) -> List<(Int, Int, Char)> {
  var marks = List<(Int, Int, Char)>(), inset = 0, has_bulged = false
  for y in @surface..@surface + depth {
    is_last = y == @surface + depth - 1
    shape = if is_last { @rng.below(2) } else { @rng.below(4) }
    marks.push((y, inset, if shape == 0 and not has_bulged { '\\' } else { '[' }))
    has_bulged = shape == 2
    match shape {
      0 => inset += 1
      2 => inset -= 1
      3 => {
        marks.push((y, inset + 1, '_'))
        inset += 2
      }
      else => {}
    }
  }

  marks
}

table mirrored(character: Char) -> Char {
  '['  => ']'
  '\\' => '/'
  else => '_'
}

fn Site.dig_pit(edit self) {
  depth = 1 + @rng.below(min(5, height - @surface))
  left = @rng.below(width)
  right = left + 2 + @rng.below(14)
  left_side = @make_up_side(depth).map(((y, inset, mark)) => (y, left + inset, mark))
  right_side = @make_up_side(depth).map(((y, inset, mark)) => (y, right - inset, mirrored(mark)))
  inner_left = Map.of(left_side, ((y, x, _)) => (y, x))
  inner_right = Map.of(right_side, ((y, x, _)) => (y, x))
  if inner_left.any((y, x) => inner_right[y] - x < 2) { return }

  bottom = @surface + depth - 1
  floor = List.filled_by(inner_right[bottom] - inner_left[bottom] - 1, step => {
    (bottom, inner_left[bottom] + 1 + step, '_')
  })

  // A pit may run off either end of the wall.
  event = @history.size
  @history.push(:pit(@lines.size + 1))
  line = left_side + floor + right_side.reversed()
  @lines[event] = line.map(((y, x, _)) => (y, x))
  for (y, x, character) in line {
    if 0 <= x < width { @cells[y][x] = Drawn { character, event } }
  }

  var fill = air
  for y in reverse @surface..bottom {
    if fill == air or @rng.below(3) == 0 { fill = @new_deposit() }
    for x in max(inner_left[y] + 1, 0)..min(inner_right[y], width) { @cells[y][x] = fill }
  }
}

fn Site.shows(self, event: Int, y: Int, x: Int) -> Bool {
  0 <= y < height and 0 <= x < width and @cells[y][x].event == event
}

fn around(y: Int, x: Int) -> List<(Int, Int)> {
  [y - 1, y, y + 1].flat_map(row => [x - 1, x, x + 1].map(column => (row, column)))
}

// Rubs out each mark that touches the edge of a later pit.
fn Site.leave_gaps(edit self) {
  for event, line in copy @lines {
    for (y, x) in line {
      if not @shows(event, y, x) { continue }
      for (row, column) in around(y, x) {
        if @lines.any((older, _) => older < event and @shows(older, row, column)) {
          @cells[row][column] = air
        }
      }
    }
  }
}

// Numbers what's left of each edge. A scrap with no room for a number is rubbed out.
fn Site.number_edges(edit self) {
  for event, line in copy @lines {
    :pit(number) = @history[event] else panic("only a pit has an edge")
    pieces = line.split_where(((y, x)) => not @shows(event, y, x)).map(piece => copy piece)
    for piece in pieces {
      floor = piece.first_where(((y, x)) => {
        @cells[y][x].character == '_' and (piece.has((y, x - 1)) or piece.has((y, x + 1)))
      })

      if floor is some((y, x)) {
        @cells[y][x].character = Char("{number}"[0])
      } else {
        for (y, x) in piece { @cells[y][x] = air }
      }
    }
  }
}

fn made_up_site(seed: u64, has_gaps: Bool) -> Site {
  var site = Site { rng: random.new(seed) }
  for _ in 0..4 { site.lay_layer() }
  for _ in 0..8 {
    if site.rng.below(4) == 0 { site.lay_layer() } else { site.dig_pit() }
  }

  if has_gaps { site.leave_gaps() }
  site.number_edges()
  site
}

fn Site.text(self) -> Text {
  @cells.map(row => row.map(cell => "{cell.character}").join("")).join("\n")
}

// What the program gets wrong about this site, if anything.
fn Site.misreading(self) -> Text? {
  wall = Drawing.read(@text())
  edges = trace_edges(wall)
  for (y, x), edge in edges {
    if @history[@cells[y][x].event] != :pit(edge.pit) { return "the wrong pit at {(y, x)}" }
  }

  links = Contacts.of(wall).links
  for link, place in links {
    later = @history.find(link.later) else panic("every unit has a history")
    older = @history.find(link.older) else panic("every unit has a history")
    if later <= older { return "an order that's against history at {place}" }
  }

  // A floor shows both what's over it and what's under it, and so does a side for left and right.
  for (y, x), edge in edges {
    neighbors: [(Int, Int); 2] = if edge.mark == :floor {
      [(y - 1, x), (y + 1, x)]
    } else {
      [(y, x - 1), (y, x + 1)]
    }

    for (row, column) in neighbors {
      if wall.at(row, column) is not :soil(_) { continue }
      events = [@cells[y][x].event, @cells[row][column].event].sorted()
      link = Link { later: @history[events[1]], older: @history[events[0]] }
      if not links.has(link) { return "a missed contact at {(y, x)}" }
    }
  }

  none
}

// Where pits touch, a wall with no gaps may be refused, but never misread.
fn is_read_truly(seed: u64, has_gaps: Bool) -> Bool {
  site = made_up_site(seed, has_gaps)
  misreading = site.misreading() catch EdgeError(e) {
    expect not has_gaps and e is :fork(_) | :two_numbers(_, _, _) | :no_number(_)
    return false
  }

  expect misreading.map(problem => "{problem} in\n{site.text()}") == none
  true
}

test "a wall is read as its history made it" (seed: u64, has_gaps: Bool) {
  _ = is_read_truly(seed, has_gaps)
}

test "every wall with gaps is read, and so are most without" {
  set_time_limit(120s)
  var read_without_gaps = 0
  for seed in 0..2000 {
    expect is_read_truly(u64(seed), true)
    if is_read_truly(u64(seed), false) { read_without_gaps += 1 }
  }

  expect read_without_gaps > 1500
}

// Earlier ways of tracing gave a mark of these walls to the wrong pit.
test "crowded junctions aren't misread" {
  _ = is_read_truly(each(136, 557, 2047, 2299, 9387, 13747, 296535, 317183, 521499), false)
}
