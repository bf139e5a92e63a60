// Draws one cut next to another in every position, however crowded their numbers are.
import ./drawing { Drawing }
import ./edges { EdgeError, Spot, trace_edges }
import ./verdict { WrongAnswer }

// # is a digit of the cut's number.
const pointed_cuts: List<List<Text>> = [
  [`\/`],
  [`\  /`, ` \/ `],
  [`\/`, `# `],
  [`[]`, ` ##`],
  [` \]`, `## `],
  [` [/ `, `####`],
  [`\  /`, ` \/ `, `  ##`],
  [`\    /`, ` \  / `, `  \/  `, `  #   `],
  [`\#_ /`, `   []`],
]

const other_cuts: List<List<Text>> = [
  [`[  ]`, `[##]`],
  [`\    /`, ` \##/ `],
  [` [ ] `, `## ##`],
  [` \   / `, `### ###`],
]

// The characters of a cut.
type Ink = Map<Spot, Char>

fn ink_of(cut: [Text], digit: Char, top: Int, left: Int) -> Ink {
  var ink = Ink()
  for y, row in cut {
    for x, character in row.char_list() {
      if character != ' ' {
        ink[Spot { y: top + y, x: left + x }] = if character == '#' { digit } else { character }
      }
    }
  }

  ink
}

fn wall_text(first: Ink, second: Ink) -> Text {
  rows = List.filled_by(10, y => {
    spots = List.filled_by(20, x => Spot { y, x })
    spots.map(spot => "{first.get(spot) else second.get(spot) else 'A'}").join("")
  })

  rows.join("\n")
}

// Whether the two come no closer than `gap` empty cells.
fn are_apart(first: Ink, second: Ink, gap: Int) -> Bool {
  first.all(
    (spot, _) => second.all(
      (other, _) => max((spot.y - other.y).abs(), (spot.x - other.x).abs()) > gap
    )
  )
}

// A cut with no floor has its number twice, so this reads only the first.
fn number_in(ink: Ink) -> Int? {
  Spot { y, x } = try ink.keys().first_where(spot => ink[spot].is_digit())
  var digits = ""
  while ink.get(Spot { y, x: x + digits.size }) is some(digit) and digit.is_digit() {
    digits.push_char(digit)
  }

  digits.to_int()
}

fn expect_own_number(fixed: Ink, neighbor: Ink, are_both_numbered: Bool) {
  text = wall_text(fixed, neighbor)
  edges = trace_edges(Drawing.read(text)) catch EdgeError(e) {
    if are_both_numbered and are_apart(fixed, neighbor, 1) {
      fail WrongAnswer { mistake: "a needless refusal at {e.message()}", wall: text }
    }

    return
  }

  for spot, edge in edges {
    if fixed.has(spot) and edge.pit != number_in(fixed) {
      fail WrongAnswer { mistake: "the wrong pit, {edge.pit}, at {spot}", wall: text }
    }
  }
}

fn slide_past(fixed_cut: [Text], cut: [Text]) {
  fixed = ink_of(fixed_cut, '1', 3, 7)
  for top in 0..7 {
    for left in 0..14 {
      neighbor = ink_of(cut, '2', top, left)
      are_both_numbered = number_in(fixed) is not none and cut.any(row => row.contains("#"))
      if are_apart(fixed, neighbor, 0) { expect_own_number(fixed, neighbor, are_both_numbered) }
    }
  }
}

test "a pointed cut is read if it stands clear, and never takes its neighbor's number" {
  set_time_limit(120s)
  slide_past(each(pointed_cuts), each(pointed_cuts + other_cuts))
}

test "a cut with no point is read if it stands clear, and never takes its neighbor's number" {
  set_time_limit(120s)
  slide_past(each(other_cuts), each(pointed_cuts + other_cuts))
}
