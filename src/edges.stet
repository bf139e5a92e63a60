// Joins the edge marks of a drawing into lines, and finds which pit each line belongs to.
//
// A line runs down a pit's left side, along its floor and up its right side. Where the sides meet
// with no floor between them, it comes to a point. Each line has to carry one pit's number, so one
// that's broken, or that runs into another, is refused and not misread.
import graph { UnionFind }
import ./drawing { Cell, Drawing, Mark, Place, Side }

part edges/marks, edges/lines, edges/pits

// A cell's row and column in the grid. It may be outside the drawing, where all is blank.
pub data Spot { y: Int, x: Int }

fn Spot.above(self) -> Spot { Spot { y: @y - 1, x: @x } }
fn Spot.below(self) -> Spot { Spot { y: @y + 1, x: @x } }
fn Spot.left(self) -> Spot { Spot { y: @y, x: @x - 1 } }
fn Spot.right(self) -> Spot { Spot { y: @y, x: @x + 1 } }

// The next cell along the row, going into a pit from one of its sides, or out of it.
fn Spot.inward(self, side: Side) -> Spot { Spot { y: @y, x: @x + side.inward } }
fn Spot.outward(self, side: Side) -> Spot { Spot { y: @y, x: @x - side.inward } }

pub data Edge { pit: Int, mark: Mark }

pub type EdgeError =
  | no_number(Place)
  | fork(Place)
  | two_numbers(Place, Int, Int)
  | number_under_point_and_other_edge(Place)
  | number_under_sides_of_two_pits(Place)
  | side_of_two_pits(Place)
  | stray_number(Place)
  | number_too_large(Place)

pub fn EdgeError.message(self) -> Text {
  match self {
    :no_number(place) => "{place}: this edge isn't joined to a pit's number, as in \\_1_/ or [_1_]"
    :fork(place) => "{place}: the edge forks below here, so leave a gap in the older pit's edge"
    :two_numbers(place, first, second) =>
      "{place}: pit {second}'s edge runs into pit {first}'s, so leave a gap in the older one"
    :number_under_point_and_other_edge(place) =>
      "{place}: this number is under both a pointed cut and another edge, so give each its own"
    :number_under_sides_of_two_pits(place) =>
      "{place}: this number is under the sides of two pits, so give each its own"
    :side_of_two_pits(place) =>
      "{place}: the side over this number may be another pit's, so put a _ beside the number if "
        + "it's a floor's, or else leave a gap in the older edge"
    :stray_number(place) => "{place}: this number isn't on a pit's edge"
    :number_too_large(place) => "{place}: this number is too large"
  }
}

// Returns each cell of an edge. A number in a floor counts as floor, and any other is left out.
//
// A line can only be given to a pit once it's whole, since its number may be anywhere along it. The
// first refusal is the one that's reported, so moving any check changes what a user is told.
pub fn trace_edges(wall: Drawing) -> Map<Spot, Edge> {
  marks = Marks.of(wall)
  var lines = Lines.of(marks)
  pits = lines.pits(marks)
  lines.edges(marks, pits)
}
