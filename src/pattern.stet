import ./geometry { Point }
import ./lengths { Extent }

pub type Kind = straight | half_drop

// `across` is the distance from one column of motifs to the next, and `along` is the distance from
// one motif to the next in a column.
pub data Repeat { across: Extent, along: Extent, kind: Kind } where along % 2 == 0

// How far a column is shifted along the roll from its neighbor.
pub fn Repeat.drop(self) -> Int {
  match @kind {
    :straight => 0
    :half_drop => @along / 2
  }
}

// Returns the place in the first repeat that shows the same part of the pattern as `point`.
pub fn Repeat.phase(self, point: Point) -> Point {
  column = point.x.floor_div(@across)
  y = point.y - column.floor_mod(2) * @drop()
  Point { x: point.x.floor_mod(@across), y: y.floor_mod(@along) }
}

test "a straight repeat is level in every column" {
  repeat = Repeat { across: 10, along: 8, kind: :straight }
  expect repeat.phase(Point { x: each(-7, 3, 13, 23), y: each(-7, 1, 9) }) == Point { x: 3, y: 1 }
}

test "a half-drop shifts every other column by half a repeat" {
  repeat = Repeat { across: 10, along: 8, kind: :half_drop }
  expect repeat.phase(Point { x: each(-17, 3, 23), y: 1 }) == Point { x: 3, y: 1 }
  expect repeat.phase(Point { x: each(-7, 13, 33), y: 1 }) == Point { x: 3, y: 5 }
}
