import ./geometry { Point }
import ./lengths { Extent }

pub type Kind = straight | half_drop

// `across` is the distance from one column of motifs to the next, and `along` is the distance from
// one motif to the next in a column.
pub data Repeat { across: Extent, along: Extent, kind: Kind } where along % 2 == 0

// How far a column is shifted along the roll from its neighbor.
pub fn Repeat.drop(self) -> Int {
  match @kind {
    :straight => 0
    :half_drop => @along / 2
  }
}

// The distance from one row of motifs to the next. In a half-drop, a row has every other column.
pub fn Repeat.row_spacing(self) -> Int { @along - @drop() }

// Returns the place in the first repeat that shows the same part of the pattern as `point`.
pub fn Repeat.phase(self, point: Point) -> Point {
  column = point.x.floor_div(@across)
  y = point.y - column.floor_mod(2) * @drop()
  Point { x: point.x.floor_mod(@across), y: y.floor_mod(@along) }
}

// Returns how far `shift` is, across and along, from the nearest shift that lines up.
pub fn Repeat.miss(self, shift: Point) -> Point {
  phase = @phase(shift)
  next_y = (phase.y - @drop()).floor_mod(@along)
  this_column = Point { x: phase.x, y: min(phase.y, @along - phase.y) }
  next_column = Point { x: @across - phase.x, y: min(next_y, @along - next_y) }
  if this_column.x + this_column.y <= next_column.x + next_column.y {
    this_column
  } else {
    next_column
  }
}

pub spec data Steps { columns: Int, rows: Int }

// The pattern in the spec's words: it's the same after a whole number of columns and rows, where
// each column of a half-drop is half a repeat further along than the last.
pub spec fn is_shift(repeat: Repeat, x: Int, y: Int, steps: Steps) -> Bool {
  half_rows = 2 * steps.rows + if repeat.kind is :half_drop { steps.columns } else { 0 }
  x == steps.columns * repeat.across and 2 * y == half_rows * repeat.along
}

pub spec fn repeats_after(repeat: Repeat, x: Int, y: Int) -> Bool {
  any steps: Steps { is_shift(repeat, x, y, steps) }
}

// Returns true if the pattern looks the same from any two points that are `shift` apart.
pub fn Repeat.lines_up(self, shift: Point) -> Bool {
  claim result == repeats_after(self, shift.x, shift.y)

  proof phase_is_a_shift_away(self, shift)
  @phase(shift) == Point { x: 0, y: 0 }
}

// What a point has to be on: a motif's center, or anywhere in a column or a row of them.
pub type Target = center | column | row

// A distance of any size along a line, in either direction.
pub spec data Slide { distance: Int }

// The point (x, y) beyond one motif's center is on another, once it has slid as its target allows.
pub spec fn slides_to_center(repeat: Repeat, target: Target, x: Int, y: Int, slide: Slide) -> Bool {
  match target {
    :center => repeats_after(repeat, x, y)
    :column => repeats_after(repeat, x, y + slide.distance)
    :row => repeats_after(repeat, x + slide.distance, y)
  }
}

pub spec fn is_on(repeat: Repeat, target: Target, x: Int, y: Int) -> Bool {
  any slide: Slide { slides_to_center(repeat, target, x, y, slide) }
}

pub fn Repeat.hits(self, target: Target, shift: Point) -> Bool {
  claim result == is_on(self, target, shift.x, shift.y)

  proof lines_are_evenly_spaced(self, shift.x, shift.y)
  match target {
    :center => @lines_up(shift)
    :column => shift.x.floor_mod(@across) == 0
    :row => shift.y.floor_mod(@row_spacing()) == 0
  }
}

// Two points that are on these kinds of target are always a step apart that's on the result. A
// column crosses every row, so those two say nothing about each other.
pub table in_common(a: Target, b: Target) -> Target? {
  :center            | :center            => :center
  :center or :column | :center or :column => :column
  :center or :row    | :center or :row    => :row
  _                  | _                  => none
}

// Returns how far `shift` is, across and along, from the nearest target of this kind.
pub fn Repeat.miss_of(self, target: Target, shift: Point) -> Point {
  match target {
    :center => @miss(shift)
    :column => Point { x: distance_to_multiple(shift.x, @across), y: 0 }
    :row => Point { x: 0, y: distance_to_multiple(shift.y, @row_spacing()) }
  }
}

fn distance_to_multiple(number: Int, step: Int) -> Int {
  min(number.floor_mod(step), (-number).floor_mod(step))
}

proof fn lines_are_evenly_spaced(repeat: Repeat, x: Int, y: Int) {
  claim is_on(repeat, :center, x, y) == repeats_after(repeat, x, y)
  claim is_on(repeat, :column, x, y) == (x.floor_mod(repeat.across) == 0)
  claim is_on(repeat, :row, x, y) == (y.floor_mod(repeat.row_spacing()) == 0)

  prove slides_to_center(repeat, :center, x, y, Slide { distance: 0 })
    == repeats_after(repeat, x, y)

  if x.floor_mod(repeat.across) == 0 {
    columns = x.floor_div(repeat.across)
    prove is_shift(repeat, x, columns * repeat.drop(), Steps { columns, rows: 0 })
  }

  if y.floor_mod(repeat.row_spacing()) == 0 {
    row = y.floor_div(repeat.row_spacing())
    steps = if repeat.kind is :half_drop {
      Steps { columns: row, rows: 0 }
    } else {
      Steps { columns: 0, rows: row }
    }

    prove is_shift(repeat, steps.columns * repeat.across, y, steps)
  }
}

proof fn phase_is_a_shift_away(repeat: Repeat, point: Point) {
  claim repeats_after(repeat, point.x - repeat.phase(point).x, point.y - repeat.phase(point).y)

  phase = repeat.phase(point)
  columns = point.x.floor_div(repeat.across)
  level_rows = (point.y - columns.floor_mod(2) * repeat.drop()).floor_div(repeat.along)
  rows = level_rows - if repeat.kind is :half_drop { columns.floor_div(2) } else { 0 }
  prove is_shift(repeat, point.x - phase.x, point.y - phase.y, Steps { columns, rows })
}

pub proof fn shifts_subtract(repeat: Repeat, x: Int, y: Int, other_x: Int, other_y: Int) {
  require repeats_after(repeat, x, y), repeats_after(repeat, other_x, other_y)
  claim repeats_after(repeat, x - other_x, y - other_y)

  prove every a: Steps {
    every b: Steps {
      if is_shift(repeat, x, y, a) and is_shift(repeat, other_x, other_y, b) {
        is_shift(repeat, x - other_x, y - other_y, Steps {
          columns: a.columns - b.columns,
          rows: a.rows - b.rows,
        })
      }
    }
  }
}

pub proof fn targets_subtract(
  repeat: Repeat,
  target: Target,
  x: Int,
  y: Int,
  other_x: Int,
  other_y: Int,
) {
  require is_on(repeat, target, x, y), is_on(repeat, target, other_x, other_y)
  claim is_on(repeat, target, x - other_x, y - other_y)

  if target is :center { shifts_subtract(repeat, x, y, other_x, other_y) }
}

test "a straight repeat is level in every column" {
  repeat = Repeat { across: 10, along: 8, kind: :straight }
  expect repeat.phase(Point { x: each(-7, 3, 13, 23), y: each(-7, 1, 9) }) == Point { x: 3, y: 1 }
}

test "a half-drop shifts every other column by half a repeat" {
  repeat = Repeat { across: 10, along: 8, kind: :half_drop }
  expect repeat.phase(Point { x: each(-17, 3, 23), y: 1 }) == Point { x: 3, y: 1 }
  expect repeat.phase(Point { x: each(-7, 13, 33), y: 1 }) == Point { x: 3, y: 5 }
}

test "a half-drop has a row every half repeat" {
  repeat = Repeat { across: 10, along: 8, kind: each(Kind.all) }
  expect repeat.hits(:row, Point { x: 3, y: each(-8, 0, 16) })
  expect repeat.hits(:row, Point { x: 0, y: each(-4, 12) }) == (repeat.kind is :half_drop)
  expect repeat.hits(:column, Point { x: each(-10, 20), y: 3 })
  expect not repeat.hits(each(Target.all), Point { x: 5, y: 2 })
}

test "a miss is measured to the nearest motif" {
  repeat = Repeat { across: 10, along: 8, kind: :half_drop }
  expect repeat.miss(Point { x: 21, y: 7 }) == Point { x: 1, y: 1 }
  expect repeat.miss(Point { x: 8, y: 4 }) == Point { x: 2, y: 0 }
  expect repeat.miss_of(:column, Point { x: each(-3, 3, 17), y: 1 }) == Point { x: 3, y: 0 }
  expect repeat.miss_of(:row, Point { x: 3, y: each(-1, 3, 5) }) == Point { x: 0, y: 1 }
}

test "a miss is the way to some motif, and no motif is nearer" {
  repeat = Repeat { across: each(1, 3, 10), along: each(2, 8, 30), kind: each(Kind.all) }
  half_rows_per_column = if repeat.kind is :half_drop { 1 } else { 0 }
  for x in -10..=10 {
    for y in -8..=8 {
      var misses = List<Point>()
      for column in -11..=11 {
        for row in -10..=10 {
          motif_y = (2 * row + half_rows_per_column * column) * repeat.along / 2
          misses.push(Point { x: (column * repeat.across - x).abs(), y: (motif_y - y).abs() })
        }
      }

      miss = repeat.miss(Point { x, y })
      expect misses.has(miss) and misses.all(other => miss.x + miss.y <= other.x + other.y)
    }
  }
}
