// On the fabric, x runs across from the left edge and y runs along from the start of the roll, the
// same way as the nap. On a panel, x runs to the right and y runs down, seen from its face.

pub data Point { x: Int, y: Int }

pub fn Point.plus(self, other: Point) -> Point { Point { x: @x + other.x, y: @y + other.y } }
pub fn Point.minus(self, other: Point) -> Point { Point { x: @x - other.x, y: @y - other.y } }

pub data Rect { left: Int, top: Int, right: Int, bottom: Int }

pub fn Rect.at(corner: Point, size: Point) -> Rect {
  Rect { left: corner.x, top: corner.y, right: corner.x + size.x, bottom: corner.y + size.y }
}

pub fn Rect.corner(self) -> Point { Point { x: @left, y: @top } }
pub fn Rect.width(self) -> Int { @right - @left }
pub fn Rect.height(self) -> Int { @bottom - @top }

pub fn Rect.with_margin(self, margin: Int) -> Rect {
  Rect {
    left: @left - margin,
    top: @top - margin,
    right: @right + margin,
    bottom: @bottom + margin,
  }
}

// Rectangles that only touch don't overlap.
pub fn Rect.overlaps(self, other: Rect) -> Bool {
  @left < other.right and other.left < @right and @top < other.bottom and other.top < @bottom
}

// Returns true if this rectangle would run into the other by sliding up.
pub fn Rect.is_straight_below(self, other: Rect) -> Bool {
  other.bottom <= @top and @left < other.right and other.left < @right
}

pub fn Rect.contains(self, other: Rect) -> Bool {
  @left <= other.left and other.right <= @right and @top <= other.top and other.bottom <= @bottom
}

pub type Side = top | right | bottom | left

pub table opposite(side: Side) -> Side {
  :top    => :bottom
  :right  => :left
  :bottom => :top
  :left   => :right
}

table clockwise(side: Side) -> Side {
  :top    => :right
  :right  => :bottom
  :bottom => :left
  :left   => :top
}

// How a panel is turned to lie on the fabric, clockwise. It's never flipped over.
pub type Turn = upright | quarter | half | three_quarters

// Returns the way that one of a panel's edges faces once it's turned.
pub fn Turn.side(self, edge: Side) -> Side {
  match self {
    :upright => edge
    :quarter => clockwise(edge)
    :half => opposite(edge)
    :three_quarters => opposite(clockwise(edge))
  }
}

pub fn Turn.size(self, size: Point) -> Point {
  match self {
    :upright | :half => size
    :quarter | :three_quarters => Point { x: size.y, y: size.x }
  }
}

// Returns where a point of a rectangle ends up once that's turned. Both are measured from whichever
// corner is then at the top left.
pub fn Turn.point(self, point: Point, size: Point) -> Point {
  match self {
    :upright => point
    :quarter => Point { x: size.y - point.y, y: point.x }
    :half => size.minus(point)
    :three_quarters => Point { x: point.y, y: size.x - point.x }
  }
}

test "a point on an edge is still on that edge after a turn" {
  turn = each(Turn.all)
  size = Point { x: 10, y: 20 }
  on_top = turn.point(Point { x: 3, y: 0 }, size)
  expect on_top == match turn.side(:top) {
    :top => Point { x: 3, y: 0 }
    :right => Point { x: 20, y: 3 }
    :bottom => Point { x: 7, y: 20 }
    :left => Point { x: 0, y: 7 }
  }
}
