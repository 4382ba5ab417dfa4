// What the upholsterer asks for: a fabric, panels and the seams that join them.
import ./geometry { Point, Rect, Side, Turn }
import ./lengths { Extent, Length }
import ./pattern { Repeat }

// `motif` is the center of any one motif, measured as the cuts are.
pub data Fabric { width: Extent, repeat: Repeat, motif: Point? = none }

// The way that the nap runs on the finished panel, and the one turn that gives it.
pub table Nap | turn: Turn {
  down        | :upright
  right       | :quarter
  up          | :half
  left        | :three_quarters
}

pub data Allowances { top: Length, right: Length, bottom: Length, left: Length }

// The width and height are the finished ones, between the stitching lines.
pub data Panel { name: Text, width: Extent, height: Extent, nap: Nap, allowances: Allowances }

// A point on a stitching line. Its distance is from the top of a left or right edge, or from the
// left of a top or bottom edge.
pub data Mark { panel: Size, edge: Side, distance: Length }

// Two edges that are sewn so that their marks meet. Messages name a seam by its line and its text.
pub data Seam { first: Mark, second: Mark, line: Size, text: Text }

pub data Job { fabric: Fabric, panels: List<Panel>, seams: List<Seam> }
  where every seam in seams {
    seam.first.panel < panels.size and seam.second.panel < panels.size
  }

pub fn Panel.edge_length(self, edge: Side) -> Extent {
  match edge {
    :top | :bottom => @width
    :left | :right => @height
  }
}

fn Panel.upright_cut_size(self) -> Point {
  Point {
    x: @allowances.left + @width + @allowances.right,
    y: @allowances.top + @height + @allowances.bottom,
  }
}

// The size of the piece as it lies on the fabric, with its allowances.
pub fn Panel.cut_size(self) -> Point { @nap.turn.size(@upright_cut_size()) }

// Where a mark is as the piece lies on the fabric, from the top left corner of the cut.
pub fn Panel.mark_in_cut(self, mark: Mark) -> Point {
  finished = match mark.edge {
    :top => Point { x: mark.distance, y: 0 }
    :right => Point { x: @width, y: mark.distance }
    :bottom => Point { x: mark.distance, y: @height }
    :left => Point { x: 0, y: mark.distance }
  }

  upright = finished.plus(Point { x: @allowances.left, y: @allowances.top })
  @nap.turn.point(upright, @upright_cut_size())
}

// The four stitching lines, measured in the same way.
pub fn Panel.stitching_in_cut(self) -> Rect {
  start = Point { x: @allowances.left, y: @allowances.top }
  a = @nap.turn.point(start, @upright_cut_size())
  b = @nap.turn.point(start.plus(Point { x: @width, y: @height }), @upright_cut_size())
  Rect { left: min(a.x, b.x), top: min(a.y, b.y), right: max(a.x, b.x), bottom: max(a.y, b.y) }
}
