// What the upholsterer asks for: a fabric, panels, the seams that join them and where motifs go.
import ./geometry { Point, Rect, Side, Turn }
import ./lengths { Extent, Length }
import ./pattern { Repeat, Target }

// `motif_center` is that of any one motif, measured as the cuts are. `gap` is the least room to
// leave between two cuts, for the blade.
pub data Fabric { width: Extent, repeat: Repeat, motif_center: Point? = none, gap: Length = 0 }

// The way that the nap runs on the finished panel, and the one turn that gives it.
pub table Nap | turn: Turn {
  down        | :upright
  right       | :quarter
  up          | :half
  left        | :three_quarters
}

table reversed(nap: Nap) -> Nap {
  :down  => :up
  :right => :left
  :up    => :down
  :left  => :right
}

pub data Allowances { top: Length, right: Length, bottom: Length, left: Length }

// The width and height are the finished ones, between the stitching lines.
pub data Panel { name: Text, width: Extent, height: Extent, nap: Nap, allowances: Allowances }

// A point on a stitching line. Its distance is from the top of a left or right edge, or from the
// left of a top or bottom edge.
pub data Mark { panel: Size, edge: Side, distance: Length }

// Two edges that are sewn so that their marks meet. Messages name a seam by its line and its text.
pub data Seam { first: Mark, second: Mark, line: Size, text: Text }

// A motif line. It wants a motif's center this far from the panel's finished left and top edges,
// where none stands for any distance.
pub data Motif { panel: Size, left: Length?, top: Length?, line: Size, text: Text }
  where left is not none or top is not none

pub data Job { fabric: Fabric, panels: List<Panel>, seams: List<Seam>, motifs: List<Motif> = [] }
  where every seam in seams {
    seam.first.panel < panels.size and seam.second.panel < panels.size
  },
    every motif in motifs {
      motif.panel < panels.size and fabric.motif_center is not none
    }

// Where a motif line wants its panel: with the corner of the cut on this kind of target, counting
// from `corner` as if that were a motif's center.
pub data Pin { target: Target, corner: Point }

pub fn Panel.edge_length(self, edge: Side) -> Extent {
  match edge {
    :top | :bottom => @width
    :left | :right => @height
  }
}

fn Panel.upright_cut_size(self) -> Point {
  Point {
    x: @allowances.left + @width + @allowances.right,
    y: @allowances.top + @height + @allowances.bottom,
  }
}

// The size of the piece as it lies on the fabric, with its allowances.
pub fn Panel.cut_size(self) -> Point { @nap.turn.size(@upright_cut_size()) }

// Where a mark is as the piece lies on the fabric, from the top left corner of the cut.
pub fn Panel.mark_in_cut(self, mark: Mark) -> Point {
  finished = match mark.edge {
    :top => Point { x: mark.distance, y: 0 }
    :right => Point { x: @width, y: mark.distance }
    :bottom => Point { x: mark.distance, y: @height }
    :left => Point { x: 0, y: mark.distance }
  }

  @point_in_cut(finished)
}

fn Panel.point_in_cut(self, finished: Point) -> Point {
  upright = finished.plus(Point { x: @allowances.left, y: @allowances.top })
  @nap.turn.point(upright, @upright_cut_size())
}

pub fn Job.with_naps_reversed(self) -> Job {
  Job { ..self, panels: @panels.map(panel => Panel { ..panel, nap: reversed(panel.nap) }) }
}

pub fn Job.pin(self, motif: Motif) -> Pin {
  panel = @panels[motif.panel]
  center = @fabric.motif_center else panic("a job with a motif line says where the motifs are")

  // On a panel that lies sideways, the up-and-down line runs across the fabric.
  is_sideways = panel.nap is :left | :right
  target: Target = match (motif.left, motif.top) {
    (some(_), some(_)) => :center
    (some(_), none) => if is_sideways { :row } else { :column }
    (none, _) => if is_sideways { :column } else { :row }
  }

  // Any point of a line will do.
  point = panel.point_in_cut(Point { x: motif.left else 0, y: motif.top else 0 })
  Pin { target, corner: center.minus(point) }
}

// The four stitching lines, measured in the same way.
pub fn Panel.stitching_in_cut(self) -> Rect {
  start = Point { x: @allowances.left, y: @allowances.top }
  a = @nap.turn.point(start, @upright_cut_size())
  b = @nap.turn.point(start.plus(Point { x: @width, y: @height }), @upright_cut_size())
  Rect { left: min(a.x, b.x), top: min(a.y, b.y), right: max(a.x, b.x), bottom: max(a.y, b.y) }
}
