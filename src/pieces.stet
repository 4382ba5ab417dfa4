// Turns a job into rectangles to pack, in groups that each move over the pattern as a whole.
import ./fitting { Span }
import ./geometry { Point }
import ./jobs { Fabric, Job, Pin }
import ./matching
import ./pattern { Repeat }

// If its group's origin is at some point, a piece's corner goes `phase` from there, or anywhere
// else that shows the same part of the pattern. A piece is its cut plus the fabric's gap, to the
// right and below, so pieces that touch have just that gap between their cuts.
pub data Piece { size: Point, group: Size, phase: Point }

// `origins` has the places across the first repeat where the group's origin leaves every member
// room on the fabric, and its motifs in their columns. They're in order. `pin` holds the origin
// along the roll, so it's for a center or a row.
pub type Group { pub readonly members: List<Size>, origins: List<Span>, pin: Pin? }
  where origins.size > 0

// A job that's known to have a layout.
pub data Pieces { fabric: Fabric, all: List<Piece>, groups: List<Group> }

// Returns the least distance to the right that brings the origin from `x` to a place that fits.
pub fn Group.slide_to_fit(self, x: Int, across: Int) -> Int {
  place = x.floor_mod(across)
  span =
    @origins.first_where(span => span.high >= place) else return @origins[0].low + across - place
  max(span.low - place, 0)
}

// Returns the least distance down the roll that brings the origin from `y` to a row that suits it.
pub fn Group.slide_to_row(self, y: Int, repeat: Repeat) -> Int {
  pin = @pin else return 0
  (pin.corner.y - y).floor_mod(repeat.row_spacing())
}

pub fn Group.is_pinned_along(self) -> Bool { @pin is not none }

// Returns none unless a motif's center leaves the group only one place in the pattern.
pub fn Group.fixed_origin(self) -> Point? {
  if @pin is some(pin) and pin.target is :center { pin.corner } else { none }
}

// No gap is needed at the fabric's side, so a piece's gap may hang over it.
pub fn Pieces.width_to_fill(self) -> Int { @fabric.width + @fabric.gap }

// A packing can be moved along the roll by any multiple of this, and keep its motifs in place.
pub fn Pieces.step_along(self) -> Int {
  var step = 1
  for group in @groups {
    pin = group.pin else continue
    if pin.target is :center { return @fabric.repeat.along }
    step = @fabric.repeat.row_spacing()
  }

  step
}

// A center says more than a row does, and a column doesn't hold a group along the roll at all.
fn pin_along(pins: [Pin]) -> Pin? {
  pins.first_where(pin => pin.target is :center) else pins.first_where(pin => pin.target is :row)
}

// Fails with NoLayout if the job can't be cut from any length of this fabric.
pub fn Pieces.new(job: Job) -> Pieces {
  matches = matching.match_pattern(job)
  origins = fitting.origins_across(job, matches)
  groups = List.filled_by(matches.groups.size, at => Group {
    members: matches.groups[at],
    origins: origins[at],
    pin: pin_along(matches.pins[at]),
  })

  gap = Point { x: job.fabric.gap, y: job.fabric.gap }
  all = List.filled_by(job.panels.size, at => Piece {
    size: job.panels[at].cut_size().plus(gap),
    group: matches.group_of[at],
    phase: matches.phases[at],
  })

  Pieces { fabric: job.fabric, all, groups }
}

// Returns the pieces at these positions as a job of their own. They have to be whole groups.
pub fn Pieces.only(self, positions: [Size]) -> Pieces {
  var all = List<Piece>(), groups = List<Group>(), renumbered = Map<Size, Size>()
  for at in positions {
    piece = @all[at]
    if not renumbered.has(piece.group) {
      renumbered[piece.group] = groups.size
      groups.push(Group { ..@groups[piece.group], members: [] })
    }

    group = renumbered[piece.group]
    groups[group].members.push(all.size)
    all.push(Piece { ..piece, group })
  }

  Pieces { fabric: @fabric, all, groups }
}
