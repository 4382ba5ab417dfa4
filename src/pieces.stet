// Turns a job into rectangles to pack, and works out how far each group can slide across the
// fabric. A panel that's nearly as wide as the fabric can't start at every place in the repeat,
// and a motif line may leave a group just one.
import ./conflicts { Conflict, NoLayout }
import ./geometry { Point }
import ./jobs { Fabric, Job, Pin }
import ./matching { Links }
import ./pattern { Repeat }

// If its group's origin is at some point, a piece's corner goes `phase` from there, or anywhere
// else that shows the same part of the pattern. A piece is its cut plus the fabric's gap, to the
// right and below, so pieces that touch have just that gap between their cuts.
pub data Piece { size: Point, group: Size, phase: Point }

// Both ends are included.
data Span { low: Int, high: Int }

// `origins` has the places across the first repeat where the group's origin leaves every member
// room on the fabric, and its motifs in their columns. They're in order. `pin` holds the origin
// along the roll, so it's for a center or a row.
pub type Group { pub readonly members: List<Size>, origins: List<Span>, pin: Pin? }
  where origins.size > 0

// A job that's known to have a layout.
pub data Pieces { fabric: Fabric, all: List<Piece>, groups: List<Group> }

// Returns the least distance to the right that brings the origin from `x` to a place that fits.
pub fn Group.slide_to_fit(self, x: Int, across: Int) -> Int {
  place = x.floor_mod(across)
  span =
    @origins.first_where(span => span.high >= place) else return @origins[0].low + across - place
  max(span.low - place, 0)
}

// Returns the least distance down the roll that brings the origin from `y` to a row that suits it.
pub fn Group.slide_to_row(self, y: Int, repeat: Repeat) -> Int {
  pin = @pin else return 0
  (pin.corner.y - y).floor_mod(repeat.row_spacing())
}

pub fn Group.is_pinned_along(self) -> Bool { @pin is not none }

// Returns none unless a motif's center leaves the group only one place in the pattern.
pub fn Group.fixed_origin(self) -> Point? {
  if @pin is some(pin) and pin.target is :center { pin.corner } else { none }
}

// No gap is needed at the fabric's side, so a piece's gap may hang over it.
pub fn Pieces.width_to_fill(self) -> Int { @fabric.width + @fabric.gap }

// A packing can be moved along the roll by any multiple of this, and keep its motifs in place.
pub fn Pieces.step_along(self) -> Int {
  var step = 1
  for group in @groups {
    pin = group.pin else continue
    if pin.target is :center { return @fabric.repeat.along }
    step = @fabric.repeat.row_spacing()
  }

  step
}

fn origins_for(piece: Piece, fabric: Fabric) -> List<Span> {
  across = fabric.repeat.across
  slack = fabric.width - piece.size.x
  if slack >= across - 1 { return [Span { low: 0, high: across - 1 }] }
  flush = (-piece.phase.x).floor_mod(across)
  if flush + slack < across { return [Span { low: flush, high: flush + slack }] }
  [Span { low: 0, high: flush + slack - across }, Span { low: flush, high: across - 1 }]
}

fn intersection(first: [Span], second: [Span]) -> List<Span> {
  var both = List<Span>()
  for a in first {
    for b in second {
      span = Span { low: max(a.low, b.low), high: min(a.high, b.high) }
      if span.low <= span.high { both.push(span) }
    }
  }

  both
}

fn shared_origins(members: [Size], pieces: [Piece], fabric: Fabric) -> List<Span> {
  var origins: List<Span> = [Span { low: 0, high: fabric.repeat.across - 1 }]
  for member in members {
    origins = intersection(origins, origins_for(pieces[member], fabric))
  }

  origins
}

// Given members that can't all fit, returns some that still can't, but could without any one of
// them.
fn fewest_crowded(members: [Size], pieces: [Piece], fabric: Fabric) -> List<Size> {
  var needed = List<Size>()
  loop {
    var origins = shared_origins(needed, pieces, fabric)
    if origins.is_empty() { return needed.sorted() }
    for member in members {
      origins = intersection(origins, origins_for(pieces[member], fabric))
      if origins.is_empty() {
        needed.push(member)
        break
      }
    }
  }
}

fn crowding(panels: [Size], links: Links) -> Conflict {
  var seams = panels[1..].flat_map(panel => links.chain(panels[0], panel)).sorted()
  seams.dedup()
  :crowded(seams, panels)
}

// For each panel, the first of its motif lines that holds it across the fabric.
fn holding_across(job: Job) -> Map<Size, Size> {
  var lines = Map<Size, Size>()
  for at, motif in reverse job.motifs {
    if job.pin(motif).target is not :row { lines[motif.panel] = at }
  }

  lines
}

// Names the shortest way from a motif line to one of the panels that hang off the fabric.
fn pushing_off(hanging: [Size], holding: Map<Size, Size>, links: Links) -> Conflict {
  route = links.nearest(hanging, panel => holding.has(panel))
  :pushed_off(holding[route.from], route.seams, route.to)
}

fn hangs_off(piece: Piece, origin_x: Int, fabric: Fabric) -> Bool {
  (origin_x + piece.phase.x).floor_mod(fabric.repeat.across) + piece.size.x > fabric.width
}

// Fails with NoLayout if the job can't be cut from any length of this fabric.
pub fn Pieces.new(job: Job) -> Pieces {
  matches = matching.match_pattern(job)
  var all = List.filled_by(job.panels.size, at => Piece {
    size: job.panels[at].cut_size(),
    group: 0,
    phase: matches.phases[at],
  })

  var conflicts = List<Conflict>(), groups = List<Group>()
  for at, piece in all {
    if piece.size.x > job.fabric.width { conflicts.push(:too_wide(at)) }
  }

  if not conflicts.is_empty() { fail NoLayout { conflicts } }
  links = Links(job, List.filled_by(job.seams.size, at => Size(at)))
  holding = holding_across(job)
  for group, members in matches.groups {
    for member in members { all[member].group = group }
    var origins = shared_origins(members, all, job.fabric)
    if origins.is_empty() {
      conflicts.push(crowding(fewest_crowded(members, all, job.fabric), links))
      continue
    }

    pins = matches.pins[group]
    if pins.first_where(pin => pin.target is not :row) is some(column) {
      x = column.corner.x.floor_mod(job.fabric.repeat.across)
      origins = [Span { low: x, high: x }]
      hanging = members.filter(member => hangs_off(all[member], x, job.fabric))
      if not hanging.is_empty() { conflicts.push(pushing_off(hanging, holding, links)) }
    }

    pin = pins.first_where(each => each.target is :center)
      else pins.first_where(each => each.target is :row)
    groups.push(Group { members, origins, pin })
  }

  if not conflicts.is_empty() { fail NoLayout { conflicts } }

  // The gap is added last, since only the cuts themselves have to fit the fabric's width.
  gap = Point { x: job.fabric.gap, y: job.fabric.gap }
  for edit piece in all { piece.size = piece.size.plus(gap) }
  Pieces { fabric: job.fabric, all, groups }
}

// Returns the pieces at these positions as a job of their own. They have to be whole groups.
pub fn Pieces.only(self, positions: [Size]) -> Pieces {
  var all = List<Piece>(), groups = List<Group>(), renumbered = Map<Size, Size>()
  for at in positions {
    piece = @all[at]
    if not renumbered.has(piece.group) {
      renumbered[piece.group] = groups.size
      groups.push(Group { ..@groups[piece.group], members: [] })
    }

    group = renumbered[piece.group]
    groups[group].members.push(all.size)
    all.push(Piece { ..piece, group })
  }

  Pieces { fabric: @fabric, all, groups }
}
