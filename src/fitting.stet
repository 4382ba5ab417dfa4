// Works out where each group can lie across the fabric, or why it doesn't fit. A panel that's
// nearly as wide as the fabric can't start at every place in the repeat, and a motif line may leave
// a group just one. No gap is needed at the fabric's sides, so only the cuts themselves count here.
import ./conflicts { Conflict, NoLayout }
import ./jobs { Fabric, Job, Pin }
import ./matching { Links, Matches }

// Both ends are included.
pub data Span { low: Int, high: Int }

// A cut's width, and how far across the pattern it starts from its group's origin.
data CutAcross { width: Int, phase: Int }

fn origins_for(cut: CutAcross, fabric: Fabric) -> List<Span> {
  across = fabric.repeat.across
  slack = fabric.width - cut.width
  if slack >= across - 1 { return [Span { low: 0, high: across - 1 }] }
  flush = (-cut.phase).floor_mod(across)
  if flush + slack < across { return [Span { low: flush, high: flush + slack }] }
  [Span { low: 0, high: flush + slack - across }, Span { low: flush, high: across - 1 }]
}

fn intersection(first: [Span], second: [Span]) -> List<Span> {
  var both = List<Span>()
  for a in first {
    for b in second {
      span = Span { low: max(a.low, b.low), high: min(a.high, b.high) }
      if span.low <= span.high { both.push(span) }
    }
  }

  both
}

fn shared_origins(members: [Size], cuts: [CutAcross], fabric: Fabric) -> List<Span> {
  var origins: List<Span> = [Span { low: 0, high: fabric.repeat.across - 1 }]
  for member in members {
    origins = intersection(origins, origins_for(cuts[member], fabric))
  }

  origins
}

// Given members that can't all fit, returns some that still can't, but could without any one of
// them.
fn fewest_crowded(members: [Size], cuts: [CutAcross], fabric: Fabric) -> List<Size> {
  var needed = List<Size>()
  loop {
    var origins = shared_origins(needed, cuts, fabric)
    if origins.is_empty() { return needed.sorted() }
    for member in members {
      origins = intersection(origins, origins_for(cuts[member], fabric))
      if origins.is_empty() {
        needed.push(member)
        break
      }
    }
  }
}

fn crowding(panels: [Size], links: Links) -> Conflict {
  var seams = panels[1..].flat_map(panel => links.chain(panels[0], panel)).sorted()
  seams.dedup()
  :crowded(seams, panels)
}

// For each panel, the first of its motif lines that holds it across the fabric.
fn holding_across(job: Job) -> Map<Size, Size> {
  var lines = Map<Size, Size>()
  for at, motif in reverse job.motifs {
    if job.pin(motif).target is not :row { lines[motif.panel] = at }
  }

  lines
}

// Names the shortest way from a motif line to one of the panels that hang off the fabric.
fn pushing_off(hanging: [Size], holding: Map<Size, Size>, links: Links) -> Conflict {
  route = links.nearest(hanging, panel => holding.has(panel))
  :pushed_off(holding[route.from], route.seams, route.to)
}

fn hangs_off(cut: CutAcross, origin_x: Int, fabric: Fabric) -> Bool {
  (origin_x + cut.phase).floor_mod(fabric.repeat.across) + cut.width > fabric.width
}

fn refuse_too_wide(cuts: [CutAcross], fabric: Fabric) {
  var conflicts = List<Conflict>()
  for at, cut in cuts {
    if cut.width > fabric.width { conflicts.push(:too_wide(at)) }
  }

  if not conflicts.is_empty() { fail NoLayout { conflicts } }
}

// Returns the one place across the first repeat that a center or a column leaves a group's origin.
fn pinned_origin(pins: [Pin], fabric: Fabric) -> Int? {
  pin = try pins.first_where(each => each.target is not :row)
  pin.corner.x.floor_mod(fabric.repeat.across)
}

// Returns, for each group, the places across the first repeat where its origin can be. Fails with
// NoLayout if any panel is too wide by itself, or else if any group has no such place.
pub fn origins_across(job: Job, matches: Matches) -> List<List<Span>> {
  cuts = List.filled_by(job.panels.size, at => CutAcross {
    width: job.panels[at].cut_size().x,
    phase: matches.phases[at].x,
  })

  refuse_too_wide(cuts, job.fabric)
  links = Links(job, List.filled_by(job.seams.size, at => Size(at)))
  holding = holding_across(job)
  var conflicts = List<Conflict>(), by_group = List<List<Span>>()
  for group, members in matches.groups {
    var origins = shared_origins(members, cuts, job.fabric)
    if origins.is_empty() {
      conflicts.push(crowding(fewest_crowded(members, cuts, job.fabric), links))
    } else if pinned_origin(matches.pins[group], job.fabric) is some(x) {
      origins = [Span { low: x, high: x }]
      hanging = members.filter(member => hangs_off(cuts[member], x, job.fabric))
      if not hanging.is_empty() { conflicts.push(pushing_off(hanging, holding, links)) }
    }

    by_group.push(origins)
  }

  if not conflicts.is_empty() { fail NoLayout { conflicts } }
  by_group
}
