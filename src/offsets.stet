// Follows some seams from one panel, to find where in the pattern they force the others to lie.
import ./geometry { Point }
import ./jobs { Job, Seam }
import ./layouts { Cut, panels_are_right, seam_is_right }
import ./matching { faces_one_way, shift_across }
import ./pattern { repeats_after, shifts_subtract }

// The cuts suit their panels and match these seams. They may overlap, or hang off the fabric.
pub spec fn matches_seams(job: Job, cuts: [Cut], seams: [Size]) -> Bool {
  panels_are_right(job, cuts) and every at in seams {
    if job.seams.get(at) is some(seam) { seam_is_right(job, cuts, seam) }
  }
}

// The corner of `to` shows the same part of the pattern as the point (x, y) beyond that of `from`.
pub spec fn lies_at(job: Job, from: Cut, to: Cut, x: Int, y: Int) -> Bool {
  repeats_after(
    job.fabric.repeat,
    from.area.left + x - to.area.left,
    from.area.top + y - to.area.top,
  )
}

// One panel lies at this offset from another, in any cuts that match these seams.
pub spec fn is_forced(job: Job, seams: [Size], from: Size, to: Size, offset: Point) -> Bool {
  opaque
  from < job.panels.size and to < job.panels.size and every cuts: List<Cut> {
    if matches_seams(job, cuts, seams) { lies_at(job, cuts[from], cuts[to], offset.x, offset.y) }
  }
}

// Returns the offset from `start` of each panel that these seams lead to.
pub fn forced_offsets(job: Job, seams: [Size], start: Size) -> Map<Size, Point> {
  require start < job.panels.size
  claim every panel, offset in result { is_forced(job, seams, start, panel, offset) }

  var touching = Map<Size, List<Size>>()
  for index, at in seams {
    touching.get_or_insert(job.seams[at].first.panel, []).push(index)
    touching.get_or_insert(job.seams[at].second.panel, []).push(index)
  }

  var offsets = Map<Size, Point>(), waiting: List<Size> = [start]
  offsets[start] = Point { x: 0, y: 0 }
  proof forced_at_start(job, seams, start)
  while waiting.pop() is some(panel) {
    invariant every known, offset in offsets { is_forced(job, seams, start, known, offset) }

    indexes = touching.get(panel) else continue
    for index in indexes {
      invariant every known, offset in offsets { is_forced(job, seams, start, known, offset) }

      seam = job.seams[seams[index]]
      shift = shift_across(job, seam)
      match (offsets.get(seam.first.panel), offsets.get(seam.second.panel)) {
        (some(first), none) => {
          second = first.plus(shift)
          proof forced_over_seam(job, seams, start, index, first, second)
          offsets[seam.second.panel] = second
          waiting.push(seam.second.panel)
        }
        (none, some(second)) => {
          first = second.minus(shift)
          proof forced_over_seam(job, seams, start, index, first, second)
          offsets[seam.first.panel] = first
          waiting.push(seam.first.panel)
        }
        else => {}
      }
    }
  }

  offsets
}

proof fn seam_sets_shift(job: Job, cuts: [Cut], seam: Seam) {
  require panels_are_right(job, cuts), seam.first.panel < cuts.size, seam.second.panel < cuts.size
  require seam_is_right(job, cuts, seam)
  claim faces_one_way(job, seam)
  claim lies_at(
    job,
    cuts[seam.first.panel],
    cuts[seam.second.panel],
    shift_across(job, seam).x,
    shift_across(job, seam).y,
  )
}

proof fn forced_at_start(job: Job, seams: [Size], start: Size) {
  require start < job.panels.size
  claim is_forced(job, seams, start, start, Point { x: 0, y: 0 })
}

pub proof fn forced_over_seam(
  job: Job,
  seams: [Size],
  start: Size,
  index: Size,
  first: Point,
  second: Point,
) {
  require index < seams.size, seams[index] < job.seams.size, start < job.panels.size

  spec seam = job.seams[seams[index]]
  spec shift = shift_across(job, seam)

  require second.x == first.x + shift.x, second.y == first.y + shift.y

  claim is_forced(job, seams, start, seam.first.panel, first)
    == is_forced(job, seams, start, seam.second.panel, second)

  prove every cuts: List<Cut> {
    if matches_seams(job, cuts, seams) {
      lies_at(job, cuts[start], cuts[seam.first.panel], first.x, first.y)
        == lies_at(job, cuts[start], cuts[seam.second.panel], second.x, second.y)
    }
  } by {
    // The seam is one side of a triangle whose other two sides begin at `start`.
    seam_sets_shift(job, cuts, seam)
    offsets_add(job, cuts[start], cuts[seam.first.panel], cuts[seam.second.panel], first, second)
  }
}

// Of the offsets along the three sides of a triangle, any two settle the third.
pub proof fn offsets_add(job: Job, start: Cut, a: Cut, b: Cut, to_a: Point, to_b: Point) {
  spec reaches_a = lies_at(job, start, a, to_a.x, to_a.y)
  spec reaches_b = lies_at(job, start, b, to_b.x, to_b.y)
  spec is_between = lies_at(job, a, b, to_b.x - to_a.x, to_b.y - to_a.y)
  claim if reaches_a { reaches_b == is_between }
  claim if is_between { reaches_a == reaches_b }

  (a_x, a_y) = (start.area.left + to_a.x - a.area.left, start.area.top + to_a.y - a.area.top)
  (b_x, b_y) = (start.area.left + to_b.x - b.area.left, start.area.top + to_b.y - b.area.top)
  repeat = job.fabric.repeat
  if reaches_a and reaches_b { shifts_subtract(repeat, b_x, b_y, a_x, a_y) }
}
