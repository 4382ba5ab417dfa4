part of refusals

proof fn two_offsets_clash(job: Job, seams: [Size], start: Size, panel: Size, a: Point, b: Point) {
  require is_forced(job, seams, start, panel, a), is_forced(job, seams, start, panel, b)
  require not pattern.repeats_after(job.fabric.repeat, a.x - b.x, a.y - b.y)
  claim every cuts: List<Cut> { not matches_seams(job, cuts, seams) } by {
    if matches_seams(job, cuts, seams) {
      offsets.offsets_add(job, cuts[start], cuts[panel], cuts[panel], b, a)
    }
  }
}

proof fn crowd_never_fits(job: Job, seams: [Size], panels: [Size], forced: Map<Size, Point>) {
  require panels.size > 0
  require every panel in panels {
    forced.has(panel) and is_forced(job, seams, panels[0], panel, forced[panel])
  }

  require every panel in panels {
    any other in panels { pushes_off(job, forced, panel, other) }
  }

  claim every cuts: List<Cut> { not fit_together(job, cuts, seams, panels) } by {
    if fit_together(job, cuts, seams, panels)
        and panels.min_by(panel => cuts.get(panel)?.area.left else 0) is some(leftmost) {
      prove every other in panels { not pushes_off(job, forced, leftmost, other) } by {
        leaves_room(job, cuts, forced, cuts[panels[0]], leftmost, other)
      }
    }
  }
}

proof fn leaves_room(
  job: Job,
  cuts: [Cut],
  forced: Map<Size, Point>,
  start: Cut,
  left: Size,
  right: Size,
) {
  require layouts.panels_are_right(job, cuts), left < cuts.size, right < cuts.size
  require forced.has(left), lies_at(job, start, cuts[left], forced[left].x, forced[left].y)
  require forced.has(right), lies_at(job, start, cuts[right], forced[right].x, forced[right].y)
  require 0 <= cuts[left].area.left <= cuts[right].area.left, is_within_width(job, cuts, right)
  claim not pushes_off(job, forced, left, right)

  (from, to) = (forced[left], forced[right])
  offsets.offsets_add(job, start, cuts[left], cuts[right], from, to)
  least_step_across(job, cuts[left], cuts[right], to.x - from.x, to.y - from.y)
}

proof fn least_step_across(job: Job, from: Cut, to: Cut, x: Int, y: Int) {
  require lies_at(job, from, to, x, y), from.area.left <= to.area.left
  claim x.floor_mod(job.fabric.repeat.across) <= to.area.left - from.area.left
}

proof fn pins_clash(
  job: Job,
  first: Size,
  seams: [Size],
  second: Size,
  offset: Point,
  a: Pin,
  b: Pin,
  target: Target,
) {
  require first < job.motifs.size, second < job.motifs.size

  spec from = job.motifs[first]
  spec to = job.motifs[second]
  spec step_x = a.corner.x + offset.x - b.corner.x
  spec step_y = a.corner.y + offset.y - b.corner.y

  require a == job.pin(from), b == job.pin(to), in_common(a.target, b.target) == target
  require is_forced(job, seams, from.panel, to.panel, offset)
  require not is_on(job.fabric.repeat, target, step_x, step_y)

  claim every cuts: List<Cut> {
    not (matches_seams(job, cuts, seams) and places(job, cuts, first) and places(job, cuts, second))
  } by {
    if matches_seams(job, cuts, seams) and places(job, cuts, first) and places(job, cuts, second) {
      (start, end) = (cuts[from.panel].area, cuts[to.panel].area)
      repeat = job.fabric.repeat

      // Each of these three is on the target, and so the step that they add up to would be too.
      (a_x, a_y) = (start.left - a.corner.x, start.top - a.corner.y)
      (b_x, b_y) = (end.left - b.corner.x, end.top - b.corner.y)
      (x, y) = (start.left + offset.x - end.left, start.top + offset.y - end.top)
      pattern.targets_subtract(repeat, target, a_x, a_y, b_x, b_y)
      pattern.targets_subtract(repeat, target, x, y, a_x - b_x, a_y - b_y)
    }
  }
}
