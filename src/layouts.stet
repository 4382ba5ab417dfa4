// A layout, the rules that it has to follow, and the check that it does.
import ./geometry { Point, Rect, Side, Turn, opposite }
import ./jobs { Job, Mark, Motif, Panel, Pin, Seam }
import ./pattern { Slide, is_on, repeats_after, slides_to_center }

// `area` is the outline to cut, with the allowances inside it.
pub data Cut { area: Rect, turn: Turn }

// There's a cut for each of the job's panels, in the same order.
pub data Layout { cuts: List<Cut>, length: Int }

// The rules are stated from the spec's words, and call none of the code that places panels.

// Returns a step on a panel as a step on the fabric.
spec fn turned(turn: Turn, right: Int, down: Int) -> (Int, Int) {
  match turn {
    :upright => (right, down)
    :quarter => (-down, right)
    :half => (-right, -down)
    :three_quarters => (down, -right)
  }
}

spec fn nap_is_right(panel: Panel, cut: Cut) -> Bool {
  (right, down) = match panel.nap {
    :down => (0, 1)
    :up => (0, -1)
    :right => (1, 0)
    :left => (-1, 0)
  }

  turned(cut.turn, right, down) == (0, 1)
}

spec fn size_is_right(panel: Panel, cut: Cut) -> Bool {
  width = panel.width + panel.allowances.left + panel.allowances.right
  height = panel.height + panel.allowances.top + panel.allowances.bottom
  size = (cut.area.right - cut.area.left, cut.area.bottom - cut.area.top)
  size == if cut.turn is :upright | :half { (width, height) } else { (height, width) }
}

spec fn is_on_fabric(area: Rect, width: Int, length: Int) -> Bool {
  0 <= area.left and area.right <= width and 0 <= area.top and area.bottom <= length
}

spec fn are_apart(a: Rect, b: Rect, gap: Int) -> Bool {
  across = max(b.left - a.right, a.left - b.right)
  along = max(b.top - a.bottom, a.top - b.bottom)
  across >= gap or along >= gap
}

// Returns the point of the fabric that's this far from a panel's finished left and top edges.
spec fn on_fabric(panel: Panel, cut: Cut, right: Int, down: Int) -> (Int, Int) {
  (x, y) = turned(cut.turn, panel.allowances.left + right, panel.allowances.top + down)
  match cut.turn {
    :upright => (cut.area.left + x, cut.area.top + y)
    :quarter => (cut.area.right + x, cut.area.top + y)
    :half => (cut.area.right + x, cut.area.bottom + y)
    :three_quarters => (cut.area.left + x, cut.area.bottom + y)
  }
}

// Returns the point of the fabric that's on a stitching line, `step` clockwise from its mark.
spec fn stitch(panel: Panel, cut: Cut, mark: Mark, step: Int) -> (Int, Int) {
  (right, down) = match mark.edge {
    :top => (mark.distance + step, 0)
    :right => (panel.width, mark.distance + step)
    :bottom => (mark.distance - step, panel.height)
    :left => (0, mark.distance - step)
  }

  on_fabric(panel, cut, right, down)
}

// Seen from the face, a seam runs clockwise round one of its panels and the other way round the
// other. The pattern has to meet at every point of it.
spec fn pattern_meets(job: Job, cuts: [Cut], seam: Seam) -> Bool {
  every step: Int {
    a = stitch(job.panels[seam.first.panel], cuts[seam.first.panel], seam.first, step)
    b = stitch(job.panels[seam.second.panel], cuts[seam.second.panel], seam.second, -step)
    repeats_after(job.fabric.repeat, a.0 - b.0, a.1 - b.1)
  }
}

// The point that's `step` clockwise from a mark is between the corners of the finished panel.
spec fn is_on_edge(panel: Panel, mark: Mark, step: Int) -> Bool {
  match mark.edge {
    :top => 0 <= mark.distance + step <= panel.width
    :right => 0 <= mark.distance + step <= panel.height
    :bottom => 0 <= mark.distance - step <= panel.width
    :left => 0 <= mark.distance - step <= panel.height
  }
}

pub spec fn is_on_both_edges(panels: [Panel], seam: Seam, step: Int) -> Bool {
  first = panels.get(seam.first.panel) else return false
  second = panels.get(seam.second.panel) else return false
  is_on_edge(first, seam.first, step) and is_on_edge(second, seam.second, -step)
}

// There's something to sew: a stretch of the stitching line that both finished edges cover.
pub spec fn shares_length(panels: [Panel], seam: Seam) -> Bool {
  any step: Int {
    is_on_both_edges(panels, seam, step) and is_on_both_edges(panels, seam, step + 1)
  }
}

// Returns a step out of a panel over one of its edges, as a step on the fabric.
spec fn outward(cut: Cut, edge: Side) -> (Int, Int) {
  match edge {
    :top => turned(cut.turn, 0, -1)
    :right => turned(cut.turn, 1, 0)
    :bottom => turned(cut.turn, 0, 1)
    :left => turned(cut.turn, -1, 0)
  }
}

// The way out of one panel is the way into the other, so the pattern faces one way on both.
spec fn pattern_carries_on(cuts: [Cut], seam: Seam) -> Bool {
  (x, y) = outward(cuts[seam.first.panel], seam.first.edge)
  outward(cuts[seam.second.panel], seam.second.edge) == (-x, -y)
}

pub spec fn seam_is_right(job: Job, cuts: [Cut], seam: Seam) -> Bool {
  pattern_meets(job, cuts, seam) and pattern_carries_on(cuts, seam)
}

// There's a motif's center at the point that was asked for, if `any` is taken to be this far.
spec fn has_center(job: Job, cut: Cut, motif: Motif, slide: Slide) -> Bool {
  center = job.fabric.motif_center else return false
  left = if motif.left is some(given) { Int(given) } else { slide.distance }
  top = if motif.top is some(given) { Int(given) } else { slide.distance }
  (x, y) = on_fabric(job.panels[motif.panel], cut, left, top)
  repeats_after(job.fabric.repeat, x - center.x, y - center.y)
}

pub spec fn motif_is_right(job: Job, cuts: [Cut], motif: Motif) -> Bool {
  any slide: Slide { has_center(job, cuts[motif.panel], motif, slide) }
}

// Each panel has one cut, with its size and its nap, wherever that lies.
pub spec fn panels_are_right(job: Job, cuts: [Cut]) -> Bool {
  cuts.size == job.panels.size and every i, cut in cuts {
    nap_is_right(job.panels[i], cut) and size_is_right(job.panels[i], cut)
  }
}

pub spec fn follows_rules(job: Job, layout: Layout) -> Bool {
  cuts = layout.cuts
  panels_are_right(job, cuts)
    and every cut in cuts { is_on_fabric(cut.area, job.fabric.width, layout.length) }
    and every i in 0..cuts.size {
      every j in 0..i { are_apart(cuts[i].area, cuts[j].area, job.fabric.gap) }
    }
    and every seam in job.seams { seam_is_right(job, cuts, seam) }
    and every motif in job.motifs { motif_is_right(job, cuts, motif) }
}

// A blade at `blade` is at most `slip` off one cut, across and along, and is inside the other.
spec fn bites(blade: Point, slip: Int, cutting: Rect, other: Rect) -> Bool {
  cutting.left - slip <= blade.x <= cutting.right + slip
    and cutting.top - slip <= blade.y <= cutting.bottom + slip
    and other.left < blade.x < other.right
    and other.top < blade.y < other.bottom
}

// The blade can wander this far from any cut, in any direction, and take no bite out of another.
pub spec fn forgives_slip(layout: Layout, slip: Int) -> Bool {
  every i, cutting in layout.cuts {
    every j, other in layout.cuts {
      every blade: Point { i == j or not bites(blade, slip, cutting.area, other.area) }
    }
  }
}

fn is_cut_for(panel: Panel, cut: Cut) -> Bool {
  claim result == (nap_is_right(panel, cut) and size_is_right(panel, cut))

  cut.turn == panel.nap.turn and cut.area == Rect.at(cut.area.corner(), panel.cut_size())
}

fn is_matched(job: Job, cuts: [Cut], seam: Seam) -> Bool {
  require cuts.size == job.panels.size, seam.first.panel < cuts.size, seam.second.panel < cuts.size
  claim if panels_are_right(job, cuts) { result == seam_is_right(job, cuts, seam) }

  first = cuts[seam.first.panel]
  second = cuts[seam.second.panel]
  a = first.area.corner().plus(job.panels[seam.first.panel].mark_in_cut(seam.first))
  b = second.area.corner().plus(job.panels[seam.second.panel].mark_in_cut(seam.second))
  first.turn.side(seam.first.edge) == opposite(second.turn.side(seam.second.edge))
    and job.fabric.repeat.lines_up(a.minus(b))
}

// A panel's pin says the same of its cut as the motif line does.
proof fn pin_is_motif(job: Job, cuts: [Cut], motif: Motif, pin: Pin) {
  require motif.panel < job.panels.size, job.fabric.motif_center is not none, pin == job.pin(motif)
  claim if panels_are_right(job, cuts) {
    area = cuts[motif.panel].area
    motif_is_right(job, cuts, motif)
      == is_on(job.fabric.repeat, pin.target, area.left - pin.corner.x, area.top - pin.corner.y)
  }

  if panels_are_right(job, cuts) {
    cut = cuts[motif.panel]
    (x, y) = (cut.area.left - pin.corner.x, cut.area.top - pin.corner.y)

    // Once the panel is turned, its line runs one way or the other on the fabric.
    step = if motif.left is none { turned(cut.turn, 1, 0) } else { turned(cut.turn, 0, 1) }
    is_forward = step.0 + step.1 > 0
    prove every slide: Slide {
      other = Slide { distance: if is_forward { slide.distance } else { -slide.distance } }
      has_center(job, cut, motif, slide)
          == slides_to_center(job.fabric.repeat, pin.target, x, y, other)
        and has_center(job, cut, motif, other)
          == slides_to_center(job.fabric.repeat, pin.target, x, y, slide)
    }
  }
}

fn is_placed(job: Job, cuts: [Cut], motif: Motif) -> Bool {
  require cuts.size == job.panels.size, motif.panel < cuts.size
  claim if panels_are_right(job, cuts) { result == motif_is_right(job, cuts, motif) }

  pin = job.pin(motif)
  proof pin_is_motif(job, cuts, motif, pin)
  job.fabric.repeat.hits(pin.target, cuts[motif.panel].area.corner().minus(pin.corner))
}

pub fn is_sound(job: Job, layout: Layout) -> Bool {
  claim result == follows_rules(job, layout)

  cuts = layout.cuts
  if cuts.size != job.panels.size { return false }
  fabric = Rect { left: 0, top: 0, right: job.fabric.width, bottom: layout.length }
  for i, cut in cuts {
    if not is_cut_for(job.panels[i], cut) or not fabric.contains(cut.area) { return false }
    kept_clear = cut.area.with_margin(job.fabric.gap)
    if cuts[..i].any(other => other.area.overlaps(kept_clear)) { return false }
  }

  job.seams.all(seam => is_matched(job, cuts, seam))
    and job.motifs.all(motif => is_placed(job, cuts, motif))
}
