// What a refusal tells the upholsterer, and the check that it's true.
import ./conflicts { Conflict, NoLayout }
import ./geometry { Point }
import ./jobs { Job, Pin }
import ./layouts { Cut, Layout, follows_rules, motif_is_right }
import ./matching { faces_one_way, shift_across }
import ./offsets { forced_offsets, is_forced, lies_at, matches_seams }
import ./pattern { Target, in_common, is_on }

part proofs/refusals

spec fn is_within_width(job: Job, cuts: [Cut], panel: Size) -> Bool {
  if cuts.get(panel) is some(cut) { 0 <= cut.area.left and cut.area.right <= job.fabric.width }
}

spec fn fit_together(job: Job, cuts: [Cut], seams: [Size], panels: [Size]) -> Bool {
  matches_seams(job, cuts, seams) and every panel in panels { is_within_width(job, cuts, panel) }
}

spec fn places(job: Job, cuts: [Cut], motif: Size) -> Bool {
  if job.motifs.get(motif) is some(line) and line.panel < cuts.size {
    motif_is_right(job, cuts, line)
  }
}

// These cuts do what the conflict says can't be done with the lines and panels that it names.
spec fn gets_round(job: Job, cuts: [Cut], conflict: Conflict) -> Bool {
  match conflict {
    :turned(seam) => matches_seams(job, cuts, [seam])
    :open_loop(seams, _) => matches_seams(job, cuts, seams)
    :clash(first, seams, second, _) =>
      matches_seams(job, cuts, seams) and places(job, cuts, first) and places(job, cuts, second)
    :too_wide(panel) => fit_together(job, cuts, [], [panel])
    :crowded(seams, panels) => fit_together(job, cuts, seams, panels)
    :pushed_off(motif, seams, panel) =>
      fit_together(job, cuts, seams, [panel]) and places(job, cuts, motif)
  }
}

pub spec fn is_impossible(job: Job, conflict: Conflict) -> Bool {
  every cuts: List<Cut> { not gets_round(job, cuts, conflict) }
}

fn has_open_loop(job: Job, seams: [Size]) -> Bool {
  claim if result {
    every cuts: List<Cut> { not matches_seams(job, cuts, seams) }
  }

  start = job.seams[seams.first() else return false].first.panel
  forced = forced_offsets(job, seams, start)
  for index, at in seams {
    seam = job.seams[at]
    first = forced.get(seam.first.panel) else continue
    second = forced.get(seam.second.panel) else continue
    wanted = first.plus(shift_across(job, seam))
    if not job.fabric.repeat.lines_up(wanted.minus(second)) {
      proof offsets.forced_over_seam(job, seams, start, index, first, wanted)
      proof two_offsets_clash(job, seams, start, seam.second.panel, wanted, second)
      return true
    }
  }

  false
}

fn motifs_clash(job: Job, first: Size, seams: [Size], second: Size) -> Bool {
  claim if result {
    every cuts: List<Cut> {
      not (matches_seams(job, cuts, seams)
        and places(job, cuts, first)
        and places(job, cuts, second))
    }
  }

  (from, to) = (job.motifs[first], job.motifs[second])
  offset = forced_offsets(job, seams, from.panel).get(to.panel) else return false
  (a, b) = (job.pin(from), job.pin(to))
  target = in_common(a.target, b.target) else return false
  if job.fabric.repeat.hits(target, a.corner.plus(offset).minus(b.corner)) { return false }
  proof pins_clash(job, first, seams, second, offset, a, b, target)
  true
}

// Some panel has to be the leftmost. Each is tried there, and has to push one off the far side.
fn is_crowded(job: Job, seams: [Size], panels: [Size]) -> Bool {
  claim if result {
    every cuts: List<Cut> { not fit_together(job, cuts, seams, panels) }
  }

  start = panels.first() else return false
  forced = forced_offsets(job, seams, start)
  if not panels.all(panel => forced.has(panel)) { return false }
  if not panels.all(leftmost => panels.any(other => pushes_off(job, forced, leftmost, other))) {
    return false
  }

  proof crowd_never_fits(job, seams, panels, forced)
  true
}

// Returns true if `other` hangs off the fabric even with `leftmost` against its left edge.
fn pushes_off(job: Job, forced: Map<Size, Point>, leftmost: Size, other: Size) -> Bool {
  x = (forced[other].x - forced[leftmost].x).floor_mod(job.fabric.repeat.across)
  x + job.panels[other].cut_size().x > job.fabric.width
}

fn is_pushed_off(job: Job, motif: Size, seams: [Size], panel: Size) -> Bool {
  claim if result {
    every cuts: List<Cut> {
      not (fit_together(job, cuts, seams, [panel]) and places(job, cuts, motif))
    }
  }

  offset = forced_offsets(job, seams, job.motifs[motif].panel).get(panel) else return false
  pin = job.pin(job.motifs[motif])
  x = (pin.corner.x + offset.x).floor_mod(job.fabric.repeat.across)
  pin.target is not :row and x + job.panels[panel].cut_size().x > job.fabric.width
}

fn is_confirmed(job: Job, conflict: Conflict) -> Bool {
  claim if result { is_impossible(job, conflict) }

  match conflict {
    :turned(seam) => not faces_one_way(job, job.seams[seam])
    :open_loop(seams, _) => has_open_loop(job, seams)
    :clash(first, seams, second, _) => motifs_clash(job, first, seams, second)
    :too_wide(panel) => job.panels[panel].cut_size().x > job.fabric.width
    :crowded(seams, panels) => is_crowded(job, seams, panels)
    :pushed_off(motif, seams, panel) => is_pushed_off(job, motif, seams, panel)
  }
}

// A refusal has at least one reason, and each is enough by itself.
pub spec fn is_true_of(job: Job, refusal: NoLayout) -> Bool {
  refusal.conflicts.size > 0
    and every conflict in refusal.conflicts { is_impossible(job, conflict) }
}

pub fn is_justified(job: Job, refusal: NoLayout) -> Bool {
  claim if result { is_true_of(job, refusal) }
  claim if result {
    every layout: Layout { not follows_rules(job, layout) }
  }

  not refusal.conflicts.is_empty()
    and refusal.conflicts.all(conflict => is_confirmed(job, conflict))
}
