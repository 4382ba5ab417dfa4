import graph
import random
import ./conflicts { Conflict, NoLayout }
import ./geometry { Point, Rect, Side }
import ./helpers { with_gap }
import ./jobs { Allowances, Fabric, Mark, Motif, Nap, Panel, Seam }
import ./layouts { Cut }
import ./pattern { Repeat }

fn tiny_panel(edit rng: random.Rng, name: Str) -> Panel {
  allowances = Allowances {
    top: rng.below(2),
    right: rng.below(2),
    bottom: rng.below(2),
    left: rng.below(2),
  }

  Panel {
    name,
    width: rng.between(2, 4),
    height: rng.between(2, 4),
    nap: Nap.all[rng.below(4)],
    allowances,
  }
}

// Returns a mark on the edge that faces this way on the fabric.
fn tiny_mark(edit rng: random.Rng, panels: [Panel], facing: Side) -> Mark {
  panel = rng.below(panels.size)
  edge =
    Side.all.first_where(side => panels[panel].nap.turn.side(side) == facing) else panic("one does")
  Mark { panel, edge, distance: rng.between(0, panels[panel].edge_length(edge)) }
}

// The sizes are a few ticks, so that every position can be tried, and loops often close by chance.
fn tiny_job(seed: Int, max_panels: Int = 4) -> Job {
  var rng = random.new(seed)
  kind: pattern.Kind = if rng.chance(0.5) { :straight } else { :half_drop }
  repeat = Repeat { across: rng.between(1, 5), along: 2 * rng.between(1, 2), kind }
  var panels = List<Panel>(), seams = List<Seam>()
  for at in 0..rng.between(1, max_panels) { panels.push(tiny_panel(edit rng, "p{at}")) }
  for line in 0..rng.below(panels.size + 1) {
    side = Side.all[rng.below(4)]
    other = if rng.chance(0.95) { geometry.opposite(side) } else { Side.all[rng.below(4)] }
    first = tiny_mark(edit rng, panels, side)
    seams.push(Seam { first, second: tiny_mark(edit rng, panels, other), line, text: "" })
  }

  Job { fabric: Fabric { width: rng.between(5, 7), repeat }, panels, seams }
}

fn with_tiny_motifs(job: Job, seed: Int) -> Job {
  var rng = random.stream(seed, 1), motifs = List<Motif>()
  center = Point { x: rng.below(12), y: rng.below(12) }
  for line in 0..rng.between(1, job.panels.size + 1) {
    panel = rng.below(job.panels.size)
    left = rng.between(0, job.panels[panel].width)
    top = rng.between(0, job.panels[panel].height)
    motifs.push(match rng.below(3) {
      0 => Motif { panel, left, top, line, text: "" }
      1 => Motif { panel, left, top: none, line, text: "" }
      else => Motif { panel, left: none, top, line, text: "" }
    })
  }

  Job { ..job, fabric: Fabric { ..job.fabric, motif_center: center }, motifs }
}

// Gives each panel its own band of the roll, and tries it everywhere in one repeat of that band.
fn can_finish(job: Job, cuts: [Cut]) -> Bool {
  panel = job.panels.get(cuts.size) else return true
  seams = job.seams.filter(seam => max(seam.first.panel, seam.second.panel) <= cuts.size)
  motifs = job.motifs.filter(motif => motif.panel <= cuts.size)
  so_far = Job { fabric: job.fabric, panels: job.panels[..cuts.size + 1], seams, motifs }

  // Where this panel lies only matters to the rest if it's sewn to one of them.
  is_sewn_to_rest = job.seams.any(seam => {
    min(seam.first.panel, seam.second.panel) == cuts.size and seam.first.panel != seam.second.panel
  })

  for x in 0..job.fabric.width {
    for y in 0..job.fabric.repeat.along {
      area = Rect.at(Point { x, y: 100 * cuts.size + y }, panel.cut_size())
      layout = Layout { cuts: cuts + [Cut { area, turn: panel.nap.turn }], length: 1000 }
      if not is_sound(so_far, layout) { continue }
      if can_finish(job, layout.cuts) { return true }
      if not is_sewn_to_rest { return false }
    }
  }

  false
}

fn can_be_cut(job: Job) -> Bool { can_finish(job, []) }

fn with_only(job: Job, seams: [Size], motifs: [Size] = []) -> Job {
  Job { ..job, seams: seams.map(at => job.seams[at]), motifs: motifs.map(at => job.motifs[at]) }
}

// On this fabric, only lines that contradict can stop a tiny job.
fn widened(job: Job) -> Job {
  Job { ..job, fabric: Fabric { ..job.fabric, width: 6 + 2 * job.fabric.repeat.across } }
}

// The lines that are named have to be impossible by themselves. A contradiction has to need them
// all.
fn check_conflict(job: Job, conflict: Conflict) {
  wide = widened(job)
  match conflict {
    :turned(seam) => expect not can_be_cut(with_only(job, [seam]))
    :open_loop(seams, _) => {
      expect not can_be_cut(with_only(job, seams))
      for spared in seams {
        expect can_be_cut(with_only(wide, seams.filter(at => at != spared)))
      }
    }
    :clash(first, seams, second, _) => {
      expect not can_be_cut(with_only(wide, seams, [first, second]))
      for kept in [first, second] { expect can_be_cut(with_only(wide, seams, [kept])) }
      for spared in seams {
        expect can_be_cut(with_only(wide, seams.filter(at => at != spared), [first, second]))
      }
    }
    :too_wide(panel) =>
      expect not can_be_cut(Job { fabric: job.fabric, panels: [job.panels[panel]], seams: [] })
    :crowded(seams, _) => {
      expect not can_be_cut(with_only(job, seams))
      expect can_be_cut(wide)
    }
    :pushed_off(motif, seams, _) => {
      expect not can_be_cut(with_only(job, seams, [motif]))
      expect can_be_cut(with_only(job, seams)) and can_be_cut(wide)
      for spared in seams {
        expect can_be_cut(with_only(job, seams.filter(at => at != spared), [motif]))
      }
    }
  }
}

// Leaves out the last line that each contradiction names.
fn without_blamed(job: Job, refusal: NoLayout) -> Job {
  blamed = refusal.conflicts.filter_map(conflict => match conflict {
    :turned(seam) => some(seam)
    :open_loop(seams, _) => seams.last()
    :clash(_, _, _, _) | :too_wide(_) | :crowded(_, _) | :pushed_off(_, _, _) => none
  })

  rest = List.filled_by(job.seams.size, at => Size(at)).filter(at => not blamed.has(at))
  motifs = List.filled_by(job.motifs.size, at => Size(at)).filter(at => {
    not refusal.conflicts.any(each => each is :clash(_, _, second, _) and second == at)
  })

  with_only(job, rest, motifs)
}

// No contradiction is held back, so none is left without the lines that are blamed.
fn check_all_are_named(job: Job, refusal: NoLayout) {
  expect plan(without_blamed(widened(job), refusal), 0) succeeds
}

// Returns what came of the job, so that a test can see that every kind of answer was tried.
fn check_against_every_position(job: Job) -> Text {
  layout = plan(job, 50_000) catch refusal {
    for conflict in refusal.conflicts { check_conflict(job, conflict) }
    check_all_are_named(job, refusal)
    return match refusal.conflicts[0] {
      :turned(_) => "turned"
      :open_loop(_, _) => "open loop"
      :clash(_, _, _, _) => "clash"
      :too_wide(_) => "too wide"
      :crowded(_, _) => "crowded"
      :pushed_off(_, _, _) => "pushed off"
    }
  }

  expect is_sound(job, layout)
  expect layout.cuts.map(cut => cut.area.bottom).max() == layout.length
  "cut"
}

test "a job is cut, or else no position at all suits the seams that are named" (seed: Int) {
  _ = check_against_every_position(tiny_job(seed))
}

test "motifs are placed, or else no position at all suits the lines that are named" (seed: Int) {
  _ = check_against_every_position(with_tiny_motifs(tiny_job(seed), seed))
}

// These go from less than any tiny cut to more than the fabric's width.
type TinyGap = Int where 1 <= it <= 20

fn reasons_against(job: Job) -> List<Conflict> {
  _ = plan(job, 0) catch refusal { return refusal.conflicts }
  []
}

test "a gap changes neither whether a job can be cut, nor why not" (seed: Int, gap: TinyGap) {
  job = each(tiny_job(seed), with_tiny_motifs(tiny_job(seed), seed))
  expect reasons_against(with_gap(job, gap)) == reasons_against(job)
  _ = check_against_every_position(with_gap(job, gap))
}

// Too wide a gap breaks no rule, and only shows as wasted fabric.
test "a cut with no match can't move any further up or left" (seed: Int, gap: TinyGap) {
  job = with_gap(with_only(widened(tiny_job(seed, max_panels: 12)), []), gap)
  layout = plan(job, 5_000)
  for at, cut in layout.cuts {
    for step in [Point { x: 1, y: 0 }, Point { x: 0, y: 1 }] {
      var moved = copy layout
      moved.cuts[at].area = Rect.at(cut.area.corner().minus(step), job.panels[at].cut_size())
      expect not is_sound(job, moved)
    }
  }
}

// A job that can be cut, with any contradictions taken out. Its repeat is longer than its panels,
// so where a group lies in the pattern makes a difference to the length.
fn job_to_pack(seed: Int, max_panels: Int, has_motifs: Bool) -> Job {
  var rng = random.stream(seed, 2), job = tiny_job(seed, max_panels)
  if has_motifs { job = with_tiny_motifs(job, seed) }
  job.fabric.repeat.along = 2 * rng.between(4, 10)
  job = with_gap(widened(job), rng.below(3))
  without_blamed(job, NoLayout { conflicts: reasons_against(job) })
}

// A panel, and all that seams lead to from it.
fn joined_to(job: Job, panel: Size) -> Set<Size> {
  graph.reachable([panel], from => job.seams.filter_map(seam => {
    (a, b) = (seam.first.panel, seam.second.panel)
    if a == from { some(b) } else if b == from { some(a) } else { none }
  }))
}

test "no lone cut or group of joined cuts has room to slide up, unless it has a motif line" {
  (max_panels, has_motifs) = (each(8, 60), each(false, true))
  for seed in 0..300 {
    job = job_to_pack(seed, max_panels, has_motifs)
    layout = plan(job, 20_000)
    for panel in 0..job.panels.size {
      group = joined_to(job, panel)
      if job.motifs.any(motif => group.has(motif.panel)) { continue }
      var moved = copy layout
      for at in group {
        moved.cuts[at].area.top -= 1
        moved.cuts[at].area.bottom -= 1
      }

      expect not is_sound(job, moved)
    }
  }
}

table opposite_nap(nap: Nap) -> Nap {
  :down  => :up
  :up    => :down
  :left  => :right
  :right => :left
}

test "a job of up to eight panels takes the same length with every nap reversed" {
  work = each(0, 20_000)
  for seed in 0..1000 {
    job = job_to_pack(seed, max_panels: 8, has_motifs: false)
    panels = job.panels.map(panel => Panel { ..panel, nap: opposite_nap(panel.nap) })
    length = plan(job, work).length
    expect plan(Job { ..job, panels }, work).length == length

    // That mustn't come from settling for the longer of the two.
    to_pack = Pieces(job)
    expect length <= search.shortest(to_pack, work).slid_up(to_pack).layout(job).length
  }
}

test "the tiny jobs reach every kind of answer" {
  var answers = Map<Text, Int>()
  for seed in 0..1000 {
    answers.increment(check_against_every_position(tiny_job(seed)))
  }

  expect answers.size == 5 and answers.all((_, count) => count >= 5)
}

test "the tiny jobs with motif lines reach every kind of answer" {
  var answers = Map<Text, Int>()
  for seed in 0..1000 {
    answers.increment(check_against_every_position(with_tiny_motifs(tiny_job(seed), seed)))
  }

  expect answers.size == 7 and answers.all((_, count) => count >= 5)
}

// These are too large to try every position, but `plan` panics unless its answer passes a check.
test "a job of many panels gets a layout or a refusal that names every contradiction" {
  var cut = 0, crowds = 0, several_loops = 0
  for seed in 0..2000 {
    job = tiny_job(seed, max_panels: 30)
    _ = plan(job, 5_000) catch refusal {
      check_all_are_named(job, refusal)
      crowds += refusal.conflicts.count(each => each is :crowded(_, panels) and panels.size > 2)
      if refusal.conflicts.count(each => each is :open_loop(_, _)) > 1 { several_loops += 1 }
      continue
    }

    cut += 1
  }

  expect cut >= 5 and crowds >= 5 and several_loops >= 5
}

test "a job of many panels and motif lines gets a layout, or a refusal that holds none back" {
  var cut = 0, long_clashes = 0
  for seed in 0..2000 {
    job = with_tiny_motifs(widened(tiny_job(seed, max_panels: 30)), seed)
    _ = plan(job, 5_000) catch refusal {
      check_all_are_named(job, refusal)
      long_clashes += refusal.conflicts.count(
        each => each is :clash(_, seams, _, _) and seams.size > 2
      )
      continue
    }

    cut += 1
  }

  expect cut >= 5 and long_clashes >= 5
}
