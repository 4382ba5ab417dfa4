// The words that the upholsterer reads: a cutting list, or why there isn't one.
import unicode
import ./conflicts { Conflict, NoLayout }
import ./geometry { Point, Turn }
import ./jobs { Job }
import ./layouts { Layout }
import ./lengths { show }

// Where a panel's own top edge points, with the start of the roll at the top.
table top_faces(turn: Turn) -> Str {
  :upright        => "up"
  :quarter        => "right"
  :half           => "down"
  :three_quarters => "left"
}

pub fn summary(job: Job, layout: Layout) -> Text {
  var area = 0.0
  for cut in layout.cuts { area += F64(cut.area.width()) * F64(cut.area.height()) }
  percent = 100.0 * area / (F64(job.fabric.width) * F64(layout.length))
  "Length {show(layout.length)}, width {show(job.fabric.width)}, {percent.to_fixed(1)}% used"
}

// Motifs only land where they should if the roll starts where the job says that it does.
fn motif_reminder(job: Job) -> Text {
  if job.motifs.is_empty() { return "" }
  center = job.fabric.motif_center else panic("a job with a motif line says where the motifs are")
  place = "{show(center.x)} across and {show(center.y)} along"
  "\nBefore cutting, check that a motif is centered {place}."
}

// Lists the cuts in the order that they come off the roll.
pub fn cutting_list(job: Job, layout: Layout) -> Text {
  var rows: List<List<Text>> = [["panel", "across", "along", "width", "length", "top faces"]]
  order = List
    .filled_by(layout.cuts.size, at => at)
    .sorted_by(at => (layout.cuts[at].area.top, layout.cuts[at].area.left))
  for at in order {
    area = layout.cuts[at].area
    rows.push([
      job.panels[at].name,
      show(area.left),
      show(area.top),
      show(area.width()),
      show(area.height()),
      top_faces(layout.cuts[at].turn),
    ])
  }

  """
    {summary(job, layout)}

    Lay the fabric face up, with its nap running down. Measure from its top left corner
    to the top left corner of each cut. The sizes include the seam allowances.{motif_reminder(job)}

    {unicode.format_table(rows, [:left, :right, :right, :right, :right, :left])}
    """
}

fn seam_lines(job: Job, seams: [Size]) -> Text {
  seams.map(at => "\n  line {job.seams[at].line}: seam {job.seams[at].text}").join("")
}

fn motif_line(job: Job, at: Size) -> Text {
  "\n  line {job.motifs[at].line}: motif {job.motifs[at].text}"
}

fn misses_by(miss: Point) -> Text {
  "the pattern misses by {show(miss.x)} across and {show(miss.y)} along"
}

pub fn explain(job: Job, conflict: Conflict) -> Text {
  width = show(job.fabric.width)
  match conflict {
    :turned(seam) =>
      "The nap changes direction at this seam, so the pattern can't carry on over it:"
        + seam_lines(job, [seam])
    :open_loop(seams, miss) => {
      subject = if seams.size == 1 {
        "This seam contradicts itself"
      } else {
        "These seams contradict each other"
      }

      "{subject}, and {misses_by(miss)}:" + seam_lines(job, seams)
    }
    :clash(first, seams, second, miss) =>
      "These lines contradict each other, and {misses_by(miss)}:"
        + motif_line(job, first)
        + seam_lines(job, seams)
        + motif_line(job, second)
    :too_wide(at) => {
      panel = job.panels[at]
      needed = show(panel.cut_size().x)
      "With its nap running {panel.nap.name}, {panel.name} is cut {needed} wide, but the fabric is {width} wide."
    }
    :crowded(seams, panels) => {
      names = panels.map(at => job.panels[at].name).join(", ")
      "Matching these seams pushes one of {names} off fabric that's {width} wide:"
        + seam_lines(job, seams)
    }
    :pushed_off(motif, seams, panel) =>
      "Placing this motif pushes {job.panels[panel].name} off fabric that's {width} wide:"
        + motif_line(job, motif)
        + seam_lines(job, seams)
  }
}

fn list_unplaced(job: Job, motifs: [Size]) -> Text {
  "These motif lines can't be placed either, perhaps for the same reason:"
    + motifs.map(at => motif_line(job, at)).join("")
}

// Passes `say` one part at a time, since a refusal can be far longer than its job.
pub fn explain_refusal(job: Job, refusal: NoLayout, say: fn(Str)) {
  say("cutplan: this job has no layout.")
  reasons = refusal.abridged()
  for conflict in reasons.in_full { say(explain(job, conflict)) }
  if not reasons.also_unplaced.is_empty() { say(list_unplaced(job, reasons.also_unplaced)) }
}
