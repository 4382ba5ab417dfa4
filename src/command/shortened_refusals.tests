// One wrong line can contradict many motif lines, and isn't reported again for each.
import random
import server/scenarios
import ../main { with_tool }
import ../job_file
import ../pieces
import ../report
import ./helpers { refused, run_job }

with scenarios

const motif_fabric =
  "fabric width=137 across=20 along=30 repeat=straight motif.across=10 motif.along=10"

// This panel is one repeat wide, so a row of them can each have a motif in the middle.
const square = "width=20 height=20 nap=down allowance=1"

const row_of_four = """
  {motif_fabric}
  panel p0 {square}
  panel p1 {square}
  panel p2 {square}
  panel p3 {square}
  seam p0.right p1.left
  seam p1.right p2.left
  seam p2.right p3.left
  """

test "one wrong motif line is reported once, and the other lines that it stops are listed" {
  with_tool(() => {
    expect run_job([row_of_four, "motif p0 left=9", "motif p1", "motif p2", "motif p3"])
      == refused("""
        These lines contradict each other, and the pattern misses by 1 across and 0 along:
          line 9: motif p0 left=9
          line 6: seam p0.right p1.left
          line 10: motif p1
        These motif lines can't be placed either, perhaps for the same reason:
          line 11: motif p2
          line 12: motif p3
        """)
  })
}

test "a wrong width between motif lines is reported once" {
  row = """
    {motif_fabric}
    panel p0 {square}
    panel p1 {square}
    panel p2 width=21 height=20 nap=down allowance=1
    panel p3 {square}
    panel p4 {square}
    seam p0.right p1.left
    seam p1.right p2.left
    seam p2.right p3.left
    seam p3.right p4.left
    """
  with_tool(() => {
    expect run_job([row, "motif p0", "motif p1", "motif p3", "motif p4"]) == refused("""
      These lines contradict each other, and the pattern misses by 1 across and 0 along:
        line 12: motif p1
        line 8: seam p1.right p2.left
        line 9: seam p2.right p3.left
        line 13: motif p3
      These motif lines can't be placed either, perhaps for the same reason:
        line 14: motif p4
      """)
  })
}

test "the motif lines that are only listed come after all of the reports" {
  two_rows = """
    {motif_fabric}
    panel p0 {square}
    panel p1 {square}
    panel p2 {square}
    panel p3 {square}
    panel p4 {square}
    seam p0.right p1.left
    seam p1.right p2.left
    seam p3.right p4.left
    """
  motifs = "motif p0 left=9\nmotif p1\nmotif p2\nmotif p3 left=9\nmotif p4"
  with_tool(() => {
    expect run_job([two_rows, motifs]) == refused("""
      These lines contradict each other, and the pattern misses by 1 across and 0 along:
        line 10: motif p0 left=9
        line 7: seam p0.right p1.left
        line 11: motif p1
      These lines contradict each other, and the pattern misses by 1 across and 0 along:
        line 13: motif p3 left=9
        line 9: seam p3.right p4.left
        line 14: motif p4
      These motif lines can't be placed either, perhaps for the same reason:
        line 12: motif p2
      """)
  })
}

test "contradictions that share no line are each given in full, with no list" {
  with_tool(() => {
    expect run_job([row_of_four, "motif p0", "motif p1 left=9", "motif p2", "motif p3 left=8"])
      == refused("""
        These lines contradict each other, and the pattern misses by 1 across and 0 along:
          line 9: motif p0
          line 6: seam p0.right p1.left
          line 10: motif p1 left=9
        These lines contradict each other, and the pattern misses by 2 across and 0 along:
          line 11: motif p2
          line 8: seam p2.right p3.left
          line 12: motif p3 left=8
        """)
  })
}

// A tree of panels, with a few seams that can't be matched and many motif lines that disagree.
fn tangled_job(seed: Int) -> Text {
  var rng = random.new(seed), lines = List<Text>()
  for at in 0..rng.between(2, 12) {
    lines.push("panel p{at} width=20 height=30 nap=down allowance=1")
    if at > 0 and rng.chance(0.9) { lines.push("seam p{rng.below(at)}.right p{at}.left") }
    if at > 0 and rng.chance(0.1) { lines.push("seam p{rng.below(at)}.bottom@0 p{at}.top@1") }
    if rng.chance(0.05) { lines.push("seam p{at}.top p{at}.top") }
    for _ in 0..rng.below(3) {
      lines.push("motif p{at} {["left=9", "top=any", "left=any top=3", "top=15"][rng.below(4)]}")
    }
  }

  rng.shuffle(edit lines)
  "{motif_fabric}\n{lines.join("\n")}"
}

// Strikes out reports as a reader would, going only by the lines that they print.
fn without_repeats(reports: [Text]) -> Text {
  var kept = List<Text>(), seen = Set<Text>(), listed_lines = List<Text>()
  for text in reports {
    named = text.lines()[1..].map(line => "{line}")
    if not text.starts_with("These lines contradict") {
      kept.push(text)
    } else if named.any(line => seen.has(line)) {
      listed_lines.push(named[named.size - 1])
    } else {
      kept.push(text)
      seen.extend(named)
    }
  }

  if not listed_lines.is_empty() {
    kept.push("These motif lines can't be placed either, perhaps for the same reason:")
    kept.append(
      listed_lines.sorted_by(
        line => line.cut(':').0.trim_prefix("  line ").to_int() else panic("it has a number")
      )
    )
  }

  kept.join("\n")
}

test "no line is in two reports of motif lines, and each that can't be placed is still named" {
  with_tool(() => {
    var lists = 0
    for seed in 0..300 {
      text = tangled_job(seed)
      job = job_file.read(text)
      _ = pieces.Pieces(job) catch refusal {
        expected = without_repeats(refusal.conflicts.map(conflict => report.explain(job, conflict)))
        expect run_job([text]) == refused(expected)
        if expected.contains("either") { lists += 1 }
        continue
      }
    }

    expect lists >= 100
  })
}
