// These tests run the real main on a simulated machine.
import random
import server/scenarios { CommandResult, run_command, start_command }
import ./pieces

const pair = """
  fabric width=70 across=10 along=8.5 repeat=half-drop
  panel a width=20 height=30 nap=down allowance=1
  panel b width=20 height=20 nap=down allowance=3
  seam a.right@0 b.left@0
  """

fn with_tool(scene: fn()) {
  scenarios.run(main, autostart: false, files: [("pair.job", pair)], scene)
}

// Gives these lines to the command on standard input. Each item may hold several.
fn run_job(lines: [Str], options: Str = "") -> CommandResult {
  run_command(options, input: lines.join("\n") + "\n")
}

// What a job with a layout gets. `center` is where it says to check for a motif, if it does.
fn listed(summary: Str, rows: Str, center: Str? = none) -> CommandResult {
  reminder = center.map(place => "\nBefore cutting, check that a motif is centered {place}.")
  stdout = """
    {summary}

    Lay the fabric face up, with its nap running down. Measure from its top left corner
    to the top left corner of each cut. The sizes include the seam allowances.{reminder else ""}

    {rows}

    """
  CommandResult { stdout }
}

// What a job with no layout gets.
fn refused(explanation: Str) -> CommandResult {
  CommandResult { exit_code: 1, stderr: "cutplan: this job has no layout.\n{explanation}\n" }
}

// What a job that can't be read gets.
fn unreadable(message: Str) -> CommandResult {
  CommandResult { exit_code: 2, stderr: "cutplan: {message}\n" }
}

test "prints a cutting list, for a file or standard input" with scenarios {
  rows = """
    panel  across  along  width  length  top faces
    a           0      0     22      32  up
    b          28   2.25     26      26  up
    """
  expected = listed("Length 32, width 70, 61.6% used", rows)
  with_tool(() => {
    expect run_command("pair.job") == expected
    expect run_command(each("", "-"), input: pair) == expected
  })
}

test "a seam is still matched when the comment above it ends with a lone CR" with scenarios {
  job = pair.replace("seam", "# The seams\rseam")
  with_tool(() => { expect run_job([job]) == run_command("pair.job") })
}

test "a panel lies the way its nap demands, though turning it would save most of the roll"
    with scenarios {
  fabric = "fabric width=100 across=1 along=1 repeat=straight"
  panel = "panel a width=100 height=5 allowance=0"
  with_tool(() => {
    expect run_job([fabric, "{panel} nap=right"]).stdout.ends_with("   5     100  right\n")
    expect run_job([fabric, "{panel} nap=left"]).stdout.ends_with("   5     100  left\n")
    expect run_job([fabric, "{panel} nap=up"]).stdout.ends_with(" 100       5  down\n")
  })
}

test "contradicting seams are named, with no layout" with scenarios {
  with_tool(() => {
    expect run_job([pair, "seam b.right@1 a.left@0"]) == refused("""
      These seams contradict each other, and the pattern misses by 0 across and 1 along:
        line 4: seam a.right@0 b.left@0
        line 5: seam b.right@1 a.left@0
      """)
    expect run_job([pair, "seam a.top b.top", "seam b.top b.bottom"]) == refused("""
      The nap changes direction at this seam, so the pattern can't carry on over it:
        line 5: seam a.top b.top
      This seam contradicts itself, and the pattern misses by 0 across and 3 along:
        line 6: seam b.top b.bottom
      """)
  })
}

test "a job that the width can't hold is explained" with scenarios {
  with_tool(() => {
    expect run_job([pair.replace("width=70", "width=25")])
      == refused("With its nap running down, b is cut 26 wide, but the fabric is 25 wide.")
    expect run_job([pair.replace("width=70 across=10", "width=26 across=50")]) == refused("""
      Matching these seams pushes one of a, b off fabric that's 26 wide:
        line 4: seam a.right@0 b.left@0
      """)
  })
}

test "input that can't be read exits with 2" with scenarios {
  with_tool(() => {
    expect run_command("x") == unreadable("\"x\": no such file or folder")
    expect run_job([pair, "seam a.top c.bottom"]) == unreadable("line 5: no panel is named c")
    expect run_command("", input: "") == unreadable("the job has no panels")
    scenarios.write_file("latin.job", [u8(0xe9)])
    expect run_command("latin.job") == unreadable("the job isn't UTF-8 text")
  })
}

// These are all cut 64 by 31.
const upright = "width=60 height=27 nap=down allowance=2"
const upside_down = "width=60 height=27 nap=up allowance=2"
const sideways = "width=27 height=60 nap=left allowance=2"

// A job's first two lines, with a panel that fills the fabric's width.
const full_width = "fabric width=64 across=20 along=30 repeat=straight\npanel a {upright}"

test "a seam that joins two panels at one corner is a mistake in the job" with scenarios {
  (second_panel, seam) = each(
    (upside_down, "a.top@0 b.top@0"),
    (upright, "a.right@27 b.left@0"),
    (sideways, "a.bottom@0 b.right@60"),
    // The nap changes direction here too, and the mistake comes before that contradiction.
    (upright, "a.top@60 b.top@60"),
  )

  with_tool(() => {
    expect run_job([full_width, "panel b {second_panel}", "seam {seam}"])
      == unreadable("line 4: the edges of {seam} share no length, and only meet at a corner")
  })
}

test "a seam whose edges share any length at all is matched, or is a contradiction" with scenarios {
  with_tool(() => {
    expect run_job([full_width, "panel b {upside_down}", "seam a.top@0 b.top@60"]) == listed(
      "Length 64, width 64, 96.9% used",
      """
        panel  across  along  width  length  top faces
        a           0      0     64      31  up
        b           0     33     64      31  down
        """,
    )
    expect run_job([full_width, "panel b {upright}", "seam a.right@27 b.left@0.0001"]) == listed(
      "Length 64.0001, width 64, 96.9% used",
      """
        panel  across    along  width  length  top faces
        b           0        0     64      31  up
        a           0  33.0001     64      31  up
        """,
    )
    expect run_job([full_width, "panel b {sideways}", "seam a.bottom@0 b.right@0"]) == listed(
      "Length 64, width 64, 96.9% used",
      """
        panel  across  along  width  length  top faces
        b           0      0     64      31  left
        a           0     33     64      31  up
        """,
    )
    expect run_job([full_width, "panel b {upright}", "seam a.top@0 b.top@60"]) == refused("""
      The nap changes direction at this seam, so the pattern can't carry on over it:
        line 4: seam a.top@0 b.top@60
      """)
  })
}

test "output that's lost exits with 3, whatever was asked for" with scenarios {
  with_tool(() => {
    process = start_command(each("pair.job", "--svg pair.job", "--help", "-h", "pair.job --help"))
    process.close_output()
    expect process.wait_for_exit(1m) == 3
  })
}

test "draws the cuts and the stitching lines to scale, with the names escaped" with scenarios {
  job = """
    fabric width=80 across=1 along=1 repeat=straight
    panel <a&b> width=20 height=10 nap=right allowance=1 allowance.top=3
    """
  with_tool(() => {
    picture = run_job([job], options: "--svg").stdout
    expect picture.contains(`<rect x="0.0" y="0.0" width="140.0" height="220.0"/>`)
    expect picture.contains(`<rect x="10.0" y="10.0" width="100.0" height="200.0"/>`)
    expect picture.contains("rotate(90)") and picture.contains("&lt;a&amp;b&gt;")
  })
}

test "a name that XML can't hold doesn't spoil the picture" with scenarios {
  job = "{pair}\npanel c\u{fffe}\u{ffff} width=5 height=5 nap=up allowance=0"
  with_tool(() => {
    expect run_job([job], options: "--svg").stdout.contains(">c\u{fffd}\u{fffd}</text>")
  })
}

test "the largest and the smallest numbers stay exact" with scenarios {
  job = """
    fabric width=1000000 across=1000000 along=0.0001 repeat=half-drop
    panel a width=1000000 height=1000000 nap=down allowance=0 allowance.top=1000000
    panel b width=0.0001 height=0.0001 nap=down allowance=0
    seam a.right@0 b.left@0
    """
  with_tool(() => {
    expect run_job([job]).stdout.starts_with("Length 2000000.00015, width 1000000,")
  })
}

test "the fabric's motif figures don't change the list of a job that places no motif"
    with scenarios {
  job = pair.replace("half-drop", "half-drop motif.across=3 motif.along=7")
  with_tool(() => { expect run_job([job]) == run_command("pair.job") })
}

test "the picture stays small, however many motifs it marks" with scenarios {
  job = """
    fabric width=1000000 across=0.0001 along=0.0001 repeat=half-drop motif.across=0 motif.along=0
    panel a width=1000000 height=1000000 nap=down allowance=0
    """
  with_tool(() => {
    picture = run_job([job], options: "--svg").stdout
    expect picture.contains("url(#motifs)") and picture.size < 2000
  })
}

const tall_panel = "panel a width=60 height=50 nap=down allowance=2 allowance.bottom=8"

const sewn_below =
  "{tall_panel}\npanel b width=60 height=20 nap=down allowance=1.5\nseam a.bottom b.top"

test "a motif is centered on a panel, and the bare fabric before it counts" with scenarios {
  fabric = "fabric width=70 across=30 along=40 repeat=straight motif.across=35 motif.along=10"
  rows = """
    panel  across  along  width  length  top faces
    a           3     23     64      60  up
    """
  with_tool(() => {
    expect run_job([fabric, tall_panel, "motif a"])
      == listed("Length 83, width 70, 66.1% used", rows, center: "35 across and 10 along")
  })
}

test "a motif can come from a half-drop's other column" with scenarios {
  fabric = "fabric width=70 across=30 along=40 repeat=half-drop motif.across=5 motif.along=10"
  rows = """
    panel  across  along  width  length  top faces
    a           3     18     64      60  up
    """
  with_tool(() => {
    expect run_job([fabric, tall_panel, "motif a top=10"])
      == listed("Length 78, width 70, 70.3% used", rows, center: "5 across and 10 along")
  })
}

test "a motif is measured on the panel, though that lies sideways" with scenarios {
  fabric = "fabric width=70 across=30 along=40 repeat=straight motif.across=28 motif.along=5"
  rows = """
    panel  across  along  width  length  top faces
    a           4      3     66      54  left
    """
  with_tool(() => {
    expect run_job([
      fabric,
      "panel a width=50 height=60 nap=left allowance=2 allowance.top=4",
      "motif a left=10 top=20",
    ]) == listed("Length 57, width 70, 89.3% used", rows, center: "28 across and 5 along")
  })
}

test "a panel's side-to-side line can lie on any row of a half-drop" with scenarios {
  fabric = "fabric width=64 across=30 along=40 repeat=half-drop motif.across=7 motif.along=35"
  rows = """
    panel  across  along  width  length  top faces
    a           0      3     64      60  up
    """
  with_tool(() => {
    expect run_job([fabric, tall_panel, "motif a left=any top=10"])
      == listed("Length 63, width 64, 95.2% used", rows, center: "7 across and 35 along")
  })
}

test "motifs are placed on two panels with their seam still matched" with scenarios {
  fabric = "fabric width=70 across=30 along=40 repeat=straight motif.across=35 motif.along=30"
  rows = """
    panel  across  along  width  length  top faces
    b         3.5   13.5     63      23  up
    a           3     43     64      60  up
    """
  with_tool(() => {
    expect run_job([fabric, sewn_below, "motif a", "motif b top=any"])
      == listed("Length 103, width 70, 73.4% used", rows, center: "35 across and 30 along")
  })
}

test "motif lines that contradict are named with their seams, and how far they miss"
    with scenarios {
  fabric = "fabric width=70 across=30 along=40 repeat=straight motif.across=35 motif.along=30"
  with_tool(() => {
    expect run_job([fabric, sewn_below, "motif a", "motif b"]) == refused("""
      These lines contradict each other, and the pattern misses by 0 across and 5 along:
        line 5: motif a
        line 4: seam a.bottom b.top
        line 6: motif b
      """)

    // The last line contradicts both of the others, and is shown with the nearer.
    motifs = "motif a\nmotif b top=any\nmotif b left=0.0001 top=15"
    expect run_job([fabric, sewn_below, motifs]) == refused("""
      These lines contradict each other, and the pattern misses by 0.0001 across and 0 along:
        line 6: motif b top=any
        line 7: motif b left=0.0001 top=15
      """)
  })
}

test "a motif that pushes a panel off the fabric is named, after any contradiction" with scenarios {
  fabric = "fabric width=70 across=30 along=40 repeat=straight motif.across=20 motif.along=10"
  narrow = "panel c width=10 height=10 nap=down allowance=0\nseam c.bottom a.top"
  with_tool(() => {
    expect run_job([fabric, tall_panel, "motif a"]) == refused("""
      Placing this motif pushes a off fabric that's 70 wide:
        line 3: motif a
      """)
    expect run_job([fabric, tall_panel, narrow, "motif c top=any"]) == refused("""
      Placing this motif pushes a off fabric that's 70 wide:
        line 5: motif c top=any
        line 4: seam c.bottom a.top
      """)

    too_wide = "panel b width=99 height=1 nap=down allowance=0"
    expect run_job([fabric, tall_panel, too_wide, "motif a", "motif a left=any top=4"])
      == refused("""
        These lines contradict each other, and the pattern misses by 0 across and 19 along:
          line 4: motif a
          line 5: motif a left=any top=4
        """)
  })
}

test "a motif line needs the fabric to say where its motifs are" with scenarios {
  message = "a motif line needs motif.across= and motif.along= on the fabric line"
  with_tool(() => {
    expect run_job(["fabric width=70 across=30 along=40 repeat=straight", tall_panel, "motif a"])
      == unreadable("line 3: {message}")
  })
}

// A fabric line that still needs its width.
const straight = "fabric across=20 along=30 repeat=straight"

test "a gap between cuts counts in the length, but not in their sizes or the share used"
    with scenarios {
  (gap, along, length, percent) = each((1, 32, "56", "98.2"), (0, 31, "55", "100.0"))
  panels = "panel a {upright}\npanel b width=60 height=20 nap=down allowance=2"
  rows = """
    panel  across  along  width  length  top faces
    a           0      0     64      31  up
    b           0     {along}     64      24  up
    """
  with_tool(() => {
    expect run_job(["{straight} width=64 gap={gap}", panels])
      == listed("Length {length}, width 64, {percent}% used", rows)
  })
}

test "cuts lie side by side for just as long as the gap fits between them" with scenarios {
  panels = """
    panel a width=30 height=27 nap=down allowance=2
    panel b width=26 height=27 nap=down allowance=2
    """
  side_by_side = """
    panel  across  along  width  length  top faces
    a           0      0     34      31  up
    b          35      0     30      31  up
    """
  end_to_end = """
    panel  across    along  width  length  top faces
    a           0        0     34      31  up
    b           0  32.0001     30      31  up
    """
  with_tool(() => {
    expect run_job(["{straight} width=65 gap=1", panels])
      == listed("Length 31, width 65, 98.5% used", side_by_side)
    expect run_job(["{straight} width=65 gap=1.0001", panels])
      == listed("Length 63.0001, width 65, 48.4% used", end_to_end)
  })
}

test "no gap is left at the fabric's sides or ends" with scenarios {
  rows = """
    panel  across  along  width  length  top faces
    a           0      0     64      31  up
    """
  with_tool(() => {
    expect run_job(["{straight} width=64 gap=100", "panel a {upright}"])
      == listed("Length 31, width 64, 100.0% used", rows)
  })
}

test "the gap is the same whichever way a panel lies" with scenarios {
  panels = """
    panel a {upright}
    panel b width=20 height=60 nap=left allowance=2
    panel c width=60 height=10 nap=up allowance=2
    """
  rows = """
    panel  across  along  width  length  top faces
    a           0      0     64      31  up
    b           0  31.25     64      24  left
    c           0   55.5     64      14  down
    """
  with_tool(() => {
    expect run_job(["{straight} width=64 gap=0.25", panels])
      == listed("Length 69.5, width 64, 99.3% used", rows)
  })
}

test "a gap that's a bad number or is given twice is a mistake in the job" with scenarios {
  rule = "gap must be a number from 0 to 1000000 with at most 4 decimal places"
  (gap, message) = each(("gap=-1", "{rule}, not \"-1\""), ("gap=1 gap=2", "gap is given twice"))
  with_tool(() => {
    expect run_job(["{straight} width=64 {gap}", "panel a {upright}"])
      == unreadable("line 1: {message}")
  })
}

test "the widest gap stays exact on the widest fabric" with scenarios {
  fabric = "{straight} width=1000000 gap=1000000"
  with_tool(() => {
    list = run_job([fabric, "panel a {upright}", "panel b {upright}"]).stdout
    expect list.starts_with("Length 1000062, width 1000000,")
  })
}

// Matching leaves 6 between these cuts when they're side by side, and the next match is 10 further.
test "a matched cut stays put if it has room for the gap, and else moves to the next match"
    with scenarios {
  with_tool(() => {
    expect run_job([pair.replace("fabric", "fabric gap=6")]) == run_command("pair.job")
    expect run_job([pair.replace("fabric", "fabric gap=6.0001")]).stdout.ends_with("""
      a           0      0     22      32  up
      b          38    6.5     26      26  up

      """)
  })
}

fn length_of(job: Str) -> Text {
  summary = run_job([job]).stdout.cut(',').0
  summary.strip_prefix("Length ") else panic("the job has no layout")
}

test "joined cuts don't sit further along than they need to" with scenarios {
  set_time_limit(120s)
  job = """
    fabric width=137 across=10 along=64 repeat=half-drop gap=1
    panel p0 width=47 height=51 nap=down allowance=1
    panel p1 width=118 height=48 nap=down allowance=2
    panel p2 width=45 height=50 nap=down allowance=1
    panel p3 width=43 height=46 nap=down allowance=2
    panel p4 width=91 height=66 nap=down allowance=2
    seam p1.bottom p2.top
    seam p2.bottom p3.top
    seam p3.right p4.left
    """
  with_tool(() => { expect length_of(job) == "232" })
}

test "a small job is as short with its naps down as with them up" with scenarios {
  set_time_limit(120s)
  job = """
    fabric width=137 across=45 along=45 repeat=half-drop gap=1
    panel p0 width=18 height=144 nap=down allowance=1.5
    panel p1 width=53 height=27 nap=down allowance=1.5
    panel p2 width=25 height=56 nap=down allowance=1
    panel p3 width=55 height=77 nap=down allowance=2
    panel p4 width=109 height=128 nap=down allowance=1.5
    seam p0.right p1.left
    seam p1.bottom p2.top
    """
  with_tool(() => {
    expect length_of(job.replace("nap=down", each("nap=up", "nap=down"))) == "224.5"
  })
}

test "two pairs of joined panels interlock, whichever way their naps run" with scenarios {
  job = """
    fabric width=64 across=20 along=64 repeat=straight gap=1
    panel a width=60 height=31 nap=down allowance=2
    panel b width=60 height=47 nap=down allowance=2
    panel c width=60 height=43 nap=down allowance=2
    panel d width=60 height=60 nap=down allowance=2
    seam a.bottom b.top
    seam c.bottom d.top
    """
  naps_down = """
    panel  across  along  width  length  top faces
    a           0      0     64      35  up
    c           0     40     64      47  up
    b           0     95     64      51  up
    d           0    147     64      64  up
    """
  naps_up = """
    panel  across  along  width  length  top faces
    d           0      0     64      64  down
    b           0     65     64      51  down
    c           0    124     64      47  down
    a           0    176     64      35  down
    """
  (nap, rows) = each(("nap=down", naps_down), ("nap=up", naps_up))
  with_tool(() => {
    expect run_job([job.replace("nap=down", nap)])
      == listed("Length 211, width 64, 93.4% used", rows)
  })
}

const motif_fabric =
  "fabric width=137 across=20 along=30 repeat=straight motif.across=10 motif.along=10"

// This panel is one repeat wide, so a row of them can each have a motif in the middle.
const square = "width=20 height=20 nap=down allowance=1"

const row_of_four = """
  {motif_fabric}
  panel p0 {square}
  panel p1 {square}
  panel p2 {square}
  panel p3 {square}
  seam p0.right p1.left
  seam p1.right p2.left
  seam p2.right p3.left
  """

test "one wrong motif line is reported once, and the other lines that it stops are listed"
    with scenarios {
  with_tool(() => {
    expect run_job([row_of_four, "motif p0 left=9", "motif p1", "motif p2", "motif p3"])
      == refused("""
        These lines contradict each other, and the pattern misses by 1 across and 0 along:
          line 9: motif p0 left=9
          line 6: seam p0.right p1.left
          line 10: motif p1
        These motif lines can't be placed either, perhaps for the same reason:
          line 11: motif p2
          line 12: motif p3
        """)
  })
}

test "a wrong width between motif lines is reported once" with scenarios {
  row = """
    {motif_fabric}
    panel p0 {square}
    panel p1 {square}
    panel p2 width=21 height=20 nap=down allowance=1
    panel p3 {square}
    panel p4 {square}
    seam p0.right p1.left
    seam p1.right p2.left
    seam p2.right p3.left
    seam p3.right p4.left
    """
  with_tool(() => {
    expect run_job([row, "motif p0", "motif p1", "motif p3", "motif p4"]) == refused("""
      These lines contradict each other, and the pattern misses by 1 across and 0 along:
        line 12: motif p1
        line 8: seam p1.right p2.left
        line 9: seam p2.right p3.left
        line 13: motif p3
      These motif lines can't be placed either, perhaps for the same reason:
        line 14: motif p4
      """)
  })
}

test "the motif lines that are only listed come after all of the reports" with scenarios {
  two_rows = """
    {motif_fabric}
    panel p0 {square}
    panel p1 {square}
    panel p2 {square}
    panel p3 {square}
    panel p4 {square}
    seam p0.right p1.left
    seam p1.right p2.left
    seam p3.right p4.left
    """
  motifs = "motif p0 left=9\nmotif p1\nmotif p2\nmotif p3 left=9\nmotif p4"
  with_tool(() => {
    expect run_job([two_rows, motifs]) == refused("""
      These lines contradict each other, and the pattern misses by 1 across and 0 along:
        line 10: motif p0 left=9
        line 7: seam p0.right p1.left
        line 11: motif p1
      These lines contradict each other, and the pattern misses by 1 across and 0 along:
        line 13: motif p3 left=9
        line 9: seam p3.right p4.left
        line 14: motif p4
      These motif lines can't be placed either, perhaps for the same reason:
        line 12: motif p2
      """)
  })
}

test "contradictions that share no line are each given in full, with no list" with scenarios {
  with_tool(() => {
    expect run_job([row_of_four, "motif p0", "motif p1 left=9", "motif p2", "motif p3 left=8"])
      == refused("""
        These lines contradict each other, and the pattern misses by 1 across and 0 along:
          line 9: motif p0
          line 6: seam p0.right p1.left
          line 10: motif p1 left=9
        These lines contradict each other, and the pattern misses by 2 across and 0 along:
          line 11: motif p2
          line 8: seam p2.right p3.left
          line 12: motif p3 left=8
        """)
  })
}

// A tree of panels, with a few seams that can't be matched and many motif lines that disagree.
fn tangled_job(seed: Int) -> Text {
  var rng = random.new(seed), lines = List<Text>()
  for at in 0..rng.between(2, 12) {
    lines.push("panel p{at} width=20 height=30 nap=down allowance=1")
    if at > 0 and rng.chance(0.9) { lines.push("seam p{rng.below(at)}.right p{at}.left") }
    if at > 0 and rng.chance(0.1) { lines.push("seam p{rng.below(at)}.bottom@0 p{at}.top@1") }
    if rng.chance(0.05) { lines.push("seam p{at}.top p{at}.top") }
    for _ in 0..rng.below(3) {
      lines.push("motif p{at} {["left=9", "top=any", "left=any top=3", "top=15"][rng.below(4)]}")
    }
  }

  rng.shuffle(edit lines)
  "{motif_fabric}\n{lines.join("\n")}"
}

// Strikes out reports as a reader would, going only by the lines that they print.
fn without_repeats(reports: [Text]) -> Text {
  var kept = List<Text>(), seen = Set<Text>(), listed_lines = List<Text>()
  for text in reports {
    named = text.lines()[1..].map(line => "{line}")
    if not text.starts_with("These lines contradict") {
      kept.push(text)
    } else if named.any(line => seen.has(line)) {
      listed_lines.push(named[named.size - 1])
    } else {
      kept.push(text)
      seen.extend(named)
    }
  }

  if not listed_lines.is_empty() {
    kept.push("These motif lines can't be placed either, perhaps for the same reason:")
    kept.append(
      listed_lines.sorted_by(
        line => line.cut(':').0.trim_prefix("  line ").to_int() else panic("it has a number")
      )
    )
  }

  kept.join("\n")
}

test "no line is in two reports of motif lines, and each that can't be placed is still named"
    with scenarios {
  with_tool(() => {
    var lists = 0
    for seed in 0..300 {
      text = tangled_job(seed)
      job = job_file.read(text)
      _ = pieces.Pieces(job) catch refusal {
        expected = without_repeats(refusal.conflicts.map(conflict => report.explain(job, conflict)))
        expect run_job([text]) == refused(expected)
        if expected.contains("either") { lists += 1 }
        continue
      }
    }

    expect lists >= 100
  })
}
