// Leaving a gap between cuts for the blade.
import server/scenarios { run_command }
import ../main { with_tool }
import ./helpers { listed, pair, run_job, unreadable, upright }

with scenarios

// A fabric line that still needs its width.
const straight = "fabric across=20 along=30 repeat=straight"

test "a gap between cuts counts in the length, but not in their sizes or the share used" {
  (gap, along, length, percent) = each((1, 32, "56", "98.2"), (0, 31, "55", "100.0"))
  panels = "panel a {upright}\npanel b width=60 height=20 nap=down allowance=2"
  rows = """
    panel  across  along  width  length  top faces
    a           0      0     64      31  up
    b           0     {along}     64      24  up
    """
  with_tool(() => {
    expect run_job(["{straight} width=64 gap={gap}", panels])
      == listed("Length {length}, width 64, {percent}% used", rows)
  })
}

test "cuts lie side by side for just as long as the gap fits between them" {
  panels = """
    panel a width=30 height=27 nap=down allowance=2
    panel b width=26 height=27 nap=down allowance=2
    """
  side_by_side = """
    panel  across  along  width  length  top faces
    a           0      0     34      31  up
    b          35      0     30      31  up
    """
  end_to_end = """
    panel  across    along  width  length  top faces
    a           0        0     34      31  up
    b           0  32.0001     30      31  up
    """
  with_tool(() => {
    expect run_job(["{straight} width=65 gap=1", panels])
      == listed("Length 31, width 65, 98.5% used", side_by_side)
    expect run_job(["{straight} width=65 gap=1.0001", panels])
      == listed("Length 63.0001, width 65, 48.4% used", end_to_end)
  })
}

test "no gap is left at the fabric's sides or ends" {
  rows = """
    panel  across  along  width  length  top faces
    a           0      0     64      31  up
    """
  with_tool(() => {
    expect run_job(["{straight} width=64 gap=100", "panel a {upright}"])
      == listed("Length 31, width 64, 100.0% used", rows)
  })
}

test "the gap is the same whichever way a panel lies" {
  panels = """
    panel a {upright}
    panel b width=20 height=60 nap=left allowance=2
    panel c width=60 height=10 nap=up allowance=2
    """
  rows = """
    panel  across  along  width  length  top faces
    a           0      0     64      31  up
    b           0  31.25     64      24  left
    c           0   55.5     64      14  down
    """
  with_tool(() => {
    expect run_job(["{straight} width=64 gap=0.25", panels])
      == listed("Length 69.5, width 64, 99.3% used", rows)
  })
}

// Matching leaves 6 between these cuts when they're side by side, and the next match is 10 further.
test "a matched cut stays put if it has room for the gap, and else moves to the next match" {
  with_tool(() => {
    expect run_job([pair.replace("fabric", "fabric gap=6")]) == run_command("pair.job")
    expect run_job([pair.replace("fabric", "fabric gap=6.0001")]).stdout.ends_with("""
      a           0      0     22      32  up
      b          38    6.5     26      26  up

      """)
  })
}

test "the widest gap stays exact on the widest fabric" {
  fabric = "{straight} width=1000000 gap=1000000"
  with_tool(() => {
    list = run_job([fabric, "panel a {upright}", "panel b {upright}"]).stdout
    expect list.starts_with("Length 1000062, width 1000000,")
  })
}

test "a gap that's a bad number or is given twice is a mistake in the job" {
  rule = "gap must be a number from 0 to 1000000 with at most 4 decimal places"
  (gap, message) = each(("gap=-1", "{rule}, not \"-1\""), ("gap=1 gap=2", "gap is given twice"))
  with_tool(() => {
    expect run_job(["{straight} width=64 {gap}", "panel a {upright}"])
      == unreadable("line 1: {message}")
  })
}
