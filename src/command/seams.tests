// The nap, and which seams can be matched.
import server/scenarios
import ../main { with_tool }
import ./helpers { listed, pair, refused, run_job, sideways, unreadable, upright, upside_down }

with scenarios

// A job's first two lines, with a panel that fills the fabric's width.
const full_width = "fabric width=64 across=20 along=30 repeat=straight\npanel a {upright}"

test "a panel lies the way its nap demands, though turning it would save most of the roll" {
  fabric = "fabric width=100 across=1 along=1 repeat=straight"
  panel = "panel a width=100 height=5 allowance=0"
  with_tool(() => {
    expect run_job([fabric, "{panel} nap=right"]).stdout.ends_with("   5     100  right\n")
    expect run_job([fabric, "{panel} nap=left"]).stdout.ends_with("   5     100  left\n")
    expect run_job([fabric, "{panel} nap=up"]).stdout.ends_with(" 100       5  down\n")
  })
}

test "a seam that joins two panels at one corner is a mistake in the job" {
  (second_panel, seam) = each(
    (upside_down, "a.top@0 b.top@0"),
    (upright, "a.right@27 b.left@0"),
    (sideways, "a.bottom@0 b.right@60"),
    // The nap changes direction here too, and the mistake comes before that contradiction.
    (upright, "a.top@60 b.top@60"),
  )

  with_tool(() => {
    expect run_job([full_width, "panel b {second_panel}", "seam {seam}"])
      == unreadable("line 4: the edges of {seam} share no length, and only meet at a corner")
  })
}

test "a seam whose edges share any length at all is matched, or is a contradiction" {
  with_tool(() => {
    expect run_job([full_width, "panel b {upside_down}", "seam a.top@0 b.top@60"]) == listed(
      "Length 64, width 64, 96.9% used",
      """
        panel  across  along  width  length  top faces
        a           0      0     64      31  up
        b           0     33     64      31  down
        """,
    )
    expect run_job([full_width, "panel b {upright}", "seam a.right@27 b.left@0.0001"]) == listed(
      "Length 64.0001, width 64, 96.9% used",
      """
        panel  across    along  width  length  top faces
        b           0        0     64      31  up
        a           0  33.0001     64      31  up
        """,
    )
    expect run_job([full_width, "panel b {sideways}", "seam a.bottom@0 b.right@0"]) == listed(
      "Length 64, width 64, 96.9% used",
      """
        panel  across  along  width  length  top faces
        b           0      0     64      31  left
        a           0     33     64      31  up
        """,
    )
    expect run_job([full_width, "panel b {upright}", "seam a.top@0 b.top@60"]) == refused("""
      The nap changes direction at this seam, so the pattern can't carry on over it:
        line 4: seam a.top@0 b.top@60
      """)
  })
}
