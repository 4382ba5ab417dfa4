// What's said of a job that has no layout.
import server/scenarios
import ../main { with_tool }
import ./helpers { pair, refused, run_job, sewn_below, tall_panel }

with scenarios

test "contradicting seams are named, with no layout" {
  with_tool(() => {
    expect run_job([pair, "seam b.right@1 a.left@0"]) == refused("""
      These seams contradict each other, and the pattern misses by 0 across and 1 along:
        line 4: seam a.right@0 b.left@0
        line 5: seam b.right@1 a.left@0
      """)
    expect run_job([pair, "seam a.top b.top", "seam b.top b.bottom"]) == refused("""
      The nap changes direction at this seam, so the pattern can't carry on over it:
        line 5: seam a.top b.top
      This seam contradicts itself, and the pattern misses by 0 across and 3 along:
        line 6: seam b.top b.bottom
      """)
  })
}

test "a loop of seams is measured between the stitching lines, whatever the allowances" {
  job = """
    fabric width=64 across=20 along=30 repeat=straight
    panel a width=30 height=10 nap=down allowance=1
    panel b width=33 height=10 nap=down allowance=2
    seam a.right b.left
    seam b.right a.left
    """
  with_tool(() => {
    expect run_job([job]) == refused("""
      These seams contradict each other, and the pattern misses by 3 across and 0 along:
        line 4: seam a.right b.left
        line 5: seam b.right a.left
      """)
  })
}

test "a job that the width can't hold is explained" {
  with_tool(() => {
    expect run_job([pair.replace("width=70", "width=25")])
      == refused("With its nap running down, b is cut 26 wide, but the fabric is 25 wide.")
    expect run_job([pair.replace("width=70 across=10", "width=26 across=50")]) == refused("""
      Matching these seams pushes one of a, b off fabric that's 26 wide:
        line 4: seam a.right@0 b.left@0
      """)
  })
}

test "the widths that a refusal gives don't take in the gap" {
  too_wide = """
    fabric width=64 across=20 along=30 repeat=straight gap=1
    panel a width=20 height=61 nap=left allowance=2
    """
  crowded = """
    fabric width=109 across=50 along=20 repeat=straight gap=2
    panel a width=100 height=10 nap=down allowance=0
    panel strip width=10 height=10 nap=down allowance=0
    panel b width=100 height=10 nap=down allowance=0
    seam a.right strip.left
    seam strip.right b.left
    """
  with_tool(() => {
    expect run_job([too_wide])
      == refused("With its nap running left, a is cut 65 wide, but the fabric is 64 wide.")
    expect run_job([crowded]) == refused("""
      Matching these seams pushes one of a, b off fabric that's 109 wide:
        line 5: seam a.right strip.left
        line 6: seam strip.right b.left
      """)
  })
}

test "motif lines that contradict are named with their seams, and how far they miss" {
  fabric = "fabric width=70 across=30 along=40 repeat=straight motif.across=35 motif.along=30"
  with_tool(() => {
    expect run_job([fabric, sewn_below, "motif a", "motif b"]) == refused("""
      These lines contradict each other, and the pattern misses by 0 across and 5 along:
        line 5: motif a
        line 4: seam a.bottom b.top
        line 6: motif b
      """)

    // The last line contradicts both of the others, and is shown with the nearer.
    motifs = "motif a\nmotif b top=any\nmotif b left=0.0001 top=15"
    expect run_job([fabric, sewn_below, motifs]) == refused("""
      These lines contradict each other, and the pattern misses by 0.0001 across and 0 along:
        line 6: motif b top=any
        line 7: motif b left=0.0001 top=15
      """)
  })
}

test "a motif that pushes a panel off the fabric is named, after any contradiction" {
  fabric = "fabric width=70 across=30 along=40 repeat=straight motif.across=20 motif.along=10"
  narrow = "panel c width=10 height=10 nap=down allowance=0\nseam c.bottom a.top"
  with_tool(() => {
    expect run_job([fabric, tall_panel, "motif a"]) == refused("""
      Placing this motif pushes a off fabric that's 70 wide:
        line 3: motif a
      """)
    expect run_job([fabric, tall_panel, narrow, "motif c top=any"]) == refused("""
      Placing this motif pushes a off fabric that's 70 wide:
        line 5: motif c top=any
        line 4: seam c.bottom a.top
      """)

    too_wide = "panel b width=99 height=1 nap=down allowance=0"
    expect run_job([fabric, tall_panel, too_wide, "motif a", "motif a left=any top=4"])
      == refused("""
        These lines contradict each other, and the pattern misses by 0 across and 19 along:
          line 4: motif a
          line 5: motif a left=any top=4
        """)
  })
}
