// Placing a motif on a panel.
import server/scenarios { run_command }
import ../main { with_tool }
import ./helpers { listed, pair, run_job, sewn_below, tall_panel, unreadable }

with scenarios

test "a motif is centered on a panel, and the bare fabric before it counts" {
  fabric = "fabric width=70 across=30 along=40 repeat=straight motif.across=35 motif.along=10"
  rows = """
    panel  across  along  width  length  top faces
    a           3     23     64      60  up
    """
  with_tool(() => {
    expect run_job([fabric, tall_panel, "motif a"])
      == listed("Length 83, width 70, 66.1% used", rows, center: "35 across and 10 along")
  })
}

test "a motif can come from a half-drop's other column" {
  fabric = "fabric width=70 across=30 along=40 repeat=half-drop motif.across=5 motif.along=10"
  rows = """
    panel  across  along  width  length  top faces
    a           3     18     64      60  up
    """
  with_tool(() => {
    expect run_job([fabric, tall_panel, "motif a top=10"])
      == listed("Length 78, width 70, 70.3% used", rows, center: "5 across and 10 along")
  })
}

test "a motif is measured on the panel, though that lies sideways" {
  fabric = "fabric width=70 across=30 along=40 repeat=straight motif.across=28 motif.along=5"
  rows = """
    panel  across  along  width  length  top faces
    a           4      3     66      54  left
    """
  with_tool(() => {
    expect run_job([
      fabric,
      "panel a width=50 height=60 nap=left allowance=2 allowance.top=4",
      "motif a left=10 top=20",
    ]) == listed("Length 57, width 70, 89.3% used", rows, center: "28 across and 5 along")
  })
}

test "a panel's side-to-side line can lie on any row of a half-drop" {
  fabric = "fabric width=64 across=30 along=40 repeat=half-drop motif.across=7 motif.along=35"
  rows = """
    panel  across  along  width  length  top faces
    a           0      3     64      60  up
    """
  with_tool(() => {
    expect run_job([fabric, tall_panel, "motif a left=any top=10"])
      == listed("Length 63, width 64, 95.2% used", rows, center: "7 across and 35 along")
  })
}

test "motifs are placed on two panels with their seam still matched" {
  fabric = "fabric width=70 across=30 along=40 repeat=straight motif.across=35 motif.along=30"
  rows = """
    panel  across  along  width  length  top faces
    b         3.5   13.5     63      23  up
    a           3     43     64      60  up
    """
  with_tool(() => {
    expect run_job([fabric, sewn_below, "motif a", "motif b top=any"])
      == listed("Length 103, width 70, 73.4% used", rows, center: "35 across and 30 along")
  })
}

test "a motif line needs the fabric to say where its motifs are" {
  message = "a motif line needs motif.across= and motif.along= on the fabric line"
  with_tool(() => {
    expect run_job(["fabric width=70 across=30 along=40 repeat=straight", tall_panel, "motif a"])
      == unreadable("line 3: {message}")
  })
}

test "the fabric's motif figures don't change the list of a job that places no motif" {
  job = pair.replace("half-drop", "half-drop motif.across=3 motif.along=7")
  with_tool(() => { expect run_job([job]) == run_command("pair.job") })
}
