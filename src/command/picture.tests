// The picture that --svg draws.
import server/scenarios
import ../main { with_tool }
import ./helpers { pair, run_job }

with scenarios

test "draws the cuts and the stitching lines to scale, with the names escaped" {
  job = """
    fabric width=80 across=1 along=1 repeat=straight
    panel <a&b> width=20 height=10 nap=right allowance=1 allowance.top=3
    """
  with_tool(() => {
    picture = run_job([job], options: "--svg").stdout
    expect picture.contains(`<rect x="0.0" y="0.0" width="140.0" height="220.0"/>`)
    expect picture.contains(`<rect x="10.0" y="10.0" width="100.0" height="200.0"/>`)
    expect picture.contains("rotate(90)") and picture.contains("&lt;a&amp;b&gt;")
  })
}

test "a name that XML can't hold doesn't spoil the picture" {
  job = "{pair}\npanel c\u{fffe}\u{ffff} width=5 height=5 nap=up allowance=0"
  with_tool(() => {
    expect run_job([job], options: "--svg").stdout.contains(">c\u{fffd}\u{fffd}</text>")
  })
}

test "the picture stays small, however many motifs it marks" {
  job = """
    fabric width=1000000 across=0.0001 along=0.0001 repeat=half-drop motif.across=0 motif.along=0
    panel a width=1000000 height=1000000 nap=down allowance=0
    """
  with_tool(() => {
    picture = run_job([job], options: "--svg").stdout
    expect picture.contains("url(#motifs)") and picture.size < 2000
  })
}
