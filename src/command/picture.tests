// The picture that --svg draws.
import server/scenarios { CommandResult }
import ../main { with_tool }
import ./helpers { pair, run_job }

with scenarios

test "the picture has a title, the fabric, each cut and the motifs' marks" {
  job = """
    fabric width=80 across=20 along=30 repeat=half-drop motif.across=12 motif.along=11
    panel seat width=20 height=10 nap=right allowance=1 allowance.top=3
    motif seat
    """
  picture = """
    <svg xmlns="http://www.w3.org/2000/svg" width="840" height="290" viewBox="0 0 840 290" font-family="sans-serif">
    <rect width="100%" height="100%" fill="white"/>
    <text x="20" y="32" font-size="18">Length 22, width 80, 17.5% used. The nap runs down the page.</text>
    <g transform="translate(20 50)" text-anchor="middle">
    <g fill="#c9c4b8"><rect x="0.0" y="0.0" width="800.0" height="220.0"/></g>
    <g fill="#fdf6e3" stroke="#222"><rect x="60.0" y="0.0" width="140.0" height="220.0"/></g>
    <g fill="none" stroke="#b03a2e" stroke-dasharray="5 4"><rect x="70.0" y="10.0" width="100.0" height="200.0"/></g>
    <text dy="0.35em" font-size="20.0" transform="translate(120.0 110.0) rotate(90)">seat</text>
    <pattern id="motifs" patternUnits="userSpaceOnUse" x="20" y="35" width="400" height="300" fill="#1f6fb2">
    <ellipse cx="100" cy="75" rx="4" ry="4"/>
    <ellipse cx="300" cy="225" rx="4" ry="4"/>
    </pattern>
    <g fill="url(#motifs)" fill-opacity="0.7"><rect x="0.0" y="0.0" width="800.0" height="220.0"/></g>
    </g>
    </svg>

    """
  with_tool(() => {
    expect run_job([job], options: "--svg") == CommandResult { stdout: picture }
  })
}

test "draws the cuts and the stitching lines to scale, with the names escaped" {
  job = """
    fabric width=80 across=1 along=1 repeat=straight
    panel <a&b> width=20 height=10 nap=right allowance=1 allowance.top=3
    """
  with_tool(() => {
    picture = run_job([job], options: "--svg").stdout
    expect picture.contains(`<rect x="0.0" y="0.0" width="140.0" height="220.0"/>`)
    expect picture.contains(`<rect x="10.0" y="10.0" width="100.0" height="200.0"/>`)
    expect picture.contains("rotate(90)") and picture.contains("&lt;a&amp;b&gt;")
  })
}

test "a name that XML can't hold doesn't spoil the picture" {
  job = "{pair}\npanel c\u{fffe}\u{ffff} width=5 height=5 nap=up allowance=0"
  with_tool(() => {
    expect run_job([job], options: "--svg").stdout.contains(">c\u{fffd}\u{fffd}</text>")
  })
}

test "the picture stays small, however many motifs it marks" {
  job = """
    fabric width=1000000 across=0.0001 along=0.0001 repeat=half-drop motif.across=0 motif.along=0
    panel a width=1000000 height=1000000 nap=down allowance=0
    """
  with_tool(() => {
    picture = run_job([job], options: "--svg").stdout
    expect picture.contains("url(#motifs)") and picture.size < 2000
  })
}
