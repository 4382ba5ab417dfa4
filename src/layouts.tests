import ./helpers { point_in_units, ticks }
import ./job_file

// The cuts are 22 by 22 and 26 by 26.
const pair = """
  fabric width=70 across=10 along=8 repeat=half-drop
  panel a width=20 height=20 nap=down allowance=1
  panel b width=20 height=20 nap=down allowance=3
  seam a.right b.left
  """

fn square(x: Int, y: Int, size: Int, turn: Turn = :upright) -> Cut {
  Cut { area: Rect.at(point_in_units(x, y), point_in_units(size, size)), turn }
}

fn accepts(second: Cut, length: Int = 100, job: Str = pair) -> Bool {
  layout = Layout { cuts: [square(0, 2, 22), second], length: ticks(length) }
  is_sound(job_file.read(job), layout)
}

test "the pattern has to meet at the stitching lines, and not at the cut edges" {
  expect accepts(square(38, 0, 26))
  expect not accepts(square(42, 2, 26))
}

test "a neighboring column of a half-drop matches half a repeat along" {
  expect accepts(square(28, 4, 26))
  expect not accepts(square(28, 0, 26))
  expect accepts(square(28, 0, 26), job: pair.replace("half-drop", "straight"))
}

test "a matched panel is refused if it overlaps or hangs off the fabric" {
  expect accepts(square(18, 24, 26))
  expect not accepts(
    each(square(18, 16, 26), square(48, 4, 26), square(-2, 24, 26), square(28, -4, 26))
  )
  expect accepts(square(38, 0, 26), length: 26)
  expect not accepts(square(38, 0, 26), length: 25)
}

test "a panel is refused if it's turned, the wrong size or missing" {
  expect not accepts(square(38, 0, 26, each(:quarter, :half, :three_quarters)))
  expect not accepts(square(38, 0, 25))
  expect not accepts(square(38, 0, 26), job: "{pair}\npanel c width=1 height=1 nap=up allowance=0")
}

test "marks that line up aren't enough if the pattern runs opposite ways" {
  expect not accepts(square(38, 0, 26), job: pair.replace("b.left", "b.right"))
}

// Returns true if a cut at (x, y) is far enough from one at (13, 13). Both are 10 by 10, on fabric
// that's 36 by 36.
fn leaves_gap(gap: Str, x: Int, y: Int) -> Bool {
  job = job_file.read("""
    fabric width=36 across=10 along=8 repeat=straight gap={gap}
    panel a width=8 height=8 nap=down allowance=1
    panel b width=8 height=8 nap=down allowance=1
    """)
  layout = Layout { cuts: [square(13, 13, 10), square(x, y, 10)], length: ticks(36) }
  is_sound(job, layout)
}

test "cuts need the whole gap between them on any side, and none at the fabric's edges" {
  (x, y) = each((0, 13), (26, 13), (13, 0), (13, 26))
  expect leaves_gap("3", x, y) and not leaves_gap("3.0001", x, y)
}

test "cuts that lie corner to corner need the gap across or along, and not on the diagonal" {
  expect leaves_gap("3", 26, 23) and leaves_gap("3", 23, 26)
  expect not leaves_gap("4", 26, 26)
}

// Returns true if a cut at (x, y) suits a motif line. One motif is centered at (20, 30).
fn places(nap: Str, left: Int?, top: Int?, x: Int, y: Int) -> Bool {
  plain = job_file.read("""
    fabric width=99 across=10 along=8 repeat=half-drop motif.across=20 motif.along=30
    panel a width=20 height=20 nap={nap} allowance=1 allowance.left=3 allowance.bottom=3
    """)
  motif = Motif { panel: 0, left: left.map(ticks), top: top.map(ticks), line: 3, text: "" }
  cut = square(x, y, 24, plain.panels[0].nap.turn)
  is_sound(Job { ..plain, motifs: [motif] }, Layout { cuts: [cut], length: ticks(99) })
}

test "a motif is measured from the finished edges, with the panel's own top at the top" {
  (nap, x, y) = each(("down", 15, 23), ("up", 1, 13), ("right", 3, 25), ("left", 13, 11))
  expect places(nap, 2, 6, x, y) and places(nap, 2, 6, x + 10, y + 4)
  expect not places(nap, 2, 6, x + 10, y) and not places(nap, 2, 6, x + 1, y)
}

test "a line through motifs leaves its panel free to slide along that line" {
  expect places("down", 2, none, 15, 1) and not places("down", 2, none, 16, 23)
  expect places("down", none, 6, 1, 27) and not places("down", none, 6, 15, 24)
  expect places("left", 2, none, 1, 15) and not places("left", 2, none, 13, 12)
  expect places("left", none, 6, 13, 1) and not places("left", none, 6, 14, 11)
}
