import ./helpers { point_in_units }
import ./job_file

// Four sides of a box, which are 30 wide apart from the last, and an open seam between d and a.
fn box(repeat: Str, last_width: Int, more: Str) -> Job {
  job_file.read("""
    fabric width=140 across=20 along=16 repeat={repeat}
    panel a width=30 height=10 nap=down allowance=1
    panel b width=30 height=10 nap=down allowance=3
    panel c width=30 height=10 nap=down allowance=1
    panel d width={last_width} height=10 nap=down allowance=1
    panel lid width=30 height=30 nap=up allowance=1
    seam a.right b.left
    seam c.left b.right
    seam c.right d.left
    {more}
    """)
}

test "phases follow the stitching lines, whichever way a seam is written" {
  matches = match_pattern(box("straight", 30, ""))
  expect matches.groups == [[0, 1, 2, 3], [4]]
  expect matches.phases == [
    point_in_units(0, 0),
    point_in_units(8, 14),
    point_in_units(0, 0),
    point_in_units(10, 0),
    point_in_units(0, 0),
  ]
  expect match_pattern(box("half-drop", 30, "")).phases[..4]
    == [point_in_units(0, 0), point_in_units(8, 6), point_in_units(0, 8), point_in_units(10, 0)]
}

test "a loop closes only after a whole number of repeats" {
  expect match_pattern(box(each("straight", "half-drop"), 30, "seam d.right a.left")).groups.size
    == 2
  expect match_pattern(box("straight", 33, "seam d.right a.left")) fails NoLayout {
    conflicts: [:open_loop([0, 1, 2, 3], point_in_units(3, 0))],
  }
}

test "a half-drop loop needs an even number of columns" {
  expect match_pattern(box("straight", 50, "seam d.right a.left")).groups.size == 2
  expect match_pattern(box("half-drop", 50, "seam d.right a.left")) fails NoLayout {
    conflicts: [:open_loop([0, 1, 2, 3], point_in_units(0, 8))],
  }
}

test "a conflict leaves out the seams that aren't involved" {
  expect match_pattern(box("straight", 30, "seam b.right@0 c.left@2")) fails NoLayout {
    conflicts: [:open_loop([1, 3], point_in_units(0, 2))],
  }
}

test "a panel can be sewn to itself" {
  expect match_pattern(box("straight", 40, "seam d.right d.left")).groups.size == 2
  expect match_pattern(box("straight", 30, "seam d.right d.left")) fails NoLayout {
    conflicts: [:open_loop([3], point_in_units(10, 0))],
  }
}

test "the nap has to carry on over a seam" {
  expect match_pattern(box("straight", 30, "seam lid.top a.top")).groups.size == 1
  expect match_pattern(
    box("straight", 30, each("seam lid.bottom a.top", "seam a.top c.top"))
  ) fails NoLayout { conflicts: [:turned(3)] }
}

test "every conflict is reported at once" {
  expect match_pattern(
    box("straight", 30, "seam a.right a.left\nseam lid.left a.top")
  ) fails NoLayout { conflicts: [:turned(4), :open_loop([3], point_in_units(10, 0))] }
}
