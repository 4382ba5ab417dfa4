import ./conflicts { NoLayout }
import ./job_file
import ./lengths { ticks_per_unit }

// The strip between the two wide panels starts the second 10 further into the repeat.
fn wide_pair(fabric_width: Str) -> Job {
  job_file.read("""
    fabric width={fabric_width} across=50 along=20 repeat=straight
    panel trim width=5 height=10 nap=down allowance=0
    panel a width=100 height=10 nap=down allowance=0
    panel strip width=10 height=10 nap=down allowance=0
    panel b width=100 height=10 nap=down allowance=0
    seam trim.right a.left
    seam a.right strip.left
    seam strip.right b.left
    """)
}

test "a group slides until its wide panels all fit" {
  group = Pieces(wide_pair("112")).groups[0]
  across = 50 * ticks_per_unit
  expect group.slide_to_fit(0, across) == 45 * ticks_per_unit
  expect group.slide_to_fit(each(45, 47, 96, -4) * ticks_per_unit, across) == 0
  expect group.slide_to_fit(48 * ticks_per_unit, across) == 47 * ticks_per_unit
}

test "matches that the width can't hold name just the seams between the wide panels" {
  expect Pieces(wide_pair("110")).groups.size == 1
  expect Pieces(wide_pair("109.9999")) fails NoLayout { conflicts: [:crowded([1, 2], [1, 3])] }
}

test "a panel that's too wide is refused, though it would fit if it were turned" {
  expect Pieces(wide_pair("99")) fails NoLayout { conflicts: [:too_wide(1), :too_wide(3)] }
}
