import ./job_file
import ./lengths { ticks_per_unit }

fn units(x: Int, y: Int) -> Point { Point { x: x * ticks_per_unit, y: y * ticks_per_unit } }

test "offsets follow just the given seams, in either direction and any order" {
  job = job_file.read("""
    fabric width=140 across=20 along=16 repeat=straight
    panel a width=30 height=10 nap=down allowance=1
    panel b width=30 height=10 nap=down allowance=3
    panel c width=30 height=10 nap=down allowance=1
    seam a.right b.left
    seam c.top b.bottom
    """)
  expect forced_offsets(job, [1, 0], 0)
    == Map.of_pairs([(0, units(0, 0)), (1, units(28, -2)), (2, units(30, 10))])
  expect forced_offsets(job, [0], 1) == Map.of_pairs([(0, units(-28, 2)), (1, units(0, 0))])
  expect forced_offsets(job, [0], 2) == Map.of_pairs([(2, units(0, 0))])
}
