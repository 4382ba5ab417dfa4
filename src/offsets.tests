import ./helpers { point_in_units }
import ./job_file

test "offsets follow just the given seams, in either direction and any order" {
  job = job_file.read("""
    fabric width=140 across=20 along=16 repeat=straight
    panel a width=30 height=10 nap=down allowance=1
    panel b width=30 height=10 nap=down allowance=3
    panel c width=30 height=10 nap=down allowance=1
    seam a.right b.left
    seam c.top b.bottom
    """)
  expect forced_offsets(job, [1, 0], 0) == Map.of_pairs([
    (0, point_in_units(0, 0)),
    (1, point_in_units(28, -2)),
    (2, point_in_units(30, 10)),
  ])
  expect forced_offsets(job, [0], 1)
    == Map.of_pairs([(0, point_in_units(-28, 2)), (1, point_in_units(0, 0))])
  expect forced_offsets(job, [0], 2) == Map.of_pairs([(2, point_in_units(0, 0))])
}
