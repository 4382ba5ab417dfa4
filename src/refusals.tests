import ./job_file

// The strip starts b 10 further into the repeat than a, so together they need a width of 110.
fn job(fabric_width: Str) -> Job {
  job_file.read("""
    fabric width={fabric_width} across=50 along=20 repeat=half-drop
    panel a width=100 height=10 nap=down allowance=0
    panel strip width=10 height=10 nap=down allowance=0
    panel b width=100 height=10 nap=down allowance=0
    seam a.right strip.left
    seam b.left strip.right
    seam b.right a.left
    seam a.top b.top
    seam a.right a.left
    """)
}

fn believes(conflicts: [Conflict], fabric_width: Str = "200") -> Bool {
  is_justified(job(fabric_width), NoLayout { conflicts })
}

test "a seam is only blamed for the nap if that turns" {
  expect believes([:turned(3)])
  expect not believes([:turned(0)])
}

test "a loop is only blamed if all of it is named, and it doesn't close" {
  miss = Point { x: 1_000_000, y: 0 }
  expect believes([:open_loop([0, 1, 2], miss)])
  expect not believes([:open_loop([0, 2], miss)])
  expect not believes([:open_loop([4], miss)])
  expect not believes([:open_loop([], miss)])
}

test "a panel that just fits isn't too wide" {
  expect believes([:too_wide(0)], "99.9999")
  expect not believes([:too_wide(0)], "100")
}

test "panels are only crowded if the seams that are named leave them no room" {
  expect believes([:crowded([0, 1], [0, 2]), :crowded([0, 1], [2, 0])], "109.9999")
  expect not believes([each(:crowded([0, 1], [0, 2]), :crowded([0, 1], [2, 0]))], "110")
  expect not believes([:crowded([0], [0, 2])], "109.9999")
  expect not believes([each(:crowded([0, 1], [0, 1]), :crowded([0, 1], []))], "109.9999")
}

test "a refusal needs a reason, and all of its reasons have to hold" {
  expect not believes([])
  expect not believes([:turned(3), :turned(0)])
}
