import ./job_file
import ./lengths { show }

// The search is judged by what's left once its packing has slid up, as every layout does.
fn searched(pieces: Pieces, work: Int) -> Packing { shortest(pieces, work).slid_up(pieces) }

fn length_of(job: Str, work: Int) -> Text {
  show(searched(Pieces(job_file.read(job)), work).length)
}

const armchair: Str = embed "../examples/armchair.job"

// These fill 50 by 50 exactly, but only as a pinwheel round the hub.
const pinwheel = """
  fabric width=50 across=10 along=10 repeat=straight
  panel north width=28 height=18 nap=down allowance=1
  panel east width=18 height=28 nap=down allowance=1
  panel south width=28 height=18 nap=down allowance=1
  panel west width=18 height=28 nap=down allowance=1
  panel hub width=8 height=8 nap=down allowance=1
  """

test "the search finds a perfect fit that the quick layout misses" {
  expect length_of(pinwheel, 0) == "60"
  expect length_of(pinwheel, 2_000_000) == "50"
}

// b is to the right of a, and starts 10 before it. If a is put in the corner of the fabric, b has
// to wait for the next repeat.
test "a group's origin is moved when its first panel doesn't belong in the corner" {
  job = """
    fabric width=100 across=500 along=500 repeat=straight
    panel a width=40 height=50 nap=down allowance=0
    panel b width=30 height=50 nap=down allowance=0
    seam a.right@0 b.left@10
    """
  expect length_of(job, 0) == "540"
  expect length_of(job, 2_000_000) == "60"
}

test "the half-drop's other column is used to save length" {
  job = """
    fabric width=60 across=30 along=40 repeat=half-drop
    panel a width=30 height=20 nap=down allowance=0
    panel b width=30 height=20 nap=down allowance=0
    seam a.bottom b.top
    panel c width=30 height=20 nap=down allowance=0
    seam b.bottom c.top
    """
  expect length_of(job, 2_000_000) == "40"
}

test "searching gives the same answer each time, and is never worse than not searching" {
  pieces = Pieces(job_file.read(armchair))
  packed = searched(pieces, 200_000)
  expect packed == searched(pieces, 200_000)
  expect packed.length < searched(pieces, 0).length
}
