// Jobs on which fabric is easily wasted.
import server/scenarios
import ../main { with_tool }
import ./helpers { listed, run_job }

with scenarios

fn length_of(job: Str) -> Text {
  summary = run_job([job]).stdout.cut(',').0
  summary.strip_prefix("Length ") else panic("the job has no layout")
}

test "joined cuts don't sit further along than they need to" {
  set_time_limit(120s)
  job = """
    fabric width=137 across=10 along=64 repeat=half-drop gap=1
    panel p0 width=47 height=51 nap=down allowance=1
    panel p1 width=118 height=48 nap=down allowance=2
    panel p2 width=45 height=50 nap=down allowance=1
    panel p3 width=43 height=46 nap=down allowance=2
    panel p4 width=91 height=66 nap=down allowance=2
    seam p1.bottom p2.top
    seam p2.bottom p3.top
    seam p3.right p4.left
    """
  with_tool(() => { expect length_of(job) == "232" })
}

test "a small job is as short with its naps down as with them up" {
  set_time_limit(120s)
  job = """
    fabric width=137 across=45 along=45 repeat=half-drop gap=1
    panel p0 width=18 height=144 nap=down allowance=1.5
    panel p1 width=53 height=27 nap=down allowance=1.5
    panel p2 width=25 height=56 nap=down allowance=1
    panel p3 width=55 height=77 nap=down allowance=2
    panel p4 width=109 height=128 nap=down allowance=1.5
    seam p0.right p1.left
    seam p1.bottom p2.top
    """
  with_tool(() => {
    expect length_of(job.replace("nap=down", each("nap=up", "nap=down"))) == "224.5"
  })
}

test "two pairs of joined panels interlock, whichever way their naps run" {
  job = """
    fabric width=64 across=20 along=64 repeat=straight gap=1
    panel a width=60 height=31 nap=down allowance=2
    panel b width=60 height=47 nap=down allowance=2
    panel c width=60 height=43 nap=down allowance=2
    panel d width=60 height=60 nap=down allowance=2
    seam a.bottom b.top
    seam c.bottom d.top
    """
  naps_down = """
    panel  across  along  width  length  top faces
    a           0      0     64      35  up
    c           0     40     64      47  up
    b           0     95     64      51  up
    d           0    147     64      64  up
    """
  naps_up = """
    panel  across  along  width  length  top faces
    d           0      0     64      64  down
    b           0     65     64      51  down
    c           0    124     64      47  down
    a           0    176     64      35  down
    """
  (nap, rows) = each(("nap=down", naps_down), ("nap=up", naps_up))
  with_tool(() => {
    expect run_job([job.replace("nap=down", nap)])
      == listed("Length 211, width 64, 93.4% used", rows)
  })
}
