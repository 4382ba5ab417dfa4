// These tests run the real main on a simulated machine, to try its input, its output and its exit
// codes. Those in command/ do the same for each rule of a job.
import server/scenarios { run_command, start_command }
import ./command/helpers { listed, pair, run_job, unreadable }

with scenarios

pub fn with_tool(scene: fn()) {
  scenarios.run(main, autostart: false, files: [("pair.job", pair)], scene)
}

test "prints a cutting list, for a file or standard input" {
  rows = """
    panel  across  along  width  length  top faces
    a           0      0     22      32  up
    b          28   2.25     26      26  up
    """
  expected = listed("Length 32, width 70, 61.6% used", rows)
  with_tool(() => {
    expect run_command("pair.job") == expected
    expect run_command(each("", "-"), input: pair) == expected
  })
}

test "a seam is still matched when the comment above it ends with a lone CR" {
  job = pair.replace("seam", "# The seams\rseam")
  with_tool(() => { expect run_job([job]) == run_command("pair.job") })
}

test "a file's lines can come in any order, with comments, blank lines and CR LF" {
  lines = [
    "seam a.bottom b.top # matched",
    "",
    "panel a width=60 height=27 nap=down allowance=2",
    "# the border",
    "panel b width=60 height=20 nap=down allowance=2",
    "fabric width=64 across=20 along=30 repeat=straight",
  ]
  rows = """
    panel  across  along  width  length  top faces
    b           0      0     64      24  up
    a           0     33     64      31  up
    """
  with_tool(() => {
    scenarios.write_file("mixed.job", lines.join("\r\n") + "\r\n")
    expect run_command("mixed.job") == listed("Length 64, width 64, 85.9% used", rows)
  })
}

test "a mistake in a panel is reported before one in a seam, and that before one in a motif line" {
  fabric = "fabric width=64 across=20 along=30 repeat=straight"
  seam = "seam a.right leg.left"
  panel = "panel a width=20 height=20 nap=down allowance=1"
  with_tool(() => {
    expect run_job([fabric, seam, panel.replace(" nap=down", "")])
      == unreadable("line 3: nap= is missing")
    expect run_job(["{fabric} motif.across=0 motif.along=0", "motif arm", seam, panel])
      == unreadable("line 3: no panel is named leg")
  })
}

test "input that can't be read exits with 2" {
  with_tool(() => {
    expect run_command("x") == unreadable("\"x\": no such file or folder")
    expect run_job([pair, "seam a.top c.bottom"]) == unreadable("line 5: no panel is named c")
    expect run_command("", input: "") == unreadable("the job has no panels")
    scenarios.write_file("latin.job", [u8(0xe9)])
    expect run_command("latin.job") == unreadable("the job isn't UTF-8 text")
  })
}

test "output that's lost exits with 3, whatever was asked for" {
  with_tool(() => {
    process = start_command(each("pair.job", "--svg pair.job", "--help", "-h", "pair.job --help"))
    process.close_output()
    expect process.wait_for_exit(1m) == 3
  })
}

test "the largest and the smallest numbers stay exact" {
  job = """
    fabric width=1000000 across=1000000 along=0.0001 repeat=half-drop
    panel a width=1000000 height=1000000 nap=down allowance=0 allowance.top=1000000
    panel b width=0.0001 height=0.0001 nap=down allowance=0
    seam a.right@0 b.left@0
    """
  with_tool(() => {
    expect run_job([job]).stdout.starts_with("Length 2000000.00015, width 1000000,")
  })
}
