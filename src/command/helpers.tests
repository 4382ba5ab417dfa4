// The tests in this folder run the whole command, and there's a file for each subject. These are
// the parts of jobs that they share, the way to run one, and the answers that it can get.
import server/scenarios { CommandResult, run_command }

pub const pair = """
  fabric width=70 across=10 along=8.5 repeat=half-drop
  panel a width=20 height=30 nap=down allowance=1
  panel b width=20 height=20 nap=down allowance=3
  seam a.right@0 b.left@0
  """

// These are all cut 64 by 31.
pub const upright = "width=60 height=27 nap=down allowance=2"
pub const upside_down = "width=60 height=27 nap=up allowance=2"
pub const sideways = "width=27 height=60 nap=left allowance=2"

pub const tall_panel = "panel a width=60 height=50 nap=down allowance=2 allowance.bottom=8"

pub const sewn_below =
  "{tall_panel}\npanel b width=60 height=20 nap=down allowance=1.5\nseam a.bottom b.top"

// Gives these lines to the command on standard input. Each item may hold several.
pub fn run_job(lines: [Str], options: Str = "") -> CommandResult {
  run_command(options, input: lines.join("\n") + "\n")
}

// What a job with a layout gets. `center` is where it says to check for a motif, if it does.
pub fn listed(summary: Str, rows: Str, center: Str? = none) -> CommandResult {
  reminder = center.map(place => "\nBefore cutting, check that a motif is centered {place}.")
  stdout = """
    {summary}

    Lay the fabric face up, with its nap running down. Measure from its top left corner
    to the top left corner of each cut. The sizes include the seam allowances.{reminder else ""}

    {rows}

    """
  CommandResult { stdout }
}

// What a job with no layout gets.
pub fn refused(explanation: Str) -> CommandResult {
  CommandResult { exit_code: 1, stderr: "cutplan: this job has no layout.\n{explanation}\n" }
}

// What a job that can't be read gets.
pub fn unreadable(message: Str) -> CommandResult {
  CommandResult { exit_code: 2, stderr: "cutplan: {message}\n" }
}
