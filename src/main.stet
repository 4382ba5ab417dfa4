// Reads a job from a file or standard input, and prints where to cut its panels.
import cli
import io
import system
import ./diagram
import ./job_file
import ./layouts
import ./planner
import ./refusals
import ./report

type Effort = Int where 0 <= it <= 1_000_000

// This takes about a tenth of a second.
const work_per_effort = 20_000_000

const no_layout_code: u8 = 1
const bad_input_code: u8 = 2
const lost_output_code: u8 = 3

// Lays out upholstery panels on a roll, with the nap right and the pattern matched at every seam.
// The job is read from FILE, or from standard input, and has lines like these:
//
//   fabric width=137 across=32 along=45 repeat=half-drop gap=0.5 motif.across=68.5 motif.along=8
//   panel back width=60 height=70 nap=down allowance=1.5 allowance.bottom=5
//   panel seat width=60 height=55 nap=down allowance=2
//   seam back.bottom seat.top
//   motif back left=30 top=24
//   motif seat top=any
data Options {
  file: cli.FileOrDash?,
  effort: Effort = 10,  // how long to search, or 0 for a quick layout
  svg: Bool,            // print a picture of the layout in place of the list
}

Options is cli.Cli { file as "FILE" }

fn complain(exit_code: u8, message: Str) -> u8 {
  io.report(exit_code, "cutplan: {system.unquoted_line(message)}")
}

fn help_text(stop: cli.Error) -> Text { stop.help.map(line => "{line.unquoted()}\n").join("") }

fn print(output: Str) -> u8 {
  io.write_stdout(output) catch e {
    return complain(lost_output_code, "the output is incomplete: {e}")
  }

  0
}

fn main() -> u8 {
  // All that's printed is the help, or the list or the picture of a good layout for the job that
  // was read.
  claim before report.cutting_list(job, layout) {
    job_file.read returned job and layouts.follows_rules(job, layout)
  }

  claim before diagram.svg(job, layout) {
    job_file.read returned job and layouts.follows_rules(job, layout)
  }

  claim before io.write_stdout(printed) {
    any report.cutting_list(_, _) returned list { printed == list.bytes }
      or any diagram.svg(_, _) returned picture { printed == picture.bytes }
      or (cli.read failed _ and any help_text(_) returned help { printed == help.bytes })
  }

  // Lost output exits with 3. cli can't report a loss, so it's never asked to print the help.
  claim never uses Stdout except [io.write_stdout, cli.read, cli.report]
  claim before cli.read(prints_help: prints_help) { not prints_help }
  claim before cli.report(stop) { stop.reason is not :help }
  claim if io.write_stdout failed _ { result == 3 }

  // A seam whose edges share no length gets neither a layout nor the blame for a contradiction.
  claim before planner.plan(job, _) {
    every seam in job.seams { layouts.shares_length(job.panels, seam) }
  }

  // A job that's refused exits with 1, and gets no layout and only true reasons.
  claim if planner.plan failed _ { io.write_stdout never called and result == 1 }
  claim before report.explain(job, conflict) {
    job_file.read returned job and refusals.is_impossible(job, conflict)
  }

  options = cli.read<Options>("cutplan", prints_help: false) catch stop {
    return if stop.reason is :help { print(help_text(stop)) } else { cli.report(stop) }
  }

  input = io.reader_or_stdin(options.file?.path()).read_all() catch e {
    return complain(bad_input_code, "{e}")
  }

  text = input.utf8() else return complain(bad_input_code, "the job isn't UTF-8 text")
  job = job_file.read(text) catch mistake {
    place = if mistake.line is some(line) { "line {line}: " } else { "" }
    return complain(bad_input_code, "{place}{mistake.message}")
  }

  layout = planner.plan(job, options.effort * work_per_effort) catch refusal {
    report.explain_refusal(job, refusal, part => io.print_error(part))
    return no_layout_code
  }

  print(if options.svg { diagram.svg(job, layout) } else { report.cutting_list(job, layout) })
}
