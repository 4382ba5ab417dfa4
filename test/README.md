# The scripts

`stet test --scripts` builds the program and runs each script here on it. To run just one, give it
the program's path, as in `PROGRAM=tmp/main test/seams.py` after `stet build`.

Each script has to stay under a minute when it's run alone, even on a slower machine. That's why the
orders are spread over so many. If one gets close, split it by what its jobs have in them.

| Script | What it tries |
|-|-|
| seams.py | Random jobs with seams, and loops that just fail to close |
| motifs.py | Random jobs with motif lines, and lines that just contradict |
| gaps.py | Random jobs with a gap |
| picture.py | That the picture shows the list's layout |
| long_refusals.py | Refusals of 10,000 joined panels |
| exit_codes.sh | The exit codes and the help |
| short_layouts.py | The length of jobs of up to 60 panels |
| orders_plain.py, orders_plain_long.py | The length and the time of many armchairs |
| orders_with_gap.py, orders_with_motifs.py, orders_with_gap_and_motifs.py | The same, with a gap, motif lines or both |
| orders_mixed.py | The same, for unlike armchairs and for cushions |
| orders_drawn.py, orders_drawn_with_motifs.py | Orders of random furniture, against cutting each copy separately |
| orders_drawn_against_repeating.py | The same, against repeating the layout for a few copies |

helpers/ has what they share. command.py runs the program and reads its answer, drawn_jobs.py makes
random jobs, measure.py checks a list against the rules, and examples.py makes orders from the jobs in
examples/. None of them uses the program's code.
