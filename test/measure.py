#!/usr/bin/env python3
"""Measures the cutting lists that $PROGRAM prints against the spec, with none of its code."""
import re
from collections import Counter

from command import run
from drawn_jobs import LAST_PLACE, Job, can_write
from rules import measure


def broken_loop_is_named(job, seam):
    """Moves a mark by the least that can be written. Every loop through it then fails to close."""
    mark = seam.marks[0]
    seam.marks[0] = mark._replace(distance=mark.distance + LAST_PLACE)
    result = run(job.text())
    assert (result.returncode, result.stdout) == (1, ""), seam.line()

    miss = r"(?:0 across and 0\.0001|0\.0001 across and 0) along"
    heading = f"These seams contradict each other, and the pattern misses by {miss}:\n"
    opening, *conflicts = re.split(heading, result.stderr)
    assert opening == "cutplan: this job has no layout.\n" and conflicts, result.stderr
    for conflict in conflicts:
        named = []
        for line in conflict.splitlines():
            number, text = re.fullmatch(r"  line (\d+): (.*)", line).groups()
            named.append(job.statements[int(number) - 1])
            assert named[-1].line() == text, line
        ends = Counter(end.panel for each in named for end in each.marks)
        assert seam in named and set(ends.values()) == {2}, conflict

    seam.marks[0] = mark


def long_loop_is_named(count):
    lines = ["fabric width=137 across=7 along=9 repeat=straight"]
    lines += [f"panel p{i} width=10 height=10 nap=down allowance=1" for i in range(count)]
    lines += [f"seam p{i}.right p{(i + 1) % count}.left" for i in range(count)]
    result = run("\n".join(lines))
    assert (result.returncode, result.stdout) == (1, "")
    assert result.stderr.count(": seam ") == count


def has_every_kind_of_line(jobs):
    for kind in ("straight", "half-drop"):
        seams = [seam for job in jobs if job.kind == kind for seam in job.seams]
        middles = [mark for seam in seams for mark in seam.marks if mark.distance is None]
        assert sum(seam.closes_loop for seam in seams) >= 10
        assert sum(not can_write(mark.panel.edge_length(mark.edge) / 2) for mark in middles) >= 10

    allowances = {(len(panel.own), panel.general is None) for job in jobs for panel in job.panels}
    assert allowances == {(0, False), (1, False), (2, False), (3, False), (4, False), (4, True)}


jobs = [Job(seed, 1 + seed % 15) for seed in range(60)]
has_every_kind_of_line(jobs)
for seed, job in enumerate(jobs):
    print("seed", seed)
    measure(job, effort=1)
    for seam in job.seams:
        if seam.closes_loop:
            broken_loop_is_named(job, seam)
measure(Job(0, 10_000), effort=1)
long_loop_is_named(10_000)
