#!/usr/bin/env python3
"""Measures the cutting lists that $PROGRAM prints against the spec, with none of its code."""
import re
from collections import Counter
from fractions import Fraction

from command import cutting_list, run
from drawn_jobs import LAST_PLACE, Job, can_write


def measure(job, effort):
    printed = cutting_list(job.text(), f"--effort={effort}")
    cuts = printed.cuts
    assert len(cuts) == len(job.panels)

    for panel in job.panels:
        x, y, width, length, top_faces = cuts[panel.name]
        assert (width, length) == panel.size and top_faces == panel.top_faces, panel.name
        assert 0 <= x and x + width <= job.width and 0 <= y, panel.name

    end = max(y + length for _, y, _, length, _ in cuts.values())
    assert (printed.length, printed.width) == (end, job.width)
    area = sum(cut.width * cut.length for cut in cuts.values())
    assert abs(printed.percent - 100 * area / (job.width * end)) <= Fraction(1, 20)

    # The list is in the order that the cuts come off the roll, and none of that is left bare first.
    starts = [(cut.y, cut.x) for cut in cuts.values()]
    assert starts == sorted(starts) and starts[0][0] == 0

    crossing = []
    for x, y, width, length, _ in sorted(cuts.values(), key=lambda cut: cut[1]):
        crossing = [(left, right, bottom) for left, right, bottom in crossing if bottom > y]
        assert all(right <= x or x + width <= left for left, right, _ in crossing), (x, y)
        crossing.append((x, x + width, y + length))

    for seam in job.seams:
        a, b = (mark.on_fabric(cuts[mark.panel.name][:2]) for mark in seam.marks)
        assert job.same_pattern(a, b), seam.line()


def broken_loop_is_named(job, seam):
    """Moves a mark by the least that can be written. Every loop through it then fails to close."""
    mark = seam.marks[0]
    seam.marks[0] = mark._replace(distance=mark.distance + LAST_PLACE)
    result = run(job.text())
    assert (result.returncode, result.stdout) == (1, ""), seam.line()

    miss = r"(?:0 across and 0\.0001|0\.0001 across and 0) along"
    heading = f"These seams contradict each other, and the pattern misses by {miss}:\n"
    opening, *conflicts = re.split(heading, result.stderr)
    assert opening == "cutplan: this job has no layout.\n" and conflicts, result.stderr
    for conflict in conflicts:
        named = []
        for line in conflict.splitlines():
            number, text = re.fullmatch(r"  line (\d+): (.*)", line).groups()
            named.append(job.statements[int(number) - 1])
            assert named[-1].line() == text, line
        ends = Counter(end.panel for each in named for end in each.marks)
        assert seam in named and set(ends.values()) == {2}, conflict

    seam.marks[0] = mark


def long_loop_is_named(count):
    lines = ["fabric width=137 across=7 along=9 repeat=straight"]
    lines += [f"panel p{i} width=10 height=10 nap=down allowance=1" for i in range(count)]
    lines += [f"seam p{i}.right p{(i + 1) % count}.left" for i in range(count)]
    result = run("\n".join(lines))
    assert (result.returncode, result.stdout) == (1, "")
    assert result.stderr.count(": seam ") == count


def has_every_kind_of_line(jobs):
    for kind in ("straight", "half-drop"):
        seams = [seam for job in jobs if job.kind == kind for seam in job.seams]
        middles = [mark for seam in seams for mark in seam.marks if mark.distance is None]
        assert sum(seam.closes_loop for seam in seams) >= 10
        assert sum(not can_write(mark.panel.edge_length(mark.edge) / 2) for mark in middles) >= 10

    allowances = {(len(panel.own), panel.general is None) for job in jobs for panel in job.panels}
    assert allowances == {(0, False), (1, False), (2, False), (3, False), (4, False), (4, True)}


jobs = [Job(seed, 1 + seed % 15) for seed in range(60)]
has_every_kind_of_line(jobs)
for seed, job in enumerate(jobs):
    print("seed", seed)
    measure(job, effort=1)
    for seam in job.seams:
        if seam.closes_loop:
            broken_loop_is_named(job, seam)
measure(Job(0, 10_000), effort=1)
long_loop_is_named(10_000)
