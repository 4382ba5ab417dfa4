#!/usr/bin/env python3
"""Measures how $PROGRAM matches seams and names a loop that doesn't close, with none of its code."""
from collections import Counter

from helpers.command import LEAST_MISS, contradictions
from helpers.drawn_jobs import LAST_PLACE, Job, can_write
from helpers.measure import measure


def broken_loop_is_named(job, seam):
    """Moves a mark by the least that can be written. Every loop through it then fails to close."""
    mark = seam.marks[0]
    seam.marks[0] = mark._replace(distance=mark.distance + LAST_PLACE)
    conflicts, listed = contradictions(job.text(), "seams", LEAST_MISS)
    assert not listed, seam.line()
    for conflict in conflicts:
        named = [job.statements[int(number) - 1] for number, _ in conflict]
        assert [each.line() for each in named] == [text for _, text in conflict], conflict
        ends = Counter(end.panel for each in named for end in each.marks)
        assert seam in named and set(ends.values()) == {2}, conflict

    seam.marks[0] = mark


def has_every_kind_of_line(jobs):
    for kind in ("straight", "half-drop"):
        seams = [seam for job in jobs if job.kind == kind for seam in job.seams]
        middles = [mark for seam in seams for mark in seam.marks if mark.distance is None]
        assert sum(seam.closes_loop for seam in seams) >= 10
        assert sum(not can_write(mark.panel.edge_length(mark.edge) / 2) for mark in middles) >= 10

    allowances = {(len(panel.own), panel.general is None) for job in jobs for panel in job.panels}
    assert allowances == {(0, False), (1, False), (2, False), (3, False), (4, False), (4, True)}


jobs = [Job(seed, 1 + seed % 15) for seed in range(60)]
has_every_kind_of_line(jobs)
for seed, job in enumerate(jobs):
    print("seed", seed)
    measure(job, effort=1)
    for seam in job.seams:
        if seam.closes_loop:
            broken_loop_is_named(job, seam)
measure(Job(0, 10_000), effort=1)
