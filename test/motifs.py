#!/usr/bin/env python3
"""Measures where $PROGRAM places motifs against what was asked, with none of its code."""
from collections import Counter

from helpers.command import LEAST_MISS, contradictions
from helpers.drawn_jobs import LAST_PLACE, Job, Motif, can_write
from helpers.measure import measure


def moved_motif_is_named(job, motif):
    """Moves a motif by the least that can be written. Returns how many seams are named for that."""
    motif.left += LAST_PLACE
    seam_count = 0
    conflicts, listed = contradictions(job.text(), "lines", LEAST_MISS)
    for number, text in listed:
        other = job.statements[int(number) - 1]
        assert other.line() == text and isinstance(other, Motif) and other.panel.group is motif.panel.group, text

    for conflict in conflicts:
        named = [job.statements[int(number) - 1] for number, _ in conflict]
        assert [each.line() for each in named] == [text for _, text in conflict], conflict

        # The seams lead from one motif line to the other, and pass no panel twice.
        first, *seams, last = named
        assert motif in (first, last) and isinstance(first, Motif) and isinstance(last, Motif), conflict
        ends = Counter([first.panel, last.panel, *(mark.panel for seam in seams for mark in seam.marks)])
        assert set(ends.values()) == {2} and len(ends) == len(seams) + 1, conflict
        seam_count += len(seams)

    motif.left -= LAST_PLACE
    return seam_count


def can_be_contradicted(job, motif):
    """Whether it can be moved, and another line fixes the place of its group."""
    others = [other for other in job.motifs if other is not motif and other.panel.group is motif.panel.group]
    is_fixed = any(None not in (other.left, other.top) for other in others)
    return is_fixed and motif.left is not None and can_write(motif.left) and motif.left < motif.panel.width


jobs = [Job(seed, 1 + seed % 15).with_motifs(seed) for seed in range(90)]
kinds = {(job.kind, each.panel.nap, each.left is None, each.top is None) for job in jobs for each in job.motifs}
assert len(kinds) == 2 * 4 * 3

seams_named = 0
for seed, job in enumerate(jobs):
    print("seed", seed)
    measure(job, effort=1)
    seams_named += sum(moved_motif_is_named(job, motif) for motif in job.motifs if can_be_contradicted(job, motif))
assert seams_named >= 100

measure(Job(0, 10_000).with_motifs(0), effort=1)
