#!/usr/bin/env python3
"""Measures the gaps that $PROGRAM leaves between cuts, with none of its code."""
from copy import deepcopy

from helpers.command import cutting_list, output
from helpers.drawn_jobs import Job, Order
from helpers.measure import measure

GAPS = ["0.0001", "0.5", "3.0625", "40", "999"]


def corners(printed):
    return {name: (cut.x, cut.y) for name, cut in printed.cuts.items()}


def wastes_nothing_more(job):
    """A gap can be made by hand, by adding it to two allowances of each panel and to the fabric's
    width. Asking for it has to give that same layout, without the last gap to pay for."""
    by_hand = deepcopy(job).with_gap(0)
    by_hand.width += job.gap
    for panel in by_hand.panels:
        for edge in map(panel.edge_facing, [(1, 0), (0, 1)]):
            panel.own[edge] = panel.allowance[edge] + job.gap

    asked, made = (cutting_list(each.text(), "--effort=1") for each in (job, by_hand))
    assert corners(asked) == corners(made) and asked.length == made.length - job.gap


def zero_changes_nothing(job):
    zero = job.text().replace("fabric", "fabric gap=0")
    assert output(zero, "--effort=0") == output(job.text(), "--effort=0")


for seed in range(30):
    print("seed", seed)
    job = Job(seed, 2 + seed % 11)
    if seed % 2:
        job.with_motifs(seed)
    zero_changes_nothing(job)
    measure(job.with_gap(GAPS[seed % len(GAPS)]), effort=1)
    wastes_nothing_more(job)

for has_motifs in (False, True):
    measure(Order(1, 15, 20, has_motifs).with_gap("0.5"), effort=1)
measure(Job(0, 10_000).with_motifs(0).with_gap("0.5"), effort=1)
