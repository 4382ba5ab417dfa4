#!/usr/bin/env python3
"""Tests that an order with motif lines follows the rules, and takes about as much as its copies do
separately, or less."""
from fractions import Fraction

from helpers.drawn_jobs import Job, Order
from helpers.measure import measure

ORDER_SIZE = 300

# Cut one after another, each copy has to start at the same place in the repeat.
for seed, count in enumerate(range(3, 31, 5)):
    copies = ORDER_SIZE // count
    job = Job(seed, count).with_motifs(seed)
    length = measure(job, effort=1)
    separately = copies * (length + -length % job.along)
    together = measure(Order(seed, count, copies, has_motifs=True), effort=1)
    print(f"{copies} copies of {count} panels: {float(together / separately):.3f} of their separate lengths")
    assert job.motifs and together <= separately * Fraction("1.02")
