#!/usr/bin/env python3
"""Tests that an order is about as short as cutting the layout for a few of its copies again and again."""
from fractions import Fraction

from helpers.drawn_jobs import Order
from helpers.measure import measure

GAP = Fraction("0.5")


def end_to_end(job, lengths):
    """With motif lines, each layout has to start at the same place in the repeat."""
    total = 0
    for length in lengths[:-1]:
        total += length + GAP
        if job.motifs:
            total += -total % job.along
    return total + lengths[-1]


# Each has this many panels in a copy, and this many copies.
ORDERS = [(4, 50), (6, 23), (7, 12), (9, 31), (11, 7), (13, 25), (15, 5), (15, 18), (19, 10), (28, 9)]

for seed, (count, copies) in enumerate(ORDERS):
    def order(copies):
        return Order(seed, count, copies, has_motifs=seed % 2).with_gap(GAP)

    whole = order(copies)
    lengths = {few: measure(order(few), effort=1) for few in range(1, 5) if few * count <= 60}
    by_hand = min(
        end_to_end(whole, [lengths[min(few, copies - done)] for done in range(0, copies, few)]) for few in lengths
    )
    together = measure(whole, effort=1)
    print(f"{copies} copies of {count} panels: {float(together / by_hand):.3f} of the best repeated layout")
    assert together <= by_hand * Fraction("1.01")
