#!/usr/bin/env python3
"""Tests that an order follows the rules, and takes about as much as its copies do separately, or less."""
from fractions import Fraction

from helpers.drawn_jobs import Job, Order
from helpers.measure import measure

ORDER_SIZE = 300

for seed, count in enumerate(range(3, 31, 2)):
    copies = ORDER_SIZE // count
    separately = copies * measure(Job(seed, count), effort=1)
    together = measure(Order(seed, count, copies), effort=1)
    print(f"{copies} copies of {count} panels: {float(together / separately):.3f} of their separate lengths")
    assert together <= separately * Fraction("1.02")
