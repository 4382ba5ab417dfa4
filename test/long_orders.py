#!/usr/bin/env python3
"""Holds $PROGRAM, with no options, to a length and a time on the largest orders of one armchair."""
from helpers.examples import hold, order, with_gap

# These targets are what the chairs take as separate jobs, and as 222 jobs of three.
hold("60 armchairs", order("armchair", 60), "19290", margin="1.01")
hold("666 armchairs with a gap", with_gap(order("armchair", 666)), "218336.5", margin="1.01")
