#!/usr/bin/env python3
"""Holds $PROGRAM to a length and a time on orders that can't just repeat one copy's layout."""
from helpers.examples import hold, order

# This target is what the chairs take as separate jobs.
hold("24 unlike armchairs", order("armchair", 24, narrowing=0.25), "7661.5", margin="1.02")

# These gain by mixing their pieces. As separate jobs they take 2760.
hold("24 cushions", order("cushion", 24), "2102.5", margin="1.01")
