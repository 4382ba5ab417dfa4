#!/usr/bin/env python3
"""Holds $PROGRAM, with no options, to a length and a time on a long order with no gap or motif lines."""
from helpers.examples import hold, order

# This target is what the chairs take as separate jobs.
hold("60 armchairs", order("armchair", 60), "19290", margin="1.01")
