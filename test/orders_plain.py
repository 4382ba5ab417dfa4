#!/usr/bin/env python3
"""Holds $PROGRAM, with no options, to a length and a time on orders with no gap or motif lines."""
from helpers.examples import hold, order

# These targets are what the chairs take as separate jobs.
hold("24 armchairs", order("armchair", 24), "7716", margin="1.01")
hold("12 armchairs", order("armchair", 12), "3858", margin="1.01")
