#!/usr/bin/env python3
"""Holds $PROGRAM, with no options, to a length and a time on orders with a gap."""
from helpers.examples import hold, order, with_gap

# These targets come from cutting the layout for three chairs 8 times, and 222 times.
hold("24 armchairs with a gap", with_gap(order("armchair", 24)), "7867.5", margin="1.01")
hold("666 armchairs with a gap", with_gap(order("armchair", 666)), "218336.5", margin="1.01")
