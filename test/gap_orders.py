#!/usr/bin/env python3
"""Holds $PROGRAM, with no options, to a length and a time on large orders with a gap."""
from helpers.examples import hold, order, with_gap

# These targets come from cutting the layout for four chairs 15 times, and for three chairs 8 times.
hold("60 armchairs with motifs", with_gap(order("motif-armchair", 60)), "31176.5", margin="1.01")
hold("24 armchairs", with_gap(order("armchair", 24)), "7867.5", margin="1.01")
