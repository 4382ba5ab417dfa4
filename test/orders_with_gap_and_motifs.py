#!/usr/bin/env python3
"""Holds $PROGRAM, with no options, to a length and a time on an order with both a gap and motif lines."""
from helpers.examples import hold, order, with_gap

# This target comes from cutting the layout for four chairs 15 times.
hold("60 armchairs with motifs and a gap", with_gap(order("motif-armchair", 60)), "31176.5", margin="1.01")
