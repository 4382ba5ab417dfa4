#!/usr/bin/env python3
"""Holds $PROGRAM, with no options, to a length and a time on orders with motif lines."""
from helpers.examples import hold, order

hold("an armchair with motifs", order("motif-armchair", 1), "512", margin="1")
hold("24 of them", order("motif-armchair", 24), str(24 * 512), margin="1.01")
