#!/usr/bin/env python3
"""Tests what $PROGRAM says of the longest rows of joined panels whose seams or motif lines disagree."""
from helpers.command import contradictions


def long_loop_is_named(count):
    """The last panel is sewn to the first, and the loop isn't a whole number of repeats."""
    lines = ["fabric width=137 across=7 along=9 repeat=straight"]
    lines += [f"panel p{i} width=10 height=10 nap=down allowance=1" for i in range(count)]
    seams = [f"seam p{i}.right p{(i + 1) % count}.left" for i in range(count)]
    [conflict], listed = contradictions("\n".join(lines + seams), "seams", "2 across and 0 along")
    assert sorted(text for _, text in conflict) == sorted(seams) and not listed


def long_chain_is_named(count):
    """Each panel's motif contradicts all of the others, and is shown with just its neighbor's, or
    listed if that one has been shown already."""
    lines = ["fabric width=137 across=30 along=40 repeat=straight motif.across=0 motif.along=0"]
    lines += [f"panel p{i} width=10.0001 height=10 nap=down allowance=1\nmotif p{i}" for i in range(count)]
    lines += [f"seam p{i - 1}.right p{i}.left" for i in range(1, count)]
    conflicts, listed = contradictions("\n".join(lines), "lines", r"10\.0001 across and 0 along")
    assert [[text for _, text in conflict] for conflict in conflicts] == [
        [f"motif p{i - 1}", f"seam p{i - 1}.right p{i}.left", f"motif p{i}"] for i in range(1, count, 2)
    ]
    assert [text for _, text in listed] == [f"motif p{i}" for i in range(2, count, 2)]


def wrong_line_is_reported_once(count):
    """Only the first panel's motif is wrong, and it contradicts all of the others."""
    lines = ["fabric width=137 across=20 along=30 repeat=straight motif.across=0 motif.along=0", "motif p0 left=9"]
    lines += [f"panel p{i} width=20 height=20 nap=down allowance=1" for i in range(count)]
    lines += [f"seam p{i - 1}.right p{i}.left\nmotif p{i}" for i in range(1, count)]
    conflicts, listed = contradictions("\n".join(lines), "lines", "1 across and 0 along")
    assert [len(conflict) for conflict in conflicts] == [3]
    assert [text for _, text in listed] == [f"motif p{i}" for i in range(2, count)]


long_loop_is_named(10_000)
long_chain_is_named(10_000)
wrong_line_is_reported_once(10_000)
