"""Runs $PROGRAM for the scripts, and reads its cutting list."""
import os
import re
import subprocess
from collections import namedtuple
from fractions import Fraction

Cut = namedtuple("Cut", "x y width length top_faces")
CuttingList = namedtuple("CuttingList", "summary length width percent center cuts")


def run(text, *options):
    command = [os.environ["PROGRAM"], *options]
    return subprocess.run(command, input=text, capture_output=True, encoding="utf-8")


def output(text, *options):
    result = run(text, *options)
    assert (result.returncode, result.stderr) == (0, ""), result.stderr
    return result.stdout


def cutting_list(text, *options):
    """Its cuts are by the panel's name, in the order that they're printed. Its center is the
    motif that it says to check, or None."""
    lines = output(text, *options).splitlines()
    totals = re.fullmatch(r"Length (\S+), width (\S+), (\S+)% used", lines[0]).groups()
    check = re.fullmatch(r"Before cutting, check that a motif is centered (\S+) across and (\S+) along\.", lines[4])
    center = check and tuple(map(Fraction, check.groups()))
    rows = [line.split() for line in lines[7 if check else 6 :]]
    cuts = {name: Cut(*map(Fraction, numbers), top_faces) for name, *numbers, top_faces in rows}
    assert len(cuts) == len(rows), "a panel is listed twice"
    return CuttingList(lines[0], *map(Fraction, totals), center, cuts)
