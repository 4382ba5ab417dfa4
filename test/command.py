"""Runs $PROGRAM for the scripts, and reads its cutting list."""
import os
import re
import subprocess
from collections import namedtuple
from fractions import Fraction

Cut = namedtuple("Cut", "x y width length top_faces")
CuttingList = namedtuple("CuttingList", "summary length width percent cuts")


def run(text, *options):
    command = [os.environ["PROGRAM"], *options]
    return subprocess.run(command, input=text, capture_output=True, encoding="utf-8")


def output(text, *options):
    result = run(text, *options)
    assert (result.returncode, result.stderr) == (0, ""), result.stderr
    return result.stdout


def cutting_list(text, *options):
    """Its cuts are by the panel's name, in the order that they're printed."""
    lines = output(text, *options).splitlines()
    totals = re.fullmatch(r"Length (\S+), width (\S+), (\S+)% used", lines[0]).groups()
    rows = [line.split() for line in lines[6:]]
    cuts = {name: Cut(*map(Fraction, numbers), top_faces) for name, *numbers, top_faces in rows}
    assert len(cuts) == len(rows), "a panel is listed twice"
    return CuttingList(lines[0], *map(Fraction, totals), cuts)
