"""Runs $PROGRAM for the scripts, and reads its cutting list or its refusal."""
import os
import re
import subprocess
from collections import namedtuple
from fractions import Fraction

Cut = namedtuple("Cut", "x y width length top_faces")
CuttingList = namedtuple("CuttingList", "summary length width percent center cuts")

# What a contradiction misses by if one number in the job is off by the least that can be written.
LEAST_MISS = r"(?:0 across and 0\.0001|0\.0001 across and 0) along"


def run(text, *options):
    command = [os.environ["PROGRAM"], *options]
    return subprocess.run(command, input=text, capture_output=True, encoding="utf-8")


def output(text, *options):
    result = run(text, *options)
    assert (result.returncode, result.stderr) == (0, ""), result.stderr
    return result.stdout


def cutting_list(text, *options):
    """Its cuts are by the panel's name, in the order that they're printed. Its center is the
    motif that it says to check, or None."""
    lines = output(text, *options).splitlines()
    totals = re.fullmatch(r"Length (\S+), width (\S+), (\S+)% used", lines[0]).groups()
    check = re.fullmatch(r"Before cutting, check that a motif is centered (\S+) across and (\S+) along\.", lines[4])
    center = check and tuple(map(Fraction, check.groups()))
    rows = [line.split() for line in lines[7 if check else 6 :]]
    cuts = {name: Cut(*map(Fraction, numbers), top_faces) for name, *numbers, top_faces in rows}
    assert len(cuts) == len(rows), "a panel is listed twice"
    return CuttingList(lines[0], *map(Fraction, totals), center, cuts)


def contradictions(text, subject, miss):
    """Returns the numbers and the texts of the lines that each contradiction names, and of the motif
    lines that are only listed. Every heading has to blame `subject`, which is "seams" or "lines", and
    give a miss that matches the regular expression `miss`."""
    result = run(text)
    assert (result.returncode, result.stdout) == (1, ""), result.stderr
    reports, _, listed = result.stderr.partition("These motif lines can't be placed either, perhaps for the same reason:\n")
    opening, *conflicts = re.split(f"These {subject} contradict each other, and the pattern misses by {miss}:\n", reports)
    assert opening == "cutplan: this job has no layout.\n" and conflicts, result.stderr
    return [named_lines(conflict) for conflict in conflicts], named_lines(listed)


def named_lines(text):
    return [re.fullmatch(r"  line (\d+): (.*)\n", line).groups() for line in text.splitlines(keepends=True)]
