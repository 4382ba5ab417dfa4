"""Reads the examples, makes large orders of them, and holds those to a length and a time."""
import os
import re
from fractions import Fraction
from functools import cache
from pathlib import Path

from helpers.command import cutting_list

EXAMPLES = Path(__file__).resolve().parents[2] / "examples"

# An order may take 30 seconds where one chair takes a little over two. A ratio of processor time
# holds on a slow or a busy machine too.
MAX_TIME_IN_CHAIRS = 12


def example(name):
    return (EXAMPLES / f"{name}.job").read_text()


def order(furniture, count, narrowing=0):
    """Copies of an example, each with its own names, and with panels this much narrower than the last."""
    lines = example(furniture).splitlines()
    job = [line for line in lines if line.startswith("fabric")]
    for copy in range(count):
        for line in lines:
            if line.startswith("panel"):
                _, name, rest = line.split(maxsplit=2)
                rest = re.sub(r"width=(\S+)", lambda width: f"width={float(width[1]) - copy * narrowing}", rest)
                job.append(f"panel {name}-{copy} {rest}")
            elif line.startswith("motif"):
                job.append(re.sub(r"^motif \S+", rf"\g<0>-{copy}", line))
            elif line.startswith("seam"):
                job.append(line.replace(".", f"-{copy}."))
    return "\n".join(job)


def with_gap(job):
    return job.replace("fabric", "fabric gap=0.5")


def length_and_time(job):
    before = os.times().children_user
    length = cutting_list(job).length
    return length, os.times().children_user - before


@cache
def chair_time():
    return length_and_time(order("armchair", 1))[1]


def hold(what, job, target, margin):
    length, time = length_and_time(job)
    print(f"{what}: {float(length)} against {target}, in the time of {time / chair_time():.1f} chairs")
    assert length <= Fraction(target) * Fraction(margin), what
    assert time <= MAX_TIME_IN_CHAIRS * chair_time(), what
