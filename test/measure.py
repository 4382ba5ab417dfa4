#!/usr/bin/env python3
"""Measures the cutting lists that $PROGRAM prints against the spec, with none of its code.

Each job is made from a hidden layout, so it's known to have one. A point is an (x, y) of Fractions.
"""
import os
import random
import subprocess
from fractions import Fraction

DIRECTIONS = {"up": (0, -1), "right": (1, 0), "down": (0, 1), "left": (-1, 0)}
EDGES = {"top": (0, -1), "right": (1, 0), "bottom": (0, 1), "left": (-1, 0)}


def turned(top_faces, step):
    """A step on a panel, as a step on the fabric."""
    up_x, up_y = DIRECTIONS[top_faces]
    return (-up_y * step[0] - up_x * step[1], up_x * step[0] - up_y * step[1])


class Panel:
    def __init__(self, name, rng):
        self.name = name
        self.width, self.height = (Fraction(rng.randint(80, 900), 16) for _ in range(2))
        self.allowance = {edge: Fraction(rng.randint(0, 40), 16) for edge in EDGES}
        self.nap = rng.choice(list(DIRECTIONS))
        self.top_faces = next(way for way in DIRECTIONS if turned(way, DIRECTIONS[self.nap]) == (0, 1))
        self.whole = (
            self.width + self.allowance["left"] + self.allowance["right"],
            self.height + self.allowance["top"] + self.allowance["bottom"],
        )
        self.size = tuple(map(abs, turned(self.top_faces, self.whole)))

    def line(self):
        allowances = " ".join(f"allowance.{edge}={float(a)}" for edge, a in self.allowance.items())
        size = f"width={float(self.width)} height={float(self.height)}"
        return f"panel {self.name} {size} nap={self.nap} {allowances}"

    def edge_facing(self, way):
        return next(edge for edge in EDGES if turned(self.top_faces, EDGES[edge]) == way)

    def edge_length(self, edge):
        return self.width if edge in ("top", "bottom") else self.height

    def stitch(self, corner, edge, distance):
        """Where a mark is on the fabric, found by turning it about the middle of the cut."""
        x, y = {
            "top": (distance, 0),
            "bottom": (distance, self.height),
            "left": (0, distance),
            "right": (self.width, distance),
        }[edge]
        x += self.allowance["left"] - self.whole[0] / 2
        y += self.allowance["top"] - self.whole[1] / 2
        x, y = turned(self.top_faces, (x, y))
        return (corner[0] + self.size[0] / 2 + x, corner[1] + self.size[1] / 2 + y)


class Job:
    def __init__(self, seed, count):
        rng = random.Random(seed)
        self.across, self.along = (Fraction(rng.randint(1, 1000), 16) for _ in range(2))
        self.kind = rng.choice(["straight", "half-drop"])
        self.panels = [Panel(f"p{i}", rng) for i in range(count)]
        self.seams = []
        hidden_x = [Fraction(0)]
        for at, panel in list(enumerate(self.panels))[1:]:
            x = Fraction(0)
            if rng.random() < 0.8:
                other = rng.randrange(max(0, at - 5), at)
                way = rng.choice(list(DIRECTIONS.values()))
                first = self.mark(self.panels[other], way, rng)
                second = self.mark(panel, (-way[0], -way[1]), rng)
                self.seams.append(rng.sample([first, second], 2))
                x = first[0].stitch((hidden_x[other], 0), *first[1:])[0]
                x -= panel.stitch((0, 0), *second[1:])[0]
            hidden_x.append(x % self.across)

        # The fabric is often only just wide enough for the hidden layout.
        self.width = max(x + panel.size[0] for x, panel in zip(hidden_x, self.panels))
        self.width += rng.choice([0, 60])

    @staticmethod
    def mark(panel, way, rng):
        edge = panel.edge_facing(way)
        return (panel, edge, Fraction(rng.randint(0, int(panel.edge_length(edge) * 16)), 16))

    def text(self):
        repeat = f"across={float(self.across)} along={float(self.along)} repeat={self.kind}"
        lines = [f"fabric width={float(self.width)} {repeat}"]
        lines += [panel.line() for panel in self.panels]
        for seam in self.seams:
            lines.append("seam " + " ".join(f"{p.name}.{edge}@{float(d)}" for p, edge, d in seam))
        return "\n".join(lines)

    def same_pattern(self, a, b):
        columns = (a[0] - b[0]) / self.across
        rows = (a[1] - b[1]) / self.along - (columns / 2 if self.kind == "half-drop" else 0)
        return columns.denominator == 1 and rows.denominator == 1


def run(text, effort):
    command = [os.environ["PROGRAM"], "--effort", str(effort)]
    return subprocess.run(command, input=text, capture_output=True, text=True)


def measure(job, effort):
    result = run(job.text(), effort)
    assert result.returncode == 0, result.stderr
    lines = result.stdout.splitlines()
    rows = [line.split() for line in lines[6:]]
    cuts = {row[0]: (*map(Fraction, row[1:5]), row[5]) for row in rows}
    assert len(rows) == len(job.panels)

    for panel in job.panels:
        x, y, width, length, top_faces = cuts[panel.name]
        assert (width, length) == panel.size and top_faces == panel.top_faces, panel.name
        assert 0 <= x and x + width <= job.width and 0 <= y, panel.name

    end = max(y + length for _, y, _, length, _ in cuts.values())
    assert Fraction(lines[0].split()[1].rstrip(",")) == end

    crossing = []
    for x, y, width, length, _ in sorted(cuts.values(), key=lambda cut: cut[1]):
        crossing = [(left, right, bottom) for left, right, bottom in crossing if bottom > y]
        assert all(right <= x or x + width <= left for left, right, _ in crossing), (x, y)
        crossing.append((x, x + width, y + length))

    for seam in job.seams:
        a, b = (panel.stitch(cuts[panel.name][:2], edge, d) for panel, edge, d in seam)
        assert job.same_pattern(a, b), seam


def long_loop_is_named(count):
    lines = ["fabric width=137 across=7 along=9 repeat=straight"]
    lines += [f"panel p{i} width=10 height=10 nap=down allowance=1" for i in range(count)]
    lines += [f"seam p{i}.right p{(i + 1) % count}.left" for i in range(count)]
    result = run("\n".join(lines), 1)
    assert (result.returncode, result.stdout) == (1, "")
    assert result.stderr.count(": seam ") == count


for seed in range(60):
    print("seed", seed)
    measure(Job(seed, 1 + seed % 15), effort=1)
measure(Job(0, 10_000), effort=1)
long_loop_is_named(10_000)
