#!/usr/bin/env python3
"""Tests that the picture which $PROGRAM draws for a job shows the layout in its cutting list."""
import re
from fractions import Fraction
from xml.etree import ElementTree

from helpers.command import cutting_list, output
from helpers.drawn_jobs import EDGES, Job, Mark

SVG = "{http://www.w3.org/2000/svg}"
CLOCKWISE_DEGREES = {"up": 0, "right": 90, "down": 180, "left": 270}

# Pixels are rounded to one place, from a float.
ROUNDING = Fraction(1, 20) + Fraction(1, 10**6)


def numbers(pattern, text):
    return [Fraction(number) for number in re.fullmatch(pattern, text).groups()]


def box(group):
    [rect] = group
    assert rect.tag == SVG + "rect" and "transform" not in {**group.attrib, **rect.attrib}
    return [Fraction(rect.get(name)) for name in ("x", "y", "width", "height")]


def stitching_box(panel, cut):
    xs, ys = zip(*(Mark(panel, edge, None).on_fabric(cut[:2]) for edge in EDGES))
    return (min(xs), min(ys), max(xs) - min(xs), max(ys) - min(ys))


def check_marks(job, tile, cover, scale):
    """The tile has to repeat as the pattern does, and hold a whole mark for each of its motifs."""
    assert tile.tag == SVG + "pattern" and tile.get("patternUnits") == "userSpaceOnUse"
    assert cover.get("fill") == f"url(#{tile.get('id')})"

    def lengths(element, *names):
        """These are exact to well within the last place that can be written, so they can't drift."""
        return [round(Fraction(element.get(name)) / scale, 8) for name in names]

    x, y, width, length = lengths(tile, "x", "y", "width", "height")
    assert job.same_pattern((width, 0), (0, 0)) and job.same_pattern((0, length), (0, 0))
    centers = set()
    for mark in tile:
        cx, cy, rx, ry = lengths(mark, "cx", "cy", "rx", "ry")
        assert job.same_pattern((x + cx, y + cy), job.center)
        assert 0 < rx <= cx <= width - rx and 0 < ry <= cy <= length - ry
        centers.add((cx, cy))
    assert len(centers) * job.across * job.along == width * length


def compare(job, effort):
    printed = cutting_list(job.text(), f"--effort={effort}")
    page = ElementTree.fromstring(output(job.text(), f"--effort={effort}", "--svg"))
    _, title, roll = page
    assert title.text == f"{printed.summary}. The nap runs down the page."

    fabric, *parts = roll
    scale = box(fabric)[2] / job.width
    assert scale > 0

    def shows(pixels, lengths):
        return all(abs(drawn - length * scale) <= ROUNDING for drawn, length in zip(pixels, lengths))

    assert shows(box(fabric), (0, 0, job.width, printed.length))

    # All of the fabric is on the page, below the title.
    left, top = numbers(r"translate\((\S+) (\S+)\)", roll.get("transform"))
    page_width, page_height = numbers(r"0 0 (\S+) (\S+)", page.get("viewBox"))
    assert 0 <= left and left + box(fabric)[2] <= page_width
    assert Fraction(title.get("y")) < top and top + box(fabric)[3] <= page_height

    # The motifs' marks come last, so that the panels don't hide them.
    if job.center:
        *parts, tile, cover = parts
        assert box(cover) == box(fabric)
        check_marks(job, tile, cover, scale)

    # Each panel has its cut, then its stitching lines, then its name.
    assert len(parts) == 3 * len(job.panels)
    drawn = {parts[at + 2].text: parts[at : at + 3] for at in range(0, len(parts), 3)}
    for panel in job.panels:
        cut = printed.cuts[panel.name]
        outline, stitching, label = drawn[panel.name]
        assert shows(box(outline), cut[:4]), panel.name
        assert "stroke-dasharray" in stitching.attrib and "stroke-dasharray" not in outline.attrib

        x, y, width, length = stitching_box(panel, cut)
        assert shows(box(stitching), (x, y, width, length)), panel.name
        *middle, degrees = numbers(r"translate\((\S+) (\S+)\) rotate\((\S+)\)", label.get("transform"))
        assert shows(middle, (x + width / 2, y + length / 2)), panel.name
        assert degrees == CLOCKWISE_DEGREES[cut.top_faces], panel.name
        assert 0 < Fraction(label.get("font-size")) <= panel.height * scale, panel.name


for seed in range(20):
    print("seed", seed)
    compare(Job(seed, 1 + seed), effort=seed % 2)
    compare(Job(seed, 1 + seed).with_center(seed), effort=0)
    compare(Job(seed, 1 + seed).with_motifs(seed), effort=0)
    compare(Job(seed, 1 + seed).with_gap(Fraction(1 + seed, 8)), effort=0)
compare(Job(0, 1_000), effort=0)
