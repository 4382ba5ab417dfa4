"""Measures the cutting list for a drawn job against the spec's rules, with none of the program's code."""
from fractions import Fraction

from helpers.command import cutting_list


def measure(job, effort):
    """Returns the list's length."""
    printed = cutting_list(job.text(), f"--effort={effort}")
    cuts = printed.cuts
    assert len(cuts) == len(job.panels)

    for panel in job.panels:
        x, y, width, length, top_faces = cuts[panel.name]
        assert (width, length) == panel.size and top_faces == panel.top_faces, panel.name
        assert 0 <= x and x + width <= job.width and 0 <= y, panel.name

    end = max(y + length for _, y, _, length, _ in cuts.values())
    assert (printed.length, printed.width) == (end, job.width)
    area = sum(cut.width * cut.length for cut in cuts.values())
    assert abs(printed.percent - 100 * area / (job.width * end)) <= Fraction(1, 20)

    # The list is in the order that the cuts come off the roll, and none of that is left bare first,
    # apart from less than a repeat where motifs are placed.
    starts = [(cut.y, cut.x) for cut in cuts.values()]
    assert starts == sorted(starts)
    assert starts[0][0] < job.along if job.motifs else starts[0][0] == 0

    # A cut has to be the gap across from any that end less than the gap before it starts.
    crossing, gap = [], job.gap
    for x, y, width, length, _ in sorted(cuts.values(), key=lambda cut: cut[1]):
        crossing = [(left, right, bottom) for left, right, bottom in crossing if y - bottom < gap]
        assert all(x - right >= gap or left - (x + width) >= gap for left, right, _ in crossing), (x, y)
        crossing.append((x, x + width, y + length))

    for seam in job.seams:
        a, b = (mark.on_fabric(cuts[mark.panel.name][:2]) for mark in seam.marks)
        assert job.same_pattern(a, b), seam.line()

    assert printed.center == (job.center if job.motifs else None)
    for motif in job.motifs:
        assert motif.is_placed(job, cuts[motif.panel.name][:2]), motif.line()

    return printed.length
