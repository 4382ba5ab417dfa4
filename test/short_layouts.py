#!/usr/bin/env python3
"""Holds the usual search of $PROGRAM, with no options, to a length on jobs of real size."""
import random
from collections import namedtuple
from fractions import Fraction

from helpers.command import cutting_list
from helpers.examples import example

WIDTH = 137

Tile = namedtuple("Tile", "x y width length")


def split(tile, rng):
    """Cuts a tile in two, across its longer side."""
    side = max(tile.width, tile.length)
    at = rng.randint(side // 4, side * 3 // 4)
    if side == tile.width:
        return [tile._replace(width=at), tile._replace(x=tile.x + at, width=side - at)]
    return [tile._replace(length=at), tile._replace(y=tile.y + at, length=side - at)]


def jigsaw(seed, count, length, kind):
    """A job that's made by cutting up this length with no waste, so that no layout is shorter.

    With no allowances, neighbors match where they lie, and some of them are sewn together.
    """
    rng = random.Random(seed)
    tiles = [Tile(0, 0, WIDTH, length)]
    while len(tiles) < count:
        tiles.sort(key=lambda tile: tile.width * tile.length)
        tiles += split(tiles.pop(), rng)
    rng.shuffle(tiles)

    seams = []
    for i, a in enumerate(tiles):
        for j, b in enumerate(tiles):
            x, y = max(a.x, b.x), max(a.y, b.y)
            if a.x + a.width == b.x and y < min(a.y + a.length, b.y + b.length):
                seams.append(f"seam p{i}.right@{y - a.y} p{j}.left@{y - b.y}")
            if a.y + a.length == b.y and x < min(a.x + a.width, b.x + b.width):
                seams.append(f"seam p{i}.bottom@{x - a.x} p{j}.top@{x - b.x}")

    lines = [f"fabric width={WIDTH} across=22.5 along=32 repeat={kind}"]
    for i, tile in enumerate(tiles):
        lines.append(f"panel p{i} width={tile.width} height={tile.length} nap=down allowance=0")
    return "\n".join(lines + rng.sample(seams, count * 2 // 3))


def mean_excess(count):
    """How much longer than the shortest the layouts of four jigsaws are, as a share of it."""
    shortest = 20 * count
    kinds = ["straight", "half-drop"] * 2
    total = sum(cutting_list(jigsaw(seed, count, shortest, kind)).length for seed, kind in enumerate(kinds))
    return total / (len(kinds) * shortest) - 1


def check_limit(what, found, limit):
    print(f"{what}: {float(found):.4g}, and the limit is {limit}")
    assert 0 <= found <= Fraction(limit), what


# Each limit is about the worst that efforts from 8 to 12 give, so that a search which is just as
# good can pass with other random choices. With no search they'd be 403.5, 0.43 and 0.42.
check_limit("the armchair's length", cutting_list(example("armchair")).length, "328")
check_limit("the excess with 15 panels", mean_excess(15), "0.02")
check_limit("the excess with 60 panels", mean_excess(60), "0.19")
