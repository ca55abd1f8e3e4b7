#!/usr/bin/env python3
"""Checks the rules in NOTES.md on the SVG that the built program writes.

It's written from the spec and shares nothing with the program. It tries the sample designs and
random ones, and measures in whole micrometres, with no tolerance.
"""
import math
import os
import random
import subprocess
import xml.etree.ElementTree as xml
from collections import defaultdict
from decimal import Decimal
from pathlib import Path

SVG = "{http://www.w3.org/2000/svg}"


def micrometres(text):
    return int(Decimal(text) * 1000)


def comb(design):
    """Returns the print's layers. Each is a list of lines, and a line is a list of points."""
    run = subprocess.run([os.environ["PROGRAM"]], input=design, capture_output=True, text=True)
    assert run.returncode == 0, run.stderr
    return [
        [[tuple(map(micrometres, pair.split(","))) for pair in line.get("points").split()] for line in layer]
        for layer in xml.fromstring(run.stdout).findall(SVG + "g")
    ]


def side(a, b, point):
    return (b[0] - a[0]) * (point[1] - a[1]) - (b[1] - a[1]) * (point[0] - a[0])


def is_near_segment(point, a, b, limit):
    x, y, dx, dy = point[0] - a[0], point[1] - a[1], b[0] - a[0], b[1] - a[1]
    along, length = x * dx + y * dy, dx * dx + dy * dy
    if along <= 0:
        return x * x + y * y < limit * limit
    if along >= length:
        return (x - dx) ** 2 + (y - dy) ** 2 < limit * limit
    return side(a, b, point) ** 2 < limit * limit * length


def are_near(a, b, c, d, limit):
    for axis in (0, 1):
        if min(a[axis], b[axis]) - max(c[axis], d[axis]) >= limit or min(c[axis], d[axis]) - max(a[axis], b[axis]) >= limit:
            return False
    if side(a, b, c) * side(a, b, d) < 0 and side(c, d, a) * side(c, d, b) < 0:
        return True
    return any(is_near_segment(*three, limit) for three in [(a, c, d), (b, c, d), (c, a, b), (d, a, b)])


def edges_of(corners):
    return list(zip(corners, corners[1:] + corners[:1]))


def is_inside(point, corners):
    turns = [
        math.atan2(side(point, a, b), (a[0] - point[0]) * (b[0] - point[0]) + (a[1] - point[1]) * (b[1] - point[1]))
        for a, b in edges_of(corners)
    ]
    return abs(sum(turns)) > math.pi


def read_design(design):
    """Returns the settings that the rules mention, and each obstacle's corners and rim."""
    settings, obstacles = {"page": [297_000, 210_000], "margin": [15_000]}, []
    for keyword, *words in (line.split() for line in design.splitlines() if line.strip()):
        if keyword in ("page", "margin", "gap", "min-length"):
            settings[keyword] = [micrometres(word) for word in words]
        elif keyword in ("circle", "bar", "box", "polygon"):
            rim = 0
            if words[-2] in ("radius", "rim"):
                words, rim = words[:-2], micrometres(words[-1])
            corners = list(zip(map(micrometres, words[::2]), map(micrometres, words[1::2])))
            if keyword == "box":
                (left, top), (right, bottom) = corners
                corners = [(left, top), (right, top), (right, bottom), (left, bottom)]
            obstacles.append((corners, rim))
    return settings, obstacles


def check_gap(lines, gap):
    size = gap + max(math.ceil(math.dist(a, b)) for line in lines for a, b in zip(line, line[1:])) * 2
    cells = defaultdict(list)
    for line in lines:
        steps = [(a[0] // size, a[1] // size, a, b) for a, b in zip(line, line[1:])]
        for column, row, a, b in steps:
            for cell in ((column + i, row + j) for i in (-1, 0, 1) for j in (-1, 0, 1)):
                for c, d in cells.get(cell, ()):
                    assert not are_near(a, b, c, d, gap), f"lines crowd at {a}"
        for column, row, a, b in steps:
            cells[column, row].append((a, b))


def audit(design):
    settings, obstacles = read_design(design)
    (width, height), [margin] = settings["page"], settings["margin"]
    layers = comb(design)
    lines = [line for layer in layers for line in layer]

    check_gap(lines, settings["gap"][0])
    for line in lines:
        steps = list(zip(line, line[1:]))
        assert sum(math.dist(a, b) for a, b in steps) >= settings["min-length"][0], "a fragment"
        assert all(margin <= x <= width - margin and margin <= y <= height - margin for x, y in line)
        for corners, rim in obstacles:
            assert not is_inside(line[0], corners), f"inside an obstacle at {line[0]}"
            for c, d in edges_of(corners):
                assert not any(are_near(a, b, c, d, rim + 1) for a, b in steps), "enters an obstacle"

    # However the pens share them out, the lines are those of the same design with one pen.
    rows = design.splitlines()
    assert len(layers) == max(1, sum(row.startswith("pen ") for row in rows))
    [plain] = comb("\n".join(row for row in rows if not row.startswith(("pen ", "dye "))))
    assert sorted(min(line, line[::-1]) for line in lines) == sorted(min(line, line[::-1]) for line in plain)
    return layers


def random_design(rng):
    def number(low, high):
        return f"{rng.uniform(low, high):.3f}"

    def places(count):
        return " ".join(f"{number(-5, 75)} {number(-5, 55)}" for _ in range(count))

    spacing = rng.uniform(0.8, 4)
    rows = [
        f"page 70 50\nmargin {number(0, 4)}\nspacing {spacing:.3f}\nmin-length {number(0, 12)}",
        f"gap {spacing * rng.choice([0.05, 0.5, 0.8, 1]):.3f}\nseed {rng.randrange(1000)}",
        f"drift {number(0, 360)}\npen a #000 band {rng.randint(1, 4)}\npen b #f00 band {rng.randint(0, 2)}",
    ]
    extras = [
        f"whirl {places(1)} radius {number(1, 30)} strength {number(-3, 3)} pull {rng.choice([0, 0.02, -0.4])}",
        f"whirl {places(1)} radius {number(1, 30)}",
        f"source {places(1)} radius {number(1, 30)}",
        f"sink {places(1)} radius {number(1, 30)}",
        f"grain {number(3, 60)} strength {number(0, 2)}",
        f"circle {places(1)} radius {number(0, 9)}",
        f"bar {places(2)} radius {rng.choice([0, 2])}",
        f"box {places(2)}",
        f"polygon {places(rng.randint(3, 7))} rim {rng.choice([0, 1])}",
        f"dye {places(1)} radius 5 pen b",
    ]
    return "\n".join(rows + rng.sample(extras, rng.randint(1, 7)))


def travel(layer):
    return sum(math.dist(line[-1], after[0]) for line, after in zip(layer, layer[1:]))


def main():
    samples = sorted((Path(__file__).resolve().parent.parent / "designs").glob("*.comb"))
    assert samples
    for sample in samples:
        print(sample.name)
        for layer in audit(sample.read_text()):
            assert travel(layer) < travel(sorted(layer)) / 2, "little better than left to right"

    rng = random.Random(1)
    for _ in range(60):
        design = random_design(rng)
        print(design, end="\n\n")
        audit(design)


if __name__ == "__main__":
    main()
