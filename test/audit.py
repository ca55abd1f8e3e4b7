#!/usr/bin/env python3
"""Checks the rules in NOTES.md on the SVG that the built program writes.

It's written from the spec and shares nothing with the program. It tries the sample designs and
random ones, and measures in whole micrometres, with no tolerance. Only a line's distance from its
own inlay's edge is sampled, in floats.
"""
import math
import os
import random
import re
import subprocess
import xml.etree.ElementTree as xml
from collections import defaultdict, namedtuple
from decimal import Decimal
from itertools import accumulate
from pathlib import Path

SVG = "{http://www.w3.org/2000/svg}"
INKSCAPE = "{http://www.inkscape.org/namespaces/inkscape}"

Design = namedtuple("Design", "width height margin spacing gap min_length obstacles pens dyes parts is_bare")
Part = namedtuple("Part", "shape spacing gap pen")  # The ground is the first, and has no shape.
Pen = namedtuple("Pen", "name color band")


def micrometres(text):
    return int(Decimal(text) * 1000)


def comb(design):
    """Returns the print's layers. Each is a list of lines, and a line is a list of points."""
    run = subprocess.run([os.environ["PROGRAM"]], input=design, capture_output=True, text=True)
    assert run.returncode == 0, run.stderr
    groups = xml.fromstring(run.stdout).findall(SVG + "g")
    labels = [(group.get(INKSCAPE + "label"), group.get("stroke")) for group in groups]
    assert labels == [(f"{i + 1} {pen.name}", pen.color) for i, pen in enumerate(read_design(design).pens)]
    return [
        [tuple(tuple(map(micrometres, pair.split(","))) for pair in line.get("points").split()) for line in group]
        for group in groups
    ]


def pen_of_each_line(layers):
    """Lines are keyed so that it doesn't matter which end they're drawn from."""
    return {min(line, line[::-1]): pen for pen, layer in enumerate(layers) for line in layer}


def without(design, *keywords):
    if "pen" in keywords:
        design = re.sub(r" pen \S+", "", design)
    return "".join(row + "\n" for row in design.splitlines() if row.partition(" ")[0] not in keywords)


def side(a, b, point):
    return (b[0] - a[0]) * (point[1] - a[1]) - (b[1] - a[1]) * (point[0] - a[0])


def is_near_segment(point, a, b, limit_squared):
    x, y, dx, dy = point[0] - a[0], point[1] - a[1], b[0] - a[0], b[1] - a[1]
    along, length = x * dx + y * dy, dx * dx + dy * dy
    if along <= 0:
        return x * x + y * y < limit_squared
    if along >= length:
        return (x - dx) ** 2 + (y - dy) ** 2 < limit_squared
    return side(a, b, point) ** 2 < limit_squared * length


def are_near(a, b, c, d, limit):
    for axis in (0, 1):
        if min(a[axis], b[axis]) - max(c[axis], d[axis]) >= limit or min(c[axis], d[axis]) - max(a[axis], b[axis]) >= limit:
            return False
    if side(a, b, c) * side(a, b, d) < 0 and side(c, d, a) * side(c, d, b) < 0:
        return True
    return any(is_near_segment(*three, limit * limit) for three in [(a, c, d), (b, c, d), (c, a, b), (d, a, b)])


def edges_of(corners):
    return list(zip(corners, corners[1:] + corners[:1]))


def is_inside(point, corners):
    turns = [
        math.atan2(side(point, a, b), (a[0] - point[0]) * (b[0] - point[0]) + (a[1] - point[1]) * (b[1] - point[1]))
        for a, b in edges_of(corners)
    ]
    return abs(sum(turns)) > math.pi


def read_shape(kind, words):
    """Returns the shape's corners and rim, and the line's options."""
    count = next((i for i, word in enumerate(words) if word.isalpha()), len(words))
    options = dict(zip(words[count::2], words[count + 1 :: 2]))
    corners = list(zip(map(micrometres, words[:count:2]), map(micrometres, words[1:count:2])))
    if kind == "box":
        (left, top), (right, bottom) = corners
        corners = [(left, top), (right, top), (right, bottom), (left, bottom)]
    return (corners, micrometres(options.get("radius", options.get("rim", 0)))), options


def read_design(design):
    """Returns what the rules mention, with the defaults that README.md gives."""
    settings, obstacles, pens, dyes, inlays = {}, [], [], [], []
    for keyword, *words in (line.split() for line in design.splitlines() if line.strip()):
        if keyword == "page":
            settings[keyword] = [micrometres(word) for word in words]
        elif keyword in ("margin", "spacing", "gap", "min-length"):
            settings[keyword] = micrometres(words[0])
        elif keyword in ("circle", "bar", "box", "polygon"):
            obstacles.append(read_shape(keyword, words)[0])
        elif keyword == "inlay":
            inlays.append(read_shape(words[0], words[1:]))
        elif keyword == "pen":
            options = dict(zip(words[2::2], words[3::2]))
            pens.append(Pen(words[0], words[1], int(options.get("band", 1))))
        elif keyword == "dye":
            x, y, _, radius, _, name = words
            dyes.append(((micrometres(x), micrometres(y)), micrometres(radius), [pen.name for pen in pens].index(name)))

    spacing = settings.get("spacing", 2 * settings.get("gap", 700))
    gap = settings.get("gap", spacing // 2)
    parts = [Part(None, spacing, gap, None)]
    for shape, options in inlays:
        own = micrometres(options.get("spacing", 0))
        pen = [pen.name for pen in pens].index(options["pen"]) if "pen" in options else None
        parts.append(Part(shape, own or spacing, max(gap, math.ceil(own / 2)), pen))

    return Design(
        *settings.get("page", [297_000, 210_000]),
        settings.get("margin", 15_000),
        spacing,
        gap,
        settings.get("min-length", 4 * spacing),
        obstacles,
        pens or [Pen("black", "#000", 1)],
        dyes,
        parts,
        "ground bare" in design,
    )


def check_gap(lines, gap):
    """A simplified line's stretches may be long, so each is filed by places that are up to 1 mm apart along it."""
    size = gap + 1002  # Ink is within half a millimetre of such a place, and a micrometre for rounding.
    cells = defaultdict(list)
    for line in lines:
        filed = []
        for a, b in zip(line, line[1:]):
            count = int(math.dist(a, b) // 1000) + 1
            own = {((a[0] + (b[0] - a[0]) * i // count) // size, (a[1] + (b[1] - a[1]) * i // count) // size) for i in range(count + 1)}
            nearby = {(column + i, row + j) for column, row in own for i in (-1, 0, 1) for j in (-1, 0, 1)}
            for c, d in {stretch for cell in nearby for stretch in cells.get(cell, ())}:
                assert not are_near(a, b, c, d, gap), f"lines crowd between {a} and {b}"
            filed += [(cell, (a, b)) for cell in own]
        for cell, stretch in filed:
            cells[cell].append(stretch)


def check_self_crowding(line, gap):
    """Parts of a line are near each other anyway if they're within two gaps and three steps along it."""
    lengths = [math.dist(a, b) for a, b in zip(line, line[1:])]
    along = [0, *accumulate(lengths)]
    neck, size = 2 * gap + 3 * max(lengths), gap + 2 * math.ceil(max(lengths))
    cells = defaultdict(list)
    for later, (a, b) in enumerate(zip(line, line[1:])):
        column, row = a[0] // size, a[1] // size
        for cell in ((column + i, row + j) for i in (-1, 0, 1) for j in (-1, 0, 1)):
            for earlier in cells.get(cell, ()):
                between = along[later] - along[earlier + 1]
                if line[0] == line[-1]:
                    between = min(between, along[-1] - along[later + 1] + along[earlier])
                assert between <= neck or not are_near(a, b, *line[earlier : earlier + 2], gap), f"crowds itself at {a}"
        cells[column, row].append(later)


def depth_in(shape, place):
    """How far inside a shape a place is, or if it's negative, outside. Where rims meet, it may be further in."""
    corners, rim = shape
    nearest = math.inf
    for a, b in edges_of(corners):
        x, y, dx, dy = place[0] - a[0], place[1] - a[1], b[0] - a[0], b[1] - a[1]
        way = min(max((x * dx + y * dy) / (dx * dx + dy * dy or 1), 0), 1)
        nearest = min(nearest, math.hypot(x - way * dx, y - way * dy))
    return rim + nearest if is_inside(place, corners) else rim - nearest


def part_at(place, design):
    return max([0] + [i for i, part in enumerate(design.parts) if i > 0 and depth_in(part.shape, place) >= 0])


def around(place, radius):
    return [(place[0] + radius * math.cos(i * math.tau / 60), place[1] + radius * math.sin(i * math.tau / 60)) for i in range(60)]


def shapes_to_avoid(part, design):
    return design.obstacles + [later.shape for later in design.parts[part + 1 :]]


def check_inside(line, shape, gap):
    for place in [*line, *(((a[0] + b[0]) / 2, (a[1] + b[1]) / 2) for a, b in zip(line, line[1:]))]:
        if depth_in(shape, place) < gap / 2:
            assert all(depth_in(shape, near) >= 0 for near in around(place, gap / 2)), f"on a seam at {place}"


def check_line(line, part, design):
    steps = list(zip(line, line[1:]))
    assert sum(math.dist(a, b) for a, b in steps) >= design.min_length, "a fragment"
    margin = design.margin
    assert all(margin <= x <= design.width - margin and margin <= y <= design.height - margin for x, y in line)
    if part > 0:
        check_inside(line, design.parts[part].shape, design.gap)
    for corners, rim in shapes_to_avoid(part, design):
        assert not is_inside(line[0], corners), f"inside an obstacle at {line[0]}"
        reach = rim + math.ceil(design.gap / 2)
        for c, d in edges_of(corners):
            assert not any(are_near(a, b, c, d, reach) for a, b in steps), "within half a gap of an obstacle or a seam"


def ink_finder(lines, reach):
    """Returns a function that says whether a place is within reach of any of the lines' points."""
    cells = defaultdict(list)
    for line in lines:
        for x, y in line:
            cells[x // reach, y // reach].append((x, y))

    def has_ink_near(place):
        column, row = place[0] // reach, place[1] // reach
        around = ((column + i, row + j) for i in (0, -1, 1) for j in (0, -1, 1))
        return any(math.dist(place, point) <= reach for cell in around for point in cells.get(cell, ()))

    return has_ink_near


def is_open(place, part, design):
    """Whether a place is in the part, and at least its spacing from every obstacle and seam."""
    shape, spacing, _, _ = design.parts[part]
    if shape and depth_in(shape, place) < spacing:
        return False
    return not any(
        is_inside(place, corners)
        or any(is_near_segment(place, a, b, (rim + spacing) ** 2) for a, b in edges_of(corners))
        for corners, rim in shapes_to_avoid(part, design)
    )


def check_filled(lines, every_length, part, design):
    """A place may only be bare because the lines through it would be too short."""
    spacing = design.parts[part].spacing
    reach = spacing * 3 // 2
    has_ink_near = ink_finder(every_length, reach)
    edge = design.margin + spacing
    for x in range(edge, design.width - edge, spacing * 2 // 3):
        for y in range(edge, design.height - edge, spacing * 2 // 3):
            assert has_ink_near((x, y)) or not is_open((x, y), part, design), f"bare at {x, y}, with no minimum length"

    # Those lines show how the flow runs, so none should have a long stretch on the real print's bare paper.
    # Lines only start at places that are a spacing apart, so a very choppy flow can still hide one.
    has_ink_near = ink_finder(lines, reach)
    for line in every_length:
        stretch = 0
        for a, b in zip(line, line[1:]):
            stretch = 0 if has_ink_near(a) or has_ink_near(b) else stretch + math.dist(a, b)
            assert stretch <= design.min_length + spacing, f"a line would fit at {a}"


def passes_through(line, center, radius):
    # The circle's edge counts, to the nearest square micrometre.
    return any(is_near_segment(center, a, b, radius * radius + 1) for a, b in zip(line, line[1:]))


def check_pens(layers, text, design):
    # However the pens share them out, the lines are those of the same design with one pen.
    [plain] = comb(without(text, "pen", "dye"))
    lines = [line for layer in layers for line in layer]
    assert sorted(min(line, line[::-1]) for line in lines) == sorted(min(line, line[::-1]) for line in plain)

    undyed = pen_of_each_line(comb(without(text, "dye")) if design.dyes else layers)
    for line, pen in undyed.items():
        own = design.parts[part_at(line[0], design)].pen
        assert design.pens[pen].band > 0 if own is None else pen == own, f"the wrong pen has the part at {line[0]}"
    for line, pen in pen_of_each_line(layers).items():
        stains = [pen for center, radius, pen in design.dyes if passes_through(line, center, radius)]
        assert pen == (stains[-1] if stains else undyed[line]), f"the wrong pen has the line at {line[0]}"


def lines_in(part, lines, design):
    return [line for line in lines if part_at(line[0], design) == part]


def audit(text):
    design, layers = read_design(text), comb(text)
    lines = [line for layer in layers for line in layer]
    check_gap(lines, design.gap)
    [every_length] = comb(without(text, "pen", "dye", "min-length") + "min-length 0")
    for part, (_, _, gap, _) in enumerate(design.parts):
        own = lines_in(part, lines, design)
        if part == 0 and design.is_bare:
            assert not own, "a line on a bare ground"
            continue
        if own and gap > design.gap:
            check_gap(own, gap)
        for line in own:
            check_line(line, part, design)
            check_self_crowding(line, gap)
        check_filled(own, lines_in(part, every_length, design), part, design)
    check_pens(layers, text, design)
    return layers


def audit_turns(rng):
    """Rules a page with a drift. An obstacle that's far off the page mustn't upset the turns."""
    angle, bands = rng.randrange(360), [rng.randint(low, 6) for low in (1, 0, 1, 1)]
    rows = [f"page 70 50\nmargin 2\ndrift {angle}", rng.choice(["", "circle -900 0 radius 1", "box 900 0 901 1"])]
    text = "\n".join(rows + [f"pen p{pen} #00{pen} band {band}" for pen, band in enumerate(bands)])
    print(text, end="\n\n")

    sine, cosine = math.sin(math.radians(angle)), math.cos(math.radians(angle))
    across = sorted((y * cosine - x * sine, pen) for ((x, y), *_), pen in pen_of_each_line(audit(text)).items())
    drawn = "".join(str(pen) for _, pen in across)
    one_round = "".join(str(pen) * band for pen, band in enumerate(bands))
    assert len(drawn) > 30 and drawn in one_round * len(drawn), f"the pens go {drawn}"


def random_design(rng):
    def number(low, high):
        return f"{rng.uniform(low, high):.3f}"

    def places(count):
        return " ".join(f"{number(-5, 75)} {number(-5, 55)}" for _ in range(count))

    spacing = rng.uniform(0.8, 4)
    rows = [
        f"page 70 50\nmargin {number(0, 4)}\nspacing {spacing:.3f}\nmin-length {number(0, 12)}",
        f"gap {spacing * rng.choice([0.05, 0.5, 0.8, 1]):.3f}\nseed {rng.randrange(1000)}",
        f"drift {number(0, 360)}\npen a #000 band {rng.randint(1, 4)}\npen b #f00 band {rng.randint(0, 2)}",
    ]
    extras = [
        f"whirl {places(1)} radius {number(1, 30)} strength {number(-3, 3)} pull {rng.choice([0, 0.02, -0.4])}",
        f"whirl {places(1)} radius {number(1, 30)}",
        f"source {places(1)} radius {number(1, 30)}",
        f"sink {places(1)} radius {number(1, 30)}",
        f"grain {number(3, 60)} strength {number(0, 2)}",
        f"circle {places(1)} radius {number(0, 9)}",
        f"bar {places(2)} radius {rng.choice([0, 2])}",
        f"box {places(2)}",
        f"polygon {places(rng.randint(3, 7))} rim {rng.choice([0, 1])}",
        f"dye {places(1)} radius 5 pen b",
    ]
    return "\n".join(rows + rng.sample(extras, rng.randint(1, 7)))


def varied(text, rng):
    """Leaves some settings to their defaults, and adds a pen with dyes that are finer than a step."""
    text = without(text, *rng.sample(["spacing", "gap", "min-length"], rng.randint(1, 3)))
    if read_design(text).spacing < 800:  # A tiny gap's default spacing is slow to audit.
        text = without(text, "gap")
    text += f"pen c #00f band {rng.randint(0, 3)}\n"
    for _ in range(12):
        text += f"dye {rng.randint(5, 65)} {rng.randint(5, 45)} radius {rng.choice([0.2, 2])} pen {rng.choice('abc')}\n"
    return text


def travel(layer):
    return sum(math.dist(line[-1], after[0]) for line, after in zip(layer, layer[1:]))


def main():
    samples = sorted((Path(__file__).resolve().parent.parent / "designs").glob("*.comb"))
    assert samples
    for sample in samples:
        print(sample.name)
        for layer in audit(sample.read_text()):
            assert travel(layer) < travel(sorted(layer)) / 2, "little better than left to right"

    rng = random.Random(1)
    for _ in range(60):
        design = random_design(rng)
        print(design, end="\n\n")
        audit(design)

    for _ in range(30):
        design = varied(random_design(rng), rng)
        print(design)
        audit(design)

    for _ in range(15):
        audit_turns(rng)


if __name__ == "__main__":
    main()
