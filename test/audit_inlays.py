#!/usr/bin/env python3
"""Runs the checks in audit.py on designs with random inlays, and checks that their edges are crisp."""
import math
import random
import sys

sys.dont_write_bytecode = True
from audit import audit, depth_in, part_at, pen_of_each_line, random_design, read_design, shapes_to_avoid


def random_inlays(rng, gap):
    def places(count):
        return " ".join(f"{rng.uniform(-5, 75):.3f} {rng.uniform(-5, 55):.3f}" for _ in range(count))

    rows = []
    for _ in range(rng.randint(1, 4)):
        rim = rng.choice([0, 0.1, 3])
        shape = rng.choice([
            f"circle {places(1)} radius {rng.uniform(0, 25):.3f}",
            f"bar {places(2)} radius {rng.choice([0, 1, 8])}",
            f"box {places(2)} rim {rim}",
            f"polygon {places(rng.randint(3, 7))} rim {rim}",
        ])
        options = [f"spacing {max(gap, rng.randint(600, 6000)) / 1000}", f"drift {rng.randrange(360)}", f"pen {rng.choice('ab')}"]
        rows.append(" ".join(["\ninlay", shape, *rng.sample(options, rng.randint(0, 3))]))
    return "".join(rows)


def plain_drift(angle, gap):
    return f"page 70 50\nmargin 2\nspacing 1.4\ngap {gap / 1000}\ndrift {angle}\npen a #000\npen b #f00"


def audit_edges(text):
    """In a plain drift, a line only ends at the margin or at its part's edge."""
    print(text, end="\n\n")

    design = read_design(text)
    lines = pen_of_each_line(audit(text))
    for line in lines:
        part = part_at(line[0], design)
        shape, spacing, gap, _ = design.parts[part]

        def depth(place):
            own = [depth_in(shape, place)] if shape else []
            return min(own + [-depth_in(later, place) for later in shapes_to_avoid(part, design)])

        for (x, y), (u, v) in (line[:2], line[:-3:-1]):
            is_at_margin = min(x, y, design.width - x, design.height - y) <= design.margin + spacing
            if is_at_margin or depth((x, y)) <= spacing:
                continue

            # A line that just misses a corner is broken there, and then its pieces have to keep the gap.
            least = min(depth((x + (x - u) * i / 8, y + (y - v) * i / 8)) for i in range(64))
            ends = [end for other in lines if other != line for end in (other[0], other[-1])]
            is_at_piece = any(math.dist(end, (x, y)) <= gap + spacing * 0.3 for end in ends)
            assert 0 < least < design.gap * 0.55 and is_at_piece, f"a line ends early at {x, y}"


def main():
    rng = random.Random(1)
    for _ in range(30):
        design = random_design(rng)
        design += random_inlays(rng, read_design(design).gap) + rng.choice(["", "\nground bare\ninlay circle 35 25 radius 20"])
        print(design, end="\n\n")
        audit(design)

    for _ in range(30):
        gap = rng.choice([300, 700, 1400])
        audit_edges(plain_drift(rng.randrange(360), gap) + random_inlays(rng, gap))

    audit_edges(plain_drift(202, 1400) + "\ninlay polygon 68.928 9.288 46.569 40.200 44.916 27.570 49.230 17.712")


if __name__ == "__main__":
    main()
