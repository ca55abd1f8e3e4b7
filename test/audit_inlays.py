#!/usr/bin/env python3
"""Runs the checks in audit.py on designs with random inlays, and checks that their edges are crisp."""
import random
import sys

sys.dont_write_bytecode = True
from audit import audit, depth_in, part_at, pen_of_each_line, random_design, read_design, shapes_to_avoid


def random_inlays(rng, gap):
    def places(count):
        return " ".join(f"{rng.uniform(-5, 75):.3f} {rng.uniform(-5, 55):.3f}" for _ in range(count))

    rows = []
    for _ in range(rng.randint(1, 4)):
        rim = rng.choice([0, 0.1, 3])
        shape = rng.choice([
            f"circle {places(1)} radius {rng.uniform(0, 25):.3f}",
            f"bar {places(2)} radius {rng.choice([0, 1, 8])}",
            f"box {places(2)} rim {rim}",
            f"polygon {places(rng.randint(3, 7))} rim {rim}",
        ])
        options = [f"spacing {max(gap, rng.randint(600, 6000)) / 1000}", f"drift {rng.randrange(360)}", f"pen {rng.choice('ab')}"]
        rows.append(" ".join(["\ninlay", shape, *rng.sample(options, rng.randint(0, 3))]))
    return "".join(rows)


def audit_edges(rng):
    """In a plain drift, a line only ends at the margin or at its part's edge."""
    gap = rng.choice([300, 700, 1400])
    text = f"page 70 50\nmargin 2\nspacing 1.4\ngap {gap / 1000}\ndrift {rng.randrange(360)}\npen a #000\npen b #f00"
    text += random_inlays(rng, gap)
    print(text, end="\n\n")

    design = read_design(text)
    for line in pen_of_each_line(audit(text)):
        part = part_at(line[0], design)
        shape, spacing, _, _ = design.parts[part]
        for x, y in (line[0], line[-1]):
            is_at_margin = min(x, y, design.width - x, design.height - y) <= design.margin + spacing
            is_at_edge = shape and depth_in(shape, (x, y)) <= spacing
            is_at_overlay = any(depth_in(later, (x, y)) >= -spacing for later in shapes_to_avoid(part, design))
            assert is_at_margin or is_at_edge or is_at_overlay, f"a line ends early at {x, y}"


def main():
    rng = random.Random(1)
    for _ in range(30):
        design = random_design(rng)
        design += random_inlays(rng, read_design(design).gap) + rng.choice(["", "\nground bare\ninlay circle 35 25 radius 20"])
        print(design, end="\n\n")
        audit(design)

    for _ in range(30):
        audit_edges(rng)


if __name__ == "__main__":
    main()
