#!/usr/bin/env python3
"""Compares simplified prints with whole ones, and checks the rules in NOTES.md on the lines as saved."""
import random
import sys
from pathlib import Path

sys.dont_write_bytecode = True
from audit import (
    check_gap, check_inside, check_line, check_self_crowding, comb, lines_in, micrometres, random_design, read_design, side
)
from audit_inlays import random_inlays


def way_along(point, a, b):
    return ((point[0] - a[0]) * (b[0] - a[0]) + (point[1] - a[1]) * (b[1] - a[1])), (b[0] - a[0]) ** 2 + (b[1] - a[1]) ** 2


def check_only_left_out(whole, light, tolerance):
    """Returns the saved line again, with a place on it beside each of the whole line's points."""
    assert (light[0], light[-1]) == (whole[0], whole[-1]), f"an end has moved from {whole[0]}"
    assert light[0] != light[-1] or len(light) >= 4, f"a flat ring at {whole[0]}"
    if any(all(point[axis] == whole[0][axis] for point in whole) for axis in (0, 1)):
        assert len(light) == 2, f"a level or upright line has a needless point at {light[1]}"

    places, first = [light[0]], 0
    for done, (a, b) in enumerate(zip(light, light[1:])):
        # The step that closes a ring may have no length, so its end can't be searched for.
        last = len(whole) - 1 if done == len(light) - 2 else whole.index(b, first + 1)
        for point in whole[first + 1 : last]:
            along, length = way_along(point, a, b)
            assert 0 <= along <= length and side(a, b, point) ** 2 <= tolerance**2 * length, f"strays from {point}"
            places.append((a[0] + (b[0] - a[0]) * along / length, a[1] + (b[1] - a[1]) * along / length))
        places.append(b)
        first = last
    return places


def audit(text, tolerance):
    """Returns the share of the points that are kept."""
    print(f"{text}\nsimplify {tolerance}", end="\n\n")

    design, whole, light = read_design(text), comb(text), comb(f"{text}\nsimplify {tolerance}")
    assert list(map(len, light)) == list(map(len, whole)), "a pen has other lines"
    whole, light = sum(whole, []), sum(light, [])
    places = {line: check_only_left_out(before, line, micrometres(tolerance)) for before, line in zip(whole, light)}

    check_gap(light, design.gap)
    for part, (shape, _, gap, _) in enumerate(design.parts):
        own = lines_in(part, light, design)
        if gap > design.gap:
            check_gap(own, gap)
        for line in own:
            check_line(line, part, design)
            check_self_crowding(places[line], gap)
            if shape:
                check_inside(places[line], shape, design.gap)
    return sum(map(len, light)) / sum(map(len, whole))


def random_case(rng):
    text = random_design(rng)
    if rng.random() < 0.5:
        text += random_inlays(rng, read_design(text).gap)
    return text, rng.choice(["0.001", "0.01", "0.05", "0.2", "1", "1"])


def main():
    samples = sorted((Path(__file__).resolve().parent.parent / "designs").glob("*.comb"))
    assert samples
    for sample in samples:
        assert audit(sample.read_text(), "0.01") < 1 / 3, f"{sample.name} keeps too many points"

    # Cutting corners would take these rings into an obstacle or over a seam, or make one too short.
    rings = "page 50 50\nmargin 1\nspacing 3\ngap 0.5\nwhirl 25 25 radius 10\n"
    for more in ["circle 25 25 radius 8.7", "box 18 18 32 32", "inlay circle 25 25 radius 9.8", "min-length 45.8"]:
        audit(rings + more, "1")

    rng = random.Random(1)
    for _ in range(100):
        audit(*random_case(rng))


if __name__ == "__main__":
    main()
