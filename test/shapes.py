#!/usr/bin/env python3
"""Checks that shapes only cost time where they are, by comparing each print with a plainer one."""
import math
import os
import random
import resource
import subprocess
import sys


def seconds(design):
    """Counts the processor's time, which other scripts don't add to."""
    before = resource.getrusage(resource.RUSAGE_CHILDREN).ru_utime
    subprocess.run([os.environ["PROGRAM"]], input=design.encode(), stdout=subprocess.DEVNULL, stderr=subprocess.DEVNULL, check=True)
    return resource.getrusage(resource.RUSAGE_CHILDREN).ru_utime - before


def disc(x, y, radius, corners, petals=0):
    angles = [i * math.tau / corners for i in range(corners)]
    places = [(a, radius * (1 + math.sin(petals * a) / 4)) for a in angles]
    return "polygon " + " ".join(f"{x + r * math.cos(a):.3f} {y + r * math.sin(a):.3f}" for a, r in places)


def random_page(rng):
    """A poster with some of the things that look at its shapes."""
    extras = ["simplify 0.05", "pen a #000 band 3\npen b #c33", "whirl 500 400 radius 90", "inlay box 100 100 900 700"]
    return "\n".join([f"page 1189 841\nspacing 3\ndrift {rng.randrange(360)}", *rng.sample(extras, rng.randint(1, 4)), ""])


def random_mosaic(rng):
    """Thousands of inlays in any order. They may overlap, or leave ground between them."""
    size, pitch = rng.choice([1.6, 3, 4, 5]), 4
    inlays = []
    for x in range(15, 282, pitch):
        for y in range(15, 195, pitch):
            shapes = [f"box {x} {y} {x + size} {y + size}", f"circle {x} {y} radius {size / 2}", disc(x, y, size / 2, 5)]
            inlays.append(f"inlay {rng.choice(shapes)} drift {rng.randrange(360)}\n")
    rng.shuffle(inlays)
    return "".join(inlays + rng.sample(["simplify 0.05\n", "ground bare\n", "grain 50\n"], rng.randint(0, 2)))


def comparisons():
    """Yields a name, a plain design, designs to compare with it, and how many times as long those may take."""
    poster, logo = "page 1189 841\nspacing 2\ndrift 10\n", disc(1100, 780, 15, 2000)
    yield "a logo on a poster", poster + "circle 1100 780 radius 15", [poster + logo, f"{poster}inlay {logo} drift 90"], 3

    card = "drift 0\nspacing 0.7\nmin-length 1\npen a #000\npen b #c33\n"
    tiles = [f"inlay box {x} {y} {x + 3} {y + 3} drift {90 * ((x + y) % 2)}\n" for x in range(15, 282, 3) for y in range(15, 195, 3)]
    yield "a mosaic", card, [card + "".join(tiles)], 20  # The plain page takes half a second.

    rng = random.Random(1)
    for _ in range(5):
        page, x, y, radius = random_page(rng), rng.randint(-50, 1240), rng.randint(-50, 890), rng.randint(2, 6)
        shape = f"{disc(x, y, radius, rng.randint(500, 1500), petals=rng.randrange(6))} rim {rng.choice([0, 1])}"
        for use in ("", "inlay "):
            yield f"a detailed {use or 'obstacle '}at {x, y}", f"{page}{use}circle {x} {y} radius {radius}", [page + use + shape], 3

    yield "drawn mosaics", card, [card + random_mosaic(rng) for _ in range(3)], 20


def main():
    too_slow = []
    for name, plain, designs, limit in comparisons():
        base = seconds(plain)
        times = [seconds(design) / base for design in designs]
        print(f"{name}: {base:.1f} s, and then", ", ".join(f"{time:.1f}" for time in times), "times as long", flush=True)
        if max(times) > limit:
            too_slow.append(name)

    if too_slow:
        sys.exit(f"too slow: {', '.join(too_slow)}")


if __name__ == "__main__":
    main()
