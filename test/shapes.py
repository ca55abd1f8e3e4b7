#!/usr/bin/env python3
"""Checks that shapes only cost time where they are, by comparing each print with a plainer one."""
import math
import os
import resource
import subprocess
import sys


def seconds(design):
    """Counts the processor's time, which other scripts don't add to."""
    before = resource.getrusage(resource.RUSAGE_CHILDREN).ru_utime
    subprocess.run([os.environ["PROGRAM"]], input=design.encode(), stdout=subprocess.DEVNULL, stderr=subprocess.DEVNULL, check=True)
    return resource.getrusage(resource.RUSAGE_CHILDREN).ru_utime - before


def disc(x, y, radius, corners):
    angles = [i * math.tau / corners for i in range(corners)]
    return "polygon " + " ".join(f"{x + radius * math.cos(a):.3f} {y + radius * math.sin(a):.3f}" for a in angles)


def comparisons():
    """Yields a name, a plain design, designs to compare with it, and how many times as long those may take."""
    poster, logo = "page 1189 841\nspacing 2\ndrift 10\n", disc(1100, 780, 15, 2000)
    yield "a logo on a poster", poster + "circle 1100 780 radius 15", [poster + logo, f"{poster}inlay {logo} drift 90"], 3


def main():
    too_slow = []
    for name, plain, designs, limit in comparisons():
        base = seconds(plain)
        times = [seconds(design) / base for design in designs]
        print(f"{name}: {base:.1f} s, and then", ", ".join(f"{time:.1f}" for time in times), "times as long", flush=True)
        if max(times) > limit:
            too_slow.append(name)

    if too_slow:
        sys.exit(f"too slow: {', '.join(too_slow)}")


if __name__ == "__main__":
    main()
