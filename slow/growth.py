#!/usr/bin/env python3
"""Checks README.md's promises that half the spacing takes four times as long, and `simplify` under twice.

It takes a few minutes, and needs a quiet machine, so the gate doesn't run it:

    stet build && PROGRAM=tmp/main slow/growth.py
"""
import os
import resource
import subprocess
import sys

# A quarter of the spacing is 16 times the work. The rest allows for caches and for noise.
MAX_GROWTH = 16 * 1.6

# Each kind of print is hard on another part of the program.
KINDS = {
    "long lines": "drift 5\ngrain 200",
    "short lines": "drift 0\ngrain {five_spacings} strength 2\nmin-length {spacing}",
    "rings": "whirl 600 420 radius 100",
    "lines that are dropped": "source 300 400 radius 100\nsink 900 400 radius 100\nmin-length 800",
    "wide bands": "source 200 200 radius 99\nbox 500 300 700 500\npen a #000 band 200\npen b #f00",
    "dyes": "drift 0\npen a #000\npen b #f00 band 0\n" + "dye 600 420 radius 5 pen b\n" * 20,
    "inlays": "drift 0\npen a #000\npen b #f00\ninlay circle 500 420 radius 300 drift 70\ninlay box 600 200 900 600 rim 0.1",
}


def seconds(kind, spacing):
    design = f"page 1189 841\nspacing {spacing}\n" + kind.format(spacing=spacing, five_spacings=5 * spacing)
    before = resource.getrusage(resource.RUSAGE_CHILDREN).ru_utime
    subprocess.run(
        [os.environ["PROGRAM"]], input=design.encode(), stdout=subprocess.DEVNULL, stderr=subprocess.DEVNULL, check=True
    )
    return resource.getrusage(resource.RUSAGE_CHILDREN).ru_utime - before


def main():
    too_slow = []
    for name, kind in KINDS.items():
        coarse, fine = seconds(kind, 3), seconds(kind, 0.75)
        print(f"{name}: {coarse:.1f} s, then {fine:.1f} s, which is {fine / coarse:.0f} times as long", flush=True)
        if fine > MAX_GROWTH * coarse:
            too_slow.append(name)

        for tolerance in (0.001, 1):
            simplified = seconds(f"{kind}\nsimplify {tolerance}", 0.75)
            print(f"  with simplify {tolerance}: {simplified / fine:.1f} times as long again", flush=True)
            if simplified > 2 * fine:
                too_slow.append(f"{name} with simplify {tolerance}")

    if too_slow:
        sys.exit(f"too slow: {', '.join(too_slow)}")


if __name__ == "__main__":
    main()
