#!/usr/bin/env python3
"""Checks that a world whose tiles each have a `limit` line isn't much slower to paint."""
import os
import pathlib
import resource
import subprocess

SIDE = 400  # in tiles, each of one cell
RULES = "tile 1\ngrid height 0 1\nmaterial grass #00ff00\nbase grass\n"


def seconds_to_paint(areas):
    """Returns the CPU time, which doesn't depend on the number of cores or on how busy they are."""
    lines = (f"limit 2 from {left} {top} to {right} {bottom}\n" for left, top, right, bottom in areas)
    pathlib.Path("world/rules.txt").write_text(RULES + "".join(lines))
    before = resource.getrusage(resource.RUSAGE_CHILDREN).ru_utime
    subprocess.run([os.environ["PROGRAM"], "world", "painted"], check=True)
    return resource.getrusage(resource.RUSAGE_CHILDREN).ru_utime - before


os.mkdir("world")
pathlib.Path("world/height.pgm").write_bytes(f"P5 {SIDE} {SIDE} 255\n".encode() + bytes(SIDE * SIDE))
usual = seconds_to_paint([])
seconds = seconds_to_paint((x, y, x, y) for y in range(SIDE) for x in range(SIDE))
assert seconds < 5 * usual + 1, f"it took {seconds:.1f} s, and {usual:.1f} s with no limits"
