#!/usr/bin/env python3
"""Checks that a world with a great many `limit` lines isn't much slower to paint."""
import os
import pathlib
import random
import resource
import subprocess

SIDE = 400  # in tiles, each of one cell
RULES = "tile 1\ngrid height 0 1\nmaterial grass #00ff00\nbase grass\n"


def seconds_to_paint(areas):
    """Returns the CPU time, which doesn't depend on the number of cores or on how busy they are."""
    lines = (f"limit 2 from {left} {top} to {right} {bottom}\n" for left, top, right, bottom in areas)
    pathlib.Path("world/rules.txt").write_text(RULES + "".join(lines))
    before = resource.getrusage(resource.RUSAGE_CHILDREN).ru_utime
    subprocess.run([os.environ["PROGRAM"], "world", "painted"], check=True)
    return resource.getrusage(resource.RUSAGE_CHILDREN).ru_utime - before


def layouts():
    rng = random.Random(1)

    def scattered(count, max_side, extent=SIDE):
        corners = [(rng.randrange(extent), rng.randrange(extent)) for _ in range(count)]
        return [(x, y, x + rng.randrange(max_side), y + rng.randrange(max_side)) for x, y in corners]

    yield "one for each tile", [(x, y, x, y) for y in range(SIDE) for x in range(SIDE)]
    yield "small areas in no order", scattered(SIDE * SIDE // 2, 3)
    yield "areas that are mostly outside the world", scattered(SIDE * SIDE // 2, 9, 4 * SIDE)
    yield "large areas that overlap", scattered(2000, SIDE)


os.mkdir("world")
pathlib.Path("world/height.pgm").write_bytes(f"P5 {SIDE} {SIDE} 255\n".encode() + bytes(SIDE * SIDE))
usual = seconds_to_paint([])
slow = []
for name, areas in layouts():
    seconds = seconds_to_paint(areas)
    if seconds > 5 * usual + 2:
        slow.append(f"{name}: {seconds:.1f} s")
assert not slow, f"it takes {usual:.1f} s with no limits, but with {', '.join(slow)}"
