#!/usr/bin/env python3
"""Checks that the built program still paints what it did before it was tuned.

Other tests run vector code a lane at a time, so this is what checks the real instructions. The world
is wider than a window, and is made with whole numbers only, so that it's the same on any machine.
"""
import hashlib
import os
import pathlib
import subprocess

WIDTH, HEIGHT = 4301, 203
DIGESTS = {
    64: "1f218d5571ae1e2628835fa50d3248c36ead06a47bacf2a89ce1fdc0eebe2dd0",
    128: "582b3e423b88e5cac2277c66b13b3404bfcc5bb953649f829b5c607f4f4a8d75",
    100: "d89b6e3af9fe2ef5128b46aa0229f90fc8b2a8b4ef149d979c581b22a6fbe507",
    13: "088c00be865f5773f0edfd9b6429bc735e7485c4e14c32b3d61dc1e031905b17",
}


def wave(at, period, peak):
    """Rises from 0 to `peak` and falls again, in each period."""
    return abs(at % period * 2 - period) * peak // period


def save(name, size, value_at):
    with open(f"world/{name}.pgm", "wb") as file:
        file.write(f"P5 {WIDTH} {HEIGHT} {256 ** size - 1}\n".encode())
        for y in range(HEIGHT):
            file.write(b"".join(value_at(x, y).to_bytes(size, "big") for x in range(WIDTH)))


os.makedirs("world/strokes")
save("height", 2, lambda x, y: wave(x + y, 1500, 55000) + wave(x - 3 * y, 170, 9000))
save("slope", 1, lambda x, y: wave(2 * x + y, 410, 120) + wave(y - x, 37, 30))
save("wetness", 1, lambda x, y: wave(x + 4 * y, 2300, 255))
save("road", 1, lambda x, y: min(wave(x + 9 * y, 3100, 900), 255))
for number, material in enumerate(["grass", "dirt", "rock", "snow", "paving"]):
    period = 310 + 47 * number
    save(f"strokes/{material}", 1, lambda x, y: max(wave(x, period, 900) + wave(y, 90, 100) - 745, 0))

rules = (pathlib.Path(__file__).resolve().parent.parent / "demo/studio_rules.txt").read_text()
for tile, expected in DIGESTS.items():
    pathlib.Path("world/rules.txt").write_text(rules.replace("tile 64", f"tile {tile}"))
    assert subprocess.run([os.environ["PROGRAM"], "world", "painted"]).returncode == 1
    files = [pathlib.Path("painted", name) for name in ["weights.bin", "preview.png", "report.txt"]]
    digest = hashlib.sha256(b"".join(file.read_bytes() for file in files)).hexdigest()
    assert digest == expected, f"in tiles of {tile}, the digest is {digest}"
