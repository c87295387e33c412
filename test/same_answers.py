#!/usr/bin/env python3
"""Checks that the built program still paints what it did before it was tuned.

Other tests run vector code a lane at a time, so this is what checks the real instructions. The world
is wider than a window, and is made with whole numbers only, so that it's the same on any machine.
"""
import hashlib
import os
import pathlib
import subprocess

WIDTH, HEIGHT = 4301, 203
DIGESTS = {
    64: "6b15b28b02fa8add06af8f73539df9214c57479bdb64103b31e93df0ea37718d",
    128: "43860189003e4be29dbe37f0d970910c4590a744806ad58b87ca6bb21ba795fe",
    100: "ab3e61276a42ce417b93c8e6148cfbe26306485ca340dfc44443519274cfd66c",
    13: "39d8d144cbdeffb1534a57f748f628eeb8d4fd1a260de0072d1396948c7e9979",
}


def wave(at, period, peak):
    """Rises from 0 to `peak` and falls again, in each period."""
    return abs(at % period * 2 - period) * peak // period


def save(name, size, value_at):
    with open(f"world/{name}.pgm", "wb") as file:
        file.write(f"P5 {WIDTH} {HEIGHT} {256 ** size - 1}\n".encode())
        for y in range(HEIGHT):
            file.write(b"".join(value_at(x, y).to_bytes(size, "big") for x in range(WIDTH)))


os.makedirs("world/strokes")
save("height", 2, lambda x, y: wave(x + y, 1500, 55000) + wave(x - 3 * y, 170, 9000))
save("slope", 1, lambda x, y: wave(2 * x + y, 410, 120) + wave(y - x, 37, 30))
save("wetness", 1, lambda x, y: wave(x + 4 * y, 2300, 255))
save("road", 1, lambda x, y: min(wave(x + 9 * y, 3100, 900), 255))
for number, material in enumerate(["grass", "dirt", "rock", "snow", "paving"]):
    period = 310 + 47 * number
    save(f"strokes/{material}", 1, lambda x, y: max(wave(x, period, 900) + wave(y, 90, 100) - 745, 0))

rules = (pathlib.Path(__file__).resolve().parent.parent / "demo/studio_rules.txt").read_text()
for tile, expected in DIGESTS.items():
    pathlib.Path("world/rules.txt").write_text(rules.replace("tile 64", f"tile {tile}"))
    assert subprocess.run([os.environ["PROGRAM"], "world", "painted"]).returncode == 1
    files = [pathlib.Path("painted", name) for name in ["weights.bin", "preview.png", "report.txt"]]
    digest = hashlib.sha256(b"".join(file.read_bytes() for file in files)).hexdigest()
    assert digest == expected, f"in tiles of {tile}, the digest is {digest}"
