#!/usr/bin/env python3
"""make_world.py [--studio] FOLDER [SIDE]

Makes the grids and strokes of a mountain valley, to go with rules.txt. The valley is 1,024 cells on
a side, and is mirrored as often as it takes to fill a world of SIDE by SIDE cells.

With --studio it has studio_rules.txt and far more strokes. That's the world to time the program on.
"""
import array
import math
import pathlib
import random
import shutil
import sys

SIDE = 1024
CELL_METERS = 2
CELLS = range(SIDE)


def ease(t):
    return t * t * (3 - 2 * t)


def noise(spacing, rng):
    """Returns rows of gradient noise, with values from about -0.7 to 0.7."""
    count = SIDE // spacing + 2
    steps = [(at // spacing, at % spacing / spacing, ease(at % spacing / spacing)) for at in CELLS]
    lines = []
    for _ in range(count):
        angles = [rng.uniform(0, math.tau) for _ in range(count)]
        dx, dy = [math.cos(angle) for angle in angles], [math.sin(angle) for angle in angles]
        lines.append([
            (dx[i] * t * (1 - e) + dx[i + 1] * (t - 1) * e, dy[i] * (1 - e) + dy[i + 1] * e)
            for i, t, e in steps
        ])

    return [
        [(a + da * t) * (1 - e) + (b + db * (t - 1)) * e for (a, da), (b, db) in zip(*lines[i:i + 2])]
        for i, t, e in steps
    ]


def river_y(x):
    return 640 + 90 * math.sin(x / 150) + 28 * math.sin(x / 47)


def road_y(x):
    return 830 - x / 9 + 45 * math.sin(x / 110 + 1)


def make_heights():
    rng = random.Random(4)
    hills = [[0] * SIDE for _ in CELLS]
    for spacing, strength in [(301, 0.55), (139, 0.25), (61, 0.1), (23, 0.025), (7, 0.005)]:
        hills = [
            [hill + strength * (1 - 2 * abs(value)) for hill, value in zip(row, values)]
            for row, values in zip(hills, noise(spacing, rng))
        ]

    river = [river_y(x) for x in CELLS]
    return [
        [10 + hills[y][x] * (30 + 370 * ease(min(abs(y - river[x]) / 560, 1))) for x in CELLS]
        for y in CELLS
    ]


def slope_at(heights, x, y):
    x, y = min(x, SIDE - 2), min(y, SIDE - 2)
    rise = math.hypot(heights[y][x + 1] - heights[y][x], heights[y + 1][x] - heights[y][x])
    return math.degrees(math.atan(rise / CELL_METERS))


def dab(x, y, center_x, center_y, radius):
    """A round brush with a soft rim."""
    return (radius - math.hypot(x - center_x, y - center_y)) / 8


def save(path, side, maximum, value_at):
    """Saves a PGM picture of values that go from 0 for black to 1 for white."""
    rows = []
    for y in CELLS:
        row = [round(min(max(value_at(x, y), 0), 1) * maximum) for x in CELLS]
        rows.append(array.array("B" if maximum == 255 else "H", row + row[::-1]))
        if sys.byteorder == "little":
            rows[-1].byteswap()

    rows += rows[::-1]
    with open(path, "wb") as file:
        file.write(f"P5\n{side} {side}\n{maximum}\n".encode())
        for y in range(side):
            file.write((rows[y % len(rows)] * (side // len(rows) + 1))[:side])


def scatter_dabs(rng):
    """Returns the strength of a few dabs at each place, which cover about 3% of the valley."""
    strengths = {}
    for _ in range(9):
        center_x, center_y, radius = rng.randrange(SIDE), rng.randrange(SIDE), rng.randrange(12, 52)
        for y in range(center_y - radius, center_y + radius):
            for x in range(center_x - radius, center_x + radius):
                strengths[x, y] = max(strengths.get((x, y), 0), dab(x, y, center_x, center_y, radius))
    return strengths


def main(is_studio, folder, side=SIDE):
    folder, side = pathlib.Path(folder), int(side)
    (folder / "strokes").mkdir(parents=True, exist_ok=True)
    rules = pathlib.Path(__file__).with_name("studio_rules.txt" if is_studio else "rules.txt")
    shutil.copy(rules, folder / "rules.txt")
    heights = make_heights()
    save(folder / "height.pgm", side, 65535, lambda x, y: heights[y][x] / 400)
    save(folder / "slope.pgm", side, 255, lambda x, y: slope_at(heights, x, y) / 90)
    save(folder / "wetness.pgm", side, 255, lambda x, y: math.exp(-abs(y - river_y(x)) / 130))
    save(folder / "road.pgm", side, 255, lambda x, y: abs(y - road_y(x)) * CELL_METERS / 51)

    if is_studio:
        rng = random.Random(7)
        for material in ["grass", "dirt", "rock", "paving"]:
            dabs = scatter_dabs(rng)
            save(folder / f"strokes/{material}.pgm", side, 255, lambda x, y: dabs.get((x, y), 0))
        return

    # A quarry beside the road, and a meadow that an artist wants in the snow.
    save(folder / "strokes/rock.pgm", side, 255, lambda x, y: dab(x, y, 330, 830, 40))
    save(folder / "strokes/grass.pgm", side, 255, lambda x, y: dab(x, y, 110, 120, 30))


if __name__ == "__main__":
    operands = [word for word in sys.argv[1:] if word != "--studio"]
    if len(operands) not in (1, 2):
        sys.exit(__doc__)
    main("--studio" in sys.argv, *operands)
