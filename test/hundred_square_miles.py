#!/usr/bin/env python3
"""Paints the demo over 100 square miles at a meter a cell, and reads back all that's written. Then it
does so again with blending, and works out the seams from the weights. Last, it marks a material,
and works out the conflicts that follow."""
import os
import pathlib
import re
import shutil
import struct
import subprocess
import sys
import time
import zlib

SIDE = 16094
LIMIT = 3
NAMES = ["grass", "rock", "sand", "snow"]

if shutil.disk_usage(".").free < 4 << 30:
    pathlib.Path(os.environ["SKIP_FILE"]).write_text("it needs 4 GB of free disk")
    sys.exit()


def numbers(file, count):
    return struct.unpack(f"<{count}I", file.read(4 * count))


def checked_tiles(file, limit=LIMIT):
    """Yields each tile's column and row, its width and its layers."""
    assert file.read(4) == b"TPW1"
    width, height, tile, material_count = numbers(file, 4)
    names = [file.read(*numbers(file, 1)) for _ in range(material_count)]
    assert (width, height, names) == (SIDE, SIDE, [b"grass", b"rock", b"sand", b"snow"])
    for y in range(0, height, tile):
        for x in range(0, width, tile):
            cells = min(tile, width - x) * min(tile, height - y)
            materials = numbers(file, *numbers(file, 1))
            assert len(materials) <= limit, (x, y)
            layers = {material: file.read(cells) for material in materials}

            # Bytes add up to 255 if their big number does, with no carry from one to the next.
            total, low_bits = 0, int.from_bytes(b"\1" * cells, "little")
            for layer in layers.values():
                weights = int.from_bytes(layer, "little")
                assert (total ^ weights ^ (total + weights)) & low_bits == 0, (x, y)
                total += weights
            assert total == 255 * low_bits, (x, y)

            # The middle of the hand-painted quarry is all rock.
            if (x, y) == (320, 768):
                assert layers[1][(830 - y) * tile + 330 - x] == 255
            yield (x // tile, y // tile), min(tile, width - x), layers
    assert file.read() == b""


def check_preview(file):
    assert file.read(8) == b"\x89PNG\r\n\x1a\n"
    chunks = {}
    while size := file.read(4):
        chunk = file.read(4 + int.from_bytes(size, "big"))
        assert int.from_bytes(file.read(4), "big") == zlib.crc32(chunk)
        chunks[chunk[:4]] = chunk[4:]
    assert list(chunks) == [b"IHDR", b"IDAT", b"IEND"]
    assert struct.unpack(">II", chunks[b"IHDR"][:8]) == (2012, 2012)
    rows = zlib.decompress(chunks[b"IDAT"])
    assert len(rows) == 2012 * (1 + 3 * 2012)
    quarry = 830 // 8 * (1 + 3 * 2012) + 1 + 330 // 8 * 3
    assert rows[quarry:quarry + 3].hex() == "77706a"


def paint(exit_code=0):
    """Returns the report, and the materials that each cut-down tile dropped."""
    start = time.monotonic()
    assert subprocess.run([os.environ["PROGRAM"], "world", "painted"]).returncode == exit_code
    print(f"painted in {time.monotonic() - start:.1f} s")
    with open("painted/preview.png", "rb") as file:
        check_preview(file)
    report = pathlib.Path("painted/report.txt").read_text()
    assert "glacier_lake (line 44): it matches no cell" in report
    lines = re.findall(r"tile (\d+) (\d+): dropped (.*) to fit", report)
    return report, {(int(column), int(row)): names.split(", ") for column, row, names in lines}


def fingerprint(layers):
    return hash(tuple(layers.items()))


def touching_cells(width, height, across, down):
    """The cells that touch the next tile in that direction."""
    columns, rows = [range(width), [width - 1], [0]][across], [range(height), [height - 1], [0]][down]
    return {y * width + x for y in rows for x in columns}


def seam_lines(tiles, drops, unblended):
    """Returns the report's lines on seams, and checks that tiles far from any drop haven't changed."""
    seams, changed = [], 0
    directions = [(across, down) for across in (-1, 0, 1) for down in (-1, 0, 1) if across or down]
    for (column, row), width, layers in tiles:
        near = {step: drops[place] for step in directions if (place := (column + step[0], row + step[1])) in drops}
        if fingerprint(layers) != unblended[column, row]:
            assert near, (column, row)
            changed += 1
        for material, weights in layers.items():
            sides = [step for step, names in near.items() if NAMES[material] in names]
            cells = set().union(*(touching_cells(width, len(weights) // width, *step) for step in sides))
            if left := [weights[cell] for cell in cells if weights[cell]]:
                seams.append((-sum(left), row, column, material, len(left)))
    assert changed and seams
    return "".join(
        f"  tile {column} {row}: {NAMES[material]}, weight {-weight:,} in {cells} cell{'s' * (cells > 1)}\n"
        for weight, row, column, material, cells in sorted(seams)
    )


def takeover_lines(unlimited_tiles, drops, quarry):
    """Returns the report's lines on conflicts, given the weights that the world has with no limit."""
    lines = ""
    for (column, row), width, layers in unlimited_tiles:
        dropped = drops.get((column, row), [])
        if "grass" not in dropped:
            continue
        uses = {NAMES[material]: sum(weights) for material, weights in layers.items()}
        for y in range(len(layers[0]) // width if "rock" in uses else 0):
            quarry.seek((row * 64 + y - SIDE) * SIDE + column * 64, os.SEEK_END)
            uses["rock"] -= sum(quarry.read(width))
        filler = max((name for name in uses if name not in dropped), key=uses.get)
        if any(uses[name] > uses[filler] for name in dropped):
            lines += f"  tile {column} {row}: a marked material takes a slot, so {filler} fills the unpainted ground\n"
    return lines


try:
    demo = pathlib.Path(__file__).resolve().parent.parent / "demo/make_world.py"
    subprocess.run([sys.executable, demo, "world", str(SIDE)], check=True)

    # The demo never drops its base, so blending would leave no seams without a tighter limit.
    rules = pathlib.Path("world/rules.txt")
    rules.write_text(rules.read_text() + "limit 2 from 200 200 to 251 251\n")
    _, drops = paint()
    with open("painted/weights.bin", "rb") as file:
        unblended = {place: fingerprint(layers) for place, _, layers in checked_tiles(file)}

    rules.write_text(rules.read_text() + "blend 64\n")
    report, blended_drops = paint()
    assert blended_drops == drops
    with open("painted/weights.bin", "rb") as file:
        assert report.endswith("\nSeams that blending left\n" + seam_lines(checked_tiles(file), drops, unblended))

    # No tile's strokes take all of its slots, so none has to drop the one marked material.
    rules.write_text(rules.read_text() + "keep sand\n")
    report, marked_drops = paint(exit_code=1)
    assert any("sand" in names for names in drops.values())
    assert marked_drops.keys() == drops.keys()
    for place, names in marked_drops.items():
        assert "sand" not in names and len(names) == len(drops[place]), place
        assert names == drops[place] or "sand" in drops[place], place

    # Where the limit is 2, the quarry and the sand leave no slot for the grass.
    rules.write_text(demo.with_name("rules.txt").read_text().replace("limit 3", "limit 4"))
    paint()
    with open("painted/weights.bin", "rb") as file, open("world/strokes/rock.pgm", "rb") as quarry:
        assert f"\nConflicts\n{takeover_lines(checked_tiles(file, 4), marked_drops, quarry)}\n" in report
finally:
    shutil.rmtree("world", ignore_errors=True)
    shutil.rmtree("painted", ignore_errors=True)
