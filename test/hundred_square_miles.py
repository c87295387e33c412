#!/usr/bin/env python3
"""Paints the demo over 100 square miles at a meter a cell, and reads back all that's written."""
import os
import pathlib
import shutil
import struct
import subprocess
import sys
import time
import zlib

SIDE = 16094
LIMIT = 3

if shutil.disk_usage(".").free < 4 << 30:
    pathlib.Path(os.environ["SKIP_FILE"]).write_text("it needs 4 GB of free disk")
    sys.exit()


def numbers(file, count):
    return struct.unpack(f"<{count}I", file.read(4 * count))


def check_weights(file):
    assert file.read(4) == b"TPW1"
    width, height, tile, material_count = numbers(file, 4)
    names = [file.read(*numbers(file, 1)) for _ in range(material_count)]
    assert (width, height, names) == (SIDE, SIDE, [b"grass", b"rock", b"sand", b"snow"])
    for y in range(0, height, tile):
        for x in range(0, width, tile):
            cells = min(tile, width - x) * min(tile, height - y)
            materials = numbers(file, *numbers(file, 1))
            assert len(materials) <= LIMIT, (x, y)
            layers = {material: file.read(cells) for material in materials}

            # Bytes add up to 255 if their big number does, with no carry from one to the next.
            total, low_bits = 0, int.from_bytes(b"\1" * cells, "little")
            for layer in layers.values():
                weights = int.from_bytes(layer, "little")
                assert (total ^ weights ^ (total + weights)) & low_bits == 0, (x, y)
                total += weights
            assert total == 255 * low_bits, (x, y)

            # The middle of the hand-painted quarry is all rock.
            if (x, y) == (320, 768):
                assert layers[1][(830 - y) * tile + 330 - x] == 255
    assert file.read() == b""


def check_preview(file):
    assert file.read(8) == b"\x89PNG\r\n\x1a\n"
    chunks = {}
    while size := file.read(4):
        chunk = file.read(4 + int.from_bytes(size, "big"))
        assert int.from_bytes(file.read(4), "big") == zlib.crc32(chunk)
        chunks[chunk[:4]] = chunk[4:]
    assert list(chunks) == [b"IHDR", b"IDAT", b"IEND"]
    assert struct.unpack(">II", chunks[b"IHDR"][:8]) == (2012, 2012)
    rows = zlib.decompress(chunks[b"IDAT"])
    assert len(rows) == 2012 * (1 + 3 * 2012)
    quarry = 830 // 8 * (1 + 3 * 2012) + 1 + 330 // 8 * 3
    assert rows[quarry:quarry + 3].hex() == "77706a"


try:
    demo = pathlib.Path(__file__).resolve().parent.parent / "demo/make_world.py"
    subprocess.run([sys.executable, demo, "world", str(SIDE)], check=True)
    start = time.monotonic()
    subprocess.run([os.environ["PROGRAM"], "world", "painted"], check=True)
    print(f"painted in {time.monotonic() - start:.1f} s")
    with open("painted/weights.bin", "rb") as file:
        check_weights(file)
    with open("painted/preview.png", "rb") as file:
        check_preview(file)
    assert "glacier_lake (line 44): it matches no cell" in pathlib.Path("painted/report.txt").read_text()
finally:
    shutil.rmtree("world", ignore_errors=True)
    shutil.rmtree("painted", ignore_errors=True)
