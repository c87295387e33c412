#!/usr/bin/env python3
"""Paints into a folder whose weights.bin is a link, with many targets and many names for the folder.

A link is followed if it stays in the folder, and doesn't lead to one of the other two files. Either
way, a run that succeeds leaves all three, and one that's refused leaves everything as it was.
"""
import itertools
import os
import pathlib
import shutil
import subprocess

TOP = pathlib.Path.cwd() / "top"
OUT = TOP / "out"
NAMES = ["weights.bin", "preview.png", "report.txt"]

# Where the command is run, and what it calls the folder.
SPELLINGS = [(TOP, name) for name in ["out", "out/", "./out", "alias", "out/store/..", OUT]]
SPELLINGS += [(OUT, "."), (OUT / "store", "..")]
FOLLOWED = ["kept", "store/kept", "./store/../kept", "via/kept", "store/onward"]
FOLLOWED += [OUT / "store/kept", TOP / "alias/kept"]
REFUSED = ["../kept", TOP / "kept", "report.txt", "store/../preview.png", "store/back"]

# What's there beforehand: nothing, the file that the link leads to, or that and the other two.
OLD_FILES = [[], NAMES[:1], NAMES]


def paint(folder, out):
    return subprocess.run([os.environ["PROGRAM"], TOP.parent / "world", out], cwd=folder, capture_output=True)


def files_in(folder):
    return {path: path.read_bytes() for path in folder.glob("**/*") if path.is_file()}


os.mkdir("world")
pathlib.Path("world/rules.txt").write_text("grid height 0 1\nmaterial grass #00ff00\nbase grass\n")
pathlib.Path("world/height.pgm").write_bytes(b"P5 1 1 255\n\0")
assert paint(".", "plain").returncode == 0
expected = [pathlib.Path("plain", name).read_bytes() for name in NAMES]

wrong = []
for (folder, out), target, old_files in itertools.product(SPELLINGS, FOLLOWED + REFUSED, OLD_FILES):
    shutil.rmtree(TOP, ignore_errors=True)
    (OUT / "store").mkdir(parents=True)
    (TOP / "alias").symlink_to("out")
    (OUT / "via").symlink_to("store")
    (OUT / "store/onward").symlink_to("kept")
    (OUT / "store/back").symlink_to("../report.txt")
    (OUT / "weights.bin").symlink_to(target)
    for name in old_files:
        (OUT / name).write_text("old")

    before = files_in(TOP)
    code = paint(folder, out).returncode
    if target in REFUSED:
        is_right = code == 3 and files_in(TOP) == before
    else:
        is_right = code == 0 and [(OUT / name).read_bytes() for name in NAMES] == expected
    if not is_right or not (OUT / "weights.bin").is_symlink():
        wrong.append(f"{out} with a link to {target}, over {old_files}: exit {code}")

assert not wrong, "\n".join([f"{len(wrong)} cases are wrong", *wrong])
