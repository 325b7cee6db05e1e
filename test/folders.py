#!/usr/bin/env python3
"""Tries --out on a real disk, where the limits in package.stet apply.

However a folder is named, and wherever the command is run from, the two files go where the system
says that the name leads, and nowhere else. The printed paths open them.
"""
import os
import subprocess
import tempfile
from itertools import product

NAMES = ["clays-beginner-5x5-1-puzzle.svg", "clays-beginner-5x5-1-key.svg"]
LINKS = {"home/near": "plain", "home/far": "../disk/may", "home/twice": "far", "shortcut": "home"}
WORKING_FOLDERS = [".", "home", "disk/may"]
FOLDERS = ["home", "home/plain", "shortcut/plain", *LINKS]
ENDINGS = ["", "/", "/..", "/../new", "/new", "/new/a name with spaces"]


def new_tree():
    top = os.path.realpath(tempfile.mkdtemp(dir="."))
    os.makedirs(f"{top}/home/plain")
    os.makedirs(f"{top}/disk/may")
    for link, target in LINKS.items():
        os.symlink(target, f"{top}/{link}")
    return top


def check(top, working, out, options):
    command = [os.environ["PROGRAM"], "--width", "5", "--seed", "1", *options]
    run = subprocess.run(command, cwd=working, capture_output=True)
    assert (run.returncode, run.stderr) == (0, b""), f"{out!r} from {working}: {run.stderr}"

    expected = [os.path.realpath(os.path.join(working, out, name)) for name in NAMES]
    saved = [f"{folder}/{name}" for folder, _, names in os.walk(top) for name in names]
    assert sorted(saved) == sorted(expected), f"{out!r} from {working} saved {saved}"
    printed = [os.path.join(working, os.fsdecode(line)) for line in run.stdout.splitlines()]
    assert list(map(os.path.realpath, printed)) == expected, f"{out!r} printed {run.stdout}"


for working in WORKING_FOLDERS:
    top = new_tree()
    check(top, f"{top}/{working}", ".", [])
    for folder, ending, is_absolute in product(FOLDERS, ENDINGS, (False, True)):
        top = new_tree()
        out = (f"{top}/{folder}" if is_absolute else os.path.relpath(folder, working)) + ending
        check(top, f"{top}/{working}", out, ["--out", out])

for options in ["-o", "far"], ["-ofar"], ["--out=far"], ["--out", "near", "--out", "far"]:
    top = new_tree()
    check(top, f"{top}/home", "far", options)

# A name needn't be UTF-8. This one is "café" in Latin-1.
top, out = new_tree(), os.fsdecode(b"caf\xe9")
check(top, top, out, ["--out", out])
