#!/usr/bin/env python3
"""Every line on every kind of page has room to itself, in whichever font a reader's machine picks.

The last choice is the machine's own serif. On Linux that's usually DejaVu Serif, which is very
wide, and whose digits are as wide as those of DejaVu Sans. Chromium uses its default font in place
of one that isn't installed.
"""
import re
from itertools import combinations, product
from xml.etree import ElementTree

from browser import measure
from drawings import SVG, make

FONTS = ["Georgia", "Liberation Serif", "DejaVu Serif"]
LEVELS = ["beginner", "intermediate", "expert"]
SIZES = ["--width 5", "--width 10", "--width 20 --height 5", "--width 5 --height 20"]
COLUMN_SIZES = [f"--width {x} --height {y}" for x, y in product([5, 12], [5, 20])]
GAP = 8  # 2 mm, beside each line and inside the page's edge


def check_numbers(path, font, parts):
    """Each step's number is clear of the sides of its cell."""
    _, grid_left, _, grid_right, _ = next(part for part in parts if part[0] == "a grid")
    size = (grid_right - grid_left) / int(re.search(r"(\d+)x\d+", path)[1])
    for name, left, _, right, _ in parts:
        if name.isdigit():
            columns = {(side - grid_left) // size for side in (left - 2, right + 2)}
            assert len(columns) == 1, f"{path} in {font}: {name} touches the side of its cell"


def check(path, font, parts):
    svg = ElementTree.parse(path).getroot()
    _, _, width, height = map(int, svg.get("viewBox").split())
    assert len(parts) > len(svg.findall(f".//{SVG}text")), f"{path} wasn't all measured"
    for name, left, top, right, bottom in parts:
        is_on_page = min(left, top, width - right, height - bottom) >= GAP
        assert is_on_page, f"{path} in {font}: {name!r} is at the edge of the page"

    check_numbers(path, font, parts)
    for one, other in combinations([part for part in parts if not part[0].isdigit()], 2):
        across = max(one[1], other[1]) - min(one[3], other[3])
        down = max(one[2], other[2]) - min(one[4], other[4])
        assert across >= GAP or down >= 0, f"{path} in {font}: {one[0]!r} runs into {other[0]!r}"


# The largest seed makes the longest caption.
paths = [
    path
    for level, tip, size in product(LEVELS, ["", "--explain-border"], SIZES)
    for path in make(f"--level {level} {tip} {size} --seed 4294967295 --steps")[:3]
]

# These have the widest numbers in the smallest cells, and the longest line of the legend.
paths.append(make("--width 20 --seed 1 --steps")[2])
paths.append(make("--width 5 --height 6 --level intermediate --seed 19 --steps")[2])

# A column's caption is at its widest just before it takes a second line, so each length is tried.
columns = [
    f"--level {level} {tip} {size} --seed 4294967295"
    for level, tip, size in product(LEVELS, ["", "--explain-border"], COLUMN_SIZES)
] + [
    f"--level {level} --explain-border --width {side} --seed {10**zeros}"
    for level, side, zeros in product(LEVELS, [5, 10], range(10))
]
paths += [make(f"--column {options}")[0] for options in columns]

for font in FONTS:
    for path, parts in measure(paths, font).items():
        check(path, font, parts)
