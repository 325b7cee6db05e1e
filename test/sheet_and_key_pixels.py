#!/usr/bin/env python3
"""Looks at the pixels of sheets and keys, with everything painted that could cover something."""
from concurrent.futures import ThreadPoolExecutor
from itertools import product
from xml.etree import ElementTree

from browser import paint
from drawings import SVG, PaintedGrid, cells_of, dots_in, dots_on, make


def count_pieces(rows, shade):
    left = {(x, y) for y, row in enumerate(rows) for x, each in enumerate(row) if each == shade}
    count = 0
    while left:
        count += 1
        waiting = [left.pop()]
        while waiting:
            x, y = waiting.pop()
            for beside in (x - 1, y), (x + 1, y), (x, y - 1), (x, y + 1):
                if beside in left:
                    left.remove(beside)
                    waiting.append(beside)
    return count


def check_answer(answer, dots):
    """Only one coloring follows the rules and fits the dots, so one that passes is the answer."""
    assert set("".join(answer)) == {"#", "o"}, "a cell is bare"
    assert all(dots[y][x] in (".", answer[y][x]) for x, y in cells_of(dots)), "a dot is ignored"
    assert count_pieces(answer, "#") == count_pieces(answer, "o") == 1, "a clay is split"
    for x, y in cells_of([row[1:] for row in answer[1:]]):
        assert len(set(answer[y][x : x + 2] + answer[y + 1][x : x + 2])) == 2, "a block is solid"
    border = answer[0] + answer[-1] + "".join(row[0] + row[-1] for row in answer[1:-1])
    assert len(border) <= 4 * border.count("#") <= 3 * len(border), "one clay frames the other"


def check_key(key, picture, dots):
    width, height = len(dots[0]), len(dots)
    frame = ElementTree.parse(key).find(f".//{SVG}g[@id='light-clay']/{SVG}rect")
    slab = PaintedGrid(picture, frame, width)
    answer = ["".join(slab.center(x, y) for x in range(width)) for y in range(height)]
    check_answer(answer, dots)

    # Just the given dots have rings. They're covered once they've been seen.
    for x, y in cells_of(dots):
        middle = (x + 0.3, y + 0.3, x + 0.7, y + 0.7)
        assert (len(slab.shades(*middle)) > 1) == (dots[y][x] != "."), f"the ring at {x}, {y}"
        slab.cover(*middle, answer[y][x])

    # A cell's clay fills its middle and nears each side, and a join is over half a cell wide. The
    # seam rounds the corners, and where it turns to meet the edge it strays a tenth of a cell.
    for x, y in cells_of(answer):
        clay = answer[y][x]
        boxes = [(0.22, 0.22, 0.78, 0.78), (0.15, 0.45, 0.85, 0.55), (0.45, 0.15, 0.55, 0.85)]
        if x + 1 < width and answer[y][x + 1] == clay:
            boxes.append((0.5, 0.22, 1.5, 0.78))
        if y + 1 < height and answer[y + 1][x] == clay:
            boxes.append((0.22, 0.5, 0.78, 1.5))
        for left, top, right, bottom in boxes:
            shades = slab.shades(x + left, y + top, x + right, y + bottom)
            assert shades == {clay}, f"the clay at {x}, {y}"

    # Inside the slab's outline, no streak or speck looks like a third piece.
    for x, left in (0, 0), (width - 1, width - 0.3):
        for y, top in (0, 0), (height - 1, height - 0.3):
            slab.cover(left, top, left + 0.3, top + 0.3, answer[y][x])
    inside = [row[2:-2] for row in slab.pixels[2:-2]]
    assert [count_pieces(inside, shade) for shade in "#o."] == [1, 1, 0], "there's a stray piece"


def check_grid(group, picture):
    """Each of the group's dots can be seen, and its other cells are left for the reader."""
    columns = group.findall(SVG + "path")[-1].get("d").count("v") + 1
    dots = dots_in(group, columns)
    grid = PaintedGrid(picture, group.find(SVG + "rect"), columns)
    for x, y in cells_of(dots):
        assert grid.shades(x + 0.35, y + 0.35, x + 0.65, y + 0.65) == {dots[y][x]}, f"{x}, {y}"
        if dots[y][x] == "o":
            assert "#" in grid.shades(x + 0.1, y + 0.4, x + 0.5, y + 0.6), "a dot has no outline"


def check_sheet(sheet, picture, tip_count):
    svg = ElementTree.parse(sheet)
    tips = svg.findall(SVG + "g[@class='tip']")
    assert len(tips) == tip_count
    for group in [svg.find(SVG + "g[@id='puzzle']"), *tips]:
        check_grid(group, picture)

    # Fonts differ, so this takes a letter to be at least 4 wide and 9 high. Each line of a tip has
    # ink all along it, and a place of its own.
    taken = set()
    for line in (line for tip in tips for line in tip.iter(SVG + "text")):
        left, baseline = int(line.get("x")), int(line.get("y"))
        assert baseline + 3 < len(picture), f"this is cut off: {line.text}"
        for start in range(left, left + 4 * len(line.text), 20):
            patch = set(product(range(start, start + 20), range(baseline - 9, baseline)))
            assert {picture[y][x] for x, y in patch} >= {"#", "."}, f"this is hidden: {line.text}"
            assert taken.isdisjoint(patch), f"this overlaps another line: {line.text}"
            taken |= patch


TIP_COUNTS = {
    "beginner": 3,
    "beginner --explain-border": 4,
    "intermediate": 0,
    "expert --explain-border": 1,
}
LEVELS = list(TIP_COUNTS)

# Each level has the smallest, usual, largest and most lopsided sizes. The longer side sets the size
# of a cell, so each other length comes once too.
SIZES = [(5, 5), (8, 8), (20, 20), (20, 5), (5, 20)]
RECIPES = [(level, *size) for level in LEVELS for size in SIZES]
RECIPES += [(LEVELS[side % 4], side, side - 3) for side in range(9, 20)]

options = [
    f"--level {level} --width {width} --height {height} --seed {seed}"
    for seed, (level, width, height) in enumerate(RECIPES)
]
with ThreadPoolExecutor(4) as pool:
    made = list(pool.map(make, options))
pictures = paint([path for paths in made for path in paths])
for (level, _, _), (sheet, key) in zip(RECIPES, made):
    print(sheet, flush=True)
    check_sheet(sheet, pictures[sheet], TIP_COUNTS[level])
    check_key(key, pictures[key], dots_on(sheet))

# A column has no example beside a tip, so its only grid is the puzzle's.
columns = [
    make(f"--column --explain-border --width {width} --height {height} --seed 1")[0]
    for width, height in [(5, 5), (8, 8), (12, 20), (12, 5), (5, 20)]
]
for column, picture in paint(columns).items():
    print(column, flush=True)
    check_sheet(column, picture, 0)
