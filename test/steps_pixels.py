#!/usr/bin/env python3
"""Looks at the pixels of worked solutions, as in a black and white copy, beside their text."""
import re
from pathlib import Path
from xml.etree import ElementTree

from browser import paint
from drawings import SVG, PaintedGrid, cells_of, dots_on, make

OTHER = {"#": "o", "o": "#"}
STEP = r"(?m)^(\d+)\. Row (\d+), column (\d+) is (dark|light): (.*)$"


def mark_in(grid, x, y, clay):
    """The pixels that stand out in the lower half of a cell."""
    rows = [grid.pixels[row] for row in grid.span(y + 0.54, y + 0.94)]
    patch = [[row[column] for column in grid.span(x + 0.25, x + 0.75)] for row in rows]
    return {(x, y) for x, y in cells_of(patch) if (patch[y][x] == "#") != (clay == "#")}


def check(sheet, drawing, text, picture):
    dots = dots_on(sheet)
    svg = ElementTree.parse(drawing)
    grid = PaintedGrid(picture, svg.find(f"{SVG}g[@id='dots']/{SVG}rect"), len(dots[0]))
    numbers = svg.find(f"{SVG}g[@id='steps']")
    assert int(numbers.get("font-size")) >= 14, "the numbers are under 10 points"

    steps = re.findall(STEP, Path(text).read_text())
    assert [step[0] for step in steps] == [each.text for each in numbers.iter(SVG + "text")]
    assert len(steps) == "".join(dots).count("."), "a cell has no step"

    for x, y in cells_of(dots):
        if dots[y][x] != ".":
            assert grid.shades(x + 0.35, y + 0.35, x + 0.65, y + 0.65) == {dots[y][x]}, f"{x}, {y}"
            assert len(grid.shades(x + 0.1, y + 0.4, x + 0.3, y + 0.6)) > 1, "a dot has no ring"

    marks = {}
    for number, row, column, color, reason in steps:
        x, y, clay = int(column) - 1, int(row) - 1, "#" if color == "dark" else "o"
        assert dots[y][x] == ".", f"step {number} fills a dot"
        for left in 0.1, 0.75:
            assert grid.shades(x + left, y + 0.55, x + left + 0.15, y + 0.9) == {clay}, number
        digits = grid.shades(x + 0.3, y + 0.15, x + 0.7, y + 0.45)
        assert OTHER[clay] in digits, f"step {number} has no number"
        mark = mark_in(grid, x, y, clay)
        assert len(mark) >= 20, f"step {number} has no mark"
        marks.setdefault(re.sub("dark|light", "", reason), []).append(mark)

    # Each mark looks far more like the first of its own reason than like any other's.
    for reason, drawn in marks.items():
        for other in marks.keys() - {reason}:
            for mark in drawn:
                assert 2 * len(mark ^ drawn[0]) < len(mark ^ marks[other][0]), (reason, other)
    return marks.keys()


made = [
    make(f"{options} --steps")
    for options in [
        "--width 5 --height 6 --level intermediate --seed 19",
        "--width 8 --seed 7",
        "--width 13 --height 11 --explain-border --seed 1",
        "--width 20 --height 5 --level expert --seed 1",
        "--width 5 --height 20 --level intermediate --seed 1",
        "--width 20 --level expert --seed 1",
    ]
]
pictures, seen = paint([drawing for _, _, drawing, _ in made]), set()
for sheet, _, drawing, text in made:
    print(drawing, flush=True)
    seen |= check(sheet, drawing, text, pictures[drawing])
assert len(seen) == 7, "a reason's mark wasn't looked at"
