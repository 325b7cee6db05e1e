"""Helpers for the scripts, which run the built program and read what it draws."""
import os
import re
import subprocess
from xml.etree import ElementTree

SVG = "{http://www.w3.org/2000/svg}"


def make(options):
    """Returns the paths of the sheet and the key."""
    command = [os.environ["PROGRAM"], *options.split()]
    sheet, key = subprocess.check_output(command, text=True).split()
    return sheet, key


def dots_on(sheet):
    """The sheet's rows, with # for a dark dot, o for a light one and . for an empty cell."""
    width, height = map(int, re.search(r"(\d+)x(\d+)", sheet).groups())
    puzzle = ElementTree.parse(sheet).find(SVG + "g[@id='puzzle']")
    frame = puzzle.find(SVG + "rect")
    cell_size = int(frame.get("width")) // width
    rows = [["."] * width for _ in range(height)]
    for dot in puzzle.iter(SVG + "circle"):
        x = (int(dot.get("cx")) - int(frame.get("x"))) // cell_size
        y = (int(dot.get("cy")) - int(frame.get("y"))) // cell_size
        rows[y][x] = "#" if dot.get("fill") < "#800000" else "o"
    return ["".join(row) for row in rows]
