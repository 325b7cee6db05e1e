"""Helpers for the scripts, which run the built program and read what it draws."""
import os
import re
import subprocess
from xml.etree import ElementTree

SVG = "{http://www.w3.org/2000/svg}"


def make(options):
    """Returns the paths of the sheet and the key."""
    command = [os.environ["PROGRAM"], *options.split()]
    sheet, key = subprocess.check_output(command, text=True).split()
    return sheet, key


def dots_in(group, columns):
    """A drawn grid's rows, with # for a dark dot, o for a light one and . for an empty cell."""
    frame = group.find(SVG + "rect")
    cell_size = int(frame.get("width")) // columns
    rows = [["."] * columns for _ in range(int(frame.get("height")) // cell_size)]
    for dot in group.iter(SVG + "circle"):
        x = (int(dot.get("cx")) - int(frame.get("x"))) // cell_size
        y = (int(dot.get("cy")) - int(frame.get("y"))) // cell_size
        rows[y][x] = "#" if dot.get("fill") < "#800000" else "o"
    return ["".join(row) for row in rows]


def dots_on(sheet):
    columns = int(re.search(r"(\d+)x\d+", sheet)[1])
    return dots_in(ElementTree.parse(sheet).find(SVG + "g[@id='puzzle']"), columns)
