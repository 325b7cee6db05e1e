"""Helpers for the scripts, which run the built program and read what it draws."""
import os
import re
import subprocess
from xml.etree import ElementTree

SVG = "{http://www.w3.org/2000/svg}"


def make(options):
    """Returns the paths of the sheet, the key and any worked solution."""
    command = [os.environ["PROGRAM"], *options.split()]
    return subprocess.check_output(command, text=True).split()


def dots_in(group, columns):
    """A drawn grid's rows, with # for a dark dot, o for a light one and . for an empty cell."""
    frame = group.find(SVG + "rect")
    cell_size = int(frame.get("width")) // columns
    rows = [["."] * columns for _ in range(int(frame.get("height")) // cell_size)]
    for dot in group.iter(SVG + "circle"):
        x = (int(dot.get("cx")) - int(frame.get("x"))) // cell_size
        y = (int(dot.get("cy")) - int(frame.get("y"))) // cell_size
        rows[y][x] = "#" if dot.get("fill") < "#800000" else "o"
    return ["".join(row) for row in rows]


def dots_on(sheet):
    columns = int(re.search(r"(\d+)x\d+", sheet)[1])
    return dots_in(ElementTree.parse(sheet).find(SVG + "g[@id='puzzle']"), columns)


def cells_of(rows):
    return [(x, y) for y, row in enumerate(rows) for x in range(len(row))]


class PaintedGrid:
    """The pixels of the grid in an SVG rectangle. Places are in cells, from its top left."""

    def __init__(self, picture, frame, columns):
        left, top, width, height = (int(frame.get(name)) for name in ("x", "y", "width", "height"))
        assert left >= 0 and top >= 0, "a grid is off the page"
        assert left + width <= len(picture[0]) and top + height <= len(picture), "a grid is cut off"
        self.pixels = [list(row[left : left + width]) for row in picture[top : top + height]]
        self.cell_size = width // columns
        around = [row[left - 5 : left + width + 5] for row in picture[top - 5 : top + height + 5]]
        edge = around[0] + around[-1] + "".join(row[0] + row[-1] for row in around)
        assert set(edge) == {"."}, "paint spills out of a grid, or something runs into it"

    def center(self, x, y):
        return self.pixels[int((y + 0.5) * self.cell_size)][int((x + 0.5) * self.cell_size)]

    def span(self, start, end):
        return range(round(start * self.cell_size), round(end * self.cell_size))

    def shades(self, left, top, right, bottom):
        return {self.pixels[y][x] for y in self.span(top, bottom) for x in self.span(left, right)}

    def cover(self, left, top, right, bottom, shade):
        for y in self.span(top, bottom):
            for x in self.span(left, right):
                self.pixels[y][x] = shade
