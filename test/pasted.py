#!/usr/bin/env python3
"""Pictures whose text is pasted into one web page have the same pixels as they have alone."""
import html
from pathlib import Path

from browser import screenshot
from drawings import make

# The room for each picture, in pixels. It's more than a page's 180 by 250 mm.
WIDTH, HEIGHT = 700, 960
ACROSS = 5
STYLE = f"""<style>
body {{ margin: 0; display: grid; grid: auto-flow {HEIGHT}px / repeat({ACROSS}, {WIDTH}px) }}
iframe {{ border: 0; width: 100%; height: 100% }}
</style>"""


def look_at(parts):
    rows = -(-len(parts) // ACROSS)
    return screenshot(STYLE + "".join(parts), ACROSS * WIDTH, rows * HEIGHT)


def check(paths):
    """A frame is a document of its own, so the picture in it is alone."""
    pictures = [Path(path).read_text(encoding="utf-8") for path in paths]
    framed = [f'<iframe srcdoc="{html.escape(STYLE + each)}"></iframe>' for each in pictures]
    assert look_at(pictures) == look_at(framed), f"these don't look as they do alone: {paths}"


check([make("--seed 7")[1], make("--seed 7 --level expert")[1]])

# Keys that differ from the first in just one option, then each kind of picture and that key again.
CHANGES = ["", "--level intermediate", "--width 9", "--height 9", "--seed 8", "--explain-border"]
paths = [make(f"--seed 7 --height 8 {change}")[1] for change in CHANGES]
paths += make("--seed 7 --steps")[:3] + make("--seed 7 --column")[:1]
check(paths)
check(paths[::-1])

# The largest grid and the most lopsided ones.
check([make(f"--seed 7 --width {x} --height {y}")[1] for x, y in [(5, 20), (20, 5), (20, 20)]])
