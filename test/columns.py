#!/usr/bin/env python3
"""A column has the same puzzle and key as a page, up to the largest size that fits."""
from itertools import product
from pathlib import Path

from drawings import dots_on, make

LEVELS = ["beginner", "intermediate", "expert"]

for level, tip, width, height in product(LEVELS, ["", "--explain-border"], [5, 12], [5, 20]):
    options = f"--level {level} {tip} --width {width} --height {height} --seed 4294967295"
    page, page_key = make(f"{options} --out page")
    column, key = make(f"--column {options} --out may")
    stem = page.removeprefix("page/").removesuffix("-puzzle.svg")
    assert (column, key) == (f"may/{stem}-column.svg", f"may/{stem}-key.svg"), options
    assert dots_on(column) == dots_on(page), options
    assert ("Around the border" in Path(column).read_text(encoding="utf-8")) == bool(tip), options
    assert Path(key).read_bytes() == Path(page_key).read_bytes(), options
