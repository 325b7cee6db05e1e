#!/bin/sh
# Makes every level at the extreme sizes, and checks that its files are sound and can be made again.
set -eu

# Every level can be made at the smallest size, the largest and the most lopsided.
for level in beginner "beginner --explain-border" intermediate expert; do
  for size in "--width 5" "--width 20" "--width 20 --height 5" "--width 5 --height 20"; do
    "$PROGRAM" --level $level $size --seed 1 --out made > paths
    [ "$(wc -l < paths)" -eq 2 ]
  done
done

# Each run left its own two files, which are well-formed SVG and fit on a printed page.
python3 - made/* <<'PYTHON'
import sys
from xml.etree import ElementTree

assert len(sys.argv[1:]) == 32
for path in sys.argv[1:]:
    svg = ElementTree.parse(path).getroot()
    assert svg.tag == "{http://www.w3.org/2000/svg}svg", path
    assert int(svg.get("width")[:-2]) <= 180 and int(svg.get("height")[:-2]) <= 250, path
PYTHON

# The same seed and options give the same files.
"$PROGRAM" --level expert --width 20 --seed 1 > paths
while read -r path; do cmp "$path" "made/$path"; done < paths
