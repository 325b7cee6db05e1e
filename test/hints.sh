#!/bin/sh
# Runs the largest worked solution and the largest hint through the built program, on a real disk.
set -eu

puzzle="--level expert --width 20 --seed 1"
"$PROGRAM" $puzzle --steps
for row in $(seq 20); do echo ....................; done > grid.txt

# The grid may be a link that leads out of the working folder, and a hint saves nothing.
mkdir desk
cd desk
ln -s ../grid.txt letter
"$PROGRAM" $puzzle --hint letter --count 400 > ../hinted 2> ../warned
cmp ../hinted ../clays-expert-20x20-1-steps.txt
warning="the grid leaves out printed dots, so check that the reader's sheet says"
echo "two-clays: $warning Expert · 20 × 20 · No. 1" | cmp - ../warned
[ "$(ls -A)" = letter ]
