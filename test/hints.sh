#!/bin/sh
# Runs the largest worked solution and the largest hint through the built program, on a real disk.
set -eu

puzzle="--level expert --width 20 --seed 1"
"$PROGRAM" $puzzle --steps
for row in $(seq 20); do echo ....................; done > grid.txt

# The grid may be a link that leads out of the working folder, and a hint saves nothing.
mkdir desk
cd desk
ln -s ../grid.txt letter
"$PROGRAM" $puzzle --hint letter --count 400 > ../hinted
cmp ../hinted ../clays-expert-20x20-1-steps.txt
[ "$(ls -A)" = letter ]
