# Notes

## Open questions about the spec
- **Is a checkerboard corner a "border argument"?** We say no. A border argument is one about the
  order of the colors around the edge of the grid. Beginners' sheets explain checkerboards anyway.
- **How large may a grid be?** The spec doesn't say. A sheet is one printed page, so a side is 5 to
  20 cells, which leaves each cell large enough to pencil in.
- **May two levels with the same number have the same answer?** Today they can, by chance, since a
  small grid has few colorings. About 1 number in 40 has such a pair at 5 × 5, and 1 in 170 at
  6 × 6. At 8 × 8, none of 500 did. Then one key gives away the other puzzle. Ruling it out would
  change the puzzles of some numbers that may be in print, against rule 7.

## Rules that must always hold
1. In the answer, each clay is one piece, joined along the sides of cells.
2. In the answer, no two-by-two block is all one clay.
3. Exactly one coloring fits the dots, and it's the answer.
4. A beginner never needs a border argument, unless the sheet explains it.
5. I can finish a puzzle by the reasoning of its level, without guessing.
6. The sheet shows the puzzle's dots and no more, and the key shows that puzzle's answer.
7. The same seed and options give me the same puzzle again.

## Other rules
- Each clay has at least a quarter of the border's cells, so that neither frames the other.
- A puzzle may have dots of only one color, if those are enough.
- With one seed, each level's answer is drawn separately, and so is a beginner's with the border
  tip. Above that level, the tip doesn't change the puzzle.
- A seed is 0 to 4,294,967,295. One that's chosen at random is 1 to 999,999.
- If 200 colorings in a row give too easy a puzzle, the program says so and exits with 1.
- The key is saved before the sheet, so a failure can leave a key alone, but never a sheet.
- `--out` may be a link to a folder anywhere. A link at the name of a sheet or a key is refused.
