# Notes

## Rules that must always hold
A sheet is a full page or a column.

1. In the answer, each clay is one piece, joined along the sides of cells.
2. In the answer, no two-by-two block is all one clay.
3. Exactly one coloring fits the dots, and it's the answer.
4. A beginner never needs a border argument, unless the sheet explains it. A sheet has the border
   tip exactly when its caption says so.
5. I can finish a puzzle by the reasoning of its level, without guessing. The steps do so from any
   grid without a mistake.
6. A sheet shows the puzzle's dots and no more, and none of its words run into anything or off its
   edge. The key shows that puzzle's answer.
7. The same seed and options give me the same puzzle again, in a column as on a page.
8. Every step follows, for the reason it gives, from the cells filled before it.
9. A hint from a grid that lacks a printed dot always tells me which puzzle it's for.
10. A picture looks the same beside the program's other pictures as it does alone.

## Other rules
### Puzzles
- A border argument is one about the order of the colors around the edge of the grid. A checkerboard
  corner isn't one.
- A puzzle can't be finished by the reasoning of the rows above its own in README.md's table.
- Each clay has at least a quarter of the border's cells, so that neither frames the other.
- A puzzle may have dots of only one color, if those are enough.
- With one seed, each level's answer is drawn separately, and so is a beginner's with the border
  tip. Above that level, the tip doesn't change the puzzle. Two levels may share an answer by
  chance.
- A seed is 0 to 4,294,967,295. One that's chosen at random is 1 to 999,999.
- The program gives up if 200 colorings in a row give too easy a puzzle.

### Sheets
- Above the beginner's level, a page has no tips but the border tip.
- A column has the page's title, caption and rules, in lettering of 9 points or more, and is only as
  tall as it needs. Its cells are as large as fit, in steps of half a millimeter, and at least 6 mm.
- A tip on a page has an example. A column's has only its words, since an example's dots aren't the
  puzzle's.
- A caption that's too long for a column has the puzzle's number on a second line.

### Steps
- A step fills one cell. It takes the first of these reasons that fills any cell, at its topmost
  cell and then its leftmost. For a light cell, swap the colors.
  1. `light would make a solid block.`
  2. `light would make a checkerboard.`
  3. `it is the last way out for a dark piece.`
  4. `it lies between dark dots on the border.`
  5. `light cannot reach it.`
  6. `every route between two dark pieces passes through it.`
  7. `suppose it were light.` This is a what-if, and its cell is chosen as below.
- A what-if is at one of the cells where the puzzle's maker needed one, and is the shortest of those
  that work so far. Its forced cells use only reasons 1 to 4, and it stops at the first clash.
- In a step's reason, a "dot" is any filled cell, whether it was printed or filled in since.
- The picture of the steps is one page. Each step's cell has its color, its number and a mark for
  its reason, and a legend counts the reasons.

### Hints
- `--hint` needs `--seed`, and can't have `--steps`, `--out` or `--column`.
- `--count` needs `--hint`.
- In a reader's grid, spaces, carriage returns and blank lines are ignored. A grid is refused for
  any other character (even a tab, a capital O or a byte-order mark), for the wrong size, or for a
  mark against a printed dot.
- A hint's steps are numbered from 1, however much of the grid is filled. If none is left, it prints
  `Solved.`
- The warning about missing dots goes to standard error, and ends with the puzzle's caption.

### Files
- The key is saved first, then any worked solution, and the sheet last. So a failure can leave the
  others without a sheet, but never a new sheet without them, and never a half-written file.
- A later run removes a hidden `.saving~` file only if it saves the same file.
- `--out` may be a link to a folder anywhere. A link at the name of a file to be saved is refused.
- If the files were saved but their paths couldn't be printed, the exit code is 101, or 141 for a
  closed pipe.
