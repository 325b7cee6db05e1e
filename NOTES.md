# Notes

## Rules that must always hold
A sheet is a full page or a column.

1. In the answer, each clay is one piece, joined along the sides of cells.
2. In the answer, no two-by-two block is all one clay.
3. Exactly one coloring fits the dots, and it's the answer.
4. A beginner never needs a border argument, unless the sheet explains it. A sheet has the border
   tip exactly when its caption says so.
5. I can finish a puzzle by the reasoning of its level, without guessing. The steps do so from any
   grid without a mistake.
6. A sheet shows the puzzle's dots and no more, and none of its words run into anything or off its
   edge. The key shows that puzzle's answer.
7. The same seed and options give me the same puzzle again, in a column as on a page.
8. Every step follows, for the reason it gives, from the cells filled before it.
9. A hint from a grid that lacks a printed dot always tells me which puzzle it's for.
10. A picture looks the same beside the program's other pictures as it does alone.

## Other rules
- A border argument is one about the order of the colors around the edge of the grid. A checkerboard
  corner isn't one.
- Each clay has at least a quarter of the border's cells, so that neither frames the other.
- A puzzle may have dots of only one color, if those are enough.
- With one seed, each level's answer is drawn separately, and so is a beginner's with the border
  tip. Above that level, the tip doesn't change the puzzle. Two levels may share an answer by
  chance.
- A seed is 0 to 4,294,967,295. One that's chosen at random is 1 to 999,999.
- The program gives up if 200 colorings in a row give too easy a puzzle.
- The key is saved first, then any worked solution, and the sheet last.
- `--out` may be a link to a folder anywhere. A link at the name of a file to be saved is refused.
- In a step's reason, a "dot" is any filled cell, whether it was printed or filled in since.
- A what-if is at one of the cells where the puzzle's maker needed one, and is the shortest of those
  that work so far. Its forced cells use only reasons 1 to 4, and it stops at the first clash.
- A hint's steps are numbered from 1, however much of the grid is filled.
- In a reader's grid, a tab, a capital O or a byte-order mark is refused as "another character".
- A column's cells are as large as its width and height allow, in steps of half a millimeter.
- A column's border tip has its words but not its example, whose dots aren't the puzzle's.
- A caption that's too long for a column has the puzzle's number on a second line.
