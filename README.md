# Two Clays, Two Pieces

Makes two-color grid puzzles for a pottery studio's newsletter. The reader fills every cell dark or
light, so that each color is one piece and no two-by-two block is all one color. Each run saves two
SVG files that fit on A4 or Letter paper: the puzzle's sheet, and a key that draws the answer as
marbled clay.

## Running it
Build it with `stet build`, which writes tmp/main.

    tmp/main --out tmp/may                                # an 8 × 8 beginner's puzzle
    tmp/main --out tmp/may --explain-border --seed 7      # one that teaches the border argument
    tmp/main --out tmp/may --level expert --width 12 --height 9

It prints the paths, such as tmp/may/clays-beginner-border-8x8-7-puzzle.svg and the same with
-key.svg. Without `--out`, they go in the working folder. A side is 5 to 20 cells, and the largest
expert puzzle takes a few seconds. The number on a sheet is its `--seed`, and with the same options
it makes the same files again. The exit code is 2 for a wrong option, and 1 if no puzzle was saved.

| Level | The reasoning that it adds | Tips on the sheet |
|-|-|-|
| `beginner` | Solid blocks, checkerboard corners, and a piece's last way out | All three, with examples |
| `beginner --explain-border` | The order of the colors around the border | All four |
| `intermediate` | Cells that a color can't reach, and cells that it has to pass through | None |
| `expert` | What-ifs that reach a clash within four forced cells | None |

Each row's puzzles can't be finished by the reasoning of the rows above it. `--explain-border` adds
the border tip to a sheet of any level.

## How it works
src/marble.stet kneads two combs into a winding answer, and src/puzzle.stet erases its cells for as
long as src/solver.stet can restore them. The solver isn't trusted: src/deduction.stet replays each
of its deductions. src/meaning.stet says what the rules mean, for the proofs.

## What's proved, checked and tested
**Checked on every run, by a check that's proved.** The program stops without saving if a puzzle
fails the check, and it's proved of any puzzle that passes that:
- In its answer, each color is one piece, and no two-by-two block is all one color.
- The answer fits the dots, and no other coloring does. This includes proofs that the checkerboard
  and border arguments hold on every grid (src/topology.stet).
- If it's a beginner's, it can be solved with no what-if, and with no border argument unless the
  border is among the tips that are chosen for its sheet. Drawing the tips is only tested.

**Only tested:**
- That a puzzle is found at all, and passes the check.
- The rest of what each level needs and doesn't need, such as that a beginner's escape routes are
  all of the simple kind that the sheet explains.
- That the sheet shows just the dots, and that the key's shapes cover the right cells. The tests
  read both back from the SVG.
- That a seed makes the same puzzle again, and the options, file names and exit codes.

The tests also count the answers to puzzles of up to 8 × 8 by a plain search, which shares no code
with the program.
