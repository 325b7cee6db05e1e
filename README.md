# Two Clays, Two Pieces

Makes two-color grid puzzles for a pottery studio's newsletter. The reader fills every cell dark or
light, so that each color is one piece and no two-by-two block is all one color. Each run saves two
SVG files that fit on A4 or Letter paper: the puzzle's sheet, and a key that draws the answer as
marbled clay.

## Running it
Build it with `stet build`, which writes tmp/main.

    tmp/main --out tmp/may                                # an 8 × 8 beginner's puzzle
    tmp/main --out tmp/may --explain-border --seed 7      # one that teaches the border argument
    tmp/main --out tmp/may --level expert --width 12 --height 9

It prints the paths, such as tmp/may/clays-beginner-border-8x8-7-puzzle.svg and the same with
-key.svg. Without `--out`, they go in the working folder. A side is 5 to 20 cells, and the largest
expert puzzle takes a few seconds. The number on a sheet is its `--seed`, and with the same options
it makes the same puzzle again. The exit code is 2 for a wrong option, and 1 if no puzzle was saved.
If the files were saved but their paths couldn't be printed, it's 101, or 141 for a closed pipe.

| Level | The reasoning that it adds | Tips on the sheet |
|-|-|-|
| `beginner` | Solid blocks, checkerboard corners, and a piece's last way out | All three, with examples |
| `beginner --explain-border` | The order of the colors around the border | All four |
| `intermediate` | Cells that a color can't reach, and cells that it has to pass through | None |
| `expert` | What-ifs that reach a clash within four forced cells | None |

Each row's puzzles can't be finished by the reasoning of the rows above it. `--explain-border` adds
the border tip to a sheet of any level.

## How it works
src/marble.stet kneads two combs into a winding answer, and src/puzzle.stet erases its cells for as
long as src/solver.stet can restore them. The solver isn't trusted: src/deduction.stet replays each
of its deductions, and src/beginner.stet checks a beginner's against the sheet's tips. For the
proofs, src/meaning.stet says what the rules mean, and src/beginner.stet what the tips do.

## What's proved, checked and tested
**Checked on every run, by a check that's proved.** The program stops without saving if a puzzle
fails the check, and it's proved of any puzzle that passes that:
- In its answer, each color is one piece, and no two-by-two block is all one color.
- The answer fits the dots, and no other coloring does. This includes proofs that the checkerboard
  and border arguments hold on every grid (src/topology.stet).
- If it's a beginner's, it can be finished a cell at a time, each by one of the tips that are chosen
  for its sheet. So it needs no pocket, bottleneck or what-if, and no border argument unless that
  tip is chosen. Drawing the tips is only tested.
- If it's intermediate, it needs no what-if. An expert's what-ifs force at most four cells each, and
  none has another inside it.

**Proved:**
- A reader who follows a tip never puts a wrong dot. This is about the tips as src/beginner.stet
  states them. Nothing but reading shows that their English says the same.
- A sheet is saved only after the key of the same puzzle has been saved, and the program saves
  nothing but sheets and keys. What the drawings show, and the files' names, are only tested.

**Only tested:**
- That a puzzle is found at all, has the size that the options ask for, and passes the check.
- That a puzzle is too hard for the rows above its own in the table of levels, and that an
  intermediate or an expert one needs just the kinds of reasoning in the table. A plain reader
  (src/reader.tests) tries each level at up to 20 × 20. On an expert puzzle of that size, it's told
  at which cells to try a what-if.
- That each color has a quarter of the border.
- That the sheet shows just the dots, and each tip's words and worked example. The tests read these
  back from the SVG at all 256 sizes.
- That the key shows the answer, with every join in sight and no stray piece, and that nothing hides
  a dot or a tip on the sheet. test/painted.py looks at the pixels of 31 puzzles of up to 20 × 20 in
  Chromium, and is skipped if there's no Chromium. The key's outline is read from the SVG as well.
- That no line of text runs into anything or off the page. test/lettering.py measures them in
  Georgia, Liberation Serif and DejaVu Serif, as far as those are installed. It needs Chromium too.
- That a number keeps its puzzle. 27 are pinned, at every level and from 5 × 5 to 20 × 20.
- That a kill, a power loss or a failing disk leaves no half-written sheet or key, and no sheet
  without its key. It may leave a hidden temporary file, which the same command removes next time.
- The options, file names, and exit codes 0 to 2. test/folders.py tries `--out` on a real disk, with
  links. Giving up on finding a puzzle is tested on a grid that's too small to ask for, since no
  options are known to cause it.

The tests also count the answers to puzzles of up to 8 × 8 by a plain search. Neither that nor the
plain reader shares any code with the program.
