# Two Clays, Two Pieces

Makes two-color grid puzzles for a pottery studio's newsletter. The reader fills every cell dark or
light, so that each color is one piece and no two-by-two block is all one color. Each run saves two
SVG files that fit on A4 or Letter paper: the puzzle's sheet, and a key that draws the answer as
marbled clay. It can also fit the sheet in one column, save a worked solution, or give a hint to a
reader who is stuck.

## Running it
Build it with `stet build`, which writes tmp/main.

    tmp/main --out tmp/may                                # an 8 × 8 beginner's puzzle
    tmp/main --out tmp/may --explain-border --seed 7      # one that teaches the border argument
    tmp/main --out tmp/may --level expert --width 12 --height 9

It prints the paths, such as tmp/may/clays-beginner-border-8x8-7-puzzle.svg and the same with
-key.svg. Without `--out`, they go in the working folder. A side is 5 to 20 cells, and the largest
expert puzzle takes a few seconds. The number on a sheet is its `--seed`, and with the same options
it makes the same puzzle again.

A run replaces files of the same names, so an edited copy needs another name. That includes a run
that only adds `--steps`, which saves the sheet and the key again.

The exit code is 2 for a wrong option, and 1 if no puzzle was found or saving met an error. After
such an error, some or even all of the files may be in place, but they may not be safely on the
disk. If the files were saved but their paths couldn't be printed, it's 101, or 141 for a closed
pipe.

| Level | The reasoning that it adds | Tips on the sheet |
|-|-|-|
| `beginner` | Solid blocks, checkerboard corners, and a piece's last way out | All three, with examples |
| `beginner --explain-border` | The order of the colors around the border | All four |
| `intermediate` | Cells that a color can't reach, and cells that it has to pass through | None |
| `expert` | What-ifs that reach a clash within four forced cells | None |

Each row's puzzles can't be finished by the reasoning of the rows above it. `--explain-border` adds
the border tip to a sheet of any level.

## One column
    tmp/main --out tmp/may --seed 7 --column              # saves -column.svg, and not -puzzle.svg

`--column` makes the sheet 85 mm wide, and only as tall as it needs, up to 240 mm. It has the same
puzzle, title, caption and rules, in lettering of 9 points or more. Cells are at least 6 mm, so a
puzzle more than 12 across is refused. The key and the files of `--steps` don't change, and a full
page that was saved earlier stays as it is.

With `--explain-border`, a column of any level has the border tip's words. It has no other tips.

## Worked solutions and hints
    tmp/main --out tmp/may --seed 7 --steps               # also saves -steps.svg and -steps.txt
    tmp/main --seed 7 --hint letter.txt --count 3         # a reader's next three steps

A step fills one cell. It takes the first of these reasons that fills any cell, at its topmost cell
and then its leftmost. For a light cell, swap the colors.

1. `light would make a solid block.`
2. `light would make a checkerboard.`
3. `it is the last way out for a dark piece.`
4. `it lies between dark dots on the border.`
5. `light cannot reach it.`
6. `every route between two dark pieces passes through it.`
7. `suppose it were light.` This is a what-if, whose cell is chosen to keep it short:

       180. Row 11, column 2 is dark: suppose it were light.
           Then row 12, column 2 is dark: light would make a solid block.
           But now rows 11 and 12, columns 2 and 3 make a checkerboard.

The text of `--steps` has every step. Its picture is one page, with each step's color, number and a
mark for its reason in its cell, and a legend that counts the reasons.

`--hint` needs the puzzle's `--seed` and other options, can't have `--steps`, `--out` or `--column`,
and saves nothing. Its file has a line for each row: `#` for dark, `o` for light and `.` for empty.
Spaces, carriage returns and blank lines are ignored, and the printed dots may be left out. It
prints every wrong cell if there are any, or `Solved.`, or else the next step or `--count` steps.
The exit code is 2 if the grid has the wrong size, another character or a mark against a printed
dot, and 1 if the file can't be read.

A hint trusts the options. With a wrong one, it's a hint for another puzzle, and may call right
cells wrong. Typing in the printed dots is the best check on them. If the file has `.` at any of the
puzzle's dots, the hint comes with this line on standard error:

    two-clays: the grid leaves out printed dots, so check that the reader's sheet says Beginner · 8 × 8 · No. 3

## How it works
src/marble.stet kneads two combs into a winding answer, and src/puzzle.stet erases its cells for as
long as src/solver.stet can restore them. The solver isn't trusted: src/deduction.stet replays each
of its deductions, and src/beginner.stet checks a beginner's against the sheet's tips. For the
proofs, src/meaning.stet says what the rules mean, and src/tip_check.stet what the tips do.

src/walkthrough.stet puts the solver's findings in a reader's order, and src/what_if.stet fits the
puzzle's what-ifs to whatever is filled in so far. Those aren't trusted either: src/reasons.stet
says what each reason means, and checks every step against it.

## What's proved, checked and tested
The proofs are about the puzzle and its steps as the program holds them. What goes in and comes out
is only tested: reading the options and a reader's grid, drawing the dots, tips and key, putting the
steps into words, and naming the files.

**Checked on every run, by a check that's proved.** The program stops without saving if a puzzle
fails the check. For any puzzle that passes:
- In its answer, each color is one piece, and no two-by-two block is all one color.
- The answer fits the dots, and no other coloring does.
- A beginner's can be finished a cell at a time, using only the tips for its full page. If it needs
  a border argument, the border tip is chosen for both its page and its column. A column leaves out
  the other tips, though its puzzle may still need them.
- An intermediate one can be finished without a what-if.
- An expert's can be finished with what-ifs that force at most four cells each, and have no other
  what-if inside them.

The steps are checked too, before any is saved or printed. For any that pass:
- Each follows from the cells filled before it, for the reason that it gives.
- A what-if forces at most four cells, each for the reason that it gives, and its clash is where it
  says.
- They end at the answer, and use only the reasons of the puzzle's level.

**Proved:**
- If a reader's grid has no mistake so far, following a tip or a step never puts a wrong dot in it.
  That includes the checkerboard and border arguments. It's proved of the tips and reasons as
  src/tip_check.stet and src/reasons.stet define them, and only reading shows that their English says
  the same.
- A hint's steps are worked out from a grid that has the printed dots and no mistake. That it's the
  reader's grid, and that the hint prints the right steps, mistakes or `Solved.`, is only tested.
- If the grid that was read lacks a printed dot, a hint comes with a line on standard error that
  ends with its puzzle's caption. The line's words, and that other hints and refusals don't have it,
  are only tested.
- The code that gives a hint saves nothing. That `--hint` does nothing else is only tested.
- A run saves nothing but a key, a worked solution and a sheet, which is a page or a column. The
  sheet comes last, and only once the same puzzle's key has been saved. That `--steps` saves both of
  its files, and that `--column` chooses the column, are only tested.
- The border tip is chosen for a page or a column exactly when its caption says "with border tip".
  Drawing the caption and the tip is only tested.
- Puzzles that differ in number, size, level or `--explain-border` have different ids. That a key
  names its shapes by that id, so that another key can't garble it, is only tested.

**Only tested:**
- That a puzzle is found at all, has the size that the options ask for, and passes the check.
- That a puzzle is too hard for the rows above its own in the table of levels, and that an
  intermediate or an expert one needs just the kinds of reasoning in the table. A plain reader
  (src/reader.tests) tries each level at up to 20 × 20. On an expert puzzle of that size, it's told
  at which cells to try a what-if.
- That steps are found from any grid without a mistake, and that each takes the first reason at its
  first cell. A plain proofreader (src/proofreader.tests) judges every printed line, from partly
  filled grids of up to 8 × 8, and from the dots at up to 20 × 20. src/what_if.stet argues that a
  what-if is always found.
- That the picture of the steps shows the dots, each step and the right legend. It's read back from
  the SVG, and test/steps_pixels.py looks at the pixels of six, in Chromium and without their color.
- That each color has a quarter of the border.
- That the page shows just the dots, and each tip's words and worked example. The tests read these
  back from the SVG at all 256 sizes.
- That a column shows just the dots and its words, and keeps to its sizes. The tests read these back
  at all 128 sizes and every level, and test/sheet_and_key_pixels.py looks at the pixels of five.
- That a number gives the same puzzle and key in a column as on a page, at up to 12 × 20.
- That the key shows the answer, with every join in sight and no stray piece, and that nothing hides
  a dot or a tip on the sheet. test/sheet_and_key_pixels.py looks at the pixels of 31 puzzles of up to 20 × 20 in
  Chromium, and is skipped if there's no Chromium. The key's outline is read from the SVG as well.
- That a picture looks the same when its text is pasted into a web page with the program's other
  pictures. The tests follow each reference in the SVG, and test/pasted.py compares the pixels of
  every kind of picture, and of keys that differ in one option. It needs Chromium.
- That no line of text runs into anything or off a page or a column. test/lettering.py measures them
  in Georgia, Liberation Serif and DejaVu Serif, as far as those are installed. It needs Chromium.
- That a number keeps its puzzle. 27 are pinned, at every level and from 5 × 5 to 20 × 20.
- That a kill, a power loss or a failing disk leaves no half-written file, and no new sheet without
  its key and any worked solution. It may leave a hidden temporary file, whose name ends in
  `.saving~`. A later run removes that only if it saves the same file, so it needs the same
  `--seed`, options and folder. A run without `--seed` picks a new number, and the hidden file stays
  until you delete it.
- The options, file names, and exit codes 0 to 2. test/folders.py tries `--out` on a real disk, with
  links. Giving up on finding a puzzle is tested on a grid that's too small to ask for, since no
  options are known to cause it.

The tests also count the answers to puzzles of up to 8 × 8 by a plain search. Neither that, the
plain reader nor the proofreader shares any code with the program.
