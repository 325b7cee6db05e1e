# Two Clays, Two Pieces

This program makes two-color grid puzzles for a pottery studio's newsletter. The reader puts a dark
or a light dot in every empty cell, so that each color is one piece and no two-by-two block is all
one color. The program can also save a worked solution, or give a hint to a reader who is stuck.

## Making a puzzle
Run `stet build` once, which writes the program to tmp/main. Then make a puzzle:

    $ tmp/main --seed 7 --out tmp/may
    tmp/may/clays-beginner-8x8-7-puzzle.svg
    tmp/may/clays-beginner-8x8-7-key.svg

The first file is the sheet to print, and the second is its key, which draws the answer as marbled
clay. Both fit on A4 or Letter paper. Without `--out`, they go in the working folder.

The `--seed` is the number that's printed on the sheet, and with the same options it makes the same
puzzle again. Leave it out to get a random one. `--width` and `--height` set the size, and `--level`
sets how hard the puzzle is:

| Level | The reasoning that it adds |
|-|-|
| `beginner` | Solid blocks, checkerboard corners, and a piece's last way out |
| `beginner --explain-border` | The order of the colors around the border |
| `intermediate` | Cells that a color can't reach, and cells that it has to pass through |
| `expert` | What-ifs that reach a clash within four forced cells |

A beginner's page has a tip for each kind of reasoning that it may need. `--explain-border` adds the
border tip at any level.

`--column` makes the sheet 85 mm wide and at most 240 mm tall, in place of a full page. A column has
no tips but the border tip, though a beginner's puzzle may still need the others. `--steps` also
saves a worked solution, as a picture and as text:

    $ tmp/main --seed 7 --column --steps --out tmp/may
    tmp/may/clays-beginner-8x8-7-column.svg
    tmp/may/clays-beginner-8x8-7-key.svg
    tmp/may/clays-beginner-8x8-7-steps.svg
    tmp/may/clays-beginner-8x8-7-steps.txt

## Giving a hint
Type in the reader's grid, with `#` for dark, `o` for light and `.` for empty. Then pass it to
`--hint`, with the puzzle's number and options:

    $ cat > tmp/letter.txt <<'END'
    ####.
    #o...
    #o...
    #o##o
    #oooo
    END
    $ tmp/main --width 5 --level expert --seed 7 --hint tmp/letter.txt --count 2
    1. Row 2, column 3 is dark: suppose it were light.
        Then row 3, column 3 is dark: light would make a solid block.
        Then row 3, column 4 is light: dark would make a solid block.
        But now the dark dot at row 3, column 3 is cut off from the dark dot at row 1, column 1.
    2. Row 2, column 4 is light: dark would make a solid block.

A hint gives the next step, or `--count` steps. If the grid has mistakes, it lists them instead.

## Limits
- A side is 5 to 20 cells, and 8 by default. A column's puzzle is at most 12 across.
- At 5 × 5, different numbers can give the same puzzle, as intermediate numbers 18 and 35 do.
- A run replaces files of the same names, so an edited copy needs another name. That includes a run
  that only adds `--steps`.
- A hint trusts the options. With a wrong one, it's for another puzzle, and may call right cells
  wrong. Typing in the printed dots helps to catch that, so the hint warns you if any is left out.
- The exit code is 2 if an option or a grid is refused. It's 1 if no puzzle was found, or a file
  couldn't be read or saved. After a failed save, files may be in place but not safely on the disk.
- A run that's killed may leave a hidden file whose name ends in `.saving~`, which you can delete.

## What's proved, and what's only tested
The solver isn't trusted. Each run checks its puzzle and any steps, and never saves or prints one
that fails. It's proved that whatever passes those checks keeps these rules:
- Exactly one coloring follows the rules and fits the dots, and it's the answer.
- A beginner can finish by the tips chosen for the full page. If the puzzle needs a border argument,
  the border tip is chosen for both the page and the column. (This is SPEC.md's border rule, and its
  claim is on `Puzzle` in src/puzzle.stet.)
- Only an expert needs a what-if, and it forces at most four cells.
- Each step follows for the reason that it gives, and the steps reach the answer by the reasons of
  their level.

These are proved too:
- Following a tip or a step never puts a wrong dot in a grid that has no mistake. That's proved of
  the tips and reasons as the code defines them, and not of their English.
- A run saves only a key, a worked solution and a sheet. The sheet comes last, after its key.
- The code that gives a hint saves nothing. If the grid that it read lacks a printed dot, the hint
  comes with a line that names its puzzle.
- The border tip is chosen exactly when the caption says "with border tip".

The rest is only tested. That includes reading the options and a reader's grid, everything that's
drawn or put into words, and what a crash or a failing disk leaves behind. It also includes that a
puzzle and its steps are found at all, that a puzzle is as hard as its level says, and that a number
keeps its puzzle. The pictures are tested in Chromium, but haven't been tried on paper.

`stet prove --thorough` runs the proofs, and `stet test --thorough --scripts` runs the tests. Those
that look at pixels or measure lettering are skipped without Chromium.

## Finding your way in the code
src/main.stet is the command. marble.stet winds an answer, and puzzle.stet erases its cells for as
long as solver.stet can restore them. walkthrough.stet turns the solver's findings into steps. The
checks are in rules.stet, deduction.stet, beginner.stet, tip_check.stet and reasons.stet, and
meaning.stet says what the puzzle's rules mean. The slow models in model.tests, reader.tests and
proofreader.tests must share no code with the program. NOTES.md has the finer rules.
