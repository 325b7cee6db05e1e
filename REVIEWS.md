# Reviews

## 2027-01-09, at f3ecac0 (after `--column`)
**No bug found.**

### What I tried
- 3,512 puzzles, at all 256 sizes and every level. A checker of my own read the dots from each sheet
  and judged every line of the worked solution: its reason, its order, and each what-if's forced
  cells and clash. It did the same for hints from partly filled grids. The slowest run took 3 s.
- Those that fit a column, with `--column` too: the same dots, key and steps, and the sizes.
- 8,000 more at 5 × 5, where puzzles are scarcest. None gave up.
- The pixels of 80 keys against their answers. I also looked at two sets of pages, and at five
  columns in Liberation Serif and DejaVu Serif. Georgia and paper are still untried.
- The edges of the options, and `--column` with a wrong width or with `--hint`.
- A reader's grid that's empty, cut short, doubled, piped, behind a link or padded to 200 MB, and
  the program's own steps as a grid.
- Saving through links and onto them, onto a folder, with a write cut short, and 24 runs at once.
  No file was left half written, and no new sheet was without its key.

### For the owner to decide
1. **A hint for the wrong puzzle can call right cells wrong, with no warning.** The only test that
   the options name the reader's puzzle is a mark against a printed dot, and the dots may be left
   out of the file. This grid has five right cells of `--seed 3 --explain-border`:

       ........
       ..o.....
       ..o.....
       .#......
       ........
       o.......
       o.......
       ........

   `--seed 3 --hint FILE`, with `--explain-border` forgotten, prints `Row 3, column 3 is wrong.` and
   `Row 4, column 2 is wrong.`, and exits with 0. Of 29 such grids, 15 got a hint for the other
   puzzle, and the rest were refused. It's as the ticket asked, and typing in the dots makes it far
   less likely. Should a hint warn when the dots are missing?
2. **A column can promise a tip that it doesn't have** (question 2 in NOTES.md).
   `--column --level expert --explain-border --width 5 --seed 1000` is captioned "Expert with border
   tip", and has no tip.
3. **A beginner's column with `--explain-border` keeps that tip** (question 1 in NOTES.md), though
   the ticket says that a column leaves out the tips. SPEC.md needs the tip, and it fits at 12 × 20.
4. **A beginner's column relies on the checkerboard tip without showing it.** Of seeds 1 to 100 at
   8 × 8, 99 can't be finished by solid blocks and last ways out alone, and the four rules don't
   mention checkerboards. It's as the ticket asked, and suits regular readers, but a new one may be
   stuck.

## 2027-01-09, at 26f2be1 (a second look, where the first didn't)
**No bug found.** The four questions above are still open.

### What I tried
- 432 runs with a full disk, a disk error or a signal at each write, sync and rename in turn. None
  left a half-written file, or a new sheet without its key and steps.
- 32,989 hints on 800 expert puzzles, from the dots plus each single right cell, and plus a few.
  Each reached the answer, and no what-if forced more than four cells.
- The steps of 1,700 puzzles need their level's new reasoning, and none from above it.
- 8,800 puzzles at seven sizes, for repeats and for each clay's share of the border. 160 more at
  20 × 20, where the slowest took under 5 s.
- Pictures placed together in a web page, three of the largest in gray, and 14 printed to PDF by
  Chromium, each on one Letter page. Georgia, paper and layout programs are still untried.
- Odd names for `--out`, odd ways to write a number, a working folder that's deleted or oddly named,
  closed or full output, a pipe or a hard link at a file's name, and grids as email mangles them.

### For the owner to decide
1. **Two keys pasted into one web page garble the second.** Make `--seed 7` and
   `--seed 7 --level expert`, and paste the text of both keys into one HTML file, in that order. In
   Chromium the expert's key has dark bands across its light clay, which seems cut into several
   pieces. Each file is right by itself or as an `<img>`, and nothing promises more, so I didn't
   count it as a bug. Should it work, for a web edition with several keys?
2. **At 5 × 5, different numbers often give the same puzzle or answer.**
   `--width 5 --level intermediate` has the same dots for seeds 18 and 35. Seeds 1 to 500 give 406
   puzzles and 154 answers, so twelve issues have about an 8% chance of repeating a puzzle, and 40%
   of repeating an answer. At 8 × 8, no level repeated either in 500. Should README.md say so?
3. **Running a number again replaces a sheet that was edited by hand, with no warning.** That
   includes a run that only adds `--steps` later. Should it refuse to replace a file that differs?
4. **Two sentences of README.md say slightly too much,** though nothing is lost either way:
   - A killed run's hidden file is removed by "the same command" only if that has `--seed`. Without
     it, the next run picks another number, and the file stays.
   - Exit code 1 is for when "no puzzle was saved", but if the last sync fails, it comes with every
     file in place.
