// These tests run the real main on a simulated machine.
import server/scenarios {
  CommandResult, check_concurrent, main_host, read_file, run_command, write_file,
}
import ./board { to_text }
import ./column_sheet
import ./diagram
import ./grid { Shape }
import ./helpers { between, puzzle_of, texts_in }
import ./key
import ./page_sheet
import ./proofreader { proofread }
import ./recipe { Level }
import ./walkthrough { steps_from }
import ./wording

fn with_tool(scene: fn()) {
  scenarios.run(main, autostart: false, files: [("notes.txt", "glazes")], scene)
}

test "it saves the sheet and the key of the puzzle that was asked for" with scenarios {
  made = puzzle_of(6, 5, :expert, 7, explains_border: true)
  stem = "may/issue/clays-expert-border-6x5-7"
  with_tool(() => {
    expect run_command("--width 6 --height 5 --level expert --explain-border --seed 7 -o may/issue")
      == CommandResult { stdout: "{stem}-puzzle.svg\n{stem}-key.svg\n" }
    expect read_file("{stem}-puzzle.svg") == page_sheet.draw(made)
    expect read_file("{stem}-key.svg") == key.draw(made)
  })
}

test "with no options it makes a beginner's puzzle, whose number makes it again" with scenarios {
  with_tool(() => {
    first = run_command("")
    seed = between(first.stdout, "./clays-beginner-8x8-", "-puzzle.svg")
    expect run_command("--seed {seed} --out again").exit_code == 0
    for kind in ["puzzle", "key"] {
      name = "clays-beginner-8x8-{seed}-{kind}.svg"
      expect read_file(name) is not none
      expect read_file("again/{name}") == read_file(name)
    }
  })
}

test "--height alone leaves the width at 8" with scenarios {
  stem = "./clays-beginner-8x5-7"
  with_tool(() => {
    expect run_command("--seed 7 --height 5")
      == CommandResult { stdout: "{stem}-puzzle.svg\n{stem}-key.svg\n" }
  })
}

test "an option that's out of range is refused" with scenarios {
  with_tool(() => {
    for option in [
      "--width 4", "--width 21", "--height 4", "--height 21", "--seed -1", "--seed 4294967296",
      "--level x",
    ] {
      refusal = run_command(option)
      expect refusal.exit_code == 2 and refusal.stdout == ""
      expect refusal.stderr.contains(option.cut(' ').0)
    }
  })
}

test "a refusal gives the first thing that's wrong, and a column's own range of widths"
    with scenarios {
  (options, message) = each(
    ("--seed 7 --count 2", "--count needs --hint"),
    ("--width 21 --seed 7 --column", "--column needs a --width from 5 to 12"),
    ("--width 4 --column", "--column needs a --width from 5 to 12"),
    ("--level x --width 21 --column", "--column needs a --width from 5 to 12"),
    ("--level x --width 21", "--width: must be from 5 to 20"),
    ("--width x --column", "--width has to be an integer"),
    ("--width 13 --count 2 --column", "--column needs a --width from 5 to 12"),
    ("--width 13 --height 21 --column", "--height: must be from 5 to 20"),
    ("--width 13 --column --hint grid.txt", "--hint saves nothing, so it can't have --column"),
    ("--width 21 --column --hint grid.txt", "--column needs a --width from 5 to 12"),
  )
  with_tool(() => {
    expect run_command(options)
      == CommandResult { exit_code: 2, stderr: "two-clays: {message} (see --help)\n" }
  })
}

test "a folder that can't be written is reported" with scenarios {
  with_tool(() => {
    refusal = run_command("--out notes.txt")
    expect refusal.exit_code == 1 and refusal.stdout == ""
    expect refusal.stderr.starts_with("two-clays: \"notes.txt\"")
  })
}

// No options are known that make it give up, so this asks for a smaller grid than they allow.
fn ask_too_much() -> u8 {
  shape = Shape { width: 2, height: 2 }
  asked = Recipe { shape, level: :intermediate, explains_border: false, seed: 1 }
  make_and_save(asked, ".", :page, with_steps: false)
}

test "if it finds no puzzle, it says so and saves nothing" with scenarios {
  scenarios.run(ask_too_much, autostart: false, () => {
    advice = "two-clays: found no puzzle of that level; try a larger size or another seed\n"
    expect run_command("") == CommandResult { exit_code: 1, stderr: advice }
    for kind in ["puzzle", "key"] {
      expect read_file("clays-intermediate-2x2-1-{kind}.svg") is none
    }
  })
}

const small_run = "--width 5 --seed 1 -o may"
const small_sheet = "may/clays-beginner-5x5-1-puzzle.svg"
const small_column = "may/clays-beginner-5x5-1-column.svg"
const small_key = "may/clays-beginner-5x5-1-key.svg"

test "a file that can't be saved is reported, and leaves no sheet" with scenarios {
  blocked = each(small_key, small_sheet)
  scenarios.run(
    main,
    autostart: false,
    files: [("{blocked}/notes.txt", "a folder is in the way")],
    () => {
      refusal = run_command(small_run)
      expect refusal.exit_code == 1 and refusal.stdout == "" and refusal.stderr.contains(blocked)
      expect read_file(small_sheet) is none
      expect read_file(small_key)
        == if blocked == small_key { none } else { key.draw(puzzle_of(5, 5, :beginner, 1)) }
    },
  )
}

test "a kill, a power loss or a failing disk never leaves a sheet without its key" with scenarios {
  made = puzzle_of(5, 5, :beginner, 1)
  (whole_sheet, whole_key) = (page_sheet.draw(made), key.draw(made))
  with_tool(() => {
    outcome = simulate(() => run_command(small_run))
    left = (read_file(small_key), read_file(small_sheet))
    if outcome.exit_code == 0 or left.1 is not none {
      expect left.0 == whole_key and left.1 == whole_sheet
    } else {
      expect left.0 is none or left.0 == whole_key
    }

    // Running it again finishes the work, and removes any temporary file.
    expect run_command(small_run).exit_code == 0
    expect read_file(small_key) == whole_key and read_file(small_sheet) == whole_sheet
    expect main_host().edit_disk(disk => disk.files.count((path, _) => path.contains("may/"))) == 2
  })
}

test "a disk error at the very end is reported, though both files are in place" with scenarios {
  made = puzzle_of(5, 5, :beginner, 1)
  scenarios.run(main, autostart: false, () => {
    // Each file is synced, and then its folder is.
    main_host().edit_disk(disk => disk.syncs_before_failure = 3)
    outcome = run_command("--width 5 --seed 1")
    expect outcome.exit_code == 1 and outcome.stdout == ""
    expect read_file("clays-beginner-5x5-1-key.svg") == key.draw(made)
    expect read_file("clays-beginner-5x5-1-puzzle.svg") == page_sheet.draw(made)
  })
}

test "two runs at once can share a new folder" with scenarios {
  with_tool(() => check_concurrent("--width 5 --seed 1 -o new", "--width 5 --seed 2 -o new"))
}

fn run_hint(options: Str, grid: Str) -> CommandResult {
  write_file("grid.txt", grid)
  run_command("{options} --hint grid.txt")
}

const empty_grid = ".....\n.....\n.....\n.....\n.....\n"

fn warning_line(caption: Str) -> Text {
  "two-clays: the grid leaves out printed dots, so check that the reader's sheet says {caption}\n"
}

test "a hint gives the next step, or as many as are asked for and remain" with scenarios {
  with_tool(() => {
    first = "1. Row 4, column 4 is light: dark would make a solid block.\n"
    expect run_hint("--width 5 --seed 7", empty_grid)
      == CommandResult { stdout: first, stderr: warning_line("Beginner · 5 × 5 · No. 7") }
    six = run_hint("--width 5 --seed 7 --count 6", empty_grid).stdout
    expect six.starts_with(first)
    expect six.ends_with("6. Row 5, column 3 is dark: it is the last way out for a dark piece.\n")

    grid = ".o..o\no..o.\n..o..\n..o#.\n..o..\no....\n"
    all = run_hint("--width 5 --height 6 --level intermediate --seed 19 --count 99", grid)
    expect all.exit_code == 0 and all.stdout.lines().size == 21

    bordered = "--width 6 --height 5 --explain-border --seed 2"
    expect run_hint(bordered, "oooo..\n###...\n#oo.#.\n...#..\n..#...\n") == CommandResult {
      stdout: "1. Row 4, column 1 is dark: it lies between dark dots on the border.\n",
    }

    expect read_file("clays-beginner-5x5-7-key.svg") is none
  })
}

test "a hint spells out a what-if, which counts as one step" with scenarios {
  cut_off = """
    1. Row 2, column 3 is dark: suppose it were light.
        Then row 3, column 3 is dark: light would make a solid block.
        Then row 3, column 4 is light: dark would make a solid block.
        But now the dark dot at row 3, column 3 is cut off from the dark dot at row 1, column 1.
    2. Row 2, column 4 is light: dark would make a solid block.
    """
  crossing = "1. Row 6, column 4 is dark: suppose it were light.\n"
    + "    Then row 6, column 3 is dark: light would make a solid block.\n"
    + "    But now the colors take turns around the border: light dot at row 6, column 4; dark dot "
    + "at row 6, column 3; light dot at row 6, column 2; dark dot at row 2, column 1.\n"
  with_tool(() => {
    small = "####.\n#o...\n#o...\n#o##o\n#oooo\n"
    expect run_hint("--width 5 --level expert --seed 7 --count 2", small)
      == CommandResult { stdout: "{cut_off}\n" }
    larger = "......\n#..#..\n...#..\n.#o#..\n..oo..\n.o....\n"
    expect run_hint("--width 6 --level expert --seed 5", larger)
      == CommandResult { stdout: crossing }
  })
}

test "a hint names every mistake and nothing else, or says that the grid is solved" with scenarios {
  with_tool(() => {
    expect run_hint("--width 5 --seed 7 --count 3", "o#..o\n.o.o.\n..o##\noo..#\n#...#\n")
      == CommandResult { stdout: "Row 1, column 5 is wrong.\nRow 2, column 2 is wrong.\n" }
    full = "\r\no # # # #\r\no # o o #\r\no # o # #\r\no o o o #\r\n# # # # #\r\n\r\n"
    expect run_hint("--width 5 --seed 7", full) == CommandResult { stdout: "Solved.\n" }
  })
}

test "a grid without its dots could be another puzzle's, so the hint names its own" with scenarios {
  // These five cells are right for the puzzle with the border tip.
  grid = "........\n..o.....\n..o.....\n.#......\n........\no.......\no.......\n........\n"
  with_tool(() => {
    expect run_hint("--seed 3", grid) == CommandResult {
      stdout: "Row 3, column 3 is wrong.\nRow 4, column 2 is wrong.\n",
      stderr: warning_line("Beginner · 8 × 8 · No. 3"),
    }

    expect run_hint("--seed 3 --explain-border --count 2", grid) == CommandResult {
      stdout: "1. Row 5, column 1 is light: it is the last way out for a light piece.\n"
        + "2. Row 1, column 7 is dark: it lies between dark dots on the border.\n",
      stderr: warning_line("Beginner with border tip · 8 × 8 · No. 3"),
    }
  })
}

test "one missing dot is enough for a warning, and a solved grid gets it too" with scenarios {
  step = "1. Row 4, column 4 is light: dark would make a solid block.\n"
  warning = warning_line("Beginner · 5 × 5 · No. 7")
  with_tool(() => {
    expect run_hint("--width 5 --seed 7", "o....\n...o.\n..o##\noo..#\n#....\n")
      == CommandResult { stdout: step }
    expect run_hint("--width 5 --seed 7", "o....\n...o.\n..o##\noo..#\n.....\n")
      == CommandResult { stdout: step, stderr: warning }
    expect run_hint("--width 5 --seed 7", ".####\no#o.#\no#...\n..oo.\n.####\n")
      == CommandResult { stdout: "Solved.\n", stderr: warning }
  })
}

// What a reader has done with the cells that have no printed dot.
type Progress = nothing | one_mistake | finished

test "every hint from a grid that lacks a dot names its sheet, and is otherwise the same" (
  level: Level,
  explains_border: Bool,
  seed: u32,
  progress: Progress,
  erasures: List<u8>,
) with scenarios {
  set_time_limit(120s)
  made = puzzle_of(5, 6, level, seed, explains_border)
  cells = made.dots.shape.cells()
  var whole = if progress == :finished { copy made.answer } else { copy made.dots }
  if progress == :one_mistake {
    cell = cells.filter(each => made.dots.at(each) is none)[0]
    whole.set(cell, made.answer.at(cell).map(clay => clay.other()))
  }

  var partial = copy whole
  dotted = cells.filter(each => made.dots.at(each) is not none)
  for at in erasures { partial.set(dotted[at % dotted.size], none) }

  tip = if explains_border { " --explain-border" } else { "" }
  options = "--width 5 --height 6 --level {level.name} --seed {seed}{tip}"
  warning = if erasures.is_empty() { "" } else { warning_line(texts_in(page_sheet.draw(made))[1]) }
  with_tool(() => {
    quiet = run_hint(options, to_text(whole))
    expect quiet.exit_code == 0 and quiet.stderr == ""
    expect run_hint(options, to_text(partial))
      == CommandResult { stdout: quiet.stdout, stderr: warning }
  })
}

test "a grid that can't be this puzzle's is refused" with scenarios {
  (grid, message) = each(
    (
      "o....\n...#.\n..o##\noo..#\n#....\n",
      "row 2, column 4 goes against a printed dot; check the number and the options",
    ),
    (
      ".....\n...#.\n.....\n.....\n.....\n",
      "row 2, column 4 goes against a printed dot; check the number and the options",
    ),
    (".....\n", "the grid has 1 row, but the puzzle has 5"),
    (".....\n..x..\n.....\n.....\n.....\n", "row 2, column 3 isn't #, o or ."),
    ("o....\n...O.\n..o##\noo..#\n#....\n", "row 2, column 4 isn't #, o or ."),
    ("o....\n...o.\n\n..o#\noo..#\n#....\n", "row 3 has 4 cells, but the puzzle's rows have 5"),
  )
  with_tool(() => {
    expect run_hint("--width 5 --seed 7", grid)
      == CommandResult { exit_code: 2, stderr: "two-clays: {message}\n" }
  })
}

test "options that don't go with a hint are refused" with scenarios {
  with_tool(() => {
    write_file("grid.txt", empty_grid)
    for (options, named) in [
      ("--hint grid.txt", "--seed"),
      ("--seed 7 --hint grid.txt --out may", "--out"),
      ("--seed 7 --hint grid.txt --steps", "--steps"),
      ("--column --seed 7 --hint grid.txt", "--column"),
      ("--column --hint grid.txt", "--column"),
      ("--seed 7 --hint grid.txt --count 0", "--count"),
      ("--seed 7 --count 1", "--hint"),
    ] {
      refusal = run_command("--width 5 {options}")
      expect refusal.exit_code == 2 and refusal.stdout == ""
      expect refusal.stderr.lines()[0].contains(named)
    }
  })
}

test "a grid that can't be read is reported" with scenarios {
  with_tool(() => {
    expect run_command("--seed 7 --hint lost.txt")
      == CommandResult { exit_code: 1, stderr: "two-clays: \"lost.txt\": no such file or folder\n" }
  })
}

test "--steps saves two more files, and the same sheet and key" with scenarios {
  stem = "clays-beginner-5x5-7"
  with_tool(() => {
    paths = ["puzzle.svg", "key.svg", "steps.svg", "steps.txt"].map(end => "may/{stem}-{end}\n")
    expect run_command("--width 5 --seed 7 --steps --out may")
      == CommandResult { stdout: paths.join("") }
    expect run_command("--width 5 --seed 7").exit_code == 0
    for end in ["puzzle.svg", "key.svg"] {
      expect read_file("{stem}-{end}") is some(plain) and read_file("may/{stem}-{end}") == plain
    }

    for end in ["steps.svg", "steps.txt"] { expect read_file("{stem}-{end}") is none }
  })
}

test "a run replaces a sheet that was edited by hand, and --help says so" with scenarios {
  made = puzzle_of(8, 8, :beginner, 7)
  stem = "may/clays-beginner-8x8-7"
  with_tool(() => {
    write_file("{stem}-puzzle.svg", "edited by hand\n")
    write_file("{stem}-edited.svg", "edited by hand\n")
    paths = ["puzzle.svg", "key.svg", "steps.svg", "steps.txt"].map(end => "{stem}-{end}\n")
    expect run_command("--seed 7 --steps --out may") == CommandResult { stdout: paths.join("") }
    expect read_file("{stem}-puzzle.svg") == page_sheet.draw(made)
    expect read_file("{stem}-edited.svg") == "edited by hand\n"

    help = run_command("--help").stdout.lines().join(" ")
    expect help.contains("replaces files of the same names, so an edited copy needs another name")
  })
}

test "the worked solution is the one that hints give from an empty grid" with scenarios {
  set_time_limit(120s)
  made = puzzle_of(5, 5, :expert, 7)
  options = "--width 5 --level expert --seed 7"
  with_tool(() => {
    expect run_command("{options} --steps").exit_code == 0
    picture = diagram.draw(made, steps_from(made.dots, made))
    expect read_file("clays-expert-5x5-7-steps.svg") == picture
    text = read_file("clays-expert-5x5-7-steps.txt") else panic("there's no text")
    expect proofread(to_text(made.dots), text).picture == to_text(made.answer)

    // A what-if counts as one step, and keeps its indented lines.
    for count in 1..=made.deductions.size {
      hinted = run_hint("{options} --count {count}", empty_grid).stdout
      expect text == hinted or text.starts_with("{hinted}{count + 1}. ")
    }
  })
}

const small_steps: List<Text> = [
  "may/clays-beginner-5x5-1-steps.svg",
  "may/clays-beginner-5x5-1-steps.txt",
]

test "a worked solution that can't be saved is reported, and leaves no sheet" with scenarios {
  blocked = small_steps[each(0, 1)]
  scenarios.run(main, autostart: false, files: [("{blocked}/notes.txt", "in the way")], () => {
    refusal = run_command("{small_run} --steps")
    expect refusal.exit_code == 1 and refusal.stdout == "" and refusal.stderr.contains(blocked)
    expect read_file(small_sheet) is none
  })
}

test "a kill, a power loss or a failing disk never leaves a sheet without its steps"
    with scenarios {
  made = puzzle_of(5, 5, :beginner, 1)
  (layout, sheet_path, whole_sheet) = each(
    ("", small_sheet, page_sheet.draw(made)),
    (" --column", small_column, column_sheet.draw(made)),
  )
  steps = steps_from(made.dots, made)
  files: List<(Text, Text)> = [
    (small_key, key.draw(made)),
    (small_steps[0], diagram.draw(made, steps)),
    (small_steps[1], wording.describe(made.dots, steps)),
    (sheet_path, whole_sheet),
  ]
  with_tool(() => {
    outcome = simulate(() => run_command("{small_run} --steps{layout}"))
    is_finished = outcome.exit_code == 0 or read_file(sheet_path) is not none
    for (path, whole) in files {
      expect read_file(path) == whole or (read_file(path) is none and not is_finished)
    }
  })
}

test "--column saves a column in place of the page" with scenarios {
  (options, stem) = each(
    ("--seed 7", "may/clays-beginner-8x8-7"),
    ("--width 5 --height 20 --seed 0", "may/clays-beginner-5x20-0"),
    ("--width 12 --height 5 --explain-border --seed 7", "may/clays-beginner-border-12x5-7"),
  )
  with_tool(() => {
    expect run_command("--column {options} --out may")
      == CommandResult { stdout: "{stem}-column.svg\n{stem}-key.svg\n" }
    expect read_file("{stem}-column.svg") is some(svg) and svg.contains(`width="85mm"`)
    expect read_file("{stem}-puzzle.svg") is none
  })
}

test "an expert's or an intermediate column has the tip that its caption promises" with scenarios {
  level = each(Level.expert, Level.intermediate)
  stem = "may/clays-{level.name}-border-5x5-1000"
  with_tool(() => {
    options = "--column --level {level.name} --explain-border --width 5 --seed 1000 --out may"
    expect run_command(options) == CommandResult { stdout: "{stem}-column.svg\n{stem}-key.svg\n" }
    svg = read_file("{stem}-column.svg") else panic("there's no column")
    words = texts_in(svg).join(" ")
    expect words.contains("{level.title} with border tip")
    expect words.contains("Around the border: Once both colors touch the border")
  })
}

test "--column leaves an earlier page alone, and saves the same key and steps" with scenarios {
  set_time_limit(120s)
  options = "--level expert --width 6 --height 9 --seed 41 --steps"
  stem = "clays-expert-6x9-41"
  with_tool(() => {
    expect run_command("{options} --out page").exit_code == 0
    write_file("may/{stem}-puzzle.svg", "an earlier page")
    ends = ["column.svg", "key.svg", "steps.svg", "steps.txt"]
    expect run_command("--column {options} --out may")
      == CommandResult { stdout: ends.map(end => "may/{stem}-{end}\n").join("") }
    expect read_file("may/{stem}-puzzle.svg") == "an earlier page"
    for end in ends[1..] {
      expect read_file("page/{stem}-{end}") is some(plain)
        and read_file("may/{stem}-{end}") == plain
    }
  })
}

test "a puzzle that's too wide for a column is refused, and nothing is saved" with scenarios {
  width = each(13, 20, 21)
  with_tool(() => {
    expect run_command("--column --width {width} --height 5 --seed 7 --out may") == CommandResult {
      exit_code: 2,
      stderr: "two-clays: --column needs a --width from 5 to 12 (see --help)\n",
    }

    for kind in ["column", "puzzle", "key"] {
      expect read_file("may/clays-beginner-{width}x5-7-{kind}.svg") is none
    }
  })
}

test "a page isn't held to a column's width" with scenarios {
  stem = "may/clays-beginner-13x5-7"
  with_tool(() => {
    expect run_command("--width 13 --height 5 --seed 7 --out may")
      == CommandResult { stdout: "{stem}-puzzle.svg\n{stem}-key.svg\n" }
    expect run_command("--width 21").stderr
      == "two-clays: --width: must be from 5 to 20 (see --help)\n"
  })
}
