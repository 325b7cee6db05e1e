import server/scenarios {
  CommandResult, check_concurrent, main_host, read_file, run_command, write_file,
}
import ./column_sheet
import ./diagram
import ./grid { Shape }
import ./helpers { between, puzzle_of, texts_in }
import ./key
import ./page_sheet
import ./recipe { Level }
import ./walkthrough { steps_from }
import ./wording

// Runs the real main on a simulated machine. Other modules' tests use this too.
pub fn with_tool(scene: fn()) {
  scenarios.run(main, autostart: false, files: [("notes.txt", "glazes")], scene)
}

test "it saves the sheet and the key of the puzzle that was asked for" with scenarios {
  made = puzzle_of(6, 5, :expert, 7, explains_border: true)
  stem = "may/issue/clays-expert-border-6x5-7"
  with_tool(() => {
    expect run_command("--width 6 --height 5 --level expert --explain-border --seed 7 -o may/issue")
      == CommandResult { stdout: "{stem}-puzzle.svg\n{stem}-key.svg\n" }
    expect read_file("{stem}-puzzle.svg") == page_sheet.draw(made)
    expect read_file("{stem}-key.svg") == key.draw(made)
  })
}

test "with no options it makes a beginner's puzzle, whose number makes it again" with scenarios {
  with_tool(() => {
    first = run_command("")
    seed = between(first.stdout, "./clays-beginner-8x8-", "-puzzle.svg")
    expect run_command("--seed {seed} --out again").exit_code == 0
    for kind in ["puzzle", "key"] {
      name = "clays-beginner-8x8-{seed}-{kind}.svg"
      expect read_file(name) is not none
      expect read_file("again/{name}") == read_file(name)
    }
  })
}

test "--height alone leaves the width at 8" with scenarios {
  stem = "./clays-beginner-8x5-7"
  with_tool(() => {
    expect run_command("--seed 7 --height 5")
      == CommandResult { stdout: "{stem}-puzzle.svg\n{stem}-key.svg\n" }
  })
}

test "an option that's out of range is refused" with scenarios {
  with_tool(() => {
    for option in [
      "--width 4", "--width 21", "--height 4", "--height 21", "--seed -1", "--seed 4294967296",
      "--level x",
    ] {
      refusal = run_command(option)
      expect refusal.exit_code == 2 and refusal.stdout == ""
      expect refusal.stderr.contains(option.cut(' ').0)
    }
  })
}

test "a refusal gives the first thing that's wrong, and a column's own range of widths"
    with scenarios {
  (options, message) = each(
    ("--seed 7 --count 2", "--count needs --hint"),
    ("--width 21 --seed 7 --column", "--column needs a --width from 5 to 12"),
    ("--width 4 --column", "--column needs a --width from 5 to 12"),
    ("--level x --width 21 --column", "--column needs a --width from 5 to 12"),
    ("--level x --width 21", "--width: must be from 5 to 20"),
    ("--width x --column", "--width has to be an integer"),
    ("--width 13 --count 2 --column", "--column needs a --width from 5 to 12"),
    ("--width 13 --height 21 --column", "--height: must be from 5 to 20"),
    ("--width 13 --column --hint grid.txt", "--hint saves nothing, so it can't have --column"),
    ("--width 21 --column --hint grid.txt", "--column needs a --width from 5 to 12"),
  )
  with_tool(() => {
    expect run_command(options)
      == CommandResult { exit_code: 2, stderr: "two-clays: {message} (see --help)\n" }
  })
}

test "a folder that can't be written is reported" with scenarios {
  with_tool(() => {
    refusal = run_command("--out notes.txt")
    expect refusal.exit_code == 1 and refusal.stdout == ""
    expect refusal.stderr.starts_with("two-clays: \"notes.txt\"")
  })
}

// No options are known that make it give up, so this asks for a smaller grid than they allow.
fn ask_too_much() -> u8 {
  shape = Shape { width: 2, height: 2 }
  asked = Recipe { shape, level: :intermediate, explains_border: false, seed: 1 }
  make_and_save(asked, ".", :page, with_steps: false)
}

test "if it finds no puzzle, it says so and saves nothing" with scenarios {
  scenarios.run(ask_too_much, autostart: false, () => {
    advice = "two-clays: found no puzzle of that level; try a larger size or another seed\n"
    expect run_command("") == CommandResult { exit_code: 1, stderr: advice }
    for kind in ["puzzle", "key"] {
      expect read_file("clays-intermediate-2x2-1-{kind}.svg") is none
    }
  })
}

const small_run = "--width 5 --seed 1 -o may"
const small_sheet = "may/clays-beginner-5x5-1-puzzle.svg"
const small_column = "may/clays-beginner-5x5-1-column.svg"
const small_key = "may/clays-beginner-5x5-1-key.svg"

test "a file that can't be saved is reported, and leaves no sheet" with scenarios {
  blocked = each(small_key, small_sheet)
  scenarios.run(
    main,
    autostart: false,
    files: [("{blocked}/notes.txt", "a folder is in the way")],
    () => {
      refusal = run_command(small_run)
      expect refusal.exit_code == 1 and refusal.stdout == "" and refusal.stderr.contains(blocked)
      expect read_file(small_sheet) is none
      expect read_file(small_key)
        == if blocked == small_key { none } else { key.draw(puzzle_of(5, 5, :beginner, 1)) }
    },
  )
}

test "a kill, a power loss or a failing disk never leaves a sheet without its key" with scenarios {
  made = puzzle_of(5, 5, :beginner, 1)
  (whole_sheet, whole_key) = (page_sheet.draw(made), key.draw(made))
  with_tool(() => {
    outcome = simulate(() => run_command(small_run))
    left = (read_file(small_key), read_file(small_sheet))
    if outcome.exit_code == 0 or left.1 is not none {
      expect left.0 == whole_key and left.1 == whole_sheet
    } else {
      expect left.0 is none or left.0 == whole_key
    }

    // Running it again finishes the work, and removes any temporary file.
    expect run_command(small_run).exit_code == 0
    expect read_file(small_key) == whole_key and read_file(small_sheet) == whole_sheet
    expect main_host().edit_disk(disk => disk.files.count((path, _) => path.contains("may/"))) == 2
  })
}

test "a disk error at the very end is reported, though both files are in place" with scenarios {
  made = puzzle_of(5, 5, :beginner, 1)
  scenarios.run(main, autostart: false, () => {
    // Each file is synced, and then its folder is.
    main_host().edit_disk(disk => disk.syncs_before_failure = 3)
    outcome = run_command("--width 5 --seed 1")
    expect outcome.exit_code == 1 and outcome.stdout == ""
    expect read_file("clays-beginner-5x5-1-key.svg") == key.draw(made)
    expect read_file("clays-beginner-5x5-1-puzzle.svg") == page_sheet.draw(made)
  })
}

test "two runs at once can share a new folder" with scenarios {
  with_tool(() => check_concurrent("--width 5 --seed 1 -o new", "--width 5 --seed 2 -o new"))
}

test "options that don't go with a hint are refused" with scenarios {
  with_tool(() => {
    write_file("grid.txt", ".....\n".repeat(5))
    for (options, named) in [
      ("--hint grid.txt", "--seed"),
      ("--seed 7 --hint grid.txt --out may", "--out"),
      ("--seed 7 --hint grid.txt --steps", "--steps"),
      ("--column --seed 7 --hint grid.txt", "--column"),
      ("--column --hint grid.txt", "--column"),
      ("--seed 7 --hint grid.txt --count 0", "--count"),
      ("--seed 7 --count 1", "--hint"),
    ] {
      refusal = run_command("--width 5 {options}")
      expect refusal.exit_code == 2 and refusal.stdout == ""
      expect refusal.stderr.lines()[0].contains(named)
    }
  })
}

test "--steps saves two more files, and the same sheet and key" with scenarios {
  stem = "clays-beginner-5x5-7"
  with_tool(() => {
    paths = ["puzzle.svg", "key.svg", "steps.svg", "steps.txt"].map(end => "may/{stem}-{end}\n")
    expect run_command("--width 5 --seed 7 --steps --out may")
      == CommandResult { stdout: paths.join("") }
    expect run_command("--width 5 --seed 7").exit_code == 0
    for end in ["puzzle.svg", "key.svg"] {
      expect read_file("{stem}-{end}") is some(plain) and read_file("may/{stem}-{end}") == plain
    }

    for end in ["steps.svg", "steps.txt"] { expect read_file("{stem}-{end}") is none }
  })
}

test "a run replaces a sheet that was edited by hand, and --help says so" with scenarios {
  made = puzzle_of(8, 8, :beginner, 7)
  stem = "may/clays-beginner-8x8-7"
  with_tool(() => {
    write_file("{stem}-puzzle.svg", "edited by hand\n")
    write_file("{stem}-edited.svg", "edited by hand\n")
    paths = ["puzzle.svg", "key.svg", "steps.svg", "steps.txt"].map(end => "{stem}-{end}\n")
    expect run_command("--seed 7 --steps --out may") == CommandResult { stdout: paths.join("") }
    expect read_file("{stem}-puzzle.svg") == page_sheet.draw(made)
    expect read_file("{stem}-edited.svg") == "edited by hand\n"

    help = run_command("--help").stdout.lines().join(" ")
    expect help.contains("replaces files of the same names, so an edited copy needs another name")
  })
}

const small_steps: List<Text> = [
  "may/clays-beginner-5x5-1-steps.svg",
  "may/clays-beginner-5x5-1-steps.txt",
]

test "a worked solution that can't be saved is reported, and leaves no sheet" with scenarios {
  blocked = small_steps[each(0, 1)]
  scenarios.run(main, autostart: false, files: [("{blocked}/notes.txt", "in the way")], () => {
    refusal = run_command("{small_run} --steps")
    expect refusal.exit_code == 1 and refusal.stdout == "" and refusal.stderr.contains(blocked)
    expect read_file(small_sheet) is none
  })
}

test "a kill, a power loss or a failing disk never leaves a sheet without its steps"
    with scenarios {
  made = puzzle_of(5, 5, :beginner, 1)
  (layout, sheet_path, whole_sheet) = each(
    ("", small_sheet, page_sheet.draw(made)),
    (" --column", small_column, column_sheet.draw(made)),
  )
  steps = steps_from(made.dots, made)
  files: List<(Text, Text)> = [
    (small_key, key.draw(made)),
    (small_steps[0], diagram.draw(made, steps)),
    (small_steps[1], wording.describe(made.dots, steps)),
    (sheet_path, whole_sheet),
  ]
  with_tool(() => {
    outcome = simulate(() => run_command("{small_run} --steps{layout}"))
    is_finished = outcome.exit_code == 0 or read_file(sheet_path) is not none
    for (path, whole) in files {
      expect read_file(path) == whole or (read_file(path) is none and not is_finished)
    }
  })
}

test "--column saves a column in place of the page" with scenarios {
  (options, stem) = each(
    ("--seed 7", "may/clays-beginner-8x8-7"),
    ("--width 5 --height 20 --seed 0", "may/clays-beginner-5x20-0"),
    ("--width 12 --height 5 --explain-border --seed 7", "may/clays-beginner-border-12x5-7"),
  )
  with_tool(() => {
    expect run_command("--column {options} --out may")
      == CommandResult { stdout: "{stem}-column.svg\n{stem}-key.svg\n" }
    expect read_file("{stem}-column.svg") is some(svg) and svg.contains(`width="85mm"`)
    expect read_file("{stem}-puzzle.svg") is none
  })
}

test "an expert's or an intermediate column has the tip that its caption promises" with scenarios {
  level = each(Level.expert, Level.intermediate)
  stem = "may/clays-{level.name}-border-5x5-1000"
  with_tool(() => {
    options = "--column --level {level.name} --explain-border --width 5 --seed 1000 --out may"
    expect run_command(options) == CommandResult { stdout: "{stem}-column.svg\n{stem}-key.svg\n" }
    svg = read_file("{stem}-column.svg") else panic("there's no column")
    words = texts_in(svg).join(" ")
    expect words.contains("{level.title} with border tip")
    expect words.contains("Around the border: Once both colors touch the border")
  })
}

test "--column leaves an earlier page alone, and saves the same key and steps" with scenarios {
  set_time_limit(120s)
  options = "--level expert --width 6 --height 9 --seed 41 --steps"
  stem = "clays-expert-6x9-41"
  with_tool(() => {
    expect run_command("{options} --out page").exit_code == 0
    write_file("may/{stem}-puzzle.svg", "an earlier page")
    ends = ["column.svg", "key.svg", "steps.svg", "steps.txt"]
    expect run_command("--column {options} --out may")
      == CommandResult { stdout: ends.map(end => "may/{stem}-{end}\n").join("") }
    expect read_file("may/{stem}-puzzle.svg") == "an earlier page"
    for end in ends[1..] {
      expect read_file("page/{stem}-{end}") is some(plain)
        and read_file("may/{stem}-{end}") == plain
    }
  })
}

test "a puzzle that's too wide for a column is refused, and nothing is saved" with scenarios {
  width = each(13, 20, 21)
  with_tool(() => {
    expect run_command("--column --width {width} --height 5 --seed 7 --out may") == CommandResult {
      exit_code: 2,
      stderr: "two-clays: --column needs a --width from 5 to 12 (see --help)\n",
    }

    for kind in ["column", "puzzle", "key"] {
      expect read_file("may/clays-beginner-{width}x5-7-{kind}.svg") is none
    }
  })
}

test "a page isn't held to a column's width" with scenarios {
  stem = "may/clays-beginner-13x5-7"
  with_tool(() => {
    expect run_command("--width 13 --height 5 --seed 7 --out may")
      == CommandResult { stdout: "{stem}-puzzle.svg\n{stem}-key.svg\n" }
    expect run_command("--width 21").stderr
      == "two-clays: --width: must be from 5 to 20 (see --help)\n"
  })
}
