import server/scenarios {
  CommandResult, check_concurrent, main_host, read_file, run_command, write_file,
}
import ./helpers { puzzle_of }
import ./main { with_tool }

test "--steps saves two more files, and the same sheet and key" with scenarios {
  stem = "clays-beginner-5x5-7"
  with_tool(() => {
    paths = ["puzzle.svg", "key.svg", "steps.svg", "steps.txt"].map(end => "may/{stem}-{end}\n")
    expect run_command("--width 5 --seed 7 --steps --out may")
      == CommandResult { stdout: paths.join("") }
    expect run_command("--width 5 --seed 7").exit_code == 0
    for end in ["puzzle.svg", "key.svg"] {
      expect read_file("{stem}-{end}") is some(plain) and read_file("may/{stem}-{end}") == plain
    }

    for end in ["steps.svg", "steps.txt"] { expect read_file("{stem}-{end}") is none }
  })
}

test "--column saves a column in place of the page" with scenarios {
  (options, stem) = each(
    ("--seed 7", "may/clays-beginner-8x8-7"),
    ("--width 5 --height 20 --seed 0", "may/clays-beginner-5x20-0"),
    ("--width 12 --height 5 --explain-border --seed 7", "may/clays-beginner-border-12x5-7"),
  )
  with_tool(() => {
    expect run_command("--column {options} --out may")
      == CommandResult { stdout: "{stem}-column.svg\n{stem}-key.svg\n" }
    expect read_file("{stem}-column.svg") is some(svg) and svg.contains(`width="85mm"`)
    expect read_file("{stem}-puzzle.svg") is none
  })
}

test "--column leaves an earlier page alone, and saves the same key and steps" with scenarios {
  set_time_limit(120s)
  options = "--level expert --width 6 --height 9 --seed 41 --steps"
  stem = "clays-expert-6x9-41"
  with_tool(() => {
    expect run_command("{options} --out page").exit_code == 0
    write_file("may/{stem}-puzzle.svg", "an earlier page")
    ends = ["column.svg", "key.svg", "steps.svg", "steps.txt"]
    expect run_command("--column {options} --out may")
      == CommandResult { stdout: ends.map(end => "may/{stem}-{end}\n").join("") }
    expect read_file("may/{stem}-puzzle.svg") == "an earlier page"
    for end in ends[1..] {
      expect read_file("page/{stem}-{end}") is some(plain)
        and read_file("may/{stem}-{end}") == plain
    }
  })
}

test "a run replaces a sheet that was edited by hand, and --help says so" with scenarios {
  made = puzzle_of(8, 8, :beginner, 7)
  stem = "may/clays-beginner-8x8-7"
  with_tool(() => {
    write_file("{stem}-puzzle.svg", "edited by hand\n")
    write_file("{stem}-edited.svg", "edited by hand\n")
    paths = ["puzzle.svg", "key.svg", "steps.svg", "steps.txt"].map(end => "{stem}-{end}\n")
    expect run_command("--seed 7 --steps --out may") == CommandResult { stdout: paths.join("") }
    expect read_file("{stem}-puzzle.svg") == page_sheet.draw(made)
    expect read_file("{stem}-edited.svg") == "edited by hand\n"

    help = run_command("--help").stdout.lines().join(" ")
    expect help.contains("replaces files of the same names, so an edited copy needs another name")
  })
}

test "two runs at once can share a new folder" with scenarios {
  with_tool(() => check_concurrent("--width 5 --seed 1 -o new", "--width 5 --seed 2 -o new"))
}

const small_run = "--width 5 --seed 1 -o may"
const small_sheet = "may/clays-beginner-5x5-1-puzzle.svg"
const small_column = "may/clays-beginner-5x5-1-column.svg"
const small_key = "may/clays-beginner-5x5-1-key.svg"

const small_steps: List<Text> = [
  "may/clays-beginner-5x5-1-steps.svg",
  "may/clays-beginner-5x5-1-steps.txt",
]

test "a folder that can't be written is reported" with scenarios {
  with_tool(() => {
    refusal = run_command("--out notes.txt")
    expect refusal.exit_code == 1 and refusal.stdout == ""
    expect refusal.stderr.starts_with("two-clays: \"notes.txt\"")
  })
}

test "a file that can't be saved is reported, and leaves no sheet" with scenarios {
  blocked = each(small_key, small_sheet)
  with_tool(() => {
    write_file("{blocked}/notes.txt", "a folder is in the way")
    refusal = run_command(small_run)
    expect refusal.exit_code == 1 and refusal.stdout == "" and refusal.stderr.contains(blocked)
    expect read_file(small_sheet) is none
    expect read_file(small_key)
      == if blocked == small_key { none } else { key.draw(puzzle_of(5, 5, :beginner, 1)) }
  })
}

test "a worked solution that can't be saved is reported, and leaves no sheet" with scenarios {
  blocked = small_steps[each(0, 1)]
  with_tool(() => {
    write_file("{blocked}/notes.txt", "a folder is in the way")
    refusal = run_command("{small_run} --steps")
    expect refusal.exit_code == 1 and refusal.stdout == "" and refusal.stderr.contains(blocked)
    expect read_file(small_sheet) is none
  })
}

test "a disk error at the very end is reported, though both files are in place" with scenarios {
  made = puzzle_of(5, 5, :beginner, 1)
  with_tool(() => {
    // Each file is synced, and then its folder is.
    main_host().edit_disk(disk => disk.syncs_before_failure = 3)
    outcome = run_command("--width 5 --seed 1")
    expect outcome.exit_code == 1 and outcome.stdout == ""
    expect read_file("clays-beginner-5x5-1-key.svg") == key.draw(made)
    expect read_file("clays-beginner-5x5-1-puzzle.svg") == page_sheet.draw(made)
  })
}

test "a kill, a power loss or a failing disk never leaves a sheet without its key" with scenarios {
  made = puzzle_of(5, 5, :beginner, 1)
  (whole_sheet, whole_key) = (page_sheet.draw(made), key.draw(made))
  with_tool(() => {
    outcome = simulate(() => run_command(small_run))
    left = (read_file(small_key), read_file(small_sheet))
    if outcome.exit_code == 0 or left.1 is not none {
      expect left.0 == whole_key and left.1 == whole_sheet
    } else {
      expect left.0 is none or left.0 == whole_key
    }

    // Running it again finishes the work, and removes any temporary file.
    expect run_command(small_run).exit_code == 0
    expect read_file(small_key) == whole_key and read_file(small_sheet) == whole_sheet
    expect main_host().edit_disk(disk => disk.files.count((path, _) => path.contains("may/"))) == 2
  })
}

test "a kill, a power loss or a failing disk never leaves a sheet without its steps"
    with scenarios {
  made = puzzle_of(5, 5, :beginner, 1)
  (layout, sheet_path, whole_sheet) = each(
    ("", small_sheet, page_sheet.draw(made)),
    (" --column", small_column, column_sheet.draw(made)),
  )
  steps = steps_from(made.dots, made)
  files: List<(Text, Text)> = [
    (small_key, key.draw(made)),
    (small_steps[0], diagram.draw(made, steps)),
    (small_steps[1], wording.describe(made.dots, steps)),
    (sheet_path, whole_sheet),
  ]
  with_tool(() => {
    outcome = simulate(() => run_command("{small_run} --steps{layout}"))
    is_finished = outcome.exit_code == 0 or read_file(sheet_path) is not none
    for (path, whole) in files {
      expect read_file(path) == whole or (read_file(path) is none and not is_finished)
    }
  })
}
