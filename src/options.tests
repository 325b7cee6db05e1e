import server/scenarios { CommandResult, read_file, run_command, write_file }
import ./main { with_tool }

test "--height alone leaves the width at 8" with scenarios {
  stem = "./clays-beginner-8x5-7"
  with_tool(() => {
    expect run_command("--seed 7 --height 5")
      == CommandResult { stdout: "{stem}-puzzle.svg\n{stem}-key.svg\n" }
  })
}

test "an option that's out of range is refused" with scenarios {
  with_tool(() => {
    for option in [
      "--width 4", "--width 21", "--height 4", "--height 21", "--seed -1", "--seed 4294967296",
      "--level x",
    ] {
      refusal = run_command(option)
      expect refusal.exit_code == 2 and refusal.stdout == ""
      expect refusal.stderr.contains(option.cut(' ').0)
    }
  })
}

test "a refusal gives the first thing that's wrong, and a column's own range of widths"
    with scenarios {
  (options, message) = each(
    ("--seed 7 --count 2", "--count needs --hint"),
    ("--width 21 --seed 7 --column", "--column needs a --width from 5 to 12"),
    ("--width 4 --column", "--column needs a --width from 5 to 12"),
    ("--level x --width 21 --column", "--column needs a --width from 5 to 12"),
    ("--level x --width 21", "--width: must be from 5 to 20"),
    ("--width x --column", "--width has to be an integer"),
    ("--width 13 --count 2 --column", "--column needs a --width from 5 to 12"),
    ("--width 13 --height 21 --column", "--height: must be from 5 to 20"),
    ("--width 13 --column --hint grid.txt", "--hint saves nothing, so it can't have --column"),
    ("--width 21 --column --hint grid.txt", "--column needs a --width from 5 to 12"),
  )
  with_tool(() => {
    expect run_command(options)
      == CommandResult { exit_code: 2, stderr: "two-clays: {message} (see --help)\n" }
  })
}

test "options that don't go with a hint are refused" with scenarios {
  with_tool(() => {
    write_file("grid.txt", ".....\n".repeat(5))
    for (options, named) in [
      ("--hint grid.txt", "--seed"),
      ("--seed 7 --hint grid.txt --out may", "--out"),
      ("--seed 7 --hint grid.txt --steps", "--steps"),
      ("--column --seed 7 --hint grid.txt", "--column"),
      ("--column --hint grid.txt", "--column"),
      ("--seed 7 --hint grid.txt --count 0", "--count"),
      ("--seed 7 --count 1", "--hint"),
    ] {
      refusal = run_command("--width 5 {options}")
      expect refusal.exit_code == 2 and refusal.stdout == ""
      expect refusal.stderr.lines()[0].contains(named)
    }
  })
}

test "a puzzle that's too wide for a column is refused, and nothing is saved" with scenarios {
  width = each(13, 20, 21)
  with_tool(() => {
    expect run_command("--column --width {width} --height 5 --seed 7 --out may") == CommandResult {
      exit_code: 2,
      stderr: "two-clays: --column needs a --width from 5 to 12 (see --help)\n",
    }

    for kind in ["column", "puzzle", "key"] {
      expect read_file("may/clays-beginner-{width}x5-7-{kind}.svg") is none
    }
  })
}

test "a page isn't held to a column's width" with scenarios {
  stem = "may/clays-beginner-13x5-7"
  with_tool(() => {
    expect run_command("--width 13 --height 5 --seed 7 --out may")
      == CommandResult { stdout: "{stem}-puzzle.svg\n{stem}-key.svg\n" }
    expect run_command("--width 21").stderr
      == "two-clays: --width: must be from 5 to 20 (see --help)\n"
  })
}
