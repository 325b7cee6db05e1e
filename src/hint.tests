import server/scenarios { CommandResult, read_file, run_command, write_file }
import ./board_text { from_text, to_text }
import ./diagram
import ./helpers { at, puzzle_of, texts_in }
import ./main { with_tool }
import ./page_sheet
import ./proofreader { proofread }
import ./recipe { Level }
import ./walkthrough { steps_from }

test "one cell of the other color is named, as a mistake or as against a dot" {
  made = puzzle_of(5, 5, :beginner, 7)
  for cell in made.answer.shape.cells() {
    var marks = copy made.answer
    marks.set(cell, if holds(marks, cell, :dark) { :light } else { :dark })
    if made.dots.at(cell) is none {
      expect advise(marks, made, 1) == "Row {cell.y + 1}, column {cell.x + 1} is wrong.\n"
    } else {
      expect advise(marks, made, 1) fails AgainstDot { cell }
    }
  }
}

test "the first mark against a dot is refused, even after a plain mistake" {
  marks = from_text("....o ...#. ..#.. ..... .....")
  expect advise(marks, puzzle_of(5, 5, :beginner, 7), 1) fails AgainstDot { cell: at(3, 1) }
}

test "a grid is solved even if it leaves out the printed dots" {
  made = puzzle_of(5, 5, :beginner, 7)
  var marks = copy made.answer
  for cell in marks.shape.cells().filter(each => made.dots.at(each) is not none) {
    marks.set(cell, none)
  }

  expect advise(marks, made, 1) == "Solved.\n"
}

fn run_hint(options: Str, grid: Str) -> CommandResult {
  write_file("grid.txt", grid)
  run_command("{options} --hint grid.txt")
}

const empty_grid = ".....\n.....\n.....\n.....\n.....\n"

fn warning_line(caption: Str) -> Text {
  "two-clays: the grid leaves out printed dots, so check that the reader's sheet says {caption}\n"
}

test "a hint gives the next step, or as many as are asked for and remain" with scenarios {
  with_tool(() => {
    first = "1. Row 4, column 4 is light: dark would make a solid block.\n"
    expect run_hint("--width 5 --seed 7", empty_grid)
      == CommandResult { stdout: first, stderr: warning_line("Beginner · 5 × 5 · No. 7") }
    six = run_hint("--width 5 --seed 7 --count 6", empty_grid).stdout
    expect six.starts_with(first)
    expect six.ends_with("6. Row 5, column 3 is dark: it is the last way out for a dark piece.\n")

    grid = ".o..o\no..o.\n..o..\n..o#.\n..o..\no....\n"
    all = run_hint("--width 5 --height 6 --level intermediate --seed 19 --count 99", grid)
    expect all.exit_code == 0 and all.stdout.lines().size == 21

    bordered = "--width 6 --height 5 --explain-border --seed 2"
    expect run_hint(bordered, "oooo..\n###...\n#oo.#.\n...#..\n..#...\n") == CommandResult {
      stdout: "1. Row 4, column 1 is dark: it lies between dark dots on the border.\n",
    }

    expect read_file("clays-beginner-5x5-7-key.svg") is none
  })
}

test "a hint spells out a what-if, which counts as one step" with scenarios {
  cut_off = """
    1. Row 2, column 3 is dark: suppose it were light.
        Then row 3, column 3 is dark: light would make a solid block.
        Then row 3, column 4 is light: dark would make a solid block.
        But now the dark dot at row 3, column 3 is cut off from the dark dot at row 1, column 1.
    2. Row 2, column 4 is light: dark would make a solid block.
    """
  crossing = "1. Row 6, column 4 is dark: suppose it were light.\n"
    + "    Then row 6, column 3 is dark: light would make a solid block.\n"
    + "    But now the colors take turns around the border: light dot at row 6, column 4; dark dot "
    + "at row 6, column 3; light dot at row 6, column 2; dark dot at row 2, column 1.\n"
  with_tool(() => {
    small = "####.\n#o...\n#o...\n#o##o\n#oooo\n"
    expect run_hint("--width 5 --level expert --seed 7 --count 2", small)
      == CommandResult { stdout: "{cut_off}\n" }
    larger = "......\n#..#..\n...#..\n.#o#..\n..oo..\n.o....\n"
    expect run_hint("--width 6 --level expert --seed 5", larger)
      == CommandResult { stdout: crossing }
  })
}

test "the worked solution is the one that hints give from an empty grid" with scenarios {
  set_time_limit(120s)
  made = puzzle_of(5, 5, :expert, 7)
  options = "--width 5 --level expert --seed 7"
  with_tool(() => {
    expect run_command("{options} --steps").exit_code == 0
    picture = diagram.draw(made, steps_from(made.dots, made))
    expect read_file("clays-expert-5x5-7-steps.svg") == picture
    text = read_file("clays-expert-5x5-7-steps.txt") else panic("there's no text")
    expect proofread(to_text(made.dots), text).picture == to_text(made.answer)

    // A what-if counts as one step, and keeps its indented lines.
    for count in 1..=made.deductions.size {
      hinted = run_hint("{options} --count {count}", empty_grid).stdout
      expect text == hinted or text.starts_with("{hinted}{count + 1}. ")
    }
  })
}

test "a hint names every mistake and nothing else, or says that the grid is solved" with scenarios {
  with_tool(() => {
    expect run_hint("--width 5 --seed 7 --count 3", "o#..o\n.o.o.\n..o##\noo..#\n#...#\n")
      == CommandResult { stdout: "Row 1, column 5 is wrong.\nRow 2, column 2 is wrong.\n" }
    full = "\r\no # # # #\r\no # o o #\r\no # o # #\r\no o o o #\r\n# # # # #\r\n\r\n"
    expect run_hint("--width 5 --seed 7", full) == CommandResult { stdout: "Solved.\n" }
  })
}

test "a grid without its dots could be another puzzle's, so the hint names its own" with scenarios {
  // These five cells are right for the puzzle with the border tip.
  grid = "........\n..o.....\n..o.....\n.#......\n........\no.......\no.......\n........\n"
  with_tool(() => {
    expect run_hint("--seed 3", grid) == CommandResult {
      stdout: "Row 3, column 3 is wrong.\nRow 4, column 2 is wrong.\n",
      stderr: warning_line("Beginner · 8 × 8 · No. 3"),
    }

    expect run_hint("--seed 3 --explain-border --count 2", grid) == CommandResult {
      stdout: "1. Row 5, column 1 is light: it is the last way out for a light piece.\n"
        + "2. Row 1, column 7 is dark: it lies between dark dots on the border.\n",
      stderr: warning_line("Beginner with border tip · 8 × 8 · No. 3"),
    }
  })
}

test "one missing dot is enough for a warning, and a solved grid gets it too" with scenarios {
  step = "1. Row 4, column 4 is light: dark would make a solid block.\n"
  warning = warning_line("Beginner · 5 × 5 · No. 7")
  with_tool(() => {
    expect run_hint("--width 5 --seed 7", "o....\n...o.\n..o##\noo..#\n#....\n")
      == CommandResult { stdout: step }
    expect run_hint("--width 5 --seed 7", "o....\n...o.\n..o##\noo..#\n.....\n")
      == CommandResult { stdout: step, stderr: warning }
    expect run_hint("--width 5 --seed 7", ".####\no#o.#\no#...\n..oo.\n.####\n")
      == CommandResult { stdout: "Solved.\n", stderr: warning }
  })
}

// What a reader has done with the cells that have no printed dot.
type Progress = nothing | one_mistake | finished

test "every hint from a grid that lacks a dot names its sheet, and is otherwise the same" (
  level: Level,
  explains_border: Bool,
  seed: u32,
  progress: Progress,
  erasures: List<u8>,
) with scenarios {
  set_time_limit(120s)
  made = puzzle_of(5, 6, level, seed, explains_border)
  cells = made.dots.shape.cells()
  var whole = if progress == :finished { copy made.answer } else { copy made.dots }
  if progress == :one_mistake {
    cell = cells.filter(each => made.dots.at(each) is none)[0]
    whole.set(cell, made.answer.at(cell).map(clay => clay.other()))
  }

  var partial = copy whole
  dotted = cells.filter(each => made.dots.at(each) is not none)
  for place in erasures { partial.set(dotted[place % dotted.size], none) }

  tip = if explains_border { " --explain-border" } else { "" }
  options = "--width 5 --height 6 --level {level.name} --seed {seed}{tip}"
  warning = if erasures.is_empty() { "" } else { warning_line(texts_in(page_sheet.draw(made))[1]) }
  with_tool(() => {
    quiet = run_hint(options, to_text(whole))
    expect quiet.exit_code == 0 and quiet.stderr == ""
    expect run_hint(options, to_text(partial))
      == CommandResult { stdout: quiet.stdout, stderr: warning }
  })
}

test "a grid that can't be this puzzle's is refused" with scenarios {
  (grid, message) = each(
    (
      "o....\n...#.\n..o##\noo..#\n#....\n",
      "row 2, column 4 goes against a printed dot; check the number and the options",
    ),
    (
      ".....\n...#.\n.....\n.....\n.....\n",
      "row 2, column 4 goes against a printed dot; check the number and the options",
    ),
    (".....\n", "the grid has 1 row, but the puzzle has 5"),
    (".....\n..x..\n.....\n.....\n.....\n", "row 2, column 3 isn't #, o or ."),
    ("o....\n...O.\n..o##\noo..#\n#....\n", "row 2, column 4 isn't #, o or ."),
    ("o....\n...o.\n\n..o#\noo..#\n#....\n", "row 3 has 4 cells, but the puzzle's rows have 5"),
  )
  with_tool(() => {
    expect run_hint("--width 5 --seed 7", grid)
      == CommandResult { exit_code: 2, stderr: "two-clays: {message}\n" }
  })
}

test "a grid that can't be read is reported" with scenarios {
  with_tool(() => {
    expect run_command("--seed 7 --hint lost.txt")
      == CommandResult { exit_code: 1, stderr: "two-clays: \"lost.txt\": no such file or folder\n" }
  })
}
