import random
import ./board_text { from_text, to_text }
import ./helpers { Side5To8, puzzle_of }
import ./proofreader { proofread }
import ./recipe { Level }
import ./wording

test "a beginner's steps take the first reason that fills a cell, and then look afresh" {
  made = puzzle_of(5, 5, :beginner, 7)
  expected = """
    1. Row 4, column 4 is light: dark would make a solid block.
    2. Row 2, column 3 is light: dark would make a checkerboard.
    3. Row 4, column 3 is light: dark would make a checkerboard.
    4. Row 3, column 2 is dark: light would make a solid block.
    5. Row 5, column 2 is dark: it is the last way out for a dark piece.
    6. Row 5, column 3 is dark: it is the last way out for a dark piece.
    """
  expect wording.describe(made.dots, steps_from(made.dots, made)[..6]) == "{expected}\n"
}

test "an intermediate puzzle's steps use all six of the plain reasons" {
  made = puzzle_of(5, 6, :intermediate, 19)
  expected = """
    1. Row 1, column 1 is light: dark cannot reach it.
    2. Row 2, column 2 is dark: light would make a solid block.
    3. Row 3, column 2 is dark: every route between two dark pieces passes through it.
    4. Row 5, column 2 is dark: every route between two dark pieces passes through it.
    5. Row 6, column 2 is dark: every route between two dark pieces passes through it.
    6. Row 5, column 1 is light: it is the last way out for a light piece.
    7. Row 4, column 1 is light: it is the last way out for a light piece.
    8. Row 1, column 3 is light: it lies between light dots on the border.
    9. Row 1, column 4 is light: it lies between light dots on the border.
    10. Row 2, column 3 is dark: light would make a solid block.
    11. Row 2, column 5 is dark: light would make a solid block.
    12. Row 3, column 4 is light: dark would make a checkerboard.
    13. Row 3, column 5 is dark: it is the last way out for a dark piece.
    14. Row 4, column 5 is dark: light would make a checkerboard.
    15. Row 3, column 1 is light: it lies between light dots on the border.
    16. Row 4, column 2 is dark: it is the last way out for a dark piece.
    17. Row 6, column 3 is dark: it is the last way out for a dark piece.
    18. Row 6, column 4 is dark: it is the last way out for a dark piece.
    19. Row 5, column 5 is dark: it lies between dark dots on the border.
    20. Row 5, column 4 is light: dark would make a solid block.
    21. Row 6, column 5 is dark: light would make a checkerboard.
    """
  start = from_text(".o..o o..o. ..o.. ..o#. ..o.. o....")
  expect wording.describe(start, steps_from(start, made)) == "{expected}\n"
}

test "no steps are left once the grid is full" {
  made = puzzle_of(5, 5, :beginner, 7)
  expect steps_from(made.answer, made).is_empty()
}

test "an expert's steps fill every empty cell, and have a what-if among them" (seed: u32) {
  made = puzzle_of(6, 6, :expert, seed)
  steps = steps_from(made.dots, made)
  expect steps.size == made.deductions.size and steps.any(step => step.reason == :what_if)
}

// Has the proofreader follow the steps to the answer. Returns the hardest reason's number.
fn hardest_reason(start: Board, made: Puzzle) -> Int {
  read = proofread(to_text(start), wording.describe(start, steps_from(start, made)))
  expect read.picture == to_text(made.answer)
  read.hardest_reason
}

// How many of NOTES.md's seven reasons each level has.
table reason_count(level: Level, explains_border: Bool) -> Int {
  :beginner     | false => 3
  :beginner     | true  => 4
  :intermediate | _     => 6
  :expert       | _     => 7
}

// The dots, and this share of the other cells, as a lucky reader might have guessed them.
fn partly_filled(made: Puzzle, share: F64, seed: Int) -> Board {
  var rng = random.new(seed), start = copy made.dots
  for cell in start.shape.cells() {
    if rng.chance(share) { start.set(cell, made.answer.at(cell)) }
  }

  start
}

test "from any grid without a mistake, the right steps reach the answer within the level" (
  width: Side5To8,
  height: Side5To8,
  level: Level,
  explains_border: Bool,
  seed: u32,
) {
  made = puzzle_of(width, height, level, seed, explains_border)
  for share in [0.0, 0.05, 0.1, 0.3, 0.8] {
    start = partly_filled(made, share, seed)
    expect hardest_reason(start, made) <= reason_count(level, explains_border)
  }
}

test "no extra cell leaves an expert without a what-if" {
  set_time_limit(120s)
  made = puzzle_of(7, 7, :expert, u32(each(1..=6)))
  for cell in made.dots.shape.cells() {
    var start = copy made.dots
    start.set(cell, made.answer.at(cell))
    _ = hardest_reason(start, made)
  }
}

test "the proofreader agrees at the most lopsided sizes and the largest" {
  set_time_limit(120s)
  (width, height, level) = each(
    (20, 5, Level.expert),
    (5, 20, Level.expert),
    (20, 20, Level.intermediate),
    (20, 20, Level.expert),
  )
  made = puzzle_of(width, height, level, 1)
  expect 5 <= hardest_reason(made.dots, made) <= reason_count(level, false)
}
