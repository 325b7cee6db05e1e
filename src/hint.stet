// Tells a reader who is stuck what to do next.
import ./board { Board, Clay, holds, is_empty_cell }
import ./grid { Cell }
import ./puzzle { Puzzle }
import ./walkthrough
import ./wording { row_and_column }

pub type Count = Int where it >= 1, "must be 1 or more"

// The reader's grid has the other clay where a dot is printed.
pub data AgainstDot { cell: Cell }

pub AgainstDot is Shown {
  fn text(self) -> Text {
    "row {row_and_column(@cell)} goes against a printed dot; check the number and the options"
  }
}

// The reader's mistakes, or if there are none, the next steps.
pub fn advise(marks: Board, made: Puzzle, count: Count) -> Text {
  require marks.shape == made.dots.shape

  if differences(marks, made.dots).first() is some(cell) { fail AgainstDot { cell } }

  wrong = differences(marks, made.answer)
  if not wrong.is_empty() {
    return wrong.map(cell => "Row {row_and_column(cell)} is wrong.\n").join("")
  }

  start = with_dots(marks, made.dots)
  steps = walkthrough.steps_from(start, made)
  if steps.is_empty() { "Solved.\n" } else { wording.describe(start, steps.first_items(count)) }
}

pub spec fn has_every_dot(marks: Board, dots: Board) -> Bool {
  every cell: Cell {
    if dots.shape.has(cell) and dots.at(cell) is not none { marks.at(cell) == dots.at(cell) }
  }
}

// Only the printed dots can show that the options name some other puzzle than the reader's.
pub fn warning_for(marks: Board, made: Puzzle) -> Text? {
  if not leaves_out_dots(marks, made.dots) { return none }
  "the grid leaves out printed dots, so check that the reader's sheet says {made.recipe.caption()}"
}

fn leaves_out_dots(marks: Board, dots: Board) -> Bool {
  dots.shape.cells().any(cell => dots.at(cell) is not none and is_empty_cell(marks, cell))
}

// The cells that are dark on one board and light on the other, in reading order.
fn differences(marks: Board, truth: Board) -> List<Cell> {
  claim every cell: Cell, clay: Clay {
    if holds(marks, cell, clay) and holds(truth, cell, clay.other()) { result.has(cell) }
  }

  marks.shape.cells().filter(cell => {
    marks.at(cell) is some(clay) and holds(truth, cell, clay.other())
  })
}

fn with_dots(marks: Board, dots: Board) -> Board {
  require marks.shape == dots.shape
  claim result.shape == dots.shape and every cell: Cell {
    if dots.shape.has(cell) { result.at(cell) == (dots.at(cell) else marks.at(cell)) }
  }

  var merged = marks
  cells = dots.shape.cells()
  for at, cell in cells {
    invariant every each in cells[..at] { merged.at(each) == (dots.at(each) else marks.at(each)) }

    merged.set(cell, dots.at(cell) else marks.at(cell))
  }

  merged
}
