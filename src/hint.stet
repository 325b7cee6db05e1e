// Reads the grid of a reader who is stuck, and says what to do next.
import ./board { Board, Clay, holds, is_empty_cell }
import ./grid { Cell, Shape }
import ./puzzle { Puzzle }
import ./walkthrough
import ./wording { row_and_column }

pub type Count = Int where it >= 1, "must be 1 or more"

pub type Refusal =
  | other_character(Cell)
  | wrong_height(found: Int, wanted: Int)
  | wrong_width(y: Int, found: Int, wanted: Int)
  | against_dot(Cell)

pub Refusal is Shown {
  fn text(self) -> Text {
    match self {
      :other_character(cell) => "row {row_and_column(cell)} isn't #, o or ."
      :wrong_height(found, wanted) =>
        "the grid has {found.with_noun("row", "rows")}, but the puzzle has {wanted}"
      :wrong_width(y, found, wanted) =>
        "row {y + 1} has {found.with_noun("cell", "cells")}, but the puzzle's rows have {wanted}"
      :against_dot(cell) =>
        "row {row_and_column(cell)} goes against a printed dot; check the number and the options"
    }
  }
}

pub fn read_grid(file: [u8], shape: Shape) -> Board {
  rows = file.split('\n')
    .map(line => line.filter(byte => byte != ' ' and byte != '\r'))
    .filter(row => not row.is_empty())

  // This comes first, since a character of several bytes would make its row seem too long.
  for y, row in rows {
    x = row.find_where(byte => not "#o.".has(byte)) else continue
    fail Refusal.other_character(Cell { x, y })
  }

  if rows.size != shape.height { fail Refusal.wrong_height(rows.size, shape.height) }
  if rows.find_where(row => row.size != shape.width) is some(y) {
    fail Refusal.wrong_width(y, rows[y].size, shape.width)
  }

  board.from_text(rows.join(" ").utf8_lossy())
}

// The reader's mistakes, or if there are none, the next steps.
pub fn advise(marks: Board, made: Puzzle, count: Count) -> Text {
  require marks.shape == made.dots.shape

  if differences(marks, made.dots).first() is some(cell) { fail Refusal.against_dot(cell) }

  wrong = differences(marks, made.answer)
  if not wrong.is_empty() {
    return wrong.map(cell => "Row {row_and_column(cell)} is wrong.\n").join("")
  }

  start = with_dots(marks, made.dots)
  steps = walkthrough.steps_from(start, made)
  if steps.is_empty() { "Solved.\n" } else { wording.describe(start, steps.first_items(count)) }
}

pub spec fn has_every_dot(marks: Board, dots: Board) -> Bool {
  every cell: Cell {
    if dots.shape.has(cell) and dots.at(cell) is not none { marks.at(cell) == dots.at(cell) }
  }
}

// Only the printed dots can show that the options name some other puzzle than the reader's.
pub fn warning_for(marks: Board, made: Puzzle) -> Text? {
  if not leaves_out_dots(marks, made.dots) { return none }
  "the grid leaves out printed dots, so check that the reader's sheet says {made.recipe.caption()}"
}

fn leaves_out_dots(marks: Board, dots: Board) -> Bool {
  dots.shape.cells().any(cell => dots.at(cell) is not none and is_empty_cell(marks, cell))
}

// The cells that are dark on one board and light on the other, in reading order.
fn differences(marks: Board, truth: Board) -> List<Cell> {
  claim every cell: Cell, clay: Clay {
    if holds(marks, cell, clay) and holds(truth, cell, clay.other()) { result.has(cell) }
  }

  marks.shape.cells().filter(cell => {
    marks.at(cell) is some(clay) and holds(truth, cell, clay.other())
  })
}

fn with_dots(marks: Board, dots: Board) -> Board {
  require marks.shape == dots.shape
  claim result.shape == dots.shape and every cell: Cell {
    if dots.shape.has(cell) { result.at(cell) == (dots.at(cell) else marks.at(cell)) }
  }

  var merged = marks
  cells = dots.shape.cells()
  for at, cell in cells {
    invariant every each in cells[..at] { merged.at(each) == (dots.at(each) else marks.at(each)) }

    merged.set(cell, dots.at(cell) else marks.at(cell))
  }

  merged
}
