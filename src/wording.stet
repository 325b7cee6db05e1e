// Puts steps into words.
import ./board { Board, Clay, with_dot }
import ./deduction { Clash }
import ./grid { Cell }
import ./step { Step, Trial }

// A reader counts rows and columns from 1. This follows "Row" or "row".
pub fn row_and_column(cell: Cell) -> Text { "{cell.y + 1}, column {cell.x + 1}" }

// A line for each step, numbered from 1, with indented lines below a what-if.
pub fn describe(start: Board, steps: [Step]) -> Text {
  var filled = start, text = ""
  for at, step in steps {
    text.add("{at + 1}. Row {row_and_column(step.cell)} is {step.clay.name}: {reason_for(step)}\n")
    if step.trial is some(trial) {
      text.add(describe_trial(with_dot(copy filled, step.cell, step.clay.other()), trial))
    }

    filled.set(step.cell, step.clay)
  }

  text
}

fn reason_for(step: Step) -> Text {
  (own, other) = (step.clay.name, step.clay.other().name)
  match step.reason {
    :block => "{other} would make a solid block."
    :checkerboard => "{other} would make a checkerboard."
    :last_exit => "it is the last way out for a {own} piece."
    :border => "it lies between {own} dots on the border."
    :pocket => "{other} cannot reach it."
    :bottleneck => "every route between two {own} pieces passes through it."
    :what_if => "suppose it were {other}."
  }
}

fn describe_trial(supposed: Board, trial: Trial) -> Text {
  var filled = supposed, text = ""
  for step in trial.forced {
    text.add("    Then row {row_and_column(step.cell)} is {step.clay.name}: {reason_for(step)}\n")
    filled.set(step.cell, step.clay)
  }

  text + "    But now {describe_clash(filled, trial.clash)}.\n"
}

fn describe_clash(board: Board, clash: Clash) -> Text {
  match clash {
    :solid_block(corner) => "{block_at(corner)} make a solid {clay_at(board, corner).name} block"
    :checkerboard(corner) => "{block_at(corner)} make a checkerboard"
    :cut_off(from, to) => "the {dot_at(board, from)} is cut off from the {dot_at(board, to)}"
    :crossing(first, second, third, fourth) => {
      dots = [first, second, third, fourth].map(cell => dot_at(board, cell))
      "the colors take turns around the border: {dots.join("; ")}"
    }
  }
}

fn block_at(corner: Cell) -> Text {
  "rows {corner.y + 1} and {corner.y + 2}, columns {corner.x + 1} and {corner.x + 2}"
}

fn dot_at(board: Board, cell: Cell) -> Text {
  "{clay_at(board, cell).name} dot at row {row_and_column(cell)}"
}

fn clay_at(board: Board, cell: Cell) -> Clay {
  board.at(cell) else panic("a clash is among filled cells")
}
