// Puts steps into words.
import ./grid { Cell }
import ./step { Step }

// A reader counts rows and columns from 1. This follows "Row" or "row".
pub fn row_and_column(cell: Cell) -> Text { "{cell.y + 1}, column {cell.x + 1}" }

// A line for each step, numbered from 1.
pub fn describe(steps: [Step]) -> Text {
  var text = ""
  for at, step in steps {
    text.add("{at + 1}. Row {row_and_column(step.cell)} is {step.clay.name}: {reason_for(step)}\n")
  }

  text
}

fn reason_for(step: Step) -> Text {
  (own, other) = (step.clay.name, step.clay.other().name)
  match step.reason {
    :block => "{other} would make a solid block."
    :checkerboard => "{other} would make a checkerboard."
    :last_exit => "it is the last way out for a {own} piece."
    :border => "it lies between {own} dots on the border."
    :pocket => "{other} cannot reach it."
    :bottleneck => "every route between two {own} pieces passes through it."
    :what_if => "suppose it were {other}."
  }
}
