// Works through a puzzle a cell at a time, in the order that's easiest to explain.
import ./board { Board }
import ./meaning { fits }
import ./puzzle { Puzzle }
import ./reasons { is_worked_out }
import ./solver
import ./step { Step }
import ./what_if

// Every step from `start` to the answer. `start` has the puzzle's dots, and no mistake.
pub fn steps_from(start: Board, made: Puzzle) -> List<Step> {
  proved require fits(start, made.dots), fits(made.answer, start)
  claim is_worked_out(made.recipe, start, result, made.answer)

  var filled = start, steps = List<Step>()
  while filled != made.answer {
    next = next_step(filled, made) else panic("filling cells in never makes a puzzle harder")
    filled.set(next.cell, next.clay)
    steps.push(next)
  }

  if not reasons.check(made.recipe, start, steps, made.answer) {
    panic("the steps failed their check")
  }

  steps
}

// Takes the first reason that fills any cell, at its topmost cell, and then its leftmost.
fn next_step(filled: Board, made: Puzzle) -> Step? {
  for reason in made.recipe.techniques() {
    if reason == :what_if { return what_if.find(filled, made.deductions) }
    found = solver.find(filled, reason)
    first = found.min_by(each => (each.cell.y, each.cell.x)) else continue
    return Step { cell: first.cell, clay: first.clay, reason }
  }

  none
}
