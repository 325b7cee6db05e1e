// The check that a beginner, who knows only the sheet's tips, can finish a puzzle. It judges each
// step by the board, whatever reason the solver gave for it.
import ./board { Board, with_dot }
import ./deduction { Deduction }
import ./tip_check { applies, tells }
import ./tips { Tip }

// The steps lead from the board to the answer, and one of the tips tells the reader to take each.
pub spec fn is_taught_by(known: [Tip], board: Board, steps: [Deduction], answer: Board) -> Bool {
  if steps.size == 0 { return board == answer }
  (cell, clay) = (steps[0].cell, steps[0].clay)
  board.shape.has(cell)
    and (any tip in known { tells(tip, board, cell, clay) })
    and is_taught_by(known, with_dot(board, cell, clay), steps[1..], answer)
}

pub fn can_follow(known: [Tip], dots: Board, steps: [Deduction], answer: Board) -> Bool {
  claim if result { is_taught_by(known, dots, steps, answer) }

  var filled = dots
  for step in steps {
    if not known.any(tip => applies(tip, filled, step.cell, step.clay)) { return false }
    filled = with_dot(filled, step.cell, step.clay)
  }

  filled == answer
}
