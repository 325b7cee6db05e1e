// Deductions, and the check that decides whether to believe them. The solver only proposes
// deductions, so a mistake there can't give a puzzle a second answer.
import ./board { Board, Clay, holds, is_checkerboard, is_empty_cell, is_open_to, is_solid }
import ./flood { reach }
import ./grid { Cell }
import ./meaning { are_joined, can_travel, fits, is_answer }
import ./topology

// Something on a board that no answer can contain.
pub type Clash =
  | solid_block(corner: Cell)
  | checkerboard(corner: Cell)
  | cut_off(from: Cell, to: Cell)  // These two cells of one clay can no longer be joined.
  // The clays take turns at these four cells around the border, so their routes would cross.
  | crossing(first: Cell, second: Cell, third: Cell, fourth: Cell)

// The cell has to be this clay, because the other one would make the clash, either at once or by
// way of the `consequences` that it forces.
pub data Deduction { cell: Cell, clay: Clay, clash: Clash, consequences: List<Deduction> = [] }

// The clash is on the board, at the cells that it names.
pub spec fn shows(board: Board, clash: Clash) -> Bool {
  match clash {
    :solid_block(corner) => board.shape.has(corner) and is_solid(board, corner)
    :checkerboard(corner) => board.shape.has(corner) and is_checkerboard(board, corner)
    :cut_off(from, to) => any clay: Clay {
      holds(board, from, clay) and holds(board, to, clay) and not can_travel(board, clay, from, to)
    }
    :crossing(first, second, third, fourth) => board.shape.is_clockwise(first, second, third)
      and board.shape.is_clockwise(third, fourth, first)
      and any clay: Clay {
        holds(board, first, clay)
          and holds(board, second, clay.other())
          and holds(board, third, clay)
          and holds(board, fourth, clay.other())
      }
  }
}

// No answer has a clash. Every deduction and every what-if rests on this.
pub proof fn rules_out(board: Board, clash: Clash, coloring: Board) {
  require shows(board, clash)
  claim not is_answer(coloring, board)

  if not is_answer(coloring, board) { return }

  match clash {
    :solid_block(corner) => { prove is_solid(board, corner) }
    :cut_off(from, to) => prove every clay: Clay {
      if holds(board, from, clay) and holds(board, to, clay) { can_travel(board, clay, from, to) }
    } by {
      prove holds(coloring, from, clay) and holds(coloring, to, clay)
      prove are_joined(coloring, clay, from, to)
    }
    :checkerboard(corner) => {
      prove is_checkerboard(board, corner)
      topology.no_checkerboard(coloring, corner)
    }
    :crossing(first, second, third, fourth) => {
      clay: Clay = if holds(board, first, :dark) { :dark } else { :light }
      topology.no_crossing(coloring, clay, first, second, third, fourth)
    }
  }
}

pub fn has_clash(board: Board, clash: Clash) -> Bool {
  claim if result { shows(board, clash) }

  match clash {
    :solid_block(corner) => board.shape.has(corner) and is_solid(board, corner)
    :checkerboard(corner) => board.shape.has(corner) and is_checkerboard(board, corner)
    :cut_off(from, to) => is_cut_off(board, from, to, :dark) or is_cut_off(board, from, to, :light)
    :crossing(first, second, third, fourth) => {
      cells = [first, second, third, fourth]
      is_crossing(board, cells, :dark) or is_crossing(board, cells, :light)
    }
  }
}

// Are the cells on the border, in clockwise order, with `clay` at just the first and the third?
fn is_crossing(board: Board, cells: [Cell; 4], clay: Clay) -> Bool {
  [first, second, third, fourth] = cells
  is_in_order = board.shape.is_clockwise(first, second, third)
    and board.shape.is_clockwise(third, fourth, first)
  takes_turns = holds(board, first, clay)
    and holds(board, second, clay.other())
    and holds(board, third, clay)
    and holds(board, fourth, clay.other())
  is_in_order and takes_turns
}

fn is_cut_off(board: Board, from: Cell, to: Cell, clay: Clay) -> Bool {
  claim if result { shows(board, :cut_off(from, to)) }

  if not holds(board, from, clay) or not holds(board, to, clay) { return false }
  reached = reach(board, from, clay)
  proof flood.marks_all_travel(board, clay, from, reached)
  not reached.at(to)
}

// Supposes the other clay, and confirms that it leads to the clash.
fn is_sound(board: Board, deduction: Deduction) -> Bool {
  claim if result { is_empty_cell(board, deduction.cell) }
  claim every coloring: Board {
    if result and is_answer(coloring, board) { holds(coloring, deduction.cell, deduction.clay) }
  }

  if not is_empty_cell(board, deduction.cell) { return false }
  var trial = board
  trial.set(deduction.cell, deduction.clay.other())
  outcome = replay(trial, deduction.consequences) else return false
  prove every coloring: Board {
    if shows(outcome, deduction.clash) { not is_answer(coloring, outcome) }
  } by {
    rules_out(outcome, deduction.clash, coloring)
  }

  has_clash(outcome, deduction.clash)
}

// `filled` has all of the dots, and has lost none of their answers.
pub spec fn follows_from(filled: Board, dots: Board) -> Bool {
  fits(filled, dots) and every coloring: Board {
    if is_answer(coloring, dots) { is_answer(coloring, filled) }
  }
}

// Fills in the deductions, in order. Returns none if one of them doesn't follow.
pub fn replay(dots: Board, deductions: [Deduction]) -> Board? {
  claim if result is some(filled) { follows_from(filled, dots) }

  var filled = dots
  for deduction in deductions {
    if not is_sound(filled, deduction) { return none }
    filled.set(deduction.cell, deduction.clay)
  }

  filled
}
