// Deductions, and the check that decides whether to believe them. The solver only proposes
// deductions, so a mistake there can't give a puzzle a second answer.
import ./board { Board, Clay, holds, is_checkerboard, is_empty_cell, is_open_to, is_solid }
import ./flood { reach }
import ./grid { Cell }

// Something on a board that no answer can contain.
pub type Clash =
  | solid_block(corner: Cell)
  | checkerboard(corner: Cell)
  | cut_off(from: Cell, to: Cell)  // These two cells of one clay can no longer be joined.
  // The clays take turns at these four cells around the border, so their routes would cross.
  | crossing(first: Cell, second: Cell, third: Cell, fourth: Cell)

// The cell has to be this clay, because the other one would make the clash, either at once or by
// way of the `consequences` that it forces.
pub data Deduction { cell: Cell, clay: Clay, clash: Clash, consequences: List<Deduction> = [] }

pub fn Deduction.uses_border(self) -> Bool {
  @clash is :crossing(_, _, _, _) or @consequences.any(each => each.uses_border())
}

fn has_clash(board: Board, clash: Clash) -> Bool {
  match clash {
    :solid_block(corner) => board.shape.has(corner) and is_solid(board, corner)
    :checkerboard(corner) => board.shape.has(corner) and is_checkerboard(board, corner)
    :cut_off(from, to) => is_cut_off(board, from, to, :dark) or is_cut_off(board, from, to, :light)
    :crossing(first, second, third, fourth) => is_crossing(
      board,
      [first, second, third, fourth],
      :dark,
    ) or is_crossing(board, [first, second, third, fourth], :light)
  }
}

// Are the cells on the border, in clockwise order, with `clay` at just the first and the third?
fn is_crossing(board: Board, cells: [Cell; 4], clay: Clay) -> Bool {
  [first, second, third, fourth] = cells
  board.shape.is_clockwise(first, second, third)
    and board.shape.is_clockwise(third, fourth, first)
    and holds(board, first, clay)
    and holds(board, second, clay.other())
    and holds(board, third, clay)
    and holds(board, fourth, clay.other())
}

fn is_cut_off(board: Board, from: Cell, to: Cell, clay: Clay) -> Bool {
  holds(board, from, clay) and holds(board, to, clay) and not reach(board, from, clay).at(to)
}

fn is_sound(board: Board, deduction: Deduction) -> Bool {
  if not is_empty_cell(board, deduction.cell) { return false }
  var trial = board
  trial.set(deduction.cell, deduction.clay.other())
  outcome = replay(trial, deduction.consequences) else return false
  has_clash(outcome, deduction.clash)
}

// Fills in the deductions, in order. Returns none if one of them doesn't follow.
pub fn replay(dots: Board, deductions: [Deduction]) -> Board? {
  var filled = dots
  for deduction in deductions {
    if not is_sound(filled, deduction) { return none }
    filled.set(deduction.cell, deduction.clay)
  }

  filled
}
