// Finds a short what-if for a reader who has run out of plainer reasons.
//
// The solver's own search won't do. It follows the first cell that's forced, so a reader's extra
// cells can lead it away from a clash. Instead this adapts the what-ifs that the puzzle was made
// with. The earliest one whose cell is empty always works, since all that it rests on is filled in.
// Each cell that it forces is still forced, or is already that clay, or makes a clash sooner.
import ./board { Board, Clay, holds, is_checkerboard, is_empty_cell, is_solid, with_dot }
import ./deduction { Clash, Deduction }
import ./flood { reach }
import ./solver
import ./step { Step, Trial }
import ./technique { max_consequences, what_if_techniques }

// `deductions` lead from the puzzle's dots to its answer.
pub fn find(filled: Board, deductions: [Deduction]) -> Step? {
  plans =
    deductions.filter(each => not each.consequences.is_empty() and is_empty_cell(filled, each.cell))
  for limit in 1..=max_consequences {
    for plan in plans {
      supposed = with_dot(copy filled, plan.cell, plan.clay.other())
      trial = follow(supposed, plan.consequences, limit) else continue
      return Step { cell: plan.cell, clay: plan.clay, reason: :what_if, trial }
    }
  }

  none
}

// Looks for a clash by way of at most `limit` of the planned cells, in any order.
fn follow(board: Board, planned: [Deduction], limit: Int) -> Trial? {
  if find_clash(board) is some(clash) { return Trial { forced: [], clash } }
  if limit == 0 { return none }
  for next in planned {
    forced = forced_step(board, next) else continue
    rest = follow(with_dot(copy board, forced.cell, forced.clay), planned, limit - 1) else continue
    return Trial { forced: [forced] + rest.forced, clash: rest.clash }
  }

  none
}

fn forced_step(board: Board, planned: Deduction) -> Step? {
  (cell, clay) = (planned.cell, planned.clay)
  reason = try what_if_techniques.first_where(technique => {
    solver.find(board, technique).any(found => found.cell == cell and found.clay == clay)
  })

  Step { cell, clay, reason }
}

// The kinds that are easier to see come first.
fn find_clash(board: Board) -> Clash? {
  cells = board.shape.cells()
  if cells.first_where(cell => is_solid(board, cell)) is some(corner) {
    return :solid_block(corner)
  }

  if cells.first_where(cell => is_checkerboard(board, cell)) is some(corner) {
    return :checkerboard(corner)
  }

  find_crossing(board) else find_cut_off(board, :dark) else find_cut_off(board, :light)
}

fn find_crossing(board: Board) -> Clash? {
  var turns = board.shape.border().filter(cell => not is_empty_cell(board, cell))
  turns.dedup_by(cell => holds(board, cell, :dark))
  [first, second, third, fourth, ..] = turns else return none
  :crossing(first, second, third, fourth)
}

// Names the smaller part first, since that's where a reader should look.
fn find_cut_off(board: Board, clay: Clay) -> Clash? {
  own = board.shape.cells().filter(cell => holds(board, cell, clay))
  start = try own.first()
  reached = reach(board, start, clay)
  stranded = try own.first_where(cell => not reached.at(cell))
  is_start_smaller = 2 * own.count(cell => reached.at(cell)) <= own.size
  if is_start_smaller { :cut_off(start, stranded) } else { :cut_off(stranded, start) }
}
